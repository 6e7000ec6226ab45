// Trial strands within one consultation.
import server/scenarios
import ../main { with_server }
import ../samples { span }
import ./replies { each_at, spans_at }
import ./visit { dye, twice_failed_visit, village_visit }

test "doubtful sections are tested, and then the hair is scheduled" with scenarios {
  with_server(() => {
    visit = village_visit()
    expect visit.show().json_at("next.trials.1")
      == `{"span":{"from_mm":240,"to_mm":360},"why":"uncertain_history","limit_minutes":20}`

    expect visit.passed(span(240, 451), 10).text_at("error") == "bad_span"
    expect visit.passed(span(240, 240), 10).text_at("error") == "bad_span"
    expect visit.passed(span(240, 360), 10).int_at("next.trials.size") == 1
    expect visit.passed(span(30, 45), 20).json_at("next.steps.1")
      == `{"action":"apply","sections":[{"from_mm":30,"to_mm":45},{"from_mm":45,"to_mm":240}],"start_minute":10,"end_minute":15}`
  })
}

test "a failed trial stands, whatever is reported after it" with scenarios {
  with_server(() => {
    visit = village_visit()
    _ = visit.failed(span(240, 360))
    expect visit.passed(span(0, 450), 10).text_at("next.reasons.0.reason") == "trial_failed"
  })
}

test "each span that failed is a reason to postpone, once, in the order reported" with scenarios {
  with_server(() => {
    shown = twice_failed_visit().show()
    expect spans_at(shown, "next.reasons") == [span(200, 300), span(0, 30)]
    expect each_at(shown, "next.reasons", "reason") == [`"trial_failed"`, `"trial_failed"`]
  })
}

test "correcting a product calls for new trials" with scenarios {
  with_server(() => {
    visit = village_visit()
    expect visit.passed(span(0, 450), 10).text_at("next.type") == "apply"
    _ = visit.put_product(dye())
    expect visit.show().int_at("next.trials.size") == 2
    expect visit.passed(span(0, 450), 10).text_at("next.type") == "apply"
  })
}

test "a limit that's entered with a trial can take a faster pace" with scenarios {
  with_server(() => {
    visit = village_visit()
    limited = visit.limited(span(0, 450), 10, 16)
    expect limited.text_at("next.reasons.0.reason") == "over_limit"

    expect visit.hurry(4).int_at("next.steps.1.end_minute") == 16
  })
}
