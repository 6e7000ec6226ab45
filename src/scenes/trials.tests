// Trial strands within one consultation.
import server/scenarios
import ../main { with_server }
import ../samples { span }
import ./replies { each_at, minutes_in, parts_in, spans_at }
import ./visit { dye, new_visit, sign_up, twice_failed_visit, village_visit }

test "doubtful sections are tested, and then the hair is scheduled" with scenarios {
  with_server(() => {
    visit = village_visit()
    expect visit.show().json_at("next.trials.1")
      == `{"span":{"from_mm":240,"to_mm":360},"why":"uncertain_history","limit_minutes":20}`

    expect visit.passed(span(240, 451), 10).text_at("error") == "bad_span"
    expect visit.passed(span(240, 240), 10).text_at("error") == "bad_span"
    expect visit.passed(span(240, 360), 10).int_at("next.trials.size") == 1
    expect visit.passed(span(30, 45), 20).json_at("next.steps.1")
      == `{"action":"apply","sections":[{"from_mm":30,"to_mm":45},{"from_mm":45,"to_mm":240}],"start_minute":10,"end_minute":15}`
  })
}

test "a failed trial stands, whatever is reported after it" with scenarios {
  with_server(() => {
    visit = village_visit()
    _ = visit.failed(span(240, 360))
    expect visit.passed(span(0, 450), 10).text_at("next.reasons.0.reason") == "trial_failed"
  })
}

test "each span that failed is a reason to postpone, once, in the order reported" with scenarios {
  with_server(() => {
    shown = twice_failed_visit().show()
    expect spans_at(shown, "next.reasons") == [span(200, 300), span(0, 30)]
    expect each_at(shown, "next.reasons", "reason") == [`"trial_failed"`, `"trial_failed"`]
  })
}

test "correcting a product calls for new trials" with scenarios {
  with_server(() => {
    visit = village_visit()
    expect visit.passed(span(0, 450), 10).text_at("next.type") == "apply"
    _ = visit.put_product(dye())
    expect visit.show().int_at("next.trials.size") == 2
    expect visit.passed(span(0, 450), 10).text_at("next.type") == "apply"
  })
}

test "a limit that's entered with a trial can take a faster pace" with scenarios {
  with_server(() => {
    visit = village_visit()
    limited = visit.limited(span(0, 450), 10, 16)
    expect limited.text_at("next.reasons.0.reason") == "over_limit"

    expect visit.hurry(4).int_at("next.steps.1.end_minute") == 16
  })
}

test "parts that each fit, but not together, can take a faster pace" with scenarios {
  with_server(() => {
    visit = new_visit(sign_up("ann"))
    _ = visit.begin(300)
    _ = visit.treated("permanent_dye", 90)
    _ = visit.nothing_else()
    _ = visit.limited(span(30, 45), 20, 27)
    postponed = visit.limited(span(45, 300), 18, 25)
    expect each_at(postponed, "next.reasons", "reason") == [`"no_order"`]
    expect not postponed.json_at("next.reasons.0").contains(`"span"`)

    faster = visit.hurry(2)
    expect parts_in(faster)[..3] == [[span(0, 30)], [span(30, 45)], [span(45, 300)]]
    expect minutes_in(faster) == [(0, 2), (10, 12), (12, 14), (32, 34)]
  })
}

test "once the product is deleted, a failure is still saved, but nothing passes or starts"
    with scenarios {
  with_server(() => {
    visit = new_visit(sign_up("ann"))
    _ = visit.consult(300)
    _ = visit.delete_product()
    expect visit.passed(span(0, 300), 10).status() == 404 and visit.start().status() == 404

    told = visit.failed(span(0, 10))
    expect told.status() == 200 and told.text_at("next.type") == "postpone"
    expect each_at(told, "next.reasons", "reason") == [`"product_deleted"`]

    _ = visit.abandon()
    expect visit.earlier_spans() == [span(0, 10)] and visit.history_size() == 0
    expect visit.show_client().text_at("earlier_trials.0.outcome") == "failed"
  })
}
