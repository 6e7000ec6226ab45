// Planning for one stretch of the hair.
import server/scenarios { day, kill, start, stored_rows, wait }
import ../main { with_server }
import ../samples { span }
import ./replies { each_at, minutes_in, parts_in, requests_in, spans_at, target_in }
import ./visit { Visit, new_visit, ready_visit, sign_up }

test "a consultation that's begun without a target is for the whole length" with scenarios {
  with_server(() => {
    visit = new_visit(sign_up("ann"))
    expect target_in(visit.begin(300, span(10, 30))) == span(10, 30)
    expect target_in(visit.begin(300)) == span(0, 300)
  })
}

test "an order covers the target alone, and so does its entry, which runs on past the tips"
    with scenarios {
  (target, recorded) = each(
    (span(0, 30), span(0, 30)),
    (span(100, 299), span(100, 299)),
    (span(100, 300), span(100, 2_000)),
    (span(0, 300), span(0, 2_000)),
  )

  with_server(() => {
    visit = new_visit(sign_up("ann"))
    expect visit.begin(300, target).int_at("next.to_days_ago") == 899
    shown = visit.nothing_else()
    expect spans_at(shown, "sections") == [span(0, 300)]
    expect parts_in(shown) == [[target], [target]]

    started = visit.start()
    expect target_in(started) == target
    expect each_at(started, "next.timers", "sections") == each_at(shown, "next.steps", "sections")
    expect visit.last_applied() == recorded
  })
}

test "a wider target needs a wider trial, and the next visit maps the touch-up" with scenarios {
  with_server(() => {
    var visit = new_visit(sign_up("ann"))
    _ = visit.begin(300, span(0, 18))
    _ = visit.treated("permanent_dye", 42)
    expect spans_at(visit.nothing_else(), "next.trials") == [span(14, 18)]
    expect visit.passed(span(14, 18), 20).text_at("next.type") == "apply"
    expect spans_at(visit.aim(span(0, 21)), "next.trials") == [span(14, 21)]
    expect visit.start().status() == 409

    shown = visit.passed(span(14, 21), 20)
    expect parts_in(shown) == [[span(0, 14)], [span(14, 21)], [span(0, 14), span(14, 21)]]
    expect minutes_in(shown) == [(0, 5), (10, 15), (35, 37)]
    expect each_at(visit.start(), "next.timers", "seconds_until_start") == ["0", "600", "2100"]
    expect visit.aim(span(0, 18)).status() == 409
    expect visit.last_applied() == span(0, 21)

    visit.come_back(42)
    later = visit.consult(315, span(0, 21))
    expect spans_at(later, "sections")
      == [span(0, 14), span(14, 21), span(21, 35), span(35, 42), span(42, 315)]
    expect spans_at(later, "next.trials") == [span(14, 21)]
  })
}

test "a failure postpones any target, and later counts only for one that overlaps it"
    with scenarios {
  with_server(() => {
    visit = new_visit(sign_up("ann"))
    _ = visit.consult(300)
    _ = visit.limited(span(250, 300), 10, 20)
    _ = visit.failed(span(200, 300))
    expect each_at(visit.aim(span(0, 30)), "next.reasons", "reason") == [`"trial_failed"`]

    expect minutes_in(visit.consult(300, span(0, 200))) == [(0, 5), (35, 37)]
    expect requests_in(visit.aim(span(0, 201))) == [(span(0, 201), "failed_before", 45)]
    expect requests_in(visit.aim(span(0, 251))) == [(span(0, 251), "failed_before", 20)]
  })
}

test "a bad target or another stylist's changes nothing, and a target outlasts a restart"
    with scenarios {
  with_server(() => {
    visit = new_visit(sign_up("ann"))
    _ = visit.begin(450, span(375, 450))
    _ = visit.treated("permanent_dye", 90)
    _ = visit.answer(`{"type":"treatment","kind":"bleach","days_ago":720,"give_or_take_days":30}`)
    shown = visit.nothing_else()
    expect parts_in(shown) == [[span(375, 450)], [span(375, 450)]]
    expect minutes_in(shown) == [(0, 5), (15, 17)]

    saved = stored_rows("clients")
    for target in [
      `{"from_mm":20,"to_mm":20}`,
      `{"from_mm":30,"to_mm":20}`,
      `{"from_mm":0,"to_mm":451}`,
      `{"to_mm":20}`,
    ] {
      new = `{"product_id":"`
        + visit.product_id
        + `","length_mm":450,"target":`
        + target
        + `,"pace":{"apply_minutes":5,"rinse_minutes":2}}`
      expect visit.stylist.put("{visit.client}/consultation/target", target).status() == 400
      expect visit.stylist.post("{visit.client}/consultation", new).status() == 400
    }

    expect Visit { ..visit, stylist: sign_up("bo") }.aim(span(0, 30)).status() == 404
    expect stored_rows("clients") == saved
    kill()
    start([])
    expect visit.show().body == shown.body
  })
}

test "a change of target is refused whenever a change of pace is" with scenarios {
  code = each("no_consultation", "expired", "already_applied")
  with_server(() => {
    visit = ready_visit()
    match code {
      "no_consultation" => _ = visit.abandon()
      "expired" => wait(day)
      else => _ = visit.start()
    }

    expect [visit.send(:pace), visit.send(:target)].all(it => it.text_at("error") == code)
    expect visit.aim(span(0, 451)).status() == if code == "no_consultation" { 404 } else { 400 }
  })
}
