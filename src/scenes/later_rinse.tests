// Putting off the rinse.
import json
import server/scenarios { day, kill, move_clock, power_loss, start, stored_rows, wait }
import ../hair { Span }
import ../main { with_server }
import ../samples { span }
import ./replies { conflict_in, each_at, minutes_in, requests_in, timers_in }
import ./visit { Visit, auburn, new_visit, ready_visit, sign_up, started_visit }

// Puts the rinse off by all the minutes that it should have to spare, and sees that it has no more.
fn Visit.use_up(self, spare: Int) {
  saved = stored_rows("clients")
  refusal = @extend(spare + 1)
  expect conflict_in(refusal) == "over_limit"
  expect refusal.contains("by {spare} min at most")
  expect stored_rows("clients") == saved
  if spare > 0 {
    expect @extend(spare).status() == 200
    @use_up(0)
  }
}

test "a rinse that's put off has a new countdown, and outlasts a restart" with scenarios {
  with_server(() => {
    visit = started_visit()
    (before, client) = (visit.show(), visit.show_client())
    visit.go_to_minute(33)
    extended = visit.extend(5)
    expect extended.status() == 200 and timers_in(extended) == [(0, 5), (40, 42)]
    expect extended.int_at("next.timers.1.seconds_until_start") == 420
    expect extended.json_at("next.timers.0") == before.json_at("next.timers.0")
    expect visit.show().body == extended.body
    expect client.int_at("history.size") == 1 and visit.show_client().body == client.body

    kill()
    start([])
    expect each_at(visit.show(), "next.timers", "ends_at")
      == each_at(extended, "next.timers", "ends_at")
  })
}

test "a rinse that's due can be put off, and the timers run until the new one ends" with scenarios {
  with_server(() => {
    visit = started_visit()
    visit.go_to_minute(36)
    expect timers_in(visit.extend(4)) == [(0, 5), (39, 41)]
    for minute in [38, 41] {
      visit.go_to_minute(minute)
      expect visit.show().text_at("next.type") == "follow_timers"
      expect visit.begin(300).status() == 409
    }

    wait(500ms)
    expect visit.show().text_at("next.type") == "done"
    expect conflict_in(visit.extend(1)) == "timers_done"
    expect visit.begin(300).status() == 201
  })
}

test "putting off a touch-up's rinse leaves its passes, its parts and its entry" with scenarios {
  with_server(() => {
    visit = new_visit(sign_up("ann")).with_product(auburn())
    _ = visit.begin(300, span(0, 45))
    _ = visit.treated("permanent_dye", 90)
    _ = visit.treated("henna", 600)
    _ = visit.nothing_else()
    _ = visit.passed(span(30, 45), 20)
    _ = visit.start()
    visit.go_to_minute(2)
    extended = visit.extend(3)
    expect timers_in(extended) == [(0, 5), (10, 15), (38, 40)]
    expect each_at(extended, "next.timers", "sections").map(it => json.decode<List<Span>>(it))
      == [[span(0, 30)], [span(30, 45)], [span(0, 30), span(30, 45)]]
    expect visit.last_applied() == span(0, 45)
    expect [visit.send(:pace), visit.send(:target)].all(it => it.status() == 409)
  })
}

test "there's no rinse to put off before the start" with scenarios {
  with_server(() => {
    visit = new_visit(sign_up("ann"))
    expect visit.extend(2).status() == 404
    _ = visit.consult(300)
    expect conflict_in(visit.extend(2)) == "not_started"
    expect minutes_in(visit.show()) == [(0, 5), (35, 37)]
  })
}

test "bad minutes or another stylist's request leave the rinse where it was" with scenarios {
  with_server(() => {
    visit = started_visit()
    for body in [
      `{"minutes":0}`,
      `{"minutes":-5}`,
      `{"minutes":31}`,
      `{"minutes":2.5}`,
      `{"minutes":"2"}`,
      `{}`,
      "",
    ] {
      expect visit.stylist.post("{visit.client}/consultation/extend", body).status() == 400
    }

    expect Visit { ..visit, stylist: sign_up("bo") }.extend(2).status() == 404
    expect timers_in(visit.show()) == [(0, 5), (35, 37)]
  })
}

test "the rinse can be put off as far as the first limit that any part would reach" with scenarios {
  with_server(() => {
    visit = ready_visit()  // Its bleached ends go on at minute 20, and can bear 20.
    _ = visit.start()
    visit.use_up(3)
    expect timers_in(visit.show()).last() == (38, 40)
  })
}

test "a trial's limit stops the rinse from being put off, in its own consultation or a later one"
    with scenarios {
  is_earlier = each(false, true)
  with_server(() => {
    visit = new_visit(sign_up("ann"))
    _ = visit.consult(300)
    _ = visit.limited(span(290, 300), 10, 39)
    if is_earlier {
      _ = visit.consult(300)
      _ = visit.passed(span(0, 300), 30)
    }

    _ = visit.start()
    visit.use_up(2)
  })
}

test "a limit that's lowered after the start counts for a later rinse, and moves nothing itself"
    with scenarios {
  (from, to, spare) = each(
    (`"limit_minutes":45`, `"limit_minutes":39`, 2),
    (`"limit_minutes":45`, `"limit_minutes":35`, 0),
    (`"limit_minutes":35`, `"limit_minutes":28`, 1),  // The roots had no dye until the start.
    (`"Chestnut"`, `"Conker"`, 3),
  )

  with_server(() => {
    visit = ready_visit()
    _ = visit.start()
    visit.correct(from, to)
    expect timers_in(visit.show()).last() == (35, 37)
    visit.use_up(spare)
  })
}

test "nothing that's raised or removed after the start gives the rinse more time" with scenarios {
  with_server(() => {
    visit = ready_visit()
    _ = visit.start()
    match each(0..3) {
      0 => visit.correct(`"limit_minutes":20`, `"limit_minutes":40`)
      1 => visit.remove_entry(1)     // the bleach
      else => visit.remove_entry(2)  // the product's own
    }

    power_loss()
    start([])
    visit.use_up(3)
  })
}

test "removing a haircut brings back a limit or a restriction for a later rinse" with scenarios {
  (kind, code) = each(("bleach", "over_limit"), ("henna", "restricted"))
  with_server(() => {
    visit = new_visit(sign_up("ann"))
    _ = visit.begin(100)
    _ = visit.cut(0, 240)
    _ = visit.treated(kind, 250)
    _ = visit.start()
    expect visit.extend(1).status() == 200
    visit.remove_entry(0)
    expect conflict_in(visit.extend(1)) == code
  })
}

test "a restriction that's added after the start stops a later rinse, if the hair breaks it"
    with scenarios {
  with_server(() => {
    untreated = started_visit()
    dyed = Visit { ..new_visit(untreated.stylist), product_id: untreated.product_id }
    _ = dyed.consult(300)
    _ = dyed.treated("permanent_dye", 0)
    _ = dyed.start()
    dyed.correct(`"henna"`, `"permanent_dye"`)
    expect conflict_in(dyed.extend(1)) == "restricted"
    untreated.use_up(8)
  })
}

test "a rinse can be put off after its consultation is a day old" with scenarios {
  with_server(() => {
    visit = new_visit(sign_up("ann"))
    _ = visit.consult(300)
    move_clock(day - 1m)
    _ = visit.start()
    wait(30m)
    visit.use_up(8)
  })
}

test "a short trial's minutes aren't a limit on a later rinse" with scenarios {
  with_server(() => {
    visit = new_visit(sign_up("ann"))
    _ = visit.begin(300)
    _ = visit.treated("keratin", 0)
    expect requests_in(visit.nothing_else()) == [(span(0, 300), "no_timing", 45)]
    _ = visit.passed(span(0, 300), 5)
    expect timers_in(visit.start()) == [(0, 5), (10, 12)]
    expect timers_in(visit.extend(30)) == [(0, 5), (40, 42)]
    visit.use_up(3)
    expect timers_in(visit.show()) == [(0, 5), (43, 45)]
  })
}
