// What's reported or corrected while the timers run, and the warnings that it brings.
import server/scenarios { day, kill, move_clock, start, wait }
import ../main { with_server }
import ../samples { span }
import ./replies { conflict_in, deadline_in, minutes_in, requests_in, timers_in, warnings_in }
import ./visit { new_visit, sign_up, started_visit }

test "henna that's remembered after the start is saved, and holds the rinse until it's removed"
    with scenarios {
  with_server(() => {
    visit = started_visit()
    told = visit.treated("henna", 100)
    expect told.status() == 200 and timers_in(told) == [(0, 5), (35, 37)]
    expect warnings_in(told) == ["restricted"]
    expect visit.history_kinds() == ["permanent_dye", "henna"]
    expect conflict_in(visit.extend(1)) == "restricted"

    visit.remove_entry(1)
    expect warnings_in(visit.show()) == []
    expect timers_in(visit.extend(8)) == [(0, 5), (43, 45)]
  })
}

test "a strand that fails after the start holds the rinse, and becomes an earlier trial"
    with scenarios {
  with_server(() => {
    visit = started_visit()
    told = visit.failed(span(0, 300))
    expect told.status() == 200 and timers_in(told) == [(0, 5), (35, 37)]
    expect warnings_in(told) == ["trial_failed"]
    kill()
    start([])
    expect warnings_in(visit.show()) == ["trial_failed"]
    expect conflict_in(visit.extend(1)) == "trial_failed"
    expect visit.failed(span(0, 301)).text_at("error") == "bad_span"
    expect [
      visit.passed(span(0, 300), 30),
      visit.cut(300, 10),
      visit.forgotten(100),
      visit.nothing_else(),
    ].all(it => conflict_in(it) == "already_applied")

    visit.go_to_minute(37)
    wait(500ms)
    expect visit.show().text_at("next.type") == "done" and not visit.show().contains("warnings")
    expect conflict_in(visit.treated("henna", 100)) == "already_applied"
    expect conflict_in(visit.failed(span(0, 10))) == "already_applied"
    expect requests_in(visit.consult(300)) == [(span(0, 300), "failed_before", 35)]
  })
}

test "news is taken while the timers run, even once the consultation is a day old" with scenarios {
  with_server(() => {
    visit = new_visit(sign_up("ann"))
    _ = visit.consult(300)
    move_clock(day - 1m)
    _ = visit.start()
    wait(30m)
    expect visit.treated("henna", 100).status() == 200
    expect visit.failed(span(0, 10)).status() == 200
    expect visit.show_client().text_at("history.1.event.period.latest") == "2026-11-22"
  })
}

test "the rinse can't be put off once the product is deleted" with scenarios {
  is_lowered = each(true, false)
  with_server(() => {
    visit = started_visit()
    if is_lowered { visit.correct(`"limit_minutes":45`, `"limit_minutes":32`) }
    expect visit.delete_product().status() == 204
    for minutes in [8, 1] {
      expect conflict_in(visit.extend(minutes)) == "limits_unknown"
    }

    expect timers_in(visit.show()) == [(0, 5), (35, 37)]
    expect warnings_in(visit.show()) == ["limits_unknown"]
    expect warnings_in(visit.failed(span(0, 300))) == ["trial_failed", "limits_unknown"]
  })
}

test "running timers warn of a limit that's lowered past the end of their rinse" with scenarios {
  with_server(() => {
    visit = started_visit()
    expect warnings_in(visit.show()) == []
    visit.correct(`"limit_minutes":45`, `"limit_minutes":32`)
    expect warnings_in(visit.show()) == ["over_limit"] and deadline_in(visit.show()) == 32

    visit.correct(`"limit_minutes":45`, `"limit_minutes":37`)
    expect warnings_in(visit.show()) == [] and conflict_in(visit.extend(1)) == "over_limit"

    visit.correct(`"limit_minutes":45`, `"limit_minutes":45`)
    expect warnings_in(visit.extend(8)) == []
    visit.correct(`"limit_minutes":45`, `"limit_minutes":44`)
    expect warnings_in(visit.show()) == ["over_limit"] and deadline_in(visit.show()) == 44

    // The only dye on record is this one.
    visit.correct(`"restrictions":[`, `"restrictions":[{"over":"permanent_dye"},`)
    expect warnings_in(visit.show()) == []
    expect warnings_in(visit.treated("permanent_dye", 0)) == ["restricted", "over_limit"]
  })
}

test "warnings come once each and in order, even when their time has passed, and move no timer"
    with scenarios {
  with_server(() => {
    visit = started_visit()
    visit.go_to_minute(25)
    expect warnings_in(visit.treated("keratin", 100)) == []
    bleached = visit.treated("bleach", 100)
    expect warnings_in(bleached) == ["over_limit"] and deadline_in(bleached) == 20
    expect conflict_in(visit.extend(1)) == "over_limit"

    for i in 0..2 {
      _ = visit.treated("henna", 100 + i)
      told = visit.failed(span(0, 10 + i))
      expect warnings_in(told) == ["trial_failed", "restricted", "over_limit"]
      expect timers_in(told) == [(0, 5), (35, 37)]
    }
  })
}

test "once the product is deleted, late henna is still saved, and a pass gets 404" with scenarios {
  with_server(() => {
    visit = started_visit()
    _ = visit.delete_product()
    expect visit.passed(span(0, 300), 10).status() == 404
    expect warnings_in(visit.treated("henna", 100)) == ["limits_unknown"]
    expect visit.history_size() == 2
  })
}

test "correcting a product's kind doesn't correct the history" with scenarios {
  with_server(() => {
    visit = started_visit()
    visit.correct(`"kind":"permanent_dye"`, `"kind":"henna"`)
    expect warnings_in(visit.show()) == [] and visit.history_kinds() == ["permanent_dye"]
    _ = visit.abandon()
    expect minutes_in(visit.consult(300)) == [(0, 5), (25, 27)]
  })
}
