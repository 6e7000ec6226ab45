// Requests that are sent together. Those that say "whatever fails" run many times, with crashes,
// power losses and disk faults.
import json
import tasks
import server/scenarios { Reply, power_loss, start }
import ../hair { Span }
import ../main { with_server }
import ../samples { span }
import ./replies { conflict_in, target_in, timers_in, warnings_in }
import ./visit {
  Visit, dye, failed_visit, new_visit, ready_visit, sign_up, started_visit, twice_failed_visit,
  village_visit,
}

fn Visit.keyed_answer(self, i: Int) -> Reply { @with_key("key-{i}").treated("perm", i) }

fn Visit.keyed_extension(self, i: Int) -> Reply { @with_key("key-{i}").extend(1 << i) }

test "whatever fails, answers that are sent together are each saved once" with scenarios {
  with_server(() => {
    visit = new_visit(sign_up("ann"))
    _ = visit.begin(100)
    replies = simulate(() => tasks.map_index(3, i => visit.keyed_answer(i)))
    expect visit.history_size() >= replies.count(reply => reply.end is :status(200))

    expect tasks.map_index(3, i => visit.keyed_answer(i)).all(reply => reply.status() == 200)
    expect visit.history_size() == 3
  })
}

test "when two requests start the timers, only one does" with scenarios {
  with_server(() => {
    visit = ready_visit()
    statuses = simulate(only: [], () => tasks.map_index(2, _ => visit.start().status()))
    expect statuses.sorted() == [200, 409]
    expect visit.history_size() == 3
  })
}

test "a failed trial that races a start either stops it or holds its rinse" with scenarios {
  with_server(() => {
    visit = ready_visit()
    replies = simulate(only: [], () => tasks.map_index(2, i => {
      if i == 0 { visit.start() } else { visit.failed(span(0, 30)) }
    }))

    expect replies[1].status() == 200
    if replies[1].text_at("next.type") == "postpone" {
      expect conflict_in(replies[0]) == "not_ready"
    } else {
      expect replies[0].status() == 200 and conflict_in(visit.extend(1)) == "trial_failed"
    }
  })
}

test "whatever fails, a failed trial or a start that was acknowledged stays saved" with scenarios {
  with_server(() => {
    visit = ready_visit()
    replies = simulate(() => tasks.map_index(2, i => {
      if i == 0 { visit.start() } else { visit.failed(span(0, 30)) }
    }))

    power_loss()
    start([])
    now = visit.show()
    if replies[0].end is :status(200) {
      expect now.text_at("next.timers.3.ends_at") == replies[0].text_at("next.timers.3.ends_at")
    }

    // The timers and the product's entry are saved together or not at all.
    has_started = now.text_at("next.type") is "follow_timers" | "done"
    expect visit.history_size() == if has_started { 3 } else { 2 }

    if replies[1].end is :status(200) {
      expect has_started == (replies[1].text_at("next.type") != "postpone")
      expect has_started or now.text_at("next.reasons.0.reason") == "trial_failed"
      expect visit.abandon().status() == 204
      expect visit.earlier_spans() == [span(0, 30)]
    }
  })
}

test "a start that races a product's correction never uses the old trials with the new product"
    with scenarios {
  with_server(() => {
    visit = ready_visit()
    corrected = dye().replace(`"kind":"permanent_dye"`, `"kind":"bleach"`)
    statuses = simulate(only: [], () => tasks.map_index(2, i => {
      if i == 0 { visit.start().status() } else { visit.put_product(corrected).status() }
    }))

    expect statuses[1] == 200
    if statuses[0] == 200 {
      expect visit.show_client().text_at("history.2.event.kind") == "permanent_dye"
    } else {
      expect statuses[0] == 409 and visit.show().int_at("next.trials.size") == 2
    }
  })
}

test "whatever fails, a start that races changes of target times and records just one"
    with scenarios {
  with_server(() => {
    visit = village_visit()
    _ = visit.aim(span(0, 10))
    replies = simulate(() => tasks.map_index(3, i => match i {
      0 => visit.start()
      1 => visit.aim(span(0, 30))
      else => visit.aim(span(0, 45))  // This needs a trial, so it can't start.
    }))

    power_loss()
    start([])
    now = visit.show()
    if replies[0].end is :status(200) { expect target_in(now) == target_in(replies[0]) }
    if replies[1..].any(it => it.end is :status(200)) { expect target_in(now) != span(0, 10) }
    if now.text_at("next.type") is "follow_timers" | "done" {
      expect target_in(now) != span(0, 45) and visit.last_applied() == target_in(now)
      expect json.decode<List<Span>>(now.json_at("next.timers.0.sections")) == [target_in(now)]
    } else {
      expect replies[0].end is not :status(200)
      expect visit.history_size() == 2
    }
  })
}

test "whatever fails, a failure that races the end of its consultation is kept just once"
    with scenarios {
  deletes = each(false, true)
  with_server(() => {
    visit = failed_visit(span(200, 300))
    replies = simulate(() => tasks.map_index(2, i => {
      if i == 0 {
        visit.failed(span(0, 30))
      } else if deletes {
        visit.abandon()
      } else {
        visit.begin(300)
      }
    }))

    power_loss()
    start([])
    expect visit.begin(300).status() == 201
    kept = visit.earlier_spans()
    expect kept == [span(200, 300), span(0, 30)]
      or (kept == [span(200, 300)] and replies[0].end is not :status(200))
  })
}

test "when two requests remove the same earlier trial, only that one goes" with scenarios {
  with_server(() => {
    visit = twice_failed_visit()
    _ = visit.begin(300)
    path = visit.earlier_trial(0)
    statuses =
      simulate(only: [], () => tasks.map_index(2, _ => visit.stylist.delete(path).status()))
    expect statuses.sorted() == [204, 404]
    expect visit.earlier_spans() == [span(0, 30)]
  })
}

// The minutes are 1, 2 and 4, so the bits of their total say which requests were saved.
test "whatever fails, extensions that are sent together are each saved once" with scenarios {
  with_server(() => {
    visit = started_visit()
    replies = simulate(() => tasks.map_index(3, i => visit.keyed_extension(i)))
    power_loss()
    start([])
    saved = timers_in(visit.show())[1].0 - 35
    for i, reply in replies {
      if reply.end is :status(200) { expect (saved >> i) % 2 == 1 }
    }

    visit.go_to_minute(30)  // The faults may have taken a while.
    expect tasks.map_index(3, i => visit.keyed_extension(i)).all(reply => reply.status() == 200)
    expect timers_in(visit.show()) == [(0, 5), (42, 44)]
  })
}

test "extensions that race never go past a limit together, and a twin counts once" with scenarios {
  with_server(() => {
    visit = started_visit()
    _ = simulate(only: [], () => tasks.map_index(2, _ => visit.with_key("k").extend(2)))
    expect timers_in(visit.show()) == [(0, 5), (37, 39)]

    statuses = simulate(only: [], () => tasks.map_index(3, _ => visit.extend(3).status()))
    expect statuses.sorted() == [200, 200, 409]
    expect timers_in(visit.show()) == [(0, 5), (43, 45)]
  })
}

test "whatever fails, news that races a later rinse is kept, and nothing moves after it"
    with scenarios {
  with_server(() => {
    visit = started_visit()
    replies = simulate(() => tasks.map_index(3, i => match i {
      0 => visit.with_key("extend").extend(8)
      1 => visit.with_key("henna").treated("henna", 100)
      else => visit.failed(span(0, 30))
    }))

    power_loss()
    start([])
    visit.go_to_minute(30)  // The faults may have taken a while.
    now = visit.show()
    if replies[0].end is :status(200) { expect timers_in(now) == [(0, 5), (43, 45)] }
    if replies[0].end is :status(409) { expect timers_in(now) == [(0, 5), (35, 37)] }
    for i, reason in ["restricted", "trial_failed"] {
      if replies[i + 1].end is :status(200) {
        expect warnings_in(now).has(reason) and timers_in(now) == timers_in(replies[i + 1])
      }
    }

    expect visit.with_key("henna").treated("henna", 100).status() == 200
    expect visit.history_kinds() == ["permanent_dye", "henna"]
  })
}
