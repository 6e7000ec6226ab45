// Starting the timers.
import server/scenarios { power_loss, start, wait }
import ../main { with_server }
import ../samples { span }
import ./replies { allowed_in, conflict_in }
import ./visit { new_visit, ready_visit, sign_up, village_visit }

test "only a consultation that has a schedule can start" with scenarios {
  with_server(() => {
    visit = village_visit()
    expect conflict_in(visit.start()) == "not_ready"
    expect visit.history_size() == 2
  })
}

test "a full history is a reason to postpone, until an entry is removed" with scenarios {
  set_time_limit(2m)
  with_server(() => {
    visit = new_visit(sign_up("ann"))
    _ = visit.begin(100)
    for _ in 0..500 { _ = visit.treated("perm", 1_000) }
    _ = visit.nothing_else()
    expect visit.show().text_at("next.type") == "postpone"
    expect visit.show().text_at("next.reasons.0.reason") == "history_full"
    expect allowed_in(visit.show()) == [span(0, 100)]
    expect conflict_in(visit.start()) == "history_full"

    visit.remove_entry(0)
    expect visit.nothing_else().text_at("next.type") == "apply"
    expect visit.start().text_at("next.type") == "follow_timers"
  })
}

test "timers count down through a power loss, and the product joins the history" with scenarios {
  with_server(() => {
    visit = ready_visit()
    started = visit.start()
    expect started.int_at("next.timers.3.seconds_until_start") == 35 * 60
    expect started.is_time_near("next.timers.3.ends_at", 37m)

    power_loss()
    start([])
    wait(15m)
    _ = visit.delete_product()
    running = visit.show()
    expect running.text_at("next.timers.3.ends_at") == started.text_at("next.timers.3.ends_at")
    expect running.int_at("next.timers.1.seconds_until_start") == 0
    expect running.int_at("next.timers.3.seconds_until_start") / 60 == 19

    wait(22m)
    expect visit.show().text_at("next.type") == "done"
    expect visit.show_client().text_at("history.2.event.kind") == "permanent_dye"
  })
}

test "running timers are only dropped on purpose" with scenarios {
  with_server(() => {
    visit = ready_visit()
    _ = visit.start()
    expect conflict_in(visit.begin(450)) == "timers_running"
    expect conflict_in(visit.nothing_else()) == "already_applied"

    expect visit.abandon().status() == 204
    expect visit.consult(450).text_at("sections.0.present.0") == "permanent_dye"
  })
}
