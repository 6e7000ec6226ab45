// Requests that are sent again with their idempotency key.
import server/scenarios {
  Reply, count_files_containing, kill, move_clock, start, stored_rows, wait,
}
import ../main { with_either_build, with_server }
import ../samples { span }
import ./replies { restricted_in, timers_in }
import ./visit { Visit, Write, dye, new_visit, ready_visit, sign_up, started_visit }

type Meanwhile = time_passes | trial_fails | henna_is_remembered | product_is_corrected | dropped

// Leaves the write done, with its reply stored under the key as the first build would have it.
fn Visit.send_before_upgrade(self, key: Str, write: fn(Visit) -> Reply) -> Reply {
  done = write(self)
  kill()
  start(["BUILD=first"])
  stored = write(@with_key(key))
  expect stored.status() == done.status()
  kill()
  start(["BUILD=this"])
  stored
}

test "a client is saved once for each idempotency key, even across a crash" with scenarios {
  with_server(() => {
    ann = sign_up("ann").with_header("idempotency-key", "k")
    id = ann.post("/clients", `{"name":"Mia"}`).text_at("id")
    kill()
    start([])
    expect ann.post("/clients", `{"name":"Mia"}`).text_at("id") == id
  })
}

test "extra minutes add up, once for each idempotency key" with scenarios {
  with_server(() => {
    visit = started_visit()
    for _ in 0..2 {
      expect timers_in(visit.with_key("a").extend(2)) == [(0, 5), (37, 39)]
    }

    expect timers_in(visit.with_key("b").extend(3)) == [(0, 5), (40, 42)]
    expect timers_in(visit.with_key("a").extend(2)) == [(0, 5), (40, 42)]
  })
}

test "a start that's sent again doesn't wind the countdown back" with scenarios {
  with_server(() => {
    visit = ready_visit().with_key("k")
    _ = visit.start()
    wait(15m + 30s)
    expect visit.start().int_at("next.timers.3.seconds_until_start") / 60 == 19
  })
}

test "whichever build answered and whatever followed, a repeat saves nothing and shows what a fetch would"
    with scenarios {
  (write, meanwhile, is_upgraded) = (each(Write.all), each(Meanwhile.all), each(false, true))
  with_either_build(() => {
    visit = ready_visit()
    if write is :extend { _ = visit.start() }
    first = if is_upgraded {
      visit.send_before_upgrade("k", it => it.send(write))
    } else {
      visit.with_key("k").send(write)
    }

    expect first.status() == if write is :begin { 201 } else { 200 }

    wait(500ms)  // So that no countdown is about to tick.
    match meanwhile {
      :time_passes => move_clock(each(15m, 23h))  // A key lasts for a day.
      :trial_fails => _ = visit.failed(span(0, 30))
      :henna_is_remembered => _ = visit.treated("henna", 100)
      :product_is_corrected => _ = visit.put_product(dye())
      :dropped => _ = visit.abandon()
    }

    (fetched, saved) = (visit.show(), stored_rows("clients"))
    repeat = visit.with_key("k").send(write)
    expect repeat.status() == if meanwhile is :dropped { 404 } else { first.status() }
    expect repeat.body == fetched.body
    expect stored_rows("clients") == saved
  })
}

test "a consultation's replies aren't stored, since small requests can make large ones"
    with scenarios {
  with_server(() => {
    expect ready_visit().with_key("k").nothing_else().contains("might_be_present")
    expect count_files_containing("might_be_present") == 0
  })
}

test "after an upgrade, a repeated answer shows no order over henna that's been reported since"
    with scenarios {
  with_either_build(() => {
    visit = new_visit(sign_up("ann"))
    _ = visit.begin(300)
    expect visit.send_before_upgrade("k", it => it.nothing_else()).text_at("next.type") == "apply"
    _ = visit.treated("henna", 100)
    repeat = visit.with_key("k").nothing_else()
    expect repeat.status() == 200 and repeat.text_at("next.type") == "postpone"
    expect restricted_in(repeat) == [span(33, 300)]
  })
}

test "after an upgrade, a repeated start shows the rinse and the countdown as they are now"
    with scenarios {
  with_either_build(() => {
    visit = new_visit(sign_up("ann"))
    _ = visit.consult(300)
    expect timers_in(visit.send_before_upgrade("k", it => it.start())) == [(0, 5), (35, 37)]
    _ = visit.extend(8)
    visit.go_to_minute(33)
    repeat = visit.with_key("k").start()
    expect repeat.status() == 200 and timers_in(repeat) == [(0, 5), (43, 45)]
    expect repeat.int_at("next.timers.1.seconds_until_start") == 600
    expect visit.history_kinds() == ["permanent_dye"]
  })
}
