// These tests run the real server on a simulated network, disk and clock.
import json
import tasks
import server/access_test { Customer }
import server/request_search
import server/scenarios {
  Reply, TestClient, anonymous, as_user, count_files_containing, day, kill, move_clock, power_loss,
  start, stored_rows, wait,
}
import server/two_worlds
import server/verbs { Verbs }
import ./hair { Span }
import ./samples { dye_instructions, span }
import ./scenes/replies {
  allowed_in, conflict_in, deadline_in, each_at, minutes_in, order_in, parts_in, question_in,
  requests_in, restricted_in, spans_at, target_in, timers_in, warnings_in,
}
import ./scenes/visit {
  Visit, Write, auburn, dye, failed_visit, log_in, new_visit, pace_body, ready_visit, sign_up,
  started_visit, twice_failed_visit, village_visit,
}

pub fn with_server(scenario: fn()) { scenarios.run(main, scenario) }

// One stylist. The tests that use this find each route by themselves, and copy the requests that
// are sent here for those that they couldn't make up.
fn set_up_customer(name: Str) -> Customer {
  (owner, spare) = (sign_up(name), log_in(name))
  visit = new_visit(owner)
  expect visit.put_product(dye("{name}'s brown")).status() == 200
  expect visit.begin(100).status() == 201
  expect visit.failed(span(40, 60)).status() == 200
  expect visit.begin(100).status() == 201
  expect visit.treated("keratin", 60).status() == 200
  expect visit.nothing_else().status() == 200
  expect visit.passed(span(20, 100), 15).status() == 200
  expect visit.aim(span(10, 90)).status() == 200
  _ = visit.show_client()

  started = new_visit(owner)
  _ = started.consult(100)
  expect started.start().status() == 200
  expect started.extend(1).status() == 200
  Customer { people: [owner], leavers: [(spare, spare.new_request("POST", "/logout", ""))] }
}

test "each route keeps stylists apart" with scenarios {
  set_time_limit(5m)
  access_test.run(with_server, set_up_customer)
}

test "no sequence of requests breaks a rule" (seed: request_search.Seed) with scenarios {
  request_search.run(with_server, seed, set_up_customer)
}

test "nobody else can tell that Ann has a client" with scenarios {
  two_worlds.run(with_server, worlds => {
    (ann, bo) = (set_up_customer("ann").people[0], set_up_customer("bo").people[0])
    _ = worlds.secretly(
      owner: ann,
      outsiders: [bo, anonymous()],
      () => ann.post("/clients", `{"name":"Mia"}`),
    )
  })
}

test "nobody else can tell what Ann's products and consultations hold" with scenarios {
  two_worlds.run(with_server, worlds => {
    (ann, bo) = (set_up_customer("ann").people[0], set_up_customer("bo").people[0])
    visit = new_visit(ann)
    outsiders = [bo, anonymous()]
    _ = worlds.secretly(owner: ann, outsiders, () => ann.post("/products", dye("Walnut")))
    _ = worlds.secretly(owner: ann, outsiders, () => {
      _ = visit.begin(100)
      _ = visit.failed(span(0, 10))
      _ = visit.begin(100)
      _ = visit.treated("bleach", 30)
      _ = visit.nothing_else()
      _ = visit.passed(span(0, 100), 10)
      _ = visit.aim(span(0, 30))
      _ = visit.start()
      visit.extend(1)
    })

    _ = worlds.secretly(owner: ann, outsiders, () => ann.delete(visit.earlier_trial(0)))

    // Unless the server is left idle here, the random digits of a later id can differ between the
    // worlds, whatever the secret's writes were.
    wait(10s)
  })
}

test "an old session needs the password to delete the account" with scenarios {
  with_server(() => {
    ann = sign_up("ann")
    wait(day)
    expect ann.delete("/me").status() == 403
    expect ann.call("DELETE", "/me", `{"password":"ann password"}`).status() == 204
  })
}

test "a client is saved once for each idempotency key, even across a crash" with scenarios {
  with_server(() => {
    ann = sign_up("ann").with_header("idempotency-key", "k")
    id = ann.post("/clients", `{"name":"Mia"}`).text_at("id")
    kill()
    start([])
    expect ann.post("/clients", `{"name":"Mia"}`).text_at("id") == id
  })
}

test "a client needs a name" with scenarios {
  with_server(() => {
    expect sign_up("ann").post("/clients", `{"name":" "}`).status() == 400
  })
}

test "clients are listed a page at a time, until they're deleted" with scenarios {
  with_server(() => {
    ann = sign_up("ann")
    mia = ann.post("/clients", `{"name":"Mia"}`).text_at("id")
    _ = ann.post("/clients", `{"name":"Noor"}`)
    first = ann.get("/clients?limit=1")
    expect first.text_at("items.0.name") == "Mia"
    expect ann.get("/clients?from={first.text_at("next")}").text_at("items.0.name") == "Noor"

    expect ann.delete("/clients/{mia}").status() == 204
    expect ann.delete("/clients/{mia}").status() == 404
    expect ann.get("/clients").int_at("items.size") == 1
  })
}

test "a product is saved, corrected and deleted" with scenarios {
  with_server(() => {
    ann = sign_up("ann")
    path = "/products/{ann.post("/products", dye()).text_at("id")}"
    expect ann.get(path).json_at("instructions") == json.encode(dye_instructions())
    expect ann.put(path, dye("Walnut")).status() == 200
    expect ann.get("/products").text_at("items.0.name") == "Walnut"
    expect ann.delete(path).status() == 204
    expect ann.put(path, dye()).status() == 404
  })
}

test "instructions that contradict themselves, or misspell a restriction, are refused"
    with scenarios {
  with_server(() => {
    ann = sign_up("ann")
    for instructions in [
      `{"minutes":46,"limit_minutes":45,"restrictions":[]}`,
      `{"minutes":30,"limit_minutes":45}`,
      `{"minutes":30,"limit_minutes":45,"restrictions":[{"over":"hena"}]}`,
      `{"minutes":30,"limit_minutes":45,"restrictions":[{"over":"perm","wait":14}]}`,
      `{"minutes":30,"limit_minutes":45,"restrictions":[{"over":"perm","clearance_mm":-1}]}`,
      `{"minutes":30,"limit_minutes":45,"restrictions":[{"over":"perm","clearance_mm":2001}]}`,
      `{"minutes":30,"limit_minutes":45,"restrictions":[],"timings":[{"over":"perm","minutes":9,"limit_minutes":8}]}`,
      `{"minutes":30,"limit_minutes":45,"restrictions":[],"timings":[{"over":"perm","minutes":50,"limit_minutes":60}]}`,
    ] {
      body = `{"name":"Chestnut","kind":"bleach","instructions":` + instructions + "}"
      expect ann.post("/products", body).status() == 400
    }
  })
}

test "the questions go back in time, and end with a map" with scenarios {
  with_server(() => {
    visit = new_visit(sign_up("ann"))
    expect visit.show().status() == 404
    expect visit.begin(450).int_at("next.to_days_ago") == 1349
    expect visit.treated("permanent_dye", 90).int_at("next.from_days_ago") == 90
    expect visit.treated("bleach", 720).int_at("sections.size") == 0

    mapped = visit.nothing_else()
    expect mapped.int_at("sections.size") == 5
    expect mapped.json_at("sections.3")
      == `{"span":{"from_mm":240,"to_mm":360},"present":["permanent_dye"],"might_be_present":["bleach"]}`
  })
}

test "a shave ends the questions, and removing it begins them again" with scenarios {
  with_server(() => {
    visit = new_visit(sign_up("ann"))
    _ = visit.begin(100)
    expect visit.cut(0, 240).int_at("sections.size") == 1

    entry = visit.entry(0)
    expect visit.stylist.delete(entry).status() == 204
    expect visit.stylist.delete(entry).status() == 404
    expect visit.show().int_at("next.from_days_ago") == 0
  })
}

test "a haircut that today's hair can't have grown from is refused" with scenarios {
  with_server(() => {
    visit = new_visit(sign_up("ann"))
    _ = visit.begin(100)
    expect conflict_in(visit.cut(0, 30)) == "impossible_haircut"
    expect visit.cut(90, 30).status() == 200
    expect conflict_in(visit.begin(200)) == "impossible_haircut"
  })
}

test "a consultation lasts a day, and the next one remembers the history" with scenarios {
  with_server(() => {
    visit = new_visit(sign_up("ann"))
    _ = visit.begin(100)
    _ = visit.treated("bleach", 29)
    wait(day)
    expect conflict_in(visit.nothing_else()) == "expired"
    expect visit.begin(100).int_at("next.from_days_ago") == 0
    expect visit.nothing_else().int_at("sections.0.span.to_mm") == 10
  })
}

fn Visit.keyed_answer(self, i: Int) -> Reply { @with_key("key-{i}").treated("perm", i) }

// This runs many times, with crashes, power losses and disk faults.
test "whatever fails, answers that are sent together are each saved once" with scenarios {
  with_server(() => {
    visit = new_visit(sign_up("ann"))
    _ = visit.begin(100)
    replies = simulate(() => tasks.map_index(3, i => visit.keyed_answer(i)))
    expect visit.history_size() >= replies.count(reply => reply.end is :status(200))

    expect tasks.map_index(3, i => visit.keyed_answer(i)).all(reply => reply.status() == 200)
    expect visit.history_size() == 3
  })
}

test "untreated hair gets a schedule, until the client remembers some henna" with scenarios {
  with_server(() => {
    visit = new_visit(sign_up("ann"))
    expect visit.consult(100).json_at("next.steps.1")
      == `{"action":"rinse","sections":[{"from_mm":0,"to_mm":100}],"start_minute":35,"end_minute":37}`

    expect visit.treated("henna", 270).text_at("next.reasons.0.text")
      == "The hair from 90 to 100 mm may have henna on it. The product must never go over henna, so that has to be cut away."

    expect visit.consult(90).text_at("next.type") == "apply"
  })
}

test "a wait postpones the product until its last day has passed" with scenarios {
  with_server(() => {
    visit = new_visit(sign_up("ann"))
    _ = visit.begin(100)
    _ = visit.treated("perm", 14)
    expect visit.nothing_else().int_at("next.reasons.0.days_left") == 1

    wait(day)
    expect visit.show().text_at("next.reasons.0.reason") == "expired"
    expect visit.consult(100).text_at("next.type") == "test"
  })
}

test "midnight doesn't end a day's wait after a product that went on an hour ago" with scenarios {
  with_server(() => {
    visit = new_visit(sign_up("ann"))
    visit.correct(`"perm","wait_days":14`, `"permanent_dye","wait_days":1`)
    move_clock(14h + 10m)  // It's now 23:10.
    _ = visit.consult(100)
    expect visit.start().status() == 200

    move_clock(1h)
    reply = visit.consult(100)
    expect reply.text_at("next.type") == "postpone"
    expect reply.text_at("next.reasons.0.reason") == "restricted"
  })
}

test "an answer that's given the next day is dated from that day" with scenarios {
  with_server(() => {
    visit = new_visit(sign_up("ann"))
    _ = visit.begin(100)
    move_clock(23h)  // It's now 08:00 on March 2.
    _ = visit.treated("perm", 13)

    move_clock(17h)
    expect visit.consult(100).text_at("next.type") == "postpone"
    expect visit.show_client().text_at("history.0.event.period.latest") == "2027-02-17"
  })
}

test "a forgotten past rules out a product that has restrictions" with scenarios {
  with_server(() => {
    visit = new_visit(sign_up("ann"))
    _ = visit.begin(100)
    expect visit.forgotten(200).text_at("next.reasons.0.treatment") == "unknown"
  })
}

test "a consultation needs one of the stylist's own products" with scenarios {
  with_server(() => {
    (visit, other) = (new_visit(sign_up("ann")), new_visit(sign_up("bo")))
    expect Visit { ..visit, product_id: other.product_id }.begin(100).status() == 404

    _ = visit.begin(100)
    _ = visit.delete_product()
    expect visit.nothing_else().text_at("next.reasons.0.reason") == "product_deleted"
  })
}

test "doubtful sections are tested, and then the hair is scheduled" with scenarios {
  with_server(() => {
    visit = village_visit()
    expect visit.show().json_at("next.trials.1")
      == `{"span":{"from_mm":240,"to_mm":360},"why":"uncertain_history","limit_minutes":20}`

    expect visit.passed(span(240, 451), 10).text_at("error") == "bad_span"
    expect visit.passed(span(240, 240), 10).text_at("error") == "bad_span"
    expect visit.passed(span(240, 360), 10).int_at("next.trials.size") == 1
    expect visit.passed(span(30, 45), 20).json_at("next.steps.1")
      == `{"action":"apply","sections":[{"from_mm":30,"to_mm":45},{"from_mm":45,"to_mm":240}],"start_minute":10,"end_minute":15}`
  })
}

test "a failed trial stands, whatever is reported after it" with scenarios {
  with_server(() => {
    visit = village_visit()
    _ = visit.failed(span(240, 360))
    expect visit.passed(span(0, 450), 10).text_at("next.reasons.0.reason") == "trial_failed"
  })
}

test "each span that failed is a reason to postpone, once, in the order reported" with scenarios {
  with_server(() => {
    shown = twice_failed_visit().show()
    expect spans_at(shown, "next.reasons") == [span(200, 300), span(0, 30)]
    expect each_at(shown, "next.reasons", "reason") == [`"trial_failed"`, `"trial_failed"`]
  })
}

test "hair that has failed needs a new pass in each later consultation" with scenarios {
  with_server(() => {
    visit = failed_visit(span(200, 300))
    expect requests_in(visit.consult(310)) == [(span(0, 310), "failed_before", 45)]
    expect visit.start().status() == 409
    expect minutes_in(visit.passed(span(0, 310), 20)) == [(0, 5), (25, 27)]
    expect requests_in(visit.consult(310)) == [(span(0, 310), "failed_before", 45)]
  })
}

test "a failure outranks other doubts, and changes neither the questions nor the map"
    with scenarios {
  with_server(() => {
    visit = twice_failed_visit()
    mapped = visit.show().json_at("sections")
    asked = visit.begin(300)
    expect (asked.int_at("next.from_days_ago"), asked.int_at("next.to_days_ago")) == (0, 899)

    shown = visit.nothing_else()
    expect shown.json_at("sections") == mapped
    expect requests_in(shown) == [
      (span(0, 30), "failed_before", 45),
      (span(30, 45), "uncertain_history", 35),
      (span(45, 300), "failed_before", 35),
    ]

    expect visit.earlier_spans() == [span(200, 300), span(0, 30)]
  })
}

test "a failure counts until its hair has surely been cut away" with scenarios {
  with_server(() => {
    var visit = failed_visit(span(280, 300))
    visit.come_back(59)
    expect requests_in(visit.consult(300)) == [(span(0, 300), "failed_before", 45)]
    visit.come_back(1)
    expect minutes_in(visit.consult(300)) == [(0, 5), (35, 37)]

    // That length was a slip, and the hair is still there.
    expect requests_in(visit.consult(301)) == [(span(0, 301), "failed_before", 45)]
  })
}

test "a haircut removes a failure just if it left none of that hair" with scenarios {
  left_mm = each(200, 201)
  with_server(() => {
    var visit = failed_visit(span(200, 300))
    visit.come_back(60)
    _ = visit.consult(230)
    expect visit.cut(left_mm, 60).text_at("next.type")
      == if left_mm == 200 { "apply" } else { "test" }
  })
}

// The hair has failed with Chestnut, and since then had a consultation for another product.
fn back_to_chestnut() -> Visit {
  visit = failed_visit(span(200, 300))
  twin = visit.with_product(dye())
  expect minutes_in(twin.consult(300)) == [(0, 5), (35, 37)]

  expect visit.put_product(dye("Conker")).status() == 200
  kill()
  start([])
  expect requests_in(visit.consult(300)) == [(span(0, 300), "failed_before", 45)]
  visit
}

test "a failure stays with its own product and client, through a correction and a restart"
    with scenarios {
  with_server(() => {
    visit = back_to_chestnut()
    other = Visit { ..new_visit(visit.stylist), product_id: visit.product_id }
    expect minutes_in(other.consult(300)) == [(0, 5), (35, 37)]
  })
}

test "a trial's limit holds in later consultations, even after a new pass" with scenarios {
  with_server(() => {
    visit = new_visit(sign_up("ann"))
    _ = visit.consult(300)
    _ = visit.limited(span(0, 300), 10, 20)
    expect visit.abandon().status() == 204
    expect requests_in(visit.consult(310)) == [(span(0, 310), "limited_before", 20)]
    expect visit.passed(span(0, 310), 14).text_at("next.reasons.0.reason") == "over_limit"
    expect minutes_in(visit.passed(span(0, 310), 13)) == [(0, 5), (18, 20)]
  })
}

test "earlier trials are listed as they were reported, and dated from when their consultation began"
    with scenarios {
  with_server(() => {
    visit = new_visit(sign_up("ann"))
    _ = visit.begin(300)
    move_clock(23h)  // It's now 08:00 on March 2.
    _ = visit.limited(span(0, 100), 10, 20)
    _ = visit.passed(span(0, 300), 10)
    _ = visit.failed(span(200, 300))
    _ = visit.limited(span(0, 100), 10, 20)
    expect visit.earlier_spans() == []

    _ = visit.begin(300)
    _ = visit.failed(span(200, 300))
    _ = visit.delete_product()
    _ = visit.abandon()
    shown = visit.show_client()
    expect Set.of(each_at(shown, "earlier_trials", "id")).size == 4
    for i, rest in [
      `"date":"2027-03-01","span":{"from_mm":0,"to_mm":100},"outcome":"passed","limit_minutes":20}`,
      `"date":"2027-03-01","span":{"from_mm":200,"to_mm":300},"outcome":"failed"}`,
      `"date":"2027-03-01","span":{"from_mm":0,"to_mm":100},"outcome":"passed","limit_minutes":20}`,
      `"date":"2027-03-02","span":{"from_mm":200,"to_mm":300},"outcome":"failed"}`,
    ] {
      id = shown.json_at("earlier_trials.{i}.id")
      expect shown.json_at("earlier_trials.{i}")
        == "\{\"id\":{id},\"product_id\":\"{visit.product_id}\",{rest}"
    }
  })
}

test "only its stylist can remove an earlier trial, and the plan then changes at once"
    with scenarios {
  with_server(() => {
    visit = back_to_chestnut()
    (path, saved) = (visit.earlier_trial(0), stored_rows("clients"))
    expect sign_up("bo").delete(path).status() == 404
    expect stored_rows("clients") == saved

    expect visit.stylist.delete(path).status() == 204
    expect minutes_in(visit.show()) == [(0, 5), (35, 37)]
    expect visit.stylist.delete(path).status() == 404
  })
}

test "removing an earlier limit doesn't move running timers" with scenarios {
  with_server(() => {
    visit = new_visit(sign_up("ann"))
    _ = visit.begin(300)
    _ = visit.limited(span(0, 300), 10, 20)
    _ = visit.consult(300)
    _ = visit.passed(span(0, 300), 13)
    ends = each_at(visit.start(), "next.timers", "ends_at")
    expect visit.stylist.delete(visit.earlier_trial(0)).status() == 204
    expect each_at(visit.show(), "next.timers", "ends_at") == ends
  })
}

test "correcting a product calls for new trials" with scenarios {
  with_server(() => {
    visit = village_visit()
    expect visit.passed(span(0, 450), 10).text_at("next.type") == "apply"
    _ = visit.put_product(dye())
    expect visit.show().int_at("next.trials.size") == 2
    expect visit.passed(span(0, 450), 10).text_at("next.type") == "apply"
  })
}

test "a limit that's entered with a trial can take a faster pace" with scenarios {
  with_server(() => {
    visit = village_visit()
    limited = visit.limited(span(0, 450), 10, 16)
    expect limited.text_at("next.reasons.0.reason") == "over_limit"

    expect visit.hurry(4).int_at("next.steps.1.end_minute") == 16
  })
}

test "only a consultation that has a schedule can start" with scenarios {
  with_server(() => {
    visit = village_visit()
    expect conflict_in(visit.start()) == "not_ready"
    expect visit.history_size() == 2
  })
}

test "a full history is a reason to postpone, until an entry is removed" with scenarios {
  set_time_limit(2m)
  with_server(() => {
    visit = new_visit(sign_up("ann"))
    _ = visit.begin(100)
    for _ in 0..500 { _ = visit.treated("perm", 1_000) }
    _ = visit.nothing_else()
    expect visit.show().text_at("next.type") == "postpone"
    expect visit.show().text_at("next.reasons.0.reason") == "history_full"
    expect allowed_in(visit.show()) == [span(0, 100)]
    expect conflict_in(visit.start()) == "history_full"

    visit.remove_entry(0)
    expect visit.nothing_else().text_at("next.type") == "apply"
    expect visit.start().text_at("next.type") == "follow_timers"
  })
}

test "timers count down through a power loss, and the product joins the history" with scenarios {
  with_server(() => {
    visit = ready_visit()
    started = visit.start()
    expect started.int_at("next.timers.3.seconds_until_start") == 35 * 60
    expect started.is_time_near("next.timers.3.ends_at", 37m)

    power_loss()
    start([])
    wait(15m)
    _ = visit.delete_product()
    running = visit.show()
    expect running.text_at("next.timers.3.ends_at") == started.text_at("next.timers.3.ends_at")
    expect running.int_at("next.timers.1.seconds_until_start") == 0
    expect running.int_at("next.timers.3.seconds_until_start") / 60 == 19

    wait(22m)
    expect visit.show().text_at("next.type") == "done"
    expect visit.show_client().text_at("history.2.event.kind") == "permanent_dye"
  })
}

test "running timers are only dropped on purpose" with scenarios {
  with_server(() => {
    visit = ready_visit()
    _ = visit.start()
    expect conflict_in(visit.begin(450)) == "timers_running"
    expect conflict_in(visit.nothing_else()) == "already_applied"

    expect visit.abandon().status() == 204
    expect visit.consult(450).text_at("sections.0.present.0") == "permanent_dye"
  })
}

test "when two requests start the timers, only one does" with scenarios {
  with_server(() => {
    visit = ready_visit()
    statuses = simulate(only: [], () => tasks.map_index(2, _ => visit.start().status()))
    expect statuses.sorted() == [200, 409]
    expect visit.history_size() == 3
  })
}

test "a failed trial that races a start either stops it or holds its rinse" with scenarios {
  with_server(() => {
    visit = ready_visit()
    replies = simulate(only: [], () => tasks.map_index(2, i => {
      if i == 0 { visit.start() } else { visit.failed(span(0, 30)) }
    }))

    expect replies[1].status() == 200
    if replies[1].text_at("next.type") == "postpone" {
      expect conflict_in(replies[0]) == "not_ready"
    } else {
      expect replies[0].status() == 200 and conflict_in(visit.extend(1)) == "trial_failed"
    }
  })
}

test "a start that's sent again doesn't wind the countdown back" with scenarios {
  with_server(() => {
    visit = ready_visit().with_key("k")
    _ = visit.start()
    wait(15m + 30s)
    expect visit.start().int_at("next.timers.3.seconds_until_start") / 60 == 19
  })
}

type Meanwhile = time_passes | trial_fails | henna_is_remembered | product_is_corrected | dropped

test "whichever build answered and whatever followed, a repeat saves nothing and shows what a fetch would"
    with scenarios {
  (write, meanwhile, is_upgraded) = (each(Write.all), each(Meanwhile.all), each(false, true))
  scenarios.run(either_build, () => {
    visit = ready_visit()
    if write is :extend { _ = visit.start() }
    first = if is_upgraded {
      visit.send_before_upgrade("k", it => it.send(write))
    } else {
      visit.with_key("k").send(write)
    }

    expect first.status() == if write is :begin { 201 } else { 200 }

    wait(500ms)  // So that no countdown is about to tick.
    match meanwhile {
      :time_passes => move_clock(each(15m, 23h))  // A key lasts for a day.
      :trial_fails => _ = visit.failed(span(0, 30))
      :henna_is_remembered => _ = visit.treated("henna", 100)
      :product_is_corrected => _ = visit.put_product(dye())
      :dropped => _ = visit.abandon()
    }

    (fetched, saved) = (visit.show(), stored_rows("clients"))
    repeat = visit.with_key("k").send(write)
    expect repeat.status() == if meanwhile is :dropped { 404 } else { first.status() }
    expect repeat.body == fetched.body
    expect stored_rows("clients") == saved
  })
}

test "a consultation's replies aren't stored, since small requests can make large ones"
    with scenarios {
  with_server(() => {
    expect ready_visit().with_key("k").nothing_else().contains("might_be_present")
    expect count_files_containing("might_be_present") == 0
  })
}

test "hair grows by 6 to 18 mm in 30 days, unless the stylist says otherwise" with scenarios {
  with_server(() => {
    visit = new_visit(sign_up("ann"))
    body = json.object()
      .put("product_id", visit.product_id)
      .put("length_mm", 100)
      .object("pace", pace_body())
    _ = visit.stylist.post("{visit.client}/consultation", body.finish())
    _ = visit.treated("bleach", 30)
    expect visit.nothing_else().json_at("next.trials.0.span") == `{"from_mm":6,"to_mm":18}`
  })
}

test "a consultation that's begun without a target is for the whole length" with scenarios {
  with_server(() => {
    visit = new_visit(sign_up("ann"))
    expect target_in(visit.begin(300, span(10, 30))) == span(10, 30)
    expect target_in(visit.begin(300)) == span(0, 300)
  })
}

test "an order covers the target alone, and so does its entry, which runs on past the tips"
    with scenarios {
  (target, recorded) = each(
    (span(0, 30), span(0, 30)),
    (span(100, 299), span(100, 299)),
    (span(100, 300), span(100, 2_000)),
    (span(0, 300), span(0, 2_000)),
  )

  with_server(() => {
    visit = new_visit(sign_up("ann"))
    expect visit.begin(300, target).int_at("next.to_days_ago") == 899
    shown = visit.nothing_else()
    expect spans_at(shown, "sections") == [span(0, 300)]
    expect parts_in(shown) == [[target], [target]]

    started = visit.start()
    expect target_in(started) == target
    expect each_at(started, "next.timers", "sections") == each_at(shown, "next.steps", "sections")
    expect visit.last_applied() == recorded
  })
}

test "a wider target needs a wider trial, and the next visit maps the touch-up" with scenarios {
  with_server(() => {
    var visit = new_visit(sign_up("ann"))
    _ = visit.begin(300, span(0, 18))
    _ = visit.treated("permanent_dye", 42)
    expect spans_at(visit.nothing_else(), "next.trials") == [span(14, 18)]
    expect visit.passed(span(14, 18), 20).text_at("next.type") == "apply"
    expect spans_at(visit.aim(span(0, 21)), "next.trials") == [span(14, 21)]
    expect visit.start().status() == 409

    shown = visit.passed(span(14, 21), 20)
    expect parts_in(shown) == [[span(0, 14)], [span(14, 21)], [span(0, 14), span(14, 21)]]
    expect minutes_in(shown) == [(0, 5), (10, 15), (35, 37)]
    expect each_at(visit.start(), "next.timers", "seconds_until_start") == ["0", "600", "2100"]
    expect visit.aim(span(0, 18)).status() == 409
    expect visit.last_applied() == span(0, 21)

    visit.come_back(42)
    later = visit.consult(315, span(0, 21))
    expect spans_at(later, "sections")
      == [span(0, 14), span(14, 21), span(21, 35), span(35, 42), span(42, 315)]
    expect spans_at(later, "next.trials") == [span(14, 21)]
  })
}

test "a failure postpones any target, and later counts only for one that overlaps it"
    with scenarios {
  with_server(() => {
    visit = new_visit(sign_up("ann"))
    _ = visit.consult(300)
    _ = visit.limited(span(250, 300), 10, 20)
    _ = visit.failed(span(200, 300))
    expect each_at(visit.aim(span(0, 30)), "next.reasons", "reason") == [`"trial_failed"`]

    expect minutes_in(visit.consult(300, span(0, 200))) == [(0, 5), (35, 37)]
    expect requests_in(visit.aim(span(0, 201))) == [(span(0, 201), "failed_before", 45)]
    expect requests_in(visit.aim(span(0, 251))) == [(span(0, 251), "failed_before", 20)]
  })
}

test "a bad target or another stylist's changes nothing, and a target outlasts a restart"
    with scenarios {
  with_server(() => {
    visit = new_visit(sign_up("ann"))
    _ = visit.begin(450, span(375, 450))
    _ = visit.treated("permanent_dye", 90)
    _ = visit.answer(`{"type":"treatment","kind":"bleach","days_ago":720,"give_or_take_days":30}`)
    shown = visit.nothing_else()
    expect parts_in(shown) == [[span(375, 450)], [span(375, 450)]]
    expect minutes_in(shown) == [(0, 5), (15, 17)]

    saved = stored_rows("clients")
    for target in [
      `{"from_mm":20,"to_mm":20}`,
      `{"from_mm":30,"to_mm":20}`,
      `{"from_mm":0,"to_mm":451}`,
      `{"to_mm":20}`,
    ] {
      new = `{"product_id":"`
        + visit.product_id
        + `","length_mm":450,"target":`
        + target
        + `,"pace":{"apply_minutes":5,"rinse_minutes":2}}`
      expect visit.stylist.put("{visit.client}/consultation/target", target).status() == 400
      expect visit.stylist.post("{visit.client}/consultation", new).status() == 400
    }

    expect Visit { ..visit, stylist: sign_up("bo") }.aim(span(0, 30)).status() == 404
    expect stored_rows("clients") == saved
    kill()
    start([])
    expect visit.show().body == shown.body
  })
}

test "a change of target is refused whenever a change of pace is" with scenarios {
  code = each("no_consultation", "expired", "already_applied")
  with_server(() => {
    visit = ready_visit()
    match code {
      "no_consultation" => _ = visit.abandon()
      "expired" => wait(day)
      else => _ = visit.start()
    }

    expect [visit.send(:pace), visit.send(:target)].all(it => it.text_at("error") == code)
    expect visit.aim(span(0, 451)).status() == if code == "no_consultation" { 404 } else { 400 }
  })
}

test "whatever fails, a start that races changes of target times and records just one"
    with scenarios {
  with_server(() => {
    visit = village_visit()
    _ = visit.aim(span(0, 10))
    replies = simulate(() => tasks.map_index(3, i => match i {
      0 => visit.start()
      1 => visit.aim(span(0, 30))
      else => visit.aim(span(0, 45))  // This needs a trial, so it can't start.
    }))

    power_loss()
    start([])
    now = visit.show()
    if replies[0].end is :status(200) { expect target_in(now) == target_in(replies[0]) }
    if replies[1..].any(it => it.end is :status(200)) { expect target_in(now) != span(0, 10) }
    if now.text_at("next.type") is "follow_timers" | "done" {
      expect target_in(now) != span(0, 45) and visit.last_applied() == target_in(now)
      expect json.decode<List<Span>>(now.json_at("next.timers.0.sections")) == [target_in(now)]
    } else {
      expect replies[0].end is not :status(200)
      expect visit.history_size() == 2
    }
  })
}

test "old henna at the tips lets the roots be done, if the product has a clearance" with scenarios {
  with_server(() => {
    chestnut = new_visit(sign_up("ann"))
    _ = chestnut.begin(300, span(0, 45))
    _ = chestnut.treated("permanent_dye", 90)
    _ = chestnut.treated("henna", 600)
    roots = chestnut.nothing_else()
    expect restricted_in(roots) == [span(200, 300)] and allowed_in(roots) == []
    expect spans_at(roots, "sections") == [span(0, 30), span(30, 45), span(45, 200), span(200, 300)]

    visit = chestnut.with_product(auburn())
    whole = visit.consult(300)
    expect restricted_in(whole) == [span(200, 300)]
    expect whole.text_at("next.reasons.0.text")
      == "The hair from 200 to 300 mm may have henna on it. The product needs a clearance of 20 mm from henna."

    (near, clear) = (visit.aim(span(0, 181)), visit.aim(span(0, 180)))
    expect restricted_in(near) == [span(200, 300)]
    expect requests_in(clear) == [(span(30, 45), "uncertain_history", 35)]

    ready = visit.passed(span(30, 45), 20)
    parts = [span(0, 30), span(30, 45), span(45, 180)]
    expect parts_in(ready) == [copy parts[..1], copy parts[1..], parts]
    expect minutes_in(ready) == [(0, 5), (10, 15), (35, 37)]
    expect [whole, near, clear, ready].all(
      it => it.json_at("sections") == roots.json_at("sections")
    )
    expect [whole, near, clear, ready].all(it => allowed_in(it) == [span(0, 180)])

    expect restricted_in(visit.aim(span(0, 181))) == [span(200, 300)]
    expect visit.start().status() == 409
  })
}

test "the ends can be done beyond a band of henna" with scenarios {
  with_server(() => {
    visit = new_visit(sign_up("ann")).with_product(auburn())
    _ = visit.begin(300, span(189, 300))
    _ = visit.answer(`{"type":"treatment","kind":"henna","days_ago":300,"to_mm":20}`)
    shown = visit.nothing_else()
    expect restricted_in(shown) == [span(100, 170)]
    expect allowed_in(shown) == [span(0, 80), span(190, 300)]

    ready = visit.aim(span(190, 300))
    expect parts_in(ready) == [[span(190, 300)], [span(190, 300)]]
    expect minutes_in(ready) == [(0, 5), (35, 37)]
    expect visit.start().status() == 200
    expect visit.last_applied() == span(190, 2_000)
  })
}

test "a forgotten past keeps a clearance, and a restriction that has none holds anywhere"
    with scenarios {
  with_server(() => {
    visit = new_visit(sign_up("ann")).with_product(auburn())
    _ = visit.begin(300, span(0, 30))
    ready = visit.forgotten(600)
    expect parts_in(ready) == [[span(0, 30)], [span(0, 30)]]
    expect allowed_in(ready) == [span(0, 180)]

    permed = visit.answer(`{"type":"treatment","kind":"perm","days_ago":10,"from_mm":250}`)
    expect restricted_in(permed) == [span(253, 300)] and allowed_in(permed) == []
    expect permed.int_at("next.reasons.0.days_left") == 5
    expect permed.text_at("next.reasons.0.text")
      == "The hair from 253 to 300 mm may have perm on it. The product can't go over perm for another 5 days."
  })
}

test "a corrected clearance counts at once, and is told along with its wait" with scenarios {
  with_server(() => {
    visit = new_visit(sign_up("ann")).with_product(auburn())
    _ = visit.begin(300, span(0, 180))
    expect visit.forgotten(600).text_at("next.type") == "apply"

    _ = visit.put_product(auburn(21).replace(`"henna"`, `"henna","wait_days":600`))
    expect visit.stylist.get("/products/{visit.product_id}").json_at("instructions.restrictions")
      == `[{"over":"henna","wait_days":600,"clearance_mm":21},{"over":"perm","wait_days":14}]`
    expect visit.show().text_at("next.reasons.0.text")
      == "The hair from 200 to 300 mm may have an unknown treatment on it. The product needs a clearance of 21 mm from henna for another 1 day."
    expect visit.start().status() == 409
  })
}

test "the allowed spans ignore trials, and are shown only with the sections" with scenarios {
  ending = each("expired", "product_deleted", "started")
  with_server(() => {
    visit = failed_visit(span(200, 300))
    expect allowed_in(visit.show()) == [span(0, 300)]
    expect allowed_in(visit.begin(300, span(0, 30))) == []
    expect allowed_in(visit.nothing_else()) == [span(0, 300)]
    match ending {
      "expired" => wait(day)
      "product_deleted" => _ = visit.delete_product()
      else => _ = visit.start()
    }

    shown = visit.show()
    expect shown.int_at("sections.size") == 0 and allowed_in(shown) == []
    expect target_in(shown) == span(0, 30)
  })
}

test "a rinse that's put off has a new countdown, and outlasts a restart" with scenarios {
  with_server(() => {
    visit = started_visit()
    (before, record) = (visit.show(), visit.show_client())
    visit.go_to_minute(33)
    extended = visit.extend(5)
    expect extended.status() == 200 and timers_in(extended) == [(0, 5), (40, 42)]
    expect extended.int_at("next.timers.1.seconds_until_start") == 420
    expect extended.json_at("next.timers.0") == before.json_at("next.timers.0")
    expect visit.show().body == extended.body
    expect record.int_at("history.size") == 1 and visit.show_client().body == record.body

    kill()
    start([])
    expect each_at(visit.show(), "next.timers", "ends_at")
      == each_at(extended, "next.timers", "ends_at")
  })
}

test "extra minutes add up, once for each idempotency key" with scenarios {
  with_server(() => {
    visit = started_visit()
    for _ in 0..2 {
      expect timers_in(visit.with_key("a").extend(2)) == [(0, 5), (37, 39)]
    }

    expect timers_in(visit.with_key("b").extend(3)) == [(0, 5), (40, 42)]
    expect timers_in(visit.with_key("a").extend(2)) == [(0, 5), (40, 42)]
  })
}

test "a rinse that's due can be put off, and the timers run until the new one ends" with scenarios {
  with_server(() => {
    visit = started_visit()
    visit.go_to_minute(36)
    expect timers_in(visit.extend(4)) == [(0, 5), (39, 41)]
    for minute in [38, 41] {
      visit.go_to_minute(minute)
      expect visit.show().text_at("next.type") == "follow_timers"
      expect visit.begin(300).status() == 409
    }

    wait(500ms)
    expect visit.show().text_at("next.type") == "done"
    expect conflict_in(visit.extend(1)) == "timers_done"
    expect visit.begin(300).status() == 201
  })
}

test "putting off a touch-up's rinse leaves its passes, its parts and its entry" with scenarios {
  with_server(() => {
    visit = new_visit(sign_up("ann")).with_product(auburn())
    _ = visit.begin(300, span(0, 45))
    _ = visit.treated("permanent_dye", 90)
    _ = visit.treated("henna", 600)
    _ = visit.nothing_else()
    _ = visit.passed(span(30, 45), 20)
    _ = visit.start()
    visit.go_to_minute(2)
    extended = visit.extend(3)
    expect timers_in(extended) == [(0, 5), (10, 15), (38, 40)]
    expect each_at(extended, "next.timers", "sections").map(it => json.decode<List<Span>>(it))
      == [[span(0, 30)], [span(30, 45)], [span(0, 30), span(30, 45)]]
    expect visit.last_applied() == span(0, 45)
    expect [visit.send(:pace), visit.send(:target)].all(it => it.status() == 409)
  })
}

test "there's no rinse to put off before the start" with scenarios {
  with_server(() => {
    visit = new_visit(sign_up("ann"))
    expect visit.extend(2).status() == 404
    _ = visit.consult(300)
    expect conflict_in(visit.extend(2)) == "not_started"
    expect minutes_in(visit.show()) == [(0, 5), (35, 37)]
  })
}

test "bad minutes or another stylist's request leave the rinse where it was" with scenarios {
  with_server(() => {
    visit = started_visit()
    for body in [
      `{"minutes":0}`,
      `{"minutes":-5}`,
      `{"minutes":31}`,
      `{"minutes":2.5}`,
      `{"minutes":"2"}`,
      `{}`,
      "",
    ] {
      expect visit.stylist.post("{visit.client}/consultation/extend", body).status() == 400
    }

    expect Visit { ..visit, stylist: sign_up("bo") }.extend(2).status() == 404
    expect timers_in(visit.show()) == [(0, 5), (35, 37)]
  })
}

// Puts the rinse off by all the minutes that it should have to spare, and sees that it has no more.
fn Visit.use_up(self, spare: Int) {
  saved = stored_rows("clients")
  refusal = @extend(spare + 1)
  expect conflict_in(refusal) == "over_limit"
  expect refusal.contains("by {spare} min at most")
  expect stored_rows("clients") == saved
  if spare > 0 {
    expect @extend(spare).status() == 200
    @use_up(0)
  }
}

test "the rinse can be put off as far as the first limit that any part would reach" with scenarios {
  with_server(() => {
    visit = ready_visit()  // Its bleached ends go on at minute 20, and can bear 20.
    _ = visit.start()
    visit.use_up(3)
    expect timers_in(visit.show()).last() == (38, 40)
  })
}

test "a trial's limit stops the rinse from being put off, in its own consultation or a later one"
    with scenarios {
  is_earlier = each(false, true)
  with_server(() => {
    visit = new_visit(sign_up("ann"))
    _ = visit.consult(300)
    _ = visit.limited(span(290, 300), 10, 39)
    if is_earlier {
      _ = visit.consult(300)
      _ = visit.passed(span(0, 300), 30)
    }

    _ = visit.start()
    visit.use_up(2)
  })
}

test "a limit that's lowered after the start counts for a later rinse, and moves nothing itself"
    with scenarios {
  (from, to, spare) = each(
    (`"limit_minutes":45`, `"limit_minutes":39`, 2),
    (`"limit_minutes":45`, `"limit_minutes":35`, 0),
    (`"limit_minutes":35`, `"limit_minutes":28`, 1),  // The roots had no dye until the start.
    (`"Chestnut"`, `"Conker"`, 3),
  )

  with_server(() => {
    visit = ready_visit()
    _ = visit.start()
    visit.correct(from, to)
    expect timers_in(visit.show()).last() == (35, 37)
    visit.use_up(spare)
  })
}

test "nothing that's raised or removed after the start gives the rinse more time" with scenarios {
  with_server(() => {
    visit = ready_visit()
    _ = visit.start()
    match each(0..3) {
      0 => visit.correct(`"limit_minutes":20`, `"limit_minutes":40`)
      1 => visit.remove_entry(1)     // the bleach
      else => visit.remove_entry(2)  // the product's own
    }

    power_loss()
    start([])
    visit.use_up(3)
  })
}

test "removing a haircut brings back a limit or a restriction for a later rinse" with scenarios {
  (kind, code) = each(("bleach", "over_limit"), ("henna", "restricted"))
  with_server(() => {
    visit = new_visit(sign_up("ann"))
    _ = visit.begin(100)
    _ = visit.cut(0, 240)
    _ = visit.treated(kind, 250)
    _ = visit.start()
    expect visit.extend(1).status() == 200
    visit.remove_entry(0)
    expect conflict_in(visit.extend(1)) == code
  })
}

test "a restriction that's added after the start stops a later rinse, if the hair breaks it"
    with scenarios {
  with_server(() => {
    untreated = started_visit()
    dyed = Visit { ..new_visit(untreated.stylist), product_id: untreated.product_id }
    _ = dyed.consult(300)
    _ = dyed.treated("permanent_dye", 0)
    _ = dyed.start()
    dyed.correct(`"henna"`, `"permanent_dye"`)
    expect conflict_in(dyed.extend(1)) == "restricted"
    untreated.use_up(8)
  })
}

test "a rinse can be put off after its consultation is a day old" with scenarios {
  with_server(() => {
    visit = new_visit(sign_up("ann"))
    _ = visit.consult(300)
    move_clock(day - 1m)
    _ = visit.start()
    wait(30m)
    visit.use_up(8)
  })
}

test "whatever fails, a failed trial or a start that was acknowledged stays saved" with scenarios {
  with_server(() => {
    visit = ready_visit()
    replies = simulate(() => tasks.map_index(2, i => {
      if i == 0 { visit.start() } else { visit.failed(span(0, 30)) }
    }))

    power_loss()
    start([])
    now = visit.show()
    if replies[0].end is :status(200) {
      expect now.text_at("next.timers.3.ends_at") == replies[0].text_at("next.timers.3.ends_at")
    }

    // The timers and the product's entry are saved together or not at all.
    has_started = now.text_at("next.type") is "follow_timers" | "done"
    expect visit.history_size() == if has_started { 3 } else { 2 }

    if replies[1].end is :status(200) {
      expect has_started == (replies[1].text_at("next.type") != "postpone")
      expect has_started or now.text_at("next.reasons.0.reason") == "trial_failed"
      expect visit.abandon().status() == 204
      expect visit.earlier_spans() == [span(0, 30)]
    }
  })
}

test "a start that races a product's correction never uses the old trials with the new product"
    with scenarios {
  with_server(() => {
    visit = ready_visit()
    corrected = dye().replace(`"kind":"permanent_dye"`, `"kind":"bleach"`)
    statuses = simulate(only: [], () => tasks.map_index(2, i => {
      if i == 0 { visit.start().status() } else { visit.put_product(corrected).status() }
    }))

    expect statuses[1] == 200
    if statuses[0] == 200 {
      expect visit.show_client().text_at("history.2.event.kind") == "permanent_dye"
    } else {
      expect statuses[0] == 409 and visit.show().int_at("next.trials.size") == 2
    }
  })
}

test "whatever fails, a failure that races the end of its consultation is kept just once"
    with scenarios {
  deletes = each(false, true)
  with_server(() => {
    visit = failed_visit(span(200, 300))
    replies = simulate(() => tasks.map_index(2, i => {
      if i == 0 {
        visit.failed(span(0, 30))
      } else if deletes {
        visit.abandon()
      } else {
        visit.begin(300)
      }
    }))

    power_loss()
    start([])
    expect visit.begin(300).status() == 201
    kept = visit.earlier_spans()
    expect kept == [span(200, 300), span(0, 30)]
      or (kept == [span(200, 300)] and replies[0].end is not :status(200))
  })
}

test "when two requests remove the same earlier trial, only that one goes" with scenarios {
  with_server(() => {
    visit = twice_failed_visit()
    _ = visit.begin(300)
    path = visit.earlier_trial(0)
    statuses =
      simulate(only: [], () => tasks.map_index(2, _ => visit.stylist.delete(path).status()))
    expect statuses.sorted() == [204, 404]
    expect visit.earlier_spans() == [span(0, 30)]
  })
}

fn Visit.keyed_extension(self, i: Int) -> Reply { @with_key("key-{i}").extend(1 << i) }

// The minutes are 1, 2 and 4, so the bits of their total say which requests were saved.
test "whatever fails, extensions that are sent together are each saved once" with scenarios {
  with_server(() => {
    visit = started_visit()
    replies = simulate(() => tasks.map_index(3, i => visit.keyed_extension(i)))
    power_loss()
    start([])
    saved = timers_in(visit.show())[1].0 - 35
    for i, reply in replies {
      if reply.end is :status(200) { expect (saved >> i) % 2 == 1 }
    }

    visit.go_to_minute(30)  // The faults may have taken a while.
    expect tasks.map_index(3, i => visit.keyed_extension(i)).all(reply => reply.status() == 200)
    expect timers_in(visit.show()) == [(0, 5), (42, 44)]
  })
}

test "extensions that race never go past a limit together, and a twin counts once" with scenarios {
  with_server(() => {
    visit = started_visit()
    _ = simulate(only: [], () => tasks.map_index(2, _ => visit.with_key("k").extend(2)))
    expect timers_in(visit.show()) == [(0, 5), (37, 39)]

    statuses = simulate(only: [], () => tasks.map_index(3, _ => visit.extend(3).status()))
    expect statuses.sorted() == [200, 200, 409]
    expect timers_in(visit.show()) == [(0, 5), (43, 45)]
  })
}

test "henna that's remembered after the start is saved, and holds the rinse until it's removed"
    with scenarios {
  with_server(() => {
    visit = started_visit()
    told = visit.treated("henna", 100)
    expect told.status() == 200 and timers_in(told) == [(0, 5), (35, 37)]
    expect warnings_in(told) == ["restricted"]
    expect visit.history_kinds() == ["permanent_dye", "henna"]
    expect conflict_in(visit.extend(1)) == "restricted"

    visit.remove_entry(1)
    expect warnings_in(visit.show()) == []
    expect timers_in(visit.extend(8)) == [(0, 5), (43, 45)]
  })
}

test "a strand that fails after the start holds the rinse, and becomes an earlier trial"
    with scenarios {
  with_server(() => {
    visit = started_visit()
    told = visit.failed(span(0, 300))
    expect told.status() == 200 and timers_in(told) == [(0, 5), (35, 37)]
    expect warnings_in(told) == ["trial_failed"]
    kill()
    start([])
    expect warnings_in(visit.show()) == ["trial_failed"]
    expect conflict_in(visit.extend(1)) == "trial_failed"
    expect visit.failed(span(0, 301)).text_at("error") == "bad_span"
    expect [
      visit.passed(span(0, 300), 30),
      visit.cut(300, 10),
      visit.forgotten(100),
      visit.nothing_else(),
    ].all(it => conflict_in(it) == "already_applied")

    visit.go_to_minute(37)
    wait(500ms)
    expect visit.show().text_at("next.type") == "done" and not visit.show().contains("warnings")
    expect conflict_in(visit.treated("henna", 100)) == "already_applied"
    expect conflict_in(visit.failed(span(0, 10))) == "already_applied"
    expect requests_in(visit.consult(300)) == [(span(0, 300), "failed_before", 35)]
  })
}

test "news is taken while the timers run, even once the consultation is a day old" with scenarios {
  with_server(() => {
    visit = new_visit(sign_up("ann"))
    _ = visit.consult(300)
    move_clock(day - 1m)
    _ = visit.start()
    wait(30m)
    expect visit.treated("henna", 100).status() == 200
    expect visit.failed(span(0, 10)).status() == 200
    expect visit.show_client().text_at("history.1.event.period.latest") == "2026-11-22"
  })
}

test "the rinse can't be put off once the product is deleted" with scenarios {
  is_lowered = each(true, false)
  with_server(() => {
    visit = started_visit()
    if is_lowered { visit.correct(`"limit_minutes":45`, `"limit_minutes":32`) }
    expect visit.delete_product().status() == 204
    for minutes in [8, 1] {
      expect conflict_in(visit.extend(minutes)) == "limits_unknown"
    }

    expect timers_in(visit.show()) == [(0, 5), (35, 37)]
    expect warnings_in(visit.show()) == ["limits_unknown"]
    expect warnings_in(visit.failed(span(0, 300))) == ["trial_failed", "limits_unknown"]
  })
}

test "running timers warn of a limit that's lowered past the end of their rinse" with scenarios {
  with_server(() => {
    visit = started_visit()
    expect warnings_in(visit.show()) == []
    visit.correct(`"limit_minutes":45`, `"limit_minutes":32`)
    expect warnings_in(visit.show()) == ["over_limit"] and deadline_in(visit.show()) == 32

    visit.correct(`"limit_minutes":45`, `"limit_minutes":37`)
    expect warnings_in(visit.show()) == [] and conflict_in(visit.extend(1)) == "over_limit"

    visit.correct(`"limit_minutes":45`, `"limit_minutes":45`)
    expect warnings_in(visit.extend(8)) == []
    visit.correct(`"limit_minutes":45`, `"limit_minutes":44`)
    expect warnings_in(visit.show()) == ["over_limit"] and deadline_in(visit.show()) == 44

    // The only dye on record is this one.
    visit.correct(`"restrictions":[`, `"restrictions":[{"over":"permanent_dye"},`)
    expect warnings_in(visit.show()) == []
    expect warnings_in(visit.treated("permanent_dye", 0)) == ["restricted", "over_limit"]
  })
}

test "warnings come once each and in order, even when their time has passed, and move no timer"
    with scenarios {
  with_server(() => {
    visit = started_visit()
    visit.go_to_minute(25)
    expect warnings_in(visit.treated("keratin", 100)) == []
    bleached = visit.treated("bleach", 100)
    expect warnings_in(bleached) == ["over_limit"] and deadline_in(bleached) == 20
    expect conflict_in(visit.extend(1)) == "over_limit"

    for i in 0..2 {
      _ = visit.treated("henna", 100 + i)
      told = visit.failed(span(0, 10 + i))
      expect warnings_in(told) == ["trial_failed", "restricted", "over_limit"]
      expect timers_in(told) == [(0, 5), (35, 37)]
    }
  })
}

test "an answer that's older than the question is saved, and the question is asked again"
    with scenarios {
  with_server(() => {
    visit = new_visit(sign_up("ann"))
    expect question_in(visit.begin(300)) == (0, 899)
    expect question_in(visit.treated("bleach", 1_000)) == (0, 899)
    expect question_in(visit.cut(100, 950)) == (0, 899)
    expect question_in(visit.treated("perm", 900)) == (0, 899)
    expect visit.history_size() == 3

    expect question_in(visit.treated("henna", 100)) == (100, 899)
    expect restricted_in(visit.nothing_else()) == [span(33, 300)]
  })
}

test "an answer that might fall within the question counts as the most recent" with scenarios {
  with_server(() => {
    visit = new_visit(sign_up("ann"))
    _ = visit.begin(300)
    vague = `{"type":"treatment","kind":"bleach","days_ago":910,"give_or_take_days":20}`
    expect question_in(visit.answer(vague)) == (890, 899)
    expect question_in(visit.treated("perm", 899)) == (899, 899)
    expect spans_at(visit.nothing_else(), "next.trials") == [span(296, 299), span(299, 300)]
  })
}

test "an answer is compared with the question as haircuts and midnight have left it"
    with scenarios {
  with_server(() => {
    visit = new_visit(sign_up("ann"))
    _ = visit.begin(100)
    expect question_in(visit.cut(10, 240)) == (240, 269)
    expect question_in(visit.treated("perm", 270)) == (240, 269)

    move_clock(23h)  // The questions still count from yesterday.
    expect question_in(visit.treated("perm", 271)) == (240, 269)
    expect question_in(visit.treated("perm", 270)) == (269, 269)
  })
}

// Stands in for the first build, which stored each reply for the request's repeats. It makes no
// edit, so a test first sends the write to this build, without a key.
fn store_reply(
  caller: http.SignedIn<Text>,
  request: http.Request,
  id: Str,
  _: http.Body,
) -> http.Response {
  database.write(request, caller, (state, tx) => {
    shown = consultations.reply_to_show(state, access.writer_for(tx), id, tx.now)
    http.json_of(if request.path.ends_with("/consultation") { 201 } else { 200 }, shown)
  })
}

fn add_first_routes(edit router: http.Router<Text>) {
  router.write("POST /clients/:id/consultation", store_reply)
  router.write("POST /clients/:id/consultation/answers", store_reply)
  router.write("POST /clients/:id/consultation/trials", store_reply)
  router.write("PUT /clients/:id/consultation/pace", store_reply)
  router.write("PUT /clients/:id/consultation/target", store_reply)
  router.write("POST /clients/:id/consultation/start", store_reply)
  router.write("POST /clients/:id/consultation/extend", store_reply)
}

fn either_build() -> u8 {
  if Env.get("BUILD") != "first" { return main() }
  first_build() catch _ { return 1 }
  0
}

fn first_build() {
  with saved_state.Store = database.open() {
    http.serve(
      "127.0.0.1",
      scenarios.port,
      http.Config {},
      sign_in,
      http.coded_errors,
      add_first_routes,
      store: database.upkeep(),
    )
  }
}

// Leaves the write done, with its reply stored under the key as the first build would have it.
fn Visit.send_before_upgrade(self, key: Str, write: fn(Visit) -> Reply) -> Reply {
  done = write(self)
  kill()
  start(["BUILD=first"])
  stored = write(@with_key(key))
  expect stored.status() == done.status()
  kill()
  start(["BUILD=this"])
  stored
}

test "after an upgrade, a repeated answer shows no order over henna that's been reported since"
    with scenarios {
  scenarios.run(either_build, () => {
    visit = new_visit(sign_up("ann"))
    _ = visit.begin(300)
    expect visit.send_before_upgrade("k", it => it.nothing_else()).text_at("next.type") == "apply"
    _ = visit.treated("henna", 100)
    repeat = visit.with_key("k").nothing_else()
    expect repeat.status() == 200 and repeat.text_at("next.type") == "postpone"
    expect restricted_in(repeat) == [span(33, 300)]
  })
}

test "after an upgrade, a repeated start shows the rinse and the countdown as they are now"
    with scenarios {
  scenarios.run(either_build, () => {
    visit = new_visit(sign_up("ann"))
    _ = visit.consult(300)
    expect timers_in(visit.send_before_upgrade("k", it => it.start())) == [(0, 5), (35, 37)]
    _ = visit.extend(8)
    visit.go_to_minute(33)
    repeat = visit.with_key("k").start()
    expect repeat.status() == 200 and timers_in(repeat) == [(0, 5), (43, 45)]
    expect repeat.int_at("next.timers.1.seconds_until_start") == 600
    expect visit.history_kinds() == ["permanent_dye"]
  })
}

test "whatever fails, news that races a later rinse is kept, and nothing moves after it"
    with scenarios {
  with_server(() => {
    visit = started_visit()
    replies = simulate(() => tasks.map_index(3, i => match i {
      0 => visit.with_key("extend").extend(8)
      1 => visit.with_key("henna").treated("henna", 100)
      else => visit.failed(span(0, 30))
    }))

    power_loss()
    start([])
    visit.go_to_minute(30)  // The faults may have taken a while.
    now = visit.show()
    if replies[0].end is :status(200) { expect timers_in(now) == [(0, 5), (43, 45)] }
    if replies[0].end is :status(409) { expect timers_in(now) == [(0, 5), (35, 37)] }
    for i, reason in ["restricted", "trial_failed"] {
      if replies[i + 1].end is :status(200) {
        expect warnings_in(now).has(reason) and timers_in(now) == timers_in(replies[i + 1])
      }
    }

    expect visit.with_key("henna").treated("henna", 100).status() == 200
    expect visit.history_kinds() == ["permanent_dye", "henna"]
  })
}
