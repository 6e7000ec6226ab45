// A product's restrictions, their waits and their clearances.
import server/scenarios { day, move_clock, wait }
import ../main { with_server }
import ../samples { span }
import ./replies {
  allowed_in, minutes_in, parts_in, requests_in, restricted_in, spans_at, target_in,
}
import ./visit { auburn, failed_visit, new_visit, sign_up }

test "untreated hair gets a schedule, until the client remembers some henna" with scenarios {
  with_server(() => {
    visit = new_visit(sign_up("ann"))
    expect visit.consult(100).json_at("next.steps.1")
      == `{"action":"rinse","sections":[{"from_mm":0,"to_mm":100}],"start_minute":35,"end_minute":37}`

    expect visit.treated("henna", 270).text_at("next.reasons.0.text")
      == "The hair from 90 to 100 mm may have henna on it. The product must never go over henna, so that has to be cut away."

    expect visit.consult(90).text_at("next.type") == "apply"
  })
}

test "a wait postpones the product until its last day has passed" with scenarios {
  with_server(() => {
    visit = new_visit(sign_up("ann"))
    _ = visit.begin(100)
    _ = visit.treated("perm", 14)
    expect visit.nothing_else().int_at("next.reasons.0.days_left") == 1

    wait(day)
    expect visit.show().text_at("next.reasons.0.reason") == "expired"
    expect visit.consult(100).text_at("next.type") == "test"
  })
}

test "midnight doesn't end a day's wait after a product that went on an hour ago" with scenarios {
  with_server(() => {
    visit = new_visit(sign_up("ann"))
    visit.correct(`"perm","wait_days":14`, `"permanent_dye","wait_days":1`)
    move_clock(14h + 10m)  // It's now 23:10.
    _ = visit.consult(100)
    expect visit.start().status() == 200

    move_clock(1h)
    reply = visit.consult(100)
    expect reply.text_at("next.type") == "postpone"
    expect reply.text_at("next.reasons.0.reason") == "restricted"
  })
}

test "a forgotten past rules out a product that has restrictions" with scenarios {
  with_server(() => {
    visit = new_visit(sign_up("ann"))
    _ = visit.begin(100)
    expect visit.forgotten(200).text_at("next.reasons.0.treatment") == "unknown"
  })
}

test "old henna at the tips lets the roots be done, if the product has a clearance" with scenarios {
  with_server(() => {
    chestnut = new_visit(sign_up("ann"))
    _ = chestnut.begin(300, span(0, 45))
    _ = chestnut.treated("permanent_dye", 90)
    _ = chestnut.treated("henna", 600)
    roots = chestnut.nothing_else()
    expect restricted_in(roots) == [span(200, 300)] and allowed_in(roots) == []
    expect spans_at(roots, "sections") == [span(0, 30), span(30, 45), span(45, 200), span(200, 300)]

    visit = chestnut.with_product(auburn())
    whole = visit.consult(300)
    expect restricted_in(whole) == [span(200, 300)]
    expect whole.text_at("next.reasons.0.text")
      == "The hair from 200 to 300 mm may have henna on it. The product needs a clearance of 20 mm from henna."

    (near, clear) = (visit.aim(span(0, 181)), visit.aim(span(0, 180)))
    expect restricted_in(near) == [span(200, 300)]
    expect requests_in(clear) == [(span(30, 45), "uncertain_history", 35)]

    ready = visit.passed(span(30, 45), 20)
    parts = [span(0, 30), span(30, 45), span(45, 180)]
    expect parts_in(ready) == [copy parts[..1], copy parts[1..], parts]
    expect minutes_in(ready) == [(0, 5), (10, 15), (35, 37)]
    expect [whole, near, clear, ready].all(
      it => it.json_at("sections") == roots.json_at("sections")
    )
    expect [whole, near, clear, ready].all(it => allowed_in(it) == [span(0, 180)])

    expect restricted_in(visit.aim(span(0, 181))) == [span(200, 300)]
    expect visit.start().status() == 409
  })
}

test "the ends can be done beyond a band of henna" with scenarios {
  with_server(() => {
    visit = new_visit(sign_up("ann")).with_product(auburn())
    _ = visit.begin(300, span(189, 300))
    _ = visit.answer(`{"type":"treatment","kind":"henna","days_ago":300,"to_mm":20}`)
    shown = visit.nothing_else()
    expect restricted_in(shown) == [span(100, 170)]
    expect allowed_in(shown) == [span(0, 80), span(190, 300)]

    ready = visit.aim(span(190, 300))
    expect parts_in(ready) == [[span(190, 300)], [span(190, 300)]]
    expect minutes_in(ready) == [(0, 5), (35, 37)]
    expect visit.start().status() == 200
    expect visit.last_applied() == span(190, 2_000)
  })
}

test "a forgotten past keeps a clearance, and a restriction that has none holds anywhere"
    with scenarios {
  with_server(() => {
    visit = new_visit(sign_up("ann")).with_product(auburn())
    _ = visit.begin(300, span(0, 30))
    ready = visit.forgotten(600)
    expect parts_in(ready) == [[span(0, 30)], [span(0, 30)]]
    expect allowed_in(ready) == [span(0, 180)]

    permed = visit.answer(`{"type":"treatment","kind":"perm","days_ago":10,"from_mm":250}`)
    expect restricted_in(permed) == [span(253, 300)] and allowed_in(permed) == []
    expect permed.int_at("next.reasons.0.days_left") == 5
    expect permed.text_at("next.reasons.0.text")
      == "The hair from 253 to 300 mm may have perm on it. The product can't go over perm for another 5 days."
  })
}

test "a corrected clearance counts at once, and is told along with its wait" with scenarios {
  with_server(() => {
    visit = new_visit(sign_up("ann")).with_product(auburn())
    _ = visit.begin(300, span(0, 180))
    expect visit.forgotten(600).text_at("next.type") == "apply"

    _ = visit.put_product(auburn(21).replace(`"henna"`, `"henna","wait_days":600`))
    expect visit.stylist.get("/products/{visit.product_id}").json_at("instructions.restrictions")
      == `[{"over":"henna","wait_days":600,"clearance_mm":21},{"over":"perm","wait_days":14}]`
    expect visit.show().text_at("next.reasons.0.text")
      == "The hair from 200 to 300 mm may have an unknown treatment on it. The product needs a clearance of 21 mm from henna for another 1 day."
    expect visit.start().status() == 409
  })
}

test "the allowed spans ignore trials, and are shown only with the sections" with scenarios {
  ending = each("expired", "product_deleted", "started")
  with_server(() => {
    visit = failed_visit(span(200, 300))
    expect allowed_in(visit.show()) == [span(0, 300)]
    expect allowed_in(visit.begin(300, span(0, 30))) == []
    expect allowed_in(visit.nothing_else()) == [span(0, 300)]
    match ending {
      "expired" => wait(day)
      "product_deleted" => _ = visit.delete_product()
      else => _ = visit.start()
    }

    shown = visit.show()
    expect shown.int_at("sections.size") == 0 and allowed_in(shown) == []
    expect target_in(shown) == span(0, 30)
  })
}

test "a restriction over `unknown` stops a forgotten past, and not a known treatment"
    with scenarios {
  with_server(() => {
    visit = new_visit(sign_up("ann"))
    visit.correct(`[{"over":"henna"},{"over":"perm","wait_days":14}]`, `[{"over":"unknown"}]`)
    _ = visit.begin(300)
    _ = visit.treated("permanent_dye", 0)
    expect minutes_in(visit.nothing_else()) == [(0, 5), (25, 27)]
    expect restricted_in(visit.forgotten(600)) == [span(200, 300)]
  })
}

test "a treatment's `from_mm` is its place on that day, so it may have grown out since"
    with scenarios {
  with_server(() => {
    gone = new_visit(sign_up("ann"))
    _ = gone.begin(300)
    _ = gone.answer(`{"type":"treatment","kind":"henna","days_ago":600,"from_mm":100}`)
    shown = gone.nothing_else()
    expect shown.json_at("sections")
      == `[{"span":{"from_mm":0,"to_mm":300},"present":[],"might_be_present":[]}]`
    expect minutes_in(shown) == [(0, 5), (35, 37)]

    left = new_visit(gone.stylist)
    _ = left.begin(300)
    _ = left.answer(`{"type":"treatment","kind":"henna","days_ago":600,"from_mm":99}`)
    expect restricted_in(left.nothing_else()) == [span(299, 300)]
  })
}
