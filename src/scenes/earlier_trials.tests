// The failures and the limits that outlast their consultation.
import server/scenarios { kill, move_clock, start, stored_rows }
import ../main { with_server }
import ../samples { span }
import ./replies { each_at, minutes_in, requests_in }
import ./visit { Visit, dye, failed_visit, new_visit, sign_up, twice_failed_visit }

// The hair has failed with Chestnut, and since then had a consultation for another product.
fn back_to_chestnut() -> Visit {
  visit = failed_visit(span(200, 300))
  twin = visit.with_product(dye())
  expect minutes_in(twin.consult(300)) == [(0, 5), (35, 37)]

  expect visit.put_product(dye("Conker")).status() == 200
  kill()
  start([])
  expect requests_in(visit.consult(300)) == [(span(0, 300), "failed_before", 45)]
  visit
}

test "hair that has failed needs a new pass in each later consultation" with scenarios {
  with_server(() => {
    visit = failed_visit(span(200, 300))
    expect requests_in(visit.consult(310)) == [(span(0, 310), "failed_before", 45)]
    expect visit.start().status() == 409
    expect minutes_in(visit.passed(span(0, 310), 20)) == [(0, 5), (25, 27)]
    expect requests_in(visit.consult(310)) == [(span(0, 310), "failed_before", 45)]
  })
}

test "a failure outranks other doubts, and changes neither the questions nor the map"
    with scenarios {
  with_server(() => {
    visit = twice_failed_visit()
    mapped = visit.show().json_at("sections")
    asked = visit.begin(300)
    expect (asked.int_at("next.from_days_ago"), asked.int_at("next.to_days_ago")) == (0, 899)

    shown = visit.nothing_else()
    expect shown.json_at("sections") == mapped
    expect requests_in(shown) == [
      (span(0, 30), "failed_before", 45),
      (span(30, 45), "uncertain_history", 35),
      (span(45, 300), "failed_before", 35),
    ]

    expect visit.earlier_spans() == [span(200, 300), span(0, 30)]
  })
}

test "a failure counts until its hair has surely been cut away" with scenarios {
  with_server(() => {
    var visit = failed_visit(span(280, 300))
    visit.come_back(59)
    expect requests_in(visit.consult(300)) == [(span(0, 300), "failed_before", 45)]
    visit.come_back(1)
    expect minutes_in(visit.consult(300)) == [(0, 5), (35, 37)]

    // That length was a slip, and the hair is still there.
    expect requests_in(visit.consult(301)) == [(span(0, 301), "failed_before", 45)]
  })
}

test "a haircut removes a failure just if it left none of that hair" with scenarios {
  left_mm = each(200, 201)
  with_server(() => {
    var visit = failed_visit(span(200, 300))
    visit.come_back(60)
    _ = visit.consult(230)
    expect visit.cut(left_mm, 60).text_at("next.type")
      == if left_mm == 200 { "apply" } else { "test" }
  })
}

test "a failure stays with its own product and client, through a correction and a restart"
    with scenarios {
  with_server(() => {
    visit = back_to_chestnut()
    other = Visit { ..new_visit(visit.stylist), product_id: visit.product_id }
    expect minutes_in(other.consult(300)) == [(0, 5), (35, 37)]
  })
}

test "a trial's limit holds in later consultations, even after a new pass" with scenarios {
  with_server(() => {
    visit = new_visit(sign_up("ann"))
    _ = visit.consult(300)
    _ = visit.limited(span(0, 300), 10, 20)
    expect visit.abandon().status() == 204
    expect requests_in(visit.consult(310)) == [(span(0, 310), "limited_before", 20)]
    expect visit.passed(span(0, 310), 14).text_at("next.reasons.0.reason") == "over_limit"
    expect minutes_in(visit.passed(span(0, 310), 13)) == [(0, 5), (18, 20)]
  })
}

test "earlier trials are listed as they were reported, and dated from when their consultation began"
    with scenarios {
  with_server(() => {
    visit = new_visit(sign_up("ann"))
    _ = visit.begin(300)
    move_clock(23h)  // It's now 08:00 on March 2.
    _ = visit.limited(span(0, 100), 10, 20)
    _ = visit.passed(span(0, 300), 10)
    _ = visit.failed(span(200, 300))
    _ = visit.limited(span(0, 100), 10, 20)
    expect visit.earlier_spans() == []

    _ = visit.begin(300)
    _ = visit.failed(span(200, 300))
    _ = visit.delete_product()
    _ = visit.abandon()
    shown = visit.show_client()
    expect Set.of(each_at(shown, "earlier_trials", "id")).size == 4
    for i, rest in [
      `"date":"2027-03-01","span":{"from_mm":0,"to_mm":100},"outcome":"passed","limit_minutes":20}`,
      `"date":"2027-03-01","span":{"from_mm":200,"to_mm":300},"outcome":"failed"}`,
      `"date":"2027-03-01","span":{"from_mm":0,"to_mm":100},"outcome":"passed","limit_minutes":20}`,
      `"date":"2027-03-02","span":{"from_mm":200,"to_mm":300},"outcome":"failed"}`,
    ] {
      id = shown.json_at("earlier_trials.{i}.id")
      expect shown.json_at("earlier_trials.{i}")
        == "\{\"id\":{id},\"product_id\":\"{visit.product_id}\",{rest}"
    }
  })
}

test "only its stylist can remove an earlier trial, and the plan then changes at once"
    with scenarios {
  with_server(() => {
    visit = back_to_chestnut()
    (path, saved) = (visit.earlier_trial(0), stored_rows("clients"))
    expect sign_up("bo").delete(path).status() == 404
    expect stored_rows("clients") == saved

    expect visit.stylist.delete(path).status() == 204
    expect minutes_in(visit.show()) == [(0, 5), (35, 37)]
    expect visit.stylist.delete(path).status() == 404
  })
}

test "removing an earlier limit doesn't move running timers" with scenarios {
  with_server(() => {
    visit = new_visit(sign_up("ann"))
    _ = visit.begin(300)
    _ = visit.limited(span(0, 300), 10, 20)
    _ = visit.consult(300)
    _ = visit.passed(span(0, 300), 13)
    ends = each_at(visit.start(), "next.timers", "ends_at")
    expect visit.stylist.delete(visit.earlier_trial(0)).status() == 204
    expect each_at(visit.show(), "next.timers", "ends_at") == ends
  })
}
