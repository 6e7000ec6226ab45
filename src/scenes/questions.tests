// The questions, their answers, and the map that they end with.
import json
import server/scenarios { day, move_clock, wait }
import ../main { with_server }
import ../samples { span }
import ./replies { conflict_in, question_in, restricted_in, spans_at }
import ./visit { new_visit, pace_body, sign_up }

test "the questions go back in time, and end with a map" with scenarios {
  with_server(() => {
    visit = new_visit(sign_up("ann"))
    expect visit.show().status() == 404
    expect visit.begin(450).int_at("next.to_days_ago") == 1349
    expect visit.treated("permanent_dye", 90).int_at("next.from_days_ago") == 90
    expect visit.treated("bleach", 720).int_at("sections.size") == 0

    mapped = visit.nothing_else()
    expect mapped.int_at("sections.size") == 5
    expect mapped.json_at("sections.3")
      == `{"span":{"from_mm":240,"to_mm":360},"present":["permanent_dye"],"might_be_present":["bleach"]}`
  })
}

test "a shave ends the questions, and removing it begins them again" with scenarios {
  with_server(() => {
    visit = new_visit(sign_up("ann"))
    _ = visit.begin(100)
    expect visit.cut(0, 240).int_at("sections.size") == 1

    entry = visit.entry(0)
    expect visit.stylist.delete(entry).status() == 204
    expect visit.stylist.delete(entry).status() == 404
    expect visit.show().int_at("next.from_days_ago") == 0
  })
}

test "a haircut that today's hair can't have grown from is refused" with scenarios {
  with_server(() => {
    visit = new_visit(sign_up("ann"))
    _ = visit.begin(100)
    expect conflict_in(visit.cut(0, 30)) == "impossible_haircut"
    expect visit.cut(90, 30).status() == 200
    expect conflict_in(visit.begin(200)) == "impossible_haircut"
  })
}

test "a consultation lasts a day, and the next one remembers the history" with scenarios {
  with_server(() => {
    visit = new_visit(sign_up("ann"))
    _ = visit.begin(100)
    _ = visit.treated("bleach", 29)
    wait(day)
    expect conflict_in(visit.nothing_else()) == "expired"
    expect visit.begin(100).int_at("next.from_days_ago") == 0
    expect visit.nothing_else().int_at("sections.0.span.to_mm") == 10
  })
}

test "hair grows by 6 to 18 mm in 30 days, unless the stylist says otherwise" with scenarios {
  with_server(() => {
    visit = new_visit(sign_up("ann"))
    body = json.object()
      .put("product_id", visit.product_id)
      .put("length_mm", 100)
      .object("pace", pace_body())
    _ = visit.stylist.post("{visit.client}/consultation", body.finish())
    _ = visit.treated("bleach", 30)
    expect visit.nothing_else().json_at("next.trials.0.span") == `{"from_mm":6,"to_mm":18}`
  })
}

test "an answer that's given the next day is dated from that day" with scenarios {
  with_server(() => {
    visit = new_visit(sign_up("ann"))
    _ = visit.begin(100)
    move_clock(23h)  // It's now 08:00 on March 2.
    _ = visit.treated("perm", 13)

    move_clock(17h)
    expect visit.consult(100).text_at("next.type") == "postpone"
    expect visit.show_client().text_at("history.0.event.period.latest") == "2027-02-17"
  })
}

test "an answer that's older than the question is saved, and the question is asked again"
    with scenarios {
  with_server(() => {
    visit = new_visit(sign_up("ann"))
    expect question_in(visit.begin(300)) == (0, 899)
    expect question_in(visit.treated("bleach", 1_000)) == (0, 899)
    expect question_in(visit.cut(100, 950)) == (0, 899)
    expect question_in(visit.treated("perm", 900)) == (0, 899)
    expect visit.history_size() == 3

    expect question_in(visit.treated("henna", 100)) == (100, 899)
    expect restricted_in(visit.nothing_else()) == [span(33, 300)]
  })
}

test "an answer that might fall within the question counts as the most recent" with scenarios {
  with_server(() => {
    visit = new_visit(sign_up("ann"))
    _ = visit.begin(300)
    vague = `{"type":"treatment","kind":"bleach","days_ago":910,"give_or_take_days":20}`
    expect question_in(visit.answer(vague)) == (890, 899)
    expect question_in(visit.treated("perm", 899)) == (899, 899)
    expect spans_at(visit.nothing_else(), "next.trials") == [span(296, 299), span(299, 300)]
  })
}

test "an answer is compared with the question as haircuts and midnight have left it"
    with scenarios {
  with_server(() => {
    visit = new_visit(sign_up("ann"))
    _ = visit.begin(100)
    expect question_in(visit.cut(10, 240)) == (240, 269)
    expect question_in(visit.treated("perm", 270)) == (240, 269)

    move_clock(23h)  // The questions still count from yesterday.
    expect question_in(visit.treated("perm", 271)) == (240, 269)
    expect question_in(visit.treated("perm", 270)) == (269, 269)
  })
}
