// What a stylist does in a scene, and the consultations that several scenes begin from.
import json
import server/scenarios { Reply, TestClient, anonymous, as_user, move_clock }
import ../hair { Span }
import ../samples { dye_instructions, span }
import ./replies { each_at, spans_at }

pub fn sign_up(name: Str) -> TestClient {
  as_user(name).with_login(anonymous().post("/join", "name={name}&password={name}+password", :form))
}

pub fn log_in(name: Str) -> TestClient {
  as_user(name)
    .with_login(anonymous().post("/login", "name={name}&password={name}+password", :form))
}

pub fn dye(name: Str = "Chestnut") -> Text {
  json.object()
    .put("name", name)
    .put("kind", "permanent_dye")
    .put("instructions", dye_instructions())
    .finish()
}

// Chestnut, with a clearance on its henna restriction.
pub fn auburn(clearance_mm: Int = 20) -> Text {
  dye("Auburn").replace(`"over":"henna"`, "\"over\":\"henna\",\"clearance_mm\":{clearance_mm}")
}

// A stylist with one client and one product.
pub data Visit { stylist: TestClient, client: Text, product_id: Text }

pub fn new_visit(stylist: TestClient) -> Visit {
  id = stylist.post("/clients", json.object().put("name", "{stylist.name}'s client").finish())
    .text_at("id")
  product_id = stylist.post("/products", dye("{stylist.name}'s dye")).text_at("id")
  Visit { stylist, client: "/clients/{id}", product_id }
}

pub fn Visit.with_product(self, body: Str) -> Visit {
  Visit { ..self, product_id: @stylist.post("/products", body).text_at("id") }
}

pub fn Visit.with_key(self, key: Str) -> Visit {
  Visit { ..self, stylist: @stylist.with_header("idempotency-key", key) }
}

// A session may not last that long.
pub fn Visit.come_back(edit self, days_later: Int) {
  move_clock(24h * days_later)
  @stylist = log_in(@stylist.name)
}

pub fn pace_body(apply_minutes: Int = 5) -> json.Writer {
  json.object().put("apply_minutes", apply_minutes).put("rinse_minutes", 2)
}

// The hair grows by 10 to 15 mm in 30 days.
pub fn Visit.begin(self, length_mm: Int, target: Span? = none) -> Reply {
  growth = json.object().put("slowest", 10).put("fastest", 15)
  body = json.object()
    .put("product_id", @product_id)
    .put("length_mm", length_mm)
    .object("growth", growth)
    .object("pace", pace_body())
  aimed = if target is some(chosen) { body.put("target", chosen) } else { body }
  @stylist.post("{@client}/consultation", aimed.finish())
}

pub fn Visit.show(self) -> Reply { @stylist.get("{@client}/consultation") }

pub fn Visit.answer(self, body: Str) -> Reply {
  @stylist.post("{@client}/consultation/answers", body)
}

fn treatment_body(kind: Str, days_ago: Int) -> json.Writer {
  json.object().put("type", "treatment").put("kind", kind).put("days_ago", days_ago)
}

pub fn Visit.treated(self, kind: Str, days_ago: Int) -> Reply {
  @answer(treatment_body(kind, days_ago).finish())
}

// A treatment of just this band, as it lay on that day.
pub fn Visit.treated_band(self, kind: Str, days_ago: Int, band: Span) -> Reply {
  @answer(
    treatment_body(kind, days_ago).put("from_mm", band.from_mm).put("to_mm", band.to_mm).finish()
  )
}

pub fn Visit.cut(self, left_mm: Int, days_ago: Int) -> Reply {
  @answer(
    json.object().put("type", "haircut").put("left_mm", left_mm).put("days_ago", days_ago).finish()
  )
}

pub fn Visit.forgotten(self, days_ago: Int) -> Reply {
  @answer(json.object().put("type", "forgotten").put("days_ago", days_ago).finish())
}

pub fn Visit.nothing_else(self) -> Reply { @answer(`{"type":"nothing_else"}`) }

// Begins a consultation, and has nothing to add to the history.
pub fn Visit.consult(self, length_mm: Int, target: Span? = none) -> Reply {
  expect @begin(length_mm, target).status() == 201
  @nothing_else()
}

fn Visit.report(self, body: Str) -> Reply { @stylist.post("{@client}/consultation/trials", body) }

fn passed_body(tested: Span, minutes: Int) -> json.Writer {
  json.object().put("outcome", "passed").put("span", tested).put("minutes", minutes)
}

pub fn Visit.passed(self, tested: Span, minutes: Int) -> Reply {
  @report(passed_body(tested, minutes).finish())
}

// A pass with a `limit_minutes`, which is null if there's no limit.
pub fn Visit.limited(self, tested: Span, minutes: Int, limit: Int?) -> Reply {
  @report(passed_body(tested, minutes).put("limit_minutes", limit).finish())
}

pub fn Visit.failed(self, tested: Span) -> Reply {
  @report(json.object().put("outcome", "failed").put("span", tested).finish())
}

pub fn Visit.hurry(self, apply_minutes: Int) -> Reply {
  @stylist.put("{@client}/consultation/pace", pace_body(apply_minutes).finish())
}

pub fn Visit.aim(self, target: Span) -> Reply {
  @stylist.put("{@client}/consultation/target", json.encode(target))
}

pub fn Visit.start(self) -> Reply { @stylist.post("{@client}/consultation/start", "") }

pub fn Visit.extend(self, minutes: Int) -> Reply {
  @stylist.post("{@client}/consultation/extend", json.object().put("minutes", minutes).finish())
}

pub fn Visit.abandon(self) -> Reply { @stylist.delete("{@client}/consultation") }

// Each request that replies with the consultation.
pub type Write = begin | answer | trial | pace | target | start | extend

pub fn Visit.send(self, write: Write) -> Reply {
  match write {
    :begin => @begin(450)
    :answer => @treated("permanent_dye", 400)
    :trial => @passed(span(30, 45), 20)
    :pace => @hurry(4)
    :target => @aim(span(0, 45))
    :start => @start()
    :extend => @extend(1)
  }
}

pub fn Visit.put_product(self, body: Str) -> Reply { @stylist.put("/products/{@product_id}", body) }

// Makes the product Chestnut, with this change to its JSON.
pub fn Visit.correct(self, from: Str, to: Str) {
  expect dye().contains(from)
  expect @put_product(dye().replace(from, to)).status() == 200
}

pub fn Visit.delete_product(self) -> Reply { @stylist.delete("/products/{@product_id}") }

pub fn Visit.show_client(self) -> Reply { @stylist.get(@client) }

// The path of one of the history's entries.
pub fn Visit.entry(self, i: Int) -> Text {
  "{@client}/history/{@show_client().text_at("history.{i}.id")}"
}

pub fn Visit.remove_entry(self, i: Int) { expect @stylist.delete(@entry(i)).status() == 204 }

pub fn Visit.history_size(self) -> Int { @show_client().int_at("history.size") }

pub fn Visit.history_kinds(self) -> List<Text> {
  each_at(@show_client(), "history", "event.kind").map(it => json.decode<Text>(it))
}

// Where the history's newest entry went.
pub fn Visit.last_applied(self) -> Span {
  shown = @show_client()
  json.decode<Span>(shown.json_at("history.{shown.int_at("history.size") - 1}.event.applied"))
}

pub fn Visit.earlier_spans(self) -> List<Span> { spans_at(@show_client(), "earlier_trials") }

// The path of one of the client's earlier trials.
pub fn Visit.earlier_trial(self, i: Int) -> Text {
  "{@client}/earlier_trials/{@show_client().text_at("earlier_trials.{i}.id")}"
}

// Moves the clock to just before this minute of the timers, so that a request is handled within a
// second of it.
pub fn Visit.go_to_minute(self, minute: Int) {
  started = json.decode<Moment>(@show().json_at("next.timers.0.starts_at"))
  move_clock(started + 1m * minute - 500ms - Moment.from_ms(scenarios.checkpoint().at))
}

// Fresh roots, dyed middles and bleached ends, with doubt at 30 to 45 mm and at 240 to 360 mm.
pub fn village_visit() -> Visit {
  visit = new_visit(sign_up("ann"))
  _ = visit.begin(450)
  _ = visit.treated("permanent_dye", 90)
  _ = visit.treated("bleach", 720)
  _ = visit.nothing_else()
  visit
}

// Both doubts are settled, so it can start. Its rinse is from minute 35 to 37.
pub fn ready_visit() -> Visit {
  visit = village_visit()
  _ = visit.passed(span(30, 45), 20)
  _ = visit.passed(span(240, 360), 10)
  visit
}

// 300 mm of untreated hair, which has failed a trial.
pub fn failed_visit(tested: Span) -> Visit {
  visit = new_visit(sign_up("ann"))
  _ = visit.consult(300)
  expect visit.failed(tested).status() == 200
  visit
}

// Its sections are 0 to 30, 30 to 45 and 45 to 300 mm, and the first and the last have failed.
pub fn twice_failed_visit() -> Visit {
  visit = new_visit(sign_up("ann"))
  _ = visit.begin(300)
  _ = visit.treated("permanent_dye", 90)
  _ = visit.nothing_else()
  for tested in [span(200, 300), span(0, 30), span(200, 300)] {
    expect visit.failed(tested).status() == 200
  }

  visit
}

// 300 mm of untreated hair, whose rinse is from minute 35 to 37 and has to end by 45.
pub fn started_visit() -> Visit {
  visit = new_visit(sign_up("ann"))
  _ = visit.consult(300)
  expect visit.start().status() == 200
  visit
}
