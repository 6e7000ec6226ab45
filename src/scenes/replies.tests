// Reads the server's replies in a scene.
import json
import server/scenarios { Reply }
import ../hair { Span }
import ../timers { Order }

// The JSON of one field in each item of a list.
pub fn each_at(reply: Reply, list: Str, field: Str) -> List<Text> {
  List.filled_by(reply.int_at("{list}.size"), i => reply.json_at("{list}.{i}.{field}"))
}

pub fn spans_at(reply: Reply, list: Str) -> List<Span> {
  each_at(reply, list, "span").map(it => json.decode<Span>(it))
}

// The `error` of a reply, which has to be a 409.
pub fn conflict_in(reply: Reply) -> Text {
  expect reply.status() == 409
  reply.text_at("error")
}

pub fn target_in(reply: Reply) -> Span { json.decode<Span>(reply.json_at("target")) }

pub fn allowed_in(reply: Reply) -> List<Span> { json.decode<List<Span>>(reply.json_at("allowed")) }

// The days that the open question asks about.
pub fn question_in(reply: Reply) -> (Int, Int) {
  expect reply.text_at("next.type") == "ask"
  (reply.int_at("next.from_days_ago"), reply.int_at("next.to_days_ago"))
}

// The span of each reason, all of which have to be restrictions.
pub fn restricted_in(reply: Reply) -> List<Span> {
  expect each_at(reply, "next.reasons", "reason").all(it => it == `"restricted"`)
  spans_at(reply, "next.reasons")
}

// Each trial that's asked for, with its `why` and its limit.
pub fn requests_in(reply: Reply) -> List<(Span, Text, Int)> {
  expect reply.text_at("next.type") == "test"
  spans = spans_at(reply, "next.trials")
  List.filled_by(spans.size, i => {
    (spans[i], reply.text_at("next.trials.{i}.why"), reply.int_at("next.trials.{i}.limit_minutes"))
  })
}

pub fn order_in(reply: Reply) -> Order {
  expect reply.text_at("next.type") == "apply"
  json.decode<Order>(reply.json_at("next"))
}

// The minutes at which each step of the order starts and ends.
pub fn minutes_in(reply: Reply) -> List<(Int, Int)> {
  order_in(reply).steps.map(it => (Int(it.start_minute), it.end_minute))
}

// The parts of each step in the order.
pub fn parts_in(reply: Reply) -> List<List<Span>> {
  each_at(reply, "next.steps", "sections").map(it => json.decode<List<Span>>(it))
}

// The minutes at which each timer starts and ends, counting from the start of the first.
pub fn timers_in(reply: Reply) -> List<(Int, Int)> {
  starts = each_at(reply, "next.timers", "starts_at").map(it => json.decode<Moment>(it))
  ends = each_at(reply, "next.timers", "ends_at").map(it => json.decode<Moment>(it))
  List.filled_by(
    starts.size,
    i => (whole_minutes(starts[i] - starts[0]), whole_minutes(ends[i] - starts[0])),
  )
}

// The reason of each warning.
pub fn warnings_in(reply: Reply) -> List<Text> {
  expect reply.status() == 200 and reply.text_at("next.type") == "follow_timers"
  expect each_at(reply, "next.warnings", "text").all(it => it.lower_ascii().contains("rinse"))
  each_at(reply, "next.warnings", "reason").map(it => json.decode<Text>(it))
}

// The minute of the timers by which the last warning says that the rinse has to end.
pub fn deadline_in(reply: Reply) -> Int {
  last = reply.int_at("next.warnings.size") - 1
  ends_by = json.decode<Moment>(reply.json_at("next.warnings.{last}.rinse_ends_by"))
  whole_minutes(ends_by - json.decode<Moment>(reply.json_at("next.timers.0.starts_at")))
}

fn whole_minutes(time: Duration) -> Int {
  expect time.micros() % 60_000_000 == 0
  time.seconds() / 60
}
