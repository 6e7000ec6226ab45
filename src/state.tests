// These tests break each rule in `State.rules` on purpose, since the routes never do.
import time
import ./client { Consultation }
import ./earlier { EarlierTrial }
import ./interview { ForgottenAnswer }
import ./plan { Trial }
import ./samples { chestnut, new_consultation, span, usual_pace }
import ./schedule { Pace }
import ./timers { Application }

// Returns whether the rules let `user_id` make this edit, where Ann starts with one of each row.
fn is_allowed(user_id: Str, make_edit: fn(edit State)) -> Bool {
  var before = State {}
  add_client(edit before, "ann", 0)
  add_product(edit before, "ann", 0)
  var after = copy before, tx = saved_state.fake_tx(user_id, Moment.epoch())
  make_edit(edit after)
  saved_state.run_rules(before, after, edit tx)
  tx.broken_rule is none
}

fn add_client(edit state: State, owner: Str, number: Int) {
  state.clients.put((owner, "{number}"), Private(owner, Client { name: "Mia" }))
}

fn add_product(edit state: State, owner: Str, number: Int) {
  state.products.put((owner, "{number}"), Private(owner, chestnut))
}

test "a stylist can change only their own products" {
  expect is_allowed("ann", state => state.products.remove(("ann", "0")))
  expect not is_allowed("bo", state => state.products.remove(("ann", "0")))
  expect not is_allowed("bo", state => add_product(edit state, "ann", 1))
}

test "a stylist has at most 500 products" {
  expect is_allowed("ann", state => for i in 1..500 { add_product(edit state, "ann", i) })
  expect not is_allowed("ann", state => for i in 1..501 { add_product(edit state, "ann", i) })
}

test "a stylist can change only their own clients" {
  expect is_allowed("ann", state => state.clients.remove(("ann", "0")))
  expect not is_allowed("bo", state => state.clients.remove(("ann", "0")))
  expect not is_allowed("bo", state => add_client(edit state, "ann", 1))
}

test "a client belongs to the stylist who added them" {
  client = Private("ann", Client { name: "Mia" })
  expect not is_allowed("bo", state => state.clients.insert(("bo", "1"), client))
}

test "a stylist has at most 2,000 clients" {
  expect is_allowed("ann", state => for i in 1..2_000 { add_client(edit state, "ann", i) })
  expect not is_allowed("ann", state => for i in 1..2_001 { add_client(edit state, "ann", i) })
}

test "a removed stylist's rows are deleted, and nobody else's are" {
  var state = State {}, tx = saved_state.fake_tx("ann", Moment.epoch())
  for owner in ["ann", "bo"] {
    add_client(edit state, owner, 0)
    add_product(edit state, owner, 0)
  }

  state.remove_member(edit tx, "ann")
  expect state.clients.all().keys() == [("bo", "0")]
  expect state.products.all().keys() == [("bo", "0")]
}

const nine_am = Moment.epoch() + 9h

// Her questions are over, and she has one entry and one trial.
fn ready_client() -> Client {
  var mia = Client { name: "Mia" }
  mia.begin(new_consultation(nine_am), "a")
  mia.answer(:forgotten(ForgottenAnswer { days_ago: 900 }), "a", nine_am)
  mia.pass_trial(Trial { span: span(0, 100), revision: 0, minutes: 10, limit_minutes: 20 }, nine_am)
  mia
}

// Returns whether the rules let Ann make this edit to her client, this long after nine o'clock.
fn may_edit(mia: Client, later: Duration, make_edit: fn(edit Client)) -> Bool {
  var before = State {}, edited = copy mia
  before.clients.put(("ann", "0"), Private("ann", mia))
  make_edit(edit edited)
  var after = copy before, tx = saved_state.fake_tx("ann", nine_am + later)
  after.clients.put(("ann", "0"), Private("ann", edited))
  saved_state.run_rules(before, after, edit tx)
  tx.broken_rule is none
}

fn may_edit_visit(mia: Client, make_edit: fn(edit Consultation)) -> Bool {
  may_edit(mia, 1m, it => if edit it.consultation is some(visit) { make_edit(edit visit) })
}

test "a consultation keeps its trials, its limits and its failures, and what they were about" {
  var mia = ready_client()
  mia.fail_trial(span(0, 10), nine_am)
  expect may_edit_visit(mia, visit => visit.pace.apply_minutes = 4)
  expect not may_edit_visit(mia, visit => visit.reports.truncate(1))
  expect not may_edit_visit(mia, visit => visit.reports[1] = :failed(span(10, 20)))
  expect not may_edit_visit(mia, visit => _ = visit.reports.remove(0))
  expect not may_edit_visit(mia, visit => if edit visit.reports[0] is :passed(trial) {
    trial.limit_minutes = none
  })

  expect not may_edit_visit(mia, visit => visit.product_id = "1")
  expect not may_edit_visit(mia, visit => visit.length_mm = 200)
  expect not may_edit_visit(mia, visit => visit.growth.slowest = 1)
  expect not may_edit_visit(mia, visit => visit.began = nine_am + 1m)
}

test "a new consultation inherits no answers and no trials" {
  (mia, new) = (ready_client(), new_consultation(nine_am + 1m))
  reports = mia.current().reports
  expect may_edit(mia, 1m, it => it.begin(new, "c"))
  expect not may_edit(mia, 1m, it => {
    it.begin(new, "c")
    it.answer(:forgotten(ForgottenAnswer { days_ago: 900 }), "b", nine_am + 1m)
  })

  expect not may_edit(mia, 1m, it => {
    it.begin(new, "c")
    if edit it.consultation is some(visit) { visit.reports = reports }
  })
}

test "timers never move as a whole, and are replaced only once they have ended" {
  var mia = ready_client()
  mia.start(chestnut, "b", nine_am)
  expect not may_edit_visit(mia, visit => visit.application = none)
  expect not may_edit_visit(mia, visit => if edit visit.application is some(it) {
    it.started += 1m
  })

  for later in [16m, 17m] {
    is_replaced = may_edit(mia, later, it => {
      it.abandon("c")
      it.consultation = new_consultation(nine_am + later)
    })

    expect is_replaced == (later == 17m)
  }

  expect may_edit(mia, 1m, it => it.abandon("c"))
}

// Returns whether the rules let Ann put the rinse off, with this edit to the timers. It's from
// minute 15 to 17, and has to end by 20.
fn may_put_off(minutes: Int, make_edit: fn(edit Application)) -> Bool {
  var mia = ready_client()
  mia.start(chestnut, "b", nine_am)
  may_edit_visit(mia, visit => if edit visit.application is some(it) {
    it.order.steps[1].start_minute += minutes
    it.order.steps[1].end_minute += minutes
    make_edit(edit it)
  })
}

test "a rinse can be put off within its limits, if nothing else about the timers changes" {
  for minutes in -2..6 {
    expect may_put_off(minutes, _ => {}) == (0 <= minutes <= 3)
  }

  expect not match each(0..8) {
    0 => may_put_off(2, it => it.started += 1m)
    1 => may_put_off(2, it => it.order.steps[0].start_minute += 1)
    2 => may_put_off(2, it => it.order.steps[1].end_minute += 1)
    3 => may_put_off(2, it => it.order.steps[1].end_minute -= 1)
    4 => may_put_off(2, it => it.order.steps[1].sections.clear())
    5 => may_put_off(2, it => it.order.steps[1].action = :apply)
    6 => may_put_off(2, it => it.entry_id = "a")
    else => may_put_off(2, it => it.latest_end = 21)
  }
}

test "an older build's timers can name the last entry as their own, and nothing else" {
  var mia = ready_client()
  mia.start(chestnut, "b", nine_am)
  if edit mia.consultation is some(visit) and edit visit.application is some(it) {
    it.entry_id = none
  }

  (id, later) = (each("a", "b"), each(0m, 1m))
  is_named = may_edit_visit(mia, visit => if edit visit.application is some(it) {
    it.entry_id = id
    it.started += later
  })

  expect is_named == (id == "b" and later == 0m)
}

// Returns whether the rules let Ann end a consultation, with this edit to the earlier trials.
fn may_leave(mia: Client, make_edit: fn(edit List<EarlierTrial>)) -> Bool {
  begins_again = each(false, true)
  may_edit(mia, 1m, it => {
    it.abandon("c")
    if begins_again { it.consultation = new_consultation(nine_am + 1m) }
    make_edit(edit it.earlier_trials)
  })
}

test "a consultation can't end without leaving its limits and failures, just as they were" {
  var mia = ready_client()
  mia.fail_trial(span(0, 10), nine_am)
  expect may_leave(mia, _ => {})
  i = each(0, 1)
  expect not match each(0..5) {
    0 => may_leave(mia, left => _ = left.remove(i))
    1 => may_leave(mia, left => left[i].product_id = "1")
    2 => may_leave(mia, left => left[i].date = time.date(nine_am - 24h))
    3 => may_leave(mia, left => left[i].span.from_mm = 1)
    else => may_leave(mia, left => left[i].outcome = :limited(21))
  }
}

test "an earlier trial is never altered, and goes only by itself" {
  var mia = ready_client()
  for to_mm in 1..3 { mia.fail_trial(span(0, to_mm), nine_am) }
  mia.begin(new_consultation(nine_am), "c")
  for i in 0..3 {
    expect may_edit(mia, 1m, it => it.remove_earlier_trial("c-{i}"))
  }

  expect not may_edit(mia, 1m, it => it.earlier_trials.truncate(1))
  expect not may_edit(mia, 1m, it => it.earlier_trials[0].outcome = :limited(21))
  expect not may_edit(mia, 1m, it => {
    it.remove_earlier_trial("c-0")
    it.earlier_trials[1].span.to_mm = 1
  })

  expect not may_edit(mia, 1m, it => {
    it.remove_earlier_trial("c-0")
    it.set_pace(Pace { ..usual_pace, apply_minutes: 4 }, nine_am)
  })
}

test "an entry can't be removed or changed unless the questions begin again" {
  expect may_edit(ready_client(), 1m, it => it.remove_entry("a"))
  expect not may_edit(ready_client(), 1m, it => it.history.clear())
  expect not may_edit(ready_client(), 1m, it => it.history[0].id = "b")
}

test "a corrected product needs a new revision" {
  for revision in 0..2 {
    corrected = Private("ann", Product { ..chestnut, kind: :bleach, revision })
    expect is_allowed("ann", state => state.products.put(("ann", "0"), corrected))
      == (revision == 1)
  }
}
