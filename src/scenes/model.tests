// The proofs stop at the handlers. So this sends generated requests, and compares each reply with a
// model that works a millimeter at a time, on 12 mm of hair and `dye_instructions`.
// It calls none of the code that it checks, so that one slip can't change both.
import json
import server/scenarios { Reply, power_loss, start }
import ../hair { Span }
import ../main { with_server }
import ../samples { span }
import ../timers { Order }
import ./replies {
  allowed_in, conflict_in, deadline_in, each_at, minutes_in, order_in, requests_in, spans_at,
  target_in, timers_in, warnings_in,
}
import ./visit { Visit, auburn, dye, new_visit, sign_up }

table PastKind  | minutes: Int? | limit: Int? | needs_trial: Bool {
  permanent_dye | 20            | 35          | false
  bleach        | 10            | 20          | false
  relaxer       | 15            | 25          | true
  keratin       | none          | none        | true
  henna         | none          | none        | true
}

type DaysAgo = Int where 0 <= it <= 40
type FewDays = Int where 0 <= it <= 9
type Mark = Int where 0 <= it <= 12
type TrialMinutes = Int where 5 <= it <= 30
type Stretch = (Mark, Mark)
type Clearance = Int where 0 <= it <= 4
type ProductLimit = Int where 30 <= it <= 50
type SomeMinutes = Int where 1 <= it <= 10

fn between(ends: Stretch) -> Span { span(min(ends.0, ends.1), max(ends.0, ends.1)) }

// What can happen before the start.
type Action =
  | treated(PastKind, DaysAgo)
  | treated_band(PastKind, FewDays, Stretch)
  | remove_oldest_entry
  | remove_oldest_earlier_trial
  | nothing_else
  | passed(Stretch, TrialMinutes, TrialMinutes?)
  | failed(Stretch)
  | correct_product(henna_clearance: Clearance?)
  | aim(Stretch)
  | hurry
  | begin_again(days_later: DaysAgo, deletes_first: Bool)
  | crash

// What can happen while the timers run.
type News =
  | treated(PastKind, FewDays, Stretch)
  | failed(Stretch)
  | corrected(ProductLimit, Clearance)
  | oldest_entry_removed
  | own_entry_removed
  | product_deleted
  | put_off(SomeMinutes)
  | crash

// `span` is where it went, `age` days ago.
data ModelTreatment { kind: PastKind, age: Int, span: Span }

data ModelTrial { span: Span, minutes: Int, limit: Int?, is_current: Bool = true }

// `span` is where it was, `age` days ago. It failed if it has no limit.
data ModelEarlier { span: Span, limit: Int?, age: Int = 0 }

data Model {
  history: List<ModelTreatment> = [],
  known_days: Int = 0,
  trials: List<ModelTrial> = [],
  failed: List<Span> = [],
  lasting: List<ModelEarlier> = [],  // what this consultation will leave
  earlier: List<ModelEarlier> = [],
  apply_minutes: Int = 5,
  target: Span = span(0, 12),
  henna_clearance: Int? = none,
  product_limit: Int = 45,
  has_product: Bool = true,
}

// `times` has the minutes of each timer, and `first_deadline` is from the limits at the start.
// `entry` is the path of the product's own entry.
data ModelTimers {
  order: Order,
  starts_at: Text,
  times: List<(Int, Int)>,
  first_deadline: Int,
  entry: Text,
}

fn ModelTimers.rinse_ends(self) -> Int { @times[@times.size - 1].1 }

fn millimeters(stretch: Span) -> List<Int> {
  List.filled_by(stretch.to_mm - stretch.from_mm, i => stretch.from_mm + i)
}

// Whether some of the hair that was on `was`, `age` days ago, might now be on this millimeter.
fn might_reach(was: Span, age: Int, mm: Int) -> Bool {
  30 * was.from_mm + 10 * age < 30 * (mm + 1) and 30 * mm < 30 * was.to_mm + 15 * age
}

fn must_cover(was: Span, age: Int, mm: Int) -> Bool {
  30 * was.from_mm + 15 * age <= 30 * mm and 30 * (mm + 1) <= 30 * was.to_mm + 10 * age
}

// The kinds that may be on a millimeter, and those that are sure to be.
fn Model.kinds_at(self, mm: Int) -> (List<PastKind>, List<PastKind>) {
  (
    PastKind.all.filter(
      kind => @history.any(it => it.kind == kind and might_reach(it.span, it.age, mm))
    ),
    PastKind.all.filter(
      kind => @history.any(it => it.kind == kind and must_cover(it.span, it.age, mm))
    ),
  )
}

// Each run of millimeters in the stretch that have the same history.
fn Model.runs_in(self, stretch: Span) -> List<Span> {
  var runs = List<Span>()
  for mm in millimeters(stretch) {
    is_new = runs.is_empty() or @kinds_at(mm) != @kinds_at(mm - 1)
    from_mm = if is_new { mm } else { runs.pop()?.from_mm else panic("there's a run") }
    runs.push(span(from_mm, mm + 1))
  }

  runs
}

// Every millimeter in the same part of the target as this one.
fn Model.part_at(self, mm: Int) -> List<Int> {
  @runs_in(@target).map(millimeters).first_where(it => it.has(mm)) else []
}

// Whether henna might be too near this millimeter.
fn Model.is_restricted(self, mm: Int) -> Bool {
  millimeters(span(0, 12)).any(other => {
    is_near = @henna_clearance is not some(clearance) or (other - mm).abs() - 1 < clearance
    is_near and @kinds_at(other).0.has(:henna)
  })
}

// The latest trial that covers this millimeter's part.
fn Model.trial_at(self, mm: Int) -> ModelTrial? {
  part = @part_at(mm)
  @trials.last_where(
    trial => trial.is_current and part.all(it => trial.span.from_mm <= it < trial.span.to_mm)
  )
}

// The earlier trials whose hair might be anywhere in this millimeter's part.
fn Model.earlier_at(self, mm: Int) -> List<ModelEarlier> {
  part = @part_at(mm)
  @earlier.filter(trial => part.any(it => might_reach(trial.span, trial.age, it)))
}

fn Model.awaits_trial(self, mm: Int) -> Bool {
  if not millimeters(@target).has(mm) { return false }
  (possible, certain) = @kinds_at(mm)
  is_doubtful = possible != certain or possible.any(kind => kind.needs_trial)
  (is_doubtful or not @earlier_at(mm).is_empty()) and @trial_at(mm) is none
}

fn Model.minutes_at(self, mm: Int) -> Int {
  @trial_at(mm)?.minutes else (@kinds_at(mm).0.filter_map(kind => kind.minutes).min() else 30)
}

fn Model.limit_at(self, mm: Int) -> Int {
  entered = @trials.filter(it => it.span.from_mm <= mm < it.span.to_mm).filter_map(it => it.limit)
  earlier = @earlier_at(mm).filter_map(it => it.limit)
  timed = @kinds_at(mm).0.filter_map(kind => kind.limit)
  (timed + entered + earlier + [@product_limit]).min() else panic("the product has a limit")
}

// The last minute at which the rinse can end with every millimeter within its limit.
fn Model.deadline(self, order: Order) -> Int {
  ends = order.steps[..order.steps.size - 1].flat_map(pass => {
    pass.sections.flat_map(millimeters).map(mm => pass.start_minute + @limit_at(mm))
  })

  ends.min() else panic("an order covers some hair")
}

fn Model.warnings(self, running: ModelTimers) -> List<Text> {
  var due = List<Text>()
  if not @failed.is_empty() { due.push("trial_failed") }
  if not @has_product { return due + ["limits_unknown"] }
  if millimeters(@target).any(mm => @is_restricted(mm)) { due.push("restricted") }
  if running.rinse_ends() > @deadline(running.order) { due.push("over_limit") }
  due
}

fn Model.check(self, reply: Reply) {
  next = reply.text_at("next.type")
  expect target_in(reply) == @target
  if @known_days < 36 {
    expect next == "ask" and reply.int_at("next.from_days_ago") == @known_days
    expect allowed_in(reply) == []
    return
  }

  expect spans_at(reply, "sections") == @runs_in(span(0, 12))
  @check_allowed(allowed_in(reply))
  if millimeters(@target).any(mm => @is_restricted(mm)) {
    expect reply.text_at("next.reasons.0.reason") == "restricted"
  } else if not @failed.is_empty() {
    expect each_at(reply, "next.reasons", "reason").all(it => it == `"trial_failed"`)
    expect spans_at(reply, "next.reasons") == @failed
  } else if any mm in 0..12 { @awaits_trial(mm) } {
    @check_requests(requests_in(reply))
  } else if next == "postpone" {
    expect ["over_limit", "no_order"].has(reply.text_at("next.reasons.0.reason"))
  } else {
    @check_order(order_in(reply))
  }
}

fn Model.check_allowed(self, allowed: [Span]) {
  expect allowed.flat_map(millimeters)
    == millimeters(span(0, 12)).filter(mm => not @is_restricted(mm))
  for i in 1..allowed.size { expect allowed[i - 1].to_mm < allowed[i].from_mm }
}

fn Model.check_requests(self, requests: [(Span, Text, Int)]) {
  for mm in 0..12 {
    own = requests.filter(((asked, _, _)) => asked.from_mm <= mm < asked.to_mm)
    expect own.size == if @awaits_trial(mm) { 1 } else { 0 }
    for (asked, why, limit) in own {
      expect millimeters(asked) == @part_at(mm)
      has_failed = @earlier_at(mm).any(it => it.limit is none)
      expect (why == "failed_before") == has_failed
      expect (why == "limited_before") == (not has_failed and not @earlier_at(mm).is_empty())
      expect limit == @part_at(mm).map(it => @limit_at(it)).min()
    }
  }
}

fn Model.check_order(self, order: Order) {
  (passes, rinse) = (order.steps[..order.steps.size - 1], order.steps[order.steps.size - 1])
  expect rinse.sections == @runs_in(@target)
  expect passes.flat_map(pass => pass.sections).sorted_by(it => it.from_mm) == rinse.sections
  for mm in millimeters(@target) {
    own = passes.filter(pass => pass.sections.any(it => it.from_mm <= mm < it.to_mm))
    expect own.size == 1 and own[0].end_minute - own[0].start_minute == @apply_minutes
    expect rinse.start_minute - own[0].end_minute >= @minutes_at(mm)
    expect rinse.end_minute - own[0].start_minute <= @limit_at(mm)
  }
}

// The timers that were just started from this order. The model's history doesn't have their entry.
fn Model.timers_for(self, visit: Visit, shown: Reply, started: Reply) -> ModelTimers {
  expect warnings_in(started) == []
  ModelTimers {
    order: order_in(shown),
    starts_at: started.text_at("next.timers.0.starts_at"),
    times: minutes_in(shown),
    first_deadline: @deadline(order_in(shown)),
    entry: visit.entry(@history.size),
  }
}

fn Model.check_timers(self, running: ModelTimers, reply: Reply) {
  due = @warnings(running)
  expect reply.text_at("next.timers.0.starts_at") == running.starts_at
  expect timers_in(reply) == running.times and warnings_in(reply) == due
  expect reply.contains("rinse_ends_by") == due.has("over_limit")
  if due.has("over_limit") { expect deadline_in(reply) == @deadline(running.order) }
}

fn Model.tell_band(edit self, visit: Visit, kind: PastKind, age: Int, ends: Stretch) {
  band = between(ends)
  status = visit.treated_band(kind.name, age, band).status()
  expect status == if ends.0 == ends.1 { 400 } else { 200 }
  if ends.0 != ends.1 {
    @history.push(ModelTreatment { kind, age, span: band })
    @known_days = max(@known_days, age)
  }
}

fn Model.tell_failure(edit self, visit: Visit, ends: Stretch) {
  tested = between(ends)
  expect visit.failed(tested).status() == if ends.0 == ends.1 { 400 } else { 200 }
  if ends.0 != ends.1 and not @failed.has(tested) {
    @failed.push(tested)
    @lasting.push(ModelEarlier { span: tested, limit: none })
  }
}

// Takes the action on both the server and the model.
fn Model.act(edit self, edit visit: Visit, action: Action) {
  match action {
    :treated(kind, age) => {
      expect visit.treated(kind.name, age).status() == 200
      @history.push(ModelTreatment { kind, age, span: span(0, 2_000) })
      if age < 36 { @known_days = max(@known_days, age) }
    }
    :treated_band(kind, age, ends) => @tell_band(visit, kind, age, ends)
    :remove_oldest_entry => if not @history.is_empty() {
      visit.remove_entry(0)
      _ = @history.remove(0)
      @known_days = 0
    }
    :remove_oldest_earlier_trial => if not @earlier.is_empty() {
      expect visit.stylist.delete(visit.earlier_trial(0)).status() == 204
      _ = @earlier.remove(0)
    }
    :nothing_else => {
      expect visit.nothing_else().status() == 200
      @known_days = 36
    }
    :passed((one, other), minutes, limit) => {
      tested = between((one, other))
      status = visit.limited(tested, minutes, limit).status()
      expect status == if one == other { 400 } else { 200 }
      if one != other {
        @trials.push(ModelTrial { span: tested, minutes, limit: limit.map(it => Int(it)) })
        if limit is some(most) { @lasting.push(ModelEarlier { span: tested, limit: most }) }
      }
    }
    :failed(ends) => @tell_failure(visit, ends)
    :correct_product(clearance) => {
      corrected = if clearance is some(mm) { auburn(mm) } else { dye() }
      expect visit.put_product(corrected).status() == 200
      for edit trial in @trials { trial.is_current = false }
      @henna_clearance = clearance
    }
    :aim(ends) => {
      expect visit.aim(between(ends)).status() == if ends.0 == ends.1 { 400 } else { 200 }
      if ends.0 != ends.1 { @target = between(ends) }
    }
    :hurry => {
      expect visit.hurry(1).status() == 200
      @apply_minutes = 1
    }
    :begin_again(days, deletes_first) => {
      visit.come_back(days)
      if deletes_first { expect visit.abandon().status() == 204 }

      expect visit.begin(12).status() == 201
      self = Model {
        history: @history.map(it => ModelTreatment { ..it, age: it.age + days }),
        henna_clearance: @henna_clearance,
        earlier: (@earlier + @lasting).map(it => ModelEarlier { ..it, age: it.age + days }),
      }
    }
    :crash => {
      power_loss()
      start([])
    }
  }

  @check(visit.show())
  expect visit.earlier_spans() == @earlier.map(it => it.span)
}

// It's granted just if there's no warning and every millimeter can bear it, and moves only the
// rinse.
fn Model.put_off(self, visit: Visit, edit running: ModelTimers, minutes: Int) {
  (reply, due) = (visit.extend(minutes), @warnings(running))
  (starts, ends) = running.times[running.times.size - 1]
  if not due.is_empty() {
    expect conflict_in(reply) == due[0]
  } else if ends + minutes > min(running.first_deadline, @deadline(running.order)) {
    expect conflict_in(reply) == "over_limit"
  } else {
    expect reply.status() == 200
    running.times[running.times.size - 1] = (starts + minutes, ends + minutes)
  }
}

// Tells both the server and the model. The model's history never has the product's own entry.
fn Model.hear(edit self, visit: Visit, edit running: ModelTimers, news: News) {
  match news {
    :treated(kind, age, ends) => @tell_band(visit, kind, age, ends)
    :failed(ends) => @tell_failure(visit, ends)
    :corrected(limit, clearance) => {
      body = auburn(clearance).replace(`"limit_minutes":45`, "\"limit_minutes\":{limit}")
      expect visit.put_product(body).status() == if @has_product { 200 } else { 404 }
      @product_limit = limit
      @henna_clearance = clearance
    }
    :oldest_entry_removed => if not @history.is_empty() {
      is_own_first = visit.entry(0) == running.entry
      visit.remove_entry(if is_own_first { 1 } else { 0 })
      _ = @history.remove(0)
    }
    :own_entry_removed => _ = visit.stylist.delete(running.entry)
    :product_deleted => {
      _ = visit.delete_product()
      @has_product = false
    }
    :put_off(minutes) => @put_off(visit, edit running, minutes)
    :crash => {
      power_loss()
      start([])
    }
  }

  @check_timers(running, visit.show())
}

fn compare_with_model(actions: [Action]) {
  with_server(() => {
    var visit = new_visit(sign_up("ann"))
    _ = visit.begin(12)
    var model = Model {}
    for action in actions { model.act(edit visit, action) }

    // Finish the consultation as a stylist would, so that most runs get as far as an order.
    model.act(edit visit, :nothing_else)
    requests = visit.show()
    if requests.text_at("next.type") == "test" {
      for asked in spans_at(requests, "next.trials") {
        model.act(edit visit, :passed((asked.from_mm, asked.to_mm), 10, none))
      }
    }

    (shown, started) = (visit.show(), visit.start())
    expect shown.text_at("next.type") != "test"
    expect (started.status() == 200) == (shown.text_at("next.type") == "apply")
    if started.status() != 200 { return }
    steps = order_in(shown).steps
    expect started.int_at("next.timers.size") == steps.size
    for i, step in steps {
      expect started.json_at("next.timers.{i}.sections") == json.encode(step.sections)
      expect started.int_at("next.timers.{i}.seconds_until_start") == 60 * step.start_minute
      expect started.is_time_near("next.timers.{i}.ends_at", 1m * step.end_minute)
    }

    var running = model.timers_for(visit, shown, started)
    for minutes in [16, 8, 4, 2, 1] {  // These add up to any limit that it might have.
      model.put_off(visit, edit running, minutes)
      model.check_timers(running, visit.show())
    }

    // The next visit maps the product from where it went.
    went =
      span(model.target.from_mm, if model.target.to_mm == 12 { 2_000 } else { model.target.to_mm })
    model.history.push(ModelTreatment { kind: :permanent_dye, age: 0, span: went })
    model.act(edit visit, :begin_again(4, false))
    model.act(edit visit, :nothing_else)
  })
}

type Actions = List<Action> where it.size <= 8

test "the server agrees with a model, and starts just the order that it showed" (actions: Actions)
    with scenarios {
  set_time_limit(5m)
  compare_with_model(actions)
}

data PastVisit {
  dyed: DaysAgo?,
  passed: (Stretch, TrialMinutes?),
  failed: Stretch?,
  days_later: FewDays,
  is_deleted: Bool,
}

// Few of those runs get from a trial to a later consultation, so all of these do.
test "the server agrees with the model about the trials of past visits" (
  first: PastVisit,
  second: PastVisit?,
  then: Action?,
) with scenarios {
  set_time_limit(5m)
  var actions = List<Action>()
  for past in [some(first), second].filter_map(it => it) {
    if past.dyed is some(age) { actions.push(:treated(:permanent_dye, age)) }
    actions.push(:passed(past.passed.0, 10, past.passed.1))
    if past.failed is some(stretch) { actions.push(:failed(stretch)) }
    actions.push(:begin_again(past.days_later, past.is_deleted))
  }

  if then is some(action) { actions.push(action) }
  compare_with_model(actions)
}

type Bands = List<(PastKind, FewDays, Stretch)> where it.size <= 2

// Few of those runs have a target among bands of treatments, so all of these do.
test "the server agrees with the model about targets and clearances" (
  clearance: Clearance,
  henna: (FewDays, Stretch)?,
  bands: Bands,
  passed: (Stretch, TrialMinutes?),
  days_later: FewDays?,
  targets: (Stretch, Stretch),
) with scenarios {
  set_time_limit(5m)
  var actions: List<Action> = [:correct_product(clearance)]
  if henna is some((age, ends)) { actions.push(:treated_band(:henna, age, ends)) }
  for (kind, age, ends) in bands { actions.push(:treated_band(kind, age, ends)) }
  actions += [:aim(targets.0), :nothing_else, :passed(passed.0, 10, passed.1)]
  if days_later is some(days) { actions.push(:begin_again(days, false)) }
  compare_with_model(actions + [:aim(targets.1)])
}

type SomeNews = List<News> where it.size <= 6

test "whatever happens after the start, the timers stay put and warn as the model does" (
  bands: Bands,
  target: Stretch,
  trial_minutes: TrialMinutes,
  happenings: SomeNews,
) with scenarios {
  set_time_limit(5m)
  with_server(() => {
    var visit = new_visit(sign_up("ann")), model = Model {}
    _ = visit.begin(12)
    var actions: List<Action> = [:correct_product(0), :aim(target), :nothing_else]
    for (kind, age, ends) in bands { actions.push(:treated_band(kind, age, ends)) }
    actions.push(:passed((0, 12), trial_minutes, none))
    for action in actions { model.act(edit visit, action) }

    shown = visit.show()
    if shown.text_at("next.type") != "apply" { return }
    var running = model.timers_for(visit, shown, visit.start())
    for news in happenings + [News.put_off(1)] { model.hear(visit, edit running, news) }
  })
}
