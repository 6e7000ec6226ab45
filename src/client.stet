// A client's record, and the ways in which a consultation changes it.
import error
import time { Date }
import server/store
import ./changes
import ./deadline
import ./earlier { EarlierTrial, Finding }
import ./hair { Age, Growth, Hair, Length, max_length_mm, Span }
import ./history { Entry, Event, Period, Treated }
import ./interview { Answer }
import ./names { Name }
import ./plan { Facts, Trial }
import ./product { Product }
import ./quotas { max_earlier_trials, max_entries, max_failures, max_trials }
import ./refusals
import ./safety
import ./schedule { Pace }
import ./timers { Application, ExtraMinutes, Order }
import ./warnings

// The hair keeps growing, so a measurement is only good for so long.
const consultation_lasts = 24h

// How a trial strand came out.
pub type Report = passed(Trial) | failed(Span)

// One visit.
pub type Consultation {
  pub began: Moment,
  pub product_id: Text,
  pub length_mm: Length,
  pub growth: Growth,
  pub pace: Pace,
  // The history is complete for the ages below this. Only `Client.answer` may raise it.
  pub readonly known_days: Age = 0,
  pub reports: List<Report> = [],  // Oldest first. A span that fails again isn't repeated.
  pub application: Application? = none,
  pub chosen_target: Span? = none,  // None is the whole length.
} where chosen_target is not some(span) or span.from_mm < span.to_mm <= length_mm

pub Consultation is store.Row {
  version = 2

  // Version 1 didn't say when its failure was reported, so that goes last.
  fn upgrade(take old: ConsultationV1) -> Consultation {
    var reports = old.trials.map(trial => Report.passed(trial))
    if old.failed_trial is some(span) { reports.push(:failed(span)) }
    Consultation {
      began: old.began,
      product_id: old.product_id,
      length_mm: old.length_mm,
      growth: old.growth,
      pace: old.pace,
      known_days: old.known_days,
      reports,
      application: old.application,
    }
  }
}

data ConsultationV1 {
  began: Moment,
  product_id: Text,
  length_mm: Length,
  growth: Growth,
  pace: Pace,
  known_days: Age = 0,
  trials: List<Trial> = [],
  failed_trial: Span? = none,
  application: Application? = none,
}

pub ConsultationV1 is store.Row

pub fn Consultation.new(
  began: Moment,
  take product_id: Text,
  length_mm: Length,
  growth: Growth,
  pace: Pace,
) -> Consultation {
  Consultation { began, product_id, length_mm, growth, pace }
}

pub data Client {
  name: Name,
  history: List<Entry> = [],
  earlier_trials: List<EarlierTrial> = [],  // Oldest first.
  consultation: Consultation? = none,
}

// The day from which this consultation counts every age.
pub fn Consultation.today(self) -> Date { time.date(@began) }

// Where the product goes.
pub fn Consultation.target(self) -> Span {
  @chosen_target else Span { from_mm: 0, to_mm: @length_mm }
}

pub fn Consultation.aim_at(edit self, target: Span) {
  claim succeeds == (target.from_mm < target.to_mm <= @length_mm)
  claim if succeeds { self == Consultation { ..old self, chosen_target: target } }

  @check_span(target)
  @chosen_target = target
}

pub fn Consultation.has_expired(self, now: Moment) -> Bool { now - @began >= consultation_lasts }

pub fn Consultation.hair(self, entries: [Entry]) -> Hair {
  history.hair_on(@today(), @length_mm, @growth, entries)
}

fn Consultation.passes(self) -> List<Trial> {
  claim every trial: Trial { result.has(trial) == @reports.has(:passed(trial)) }

  @reports.filter_map(report => if report is :passed(trial) { trial } else { none })
}

fn Consultation.failures(self) -> List<Span> {
  claim every span: Span { result.has(span) == @reports.has(:failed(span)) }

  @reports.filter_map(report => if report is :failed(span) { span } else { none })
}

// Its failures and its limits, which will outlast it.
pub fn Consultation.findings(self) -> List<Finding> {
  // `State.rules` rests on this, so it says that none is left out or made up.
  claim every finding: Finding {
    result.has(finding) == any report in @reports {
      match report {
        :passed(trial) => trial.span == finding.span
          and finding.outcome is :limited(limit)
          and trial.limit_minutes == limit
        :failed(span) => span == finding.span and finding.outcome is :failed
      }
    }
  }

  @reports.filter_map(report => match report {
    :passed(trial) => Finding { span: trial.span, outcome: :limited(try trial.limit_minutes) }
    :failed(span) => Finding { span, outcome: :failed }
  })
}

pub fn Consultation.facts(
  self,
  entries: [Entry],
  earlier_trials: [EarlierTrial],
  used: Product,
) -> Facts {
  // Other claims rest on this, so it says that nothing on record is left out or swapped.
  claim result.hair == history.hair_on(time.date(@began), @length_mm, @growth, entries)
  claim result.known_days == @known_days and result.pace == @pace
  claim result.target == (@chosen_target else Span { from_mm: 0, to_mm: @length_mm })
  claim result.instructions == used.instructions and result.revision == used.revision
  claim result.trials == @passes() and result.failures == @failures()
  claim result.findings
    == earlier.findings(earlier_trials, @product_id, result.hair, time.date(@began))

  today = @hair(entries)
  Facts {
    findings: earlier.findings(earlier_trials, @product_id, today, @today()),
    hair: today,
    target: @target(),
    known_days: @known_days,
    instructions: used.instructions,
    revision: used.revision,
    pace: @pace,
    trials: @passes(),
    failures: @failures(),
  }
}

pub fn Client.current(self) -> Consultation { @consultation else fail refusals.no_consultation() }

spec fn Client.is_open(self, now: Moment) -> Bool {
  @consultation is some(current) and current.application is none and now - current.began < 24h
}

// The consultation, if it can still be changed.
fn Client.open(self, now: Moment) -> Consultation {
  claim succeeds == @is_open(now)

  current = @current()
  if current.application is not none { fail refusals.already_applied() }

  if current.has_expired(now) { fail refusals.expired() }

  current
}

spec fn Client.has_running_timers(self, now: Moment) -> Bool {
  @consultation?.application is some(applied) and applied.is_running(now)
}

// The consultation, if it can still be changed or its timers are running.
fn Client.ongoing(self, now: Moment) -> Consultation {
  claim succeeds == (@is_open(now) or @has_running_timers(now))

  current = @current()
  if current.application is some(applied) and applied.is_running(now) { return current }
  @open(now)
}

// Whether today's hair can have grown from every haircut on record.
spec fn Consultation.fits(self, entries: [Entry]) -> Bool {
  every entry in entries { can_have_followed(entry.event, @length_mm, @growth, @began) }
}

// The claims about growth say nothing of hair that can't have grown from its haircuts.
pub spec fn Client.is_possible(self) -> Bool {
  opaque
  if @consultation is some(visit) { visit.fits(@history) }
}

spec fn can_have_followed(event: Event, length_mm: Int, growth: Growth, began: Moment) -> Bool {
  opaque
  if event is :haircut(cut) {
    30 * length_mm
      <= 30 * cut.left_mm
        + growth.fastest * history.days_since(cut.period.earliest, time.date(began))
  }
}

// Replaces the last consultation. The history stays. `id` is for the earlier trials that it leaves.
pub fn Client.begin(edit self, take new: Consultation, id: Str) {
  claim if succeeds { @consultation == old new and @history == old @history }
  claim if succeeds { @is_possible() }
  claim if succeeds { @keeps_trials_of(old self) }
  claim if succeeds and changes.is_fresh(old new, (old new).began) {
    every used: Product? { changes.is_sound(old self, self, used, (old new).began) }
  }

  claim succeeds
    == (not (old self).has_running_timers((old new).began)
      and (old new).fits(@history)
      and old @earlier_trials.size + (old @consultation?.findings().size else 0)
        <= max_earlier_trials)

  if @consultation?.application is some(running) and running.is_running(new.began) {
    fail refusals.timers_running()
  }

  check_haircuts(new.hair(@history))
  if @earlier_trials.size + (@consultation?.findings().size else 0) > max_earlier_trials {
    fail refusals.too_many_earlier_trials()
  }

  @keep_trials(id)
  @consultation = new
}

// Whether it has the earlier trials that `was` had, and those that any consultation of theirs
// leaves.
spec fn Client.keeps_trials_of(self, was: Client) -> Bool {
  match was.consultation {
    some(ended) => changes.adds_findings(was.earlier_trials, @earlier_trials, ended)
    none => @earlier_trials == was.earlier_trials
  }
}

// Makes earlier trials of the failures and the limits in a consultation that's about to go.
fn Client.keep_trials(edit self, id: Str) {
  claim @keeps_trials_of(old self)

  ending = @consultation else return
  findings = ending.findings()
  @earlier_trials += List.filled_by(findings.size, i => EarlierTrial {
    id: "{id}-{i}",
    product_id: ending.product_id,
    date: ending.today(),
    span: findings[i].span,
    outcome: findings[i].outcome,
  })
}

// Whether the days from `from_age` to `known_days` are just those that the answer settles, given
// the entries from before it. The client counts days from now, and the consultation from when it
// began.
spec fn Consultation.is_settled_by(
  self,
  answer: Answer,
  from_age: Int,
  entries: [Entry],
  now: Moment,
) -> Bool {
  opaque
  later = history.days_since(time.date(@began), time.date(now))
  if answer.is_older_than_question(@hair(entries), later) { return @known_days == from_age }
  (every age in from_age..@known_days { answer.settles(age + later) })
    and (not answer.settles(@known_days + later) or @hair(entries).has_outgrown(@known_days))
}

spec fn Client.has_open_question(self) -> Bool {
  opaque
  @consultation is some(visit) and not visit.hair(@history).has_outgrown(visit.known_days)
}

// A treatment can still be told while the product is on the hair.
spec fn Client.takes_answer(self, answer: Answer, now: Moment) -> Bool {
  @is_open(now) or (@has_running_timers(now) and answer is :treatment(_))
}

// `entry_id` is for what the answer adds to the history. An answer is welcome even when no question
// is open, since a client may remember something late.
pub fn Client.answer(edit self, answer: Answer, entry_id: Str, now: Moment) {
  // The history gains just what the client said, dated from when they said it.
  claim if succeeds {
    old @consultation is some(was)
      and if answer is :nothing_else {
        @history == old @history
      } else {
        @history.last() is some(added)
          and @history == old @history + [added]
          and answer.is_saved_as(added.event, time.date(max(now, was.began)))
      }
  }

  // Before the start, the known time grows by the days that the answer settles, and by no others.
  claim if succeeds and (old self).is_open(now) {
    old @consultation is some(was)
      and @consultation is some(current)
      and current == Consultation { ..was, known_days: current.known_days }
      and was.known_days <= current.known_days
      and current.is_settled_by(answer, was.known_days, old @history, now)
  }

  // Whenever it was, a treatment never ends the questions. Having no more to tell always does.
  claim if succeeds and answer is :treatment(_) and (old self).has_open_question() {
    @has_open_question()
  }

  claim if succeeds and answer is :forgotten(_) | :nothing_else { not @has_open_question() }

  // After the start, no timer moves, and the new entry is never taken for the product's own.
  claim if succeeds and old @consultation is some(was) and was.application is some(running) {
    @consultation?.application is some(applied)
      and @consultation == Consultation { ..was, application: applied }
      and applied == Application { ..running, entry_id: (old self).own_entry_id() }
  }

  // It's taken just when it's in time. No impossible haircut gets in, and only a haircut can be
  // refused for what it says.
  claim if succeeds { (old self).takes_answer(answer, now) }
  claim if succeeds and (old self).is_possible() { @is_possible() }
  claim if succeeds {
    every used: Product? { changes.is_sound(old self, self, used, now) }
  }

  claim if (old self).takes_answer(answer, now)
      and old @history.size < max_entries
      and answer is not :haircut(_) {
    succeeds
  }

  var current = if answer is :treatment(_) { @ongoing(now) } else { @open(now) }
  told_on = time.date(max(now, current.began))  // The clock may have been set back.
  if edit current.application is some(applied) {
    // An older build's timers have to name their entry while it's still the last.
    applied.entry_id = @own_entry_id()
  } else {
    settled = answer.settled_days(current.hair(@history), history.age_of(current.today(), told_on))
    current.known_days = max(current.known_days, settled)
  }

  if answer.event(told_on) is some(event) {
    entry = Entry { id: entry_id, event }
    check_haircuts(current.hair([entry]))
    @record(entry)
  }

  proof only_haircuts_move_the_horizon(current, old @history, @history)
  @consultation = current
}

proof fn only_haircuts_move_the_horizon(visit: Consultation, before: [Entry], after: [Entry]) {
  spec has_same_cuts = every entry: Entry {
    if entry.event is :haircut(_) { before.has(entry) == after.has(entry) }
  }

  spec was = visit.hair(before)
  spec now = visit.hair(after)
  claim if has_same_cuts {
    every age: Int { now.has_outgrown(age) == was.has_outgrown(age) }
  }

  prove if has_same_cuts {
    every cut in was.haircuts { now.haircuts.has(cut) }
  }

  prove if has_same_cuts {
    every cut in now.haircuts { was.haircuts.has(cut) }
  }
}

pub fn Client.has_full_history(self) -> Bool { @history.size >= max_entries }

fn Client.record(edit self, take entry: Entry) {
  if @has_full_history() { fail refusals.history_full() }

  @history.push(entry)
}

// A mistaken entry may have made the questions skip some time, so they begin again.
pub fn Client.remove_entry(edit self, entry_id: Str) {
  claim if succeeds and @consultation is some(current) { current.known_days == 0 }
  claim every entry in old @history { entry.id == entry_id or @history.has(entry) }
  claim if (old self).is_possible() { @is_possible() }
  claim if succeeds {
    every used: Product?, now: Moment { changes.is_sound(old self, self, used, now) }
  }

  _ = @history.remove(error.found(@history.find_where(entry => entry.id == entry_id)))
  if edit @consultation is some(current) { current.known_days = 0 }
}

pub fn Client.remove_earlier_trial(edit self, trial_id: Str) {
  claim succeeds == any trial in old @earlier_trials { trial.id == trial_id }

  // It removes that trial, and leaves the others, the answers and the timers as they are.
  claim if succeeds {
    any i, trial in old @earlier_trials {
      trial.id == trial_id
        and @earlier_trials == (old @earlier_trials)[..i] + (old @earlier_trials)[i + 1..]
    }
  }

  claim self == Client { ..old self, earlier_trials: @earlier_trials }
  claim if (old self).is_possible() { @is_possible() }
  claim if succeeds {
    every used: Product?, now: Moment { changes.is_sound(old self, self, used, now) }
  }

  _ = @earlier_trials.remove(error.found(@earlier_trials.find_where(trial => trial.id == trial_id)))
}

spec fn Client.is_open_for(self, span: Span, now: Moment) -> Bool {
  @is_open(now)
    and @consultation is some(current)
    and span.from_mm < span.to_mm <= current.length_mm
}

pub fn Client.pass_trial(edit self, take trial: Trial, now: Moment) {
  claim if succeeds {
    old @consultation is some(was)
      and @consultation is some(current)
      and current.reports == was.reports + [:passed(old trial)]
      and current == Consultation { ..was, reports: current.reports }
  }

  claim if (old self).is_open_for((old trial).span, now)
      and old @consultation is some(was)
      and was.passes().size < max_trials {
    succeeds
  }

  claim if succeeds and (old self).is_possible() { @is_possible() }
  claim if succeeds {
    every used: Product? { changes.is_sound(old self, self, used, now) }
  }

  var current = @open(now)
  current.check_span(trial.span)
  if current.passes().size >= max_trials { fail refusals.too_many_trials() }

  current.reports.push(:passed(trial))
  @consultation = current
}

// A failure can still be reported while the product is on the hair.
spec fn Client.takes_failure(self, span: Span, now: Moment) -> Bool {
  (@is_open(now) or @has_running_timers(now))
    and @consultation is some(current)
    and span.from_mm < span.to_mm <= current.length_mm
}

// Nothing undoes this in the same consultation, and in later ones it calls for a new trial.
pub fn Client.fail_trial(edit self, span: Span, now: Moment) {
  claim if succeeds {
    old @consultation is some(was)
      and @consultation is some(current)
      and current.reports
        == if was.reports.has(:failed(span)) { was.reports } else { was.reports + [:failed(span)] }
      and current == Consultation { ..was, reports: current.reports }
  }

  claim if succeeds { (old self).takes_failure(span, now) }
  claim if (old self).takes_failure(span, now)
      and old @consultation is some(was)
      and was.failures().size < max_failures {
    succeeds
  }

  // Even if the quota refuses the report, all of that hair is on record as having failed.
  claim if (old self).takes_failure(span, now) {
    @consultation is some(current) and every mm in span.from_mm..span.to_mm {
      any failed in current.failures() { failed.includes(mm) }
    }
  }

  claim if succeeds and (old self).is_possible() { @is_possible() }
  claim if succeeds {
    every used: Product? { changes.is_sound(old self, self, used, now) }
  }

  var current = @ongoing(now)
  current.check_span(span)
  failures = current.failures()
  if failures.has(span) { return }
  if failures.size >= max_failures and span.is_within(failures) {
    fail refusals.too_many_failures()
  }

  current.reports.push(:failed(span))
  @consultation = current
}

pub fn Client.set_pace(edit self, pace: Pace, now: Moment) {
  claim if succeeds {
    old @consultation is some(was) and @consultation == Consultation { ..was, pace }
  }

  claim succeeds == (old self).is_open(now)
  claim if succeeds and (old self).is_possible() { @is_possible() }
  claim if succeeds {
    every used: Product? { changes.is_sound(old self, self, used, now) }
  }

  @consultation = Consultation { ..@open(now), pace }
}

pub fn Client.set_target(edit self, target: Span, now: Moment) {
  // The answers, the trials and the history all stay.
  claim if succeeds {
    old @consultation is some(was)
      and self == Client { ..old self, consultation: @consultation }
      and @consultation is some(current)
      and current.chosen_target == target
      and was == Consultation { ..current, chosen_target: was.chosen_target }
  }

  claim succeeds == (old self).is_open_for(target, now)
  claim if succeeds and (old self).is_possible() { @is_possible() }
  claim if succeeds {
    every used: Product? { changes.is_sound(old self, self, used, now) }
  }

  @current().check_span(target)  // A bad one gets 400, even if it's too late for a good one.
  var current = @open(now)
  current.aim_at(target)
  @consultation = current
}

pub spec fn Client.can_start(self, used: Product, now: Moment) -> Bool {
  opaque
  @is_open(now)
    and @history.size < max_entries
    and @consultation is some(current)
    and plan.decide(current.facts(@history, @earlier_trials, used)).advice is :apply(_)
}

// Whether the order is safe for all that's on record.
pub spec fn Client.may_follow(self, order: Order, used: Product) -> Bool {
  opaque
  @consultation is some(visit)
    and safety.is_safe(order, visit.facts(@history, @earlier_trials, used))
}

// Whether the timers have the last minute at which their rinse would be within every limit on
// record.
pub spec fn Client.sets_deadline(self, applied: Application, used: Product) -> Bool {
  opaque
  visit = @consultation else return false
  applied.latest_end
    == deadline.latest_end(applied.order, visit.facts(@history, @earlier_trials, used))
}

// A target that reaches the tips takes in all the hair there is, even if the length was measured
// short.
fn Consultation.treated_span(self) -> Span {
  target = @target()
  if target.to_mm == @length_mm { Span { ..target, to_mm: max_length_mm } } else { target }
}

// Starts the timers, and adds the product to the history.
pub fn Client.start(edit self, used: Product, entry_id: Str, now: Moment) {
  // The order that's saved is safe for what was on record, and starts now.
  claim if succeeds {
    old @consultation is some(was)
      and was.application is none
      and @consultation?.application is some(applied)
      and @consultation == Consultation { ..was, application: applied }
      and applied.started == now
      and (old self).may_follow(applied.order, used)
      and (old self).sets_deadline(applied, used)
  }

  // The next visit will know of the product, and where it went.
  claim if succeeds {
    old @consultation is some(was)
      and @history.last() is some(added)
      and @history == old @history + [added]
      and changes.is_use_of(added.event, used, was, now)
  }

  claim if succeeds and (old self).is_possible() { @is_possible() }
  claim if succeeds { changes.is_sound(old self, self, used, now) }

  claim succeeds == (old self).can_start(used, now)

  var current = @open(now)
  facts = current.facts(@history, @earlier_trials, used)
  decided = plan.decide(facts)
  :apply(found) = decided.advice else fail refusals.not_ready()

  period = Period { earliest: time.date(now), latest: time.date(now) }
  applied = Treated { kind: used.kind, period, applied: current.treated_span() }
  @record(Entry { id: entry_id, event: :treatment(applied) })

  order = timers.order(decided.parts, found, current.pace)
  proof safety.order_is_safe(order, facts, decided.parts, found)
  current.application = Application {
    started: now,
    order,
    latest_end: deadline.latest_end(order, facts),
    entry_id,
  }

  @consultation = current
}

// The product's own entry in the history. An older build didn't save which that is, but it's the
// last, unless any was removed, which begins the questions again.
fn Client.own_entry_id(self) -> Text? {
  visit = try @consultation
  applied = try visit.application
  applied.entry_id else if visit.known_days > 0 { @history.last()?.id } else { none }
}

// What's on record now about the hair that the product went on, so without the product's own entry.
// It's none if the product was deleted, or if an older build started the timers and an entry has
// been removed, since its limit may have gone with it.
pub fn Client.facts_under_timers(self, used: Product?) -> Facts? {
  // Other claims rest on this, so it says that no other entry is left out.
  claim if @consultation is some(visit) and visit.application is some(applied) {
    match (used, applied.entry_id, @history.last()) {
      (some(product), some(id), _) if applied.latest_end is not none or visit.known_days > 0 =>
        result == visit.facts(@history.filter(entry => entry.id != id), @earlier_trials, product)
      (some(product), none, some(last)) if visit.known_days > 0 => result
        == visit.facts(@history.filter(entry => entry.id != last.id), @earlier_trials, product)
      else => result is none
    }
  }

  visit = try @consultation
  applied = try visit.application
  if applied.latest_end is none and visit.known_days == 0 { return none }

  own_id = try @own_entry_id()
  visit.facts(@history.filter(entry => entry.id != own_id), @earlier_trials, try used)
}

// Whether what's on record now can be checked, has no failed strand, and has no restriction or
// limit that a rinse ending at this minute would break. That has to keep to the limits from the
// start too.
pub spec fn Client.may_rinse_until(self, end_minute: Int, used: Product?) -> Bool {
  opaque
  visit = @consultation else return false
  applied = visit.application else return false
  facts = @facts_under_timers(used) else return false
  (every report in visit.reports { report is not :failed(_) })
    and facts.instructions.allow(facts.hair, facts.target)
    and deadline.is_in_time(applied.order, facts, end_minute)
    and if applied.latest_end is some(latest) { end_minute <= latest }
}

// Puts the rinse off, if the limits at the start and all that's on record now allow it. `used` is
// the consultation's product, or none if that has been deleted.
pub fn Client.extend(edit self, minutes: ExtraMinutes, used: Product?, now: Moment) {
  // The rinse moves by just those minutes, and nothing else on record changes.
  claim if succeeds {
    old @consultation is some(was)
      and was.application is some(running)
      and @consultation?.application is some(applied)
      and self == Client { ..old self, consultation: @consultation }
      and @consultation == Consultation { ..was, application: applied }
      and changes.puts_off_rinse(running, applied)
      and applied.rinse().start_minute == running.rinse().start_minute + minutes
  }

  claim if fails { self == old self }
  claim succeeds
    == ((old self).has_running_timers(now)
      and old @consultation?.application is some(running)
      and running.rinse().end_minute + minutes <= Int.max_value()
      and (old self).may_rinse_until(running.rinse().end_minute + minutes, used))

  claim if succeeds and (old self).is_possible() { @is_possible() }
  claim if succeeds { changes.is_sound(old self, self, used, now) }

  var current = @current()
  var applied = current.application else fail refusals.not_started()

  if not applied.is_running(now) { fail refusals.timers_done() }

  facts = @facts_under_timers(used)
  if warnings.of(applied, current, facts).first() is some(first) { fail refusal(first.reason) }

  on_record = deadline.latest_end(applied.order, facts else panic("that has a warning"))
  spare = min(on_record, applied.latest_end else on_record) - applied.rinse().end_minute
  if minutes > spare { fail refusals.over_limit(spare) }

  applied.put_off_rinse(minutes)
  current.application = applied
  @consultation = current
}

fn refusal(reason: warnings.Reason) -> error.Error {
  match reason {
    :trial_failed => refusals.trial_failed()
    :restricted => refusals.restricted()
    :limits_unknown => refusals.limits_unknown()
    :over_limit => refusals.over_limit(0)
  }
}

// Drops the consultation, even if its timers are running. The history stays. `id` is for the
// earlier trials that it leaves.
pub fn Client.abandon(edit self, id: Str) {
  claim succeeds == (old @consultation is not none)
  claim if succeeds { @consultation is none }
  claim if succeeds {
    every used: Product?, now: Moment { changes.is_sound(old self, self, used, now) }
  }

  _ = @current()
  @keep_trials(id)
  @consultation = none
}

fn Consultation.check_span(self, span: Span) {
  if span.is_empty() or span.to_mm > @length_mm { fail refusals.bad_span(@length_mm) }
}

fn check_haircuts(today: Hair) {
  claim succeeds == every cut in today.haircuts { today.can_follow(cut) }

  cut = today.haircuts.first_where(cut => not today.can_follow(cut)) else return
  fail refusals.impossible_haircut(cut, today.length_mm)
}
