// What a stylist is shown of a consultation.
import json { Json }
import ./client { Client, Consultation }
import ./hair { Growth, Kind, Span }
import ./instructions { Conflict, Doubt }
import ./interview { Question }
import ./plan { Facts, Reason, TrialRequest }
import ./product { Product }
import ./safety
import ./schedule { Pace }
import ./sections { Section }
import ./timers { Order, Timer, Timers }
import ./warnings { Warning }

// Each treatment is in one of the two lists.
data SectionView { span: Span, present: List<Kind>, might_be_present: List<Kind> }

type ReasonCode =
  | restricted
  | trial_failed
  | over_limit
  | no_order
  | expired
  | product_deleted
  | history_full

data ReasonView {
  reason: ReasonCode,
  text: Text,
  span: Span? = none,
  treatment: Kind? = none,
  days_left: Int? = none,
}

data Postponement { reasons: List<ReasonView> }

data TrialView { span: Span, why: Doubt, limit_minutes: Int }
data Trials { trials: List<TrialView> }

data Running { timers: List<Timer>, warnings: List<Warning> }

// What the stylist should do now.
type Next =
  | ask(Question)
  | postpone(Postponement)
  | test(Trials)
  | apply(Order)
  | follow_timers(Running)
  | done(Timers)

Next is Json { tag = :member("type") }

pub data ConsultationView {
  began: Moment,
  product_id: Text,
  length_mm: Int,
  growth: Growth,
  pace: Pace,
  target: Span,
  sections: List<SectionView>,
  allowed: List<Span>,
  next: Next,
}

pub ConsultationView is Json

// It's opaque because every route's proof of `State.rules` would otherwise have to search through
// it.
spec fn ConsultationView.is_of(self, client: Client, used: Product?, now: Moment) -> Bool {
  opaque
  current = client.consultation else return false
  @target == current.target()
    and (if @sections.is_empty() { @allowed.is_empty() })
    and match (current.application, used) {
      // Once the timers have started, they and their warnings are all that's shown.
      (some(application), _) => match @next {
        :follow_timers(shown) => Timers { timers: shown.timers }.are_of(application, now)
          and application.is_running(now)
          and warnings.are_due(
            shown.warnings,
            application,
            current,
            client.facts_under_timers(used),
          )
        :done(shown) => shown.are_of(application, now) and not application.is_running(now)
        else => false
      }
      (none, some(chosen)) if now - current.began < 24h => @shows_plan_for(client, current, chosen)
      (none, _) => @next is :postpone(_)
    }
}

// An order has to wait until the history has room for its product.
spec fn ConsultationView.shows_plan_for(
  self,
  client: Client,
  visit: Consultation,
  used: Product,
) -> Bool {
  opaque
  facts = visit.facts(client.history, client.earlier_trials, used)
  mapped = plan.decide(facts).sections
  must_wait = client.has_full_history() and plan.decide(facts).advice is :apply(_)
  (if must_wait { @next is :postpone(_) } else { @next.shows_advice_for(facts) })
    and @allowed == plan.decide(facts).allowed
    and @sections.size == mapped.size
    and every i, section in mapped { @sections[i].shows(section) }
}

// Whether it's the plan's advice, and any order in it is safe.
spec fn Next.shows_advice_for(self, facts: Facts) -> Bool {
  match plan.decide(facts).advice {
    :ask(question) => self == :ask(question)
    :postpone(reasons) => self is :postpone(shown) and shown.reasons.size == reasons.size
    :test(requests) => self is :test(shown)
      and shown.trials.map(it => (it.span, it.why, it.limit_minutes))
        == requests.map(it => (it.span, it.doubt, Int(it.limit_minutes)))
    :apply(_) => self is :apply(order) and safety.is_safe(order, facts)
  }
}

spec fn SectionView.shows(self, section: Section) -> Bool {
  opaque
  @span == section.span and @present == section.contents.certain and every kind: Kind {
    @might_be_present.has(kind) == (section.contents.possible.has(kind) and not @present.has(kind))
  }
}

// `used` is the consultation's product, or none if that has been deleted.
pub fn of_consultation(client: Client, used: Product?, now: Moment) -> ConsultationView {
  claim succeeds == (client.consultation is not none)
  claim if succeeds { result.is_of(client, used, now) }

  // An order is shown just when its timers can be started.
  claim if succeeds {
    (result.next is :apply(_)) == (used is some(chosen) and client.can_start(chosen, now))
  }

  current = client.current()
  reached = progress(client, used, now)
  ConsultationView {
    began: current.began,
    product_id: current.product_id,
    length_mm: current.length_mm,
    growth: current.growth,
    pace: current.pace,
    target: current.target(),
    sections: reached.sections.map(of_section),
    allowed: reached.allowed,
    next: reached.next,
  }
}

// There are no sections and no allowed spans unless the hair is mapped.
data Progress { sections: List<Section> = [], allowed: List<Span> = [], next: Next }

fn progress(client: Client, used: Product?, now: Moment) -> Progress {
  current = client.current()
  if current.application is some(application) {
    shown = application.timers(now)
    if not application.is_running(now) { return Progress { next: :done(shown) } }
    due = warnings.review(application, current, client.facts_under_timers(used)).warnings
    return Progress { next: :follow_timers(Running { timers: shown.timers, warnings: due }) }
  }

  if current.has_expired(now) {
    return Progress {
      next: postponed(
        :expired,
        "The consultation is a day old. Measure the hair and begin another.",
      ),
    }
  }

  chosen = used else return Progress {
    next: postponed(:product_deleted, "The product was deleted. Begin another consultation."),
  }

  var planned = of_plan(current.facts(client.history, client.earlier_trials, chosen))
  if planned.next is :apply(_) and client.has_full_history() {
    planned.next =
      postponed(:history_full, "The history has no room for this product. Remove an old entry.")
  }

  planned
}

fn postponed(reason: ReasonCode, text: Str) -> Next {
  :postpone(Postponement { reasons: [ReasonView { reason, text }] })
}

fn of_plan(facts: Facts) -> Progress {
  claim result.sections == plan.decide(facts).sections
    and result.allowed == plan.decide(facts).allowed
  claim result.next.shows_advice_for(facts)

  decided = plan.decide(facts)
  next: Next = match decided.advice {
    :ask(question) => :ask(question)
    :postpone(reasons) => :postpone(Postponement { reasons: reasons.map(of_reason) })
    :test(requests) => :test(Trials { trials: requests.map(of_request) })
    :apply(found) => {
      order = timers.order(decided.parts, found, facts.pace)
      proof safety.order_is_safe(order, facts, decided.parts, found)
      :apply(order)
    }
  }

  Progress { sections: decided.sections, allowed: decided.allowed, next }
}

fn of_section(section: Section) -> SectionView {
  claim result.shows(section)

  contents = section.contents
  SectionView {
    span: section.span,
    present: contents.certain,
    might_be_present: contents.possible.filter(kind => not contents.certain.has(kind)),
  }
}

fn of_request(request: TrialRequest) -> TrialView {
  TrialView { span: request.span, why: request.doubt, limit_minutes: request.limit_minutes }
}

fn of_reason(reason: Reason) -> ReasonView {
  match reason {
    :restricted(conflict) => of_conflict(conflict)
    :trial_failed(span) => ReasonView {
      reason: :trial_failed,
      text: "The trial strand failed {place(span)}.",
      span,
    }
    :over_limit(span, window) => ReasonView {
      reason: :over_limit,
      text: "The hair {place(span)} needs {window.minutes} minutes. With applying and rinsing, that's over its limit of {window.limit_minutes}.",
      span,
    }
    :no_order => ReasonView {
      reason: :no_order,
      text: "At this pace, no order gives every section its time and keeps it within its limit.",
    }
  }
}

fn of_conflict(conflict: Conflict) -> ReasonView {
  found = "The hair {place(conflict.span)} may have {in_words(conflict.treatment)} on it"
  restricted = in_words(conflict.restriction)
  wait = conflict.days_left.map(days => "for another {days.with_noun("day", "days")}")
  text = match (conflict.clearance_mm, wait) {
    (some(mm), some(how_long)) =>
      "{found}. The product needs a clearance of {mm} mm from {restricted} {how_long}."
    (some(mm), none) => "{found}. The product needs a clearance of {mm} mm from {restricted}."
    (none, some(how_long)) => "{found}. The product can't go over {restricted} {how_long}."
    (none, none) =>
      "{found}. The product must never go over {restricted}, so that has to be cut away."
  }

  ReasonView {
    reason: :restricted,
    text,
    span: conflict.span,
    treatment: conflict.treatment,
    days_left: conflict.days_left,
  }
}

fn place(span: Span) -> Text { "from {span.from_mm} to {span.to_mm} mm" }

fn in_words(kind: Kind) -> Text {
  if kind is :unknown { "an unknown treatment" } else { kind.name.replace("_", " ") }
}
