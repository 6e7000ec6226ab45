// What a stylist is shown of a consultation.
import json { Json }
import ./client { Client }
import ./hair { Growth, Kind, Span }
import ./instructions { Conflict, Doubt }
import ./interview { Question }
import ./plan { Plan, Reason, TrialRequest }
import ./product { Product }
import ./schedule { Pace }
import ./sections { Section }
import ./timers { Order, Timers }

// Each treatment is in one of the two lists.
data SectionView { span: Span, present: List<Kind>, might_be_present: List<Kind> }

type ReasonCode = restricted | trial_failed | over_limit | no_order | expired | product_deleted

data ReasonView {
  reason: ReasonCode,
  text: Text,
  span: Span? = none,
  treatment: Kind? = none,
  days_left: Int? = none,
}

data Postponement { reasons: List<ReasonView> }

data TrialView { span: Span, why: Doubt, limit_minutes: Int }
data Trials { trials: List<TrialView> }

// What the stylist should do now.
type Next =
  | ask(Question)
  | postpone(Postponement)
  | test(Trials)
  | apply(Order)
  | follow_timers(Timers)
  | done(Timers)

Next is Json { tag = :member("type") }

pub data ConsultationView {
  began: Moment,
  product_id: Text,
  length_mm: Int,
  growth: Growth,
  pace: Pace,
  sections: List<SectionView>,
  next: Next,
}

pub ConsultationView is Json

// `used` is the consultation's product, or none if that has been deleted.
pub fn of_consultation(record: Client, used: Product?, now: Moment) -> ConsultationView {
  current = record.current()
  (mapped, next) = progress(record, used, now)
  ConsultationView {
    began: current.began,
    product_id: current.product_id,
    length_mm: current.length_mm,
    growth: current.growth,
    pace: current.pace,
    sections: mapped.map(of_section),
    next,
  }
}

fn progress(record: Client, used: Product?, now: Moment) -> (List<Section>, Next) {
  current = record.current()
  if current.application is some(applied) {
    shown = applied.timers(now)
    return ([], if applied.is_running(now) { :follow_timers(shown) } else { :done(shown) })
  }

  if current.has_expired(now) {
    return (
      [],
      postponed(:expired, "The consultation is a day old. Measure the hair and begin another."),
    )
  }

  chosen = used
    else return (
      [],
      postponed(:product_deleted, "The product was deleted. Begin another consultation."),
    )
  decided = plan.decide(current.facts(record.history, chosen))
  (decided.sections, of_plan(decided, current.pace))
}

fn postponed(reason: ReasonCode, text: Str) -> Next {
  :postpone(Postponement { reasons: [ReasonView { reason, text }] })
}

fn of_plan(decided: Plan, pace: Pace) -> Next {
  match decided.advice {
    :ask(question) => :ask(question)
    :postpone(reasons) => :postpone(Postponement { reasons: reasons.map(of_reason) })
    :test(requests) => :test(Trials { trials: requests.map(of_request) })
    :apply(found) => :apply(timers.order(decided.sections, found, pace))
  }
}

fn of_section(section: Section) -> SectionView {
  contents = section.contents
  SectionView {
    span: section.span,
    present: contents.certain,
    might_be_present: contents.possible.filter(kind => not contents.certain.has(kind)),
  }
}

fn of_request(request: TrialRequest) -> TrialView {
  TrialView { span: request.span, why: request.doubt, limit_minutes: request.limit_minutes }
}

fn of_reason(reason: Reason) -> ReasonView {
  match reason {
    :restricted(conflict) => of_conflict(conflict)
    :trial_failed(span) => ReasonView {
      reason: :trial_failed,
      text: "The trial strand failed {place(span)}.",
      span,
    }
    :over_limit(span, window) => ReasonView {
      reason: :over_limit,
      text: "The hair {place(span)} needs {window.minutes} minutes. With applying and rinsing, that's over its limit of {window.limit_minutes}.",
      span,
    }
    :no_order => ReasonView {
      reason: :no_order,
      text: "At this pace, no order gives every section its time and keeps it within its limit.",
    }
  }
}

fn of_conflict(conflict: Conflict) -> ReasonView {
  found = "The hair {place(conflict.span)} may have {in_words(conflict.treatment)} on it"
  restricted = in_words(conflict.restriction)
  text = match conflict.days_left {
    some(days) =>
      "{found}. The product can't go over {restricted} for another {days.with_noun("day", "days")}."
    none => "{found}. The product must never go over {restricted}, so that has to be cut away."
  }

  ReasonView {
    reason: :restricted,
    text,
    span: conflict.span,
    treatment: conflict.treatment,
    days_left: conflict.days_left,
  }
}

fn place(span: Span) -> Text { "from {span.from_mm} to {span.to_mm} mm" }

fn in_words(kind: Kind) -> Text {
  if kind is :unknown { "an unknown treatment" } else { kind.name.replace("_", " ") }
}
