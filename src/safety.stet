// What makes an order safe to follow. This is all claims, which are about the steps that the
// stylist is given, and not about the schedule that they were made from.
import time
import ./changes
import ./client { Client, Consultation }
import ./deadline
import ./earlier { EarlierTrial, Finding }
import ./hair { Span, Treatment }
import ./history
import ./plan { Facts }
import ./product { Product }
import ./schedule { Schedule }
import ./sections { Section }
import ./timers { Application, Order, Step }
import ./warnings { Warning }

spec fn covers(step: Step, mm: Int) -> Bool {
  any span in step.sections { span.includes(mm) }
}

// Whether every millimeter of the target is in just one pass, and is rinsed.
spec fn covers_once(order: Order, rinse: Step, target: Span) -> Bool {
  every mm in target.from_mm..target.to_mm {
    covers(rinse, mm)
      and (any pass in order.passes() { covers(pass, mm) })
      and every j in 0..order.steps.size - 1 {
        every i in 0..j {
          not (covers(order.steps[i], mm) and covers(order.steps[j], mm))
        }
      }
  }
}

// Whether no step touches any hair outside the target.
spec fn stays_within(order: Order, target: Span) -> Bool {
  every step in order.steps {
    every span in step.sections {
      target.from_mm <= span.from_mm and span.to_mm <= target.to_mm
    }
  }
}

// Whether each step has the time that the stylist needs for it, and ends before the next starts.
spec fn keeps_pace(order: Order, rinse: Step, facts: Facts) -> Bool {
  rinse.action is :rinse
    and rinse.end_minute == rinse.start_minute + facts.pace.rinse_minutes
    and (every pass in order.passes() {
      pass.action is :apply and pass.end_minute == pass.start_minute + facts.pace.apply_minutes
    })
    and every i in 1..order.steps.size {
      order.steps[i - 1].end_minute <= order.steps[i].start_minute
    }
}

// Whether every part has had any trial that it needs, gets its minutes and stays within its
// limits.
spec fn times_each_part(order: Order, rinse: Step, facts: Facts) -> Bool {
  every pass in order.passes() {
    every span in pass.sections {
      not facts.await_trial(span)
        and facts.are_satisfied_by(span, rinse.start_minute - pass.end_minute)
        and facts.permit(span, rinse.end_minute - pass.start_minute)
    }
  }
}

// Rules 2 to 5 of NOTES.md, and what rule 6 says of an order.
pub spec fn is_safe(order: Order, facts: Facts) -> Bool {
  opaque
  facts.hair.has_outgrown(facts.known_days)
    and not facts.rule_out_product()
    and order.steps.last() is some(rinse)
    and covers_once(order, rinse, facts.target)
    and stays_within(order, facts.target)
    and keeps_pace(order, rinse, facts)
    and times_each_part(order, rinse, facts)
}

// An order is safe if it follows a schedule that has what `plan.decide` claims.
pub proof fn order_is_safe(order: Order, facts: Facts, parts: [Section], found: Schedule) {
  require order.follows(parts, found, facts.pace)
  require facts.hair.has_outgrown(facts.known_days) and not facts.rule_out_product()
  require sections.tiles(parts, facts.target.from_mm, facts.target.to_mm)
  require facts.are_timed_by(parts, found)
  require every part in parts { not facts.await_trial(part.span) }

  claim is_safe(order, facts)

  sections.no_section_sticks_out(parts, facts.target.from_mm, facts.target.to_mm)
  prove stays_within(order, facts.target)

  rinse = order.steps[order.steps.size - 1]
  prove every mm in facts.target.from_mm..facts.target.to_mm {
    covers(rinse, mm)
      and (any pass in order.passes() { covers(pass, mm) })
      and every j in 0..order.steps.size - 1 {
        every i in 0..j {
          not (covers(order.steps[i], mm) and covers(order.steps[j], mm))
        }
      }
  } by {
    sections.each_millimeter_is_in_one_section(parts, facts.target.from_mm, facts.target.to_mm, mm)
  }
}

// However often its rinse is put off, an order is still safe for what was on record at its start.
// So the claims below hold of it too.
pub proof fn later_rinse_is_safe(was: Application, application: Application, facts: Facts) {
  require is_safe(was.order, facts) and changes.puts_off_rinse(was, application)
  require was.latest_end is some(latest) and deadline.is_in_time(was.order, facts, latest)
  claim is_safe(application.order, facts)
  claim application.latest_end is some(latest)
    and deadline.is_in_time(application.order, facts, latest)
}

// Whether `clearance_mm` of hair lies between every step and the thirtieth of a millimeter at
// `point`.
spec fn keeps_clear(order: Order, point: Int, clearance_mm: Int) -> Bool {
  every step in order.steps {
    every span in step.sections {
      point - 30 * span.to_mm >= 30 * clearance_mm
        or 30 * span.from_mm - (point + 1) >= 30 * clearance_mm
    }
  }
}

// The harm that must never happen, said without the map. Take any treated point, in thirtieths of a
// millimeter, and any way in which the hair can have grown that leaves it on the head.
pub proof fn no_treated_hair_is_harmed(
  order: Order,
  facts: Facts,
  treatment: Treatment,
  point: Int,
  age: Int,
  moved: Int,
) {
  require is_safe(order, facts) and facts.hair.treatments.has(treatment)
  require 30 * treatment.applied.from_mm <= point < 30 * treatment.applied.to_mm
  require treatment.ages.least <= age <= treatment.ages.most
  require facts.hair.can_have_grown(age, moved) and point + moved < 30 * facts.hair.length_mm

  // Any restriction on it has run its wait, or has a clearance that every step keeps.
  claim every it in facts.instructions.restrictions {
    if it.over == treatment.kind or treatment.kind is :unknown {
      (it.wait_days is some(days) and age >= days)
        or (it.clearance_mm is some(clearance) and keeps_clear(order, point + moved, clearance))
    }
  }

  // It's rinsed within every limit for that treatment.
  claim every pass in order.passes() {
    every it in facts.instructions.timings {
      if covers(pass, (point + moved) / 30)
          and (it.over == treatment.kind or treatment.kind is :unknown) {
        order.steps[order.steps.size - 1].end_minute - pass.start_minute <= it.limit_minutes
      }
    }
  }

  prove sections.might_have(facts.hair, treatment.kind, (point + moved) / 30)
}

// The same for any point of an earlier trial of this product, said from the client's record.
pub proof fn no_earlier_trial_is_overlooked(
  order: Order,
  client: Client,
  visit: Consultation,
  used: Product,
  trial: EarlierTrial,
  point: Int,
  moved: Int,
) {
  require is_safe(order, visit.facts(client.history, client.earlier_trials, used))
  require client.earlier_trials.has(trial) and trial.product_id == visit.product_id
  require 30 * trial.span.from_mm <= point < 30 * trial.span.to_mm
  require visit.hair(client.history)
    .can_have_grown(history.days_since(trial.date, time.date(visit.began)), moved)
  require point + moved < 30 * visit.length_mm

  // If the product goes there, it has passed a trial there as it now stands, in this consultation.
  claim every pass in order.passes() {
    if covers(pass, (point + moved) / 30) {
      any report in visit.reports {
        report is :passed(it)
          and it.revision == used.revision
          and it.span.includes((point + moved) / 30)
      }
    }
  }

  // It's rinsed within the earlier limit.
  claim every pass in order.passes() {
    if covers(pass, (point + moved) / 30) and trial.outcome is :limited(limit) {
      order.steps[order.steps.size - 1].end_minute - pass.start_minute <= limit
    }
  }

  facts = visit.facts(client.history, client.earlier_trials, used)
  mm = (point + moved) / 30
  finding = Finding {
    span: trial.span_on(facts.hair, time.date(visit.began)),
    outcome: trial.outcome,
  }

  prove facts.findings.has(finding)
  prove finding.span.includes(mm) and 0 <= mm < facts.hair.length_mm
  prove every span: Span {
    if span.includes(mm) { finding.span.overlaps(span) }
  }

  prove every pass in order.passes() {
    if covers(pass, mm) {
      any it in facts.trials { it.revision == used.revision and it.span.includes(mm) }
    }
  }
}

// Take any millimeter of the target. However the sections were cut, it escapes no trial and no
// limit.
pub proof fn no_targeted_hair_is_overlooked(order: Order, facts: Facts, mm: Int) {
  require is_safe(order, facts) and facts.target.includes(mm)

  // If it's in doubt, the product as it now stands has passed a trial on that very millimeter.
  claim if facts.are_doubtful_at(mm) {
    any it in facts.trials { it.revision == facts.revision and it.span.includes(mm) }
  }

  // It's rinsed within the product's limit, and that of any trial there.
  claim every pass in order.passes() {
    if covers(pass, mm) {
      minutes = order.steps[order.steps.size - 1].end_minute - pass.start_minute
      minutes <= facts.instructions.limit_minutes and every it in facts.trials {
        if it.span.includes(mm) and it.limit_minutes is some(limit) { minutes <= limit }
      }
    }
  }
}

// A wait is real time, whatever the hours of the treatment and of the consultation. Only a
// clearance lets the product go on sooner.
pub proof fn no_wait_is_cut_short(
  order: Order,
  facts: Facts,
  treatment: Treatment,
  treated_at: Moment,
  began: Moment,
) {
  require is_safe(order, facts) and facts.hair.treatments.has(treatment)
  require not facts.hair.possible_span(treatment).is_empty()
  require history.days_since(time.date(treated_at), time.date(began)) >= treatment.ages.least

  spec span = facts.hair.possible_span(treatment)
  claim every it in facts.instructions.restrictions {
    if it.over == treatment.kind or treatment.kind is :unknown {
      (it.wait_days is some(days) and began - treated_at >= 24h * days)
        or (it.clearance_mm is some(clearance)
          and every point in 30 * span.from_mm..30 * span.to_mm {
            keeps_clear(order, point, clearance)
          })
    }
  }
}

// The harm that running timers must never hide. Take any treated point that's on record now, and
// any way in which the hair can have grown that leaves it on the head.
pub proof fn no_late_harm_is_silent(
  given: [Warning],
  application: Application,
  visit: Consultation,
  facts: Facts,
  treatment: Treatment,
  point: Int,
  age: Int,
  moved: Int,
) {
  require warnings.are_due(given, application, visit, facts)
    and facts.hair.treatments.has(treatment)
  require 30 * treatment.applied.from_mm <= point < 30 * treatment.applied.to_mm
  require treatment.ages.least <= age <= treatment.ages.most
  require facts.hair.can_have_grown(age, moved) and point + moved < 30 * facts.hair.length_mm

  // Any restriction on it has run its wait, has a clearance that the order keeps, or is warned of.
  claim every it in facts.instructions.restrictions {
    if stays_within(application.order, facts.target)
        and (it.over == treatment.kind or treatment.kind is :unknown) {
      (it.wait_days is some(days) and age >= days)
        or (it.clearance_mm is some(mm) and keeps_clear(application.order, point + moved, mm))
        or any warning in given { warning.reason is :restricted }
    }
  }

  // It's rinsed within every limit for that treatment, or is warned of with a time that would be.
  spec latest = deadline.latest_end(application.order, facts)
  claim every pass in application.order.passes() {
    every it in facts.instructions.timings {
      if covers(pass, (point + moved) / 30)
          and (it.over == treatment.kind or treatment.kind is :unknown) {
        limit_ends = pass.start_minute + it.limit_minutes
        latest <= limit_ends
          and (application.order.steps[application.order.steps.size - 1].end_minute <= limit_ends
            or any warning in given { warning.reason is :over_limit })
      }
    }
  }

  prove sections.might_have(facts.hair, treatment.kind, (point + moved) / 30)
  prove deadline.is_in_time(application.order, facts, latest)
}

// No route can put off a rinse that has a warning, since `State.rules` asks for `may_rinse_until`.
pub proof fn a_warning_holds_the_rinse(
  given: [Warning],
  client: Client,
  used: Product?,
  later: Int,
) {
  require client.consultation is some(visit)
    and visit.application is some(application)
    and warnings.are_due(given, application, visit, client.facts_under_timers(used))
    and application.order.steps.last() is some(rinse)
    and later > rinse.end_minute
  claim if not given.is_empty() { not client.may_rinse_until(later, used) }
}
