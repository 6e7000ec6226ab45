// The minute by which an order's rinse has to end, if no hair is to go past a limit.
import ./earlier { Finding }
import ./hair { max_length_mm, Span, Treatment }
import ./instructions { Minutes }
import ./plan { Facts, Trial }
import ./sections { Contents }
import ./timers { Order }

// Whether a rinse that ends at this minute leaves every part within every limit.
pub spec fn is_in_time(order: Order, facts: Facts, end_minute: Int) -> Bool {
  every pass in order.passes() {
    every span in pass.sections { facts.permit(span, end_minute - pass.start_minute) }
  }
}

// The order's parts needn't be those of these facts, since the history may have changed since.
pub fn latest_end(order: Order, facts: Facts) -> Int {
  claim every minute: Int {
    (minute <= result) == (minute <= Int.max_value() and is_in_time(order, facts, minute))
  }

  limits = limits_along(facts)
  var latest = Int.max_value()
  for i in 0..order.steps.size - 1 {
    pass = order.steps[i]
    for span in pass.sections {
      lowest = limits[span.from_mm..span.to_mm].min() else facts.instructions.limit_minutes
      prove every minutes: Int { facts.permit(span, minutes) == (minutes <= lowest) }
      latest = min(latest, pass.start_minute + lowest)
    }
  }

  latest
}

spec fn timings_allow(facts: Facts, treatments: [Treatment], mm: Int, minutes: Int) -> Bool {
  minutes <= facts.instructions.limit_minutes and every it in treatments {
    every timing in facts.instructions.timings {
      if facts.hair.possible_span(it).includes(mm)
          and (timing.over == it.kind or it.kind is :unknown) {
        minutes <= timing.limit_minutes
      }
    }
  }
}

spec fn trials_allow(trials: [Trial], mm: Int, minutes: Int) -> Bool {
  every it in trials {
    if it.span.includes(mm) and it.limit_minutes is some(limit) { minutes <= limit }
  }
}

spec fn findings_allow(findings: [Finding], mm: Int, minutes: Int) -> Bool {
  every it in findings {
    if it.span.includes(mm) and it.outcome is :limited(limit) { minutes <= limit }
  }
}

// The lowest limit for each millimeter.
fn limits_along(facts: Facts) -> List<Minutes> {
  claim result.size == max_length_mm
  claim every mm in 0..max_length_mm {
    every minutes: Int {
      (minutes <= result[mm])
        == (timings_allow(facts, facts.hair.treatments, mm, minutes)
          and trials_allow(facts.trials, mm, minutes)
          and findings_allow(facts.findings, mm, minutes))
    }
  }

  var limits = List.filled(max_length_mm, facts.instructions.limit_minutes)
  for i, treatment in facts.hair.treatments {
    invariant every mm in 0..max_length_mm {
      every minutes: Int {
        (minutes <= limits[mm]) == timings_allow(facts, facts.hair.treatments[..i], mm, minutes)
      }
    }

    limit = facts.instructions.limit_for(Contents { possible: [treatment.kind], certain: [] })
    lower(edit limits, facts.hair.possible_span(treatment), limit)
  }

  spec timed = limits
  for i, trial in facts.trials {
    invariant every mm in 0..max_length_mm {
      every minutes: Int {
        (minutes <= limits[mm])
          == (minutes <= timed[mm] and trials_allow(facts.trials[..i], mm, minutes))
      }
    }

    if trial.limit_minutes is some(limit) { lower(edit limits, trial.span, limit) }
  }

  spec tried = limits
  for i, finding in facts.findings {
    invariant every mm in 0..max_length_mm {
      every minutes: Int {
        (minutes <= limits[mm])
          == (minutes <= tried[mm] and findings_allow(facts.findings[..i], mm, minutes))
      }
    }

    if finding.outcome is :limited(limit) { lower(edit limits, finding.span, limit) }
  }

  limits
}

fn lower(edit limits: [Minutes], span: Span, limit: Minutes) {
  require limits.size == max_length_mm
  claim every mm in 0..limits.size {
    limits[mm] == if span.includes(mm) { min((old limits)[mm], limit) } else { (old limits)[mm] }
  }

  for mm in span.from_mm..span.to_mm { limits[mm] = min(limits[mm], limit) }
}
