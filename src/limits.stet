// The lowest limit on some hair, from the instructions, this consultation's trials and earlier
// ones.
//
// There are two ways to find it, only for speed, and both are proved against `Facts.permit`.
// - `on_part` goes through every trial for each part. A plan does that anyway, to find a part's
//   trial.
// - `along_hair` goes through them once, but through every millimeter of each. Running timers use
//   it, since they're checked for every reply and may have 2,000 parts. A plan that used it would
//   take twice as long when there are thousands of long trials.
import ./earlier { Finding }
import ./hair { max_length_mm, Span, Treatment }
import ./instructions { Minutes }
import ./plan { Facts, Trial }
import ./sections { Section }

pub fn on_part(facts: Facts, part: Section) -> Minutes {
  claim if part.is_on(facts.hair) {
    every minutes: Int { facts.permit(part.span, minutes) == (minutes <= result) }
  }

  var lowest = facts.instructions.limit_over(part.contents.possible)
  for trial in facts.trials {
    if trial.span.overlaps(part.span) and trial.limit_minutes is some(limit) {
      lowest = min(lowest, limit)
    }
  }

  for finding in facts.findings {
    if finding.span.overlaps(part.span) and finding.outcome is :limited(limit) {
      lowest = min(lowest, limit)
    }
  }

  lowest
}

spec fn timings_allow(facts: Facts, treatments: [Treatment], mm: Int, minutes: Int) -> Bool {
  minutes <= facts.instructions.limit_minutes and every it in treatments {
    every timing in facts.instructions.timings {
      if facts.hair.possible_span(it).includes(mm)
          and (timing.over == it.kind or it.kind is :unknown) {
        minutes <= timing.limit_minutes
      }
    }
  }
}

spec fn trials_allow(trials: [Trial], mm: Int, minutes: Int) -> Bool {
  every it in trials {
    if it.span.includes(mm) and it.limit_minutes is some(limit) { minutes <= limit }
  }
}

spec fn findings_allow(findings: [Finding], mm: Int, minutes: Int) -> Bool {
  every it in findings {
    if it.span.includes(mm) and it.outcome is :limited(limit) { minutes <= limit }
  }
}

// The lowest limit for each millimeter.
pub fn along_hair(facts: Facts) -> List<Minutes> {
  claim result.size == max_length_mm
  claim every mm in 0..max_length_mm {
    every minutes: Int {
      (minutes <= result[mm])
        == (timings_allow(facts, facts.hair.treatments, mm, minutes)
          and trials_allow(facts.trials, mm, minutes)
          and findings_allow(facts.findings, mm, minutes))
    }
  }

  var lowest = List.filled(max_length_mm, facts.instructions.limit_minutes)
  for i, treatment in facts.hair.treatments {
    invariant every mm in 0..max_length_mm {
      every minutes: Int {
        (minutes <= lowest[mm]) == timings_allow(facts, facts.hair.treatments[..i], mm, minutes)
      }
    }

    limit = facts.instructions.limit_over([treatment.kind])
    lower(edit lowest, facts.hair.possible_span(treatment), limit)
  }

  spec timed = lowest
  for i, trial in facts.trials {
    invariant every mm in 0..max_length_mm {
      every minutes: Int {
        (minutes <= lowest[mm])
          == (minutes <= timed[mm] and trials_allow(facts.trials[..i], mm, minutes))
      }
    }

    if trial.limit_minutes is some(limit) { lower(edit lowest, trial.span, limit) }
  }

  spec tried = lowest
  for i, finding in facts.findings {
    invariant every mm in 0..max_length_mm {
      every minutes: Int {
        (minutes <= lowest[mm])
          == (minutes <= tried[mm] and findings_allow(facts.findings[..i], mm, minutes))
      }
    }

    if finding.outcome is :limited(limit) { lower(edit lowest, finding.span, limit) }
  }

  lowest
}

fn lower(edit lowest: [Minutes], span: Span, limit: Minutes) {
  require lowest.size == max_length_mm
  claim every mm in 0..lowest.size {
    lowest[mm] == if span.includes(mm) { min((old lowest)[mm], limit) } else { (old lowest)[mm] }
  }

  for mm in span.from_mm..span.to_mm { lowest[mm] = min(lowest[mm], limit) }
}
