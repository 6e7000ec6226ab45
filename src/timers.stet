// A schedule as the steps that the stylist follows.
import json { Json }
import ./hair { Span }
import ./schedule { Elapsed, Pace, Schedule }
import ./sections { Section }

pub type Action = apply | rinse

// Its minutes count from the start of the first step.
pub data Step { action: Action, sections: List<Span>, start_minute: Elapsed, end_minute: Int }

pub data Order is Json { steps: List<Step> }

pub fn order(mapped: [Section], found: Schedule, pace: Pace) -> Order {
  require found.starts.size == mapped.size

  var starts = found.starts.sorted()
  starts.dedup()
  var steps = starts.map(start => Step {
    action: :apply,
    sections: spans_starting_at(start, mapped, found),
    start_minute: start,
    end_minute: start + pace.apply_minutes,
  })

  steps.push(Step {
    action: :rinse,
    sections: mapped.map(section => section.span),
    start_minute: found.rinse_starts,
    end_minute: found.rinse_ends,
  })

  Order { steps }
}

fn spans_starting_at(start: Elapsed, mapped: [Section], found: Schedule) -> List<Span> {
  require found.starts.size == mapped.size

  var spans = List<Span>()
  for i, section in mapped {
    if found.starts[i] == start { spans.push(section.span) }
  }

  spans
}
