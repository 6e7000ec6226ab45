// The minute by which an order's rinse has to end, if no hair is to go past a limit.
import ./hair { max_length_mm, Span }
import ./instructions { Minutes }
import ./plan { Facts }
import ./sections { Contents }
import ./timers { Order }

// The order's parts needn't be those of these facts, since the history may have changed since.
pub fn latest_end(order: Order, facts: Facts) -> Int {
  limits = limits_along(facts)
  var latest = Int.max_value()
  for i in 0..order.steps.size - 1 {
    pass = order.steps[i]
    for span in pass.sections {
      lowest = limits[span.from_mm..span.to_mm].min() else facts.instructions.limit_minutes
      latest = min(latest, pass.start_minute + lowest)
    }
  }

  latest
}

// The lowest limit for each millimeter.
fn limits_along(facts: Facts) -> List<Minutes> {
  var limits = List.filled(max_length_mm, facts.instructions.limit_minutes)
  for treatment in facts.hair.treatments {
    limit = facts.instructions.limit_for(Contents { possible: [treatment.kind], certain: [] })
    lower(edit limits, facts.hair.possible_span(treatment), limit)
  }

  for trial in facts.trials {
    if trial.limit_minutes is some(limit) { lower(edit limits, trial.span, limit) }
  }

  for finding in facts.findings {
    if finding.outcome is :limited(limit) { lower(edit limits, finding.span, limit) }
  }

  limits
}

fn lower(edit limits: [Minutes], span: Span, limit: Minutes) {
  for mm in span.from_mm..span.to_mm { limits[mm] = min(limits[mm], limit) }
}
