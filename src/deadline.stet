// The minute by which an order's rinse has to end, if no hair is to go past a limit.
import ./hair { Span }
import ./instructions { Minutes }
import ./plan { Facts }
import ./sections { Contents }
import ./timers { Order }

// The order's parts needn't be those of these facts, since the history may have changed since.
pub fn latest_end(order: Order, facts: Facts) -> Int {
  limits = local_limits(facts)
  var latest = Int.max_value()
  for i in 0..order.steps.size - 1 {
    pass = order.steps[i]
    for span in pass.sections {
      latest =
        min(latest, pass.start_minute + lowest_on(span, limits, facts.instructions.limit_minutes))
    }
  }

  latest
}

// A limit, and the hair that it might be for.
data Limit { span: Span, minutes: Minutes }

fn local_limits(facts: Facts) -> List<Limit> {
  timed = facts.hair.treatments.map(treatment => Limit {
    span: facts.hair.possible_span(treatment),
    minutes: facts.instructions.limit_for(Contents { possible: [treatment.kind], certain: [] }),
  })

  tried =
    facts.trials.filter_map(trial => Limit { span: trial.span, minutes: try trial.limit_minutes })
  earlier = facts.findings.filter_map(finding => {
    :limited(minutes) = finding.outcome else return none
    Limit { span: finding.span, minutes }
  })

  timed + tried + earlier
}

fn lowest_on(span: Span, limits: [Limit], at_most: Minutes) -> Minutes {
  var lowest = at_most
  for limit in limits {
    if limit.span.overlaps(span) { lowest = min(lowest, limit.minutes) }
  }

  lowest
}
