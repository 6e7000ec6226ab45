// The trials that outlast their consultation, and where their hair might be today.
import time { Date }
import ./hair { Ages, Hair, Span, Treatment }
import ./history
import ./instructions { Minutes }

// The trial failed, or it passed and was given a limit.
pub type Outcome = failed | limited(Minutes)

// `date` is the day that its consultation began, and `span` is where it was then.
pub data EarlierTrial { id: Text, product_id: Text, date: Date, span: Span, outcome: Outcome }

// A failure or a limit, and where it might be on today's hair. That's empty once it's been cut
// away.
pub data Finding { span: Span, outcome: Outcome }

// Every millimeter that a treatment might be on today, had it gone on the trial's span on its day.
pub spec fn EarlierTrial.span_on(self, hair: Hair, today: Date) -> Span {
  age = history.days_since(@date, today)
  hair.possible_span(Treatment {
    kind: :unknown,
    ages: Ages { least: age, most: age },
    applied: @span,
  })
}

pub fn findings(trials: [EarlierTrial], product_id: Str, hair: Hair, today: Date) -> List<Finding> {
  // Each trial of this product counts, and no other does.
  claim every finding: Finding {
    result.has(finding) == any trial in trials {
      trial.product_id == product_id
        and finding.span == trial.span_on(hair, today)
        and finding.outcome == trial.outcome
    }
  }

  trials.filter_map(trial => {
    if trial.product_id != product_id { return none }
    age = history.age_of(trial.date, today)
    ages = Ages { least: age, most: age }
    span = hair.possible_span(Treatment { kind: :unknown, ages, applied: trial.span })
    Finding { span, outcome: trial.outcome }
  })
}
