// The trials that outlast their consultation, and where their hair might be today.
import time { Date }
import ./hair { Ages, Hair, Span, Treatment }
import ./history

// A trial that failed. `date` is the day that its consultation began, and `span` is where it was
// then.
pub data EarlierTrial { id: Text, product_id: Text, date: Date, span: Span }

// Every millimeter that a treatment might be on today, had it gone on the trial's span on its day.
pub spec fn EarlierTrial.span_on(self, hair: Hair, today: Date) -> Span {
  age = history.days_since(@date, today)
  hair.possible_span(Treatment {
    kind: :unknown,
    ages: Ages { least: age, most: age },
    applied: @span,
  })
}

// Where the product's earlier trials might be today. The span is empty for one that has been cut
// away.
pub fn findings(trials: [EarlierTrial], product_id: Str, hair: Hair, today: Date) -> List<Span> {
  // Each trial of this product counts, and no other does.
  claim every span: Span {
    result.has(span) == any trial in trials {
      trial.product_id == product_id and span == trial.span_on(hair, today)
    }
  }

  trials.filter_map(trial => {
    if trial.product_id != product_id { return none }
    age = history.age_of(trial.date, today)
    ages = Ages { least: age, most: age }
    hair.possible_span(Treatment { kind: :unknown, ages, applied: trial.span })
  })
}
