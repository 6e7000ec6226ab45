// Reads a consultation that was saved in an earlier layout.
part of client

pub Consultation is store.Row {
  version = 2

  // Version 1 didn't say when its failure was reported, so that goes last.
  fn upgrade(take old: ConsultationV1) -> Consultation {
    var reports = old.trials.map(trial => Report.passed(trial))
    if old.failed_trial is some(span) { reports.push(:failed(span)) }
    Consultation {
      began: old.began,
      product_id: old.product_id,
      length_mm: old.length_mm,
      growth: old.growth,
      pace: old.pace,
      known_days: old.known_days,
      reports,
      application: old.application,
    }
  }
}

data ConsultationV1 {
  began: Moment,
  product_id: Text,
  length_mm: Length,
  growth: Growth,
  pace: Pace,
  known_days: Age = 0,
  trials: List<Trial> = [],
  failed_trial: Span? = none,
  application: Application? = none,
}

pub ConsultationV1 is store.Row
