import ../samples { span }

test "a consultation that version 1 saved keeps its trials, its failure and all else" (
  saved: ConsultationV1,
) {
  visit = Consultation.upgrade(saved)
  expect visit.failures().size <= 1
  expect visit.target() == span(0, saved.length_mm)
  expect saved == ConsultationV1 {
    began: visit.began,
    product_id: visit.product_id,
    length_mm: visit.length_mm,
    growth: visit.growth,
    pace: visit.pace,
    known_days: visit.known_days,
    trials: visit.passes(),
    failed_trial: visit.failures().first(),
    application: visit.application,
  }
}
