import ../interview { TreatmentAnswer }
import ../samples { chestnut, new_consultation, noon, span }

// Her rinse is from minute 35 to 37. Entry "b" has been cut away, and "c" is the product's.
fn started_by_older_build() -> Client {
  var mia = Client { name: "Mia" }
  mia.begin(new_consultation(noon), "a")
  mia.answer(:treatment(interview.TreatmentAnswer { kind: :bleach, days_ago: 900 }), "b", noon)
  mia.answer(:nothing_else, "", noon)
  mia.start(chestnut, "c", noon)
  if edit mia.consultation is some(visit) and edit visit.application is some(application) {
    application = Application { started: application.started, order: application.order }
  }

  mia
}

fn warnings_of(mia: Client) -> List<warnings.Reason> {
  application = mia.current().application else panic("her timers have started")
  review = warnings.review(application, mia.current(), mia.facts_under_timers(chestnut))
  review.warnings.map(it => it.reason)
}

test "timers that an older build started keep to the limits on record, if those can be known" {
  var mia = started_by_older_build()
  expect mia.extend(9, chestnut, noon) fails error.Error { code: "over_limit", .. }
  mia.extend(7, chestnut, noon)
  expect mia.current().application?.rinse().end_minute == 44
  expect mia.extend(1, none, noon) fails error.Error { code: "limits_unknown", .. }
  mia.remove_entry(each("b", "c"))
  expect mia.extend(1, chestnut, noon) fails error.Error { code: "limits_unknown", .. }
}

test "an older build's timers count what's told after the start, and never their own product" {
  var mia = started_by_older_build()
  mia.answer(:treatment(interview.TreatmentAnswer { kind: :keratin, days_ago: 100 }), "d", noon)
  mia.extend(1, chestnut, noon)  // Over dye, the limit would be 35.
  mia.answer(:treatment(interview.TreatmentAnswer { kind: :henna, days_ago: 0 }), "e", noon)
  expect mia.extend(1, chestnut, noon) fails error.Error { code: "restricted", .. }
}

test "nothing that's told makes an older build's limits known again once an entry is removed" {
  var mia = started_by_older_build()
  keratin: Answer = :treatment(interview.TreatmentAnswer { kind: :keratin, days_ago: 100 })
  if each(false, true) { mia.answer(keratin, "d", noon) }
  mia.remove_entry("b")
  mia.answer(keratin, "e", noon)
  expect mia.extend(1, chestnut, noon) fails error.Error { code: "limits_unknown", .. }
}

test "an older build's timers warn of what's on record, or that it can't be checked" {
  var mia = started_by_older_build()
  expect warnings_of(mia) == []
  mia.answer(:treatment(interview.TreatmentAnswer { kind: :bleach, days_ago: 100 }), "d", noon)
  expect warnings_of(mia) == [:over_limit]
  mia.remove_entry("b")
  expect warnings_of(mia) == [:limits_unknown]
}

test "news after the start keeps to the quotas" {
  var mia = started_by_older_build()
  keratin: Answer = :treatment(interview.TreatmentAnswer { kind: :keratin, days_ago: 100 })
  for i in 2..500 { mia.answer(keratin, "{i}", noon) }
  expect mia.answer(keratin, "500", noon) fails error.Error { code: "history_full", .. }
  for i in 0..1_000 { mia.fail_trial(span(i % 25, 25 + i / 25), noon) }
  expect mia.fail_trial(span(30, 40), noon) fails error.Error { code: "too_many_trials", .. }
}
