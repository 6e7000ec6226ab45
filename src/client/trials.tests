import ../samples { new_consultation, noon, span }

// Her consultation has as many limits and failures as it takes. All the failures end by 64 mm.
fn much_tested_client() -> Client {
  var visit = new_consultation(noon)
  trial = Trial { span: span(0, 100), revision: 0, minutes: 10, limit_minutes: 20 }
  visit.reports = List.filled(4_000, Report.passed(trial))
  var mia = Client { name: "Mia", consultation: visit }
  for i in 0..1_000 { mia.fail_trial(span(i % 25, 25 + i / 25), noon) }
  mia
}

test "the quotas refuse no failure on hair that hasn't failed yet" {
  var mia = much_tested_client()
  expect mia.current().failures().size == 1_000
  expect mia.fail_trial(span(30, 40), noon) fails error.Error { code: "too_many_trials", .. }
  mia.fail_trial(span(0, 25), noon)
  mia.fail_trial(span(30, 65), noon)
  expect mia.current().failures()[1_000..] == [span(30, 65)]
}

test "too many earlier trials stop a consultation from beginning, and none is dropped" {
  var mia = much_tested_client()
  mia.begin(new_consultation(noon), "a")
  mia.fail_trial(span(0, 10), noon)
  expect mia.begin(new_consultation(noon), "b") fails error.Error {
    code: "too_many_earlier_trials",
    ..,
  }

  mia.abandon("b")
  expect mia.earlier_trials.size == 5_001
  mia.remove_earlier_trial("a-0")
  mia.begin(new_consultation(noon), "c")
}
