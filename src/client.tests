import ./instructions { Instructions, Restriction }
import ./interview { ForgottenAnswer, HaircutAnswer, TreatmentAnswer }
import ./samples { chestnut, new_consultation, span }

type MinuteOfDay = Int where 0 <= it < 1_440
type FewDays = Int where 0 <= it <= 4

const no_recent_perm = Product {
  ..chestnut,
  instructions: Instructions {
    minutes: 30,
    limit_minutes: 45,
    restrictions: [Restriction { over: :perm, wait_days: 3 }],
  },
}

test "whenever it's told, a wait runs in full, and for at most a day more" (
  begins: MinuteOfDay,
  answered_after: MinuteOfDay,
  days_ago: FewDays,
  is_forgotten: Bool,
) {
  began = Moment.epoch() + 1m * begins
  told_at = began + 1m * answered_after
  answer: Answer = if is_forgotten {
    :forgotten(ForgottenAnswer { days_ago })
  } else {
    :treatment(TreatmentAnswer { kind: :perm, days_ago })
  }

  var mia = Client { name: "Mia" }
  mia.begin(new_consultation(began), "a")
  mia.answer(answer, "a", told_at)
  for hours_later in 0..120 {
    mia.begin(new_consultation(told_at + 1h * hours_later), "b")
    facts = mia.current().facts(mia.history, mia.earlier_trials, no_recent_perm)
    is_allowed = facts.instructions.conflicts(facts.hair, facts.target).is_empty()
    waited = 24h * days_ago + 1h * hours_later
    if waited < 72h { expect not is_allowed }
    if waited >= 96h { expect is_allowed }
  }
}

test "a consultation that version 1 saved keeps its trials, its failure and all else" (
  saved: ConsultationV1,
) {
  visit = Consultation.upgrade(saved)
  expect visit.failures().size <= 1
  expect visit.target() == span(0, saved.length_mm)
  expect saved == ConsultationV1 {
    began: visit.began,
    product_id: visit.product_id,
    length_mm: visit.length_mm,
    growth: visit.growth,
    pace: visit.pace,
    known_days: visit.known_days,
    trials: visit.passes(),
    failed_trial: visit.failures().first(),
    application: visit.application,
  }
}

const noon = Moment.epoch() + 12h

// Her consultation has as many limits and failures as it takes. All the failures end by 64 mm.
fn much_tested_client() -> Client {
  var visit = new_consultation(noon)
  trial = Trial { span: span(0, 100), revision: 0, minutes: 10, limit_minutes: 20 }
  visit.reports = List.filled(4_000, Report.passed(trial))
  var mia = Client { name: "Mia", consultation: visit }
  for i in 0..1_000 { mia.fail_trial(span(i % 25, 25 + i / 25), noon) }
  mia
}

test "the quotas refuse no failure on hair that hasn't failed yet" {
  var mia = much_tested_client()
  expect mia.current().failures().size == 1_000
  expect mia.fail_trial(span(30, 40), noon) fails error.Error { code: "too_many_trials", .. }
  mia.fail_trial(span(0, 25), noon)
  mia.fail_trial(span(30, 65), noon)
  expect mia.current().failures()[1_000..] == [span(30, 65)]
}

test "too many earlier trials stop a consultation from beginning, and none is dropped" {
  var mia = much_tested_client()
  mia.begin(new_consultation(noon), "a")
  mia.fail_trial(span(0, 10), noon)
  expect mia.begin(new_consultation(noon), "b") fails error.Error {
    code: "too_many_earlier_trials",
    ..,
  }

  mia.abandon("b")
  expect mia.earlier_trials.size == 5_001
  mia.remove_earlier_trial("a-0")
  mia.begin(new_consultation(noon), "c")
}

// Her rinse is from minute 35 to 37. Entry "b" has been cut away, and "c" is the product's.
fn started_by_older_build() -> Client {
  var mia = Client { name: "Mia" }
  mia.begin(new_consultation(noon), "a")
  mia.answer(:treatment(TreatmentAnswer { kind: :bleach, days_ago: 900 }), "b", noon)
  mia.answer(:nothing_else, "", noon)
  mia.start(chestnut, "c", noon)
  if edit mia.consultation is some(visit) and edit visit.application is some(applied) {
    applied = Application { started: applied.started, order: applied.order }
  }

  mia
}

test "timers that an older build started keep to the limits on record, if those can be known" {
  var mia = started_by_older_build()
  expect mia.extend(9, chestnut, noon) fails error.Error { code: "over_limit", .. }
  mia.extend(7, chestnut, noon)
  expect mia.current().application?.rinse().end_minute == 44
  expect mia.extend(1, none, noon) fails error.Error { code: "limits_unknown", .. }
  mia.remove_entry(each("b", "c"))
  expect mia.extend(1, chestnut, noon) fails error.Error { code: "limits_unknown", .. }
}

test "an older build's timers count what's told after the start, and never their own product" {
  var mia = started_by_older_build()
  mia.answer(:treatment(TreatmentAnswer { kind: :keratin, days_ago: 100 }), "d", noon)
  mia.extend(1, chestnut, noon)  // Over dye, the limit would be 35.
  mia.answer(:treatment(TreatmentAnswer { kind: :henna, days_ago: 0 }), "e", noon)
  expect mia.extend(1, chestnut, noon) fails error.Error { code: "restricted", .. }
}

test "nothing that's told makes an older build's limits known again once an entry is removed" {
  var mia = started_by_older_build()
  keratin: Answer = :treatment(TreatmentAnswer { kind: :keratin, days_ago: 100 })
  if each(false, true) { mia.answer(keratin, "d", noon) }
  mia.remove_entry("b")
  mia.answer(keratin, "e", noon)
  expect mia.extend(1, chestnut, noon) fails error.Error { code: "limits_unknown", .. }
}

test "an older build's timers warn of what's on record, or that it can't be checked" {
  var mia = started_by_older_build()
  expect warnings_of(mia) == []
  mia.answer(:treatment(TreatmentAnswer { kind: :bleach, days_ago: 100 }), "d", noon)
  expect warnings_of(mia) == [:over_limit]
  mia.remove_entry("b")
  expect warnings_of(mia) == [:limits_unknown]
}

fn warnings_of(mia: Client) -> List<warnings.Reason> {
  applied = mia.current().application else panic("her timers have started")
  warnings.of(applied, mia.current(), mia.facts_under_timers(chestnut)).map(it => it.reason)
}

test "news after the start keeps to the quotas" {
  var mia = started_by_older_build()
  keratin: Answer = :treatment(TreatmentAnswer { kind: :keratin, days_ago: 100 })
  for i in 2..500 { mia.answer(keratin, "{i}", noon) }
  expect mia.answer(keratin, "500", noon) fails error.Error { code: "history_full", .. }
  for i in 0..1_000 { mia.fail_trial(span(i % 25, 25 + i / 25), noon) }
  expect mia.fail_trial(span(30, 40), noon) fails error.Error { code: "too_many_trials", .. }
}

type SomeDays = Int where 0 <= it <= 40
type Left = Int where 0 <= it <= 12

// It's a treatment if it has no `left_mm`.
data Told { left_mm: Left?, days_ago: SomeDays, give_or_take_days: FewDays }
type Story = List<Told> where it.size <= 4

fn question_for(mia: Client) -> interview.Question? {
  interview.next_question(mia.current().hair(mia.history), mia.current().known_days)
}

test "in whatever order a story is told, only what might be within the question moves it on" (
  story: Story,
) {
  var mia = Client { name: "Mia" }, visit = new_consultation(noon)
  visit.length_mm = 12  // The first question goes back to 35 days ago.
  mia.begin(visit, "a")
  for i, Told { left_mm, days_ago, give_or_take_days } in story {
    asked = question_for(mia) else return
    answer: Answer = match left_mm {
      some(mm) => :haircut(HaircutAnswer { left_mm: mm, days_ago, give_or_take_days })
      none => :treatment(TreatmentAnswer { kind: :perm, days_ago, give_or_take_days })
    }

    mia.answer(answer, "{i}", noon) catch error.Error { code: "impossible_haircut", .. } {
      continue
    }

    expect mia.history.last()?.id == "{i}"
    latest = days_ago - give_or_take_days
    if latest > asked.to_days_ago {
      expect question_for(mia) == asked
    } else {
      expect mia.current().known_days == max(asked.from_days_ago, latest)
    }
  }
}
