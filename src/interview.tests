import ./hair { Ages, max_age }
import ./samples { cut_to, hair_of, span, usual_growth }

const today = Date { year: 2027, month: 3, day: 1 }

// The hair as it's seen `days_later`, with just this answer on record.
fn hair_after(answer: Answer, days_later: Int) -> Hair {
  event = answer.event(today) else panic("the answer has an event")
  later = today.plus_days(days_later) else panic("that's a date")
  history.hair_on(later, 100, usual_growth, [Entry { id: "a", event }])
}

test "the questions reach back as far as the slowest growth allows, and no further" {
  expect next_question(hair_of(100), 0) is some(Question { from_days_ago: 0, to_days_ago: 299, .. })
  expect next_question(hair_of(100), 299)
    is some(Question { from_days_ago: 299, to_days_ago: 299, .. })
  expect next_question(hair_of(100), 300) is none
}

test "a shave ends the questions, and a longer cut shortens them" {
  expect next_question(hair_of(100, [], [cut_to(0, 240)]), 240) is none
  expect next_question(hair_of(100, [], [cut_to(10, 240)]), 240)?.to_days_ago == 269
}

test "a vague answer settles only the time since its latest day" {
  answer: Answer = :treatment(TreatmentAnswer { kind: :perm, days_ago: 100, give_or_take_days: 30 })
  expect answer.settled_days(hair_of(100), 0) == 70
  expect answer.settled_days(hair_of(100), 1) == 69
  expect hair_after(answer, 0).treatments[0].ages == Ages { least: 70, most: 130 }
  expect hair_after(answer, 10).treatments[0].ages == Ages { least: 80, most: 140 }
}

test "a vague answer never reaches into the future" {
  answer: Answer = :haircut(HaircutAnswer { left_mm: 100, days_ago: 5, give_or_take_days: 30 })
  expect hair_after(answer, 0).haircuts[0].ages == Ages { least: 0, most: 35 }
  expect hair_after(answer, -1).haircuts[0].ages == Ages { least: 0, most: 34 }
}

test "a forgotten time might have left anything, until it has grown out" {
  answer: Answer = :forgotten(ForgottenAnswer { days_ago: 150 })
  expect answer.settled_days(hair_of(100), 0) == 300

  (now, later) = (hair_after(answer, 0), hair_after(answer, 150))
  expect now.treatments[0].kind == :unknown and now.treatments[0].ages.most == max_age
  expect now.possible_span(now.treatments[0]) == span(50, 100)
  expect now.certain_span(now.treatments[0]).is_empty()
  expect later.possible_span(later.treatments[0]).is_empty()
}
