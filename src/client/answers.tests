import ../instructions { Instructions, Restriction }
import ../interview { ForgottenAnswer, HaircutAnswer, TreatmentAnswer }
import ../samples { chestnut, new_consultation, noon }

type MinuteOfDay = Int where 0 <= it < 1_440
type FewDays = Int where 0 <= it <= 4
type SomeDays = Int where 0 <= it <= 40
type Left = Int where 0 <= it <= 12

// It's a treatment if it has no `left_mm`.
data Told { left_mm: Left?, days_ago: SomeDays, give_or_take_days: FewDays }

type Story = List<Told> where it.size <= 4

const no_recent_perm = Product {
  ..chestnut,
  instructions: Instructions {
    minutes: 30,
    limit_minutes: 45,
    restrictions: [Restriction { over: :perm, wait_days: 3 }],
  },
}

fn question_for(mia: Client) -> interview.Question? {
  interview.next_question(mia.current().hair(mia.history), mia.current().known_days)
}

test "whenever it's told, a wait runs in full, and for at most a day more" (
  begins: MinuteOfDay,
  answered_after: MinuteOfDay,
  days_ago: FewDays,
  is_forgotten: Bool,
) {
  began = Moment.epoch() + 1m * begins
  told_at = began + 1m * answered_after
  answer: Answer = if is_forgotten {
    :forgotten(interview.ForgottenAnswer { days_ago })
  } else {
    :treatment(interview.TreatmentAnswer { kind: :perm, days_ago })
  }

  var mia = Client { name: "Mia" }
  mia.begin(new_consultation(began), "a")
  mia.answer(answer, "a", told_at)
  for hours_later in 0..120 {
    mia.begin(new_consultation(told_at + 1h * hours_later), "b")
    facts = mia.current().facts(mia.history, mia.earlier_trials, no_recent_perm)
    is_allowed = facts.instructions.conflicts(facts.hair, facts.target).is_empty()
    waited = 24h * days_ago + 1h * hours_later
    if waited < 72h { expect not is_allowed }
    if waited >= 96h { expect is_allowed }
  }
}

test "in whatever order a story is told, only what might be within the question moves it on" (
  story: Story,
) {
  var mia = Client { name: "Mia" }, visit = new_consultation(noon)
  visit.length_mm = 12  // The first question goes back to 35 days ago.
  mia.begin(visit, "a")
  for i, Told { left_mm, days_ago, give_or_take_days } in story {
    asked = question_for(mia) else return
    answer: Answer = match left_mm {
      some(mm) => :haircut(interview.HaircutAnswer { left_mm: mm, days_ago, give_or_take_days })
      none => :treatment(interview.TreatmentAnswer { kind: :perm, days_ago, give_or_take_days })
    }

    mia.answer(answer, "{i}", noon) catch error.Error { code: "impossible_haircut", .. } {
      continue
    }

    expect mia.history.last()?.id == "{i}"
    latest = days_ago - give_or_take_days
    if latest > asked.to_days_ago {
      expect question_for(mia) == asked
    } else {
      expect mia.current().known_days == max(asked.from_days_ago, latest)
    }
  }
}
