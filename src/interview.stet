// The questions, which go back through a client's history from the most recent event.
import json { Json }
import time { Date }
import ./hair { Age, Growth, Hair, Kind, Length, max_length_mm, Millimeters, Span }
import ./history { Cut, Entry, Event, Forgotten, Period, Treated }

// It asks about the time from `from_days_ago` back to `to_days_ago`, including both.
pub data Question is Json { from_days_ago: Int, to_days_ago: Int, text: Text }

// The history is complete for the ages below `known_days`. Returns none once that's enough.
pub fn next_question(hair: Hair, known_days: Age) -> Question? {
  // The questions stop only if all of today's hair has grown within the time that's known.
  claim if result is none {
    every age: Int, ticks: Int {
      if age >= known_days and hair.can_have_grown(age, ticks) { ticks >= 30 * hair.length_mm }
    }
  }

  // They stop as soon as they can, and each takes up where the known time ends.
  claim (result is none) == hair.has_outgrown(known_days)
  claim if result is some(question) {
    question.from_days_ago == known_days and question.to_days_ago == hair.horizon() - 1
  }

  horizon = hair.horizon()
  if known_days >= horizon { return none }

  text = "What is the most recent treatment or haircut from {known_days} to {horizon - 1} days ago that isn't on record yet?"
  Question { from_days_ago: known_days, to_days_ago: horizon - 1, text }
}

pub type Days = Int where 0 <= it <= 36_500

// `from_mm` and `to_mm` are where it went on the day, and not where it is now.
pub data TreatmentAnswer {
  kind: Kind,
  days_ago: Days,
  give_or_take_days: Days = 0,
  from_mm: Millimeters = 0,
  to_mm: Length = max_length_mm,
} where from_mm < to_mm, "must have from_mm below to_mm"

pub data HaircutAnswer { left_mm: Millimeters, days_ago: Days, give_or_take_days: Days = 0 }

// There was nothing else until this long ago, and the client can't say what came before.
pub data ForgottenAnswer { days_ago: Days }

pub type Answer =
  | treatment(TreatmentAnswer)
  | haircut(HaircutAnswer)
  | forgotten(ForgottenAnswer)
  | nothing_else

pub Answer is Json { tag = :member("type") }

// Whether the period is all the days within `give_or_take` of `days_ago`, short of the future.
spec fn is_around(period: Period, today: Date, days_ago: Int, give_or_take: Int) -> Bool {
  today.day_number() - period.earliest.day_number() == days_ago + give_or_take
    and today.day_number() - period.latest.day_number() == max(days_ago - give_or_take, 0)
}

// Whether the event is just what the client said on that day.
pub spec fn Answer.is_saved_as(self, event: Event, today: Date) -> Bool {
  match self {
    :treatment(told) => event is :treatment(saved)
      and saved.kind == told.kind
      and saved.applied.from_mm == told.from_mm
      and saved.applied.to_mm == told.to_mm
      and is_around(saved.period, today, told.days_ago, told.give_or_take_days)
    :haircut(told) => event is :haircut(saved)
      and saved.left_mm == told.left_mm
      and is_around(saved.period, today, told.days_ago, told.give_or_take_days)
    :forgotten(told) =>
      event is :forgotten(saved) and today.day_number() - saved.latest.day_number() == told.days_ago
    :nothing_else => false
  }
}

// What the answer adds to the history.
pub fn Answer.event(self, today: Date) -> Event? {
  claim (result is none) == (self is :nothing_else)
  claim if result is some(event) { @is_saved_as(event, today) }

  match self {
    :treatment(told) => told.event(today)
    :haircut(told) => :haircut(Cut {
      period: around(today, told.days_ago, told.give_or_take_days),
      left_mm: told.left_mm,
    })
    :forgotten(told) => :forgotten(Forgotten { latest: days_before(today, told.days_ago) })
    :nothing_else => none
  }
}

pub fn TreatmentAnswer.event(self, today: Date) -> Event {
  :treatment(Treated {
    kind: @kind,
    period: around(today, @days_ago, @give_or_take_days),
    applied: Span { from_mm: @from_mm, to_mm: @to_mm },
  })
}

// Whether it's an event from before all the time that's asked about. A client who tells of one
// isn't answering the question, so it settles nothing.
pub spec fn Answer.is_older_than_question(self, hair: Hair, days_later: Int) -> Bool {
  match self {
    :treatment(told) => hair.has_outgrown(told.days_ago - told.give_or_take_days - days_later)
    :haircut(told) => hair.has_outgrown(told.days_ago - told.give_or_take_days - days_later)
    :forgotten(_) | :nothing_else => false
  }
}

// Whether the answer leaves nothing to ask about the day that was `age` days ago. An event only
// rules out others since the latest day that it could have been, and there may be more on that day.
pub spec fn Answer.settles(self, age: Int) -> Bool {
  match self {
    :treatment(told) => age < told.days_ago - told.give_or_take_days
    :haircut(told) => age < told.days_ago - told.give_or_take_days
    :forgotten(_) | :nothing_else => true
  }
}

// How many days back the answer completes the history, if it's given `days_later` than the day from
// which the hair's ages count. `hair` is as it was when the question was asked, since a haircut may
// shorten the next one.
pub fn Answer.settled_days(self, hair: Hair, days_later: Age) -> Age {
  claim every age in 0..result { @settles(age + days_later) }
  claim if @is_older_than_question(hair, days_later) {
    result == 0
  } else {
    not @settles(result + days_later) or hair.has_outgrown(result)
  }

  told_age = match self {
    :treatment(told) => least_age(told.days_ago, told.give_or_take_days)
    :haircut(told) => least_age(told.days_ago, told.give_or_take_days)
    :forgotten(_) | :nothing_else => return hair.horizon()
  }

  age = max(told_age - days_later, 0)
  if age < hair.horizon() { age } else { 0 }
}

fn least_age(days_ago: Days, give_or_take: Days) -> Age { max(days_ago - give_or_take, 0) }

fn around(today: Date, days_ago: Days, give_or_take: Days) -> Period {
  Period {
    earliest: days_before(today, days_ago + give_or_take),
    latest: days_before(today, least_age(days_ago, give_or_take)),
  }
}

fn days_before(today: Date, days: Age) -> Date {
  today.plus_days(-days) else panic("the clock is past the year 200")
}

// Whichever day the client meant, the hair of any later visit has the treatment at that day's age.
pub proof fn no_treatment_is_misdated(
  told: TreatmentAnswer,
  asked: Date,
  entries: [Entry],
  visit: Date,
  length_mm: Length,
  growth: Growth,
  meant: Age,
) {
  require any entry in entries { Answer.treatment(told).event(asked) == entry.event }
  require asked.day_number() <= visit.day_number()
  require (meant - told.days_ago).abs() <= told.give_or_take_days
  claim any it in history.hair_on(visit, length_mm, growth, entries).treatments {
    it.kind == told.kind
      and it.ages.least <= meant + visit.day_number() - asked.day_number() <= it.ages.most
  }
}
