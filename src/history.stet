// What has been done to a client's hair. It's kept by date, so that it carries over between visits.
import json { Json }
import time { Date }
import ./hair {
  Age, Ages, Growth, Hair, Haircut, Kind, Length, max_age, max_length_mm, Millimeters, Span,
  Treatment,
}

// The days on which something may have happened.
pub data Period { earliest: Date, latest: Date } where earliest <= latest

pub data Treated { kind: Kind, period: Period, applied: Span }
pub data Cut { period: Period, left_mm: Millimeters }

// Anything may have been done on this day or before it.
pub data Forgotten { latest: Date }

pub type Event = treatment(Treated) | haircut(Cut) | forgotten(Forgotten)
pub Event is Json { tag = :member("type") }

pub data Entry is Json { id: Text, event: Event }

const whole_length = Span { from_mm: 0, to_mm: max_length_mm }

// A day after `today` counts as today. That's something that was done after midnight, in a
// consultation that began before it.
pub fn age_of(day: Date, today: Date) -> Age { max(today.day_number() - day.day_number(), 0) }

fn Period.ages(self, today: Date) -> Ages {
  Ages { least: age_of(@latest, today), most: age_of(@earliest, today) }
}

// How many days before `today` a day was. The claims use this, and not the code's `age_of`.
pub spec fn days_since(day: Date, today: Date) -> Int {
  max(today.day_number() - day.day_number(), 0)
}

spec fn Period.has_ages(self, ages: Ages, today: Date) -> Bool {
  ages.least == days_since(@latest, today) and ages.most == days_since(@earliest, today)
}

// Whether the treatment is just what the event may have left, with the ages that its dates give.
spec fn Event.is_treatment(self, treatment: Treatment, today: Date) -> Bool {
  match self {
    :treatment(told) => treatment.kind == told.kind
      and treatment.applied == told.applied
      and told.period.has_ages(treatment.ages, today)
      and treatment.is_certain
    :forgotten(told) => treatment.kind is :unknown
      and treatment.applied.from_mm == 0
      and treatment.applied.to_mm == max_length_mm
      and treatment.ages.least == days_since(told.latest, today)
      and treatment.ages.most == max_age
      and not treatment.is_certain
    :haircut(_) => false
  }
}

spec fn Event.is_haircut(self, cut: Haircut, today: Date) -> Bool {
  self is :haircut(told) and cut.left_mm == told.left_mm and told.period.has_ages(cut.ages, today)
}

pub fn hair_on(today: Date, length_mm: Length, growth: Growth, entries: [Entry]) -> Hair {
  claim result.length_mm == length_mm and result.growth == growth

  // Every entry counts.
  claim every entry in entries {
    if entry.event is :haircut(_) {
      any cut in result.haircuts { entry.event.is_haircut(cut, today) }
    } else {
      any treatment in result.treatments { entry.event.is_treatment(treatment, today) }
    }
  }

  // No haircut is invented, shortened or moved, which could hide a treatment that's still there.
  claim every cut in result.haircuts {
    any entry in entries { entry.event.is_haircut(cut, today) }
  }

  // No treatment is invented or made surer, which could spare a section its trial.
  claim every treatment in result.treatments {
    any entry in entries { entry.event.is_treatment(treatment, today) }
  }

  var found = Hair { length_mm, growth }
  for entry in entries {
    match entry.event {
      :treatment(Treated { kind, period, applied }) =>
        found.treatments.push(Treatment { kind, ages: period.ages(today), applied })
      :haircut(Cut { period, left_mm }) =>
        found.haircuts.push(Haircut { ages: period.ages(today), left_mm })
      :forgotten(Forgotten { latest }) => {
        ages = Ages { least: age_of(latest, today), most: max_age }
        found.treatments.push(Treatment {
          kind: :unknown,
          ages,
          applied: whole_length,
          is_certain: false,
        })
      }
    }
  }

  found
}
