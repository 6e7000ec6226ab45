// What has been done to a client's hair. It's kept by date, so that it carries over between visits.
import json { Json }
import time { Date }
import ./hair {
  Age, Ages, Growth, Hair, Haircut, Kind, Length, max_age, max_length_mm, Millimeters, Span,
  Treatment,
}

// The days on which something may have happened.
pub data Period { earliest: Date, latest: Date } where earliest <= latest

pub data Treated { kind: Kind, period: Period, applied: Span }
pub data Cut { period: Period, left_mm: Millimeters }

// Anything may have been done on this day or before it.
pub data Forgotten { latest: Date }

pub type Event = treatment(Treated) | haircut(Cut) | forgotten(Forgotten)
pub Event is Json { tag = :member("type") }

pub data Entry is Json { id: Text, event: Event }

pub const whole_length = Span { from_mm: 0, to_mm: max_length_mm }

// A day after `today` counts as today. That's a product that went on after midnight, in a
// consultation that began before it.
fn age_of(day: Date, today: Date) -> Age { max(today.day_number() - day.day_number(), 0) }

fn Period.ages(self, today: Date) -> Ages {
  Ages { least: age_of(@latest, today), most: age_of(@earliest, today) }
}

// Whether what the event may have left is among the treatments, with the ages that its dates give.
spec fn is_counted(event: Event, treatments: [Treatment], today: Date) -> Bool {
  match event {
    :treatment(told) => any it in treatments {
      it.kind == told.kind
        and it.applied == told.applied
        and it.ages.least == max(today.day_number() - told.period.latest.day_number(), 0)
        and it.ages.most == max(today.day_number() - told.period.earliest.day_number(), 0)
    }
    :forgotten(told) => any it in treatments {
      it.kind is :unknown
        and it.applied.from_mm == 0
        and it.applied.to_mm == max_length_mm
        and it.ages.least == max(today.day_number() - told.latest.day_number(), 0)
    }
    :haircut(_) => true
  }
}

pub fn hair_on(today: Date, length_mm: Length, growth: Growth, entries: [Entry]) -> Hair {
  claim result.length_mm == length_mm and result.growth == growth
  claim every entry in entries { is_counted(entry.event, result.treatments, today) }

  var found = Hair { length_mm, growth }
  for entry in entries {
    match entry.event {
      :treatment(Treated { kind, period, applied }) =>
        found.treatments.push(Treatment { kind, ages: period.ages(today), applied })
      :haircut(Cut { period, left_mm }) =>
        found.haircuts.push(Haircut { ages: period.ages(today), left_mm })
      :forgotten(Forgotten { latest }) => {
        ages = Ages { least: age_of(latest, today), most: max_age }
        found.treatments.push(Treatment {
          kind: :unknown,
          ages,
          applied: whole_length,
          is_certain: false,
        })
      }
    }
  }

  found
}
