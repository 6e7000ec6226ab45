// Sample values that several modules' tests share.
import ./client { Consultation }
import ./hair {
  Age, Ages, Growth, Hair, Haircut, Kind, Length, max_length_mm, Millimeters, Span, Treatment,
}
import ./instructions { Instructions, Restriction, Timing }
import ./schedule { Pace }

pub fn span(from_mm: Millimeters, to_mm: Millimeters) -> Span { Span { from_mm, to_mm } }

pub fn exactly(age: Age) -> Ages { Ages { least: age, most: age } }

// A treatment of the whole length.
pub fn treated(kind: Kind, age: Age) -> Treatment {
  Treatment { kind, ages: exactly(age), applied: span(0, max_length_mm) }
}

pub fn cut_to(left_mm: Millimeters, age: Age) -> Haircut { Haircut { ages: exactly(age), left_mm } }

// It grows by 10 to 15 mm in 30 days.
pub fn hair_of(
  length_mm: Length,
  treatments: List<Treatment> = [],
  haircuts: List<Haircut> = [],
) -> Hair {
  Hair { length_mm, growth: Growth { slowest: 10, fastest: 15 }, treatments, haircuts }
}

pub fn dye_instructions() -> Instructions {
  Instructions {
    minutes: 30,
    limit_minutes: 45,
    restrictions: [
      Restriction { over: :henna, wait_days: none },
      Restriction { over: :perm, wait_days: 14 },
    ],
    timings: [
      Timing { over: :permanent_dye, minutes: 20, limit_minutes: 35 },
      Timing { over: :bleach, minutes: 10, limit_minutes: 20 },
      Timing { over: :relaxer, minutes: 15, limit_minutes: 25, needs_trial: true },
    ],
  }
}

pub fn new_consultation(began: Moment) -> Consultation {
  growth = Growth { slowest: 10, fastest: 15 }
  Consultation(began, "0", 100, growth, Pace { apply_minutes: 5, rinse_minutes: 2 })
}
