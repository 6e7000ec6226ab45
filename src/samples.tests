// Sample values that several modules' tests share.
import ./client { Consultation }
import ./hair {
  Age, Ages, Growth, Hair, Haircut, Kind, Length, max_age, max_length_mm, Millimeters, Span,
  Treatment,
}
import ./instructions { Instructions, Restriction, Timing }
import ./plan { Facts, Trial }
import ./product { Product }
import ./schedule { Pace }

pub const noon = Moment.epoch() + 12h
pub const usual_growth = Growth { slowest: 10, fastest: 15 }
pub const usual_pace = Pace { apply_minutes: 5, rinse_minutes: 2 }

pub const chestnut = Product {
  name: "Chestnut",
  kind: :permanent_dye,
  instructions: dye_instructions(),
}

pub fn span(from_mm: Millimeters, to_mm: Millimeters) -> Span { Span { from_mm, to_mm } }

pub fn exactly(age: Age) -> Ages { Ages { least: age, most: age } }

// A treatment of the whole length.
pub fn treated(kind: Kind, age: Age) -> Treatment {
  Treatment { kind, ages: exactly(age), applied: span(0, max_length_mm) }
}

pub fn cut_to(left_mm: Millimeters, age: Age) -> Haircut { Haircut { ages: exactly(age), left_mm } }

pub fn hair_of(
  length_mm: Length,
  treatments: List<Treatment> = [],
  haircuts: List<Haircut> = [],
) -> Hair {
  Hair { length_mm, growth: usual_growth, treatments, haircuts }
}

pub fn dye_instructions() -> Instructions {
  Instructions {
    minutes: 30,
    limit_minutes: 45,
    restrictions: [
      Restriction { over: :henna, wait_days: none },
      Restriction { over: :perm, wait_days: 14 },
    ],
    timings: [
      Timing { over: :permanent_dye, minutes: 20, limit_minutes: 35 },
      Timing { over: :bleach, minutes: 10, limit_minutes: 20 },
      Timing { over: :relaxer, minutes: 15, limit_minutes: 25, needs_trial: true },
    ],
  }
}

pub fn new_consultation(began: Moment) -> Consultation {
  Consultation(began, "0", 100, usual_growth, usual_pace)
}

// Chestnut is to go on all of 450 mm of hair, and the questions are over.
pub fn facts_about(treatments: List<Treatment>, trials: List<Trial> = []) -> Facts {
  Facts {
    hair: hair_of(450, treatments),
    target: span(0, 450),
    known_days: max_age,
    instructions: dye_instructions(),
    revision: 0,
    pace: usual_pace,
    trials,
    failures: [],
    findings: [],
  }
}
