// Where past treatments may be on today's hair.
//
// Hair grows at the scalp and is cut at the tips, so a treated stretch keeps its size and moves
// outward. Positions are millimeters from the scalp. Rates are millimeters in 30 days, so growth is
// worked out exactly in ticks, which are thirtieths of a millimeter, and is rounded last.
import json { Json }

pub const max_length_mm = 2_000
pub const max_age = 4_000_000  // This is more days than there are between any two dates.
const ticks_per_mm = 30

pub type Millimeters = Int where 0 <= it <= max_length_mm
pub type Length = Int where 1 <= it <= max_length_mm
pub type Rate = Int where 1 <= it <= 60
pub type Age = Int where 0 <= it <= max_age  // in days before today

pub type Kind =
  | permanent_dye
  | demi_permanent_dye
  | semi_permanent_dye
  | bleach
  | henna
  | metallic_dye
  | perm
  | relaxer
  | keratin
  | unknown

pub Kind is Json

pub data Growth is Json { slowest: Rate, fastest: Rate } where slowest <= fastest

// How long ago something happened, as nearly as anyone remembers.
pub data Ages { least: Age, most: Age } where least <= most

// A stretch of hair. It includes `from_mm` and not `to_mm`, so it's empty if they're equal.
pub data Span is Json { from_mm: Millimeters, to_mm: Millimeters } where from_mm <= to_mm

// `applied` is where it went on the day. It isn't certain if the client can't say that it happened.
pub data Treatment { kind: Kind, ages: Ages, applied: Span, is_certain: Bool = true }

// `left_mm` is the length of the longest hair that it left.
pub data Haircut { ages: Ages, left_mm: Millimeters }

pub data Hair {
  length_mm: Length,
  growth: Growth,
  treatments: List<Treatment> = [],
  haircuts: List<Haircut> = [],
}

pub fn Span.has(self, mm: Int) -> Bool { @from_mm <= mm < @to_mm }

// The claims use this in place of `has`, so that one slip can't change both them and the code.
pub spec fn Span.includes(self, mm: Int) -> Bool { @from_mm <= mm and mm < @to_mm }

pub fn Span.overlaps(self, other: Span) -> Bool {
  // Other modules' claims rest on this, so it has one of its own.
  claim result == any mm: Int {
    @from_mm <= mm < @to_mm and other.from_mm <= mm < other.to_mm
  }

  max(@from_mm, other.from_mm) < min(@to_mm, other.to_mm)
}

pub fn Span.covers(self, other: Span) -> Bool {
  @from_mm <= other.from_mm and other.to_mm <= @to_mm
}

// How much hair lies between the two. It's 0 if they touch, and less if they overlap.
pub fn Span.gap_to(self, other: Span) -> Int {
  max(@from_mm, other.from_mm) - min(@to_mm, other.to_mm)
}

// Whether each of its millimeters is in one of the others.
pub fn Span.is_within(self, others: [Span]) -> Bool {
  for mm in @from_mm..@to_mm {
    if not others.any(other => other.has(mm)) { return false }
  }

  true
}

pub fn Span.is_empty(self) -> Bool { @from_mm == @to_mm }

// Whether the hair can have grown by `ticks` in the last `age` days. This is how hair behaves, and
// what the map is proved against.
pub spec fn Hair.can_have_grown(self, age: Int, ticks: Int) -> Bool {
  @growth.slowest * age <= ticks <= @growth.fastest * age and every cut in @haircuts {
    any cut_age: Int, since_cut: Int { @agrees_with_cut(cut, cut_age, since_cut, age, ticks) }
  }
}

// Hair is no longer than what a cut left plus what has grown since, and it grew before the cut too.
spec fn Hair.agrees_with_cut(
  self,
  cut: Haircut,
  cut_age: Int,
  since_cut: Int,
  age: Int,
  ticks: Int,
) -> Bool {
  cut.ages.least <= cut_age <= cut.ages.most
    and 30 * @length_mm <= 30 * cut.left_mm + since_cut
    and if cut_age <= age { ticks - since_cut >= @growth.slowest * (age - cut_age) }
}

// Whether the treatment can have moved outward by `ticks` since it was applied.
pub spec fn Hair.can_have_moved(self, treatment: Treatment, ticks: Int) -> Bool {
  any age: Int {
    treatment.ages.least <= age <= treatment.ages.most and @can_have_grown(age, ticks)
  }
}

// Whether everything that was done `age` days ago or earlier has gone: the slowest growth has
// replaced all of today's hair since then, or all that a later haircut left.
pub spec fn Hair.has_outgrown(self, age: Int) -> Bool {
  @growth.slowest * age >= 30 * @length_mm
    or any cut in @haircuts { @growth.slowest * (age - cut.ages.most) >= 30 * cut.left_mm }
}

// The least that the hair has grown in `age` days or more, in whole millimeters. A haircut in that
// time can show that it's more than the slowest rate gives.
fn Hair.least_growth(self, age: Age) -> Int {
  claim 0 <= result <= 10_000_000
  claim every days: Int, ticks: Int {
    if days >= age and @can_have_grown(days, ticks) { 30 * result <= ticks }
  }

  claim 30 * result + 30 > @growth.slowest * age
  claim if @has_outgrown(age) { result >= @length_mm }

  var least = @growth.slowest * age
  for cut in @haircuts {
    if cut.ages.most > age { continue }  // The cut may have come first.
    since_cut = (@length_mm - cut.left_mm) * ticks_per_mm
    least = max(least, since_cut + @growth.slowest * (age - cut.ages.most))
  }

  least / ticks_per_mm
}

fn Hair.most_growth(self, age: Age) -> Int { (@growth.fastest * age).ceil_div(ticks_per_mm) }

// The part of a stretch that hasn't been cut away.
fn Hair.remaining(self, from_mm: Size, to_mm: Size) -> Span {
  end = min(to_mm, @length_mm)
  Span { from_mm: min(from_mm, end), to_mm: end }
}

// Every millimeter that the treatment might be on today.
pub fn Hair.possible_span(self, treatment: Treatment) -> Span {
  claim result.to_mm <= @length_mm

  // Wherever a treated point can have moved to, it's in the span or it has been cut away.
  claim every point: Int, moved: Int {
    if 30 * treatment.applied.from_mm <= point < 30 * treatment.applied.to_mm
        and @can_have_moved(treatment, moved)
        and point + moved < 30 * @length_mm {
      30 * result.from_mm <= point + moved < 30 * result.to_mm
    }
  }

  // It reaches less than a millimeter beyond what the growth rates allow, and it doesn't outlast
  // the hair that was treated.
  claim if not result.is_empty() {
    30 * result.from_mm + 30
        > 30 * treatment.applied.from_mm + @growth.slowest * treatment.ages.least
      and 30 * result.to_mm - 30
        < 30 * treatment.applied.to_mm + @growth.fastest * treatment.ages.most
  }

  claim if @has_outgrown(treatment.ages.least) { result.is_empty() }

  @remaining(
    treatment.applied.from_mm + @least_growth(treatment.ages.least),
    treatment.applied.to_mm + @most_growth(treatment.ages.most),
  )
}

// Every millimeter that the treatment is sure to be on today.
pub fn Hair.certain_span(self, treatment: Treatment) -> Span {
  claim if not treatment.is_certain { result.is_empty() }

  // However far the treatment has moved, it covers the span.
  claim every moved: Int {
    if @can_have_moved(treatment, moved) and not result.is_empty() {
      30 * treatment.applied.from_mm + moved <= 30 * result.from_mm
        and 30 * result.to_mm <= 30 * treatment.applied.to_mm + moved
    }
  }

  // It has each millimeter that's covered at both the slowest and the fastest growth.
  claim every mm in 0..@length_mm {
    if treatment.is_certain
        and 30 * treatment.applied.from_mm + @growth.fastest * treatment.ages.most <= 30 * mm
        and 30 * mm + 30 <= 30 * treatment.applied.to_mm + @growth.slowest * treatment.ages.least {
      result.includes(mm)
    }
  }

  if not treatment.is_certain { return Span { from_mm: 0, to_mm: 0 } }
  @remaining(
    treatment.applied.from_mm + @most_growth(treatment.ages.most),
    treatment.applied.to_mm + @least_growth(treatment.ages.least),
  )
}

// Whether today's hair can have grown from what the cut left. If it can't, the cut, the length or
// the growth rates are wrong, and a map that was made from them couldn't be trusted.
pub fn Hair.can_follow(self, cut: Haircut) -> Bool {
  claim result == (30 * @length_mm <= 30 * cut.left_mm + @growth.fastest * cut.ages.most)

  (@length_mm - cut.left_mm) * ticks_per_mm <= @growth.fastest * cut.ages.most
}

// The claims about growth aren't empty: hair that can follow its cuts has some way to have grown.
pub proof fn fastest_growth_is_possible(hair: Hair, age: Age) {
  require every cut in hair.haircuts { hair.can_follow(cut) }
  claim hair.can_have_grown(age, hair.growth.fastest * age)

  fastest = hair.growth.fastest
  prove every cut in hair.haircuts {
    hair.agrees_with_cut(cut, cut.ages.most, fastest * cut.ages.most, age, fastest * age)
  }
}

// The age from which every treatment has been cut away, so that there's no need to ask about it.
pub fn Hair.horizon(self) -> Age {
  // All of today's hair has grown since then.
  claim every age: Int, ticks: Int {
    if age >= result and @can_have_grown(age, ticks) { ticks >= 30 * @length_mm }
  }

  // It's the first such age, so no question is asked in vain.
  claim @has_outgrown(result) and not @has_outgrown(result - 1)

  var days = @days_to_grow(@length_mm)
  for cut in @haircuts { days = min(days, cut.ages.most + @days_to_grow(cut.left_mm)) }
  days
}

fn Hair.days_to_grow(self, mm: Millimeters) -> Age { (mm * ticks_per_mm).ceil_div(@growth.slowest) }
