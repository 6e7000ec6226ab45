// A product's instructions, as the stylist entered them, and what they say about some hair.
import json { Json }
import ./hair { Hair, Kind, Length, max_length_mm, Millimeters, Span, Treatment }
import ./sections { Contents }

pub type Minutes = Int where 1 <= it <= 720
pub type WaitDays = Int where 1 <= it <= 36_500

// The product mustn't go over this treatment: ever, or until `wait_days` have passed since it. With
// a clearance it may go on hair that's at least that far away, and without one it may go on none.
pub data Restriction { over: Kind, wait_days: WaitDays?, clearance_mm: Millimeters? = none }

// How long the product needs over this treatment, and the longest that it may stay there.
pub data Timing { over: Kind, minutes: Minutes, limit_minutes: Minutes, needs_trial: Bool = false }
  where minutes <= limit_minutes, "can't need more minutes than its limit"

pub type Restrictions = List<Restriction> where it.size <= 50
pub type Timings = List<Timing> where it.size <= 50

// `minutes` is for untreated hair, and `limit_minutes` is for any hair. The restrictions have no
// default, so that they can't be left out by accident.
pub data Instructions {
  minutes: Minutes,
  limit_minutes: Minutes,
  restrictions: Restrictions,
  timings: Timings = [],
}
  where minutes <= limit_minutes and timings.all(timing => timing.minutes <= limit_minutes),
    "can't need more minutes than the limit"

pub Instructions is Json

// A treatment that nobody can name might be any.
fn might_be(kind: Kind, named: Kind) -> Bool {
  claim result == (kind == named or kind is :unknown)

  kind == named or kind is :unknown
}

// A treatment that keeps the product off some of the hair, or all of it. Without `days_left`, it
// does so until it's cut away.
pub data Conflict {
  treatment: Kind,
  restriction: Kind,
  span: Span,
  days_left: Int?,
  clearance_mm: Millimeters?,
}

// How far from the treatment the product has to stay. No hair is `max_length_mm` from any other.
fn Conflict.reach(self) -> Millimeters { @clearance_mm else max_length_mm }

fn Conflict.rules_out(self, target: Span) -> Bool { @span.gap_to(target) < @reach() }

fn Restriction.conflict_with(self, hair: Hair, treatment: Treatment) -> Conflict? {
  span = hair.possible_span(treatment)
  if span.is_empty() or not might_be(treatment.kind, @over) { return none }

  // An age of one day may be a few minutes across midnight, so the wait takes one more.
  days_left = @wait_days.map(days => days + 1 - treatment.ages.least)
  if days_left is some(days) and days <= 0 { return none }
  Conflict {
    treatment: treatment.kind,
    restriction: @over,
    span,
    days_left,
    clearance_mm: @clearance_mm,
  }
}

// Whether some of the treatment might be left, might be what's restricted, might be too recent, and
// might be too near the target.
pub spec fn might_break(
  hair: Hair,
  treatment: Treatment,
  restriction: Restriction,
  target: Span,
) -> Bool {
  span = hair.possible_span(treatment)
  span.from_mm < span.to_mm
    and (treatment.kind == restriction.over or treatment.kind is :unknown)
    and (if restriction.wait_days is some(days) { treatment.ages.least <= days })
    and if restriction.clearance_mm is some(clearance) {
      span.from_mm < target.to_mm + clearance and target.from_mm < span.to_mm + clearance
    }
}

pub spec fn Instructions.allow(self, hair: Hair, target: Span) -> Bool {
  every treatment in hair.treatments {
    every restriction in @restrictions { not might_break(hair, treatment, restriction, target) }
  }
}

fn Instructions.conflicts_with(self, hair: Hair, treatment: Treatment) -> List<Conflict> {
  @restrictions.filter_map(restriction => restriction.conflict_with(hair, treatment))
}

// Lists each treatment that rules the target out, once, with the broken restriction that lasts
// longest. Of those that last equally long, it gives the strictest.
pub fn Instructions.conflicts(self, hair: Hair, target: Span) -> List<Conflict> {
  require target.from_mm < target.to_mm
  claim result.is_empty() == @allow(hair, target)

  hair.treatments.filter_map(treatment => {
    @conflicts_with(hair, treatment)
      .filter(conflict => conflict.rules_out(target))
      .max_by(
        it => (it.days_left is none, it.days_left else 0, it.clearance_mm is none, it.reach())
      )
  })
}

// Whether the spans are stretches of the hair, from scalp to tip, with some hair between each two.
spec fn are_apart(spans: [Span], length_mm: Int) -> Bool {
  (every span in spans { span.from_mm < span.to_mm <= length_mm }) and every j in 0..spans.size {
    every i in 0..j { spans[i].to_mm < spans[j].from_mm }
  }
}

// The longest spans in which a target would break no restriction.
pub fn Instructions.allowed_spans(self, hair: Hair) -> List<Span> {
  claim are_apart(result, hair.length_mm)
  claim every target: Span {
    if target.from_mm < target.to_mm <= hair.length_mm {
      @allow(hair, target) == any span in result {
        span.from_mm <= target.from_mm and target.to_mm <= span.to_mm
      }
    }
  }

  widest = hair.treatments.filter_map(
    treatment => @conflicts_with(hair, treatment).max_by(it => it.reach())
  )
  spans_clear_of(widest, hair.length_mm)
}

spec fn Conflict.is_near(self, from_mm: Int, to_mm: Int) -> Bool {
  @span.from_mm < to_mm + @reach() and from_mm < @span.to_mm + @reach()
}

fn spans_clear_of(conflicts: [Conflict], length_mm: Length) -> List<Span> {
  proved require every it in conflicts { it.span.from_mm < it.span.to_mm }
  claim are_apart(result, length_mm)
  claim every target: Span {
    if target.from_mm < target.to_mm <= length_mm {
      (every it in conflicts { not it.is_near(target.from_mm, target.to_mm) })
        == any span in result {
          span.from_mm <= target.from_mm and target.to_mm <= span.to_mm
        }
    }
  }

  var spans = List<Span>()
  for mm in 0..length_mm {
    invariant are_apart(spans, mm)
    invariant every span in spans {
      every it in conflicts { not it.is_near(span.from_mm, span.to_mm) }
    }

    invariant every span in spans {
      span.to_mm == mm or any it in conflicts { it.is_near(span.to_mm, span.to_mm + 1) }
    }

    invariant every at in 0..mm {
      (any it in conflicts { it.is_near(at, at + 1) }) or any span in spans { span.includes(at) }
    }

    here = Span { from_mm: mm, to_mm: mm + 1 }
    if conflicts.any(conflict => conflict.rules_out(here)) { continue }
    if spans.last()?.to_mm == mm { spans[spans.size - 1].to_mm = mm + 1 } else { spans.push(here) }
  }

  spans
}

// Whether the timing is for one of these kinds, which are those that might be on some hair.
pub spec fn Timing.is_for(self, kinds: [Kind]) -> Bool { kinds.has(@over) or kinds.has(:unknown) }

fn Timing.applies_to(self, kinds: [Kind]) -> Bool {
  claim result == @is_for(kinds)

  kinds.any(kind => might_be(kind, @over))
}

// The lowest limit for any of these kinds.
pub fn Instructions.limit_over(self, kinds: [Kind]) -> Minutes {
  claim result <= @limit_minutes
  claim every timing in @timings {
    if timing.is_for(kinds) { result <= timing.limit_minutes }
  }

  claim result == @limit_minutes
    or any timing in @timings { timing.is_for(kinds) and result == timing.limit_minutes }

  var limit = @limit_minutes
  for timing in @timings {
    if timing.applies_to(kinds) { limit = min(limit, timing.limit_minutes) }
  }

  limit
}

// Where several timings apply, the shortest is the gentlest.
pub fn Instructions.minutes_over(self, kinds: [Kind]) -> Minutes {
  claim every timing in @timings {
    if timing.is_for(kinds) { result <= timing.minutes }
  }

  claim if any timing in @timings { timing.is_for(kinds) } {
    any timing in @timings { timing.is_for(kinds) and result == timing.minutes }
  } else {
    result == @minutes
  }

  applying = @timings.filter(timing => timing.applies_to(kinds))
  applying.map(timing => timing.minutes).min() else @minutes
}

// Why a part needs a trial strand. The first that applies is given.
pub type Doubt = failed_before | limited_before | uncertain_history | no_timing | instructions_ask

// Whether nobody can time the product over this kind of treatment without a trial strand.
pub spec fn Instructions.leave_open(self, kind: Kind) -> Bool {
  kind is :unknown
    or (every timing in @timings { timing.over != kind })
    or any timing in @timings { timing.over == kind and timing.needs_trial }
}

// Why this hair needs a trial strand, or none if it doesn't.
pub fn Instructions.doubt_about(self, contents: Contents) -> Doubt? {
  claim (result is not none)
    == (contents.possible != contents.certain
      or any kind in contents.possible { @leave_open(kind) })

  if contents.is_doubtful() {
    :uncertain_history
  } else if not contents.possible.all(kind => @timings.any(timing => timing.over == kind)) {
    :no_timing
  } else if @timings.any(timing => timing.needs_trial and timing.applies_to(contents.possible)) {
    :instructions_ask
  } else {
    none
  }
}
