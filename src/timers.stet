// A schedule as the steps that the stylist follows, and their timers once the work has started.
import json { Json }
import ./hair { Span }
import ./schedule { Elapsed, Pace, Schedule }
import ./sections { Section }

pub type Action = apply | rinse

// Its minutes count from the start of the first step.
pub data Step { action: Action, sections: List<Span>, start_minute: Elapsed, end_minute: Int }

pub data Order is Json { steps: List<Step> }

// Whether each part is in the pass that the schedule gives it and in no other, the passes are in
// order, and the last step is the schedule's rinse.
pub spec fn Order.follows(self, parts: [Section], found: Schedule, pace: Pace) -> Bool {
  found.starts.size == parts.size
    and @steps.last() is some(rinse)
    and rinse.action is :rinse
    and rinse.sections == parts.map(part => part.span)
    and rinse.start_minute == found.rinse_starts
    and rinse.end_minute == found.rinse_ends
    and (every pass in @passes() { pass.is_pass_of(parts, found, pace) })
    and (every j in 0..@steps.size - 1 {
      every i in 0..j { @steps[i].start_minute < @steps[j].start_minute }
    })
    and every i in 0..parts.size {
      any pass in @passes() { pass.sections.has(parts[i].span) }
    }
}

pub spec fn Order.passes(self) -> [Step] { @steps[..max(@steps.size - 1, 0)] }

spec fn Step.is_pass_of(self, parts: [Section], found: Schedule, pace: Pace) -> Bool {
  found.starts.size == parts.size
    and @action is :apply
    and found.starts.has(@start_minute)
    and @end_minute == @start_minute + pace.apply_minutes
    and every span in @sections {
      any i in 0..parts.size { parts[i].span == span and found.starts[i] == @start_minute }
    }
}

pub fn order(parts: [Section], found: Schedule, pace: Pace) -> Order {
  require found.starts.size == parts.size
  claim result.follows(parts, found, pace)

  var starts = found.starts.sorted()
  starts.dedup()
  var steps = starts.map(start => Step {
    action: :apply,
    sections: spans_starting_at(start, parts, found),
    start_minute: start,
    end_minute: start + pace.apply_minutes,
  })

  steps.push(Step {
    action: :rinse,
    sections: parts.map(part => part.span),
    start_minute: found.rinse_starts,
    end_minute: found.rinse_ends,
  })

  Order { steps }
}

fn spans_starting_at(start: Elapsed, parts: [Section], found: Schedule) -> List<Span> {
  require found.starts.size == parts.size
  claim every span in result {
    any i in 0..parts.size { parts[i].span == span and found.starts[i] == start }
  }

  claim every i in 0..parts.size {
    if found.starts[i] == start { result.has(parts[i].span) }
  }

  var spans = List<Span>()
  for i, part in parts {
    if found.starts[i] == start { spans.push(part.span) }
  }

  spans
}

pub type ExtraMinutes = Int where 1 <= it <= 30

// Once the product is on the hair, only the rinse can move, whatever else is changed later.
pub data Application {
  started: Moment,
  order: Order,
  // An older build saved neither of these, which client/older_timers.stet makes up for.
  latest_end: Int? = none,  // the minute by which the limits at the start needed the rinse to end
  entry_id: Text? = none,   // the product's own entry in the history
}

pub fn Application.rinse(self) -> Step { @order.steps.last() else panic("an order has a rinse") }

pub fn Application.put_off_rinse(edit self, minutes: ExtraMinutes) {
  edit rinse = @order.steps[@order.steps.size - 1]
  rinse.start_minute += minutes
  rinse.end_minute += minutes
}

// `seconds_until_start` is 0 once the step is due.
pub data Timer {
  action: Action,
  sections: List<Span>,
  starts_at: Moment,
  ends_at: Moment,
  seconds_until_start: Int,
}

pub data Timers is Json { timers: List<Timer> }

pub fn Application.at(self, minute: Int) -> Moment { @started + 1m * minute }

pub fn Application.is_running(self, now: Moment) -> Bool {
  claim result == any step in @order.steps { now < @started + 60s * step.end_minute }

  @order.steps.any(step => now < @at(step.end_minute))
}

// Whether there's a timer for each step, at that step's minutes after the start. Countdowns are
// rounded down, so that they never make the rinse late.
pub spec fn Timers.are_of(self, application: Application, now: Moment) -> Bool {
  @timers.size == application.order.steps.size and every i, step in application.order.steps {
    @timers[i].action == step.action
      and @timers[i].sections == step.sections
      and @timers[i].starts_at == application.started + 60s * step.start_minute
      and @timers[i].ends_at == application.started + 60s * step.end_minute
      and @timers[i].seconds_until_start
        == max(@timers[i].starts_at.micros() - now.micros(), 0) / 1_000_000
  }
}

pub fn Application.timers(self, now: Moment) -> Timers {
  claim result.are_of(self, now)

  timers = @order.steps.map(step => Timer {
    action: step.action,
    sections: step.sections,
    starts_at: @at(step.start_minute),
    ends_at: @at(step.end_minute),
    seconds_until_start: max((@at(step.start_minute) - now).seconds(), 0),
  })

  Timers { timers }
}
