// A schedule as the steps that the stylist follows, and their timers once the work has started.
import json { Json }
import ./hair { Span }
import ./schedule { Elapsed, Pace, Schedule }
import ./sections { Section }

pub type Action = apply | rinse

// Its minutes count from the start of the first step.
pub data Step { action: Action, sections: List<Span>, start_minute: Elapsed, end_minute: Int }

pub data Order is Json { steps: List<Step> }

pub fn order(mapped: [Section], found: Schedule, pace: Pace) -> Order {
  require found.starts.size == mapped.size

  // The rinse is the schedule's, and no step starts on a section at another time than it says.
  claim result.steps.last() is some(last)
    and last.action is :rinse
    and last.end_minute == found.rinse_ends
  claim every step in result.steps {
    if step.action is :apply {
      every span in step.sections {
        any i in 0..mapped.size {
          mapped[i].span == span and found.starts[i] == step.start_minute
        }
      }
    }
  }

  var starts = found.starts.sorted()
  starts.dedup()
  var steps = starts.map(start => Step {
    action: :apply,
    sections: spans_starting_at(start, mapped, found),
    start_minute: start,
    end_minute: start + pace.apply_minutes,
  })

  steps.push(Step {
    action: :rinse,
    sections: mapped.map(section => section.span),
    start_minute: found.rinse_starts,
    end_minute: found.rinse_ends,
  })

  Order { steps }
}

fn spans_starting_at(start: Elapsed, mapped: [Section], found: Schedule) -> List<Span> {
  require found.starts.size == mapped.size
  claim every span in result {
    any i in 0..mapped.size { mapped[i].span == span and found.starts[i] == start }
  }

  var spans = List<Span>()
  for i, section in mapped {
    if found.starts[i] == start { spans.push(section.span) }
  }

  spans
}

// The order is fixed once the product is on the hair, whatever else is changed later.
pub data Application { started: Moment, order: Order }

// `seconds_until_start` is 0 once the step is due.
data Timer {
  action: Action,
  sections: List<Span>,
  starts_at: Moment,
  ends_at: Moment,
  seconds_until_start: Int,
}

pub data Timers is Json { timers: List<Timer> }

fn Application.at(self, minute: Int) -> Moment { @started + 1m * minute }

pub fn Application.is_running(self, now: Moment) -> Bool {
  @order.steps.any(step => now < @at(step.end_minute))
}

// Countdowns are rounded down, so that they never make the rinse late.
pub fn Application.timers(self, now: Moment) -> Timers {
  timers = @order.steps.map(step => Timer {
    action: step.action,
    sections: step.sections,
    starts_at: @at(step.start_minute),
    ends_at: @at(step.end_minute),
    seconds_until_start: max((@at(step.start_minute) - now).seconds(), 0),
  })

  Timers { timers }
}
