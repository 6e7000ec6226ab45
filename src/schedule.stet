// Finds an order of application in which every part gets the time that it needs, and none goes
// over its limit.
//
// The stylist makes one pass over the head at a time, covering some of the parts, and then
// rinses them all together. A part needs its minutes between the end of its pass and the start
// of the rinse. Its limit counts from the start of its pass to the end of the rinse, since the
// product is on some of the hair for all of that time.
part proofs/schedule

import json { Json }
import ./hair { max_length_mm }
import ./instructions { Minutes }

pub type StepMinutes = Int where 1 <= it <= 120
pub type Elapsed = Int where 0 <= it <= 1_000  // minutes since the first pass began

// How long this stylist takes over one pass, and over the rinse.
pub data Pace is Json { apply_minutes: StepMinutes, rinse_minutes: StepMinutes }

// What one part needs, and the most that it may have.
pub data Window { minutes: Minutes, limit_minutes: Minutes }

// `starts` has the start of each part's pass, in the order of the windows.
pub data Schedule { starts: List<Elapsed>, rinse_starts: Elapsed, rinse_ends: Elapsed }

// Whether the rinse has its time, and each pass ends before the next one starts.
pub spec fn Schedule.is_at(self, pace: Pace) -> Bool {
  @rinse_ends == @rinse_starts + pace.rinse_minutes and every one in @starts {
    every other in @starts {
      if one < other { one + pace.apply_minutes <= other }
    }
  }
}

pub spec fn Schedule.suits(self, windows: [Window], pace: Pace) -> Bool {
  @starts.size == windows.size
    and @is_at(pace)
    and (every i in 0..windows.size { @rinse_ends - @starts[i] <= windows[i].limit_minutes })
    and every i in 0..windows.size {
      @starts[i] + pace.apply_minutes + windows[i].minutes <= @rinse_starts
    }
}

// Returns the schedule that keeps the parts closest to the minutes that they need, or none if
// there's no schedule at all.
pub fn find(windows: [Window], pace: Pace) -> Schedule? {
  require 1 <= windows.size <= max_length_mm
  claim never panics
  claim if result is some(found) { found.suits(windows, pace) }
  claim if result is none {
    every other: Schedule { not other.suits(windows, pace) }
  }

  waits = try best_waits(windows, pace)
  longest = waits.last() else panic("there's a pass")
  starts = windows.map(window => {
    wait = waits.first_where(wait => wait >= window.minutes) else panic("every part has a pass")
    Elapsed(longest - wait)
  })

  rinse_starts = longest + pace.apply_minutes
  found = Schedule { starts, rinse_starts, rinse_ends: rinse_starts + pace.rinse_minutes }
  if not found.is_sound(windows, pace) { panic("the search proposed an unsafe schedule") }
  found
}

// `find` never panics, so the search is proved to pass this. It's a plainer thing to check by eye.
fn Schedule.is_sound(self, windows: [Window], pace: Pace) -> Bool {
  claim result == @suits(windows, pace)

  if @starts.size != windows.size or @rinse_ends != @rinse_starts + pace.rinse_minutes {
    return false
  }

  for i, window in windows {
    if @rinse_ends - @starts[i] > window.limit_minutes { return false }
    if @rinse_starts - @starts[i] - pace.apply_minutes < window.minutes { return false }
  }

  @starts.all(
    one => @starts.all(other => one == other or (one - other).abs() >= pace.apply_minutes)
  )
}

// The longest that the part can wait between its pass and the rinse.
pub fn Window.longest_wait(self, pace: Pace) -> Int {
  @limit_minutes - pace.apply_minutes - pace.rinse_minutes
}

// The parts that need the same number of minutes, and the longest wait that all of them can
// bear.
data Group { count: Size = 0, longest_wait: Int }

// The passes' waits in rising order, and the minutes that they give beyond what's needed.
data Choice { waits: List<Int>, excess: Int }

// Chooses how long each pass waits for the rinse. A part joins the pass with the shortest wait
// that's enough for it, so a pass takes those that need more than the next shorter wait.
fn best_waits(windows: [Window], pace: Pace) -> List<Int>? {
  require 1 <= windows.size <= max_length_mm
  claim never panics
  claim if result is none {
    every other: Schedule { not other.suits(windows, pace) }
  }

  claim if result is some(waits) {
    are_spaced(waits, pace, 720 - pace.apply_minutes - pace.rinse_minutes)
      and every window in windows {
        any wait in waits { window.minutes <= wait <= window.longest_wait(pace) }
      }
  }

  most_wait = try windows.map(window => window.longest_wait(pace)).max()
  most_needed = try windows.map(window => window.minutes).max()
  if most_needed > most_wait { return none }

  var groups = List.filled(most_wait + 1, Group { longest_wait: most_wait })
  for at, window in windows {
    invariant are_groups_of(groups, windows[..at], pace, most_wait)

    edit group = groups[window.minutes]
    group.count += 1
    group.longest_wait = min(group.longest_wait, window.longest_wait(pace))
  }

  // best[wait] has a pass with that wait, and serves every part that needs no more than that.
  var best: List<Choice?> = [Choice { waits: [], excess: 0 }]
  for wait in 1..most_wait + 1 {
    invariant best.size == wait and misses_nothing(best, groups, pace)
    invariant all_serve(best, groups, pace)

    best.push(best_ending_at(wait, best, groups, pace))
  }

  prove every other: Schedule {
    if other.suits(windows, pace) {
      any wait in most_needed..best.size { best[wait] is not none }
    }
  } by {
    any_schedule_is_matched(other, windows, pace, groups, best, 0, 0, 0)
  }

  complete = best[most_needed..].filter_map(choice => choice)
  complete.min_by(choice => choice.excess)?.waits
}

fn best_ending_at(wait: Int, best: [Choice?], groups: [Group], pace: Pace) -> Choice? {
  require wait == best.size and wait < groups.size <= 720
  proved require all_serve(best, groups, pace)
  proved require every group in groups { group.count <= max_length_mm }
  claim never panics
  claim if result is some(choice) { choice.serves(wait, groups, pace) }
  claim every shorter in 0..wait {
    if can_extend(best[shorter], shorter, wait, groups, pace) { result is not none }
  }

  var winner: Choice? = none, count = 0, excess = 0
  for shorter in reverse 0..wait {
    invariant count >= 0 and every need in shorter + 1..wait + 1 { groups[need].count <= count }
    invariant count <= max_length_mm * (wait - shorter)
    invariant 0 <= excess <= most_excess * (wait - shorter)

    group = groups[shorter + 1]
    if group.longest_wait < wait { break }
    count += group.count
    excess += group.count * (wait - shorter - 1)

    before = best[shorter] else continue
    has_room = before.waits.is_empty() or wait - shorter >= pace.apply_minutes
    is_better = winner is not some(known) or before.excess + excess < known.excess
    if count > 0 and has_room and is_better {
      winner = Choice { waits: before.waits + [wait], excess: before.excess + excess }
    }
  }

  winner
}
