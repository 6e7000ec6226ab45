// Why the search finds a schedule whenever there is one, and never proposes a bad one.
part of schedule

// Whether `groups[need]` sums up the windows that need that many minutes.
spec fn are_groups_of(groups: [Group], windows: [Window], pace: Pace, most_wait: Int) -> Bool {
  groups.size == most_wait + 1
    and (every window in windows {
      window.minutes < groups.size
        and groups[window.minutes].count > 0
        and groups[window.minutes].longest_wait <= window.longest_wait(pace)
    })
    and (every group in groups { group.count <= windows.size })
    and every need in 0..groups.size {
      groups[need].longest_wait == most_wait or any window in windows {
        window.minutes == need and groups[need].longest_wait == window.longest_wait(pace)
      }
    }
}

// The most extra minutes that one group's parts can get between them.
const most_excess = max_length_mm * 720

// Whether the waits rise to `longest` at most, with room for a pass between each two.
spec fn are_spaced(waits: [Int], pace: Pace, longest: Int) -> Bool {
  (every wait in waits { 1 <= wait <= longest }) and every j in 0..waits.size {
    every i in 0..j { waits[i] + pace.apply_minutes <= waits[j] }
  }
}

// Whether the choice has a pass for every part that needs no more than `longest`.
spec fn Choice.serves(self, longest: Int, groups: [Group], pace: Pace) -> Bool {
  longest < groups.size
    and 0 <= @excess <= most_excess * longest
    and @waits.size <= longest
    and are_spaced(@waits, pace, longest)
    and every need in 1..longest + 1 {
      any wait in @waits { need <= wait <= groups[need].longest_wait }
    }
}

spec fn all_serve(best: [Choice?], groups: [Group], pace: Pace) -> Bool {
  every wait in 0..best.size {
    if best[wait] is some(choice) { choice.serves(wait, groups, pace) }
  }
}

// Whether a pass with `wait` can come before those of a choice whose longest wait is `shorter`, and
// take all the parts that need more than that.
spec fn can_extend(before: Choice?, shorter: Int, wait: Int, groups: [Group], pace: Pace) -> Bool {
  0 <= shorter < wait < groups.size
    and before is some(choice)
    and (choice.waits.is_empty() or wait - shorter >= pace.apply_minutes)
    and (any need in shorter + 1..wait + 1 { groups[need].count > 0 })
    and every need in shorter + 1..wait + 1 { groups[need].longest_wait >= wait }
}

spec fn misses_nothing(best: [Choice?], groups: [Group], pace: Pace) -> Bool {
  best.size > 0
    and (best[0] is some(first) and first.waits.is_empty())
    and every wait in 0..best.size {
      every shorter in 0..wait {
        if can_extend(best[shorter], shorter, wait, groups, pace) { best[wait] is not none }
      }
    }
}

spec fn Schedule.wait_of(self, i: Int, pace: Pace) -> Int {
  @rinse_starts - (@starts.get(i) else 0) - pace.apply_minutes
}

// Goes up through the waits of any suitable schedule, keeping those whose pass some part needs.
// Up to `at`, its longest wait is `latest` and the longest that's kept is `kept`, or 0 for none.
proof fn any_schedule_is_matched(
  other: Schedule,
  windows: [Window],
  pace: Pace,
  groups: [Group],
  best: [Choice?],
  kept: Int,
  latest: Int,
  at: Int,
) {
  require other.suits(windows, pace)
  require are_groups_of(groups, windows, pace, best.size - 1) and misses_nothing(best, groups, pace)
  require every window in windows { window.longest_wait(pace) < best.size }
  require 0 <= kept <= latest <= at < best.size and best[kept] is not none
  require latest == 0 or any i in 0..windows.size { other.wait_of(i, pace) == latest }
  require every i in 0..windows.size { not (latest < other.wait_of(i, pace) <= at) }
  require every window in windows { not (kept < window.minutes <= latest) }
  decreases best.size - at
  claim any wait in 0..best.size {
    best[wait] is not none and every window in windows { window.minutes <= wait }
  }

  next = at + 1
  if next == best.size {
    // No wait is left, so the kept passes serve every part.
    prove every window in windows { window.minutes <= kept }
  } else if every i in 0..windows.size { other.wait_of(i, pace) != next } {
    any_schedule_is_matched(other, windows, pace, groups, best, kept, latest, next)
  } else if every window in windows { not (latest < window.minutes <= next) } {
    any_schedule_is_matched(other, windows, pace, groups, best, kept, next, next)
  } else {
    // A part that needs more than `kept` waits for `next` or longer, so it can bear this pass.
    prove can_extend(best[kept], kept, next, groups, pace)
    any_schedule_is_matched(other, windows, pace, groups, best, next, next, next)
  }
}
