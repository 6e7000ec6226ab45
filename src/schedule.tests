import ./samples { usual_pace }

fn window(minutes: Minutes, limit_minutes: Minutes) -> Window { Window { minutes, limit_minutes } }

test "the section that needs longest goes first, and all are rinsed together" {
  expect find([window(30, 45), window(20, 35), window(10, 20)], usual_pace)
    == Schedule { starts: [0, 10, 20], rinse_starts: 35, rinse_ends: 37 }
}

test "applying and rinsing count toward the limit" {
  expect find([window(30, 37)], usual_pace) is not none
  expect find([window(30, 36)], usual_pace) is none
  expect find([window(1, 1)], usual_pace) is none
}

test "sections whose times are too close for two passes share one" {
  expect find([window(20, 45), window(19, 45)], usual_pace)?.starts == [0, 0]
}

test "a section starts early if a tighter one can't share its pass" {
  expect find([window(20, 45), window(18, 25)], usual_pace)?.starts == [0, 5]
  expect find([window(20, 27), window(18, 25)], usual_pace) is none
}

test "the longest times fit" {
  slow = Pace { apply_minutes: 120, rinse_minutes: 120 }
  expect find([window(480, 720), window(1, 720)], slow)?.rinse_ends == 720
}

// Tries every wait for each section in turn, and returns the least total of extra minutes.
fn least_excess(windows: [Window], pace: Pace, taken: List<Int> = []) -> Int? {
  first = windows.first() else return 0
  var totals = List<Int>()
  for wait in first.minutes..=first.limit_minutes {
    if pace.apply_minutes + wait + pace.rinse_minutes > first.limit_minutes { continue }
    if taken.any(other => other != wait and (other - wait).abs() < pace.apply_minutes) { continue }
    rest = least_excess(windows[1..], pace, taken + [wait]) else continue
    totals.push(wait - first.minutes + rest)
  }

  totals.min()
}

type Few = Int where 1 <= it <= 6
type Need = Int where 1 <= it <= 14

test "a schedule is found whenever there is one, and none has fewer extra minutes" (
  sections: [(Need, Few); 5],
  count: Few,
  apply_minutes: Few,
  rinse_minutes: Few,
) {
  pace = Pace { apply_minutes, rinse_minutes }
  windows = sections.first_items(count)
    .map(((need, slack)) => window(need, need + apply_minutes + rinse_minutes + slack - 1))

  excess = find(windows, pace).map(found => {
    found.starts.sum(start => found.rinse_starts - start - apply_minutes)
      - windows.sum(it => it.minutes)
  })

  expect excess == least_excess(windows, pace)
}
