import ./samples { span, usual_pace }
import ./sections { Contents }

// The roots and the ends share the first pass, and the middles go on at minute 10.
fn sample_order() -> Order {
  mapped = [span(0, 30), span(30, 60), span(60, 90)].map(span => Section {
    span,
    contents: Contents { possible: [], certain: [] },
  })

  order(mapped, Schedule { starts: [0, 10, 0], rinse_starts: 35, rinse_ends: 37 }, usual_pace)
}

test "sections that start together share a pass, even if they aren't neighbors" {
  expect sample_order().steps.map(step => step.sections)
    == [[span(0, 30), span(60, 90)], [span(30, 60)], [span(0, 30), span(30, 60), span(60, 90)]]
}

test "the timers run until the rinse ends, and a countdown is never late" {
  started = Moment.epoch()
  application = Application { started, order: sample_order() }
  expect application.timers(started + 1us).timers.map(timer => timer.seconds_until_start)
    == [0, 599, 2_099]
  expect application.is_running(started + 37m - 1us)
  expect not application.is_running(started + 37m)
}
