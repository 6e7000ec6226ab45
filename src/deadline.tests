import ./earlier { Finding }
import ./hair { Treatment }
import ./plan { Trial }
import ./samples { facts_about, span, treated }
import ./timers { Step }

// The roots go on at minute 0, and the next 15 mm at minute 10.
fn touch_up() -> Order {
  (roots, rest) = (span(0, 30), span(30, 45))
  Order {
    steps: [
      Step { action: :apply, sections: [roots], start_minute: 0, end_minute: 5 },
      Step { action: :apply, sections: [rest], start_minute: 10, end_minute: 15 },
      Step { action: :rinse, sections: [roots, rest], start_minute: 35, end_minute: 37 },
    ],
  }
}

fn latest_with(
  treatments: List<Treatment> = [],
  trials: List<Trial> = [],
  findings: List<Finding> = [],
) -> Int {
  facts = facts_about(treatments, trials)
  latest_end(touch_up(), Facts { ..facts, target: span(0, 45), revision: 1, findings })
}

test "a limit counts from the start of the first pass that might touch its hair" {
  expect latest_with() == 45
  expect latest_with([treated(:bleach, 89)]) == 20
  expect latest_with([treated(:bleach, 90)]) == 30
  expect latest_with([treated(:unknown, 134)]) == 30
  expect latest_with([treated(:bleach, 135)]) == 45
}

test "a trial's limit counts just where it overlaps, whether it's this consultation's or earlier" {
  (tested, latest) = each((span(29, 31), 25), (span(30, 300), 35), (span(45, 300), 45))
  trial = Trial { span: tested, revision: 0, minutes: 10, limit_minutes: 25 }
  expect latest_with(trials: [trial]) == latest
  expect latest_with(trials: [Trial { ..trial, limit_minutes: 60 }]) == 45
  expect latest_with(findings: [Finding { span: tested, outcome: :limited(25) }]) == latest
  expect latest_with(findings: [Finding { span: tested, outcome: :failed }]) == 45
}
