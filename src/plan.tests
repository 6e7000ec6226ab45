import ./hair { Millimeters }
import ./samples { facts_about, span, treated }

fn passed(
  from_mm: Millimeters,
  to_mm: Millimeters,
  minutes: Minutes,
  limit_minutes: Minutes? = none,
) -> Trial {
  Trial { span: span(from_mm, to_mm), revision: 0, minutes, limit_minutes }
}

// Fresh roots, dyed middles and bleached ends, with doubt at 30 to 45 mm and at 240 to 360 mm.
fn village(trials: List<Trial>) -> Facts {
  facts_about([treated(:permanent_dye, 90), treated(:bleach, 720)], trials)
}

fn requested(facts: Facts) -> List<Span> {
  :test(requests) = decide(facts).advice else return []
  requests.map(request => request.span)
}

test "untreated hair goes straight to a schedule, once the questions are over" {
  expect decide(facts_about([])).advice
    == :apply(Schedule { starts: [0], rinse_starts: 35, rinse_ends: 37 })
  expect decide(Facts { ..facts_about([]), known_days: 1349 }).advice is :ask(_)
}

test "each doubtful section needs a trial that covers all of it" {
  expect requested(village([])) == [span(30, 45), span(240, 360)]
  expect requested(village([passed(30, 45, 20), passed(241, 360, 10)])) == [span(240, 360)]
  expect requested(village([passed(30, 45, 20), passed(240, 359, 10)])) == [span(240, 360)]
}

test "a section is timed by its latest trial, or else by the instructions" {
  trials = [passed(30, 45, 12), passed(240, 360, 10), passed(30, 45, 25)]
  expect decide(village(trials)).advice
    == :apply(Schedule { starts: [0, 5, 10, 20, 20], rinse_starts: 35, rinse_ends: 37 })
}

test "a trial doesn't vouch for corrected instructions, but its limit still holds" {
  corrected = Facts { ..village([passed(30, 45, 20, 28)]), revision: 1 }
  expect decide(corrected).advice is :test([TrialRequest { limit_minutes: 28, .. }, _])
}

test "a trial can't raise a limit" {
  expect decide(village([passed(30, 45, 20), passed(240, 360, 14, 60)])).advice
    == :postpone([:over_limit(span(240, 360), Window { minutes: 14, limit_minutes: 20 })])
}

test "sections that each fit, but not together, are a reason to postpone" {
  expect decide(village([
    passed(30, 45, 20, 27),
    passed(45, 240, 18, 25),
    passed(240, 360, 10),
  ])).advice == :postpone([:no_order])
}

test "no trial overrides a restriction or a failed trial" {
  everywhere = [passed(0, 450, 10)]
  expect decide(facts_about([treated(:henna, 1349)], everywhere)).advice
    is :postpone([:restricted(_)])
  expect decide(facts_about([treated(:henna, 1350)], everywhere)).advice is :apply(_)
  expect decide(Facts { ..village(everywhere), failures: [span(0, 30)] }).advice
    == :postpone([:trial_failed(span(0, 30))])
}

test "an earlier trial counts for each section that it overlaps, and the lowest limit holds" {
  findings = [
    Finding { span: span(29, 45), outcome: :limited(40) },
    Finding { span: span(0, 30), outcome: :limited(25) },
    Finding { span: span(44, 46), outcome: :failed },
    Finding { span: span(450, 450), outcome: :limited(1) },
  ]

  expect decide(Facts { ..village([passed(240, 360, 10)]), findings }).advice == :test([
    TrialRequest { span: span(0, 30), doubt: :limited_before, limit_minutes: 25 },
    TrialRequest { span: span(30, 45), doubt: :failed_before, limit_minutes: 35 },
    TrialRequest { span: span(45, 240), doubt: :failed_before, limit_minutes: 35 },
  ])
}

fn Facts.aimed_at(self, from_mm: Millimeters, to_mm: Millimeters) -> Facts {
  Facts { ..self, target: span(from_mm, to_mm) }
}

test "only the target's parts need trials, and a pass need only cover a part" {
  expect requested(village([]).aimed_at(40, 250)) == [span(40, 45), span(240, 250)]
  expect requested(village([passed(40, 45, 20)]).aimed_at(40, 250)) == [span(240, 250)]
  expect requested(village([passed(40, 45, 20)]).aimed_at(39, 240)) == [span(39, 45)]
  expect decide(village([]).aimed_at(45, 240)).advice
    == :apply(Schedule { starts: [0], rinse_starts: 25, rinse_ends: 27 })
}

test "a limit counts for a part that it overlaps, and not for the rest of its section" {
  limited = facts_about([], [passed(100, 200, 10, 20)])
  expect decide(limited.aimed_at(0, 100)).advice is :apply(Schedule { rinse_ends: 37, .. })
  expect decide(limited.aimed_at(200, 450)).advice is :apply(Schedule { rinse_ends: 37, .. })
  expect decide(limited.aimed_at(50, 101)).advice
    == :postpone([:over_limit(span(50, 101), Window { minutes: 30, limit_minutes: 20 })])
}

test "a failure or a restriction outside the target still postpones" {
  expect decide(Facts { ..facts_about([]), failures: [span(400, 450)] }.aimed_at(0, 30)).advice
    == :postpone([:trial_failed(span(400, 450))])
  expect decide(facts_about([treated(:henna, 1349)]).aimed_at(0, 30)).advice
    is :postpone([:restricted(_)])
}
