import ./hair { Ages }
import ./samples { dye_instructions, hair_of, span, treated }

fn conflicts_with(treatment: Treatment) -> List<Conflict> {
  dye_instructions().conflicts(hair_of(100, [treatment]), span(0, 100))
}

fn surely(kinds: List<Kind>) -> Contents { Contents { possible: kinds, certain: kinds } }

fn maybe(kinds: List<Kind>) -> Contents { Contents { possible: kinds, certain: [] } }

test "a restricted treatment counts while one millimeter of it might be left" {
  expect conflicts_with(treated(:henna, 299)) == [
    Conflict {
      treatment: :henna,
      restriction: :henna,
      span: span(99, 100),
      days_left: none,
      clearance_mm: none,
    },
  ]

  expect conflicts_with(treated(:henna, 300)).is_empty()
  expect conflicts_with(treated(:bleach, 0)).is_empty()
}

test "a wait counts from the end of the latest day that the treatment could have been" {
  expect conflicts_with(treated(:perm, 13))[0].days_left == 2
  expect conflicts_with(treated(:perm, 14))[0].days_left == 1
  expect conflicts_with(treated(:perm, 15)).is_empty()
  vague = Treatment { ..treated(:perm, 0), ages: Ages { least: 10, most: 40 } }
  expect conflicts_with(vague)[0].days_left == 5
}

test "an unknown treatment meets every restriction, and the longest is reported" {
  expect conflicts_with(treated(:unknown, 3)) == [
    Conflict {
      treatment: :unknown,
      restriction: :henna,
      span: span(1, 100),
      days_left: none,
      clearance_mm: none,
    },
  ]
}

fn restricting(restrictions: Restrictions) -> Instructions {
  Instructions { ..dye_instructions(), restrictions }
}

fn on_henna(clearance_mm: Millimeters?, wait_days: WaitDays? = none) -> Restriction {
  Restriction { over: :henna, wait_days, clearance_mm }
}

// The henna might be on 100 to 170 mm.
const banded = hair_of(300, [Treatment { ..treated(:henna, 300), applied: span(0, 20) }])

test "a target may come as near as the clearance from either side, and no nearer" {
  mm = each(0, 20)
  rules = restricting([on_henna(mm)])
  expect rules.conflicts(banded, span(0, 100 - mm)).is_empty()
  expect rules.conflicts(banded, span(170 + mm, 300)).is_empty()
  for target in [span(0, 101 - mm), span(169 + mm, 300), span(120, 121), span(0, 300)] {
    expect rules.conflicts(banded, target).map(it => it.span) == [span(100, 170)]
  }
}

test "a restriction with no clearance holds from one end of the longest hair to the other" {
  tip = hair_of(2_000, [Treatment { ..treated(:henna, 0), applied: span(1_999, 2_000) }])
  expect restricting([on_henna(none)]).conflicts(tip, span(0, 1)).size == 1
  expect restricting([on_henna(1_998)]).conflicts(tip, span(0, 1)).is_empty()
}

test "a treatment that's cut away, or has had its wait, needs no clearance" {
  gone = hair_of(300, [treated(:henna, 900)])
  expect restricting([on_henna(2_000)]).conflicts(gone, span(0, 300)).is_empty()
  expect restricting([on_henna(20, 299)]).conflicts(banded, span(0, 300)).is_empty()
}

test "of the restrictions that the target breaks, the longest is reported, and then the strictest" {
  (restrictions, to_mm, days_left, clearance_mm) = each<(
    List<Restriction>,
    Millimeters,
    Int?,
    Millimeters?,
  )>(
    ([on_henna(10), on_henna(50, 309)], 90, 10, 50),
    ([on_henna(10), on_henna(50, 309)], 91, none, 10),
    ([on_henna(10), on_henna(50)], 91, none, 50),
    ([on_henna(2_000), on_henna(none)], 91, none, none),
  )

  rules = restricting(each(restrictions, restrictions.reversed()))
  expect rules.conflicts(banded, span(0, to_mm)).map(it => (it.days_left, it.clearance_mm))
    == [(days_left, clearance_mm)]
}

test "the allowed spans keep each treatment's widest clearance, and may be one millimeter" {
  expect restricting([]).allowed_spans(banded) == [span(0, 300)]
  expect restricting([on_henna(0)]).allowed_spans(banded) == [span(0, 100), span(170, 300)]
  expect restricting([on_henna(10), on_henna(99, 300)]).allowed_spans(banded)
    == [span(0, 1), span(269, 300)]
  expect restricting([on_henna(130)]).allowed_spans(banded) == []
  expect restricting([on_henna(0), on_henna(none, 300)]).allowed_spans(banded) == []
}

test "bands in any order leave just the hair that's clear of them all" {
  bands = [span(200, 210), span(50, 60), span(80, 90), span(55, 58), span(111, 120)]
  striped = hair_of(300, bands.map(applied => Treatment { ..treated(:henna, 0), applied }))
  expect restricting([on_henna(10)]).allowed_spans(striped)
    == [span(0, 40), span(100, 101), span(130, 190), span(220, 300)]
}

test "a section gets the lowest limit of anything that might be on it" {
  expect dye_instructions().limit_over([]) == 45
  expect dye_instructions().limit_over([:keratin]) == 45
  expect dye_instructions().limit_over([:permanent_dye]) == 35
  expect dye_instructions().limit_over([:permanent_dye, :bleach]) == 20
  expect dye_instructions().limit_over([:unknown]) == 20
}

test "a section gets the shortest time of anything on it" {
  expect dye_instructions().minutes_over([]) == 30
  expect dye_instructions().minutes_over([:permanent_dye, :bleach]) == 10
}

test "a trial is needed if the history is unsure, or the instructions are silent or ask for one" {
  expect dye_instructions().doubt_about(surely([])) is none
  expect dye_instructions().doubt_about(surely([:bleach])) is none
  expect dye_instructions().doubt_about(maybe([:bleach])) == :uncertain_history
  expect dye_instructions().doubt_about(surely([:bleach, :keratin])) == :no_timing
  expect dye_instructions().doubt_about(surely([:relaxer])) == :instructions_ask
}
