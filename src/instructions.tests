import ./hair { Ages }
import ./samples { dye_instructions, hair_of, span, treated }

fn conflicts_with(treatment: Treatment) -> List<Conflict> {
  dye_instructions().conflicts(hair_of(100, [treatment]))
}

fn surely(kinds: List<Kind>) -> Contents { Contents { possible: kinds, certain: kinds } }

fn maybe(kinds: List<Kind>) -> Contents { Contents { possible: kinds, certain: [] } }

test "a restricted treatment counts while one millimeter of it might be left" {
  expect conflicts_with(treated(:henna, 299))
    == [Conflict { treatment: :henna, restriction: :henna, span: span(99, 100), days_left: none }]

  expect conflicts_with(treated(:henna, 300)).is_empty()
  expect conflicts_with(treated(:bleach, 0)).is_empty()
}

test "a wait counts from the end of the latest day that the treatment could have been" {
  expect conflicts_with(treated(:perm, 13))[0].days_left == 2
  expect conflicts_with(treated(:perm, 14))[0].days_left == 1
  expect conflicts_with(treated(:perm, 15)).is_empty()
  vague = Treatment { ..treated(:perm, 0), ages: Ages { least: 10, most: 40 } }
  expect conflicts_with(vague)[0].days_left == 5
}

test "an unknown treatment meets every restriction, and the longest is reported" {
  expect conflicts_with(treated(:unknown, 3))
    == [Conflict { treatment: :unknown, restriction: :henna, span: span(1, 100), days_left: none }]
}

test "a section gets the lowest limit of anything that might be on it" {
  expect dye_instructions().limit_for(surely([])) == 45
  expect dye_instructions().limit_for(surely([:keratin])) == 45
  expect dye_instructions().limit_for(maybe([:permanent_dye])) == 35
  expect dye_instructions().limit_for(maybe([:permanent_dye, :bleach])) == 20
  expect dye_instructions().limit_for(maybe([:unknown])) == 20
}

test "a section gets the shortest time of anything on it" {
  expect dye_instructions().minutes_for(surely([])) == 30
  expect dye_instructions().minutes_for(surely([:permanent_dye, :bleach])) == 10
}

test "a trial is needed if the history is unsure, or the instructions are silent or ask for one" {
  expect dye_instructions().doubt_about(surely([])) is none
  expect dye_instructions().doubt_about(surely([:bleach])) is none
  expect dye_instructions().doubt_about(maybe([:bleach])) == :uncertain_history
  expect dye_instructions().doubt_about(surely([:bleach, :keratin])) == :no_timing
  expect dye_instructions().doubt_about(surely([:relaxer])) == :instructions_ask
}
