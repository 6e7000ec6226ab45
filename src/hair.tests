import ./samples { cut_to, exactly, hair_of, span, treated }

test "a treatment moves outward by between the slowest and the fastest growth" {
  dye = treated(:permanent_dye, 90)
  expect hair_of(400).possible_span(dye) == span(30, 400)
  expect hair_of(400).certain_span(dye) == span(45, 400)
}

test "a root touch-up becomes a band" {
  roots = Treatment { ..treated(:bleach, 90), applied: span(0, 20) }
  expect hair_of(400).possible_span(roots) == span(30, 65)
  expect hair_of(400).certain_span(roots) == span(45, 50)
}

test "a vague date widens the doubt, and part of a millimeter counts as doubtful" {
  dye = Treatment { ..treated(:permanent_dye, 0), ages: Ages { least: 61, most: 121 } }
  expect hair_of(400).possible_span(dye) == span(20, 400)
  expect hair_of(400).certain_span(dye) == span(61, 400)
}

test "a treatment is gone only once the slowest growth has carried it past the tips" {
  expect hair_of(100).possible_span(treated(:henna, 299)) == span(99, 100)
  expect hair_of(100).possible_span(treated(:henna, 300)).is_empty()
  expect hair_of(100).horizon() == 300
}

test "a short haircut removes what the growth rates alone would leave in doubt" {
  henna = treated(:henna, 360)
  expect hair_of(150).possible_span(henna) == span(120, 150)
  expect hair_of(150, [], [cut_to(10, 330)]).possible_span(henna).is_empty()
  expect hair_of(150, [], [cut_to(10, 330)]).horizon() == 360
}

test "a haircut removes nothing that may have come after it" {
  shave = Haircut { ages: Ages { least: 300, most: 361 }, left_mm: 0 }
  expect hair_of(150, [], [shave]).possible_span(treated(:henna, 360)) == span(120, 150)
}

test "hair can't be longer than a cut and the fastest growth allow" {
  expect hair_of(115).can_follow(cut_to(100, 30))
  expect not hair_of(116).can_follow(cut_to(100, 30))
}

test "the horizon is the first age at which a treatment is gone" (hair: Hair) {
  horizon = hair.horizon()
  expect hair.possible_span(treated(:henna, horizon)).is_empty()
  if horizon > 0 {
    expect not hair.possible_span(treated(:henna, horizon - 1)).is_empty()
  }
}
