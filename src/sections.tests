import random
import ./hair { Ages, Growth, Haircut, max_length_mm, Millimeters, Treatment }
import ./samples { hair_of, span, treated }

fn section(
  from_mm: Millimeters,
  to_mm: Millimeters,
  possible: List<Kind>,
  certain: List<Kind>,
) -> Section {
  Section { span: span(from_mm, to_mm), contents: Contents { possible, certain } }
}

test "untreated hair is one section" { expect map(hair_of(300)) == [section(0, 300, [], [])] }

test "fresh roots, dyed middles and ends that were bleached two years ago" {
  expect map(hair_of(450, [treated(:permanent_dye, 90), treated(:bleach, 720)])) == [
    section(0, 30, [], []),
    section(30, 45, [:permanent_dye], []),
    section(45, 240, [:permanent_dye], [:permanent_dye]),
    section(240, 360, [:permanent_dye, :bleach], [:permanent_dye]),
    section(360, 450, [:permanent_dye, :bleach], [:permanent_dye, :bleach]),
  ]
}

test "a target cuts the sections that it overlaps, and leaves out those that it only touches" {
  mapped = map(hair_of(450, [treated(:perm, 90)]))
  expect parts_in(span(0, 450), mapped) == mapped
  expect parts_in(span(30, 45), mapped) == [mapped[1]]
  expect parts_in(span(29, 40), mapped) == [section(29, 30, [], []), section(30, 40, [:perm], [])]
  expect parts_in(span(100, 101), mapped) == [section(100, 101, [:perm], [:perm])]
}

test "repeats of one treatment don't divide the hair further" {
  expect map(hair_of(450, [treated(:henna, 0), treated(:henna, 90)])).size == 1
}

test "a treatment that nobody can name is doubtful even where it's sure to be" {
  expect map(hair_of(100, [treated(:unknown, 0)]))[0].contents.is_doubtful()
  expect not map(hair_of(100, [treated(:henna, 0)]))[0].contents.is_doubtful()
}

// A strand that lives through its history a day at a time. It's in thirtieths of a millimeter from
// the tip to the scalp, and each has a bit for each kind of treatment that it got.
type Strand { ticks: List<u16> = [] }

fn Strand.marks_at(self, from_scalp: Int) -> u16 { @ticks[@ticks.size - 1 - from_scalp] }

fn Strand.treat(edit self, kind: Kind, applied: Span) {
  for from_scalp in applied.from_mm * 30..min(applied.to_mm * 30, @ticks.size) {
    @ticks[@ticks.size - 1 - from_scalp] |= bit(kind)
  }
}

fn Strand.cut(edit self, left_mm: Int) {
  @ticks.remove_range(0, max(@ticks.size - left_mm * 30, 0))
}

fn bit(kind: Kind) -> u16 { u16(1) << Int(kind) }

fn recalled(age: Int, edit rng: random.Rng) -> Ages {
  if rng.below(2) == 0 { return Ages { least: age, most: age } }
  Ages { least: max(age - rng.below(20), 0), most: age + rng.below(20) }
}

test "the map is true of a strand that grows unevenly, and is treated and cut" (seed: u64) {
  var rng = random.new(seed), strand = Strand { ticks: List.filled(3_000, u16(0)) }
  var treatments = List<Treatment>(), haircuts = List<Haircut>()
  (slowest, spread, habit) = (1 + rng.below(15), rng.below(10), rng.below(3))
  for age in reverse 0..300 {
    strand.ticks.grow_by(slowest + [0, spread, rng.below(spread + 1)][habit], 0)
    if rng.below(50) == 0 {
      (kind, from_mm) = (Kind.all[rng.below(Kind.all.size)], rng.below(2) * rng.below(40))
      applied =
        span(from_mm, if rng.below(2) == 0 { max_length_mm } else { from_mm + 1 + rng.below(40) })
      strand.treat(kind, applied)
      treatments.push(Treatment { kind, ages: recalled(age, edit rng), applied })
    }

    if age > 30 and rng.below(80) == 0 {
      left_mm = rng.below(120)
      strand.cut(left_mm)
      if rng.below(4) > 0 {
        haircuts.push(Haircut { ages: recalled(age, edit rng), left_mm })
      }
    }
  }

  growth = Growth { slowest, fastest: slowest + spread }
  hair_today = Hair { length_mm: strand.ticks.size / 30, growth, treatments, haircuts }
  expect haircuts.all(cut => hair_today.can_follow(cut))

  var reached = 0
  for each in map(hair_today) {
    expect each.span.from_mm == reached
    reached = each.span.to_mm
    possible = each.contents.possible.sum(kind => bit(kind))
    certain = each.contents.certain.sum(kind => bit(kind))
    for from_scalp in each.span.from_mm * 30..reached * 30 {
      marks = strand.marks_at(from_scalp)
      expect (marks & possible) == marks and (marks & certain) == certain
    }
  }

  expect reached == hair_today.length_mm
}
