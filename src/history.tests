import ./samples { span, usual_growth }

const march_1 = Date { year: 2027, month: 3, day: 1 }

fn days_ago(days: Int) -> Date { march_1.plus_days(-days) else panic("that's a date") }

fn between(most: Int, least: Int) -> Period {
  Period { earliest: days_ago(most), latest: days_ago(least) }
}

// Where some henna of 360 days ago might be on 150 mm of hair, which was shaved in this period.
fn henna_after_shave(period: Period) -> Span {
  henna = Treated { kind: :henna, period: between(360, 360), applied: whole_length }
  found = hair_on(march_1, 150, usual_growth, [
    Entry { id: "a", event: :haircut(Cut { period, left_mm: 0 }) },
    Entry { id: "b", event: :treatment(henna) },
  ])

  found.possible_span(found.treatments[0])
}

test "a saved haircut rules a treatment out only if it surely came after it" {
  expect henna_after_shave(between(360, 300)).is_empty()
  expect henna_after_shave(between(361, 300)) == span(120, 150)
}
