import ./samples { clean, date, hesitating, in_sample, slipping, verses }

fn confused() -> Confusion {
  after_slip(Verse { surah: 103, number: 3 }, Verse { surah: 95, number: 6 }, 0, date(0))
}

test "a side gains a day only if it's clean, and reached from the verse before" {
  (recited, days_left) = each(
    (clean(95, 5, 6), 2),
    (hesitating(clean(95, 1, 8), 7, 1), 2),
    (hesitating(clean(95, 1, 8), 6, 6), 3),
    (slipping(clean(95, 5, 6), 5, 4, "x"), 2),
    (slipping(clean(95, 5, 6), 5, 5, "x"), 3),
    (clean(95, 6, 8), 3),
    (clean(109, 1, 6), 3),
  )

  var pair = confused()
  pair.hear(in_sample(recited), [verses(95, 1, 8), verses(103, 1, 3)], date(1))
  expect pair.sides.map(side => side.drill.clean_days_left) == [days_left, 3]
}

test "a pair comes back when its other verse is learned" {
  learned = [verses(95, 6, 8)]
  var pair = confused()
  for day in 1..=3 {
    expect pair.is_due(learned)
    pair.hear(in_sample(clean(95, 6, 6)), learned, date(day))
  }

  expect not pair.is_due(learned)
  expect pair.is_due([verses(95, 6, 8), verses(103, 3, 3)])
}
