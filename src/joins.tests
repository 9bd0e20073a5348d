import ./samples { clean, date, hesitating, in_sample, slipping, verses }

test "a join is practiced until it's clean on three later days" {
  var join = Join { verses: verses(95, 1, 2) }
  join.hear(in_sample(slipping(clean(95, 1, 3), 2, 1, "x")), date(0))
  for (day, left) in [(0, 3), (1, 2), (1, 2), (0, 2), (7, 1), (8, 0), (9, 0)] {
    join.hear(in_sample(clean(95, 1, 2)), date(day))
    expect join.clean_days_left() == left
  }

  join.hear(in_sample(hesitating(clean(95, 1, 2), 2, 1)), date(9))
  expect (join.times_heard, join.hesitations, join.slips, join.clean_days_left()) == (9, 1, 1, 3)
}

test "marks elsewhere in its verses aren't the join's" {
  var join = Join { verses: verses(95, 1, 2) }
  join.hear(in_sample(hesitating(slipping(clean(95, 1, 2), 2, 2, "x"), 1, 1)), date(0))
  expect join == Join { verses: verses(95, 1, 2), times_heard: 1 }
}

test "the worst joins are practiced first" {
  practice = drill.after_stumble(date(0))
  all = [
    Join { verses: verses(95, 1, 2), slips: 1, drill: practice },
    Join { verses: verses(95, 2, 3), slips: 9 },
    Join { verses: verses(95, 3, 4), slips: 1, hesitations: 1, drill: practice },
  ]

  expect due(all, 5) == [all[2], all[0]]
  expect due(all, 1) == [all[2]]
}
