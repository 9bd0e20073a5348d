import ./recitation { Recitation }
import ./samples { clean, date, hesitating, in_sample, one_hesitation, slipping, verses }

fn passes_after(recitations: [Recitation]) -> Bool {
  var portion = Portion { passage: verses(95, 3, 5), assigned_on: date(0) }
  for recited in recitations { portion.hear(in_sample(recited), one_hesitation, date(0)) }
  portion.meets(one_hesitation)
}

test "a portion may have as many marks as the standard allows, and no more" {
  whole = clean(95, 3, 5)
  expect not passes_after([])
  expect passes_after([hesitating(whole, 3, 1)])
  expect not passes_after([hesitating(hesitating(whole, 3, 1), 5, 2)])
  expect not passes_after([whole, slipping(whole, 4, 1, "x")])
  expect passes_after([slipping(whole, 4, 1, "x"), whole])
}

test "marks in neighboring portions don't count against it" {
  expect passes_after([slipping(slipping(clean(95, 1, 8), 2, 1, "x"), 6, 1, "x")])
}

test "part of a portion can fail it, but can't pass it" {
  part = clean(95, 4, 6)
  expect not passes_after([part])
  expect passes_after([clean(95, 3, 5), part])
  expect not passes_after([clean(95, 3, 5), slipping(part, 4, 1, "x"), part])
}

test "a raised standard applies to a part that was heard after the whole" {
  lenient = Standard { max_slips: 1, max_hesitations: 2 }
  part = clean(95, 4, 4)
  marked = each(slipping(part, 4, 1, "x"), hesitating(hesitating(part, 4, 1), 4, 2))

  var portion = Portion { passage: verses(95, 3, 5), assigned_on: date(0) }
  for recited in [clean(95, 3, 5), marked, part] {
    portion.hear(in_sample(recited), lenient, date(0))
  }

  expect portion.meets(lenient) and not portion.meets(one_hesitation)

  portion.hear(in_sample(clean(95, 3, 5)), one_hesitation, date(0))
  expect portion.meets(one_hesitation)
}

test "a portion that an earlier build saved keeps all of its past" {
  (passage, stage) = (verses(95, 3, 5), Stage.secure(Approval { teacher: "ann", on: date(1) }))
  coverage = Coverage { on: date(4), verses_left: [5], last_complete: date(3) }
  marks = List.filled_by(5, i => Marks { slips: 2 * i, hesitations: 2 * i + 1 })
  saved = PortionV1 {
    passage,
    assigned_on: date(0),
    stage,
    latest: HearingV1 {
      on: date(3),
      is_whole: true,
      slips: 0,
      hesitations: 1,
      later_parts: marks[1],
    },
    earlier: HearingV1 {
      on: date(2),
      is_whole: false,
      slips: 4,
      hesitations: 5,
      later_parts: marks[3],
    },
    early_parts: marks[4],
    coverage,
  }

  grade = Grade {
    latest: Hearing { on: date(3), is_whole: true, marks: marks[0], later_parts: marks[1] },
    earlier: Hearing { on: date(2), is_whole: false, marks: marks[2], later_parts: marks[3] },
    early_parts: marks[4],
  }

  expect Portion.upgrade(saved) == Portion { passage, assigned_on: date(0), stage, grade, coverage }
}
