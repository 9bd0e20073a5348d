import ./passage { Verse }
import ./portion { Approval, Basis, Coverage }
import ./recitation { Recitation }
import ./samples { clean, date, hesitating, in_sample, one_hesitation, strict, verses }

const whole = clean(95, 1, 3)
const stumbling = hesitating(whole, 2, 1)

fn heard(recited: Recitation, day: Int, take mixups: List<Mixup> = []) -> Step {
  marked = in_sample(recited)
  :heard(Counted {
    id: "id",
    marked,
    mixups,
    on: date(day),
    standard: strict,
    learned: recited.passage,
  })
}

// The steps' positions are 0, 2, 4 and so on.
fn ledger_of(steps: [Step]) -> Ledger {
  Ledger { opening: Progress {}, steps: List.filled_by(steps.size, i => ("{2 * i}", steps[i])) }
}

fn secured(take basis: Basis?) -> Portion {
  approval = Approval { teacher: "teacher", on: date(0), basis }
  Portion { passage: whole.passage, assigned_on: date(0), stage: :secure(approval) }
}

test "a secure mark goes by the recitations before it, and the standard of its own time" {
  (position, standard, stays) =
    each(("3", strict, false), ("3", one_hesitation, true), ("5", strict, true))
  ledger = ledger_of([whole, stumbling, whole, stumbling].map(recited => heard(recited, 0)))
  portion = secured(Basis { position, standard })
  expect ledger.regraded(portion, "1", date(0)).stage == if stays { portion.stage } else { :recent }
}

test "a mark that's older than the change stays, however the portion has gone since" {
  portion = secured(each<Basis?>(none, Basis { position: "1", standard: strict }))
  expect ledger_of([heard(stumbling, 0)]).regraded(portion, "2", date(0)).stage == portion.stage
}

test "a portion is new again only if it's the last assigned, and not even a part has been heard" {
  recent = Portion { passage: whole.passage, assigned_on: date(0), stage: :recent }
  elsewhere = ledger_of([heard(clean(95, 4, 4), 0)])
  expect elsewhere.regraded(recent, "1", date(0)).stage == :new
  expect elsewhere.regraded(recent, "1", date(1)) == recent
  expect elsewhere.regraded(Portion { ..recent, assigned_on: none }, "1", none).stage == :recent

  coverage = Coverage { on: date(0), verses_left: [1, 2], last_complete: none }
  expect ledger_of([heard(clean(95, 3, 4), 0)]).regraded(recent, "1", date(0))
    == Portion { ..recent, coverage }
}

test "closing the first steps doesn't change what a ledger comes to" {
  mixup = Mixup { meant: Verse { surah: 95, number: 2 }, spoken: Verse { surah: 103, number: 2 } }
  full = ledger_of([
    heard(stumbling, 0, [mixup]),
    :dismissed("95.2-103.2"),
    heard(stumbling, 1, [mixup]),
    heard(clean(103, 1, 2), 2),
    heard(whole, 3),
  ])

  (parts, cut) = ([whole.passage, verses(95, 4, 8), verses(103, 1, 3)], each(0..=5))
  opening = Ledger { ..full, steps: copy full.steps[..cut] }.closing(parts)
  progress = Ledger { opening, steps: copy full.steps[cut..] }.closing(parts)
  expect progress == full.closing(parts) and progress.portions.size == 2

  pair = progress.confusions["95.2-103.2"]
  expect pair.slips == 1 and pair.sides.all(side => side.drill.clean_days_left == 2)
}
