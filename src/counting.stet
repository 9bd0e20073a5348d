// Counts a recitation in a student's portions, joins and confusions, or counts them all again when
// one has been withdrawn or corrected. Both go by the same Counted, through the same functions.
import time { Date }
import ./access { Student }
import ./confusions { Mixup }
import ./findings { Findings, Trace }
import ./joins
import ./ledger { Counted, Ledger }
import ./passage { Passage }
import ./plan { Standard }
import ./portion { Portion }
import ./recitation { Marked }
import ./records
import ./state { PortionKey, State, are_apart, portion_at }

// `id` is the recitation's entry in the history, and its position in the ledger.
pub fn count(edit state: State, student: Student, id: Str, found: Findings, today: Date) {
  // Each slip's source is saved beside the verse that was meant, and no other pair gains a slip.
  claim if succeeds {
    every traced in found.traces { is_paired(state, student, traced, today) }
  }

  claim every pair_id: Text {
    slips_at(state, student, pair_id) == slips_at(old state, student, pair_id)
      or any traced in found.traces { adds_to(traced, pair_id) }
  }

  (marked, standard) = (found.marked, records.plan(state, student).standard)
  records.advance_ledger(edit state, student, today)
  grade_portions(edit state, student, marked, standard, today)
  track_joins(edit state, student, marked, today)

  // This comes after the grading, which makes a new portion a learned one.
  learned = ledger.learned_around(marked.passage, portion.learned(records.portions(state, student)))
  counted = Counted { id, marked, mixups: found.mixups(), on: today, standard, learned }
  changed = counted.changed_pairs(records.confusions_by_id(state, student))
  records.save_confusions(edit state, student, changed)
  records.save_step(edit state, student, id, :heard(counted))
}

spec fn is_paired(state: State, student: Student, traced: Trace, today: Date) -> Bool {
  spoken = traced.slip.source() else return true
  mixup = Mixup { meant: traced.meant, spoken }
  mixup.is_paired_in(records.saved_confusion(state, student, mixup.id()), today)
}

spec fn slips_at(state: State, student: Student, id: Text) -> Int? {
  records.saved_confusion(state, student, id)?.slips
}

spec fn adds_to(traced: Trace, id: Text) -> Bool {
  traced.slip.source() is some(spoken) and confusions.id_of(traced.meant, spoken) == id
}

// Whether a row keeps its verses, and its stage too, unless it was new and has now been heard.
spec fn is_only_graded(was: Portion?, now: Portion?, recited: Passage) -> Bool {
  earlier = was else return now is none
  now is some(graded)
    and graded.passage == earlier.passage
    and (graded.stage == earlier.stage
      or (earlier.stage == :new and graded.stage == :recent and recited.overlaps(earlier.passage)))
}

fn grade_portions(
  edit state: State,
  student: Student,
  recitation: Marked,
  standard: Standard,
  today: Date,
) {
  claim if are_apart(old state.portions) {
    are_apart(state.portions) and every key: PortionKey {
      is_only_graded(
        portion_at(old state.portions, key),
        portion_at(state.portions, key),
        recitation.passage,
      )
    }
  }

  claim every key: PortionKey {
    (key.0, key.1) == student.key()
      or identical(state.portions.row(key), (old state).portions.row(key))
  }

  for saved in records.portions(state, student) {
    if not recitation.passage.overlaps(saved.passage) { continue }
    var heard = copy saved
    heard.hear(recitation, standard, today)
    records.save_portion(edit state, student, heard)
  }
}

fn track_joins(edit state: State, student: Student, recitation: Marked, today: Date) {
  spec surah = recitation.passage.surah
  claim state.joins.differs_only_at(old state.joins, (student.school, student.id, surah))
  claim every first: Int {
    joins.is_tracked(
      first,
      records.saved_join(old state, student, surah, first),
      records.saved_join(state, student, surah, first),
      recitation,
      today,
    )
  }

  var heard = records.joins_in(state, student, recitation.passage.surah)
  heard.hear(recitation, today)
  records.save_joins(edit state, student, recitation.passage.surah, heard)
}

// Works out the records again, after the ledger's step for `recited` has changed at `position`.
pub fn recount(edit state: State, student: Student, position: Str, recited: Passage) {
  remaining = records.whole_ledger(state, student)
  regrade_portions(edit state, student, remaining, position, recited)
  records.save_joins(edit state, student, recited.surah, remaining.joins_in(recited.surah))
  records.replace_confusions(edit state, student, remaining.confusions())
}

// Whether a row keeps its verses and its day, and goes no higher than the stage that it had.
spec fn is_only_regraded(was: Portion?, now: Portion?) -> Bool {
  earlier = was else return now is none
  now is some(later)
    and later.passage == earlier.passage
    and later.assigned_on == earlier.assigned_on
    and ledger.is_only_lowered(earlier.stage, later.stage)
}

fn regrade_portions(
  edit state: State,
  student: Student,
  remaining: Ledger,
  position: Str,
  recited: Passage,
) {
  claim if are_apart(old state.portions) {
    are_apart(state.portions) and every key: PortionKey {
      is_only_regraded(portion_at(old state.portions, key), portion_at(state.portions, key))
    }
  }

  claim every key: PortionKey {
    (key.0, key.1) == student.key()
      or identical(state.portions.row(key), (old state).portions.row(key))
  }

  portions = records.portions(state, student)
  last_assigned = portions.filter_map(each => each.assigned_on).max()
  for saved in portions {
    if not recited.overlaps(saved.passage) { continue }
    records.save_portion(edit state, student, remaining.regraded(saved, position, last_assigned))
  }
}
