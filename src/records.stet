// Loads and saves one student's rows.
import error
import time { Date }
import server/private_rows { Private }
import ./access { Student }
import ./confusions { Confusion }
import ./joins { Join, SurahJoins }
import ./ledger { Counted, Ledger, Progress, Step }
import ./passage { Passage }
import ./plan { Plan }
import ./portion { Portion }
import ./recitation { Record, Withdrawal }
import ./state { PortionKey, State, are_apart, passage_at, portion_at }

pub spec fn saved_join(state: State, student: Student, surah: Int, first: Int) -> Join? {
  heard = try student.content(state.joins.row((student.school, student.id, surah)))
  heard.by_verse.get(first)
}

pub spec fn saved_confusion(state: State, student: Student, id: Text) -> Confusion? {
  student.content(state.confusions.row((student.school, student.id, id)))
}

// Whether none of the student's portions has a verse of this passage.
spec fn is_free(state: State, student: Student, part: Passage) -> Bool {
  every first: Int {
    if passage_at(state.portions, (student.school, student.id, part.surah, first)) is some(other) {
      not part.overlaps(other)
    }
  }
}

spec fn is_saved(state: State, student: Student, part: Passage) -> Bool {
  passage_at(state.portions, (student.school, student.id, part.surah, part.first)) == part
}

pub fn find_plan(state: State, student: Student) -> Plan? {
  student.open(try state.plans.get(student.key()))
}

pub fn plan(state: State, student: Student) -> Plan {
  find_plan(state, student)
    else fail error.conflict("a teacher has to set this student's plan first", code: "no_plan")
}

pub fn save_plan(edit state: State, student: Student, plan: Plan) {
  state.plans.put(student.key(), Private(student.id, plan))
}

// In the order of the text.
pub fn portions(state: State, student: Student) -> List<Portion> {
  claim every key: PortionKey {
    if (key.0, key.1) == student.key() and portion_at(state.portions, key) is some(saved) {
      result.has(saved)
    }
  }

  claim every part: Passage {
    if result.all(other => not part.overlaps(other.passage)) { is_free(state, student, part) }
  }

  claim if are_apart(state.portions) {
    every found in result {
      portion_at(state.portions, portion_key(student, found)) == found
    }
  }

  rows = state.portions.all().under(student.key()).values()
  prove every row in rows {
    any key: PortionKey {
      key.0 == student.school and key.1 == student.id and state.portions.row(key) == row
    }
  }

  prove if are_apart(state.portions) {
    every row in rows {
      if student.content(row) is some(found) {
        portion_at(state.portions, portion_key(student, found)) == found
      }
    }
  }

  rows.map(row => student.open(row))
}

pub fn portion(state: State, student: Student, surah: Int, first: Int) -> Portion {
  claim if succeeds and are_apart(state.portions) {
    portion_at(state.portions, portion_key(student, result)) == result
  }

  student.open(error.found(state.portions.get((student.school, student.id, surah, first))))
}

fn portion_key(student: Student, portion: Portion) -> PortionKey {
  (student.school, student.id, portion.passage.surah, portion.passage.first)
}

pub fn save_portion(edit state: State, student: Student, portion: Portion) {
  spec key = portion_key(student, portion)
  claim state.portions.differs_only_at(old state.portions, key)
  claim identical(state.portions.row(key), some(Private(student.id, portion)))
  claim portion_at(state.portions, key) == portion
  claim if are_apart(old state.portions)
      and (is_free(old state, student, portion.passage)
        or is_saved(old state, student, portion.passage)) {
    are_apart(state.portions)
  }

  claim every other: Passage {
    if is_free(old state, student, other) and not other.overlaps(portion.passage) {
      is_free(state, student, other)
    }
  }

  state.portions.put(portion_key(student, portion), Private(student.id, portion))
}

pub fn add_portions(edit state: State, student: Student, added: [Portion]) {
  spec before = old state.portions
  spec have_room = are_apart(before) and every i, next in added {
    is_free(old state, student, next.passage)
      and every j in 0..i { not next.passage.overlaps(added[j].passage) }
  }

  claim if have_room { are_apart(state.portions) }
  claim if have_room {
    every next in added {
      before.row(portion_key(student, next)) is none and is_saved(state, student, next.passage)
    }
  }

  claim every key: PortionKey {
    identical(state.portions.row(key), before.row(key)) or any next in added {
      key == portion_key(student, next) and portion_at(state.portions, key) == next
    }
  }

  for at, next in added {
    invariant if have_room {
      every i in at..added.size { is_free(state, student, added[i].passage) }
    }

    save_portion(edit state, student, next)
  }
}

pub fn remove_new_portion(edit state: State, student: Student) {
  all = portions(state, student)
  if all.first_where(each => each.stage == :new) is some(unheard) {
    state.portions.remove(portion_key(student, unheard))
  }
}

// Those that have been heard, in the order of the text.
pub fn all_joins(state: State, student: Student) -> List<Join> {
  claim every surah: Int {
    every first: Int {
      if saved_join(state, student, surah, first) is some(join) { result.has(join) }
    }
  }

  state.joins.all().under(student.key()).values().flat_map(row => student.open(row).in_order())
}

pub fn joins_in(state: State, student: Student, surah: Int) -> SurahJoins {
  row = state.joins.get((student.school, student.id, surah)) else return SurahJoins()
  student.open(row)
}

pub fn save_joins(edit state: State, student: Student, surah: Int, take heard: SurahJoins) {
  state.joins.put((student.school, student.id, surah), Private(student.id, heard))
}

// Each with its id.
pub fn all_confusions(state: State, student: Student) -> List<(Text, Confusion)> {
  claim every id: Text {
    if saved_confusion(state, student, id) is some(pair) { result.has((id, pair)) }
  }

  claim every (id, pair) in result { saved_confusion(state, student, id) == pair }

  state.confusions.all()
    .under(student.key())
    .to_list()
    .map(((key, row)) => (key.2, student.open(row)))
}

pub fn confusions_by_id(state: State, student: Student) -> Map<Text, Confusion> {
  claim every id: Text { result.get(id) == saved_confusion(state, student, id) }

  var pairs = Map<Text, Confusion>()
  for row in state.confusions.all().under(student.key()) {
    invariant every id, pair in pairs { saved_confusion(state, student, id) == pair }
    invariant every id: Text {
      if saved_confusion(state, student, id) is not none {
        pairs.has(id) or _rest.rows_left().has((student.school, student.id, id))
      }
    }

    pairs[row.key().2] = student.open(row.value())
  }

  pairs
}

pub fn find_confusion(state: State, student: Student, id: Str) -> Confusion? {
  student.open(try state.confusions.get((student.school, student.id, id)))
}

pub fn save_confusion(edit state: State, student: Student, id: Str, take pair: Confusion) {
  state.confusions.put((student.school, student.id, id), Private(student.id, pair))
}

pub fn save_confusions(edit state: State, student: Student, pairs: Map<Text, Confusion>) {
  claim every id: Text {
    saved_confusion(state, student, id)
      == (pairs.get(id) else saved_confusion(old state, student, id))
  }

  claim every key: (Text, Text, Text) {
    (key.0, key.1) == student.key()
      or identical(state.confusions.row(key), (old state).confusions.row(key))
  }

  for id, pair in pairs { save_confusion(edit state, student, id, pair) }
}

pub fn remove_confusion(edit state: State, student: Student, id: Str) {
  state.confusions.remove((student.school, student.id, id))
}

pub fn replace_confusions(edit state: State, student: Student, pairs: Map<Text, Confusion>) {
  claim every key: (Text, Text, Text) {
    (key.0, key.1) == student.key()
      or identical(state.confusions.row(key), (old state).confusions.row(key))
  }

  for (id, _) in all_confusions(state, student) {
    if not pairs.has(id) { remove_confusion(edit state, student, id) }
  }

  for id, pair in pairs {
    if find_confusion(state, student, id) != pair { save_confusion(edit state, student, id, pair) }
  }
}

pub fn history_entry(state: State, student: Student, id: Str) -> Record {
  student.open(error.found(state.history.get((student.school, student.id, id))))
}

pub fn add_to_history(edit state: State, student: Student, id: Str, record: Record) {
  state.history.insert((student.school, student.id, id), Private(student.id, record))
}

pub fn find_withdrawal(state: State, student: Student, id: Str) -> Withdrawal? {
  student.open(try state.withdrawals.get((student.school, student.id, id)))
}

pub fn add_withdrawal(edit state: State, student: Student, id: Str, withdrawal: Withdrawal) {
  state.withdrawals.insert((student.school, student.id, id), Private(student.id, withdrawal))
}

fn progress(state: State, student: Student) -> Progress {
  learned = portions(state, student).filter(each => each.stage != :new)
  surahs = state.joins.all().under(student.key()).to_list()
  Progress {
    portions: Map.of(learned, each => (each.passage, each)),
    joins: Map.of(surahs, ((key, row)) => (key.2, student.open(row))),
    confusions: confusions_by_id(state, student),
  }
}

fn opening(state: State, student: Student) -> Progress {
  student.open(state.openings.get(student.key()) else panic("a recitation opens its ledger"))
}

pub fn whole_ledger(state: State, student: Student) -> Ledger {
  steps =
    state.steps.all().under(student.key()).map(row => (row.key().2, student.open(row.value())))
  Ledger { opening: opening(state, student), steps }
}

// The step for an entry of the history, with its position, if it's in the ledger.
pub fn find_counted(state: State, student: Student, id: Str) -> (Text, Counted)? {
  steps = state.steps.all().under(student.key())
  for row in steps.through((student.school, student.id, id)).reversed() {
    if student.open(row.value()) is :heard(counted) and counted.id == id {
      return (row.key().2, counted)
    }
  }

  none
}

pub fn remove_step(edit state: State, student: Student, position: Str) {
  state.steps.remove((student.school, student.id, position))
}

pub fn save_step(edit state: State, student: Student, position: Str, take step: Step) {
  state.steps.put((student.school, student.id, position), Private(student.id, step))
}

// So that one recitation doesn't pay for all of a busy week. Later ones close the rest.
const steps_closed_at_once = 50

// Call this before a new recitation counts. The first time, it opens a ledger with the records as
// they are. After that, it moves steps that can no longer change into the opening.
pub fn advance_ledger(edit state: State, student: Student, today: Date) {
  // Usually there's nothing to do, and the opening, which is large, needn't be read.
  oldest = state.steps.all().under(student.key()).limit(1).values()
  if oldest.any(row => not student.open(row).is_final(today)) { return }

  if not state.openings.has(student.key()) {
    state.openings.put(student.key(), Private(student.id, progress(state, student)))
    return
  }

  var steps = List<(Text, Step)>()
  for row in state.steps.all().under(student.key()).limit(steps_closed_at_once) {
    step = student.open(row.value())
    if not step.is_final(today) { break }
    steps.push((row.key().2, step))
  }

  if steps.is_empty() { return }
  for (position, _) in steps { remove_step(edit state, student, position) }
  closed = Ledger { opening: opening(state, student), steps }
  parts = portions(state, student).map(each => each.passage)
  state.openings.put(student.key(), Private(student.id, closed.closing(parts)))
}
