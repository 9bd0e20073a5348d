// Loads and saves one student's rows.
import error
import server/private_rows { Private }
import ./access { Student }
import ./confusions { Confusion }
import ./joins { Join, SurahJoins }
import ./plan { Plan }
import ./portion { Portion }
import ./recitation { Record }
import ./state { State }

spec fn saved_portion(state: State, student: Student, surah: Int, first: Int) -> Portion? {
  student.content(state.portions.row((student.school, student.id, surah, first)))
}

pub spec fn saved_join(state: State, student: Student, surah: Int, first: Int) -> Join? {
  heard = try student.content(state.joins.row((student.school, student.id, surah)))
  heard.by_verse.get(first)
}

pub spec fn saved_confusion(state: State, student: Student, id: Text) -> Confusion? {
  student.content(state.confusions.row((student.school, student.id, id)))
}

pub fn find_plan(state: State, student: Student) -> Plan? {
  student.open(try state.plans.get(student.key()))
}

pub fn plan(state: State, student: Student) -> Plan {
  find_plan(state, student)
    else fail error.conflict("a teacher has to set this student's plan first", code: "no_plan")
}

pub fn save_plan(edit state: State, student: Student, plan: Plan) {
  state.plans.put(student.key(), Private(student.id, plan))
}

// In the order of the text.
pub fn portions(state: State, student: Student) -> List<Portion> {
  claim every surah: Int {
    every first: Int {
      if saved_portion(state, student, surah, first) is some(saved) { result.has(saved) }
    }
  }

  state.portions.all().under(student.key()).values().map(row => student.open(row))
}

pub fn portion(state: State, student: Student, surah: Int, first: Int) -> Portion {
  student.open(error.found(state.portions.get((student.school, student.id, surah, first))))
}

fn portion_key(student: Student, portion: Portion) -> (Text, Text, Int, Int) {
  (student.school, student.id, portion.passage.surah, portion.passage.first)
}

pub fn save_portion(edit state: State, student: Student, portion: Portion) {
  state.portions.put(portion_key(student, portion), Private(student.id, portion))
}

pub fn withdraw_new_portion(edit state: State, student: Student) {
  all = portions(state, student)
  if all.first_where(each => each.stage == :new) is some(unheard) {
    state.portions.remove(portion_key(student, unheard))
  }
}

// Those that have been heard, in the order of the text.
pub fn all_joins(state: State, student: Student) -> List<Join> {
  claim every surah: Int {
    every first: Int {
      if saved_join(state, student, surah, first) is some(join) { result.has(join) }
    }
  }

  state.joins.all().under(student.key()).values().flat_map(row => student.open(row).in_order())
}

pub fn joins_in(state: State, student: Student, surah: Int) -> SurahJoins {
  row = state.joins.get((student.school, student.id, surah)) else return SurahJoins()
  student.open(row)
}

pub fn save_joins(edit state: State, student: Student, surah: Int, take heard: SurahJoins) {
  state.joins.put((student.school, student.id, surah), Private(student.id, heard))
}

// Each with its id.
pub fn all_confusions(state: State, student: Student) -> List<(Text, Confusion)> {
  claim every id: Text {
    if saved_confusion(state, student, id) is some(pair) { result.has((id, pair)) }
  }

  state.confusions.all()
    .under(student.key())
    .to_list()
    .map(((key, row)) => (key.2, student.open(row)))
}

pub fn find_confusion(state: State, student: Student, id: Str) -> Confusion? {
  student.open(try state.confusions.get((student.school, student.id, id)))
}

pub fn save_confusion(edit state: State, student: Student, id: Str, take pair: Confusion) {
  state.confusions.put((student.school, student.id, id), Private(student.id, pair))
}

pub fn remove_confusion(edit state: State, student: Student, id: Str) {
  state.confusions.remove((student.school, student.id, id))
}

pub fn add_to_history(edit state: State, student: Student, id: Str, record: Record) {
  state.history.insert((student.school, student.id, id), Private(student.id, record))
}
