// Recording what a teacher heard, and looking back over it.
import error
import json { Json }
import time { Date }
import server/http { Created, Reply, Request, Response, SignedIn }
import server/verbs { Verbs }
import ../access { InSchool, Student }
import ../confusions
import ../findings { Findings, Trace }
import ../joins
import ../ledger { Counted }
import ../passage { Passage, Verse }
import ../portion { Portion }
import ../recitation { Marked, Recitation }
import ../records
import ../session
import ../state { PortionKey, State, are_apart, database, portion_at }
import ./entries { RecordView }

pub fn add_routes(edit router: http.Router<Text>) {
  router.with(http.Options { max_body: entries.max_body }, group => {
    // allow(mass-assignment): The teacher sets every field of a Recitation.
    group.write("POST /schools/:school/students/:id/recitations", add)
  })

  router.read("GET /schools/:school/students/:id/recitations", list)
}

fn add(
  caller: SignedIn<Text>,
  request: Request,
  school: Str,
  id: Str,
  recitation: Recitation,
) -> Response {
  // Rule 14: only one call looks at the text, so nothing goes by a later one.
  claim never uses access.InSchool.text except [entries.examine]

  verdict = database.read(request, state => {
    teacher = access.to_read(state, caller, school, :teach)
    entries.examine(state, teacher, teacher.student(state, id), recitation)
  })

  database.write(request, caller, (state, tx) => {
    teacher = access.to_change(state, tx, school, :teach)
    student = teacher.student(state, id)
    found = entries.accept(verdict)
    Findings { marked, traces } = found
    check_can_hear(state, student, marked.passage)

    today = teacher.details(state).day_at(tx.now)
    records.advance_ledger(edit state, student, today)
    grade_portions(edit state, student, marked, today)
    track_joins(edit state, student, marked, today)
    learned =
      ledger.learned_around(marked.passage, portion.learned(records.portions(state, student)))
    track_confusions(edit state, student, marked, traces, [learned], today)

    record_id = tx.new_id()
    (mixups, standard) = (ledger.mixups(traces), records.plan(state, student).standard)
    counted = Counted { id: record_id, marked, mixups, on: today, standard, learned }
    records.save_step(edit state, student, record_id, :heard(counted))

    record = found.record(tx.user_id, tx.now)
    records.add_to_history(edit state, student, record_id, record)
    Created(entries.view(record_id, record)).respond()
  })
}

// Whether a row keeps its verses, and its stage too, unless it was new and has now been heard.
spec fn is_only_graded(was: Portion?, now: Portion?, recited: Passage) -> Bool {
  earlier = was else return now is none
  now is some(graded)
    and graded.passage == earlier.passage
    and (graded.stage == earlier.stage
      or (earlier.stage == :new and graded.stage == :recent and recited.overlaps(earlier.passage)))
}

fn grade_portions(edit state: State, student: Student, recitation: Marked, today: Date) {
  claim if are_apart(old state.portions) {
    are_apart(state.portions) and every key: PortionKey {
      is_only_graded(
        portion_at(old state.portions, key),
        portion_at(state.portions, key),
        recitation.passage,
      )
    }
  }

  claim every key: PortionKey {
    (key.0, key.1) == student.key()
      or identical(state.portions.row(key), (old state).portions.row(key))
  }

  standard = records.plan(state, student).standard
  for saved in records.portions(state, student) {
    if not recitation.passage.overlaps(saved.passage) { continue }
    var heard = copy saved
    heard.hear(recitation, standard, today)
    records.save_portion(edit state, student, heard)
  }
}

fn track_joins(edit state: State, student: Student, recitation: Marked, today: Date) {
  spec surah = recitation.passage.surah
  claim state.joins.differs_only_at(old state.joins, (student.school, student.id, surah))
  claim every first: Int {
    joins.is_tracked(
      first,
      records.saved_join(old state, student, surah, first),
      records.saved_join(state, student, surah, first),
      recitation,
      today,
    )
  }

  var heard = records.joins_in(state, student, recitation.passage.surah)
  heard.hear(recitation, today)
  records.save_joins(edit state, student, recitation.passage.surah, heard)
}

// Whether a slip's source is saved beside the verse that was meant, with all of their practice
// still to do.
spec fn is_paired(state: State, student: Student, traced: Trace, today: Date) -> Bool {
  spoken = traced.slip.source() else return true
  meant = traced.meant
  records.saved_confusion(state, student, confusions.id_of(meant, spoken)) is some(pair)
    and pair.is_between(meant, spoken)
    and every side in pair.sides { side.drill.starts_on(today) }
}

spec fn slips_at(state: State, student: Student, id: Text) -> Int? {
  records.saved_confusion(state, student, id)?.slips
}

spec fn adds_to(traced: Trace, id: Text) -> Bool {
  traced.slip.source() is some(spoken) and confusions.id_of(traced.meant, spoken) == id
}

fn track_confusions(
  edit state: State,
  student: Student,
  recitation: Marked,
  traces: [Trace],
  learned: [Passage],
  today: Date,
) {
  claim every traced in traces { is_paired(state, student, traced, today) }

  // Rule 5: no other pair is made, or gains a slip.
  claim every id: Text {
    slips_at(state, student, id) == slips_at(old state, student, id)
      or any traced in traces { adds_to(traced, id) }
  }

  claim every key: (Text, Text, Text) {
    (key.0, key.1) == student.key()
      or identical(state.confusions.row(key), (old state).confusions.row(key))
  }

  for (id, pair) in records.all_confusions(state, student) {
    invariant every other: Text {
      slips_at(state, student, other) == slips_at(old state, student, other)
    }

    var heard = pair
    heard.hear(recitation, learned, today)
    if heard != pair { records.save_confusion(edit state, student, id, heard) }
  }

  for traced in traces { pair_slip(edit state, student, traced, today) }
}

fn pair_slip(edit state: State, student: Student, traced: Trace, today: Date) {
  claim is_paired(state, student, traced, today)
  claim every other: Trace {
    if is_paired(old state, student, other, today) { is_paired(state, student, other, today) }
  }

  claim every id: Text {
    slips_at(state, student, id) == slips_at(old state, student, id) or adds_to(traced, id)
  }

  spoken = traced.slip.source() else return
  id = confusions.id_of(traced.meant, spoken)
  earlier_slips = records.find_confusion(state, student, id)?.slips else 0
  pair = confusions.after_slip(traced.meant, spoken, earlier_slips, today)

  // The row that's replaced can only be of these same two verses.
  prove every one: Verse {
    every other: Verse {
      if confusions.id_of(one, other) == id { pair.is_between(one, other) }
    }
  }

  records.save_confusion(edit state, student, id, pair)
}

fn check_can_hear(state: State, student: Student, recited: Passage) {
  (plan, portions) = (records.plan(state, student), records.portions(state, student))
  if session.refusal(portions, plan.standard, recited) is some(why) { fail refused(why) }
}

fn refused(why: session.Refusal) -> error.Error {
  match why {
    :not_assigned =>
      error.conflict("some of these verses haven't been assigned", code: "not_assigned")
    :new_material_waits =>
      error.conflict("a recent portion has to meet the standard first", code: "new_material_waits")
  }
}

type PageSize = Int where 1 <= it <= 100
data Wanted is http.Query { from: Text = "", limit: PageSize = 20 }

data History { recitations: List<RecordView>, next: Text? }
History is Json { writes_null = true }

// The latest comes first.
fn list(caller: SignedIn<Text>, request: Request, school: Str, id: Str, wanted: Wanted) -> History {
  database.read(request, state => {
    student = access.to_read(state, caller, school, :study).student(state, id)
    rows = state.history.all().under(student.key()).reversed()
    page = rows.page(wanted.from, wanted.limit, (key, row) => {
      entries.view(key.2, student.open(row), records.find_withdrawal(state, student, key.2))
    })

    History { recitations: page.items, next: page.next }
  })
}
