// Recording what a teacher heard, and looking back over it.
import error
import json { Json }
import server/http { Created, Reply, Request, Response, SignedIn }
import server/verbs { Verbs }
import ../access { Student }
import ../counting
import ../passage { Passage }
import ../recitation { Recitation }
import ../records
import ../session
import ../state { State, database }
import ./entries { RecordView }

pub fn add_routes(edit router: http.Router<Text>) {
  router.with(http.Options { max_body: entries.max_body }, group => {
    // allow(mass-assignment): The teacher sets every field of a Recitation.
    group.write("POST /schools/:school/students/:id/recitations", add)
  })

  router.read("GET /schools/:school/students/:id/recitations", list)
}

fn add(
  caller: SignedIn<Text>,
  request: Request,
  school: Str,
  id: Str,
  recitation: Recitation,
) -> Response {
  // Rule 14: only one call looks at the text, so nothing goes by a later one.
  claim never uses access.InSchool.text except [entries.examine]

  verdict = database.read(request, state => {
    teacher = access.to_read(state, caller, school, :teach)
    entries.examine(state, teacher, teacher.student(state, id), recitation)
  })

  database.write(request, caller, (state, tx) => {
    teacher = access.to_change(state, tx, school, :teach)
    student = teacher.student(state, id)
    found = entries.accept(verdict)
    check_can_hear(state, student, found.marked.passage)

    (record_id, today) = (tx.new_id(), teacher.details(state).day_at(tx.now))
    counting.count(edit state, student, record_id, found, today)
    record = found.record(tx.user_id, tx.now)
    records.add_to_history(edit state, student, record_id, record)
    Created(entries.view(record_id, record)).respond()
  })
}

fn check_can_hear(state: State, student: Student, recited: Passage) {
  (plan, portions) = (records.plan(state, student), records.portions(state, student))
  if session.refusal(portions, plan.standard, recited) is some(why) { fail refused(why) }
}

fn refused(why: session.Refusal) -> error.Error {
  match why {
    :not_assigned =>
      error.conflict("some of these verses haven't been assigned", code: "not_assigned")
    :new_material_waits =>
      error.conflict("a recent portion has to meet the standard first", code: "new_material_waits")
  }
}

type PageSize = Int where 1 <= it <= 100
data Wanted is http.Query { from: Text = "", limit: PageSize = 20 }

data History { recitations: List<RecordView>, next: Text? }
History is Json { writes_null = true }

// The latest comes first.
fn list(caller: SignedIn<Text>, request: Request, school: Str, id: Str, wanted: Wanted) -> History {
  database.read(request, state => {
    student = access.to_read(state, caller, school, :study).student(state, id)
    rows = state.history.all().under(student.key()).reversed()
    page = rows.page(wanted.from, wanted.limit, (key, row) => {
      entries.view(key.2, student.open(row), records.find_withdrawal(state, student, key.2))
    })

    History { recitations: page.items, next: page.next }
  })
}
