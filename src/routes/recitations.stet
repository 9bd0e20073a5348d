// Recording what a teacher heard, and looking back over it.
import error
import json { Json }
import server/http { Created, Reply, Request, Response, SignedIn }
import server/verbs { Verbs }
import ../access
import ../passage { Passage }
import ../recitation { Hesitation, Recitation, Record, Slip }
import ../records
import ../state { database }
import ../session

pub fn add_routes(edit router: http.Router<Text>) {
  // allow(mass-assignment): The teacher sets every field of a Recitation.
  router.write("POST /schools/:school/students/:id/recitations", add)
  router.read("GET /schools/:school/students/:id/recitations", list)
}

data RecordView is Json {
  id: Text,
  teacher: Text,
  at: Moment,
  passage: Passage,
  hesitations: List<Hesitation>,
  slips: List<Slip>,
}

fn view(id: Str, record: Record) -> RecordView {
  Recitation { passage, hesitations, slips } = record.recitation
  RecordView { id, teacher: record.teacher, at: record.at, passage, hesitations, slips }
}

fn add(
  caller: SignedIn<Text>,
  request: Request,
  school: Str,
  id: Str,
  recitation: Recitation,
) -> Response {
  database.write(request, caller, (state, tx) => {
    teacher = access.to_change(state, tx, school, :teach)
    student = teacher.student(state, id)
    if not recitation.fits(teacher.text(state).mushaf) {
      fail error.bad_request(
        "the passage has to be in the text, and each mark on one of its words",
        code: "not_in_text",
      )
    }

    standard = records.plan(state, student).standard
    portions = records.portions(state, student)
    if session.refusal(portions, standard, recitation.passage) is some(why) { fail refused(why) }

    today = teacher.details(state).day_at(tx.now)
    for portion in portions.filter(each => recitation.passage.overlaps(each.passage)) {
      var heard = copy portion
      heard.hear(recitation, standard, today)
      records.save_portion(edit state, student, heard)
    }

    (record_id, record) = (tx.new_id(), Record { teacher: tx.user_id, at: tx.now, recitation })
    records.add_to_history(edit state, student, record_id, record)
    Created(view(record_id, record)).respond()
  })
}

fn refused(why: session.Refusal) -> error.Error {
  match why {
    :not_assigned =>
      error.conflict("some of these verses haven't been assigned", code: "not_assigned")
    :new_material_waits =>
      error.conflict("a recent portion has to meet the standard first", code: "new_material_waits")
  }
}

type PageSize = Int where 1 <= it <= 100
data Wanted is http.Query { from: Text = "", limit: PageSize = 20 }

data History { recitations: List<RecordView>, next: Text? }
History is Json { writes_null = true }

// The latest comes first.
fn list(caller: SignedIn<Text>, request: Request, school: Str, id: Str, wanted: Wanted) -> History {
  database.read(request, state => {
    student = access.to_read(state, caller, school, :study).student(state, id)
    rows = state.history.all().under(student.key()).reversed()
    page = rows.page(wanted.from, wanted.limit, (key, row) => view(key.2, student.open(row)))
    History { recitations: page.items, next: page.next }
  })
}
