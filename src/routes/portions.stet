// A student's portions, and a teacher's word that one is secure.
import error
import format
import json { Json }
import time { Date }
import server/http { Created, Reply, Request, Response, SignedIn }
import server/verbs { Verbs }
import ../access
import ../course
import ../grade { Hearing, Marks }
import ../passage { Passage }
import ../plan { Standard }
import ../portion { Approval, Basis, Portion }
import ../records
import ../state { database }

pub fn add_routes(edit router: http.Router<Text>) {
  router.read("GET /schools/:school/students/:id/portions", list)
  router.write("POST /schools/:school/students/:id/portions", add_memorized)
  router.write("PUT /schools/:school/students/:id/portions/:surah/:first/secure", mark_secure)
  router.write("DELETE /schools/:school/students/:id/portions/:surah/:first/secure", unmark_secure)
}

data ApprovalView { teacher: Text, on: Date }
data HearingView { on: Date, is_whole: Bool, marks: format.Flat<Marks>, later_parts: Marks }

data PortionView {
  passage: Passage,
  stage: Text,
  secured: ApprovalView?,
  latest: HearingView?,
  meets_standard: Bool,
}

PortionView is Json { writes_null = true }
data PortionList is Json { portions: List<PortionView> }

fn view(portion: Portion, standard: Standard) -> PortionView {
  PortionView {
    passage: portion.passage,
    stage: match portion.stage {
      :new => "new"
      :recent => "recent"
      :secure(_) => "secure"
    },
    secured: if portion.stage is :secure(approval) {
      ApprovalView { teacher: approval.teacher, on: approval.on }
    } else {
      none
    },
    latest: portion.grade.latest.map(hearing => hearing_view(hearing)),
    meets_standard: portion.meets(standard),
  }
}

fn hearing_view(hearing: Hearing) -> HearingView {
  Hearing { on, is_whole, marks, later_parts } = hearing
  HearingView { on, is_whole, marks: format.Flat(marks), later_parts }
}

fn list(caller: SignedIn<Text>, request: Request, school: Str, id: Str) -> PortionList {
  database.read(request, state => {
    student = access.to_read(state, caller, school, :study).student(state, id)
    standard = records.plan(state, student).standard
    PortionList { portions: records.portions(state, student).map(each => view(each, standard)) }
  })
}

data Memorized is Json { passage: Passage }

// The teacher vouches for verses that the student learned before they came. Any that are already in
// a portion are left as they are.
fn add_memorized(
  caller: SignedIn<Text>,
  request: Request,
  school: Str,
  id: Str,
  known: Memorized,
) -> Response {
  database.write(request, caller, (state, tx) => {
    teacher = access.to_change(state, tx, school, :teach)
    student = teacher.student(state, id)
    (plan, text) = (records.plan(state, student), teacher.text(state))
    if not text.mushaf.has(known.passage) {
      fail error.bad_request("the passage has to be in the text", code: "not_in_text")
    }

    approval = Approval { teacher: tx.user_id, on: teacher.details(state).day_at(tx.now) }
    taken = records.portions(state, student).map(each => each.passage)
    added = course.divide(text.mushaf, known.passage, taken, plan.new_words)
      .map(part => Portion { passage: part, assigned_on: none, stage: :secure(approval) })

    records.add_portions(edit state, student, added)
    Created(PortionList { portions: added.map(each => view(each, plan.standard)) }).respond()
  })
}

fn mark_secure(
  caller: SignedIn<Text>,
  request: Request,
  school: Str,
  id: Str,
  surah: Int,
  first: Int,
) -> Response {
  database.write(request, caller, (state, tx) => {
    teacher = access.to_change(state, tx, school, :teach)
    student = teacher.student(state, id)
    var marked = records.portion(state, student, surah, first)
    standard = records.plan(state, student).standard
    if marked.stage is not :secure(_) {
      if not marked.meets(standard) {
        fail error.conflict(
          "the portion has to be heard at the standard first",
          code: "below_standard",
        )
      }

      today = teacher.details(state).day_at(tx.now)
      basis = Basis { position: tx.new_id(), standard }
      marked.stage = :secure(Approval { teacher: tx.user_id, on: today, basis })
      records.save_portion(edit state, student, marked)
    }

    http.json_of(200, view(marked, standard))
  })
}

fn unmark_secure(
  caller: SignedIn<Text>,
  request: Request,
  school: Str,
  id: Str,
  surah: Int,
  first: Int,
) -> Response {
  database.write(request, caller, (state, tx) => {
    student = access.to_change(state, tx, school, :teach).student(state, id)
    var marked = records.portion(state, student, surah, first)
    if marked.stage is :secure(_) {
      marked.stage = :recent
      records.save_portion(edit state, student, marked)
    }

    http.json_of(200, view(marked, records.plan(state, student).standard))
  })
}
