// Taking back a recitation that was entered wrongly, with or without another in its place.
import error
import json { Json }
import time { Date }
import server/http { Created, Reply, Request, Response, SignedIn }
import server/verbs { Verbs }
import ../access { Student }
import ../counting
import ../ledger { Counted }
import ../recitation { Hesitations, Reason, Recitation, Record, Slips, Withdrawal }
import ../records
import ../state { State, database }
import ./entries

pub fn add_routes(edit router: http.Router<Text>) {
  router.write("POST /schools/:school/students/:id/recitations/:recitation/withdrawal", withdraw)
  router.with(http.Options { max_body: entries.max_body }, group => {
    group.write("POST /schools/:school/students/:id/recitations/:recitation/correction", correct)
  })
}

data NewWithdrawal is Json { reason: Reason }

fn withdraw(
  caller: SignedIn<Text>,
  request: Request,
  school: Str,
  id: Str,
  recitation: Str,
  body: NewWithdrawal,
) -> Response {
  database.write(request, caller, (state, tx) => {
    teacher = access.to_change(state, tx, school, :teach)
    student = teacher.student(state, id)
    record = records.history_entry(state, student, recitation)
    today = teacher.details(state).day_at(tx.now)
    (position, _) = open_step(state, student, recitation, today)

    withdrawal = Withdrawal(tx.user_id, tx.now, body.reason)
    records.add_withdrawal(edit state, student, recitation, withdrawal)
    records.remove_step(edit state, student, position)
    counting.recount(edit state, student, position, record.passage)
    http.json_of(200, entries.view(recitation, record, withdrawal))
  })
}

data Correction is Json { reason: Reason, hesitations: Hesitations = [], slips: Slips = [] }

fn correct(
  caller: SignedIn<Text>,
  request: Request,
  school: Str,
  id: Str,
  recitation: Str,
  body: Correction,
) -> Response {
  // Rule 14, as for a recitation.
  claim never uses access.InSchool.text except [entries.examine]

  verdict = database.read(request, state => {
    teacher = access.to_read(state, caller, school, :teach)
    student = teacher.student(state, id)
    recited = records.history_entry(state, student, recitation).passage
    again = Recitation { passage: recited, hesitations: body.hesitations, slips: body.slips }
    entries.examine(state, teacher, student, again)
  })

  database.write(request, caller, (state, tx) => {
    teacher = access.to_change(state, tx, school, :teach)
    student = teacher.student(state, id)
    today = teacher.details(state).day_at(tx.now)
    (position, replaced) = open_step(state, student, recitation, today)
    found = entries.accept(verdict)

    withdrawal = Withdrawal(tx.user_id, tx.now, body.reason)
    records.add_withdrawal(edit state, student, recitation, withdrawal)
    record_id = tx.new_id()
    counted = Counted { ..replaced, id: record_id, marked: found.marked, mixups: found.mixups() }
    records.save_step(edit state, student, position, :heard(counted))
    counting.recount(edit state, student, position, found.marked.passage)

    record = Record { ..found.record(tx.user_id, tx.now), corrects: recitation }
    records.add_to_history(edit state, student, record_id, record)
    Created(entries.view(record_id, record)).respond()
  })
}

// Finds a recitation and its position in the ledger, unless it can no longer be changed.
fn open_step(state: State, student: Student, id: Str, today: Date) -> (Text, Counted) {
  if records.find_withdrawal(state, student, id) is not none {
    fail error.conflict("this recitation has already been withdrawn", code: "already_withdrawn")
  }

  if records.find_counted(state, student, id) is some(found) and found.1.is_open(today) {
    return found
  }

  fail error.conflict("this recitation is too old to be changed", code: "too_old")
}
