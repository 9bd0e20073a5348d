import json
import random
import tasks
import server/saved_state
import server/scenarios { day, kill, start, wait }
import ../confusions
import ../findings { Findings }
import ../joins { SurahJoins }
import ../passage { Passage, Verse }
import ../plan { Plan }
import ../portion { Approval, Portion }
import ../recitation { Recitation }
import ../samples {
  clean, date, hesitating, in_sample, naming, no_marks, one_hesitation, slipping, strict,
  strict_plan, text_of, text_with_twin_verses, the_slip, verses,
}
import ../scenes { Class, admit, class_knowing_first_surah, class_with, new_class, with_server }

with scenarios

// The student has just been assigned 1:1-2, and 1:3-4 comes next.
fn class_starting_out() -> Class {
  text = text_of([["b c d", "f g h", "m n p", "q r s"], ["b c d", "j k l"]])
  class = class_with(text, Plan { surahs: [1, 2], standard: strict, new_words: 6 })
  expect class.begin_session().status() == 200
  class
}

fn Class.secure_first(self) {
  expect @teacher.put(@path("portions/1/1/secure"), "").status() == 200
}

// The first portion's stage, and whether it meets the standard.
fn Class.standing(self) -> (Text, Bool) {
  list = @list("portions")
  (list.text_at("portions.0.stage"), list.json_at("portions.0.meets_standard") == "true")
}

// The first join's times heard, slips and days left.
fn Class.first_join(self) -> List<Int> {
  list = @list("joins")
  ["times_heard", "slips", "clean_days_left"].map(field => list.int_at("joins.0.{field}"))
}

test "withdrawing the only recitation leaves nothing but its entry in the history" {
  with_server(() => {
    class = class_starting_out()
    entered = class.hear(the_slip)
    id = entered.text_at("id")
    expect entered.json_at("withdrawn") == "null" and entered.json_at("corrects") == "null"
    expect Class { ..class, teacher: class.student }.withdraw(id).status() == 403
    expect class.withdraw(id, "").status() == 400

    reply = Class { ..class, teacher: class.head }.withdraw(id, "wrong student")
    expect reply.status() == 200 and reply.text_at("withdrawn.reason") == "wrong student"
    expect reply.text_at("withdrawn.teacher") == class.head_id
    for field in ["id", "teacher", "at", "passage", "hesitations", "slips"] {
      expect reply.json_at(field) == entered.json_at(field)
    }

    for _ in 0..2 {
      expect class.standing() == ("new", false)
      expect class.list("portions").json_at("portions.0.latest") == "null"
      session = class.session()
      expect session.json_at("new.passage") == json.encode(no_marks.passage)
      expect session.json_at("waiting_for") == "[]" and session.json_at("recent") == "[]"
      expect class.list("joins").json_at("joins") == "[]" and class.confusion_ids().is_empty()
      expect class.list("recitations").json_at("recitations") == "[{reply.body}]"
      expect class.withdraw(id).text_at("error") == "already_withdrawn"
      expect class.correct(id, no_marks).text_at("error") == "already_withdrawn"
      kill()
      start([])
    }
  })
}

test "a clean day that only the withdrawn recitation earned is owed again" {
  with_server(() => {
    class = class_starting_out()
    first = class.enter(the_slip)
    wait(day)
    second = class.enter(no_marks)
    wait(day)
    _ = class.enter(no_marks)

    expect class.withdraw(second).status() == 200
    expect class.first_join() == [2, 1, 2] and class.only_pair("1.2-2.2") == [1, 2, 3]
    expect class.withdraw(first).status() == 200
    expect class.first_join() == [1, 0, 0] and class.confusion_ids().is_empty()
    expect class.standing() == ("recent", true)
  })
}

test "a portion with no recitation left holds back one that was assigned after it" {
  with_server(() => {
    class = class_starting_out()
    id = class.enter(no_marks)
    class.secure_first()
    wait(day)
    expect class.begin_session().int_at("new.passage.first") == 3

    expect class.withdraw(id).status() == 200
    expect class.standing() == ("recent", false)
    expect class.list("portions").json_at("portions.0.secured") == "null"
    expect class.list("portions").json_at("portions.0.latest") == "null"
    expect class.session().json_at("new") == "null"
    expect class.session().json_at("waiting_for") == `[{"surah":1,"first":1,"last":2}]`

    _ = class.enter(no_marks)
    expect class.session().json_at("new.passage") == `{"surah":1,"first":3,"last":4}`
    expect class.standing() == ("recent", true)
  })
}

test "a portion of a dropped course is new again, until the plan would cut it otherwise" {
  (dropped, next) = (`{"surah":1,"first":1,"last":2}`, `{"surah":2,"first":1,"last":2}`)
  with_server(() => {
    class = class_with(text_with_twin_verses(), Plan { ..strict_plan, surahs: [1] })
    expect class.begin_session().json_at("new.passage") == dropped
    id = class.enter(no_marks)
    changed = Plan { ..strict_plan, surahs: [2] }
    class.save_plan(changed)
    expect class.withdraw(id).status() == 200
    expect class.begin_session().json_at("new.passage") == dropped

    class.save_plan(changed)
    expect class.begin_session().json_at("new.passage") == dropped
    class.save_plan(Plan { ..changed, new_words: 61 })
    expect class.begin_session().json_at("new.passage") == next
  })
}

test "a secure mark is lost with the recitation that earned it, and never comes back" {
  with_server(() => {
    class = class_starting_out()
    ids = [no_marks, the_slip, no_marks].map(recited => class.enter(recited))
    class.secure_first()
    if each(true, false) {
      expect class.withdraw(ids[2]).status() == 200 and class.standing() == ("recent", false)
      expect class.withdraw(ids[1]).status() == 200 and class.standing() == ("recent", true)
    } else {
      expect class.withdraw(ids[0]).status() == 200 and class.standing() == ("secure", true)
    }
  })
}

test "a dismissal still wipes out the slips before it" {
  with_server(() => {
    class = class_starting_out()
    _ = class.enter(the_slip)
    expect class.teacher.delete(class.path("confusions/1.2-2.2")).status() == 204
    expect class.withdraw(class.enter(the_slip)).status() == 200
    expect class.confusion_ids().is_empty() and class.first_join() == [1, 1, 3]
  })
}

test "a correction can't bring back a dismissed pair, but a new recitation can" {
  with_server(() => {
    class = class_knowing_first_surah(text_with_twin_verses())
    id = class.enter(the_slip)
    expect class.teacher.delete(class.path("confusions/1.2-2.2")).status() == 204
    reply = class.correct(id, naming(the_slip, 2, 2))
    expect reply.status() == 201 and reply.json_at("slips.0.into") == `{"surah":2,"verse":2}`
    expect class.confusion_ids().is_empty()

    _ = class.enter(the_slip)
    expect class.only_pair("1.2-2.2") == [1, 3, 3]
  })
}

test "a recitation still counts by its own text, though that has been corrected since" {
  with_server(() => {
    class = class_starting_out()
    _ = class.enter(slipping(no_marks, 1, 4, "j k l"))
    corrected = text_of([["a", "a", "a", "a"], ["a", "a"]])
    expect class.head.put("{class.school}/text", json.encode(corrected)).status() == 204

    wait(day * each(0, 7))
    expect class.withdraw(class.enter(no_marks)).status() == 200
    expect class.first_join() == [1, 1, 3] and class.only_pair("1.2-2.2") == [1, 3, 3]
  })
}

test "a recitation and its correction count by the verses that had been learned then" {
  with_server(() => {
    class = class_starting_out()
    _ = class.enter(the_slip)
    _ = class.add_memorized(2, 2, 2)
    wait(day)
    alone = class.enter(clean(2, 2, 2))

    // From here on, 2:2 has to be reached from 2:1.
    _ = class.add_memorized(2, 1, 1)
    wait(day)
    _ = class.enter(clean(2, 2, 2))
    expect class.correct(alone, clean(2, 2, 2)).status() == 201
      and class.only_pair("1.2-2.2") == [1, 3, 2]
  })
}

test "each recitation of a busy day still counts once, after its week is over" {
  with_server(() => {
    class = class_starting_out()
    for _ in 0..60 { _ = class.enter(the_slip) }
    wait(day * 7)
    for _ in 0..3 {
      expect class.withdraw(class.enter(no_marks)).status() == 200
      expect class.first_join() == [60, 60, 3] and class.standing() == ("recent", false)
    }
  })
}

test "a correction counts on the old one's day, and before all that followed" {
  with_server(() => {
    class = class_starting_out()
    first = class.enter(no_marks)
    wait(day)
    second = class.enter(no_marks)

    reply = Class { ..class, teacher: class.head }.correct(first, the_slip)
    expect reply.status() == 201 and reply.text_at("corrects") == first
    expect reply.text_at("teacher") == class.head_id and reply.json_at("withdrawn") == "null"
    expect reply.json_at("slips.0.competitors.0.place") == `{"surah":2,"verse":2,"word":1}`
    expect class.standing() == ("recent", true)
    expect class.first_join() == [2, 1, 2] and class.only_pair("1.2-2.2") == [1, 2, 3]

    history = class.list("recitations")
    expect history.int_at("recitations.size") == 3
      and history.json_at("recitations.0") == reply.body
    expect history.text_at("recitations.1.id") == second
      and history.text_at("recitations.2.id") == first
    expect history.text_at("recitations.2.withdrawn.at") == reply.text_at("at")

    // The old one doesn't come back.
    expect class.withdraw(reply.text_at("id")).status() == 200 and class.first_join() == [1, 0, 0]
  })
}

test "a correction is too old a week after the day that it counts for" {
  with_server(() => {
    class = class_starting_out()
    id = class.enter(no_marks)
    first_day = class.session().text_at("date")
    wait(day * 6)
    refused = class.correct(id, hesitating(no_marks, 3, 1))
    expect refused.status() == 400 and refused.text_at("error") == "not_in_text"
    expect class.list("recitations").json_at("recitations.0.withdrawn") == "null"

    correction = class.correct(id, hesitating(no_marks, 1, 2)).text_at("id")
    expect class.standing() == ("recent", false)
    expect class.list("portions").text_at("portions.0.latest.on") == first_day

    wait(day)
    for reply in [class.withdraw(correction), class.correct(correction, no_marks)] {
      expect reply.status() == 409 and reply.text_at("error") == "too_old"
    }

    expect class.withdraw(id).text_at("error") == "already_withdrawn"
  })
}

test "a recitation from before there were ledgers is too old, and still counts" {
  var saved = State {}
  saved.roles.put(("nur", "teacher"), :teacher)
  saved.roles.put(("nur", "student"), :student)
  tx = saved_state.fake_tx("teacher", Moment.epoch())
  student = access.to_change(saved, tx, "nur", :teach).student(saved, "student")

  // These are the rows that an older build saved for it.
  recited = hesitating(clean(114, 1, 2), 2, 1)
  approval = Approval { teacher: "teacher", on: date(0) }
  var graded = Portion { passage: recited.passage, assigned_on: date(0), stage: :secure(approval) }
  graded.hear(in_sample(recited), one_hesitation, date(0))
  var heard = SurahJoins()
  heard.hear(in_sample(recited), date(0))
  pair = confusions.after_slip(
    Verse { surah: 113, number: 1 },
    Verse { surah: 114, number: 1 },
    0,
    date(0),
  )
  records.save_portion(edit saved, student, graded)
  records.save_joins(edit saved, student, 114, heard)
  records.save_confusion(edit saved, student, "113.1-114.1", pair)
  found = Findings { marked: in_sample(recited), traces: [] }
  records.add_to_history(edit saved, student, "1", found.record("teacher", tx.now))

  expect open_step(saved, student, "1", date(0)) fails error.Error { status: 409, .. }

  // Another is entered, and withdrawn.
  records.advance_ledger(edit saved, student, date(0))
  counting.recount(edit saved, student, "2", recited.passage)
  expect records.portions(saved, student) == [graded]
    and records.joins_in(saved, student, 114) == heard
  expect records.find_confusion(saved, student, "113.1-114.1") == pair
}

fn random_marks(edit rng: random.Rng, part: Passage) -> Recitation {
  (recited, verse) =
    (Recitation { passage: part }, part.first + rng.below(part.last - part.first + 1))
  match rng.below(5) {
    0 => hesitating(recited, verse, 1 + rng.below(2))
    1 => slipping(recited, verse, [1, 4][rng.below(2)], ["j k l", "f g h"][rng.below(2)])
    2 => naming(slipping(recited, verse, [1, 4][rng.below(2)], "b"), 3 - part.surah, 1)
    else => recited
  }
}

test "a student's records end up as those of a twin for whom nothing was entered wrongly" (
  seed: u32,
) {
  set_time_limit(5m)
  var rng = random.new(seed)
  parts = [verses(1, 1, 2), verses(1, 1, 4), verses(1, 2, 3), verses(2, 1, 2), verses(2, 2, 2)]
  with_server(() => {
    class = class_starting_out()
    account = admit(class.head, class.school, "twin", "student")
    twin = Class { ..class, student: account.client, student_id: account.id }
    for one in [class, twin] {
      one.save_plan(Plan { surahs: [], standard: one_hesitation, new_words: 6, older_words: 6 })
      for (surah, last) in [(1, 4), (2, 2)] { _ = one.add_memorized(surah, 1, last) }
    }

    for _ in 0..4 {
      var mistakes = List<(Text, Recitation?)>()
      for _ in 0..6 {
        wait(day * rng.below(2))
        part = parts[rng.below(parts.size)]
        right: Recitation? = if rng.below(4) > 0 { random_marks(edit rng, part) } else { none }
        if right is some(recited) { _ = twin.enter(recited) }
        entered = random_marks(edit rng, part)
        id = class.enter(entered)
        if right != entered { mistakes.push((id, right)) }
      }

      rng.shuffle(edit mistakes)
      for (id, right) in mistakes {
        _ = if right is some(recited) { class.correct(id, recited) } else { class.withdraw(id) }
      }

      for record in ["portions", "joins", "confusions", "session"] {
        expect class.list(record).body == twin.list(record).body
      }
    }
  })
}

fn with_reason_of(characters: Int) -> Text {
  json.object().put("reason", "خ".repeat(characters)).finish()
}

test "each route takes a teacher, this student's recitation, and a reason of 1 to 500 characters" {
  (route, status) = each(("withdrawal", 200), ("correction", 201))
  with_server(() => {
    class = class_starting_out()
    path = class.path("recitations/{class.enter(no_marks)}/{route}")
    longest = with_reason_of(500)
    classmate = admit(class.head, class.school, "classmate", "student")
    expect class.student.post(path, longest).status() == 403
    expect new_class("other").head.post(path, longest).status() == 404
    expect class.teacher.post(path.replace(class.student_id, classmate.id), longest).status() == 404
    expect class.teacher.post(class.path("recitations/unknown/{route}"), longest).status() == 404
    for body in [with_reason_of(0), with_reason_of(501), `{}`] {
      expect class.teacher.post(path, body).status() == 400
    }

    expect class.teacher.post(path, longest).status() == status
  })
}

test "a retry gets its first reply, though the recitation is withdrawn and the text has changed" {
  with_server(() => {
    class = class_starting_out()
    (one, other) = (class.enter(no_marks), class.enter(no_marks))
    keyed = ["a", "b"].map(key => Class {
      ..class,
      teacher: class.teacher.with_header("idempotency-key", key),
    })

    (withdrawn, corrected) =
      (keyed[0].withdraw(one), keyed[1].correct(other, hesitating(no_marks, 1, 3)))
    expect withdrawn.status() == 200 and corrected.status() == 201

    shorter = text_of([["a", "a", "a", "a"], ["a", "a"]])
    expect class.head.put("{class.school}/text", json.encode(shorter)).status() == 204
    expect keyed[0].withdraw(one).body == withdrawn.body
    expect keyed[1].correct(other, hesitating(no_marks, 1, 3)).body == corrected.body
  })
}

test "of teachers who change one recitation at the same time just one does, and none is lost" {
  set_time_limit(120s)
  with_server(() => {
    class = class_starting_out()
    id = class.enter(no_marks)
    replies = simulate(only: [], () => tasks.map_index(3, i => match i {
      0 => class.correct(id, the_slip)
      1 => class.withdraw(id)
      else => class.hear(no_marks)
    }))

    statuses = replies.map(reply => reply.status())
    expect statuses == [201, 409, 201] or statuses == [409, 200, 201]
    expect class.first_join() == if statuses[0] == 201 { [2, 1, 3] } else { [1, 0, 0] }
  })
}

test "whatever fails, a correction is saved whole or not at all" {
  set_time_limit(120s)
  with_server(() => {
    class = class_starting_out()
    id = class.enter(no_marks)
    keyed = Class { ..class, teacher: class.teacher.with_header("idempotency-key", "k") }
    reply = simulate(() => keyed.correct(id, the_slip))

    is_saved = class.list("recitations").int_at("recitations.size") == 2
    expect is_saved or reply.end is not :status(201)
    expect class.first_join() == if is_saved { [1, 1, 3] } else { [1, 0, 0] }
    expect keyed.correct(id, the_slip).status() == 201 and class.first_join() == [1, 1, 3]
  })
}
