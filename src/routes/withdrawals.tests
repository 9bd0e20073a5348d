import json
import server/scenarios { Reply, day, kill, start, wait }
import ../recitation { Recitation }
import ../samples { clean, slipping, text_of }
import ../scenes { Class, admit, new_class, with_server }

with scenarios

const no_marks = clean(1, 1, 2)
const the_slip = slipping(no_marks, 2, 1, "j k l")

// The student has just been assigned 1:1-2, and is allowed no marks.
fn strict_class() -> Class {
  class = new_class("nur", text_of([["b c d", "f g h", "m n p", "q r s"], ["b c d", "j k l"]]))
  plan = `{"surahs":[1,2],"new_words":6,"standard":{"max_slips":0,"max_hesitations":0}}`
  expect class.teacher.put(class.path("plan"), plan).status() == 200
  expect class.begin_session().status() == 200
  class
}

fn Class.enter(self, recited: Recitation) -> Text { @hear(recited).text_at("id") }

fn Class.list(self, record: Str) -> Reply { @student.get(@path(record)) }

fn Class.secure_first(self) {
  expect @teacher.put(@path("portions/1/1/secure"), "").status() == 200
}

// The first portion's stage, and whether it meets the standard.
fn Class.standing(self) -> (Text, Bool) {
  list = @list("portions")
  (list.text_at("portions.0.stage"), list.json_at("portions.0.meets_standard") == "true")
}

// The first join's times heard, slips and days left.
fn Class.first_join(self) -> List<Int> {
  list = @list("joins")
  ["times_heard", "slips", "clean_days_left"].map(field => list.int_at("joins.0.{field}"))
}

// The days left for 1:2 and for 2:2.
fn Class.pair_days(self) -> List<Int> {
  expect @confusion_ids() == ["1.2-2.2"]
  list = @list("confusions")
  [0, 1].map(side => list.int_at("confusions.0.verses.{side}.clean_days_left"))
}

test "withdrawing the only recitation leaves nothing but its entry in the history" {
  with_server(() => {
    class = strict_class()
    entered = class.hear(the_slip)
    id = entered.text_at("id")
    expect entered.json_at("withdrawn") == "null"
    expect Class { ..class, teacher: class.student }.withdraw(id).status() == 403
    expect class.withdraw(id, "").status() == 400

    reply = Class { ..class, teacher: class.head }.withdraw(id, "wrong student")
    expect reply.status() == 200 and reply.text_at("withdrawn.reason") == "wrong student"
    expect reply.text_at("withdrawn.teacher") == class.head_id
    for field in ["id", "teacher", "at", "passage", "hesitations", "slips"] {
      expect reply.json_at(field) == entered.json_at(field)
    }

    for _ in 0..2 {
      expect class.standing() == ("new", false)
      expect class.list("portions").json_at("portions.0.latest") == "null"
      session = class.session()
      expect session.json_at("new.passage") == json.encode(no_marks.passage)
      expect session.json_at("waiting_for") == "[]" and session.json_at("recent") == "[]"
      expect class.list("joins").json_at("joins") == "[]" and class.confusion_ids().is_empty()
      expect class.list("recitations").json_at("recitations") == "[{reply.body}]"
      expect class.withdraw(id).text_at("error") == "already_withdrawn"
      kill()
      start([])
    }
  })
}

test "a clean day that only the withdrawn recitation earned is owed again" {
  with_server(() => {
    class = strict_class()
    first = class.enter(the_slip)
    wait(day)
    second = class.enter(no_marks)
    wait(day)
    _ = class.enter(no_marks)

    expect class.withdraw(second).status() == 200
    expect class.first_join() == [2, 1, 2] and class.pair_days() == [2, 3]
    expect class.withdraw(first).status() == 200
    expect class.first_join() == [1, 0, 0] and class.confusion_ids().is_empty()
    expect class.standing() == ("recent", true)
  })
}

test "a portion with no recitation left holds back one that was assigned after it" {
  with_server(() => {
    class = strict_class()
    id = class.enter(no_marks)
    class.secure_first()
    wait(day)
    expect class.begin_session().int_at("new.passage.first") == 3

    expect class.withdraw(id).status() == 200
    expect class.standing() == ("recent", false)
    expect class.list("portions").json_at("portions.0.secured") == "null"
    expect class.list("portions").json_at("portions.0.latest") == "null"
    expect class.session().json_at("new") == "null"
    expect class.session().json_at("waiting_for") == `[{"surah":1,"first":1,"last":2}]`

    _ = class.enter(no_marks)
    expect class.session().json_at("new.passage") == `{"surah":1,"first":3,"last":4}`
    expect class.standing() == ("recent", true)
  })
}

test "a secure mark is lost with the recitation that earned it, and never comes back" {
  with_server(() => {
    class = strict_class()
    ids = [no_marks, the_slip, no_marks].map(recited => class.enter(recited))
    class.secure_first()
    if each(true, false) {
      expect class.withdraw(ids[2]).status() == 200 and class.standing() == ("recent", false)
      expect class.withdraw(ids[1]).status() == 200 and class.standing() == ("recent", true)
    } else {
      expect class.withdraw(ids[0]).status() == 200 and class.standing() == ("secure", true)
    }
  })
}

test "a dismissal still wipes out the slips before it" {
  with_server(() => {
    class = strict_class()
    _ = class.enter(the_slip)
    expect class.teacher.delete(class.path("confusions/1.2-2.2")).status() == 204
    expect class.withdraw(class.enter(the_slip)).status() == 200
    expect class.confusion_ids().is_empty() and class.first_join() == [1, 1, 3]
  })
}

test "a recitation still counts by its own text, though that has been corrected since" {
  with_server(() => {
    class = strict_class()
    _ = class.enter(slipping(no_marks, 1, 4, "j k l"))
    corrected = text_of([["a", "a", "a", "a"], ["a", "a"]])
    expect class.head.put("{class.school}/text", json.encode(corrected)).status() == 204

    wait(day * each(0, 7))
    expect class.withdraw(class.enter(no_marks)).status() == 200
    expect class.first_join() == [1, 1, 3] and class.pair_days() == [3, 3]
  })
}

test "a withdrawal takes this student's recitation, and a reason of up to 500 characters" {
  with_server(() => {
    class = strict_class()
    id = class.enter(no_marks)
    classmate = admit(class.head, class.school, "classmate", "student")
    expect Class { ..class, student_id: classmate.id }.withdraw(id).status() == 404
    expect class.withdraw("unknown").status() == 404
    expect class.withdraw(id, "خ".repeat(501)).status() == 400
    expect class.withdraw(id, "خ".repeat(500)).status() == 200
  })
}
