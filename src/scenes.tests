// Helpers for tests that run the real server on a simulated network, disk and clock.
import json { Json }
import server/scenarios { Reply, TestClient, anonymous, as_user }
import ./main
import ./mushaf { Mushaf }
import ./plan { Plan }
import ./recitation { Hesitations, Recitation, Slips }
import ./samples { sample_text, strict_plan, verses }

pub const founding_key = "a key of some length"

pub fn with_server(scene: fn()) {
  scenarios.run(main.main, settings: ["FOUNDING_KEY={founding_key}"], scene)
}

// The body of a request to found a school.
pub fn new_school(name: Str = "An-Nur", key: Str = founding_key) -> Text {
  json.object().put("name", name).put("time_zone", "Africa/Cairo").put("founding_key", key).finish()
}

pub data Account { id: Text, client: TestClient }

// Everyone has the same password, so that the request search can change anyone's.
pub fn sign_up(name: Str) -> Account {
  joined = anonymous().post("/join", "name={name}&password=a+long+password", :form)
  Account { id: joined.text_at("id"), client: as_user(name).with_login(joined) }
}

// Signs someone up, and has the head admit them to the school at this path.
pub fn admit(head: TestClient, school: Str, name: Str, role: Str) -> Account {
  account = sign_up(name)
  expect account.client.post("{school}/applications", "").status() == 204
  body = json.object().put("role", role).finish()
  expect head.put("{school}/people/{account.id}", body).status() == 204
  account
}

// A school with the sample text, and one person in each role. `school` is its path.
pub data Class {
  school: Text,
  head: TestClient,
  teacher: TestClient,
  student: TestClient,
  head_id: Text,
  teacher_id: Text,
  student_id: Text,
}

pub fn new_class(name: Str = "nur", text: Mushaf = sample_text()) -> Class {
  head = sign_up("{name}-head")
  school = "/schools/{head.client.post("/schools", new_school(name)).text_at("id")}"
  expect head.client.put("{school}/text", json.encode(text)).status() == 204
  teacher = admit(head.client, school, "{name}-teacher", "teacher")
  student = admit(head.client, school, "{name}-student", "student")
  Class {
    school,
    head: head.client,
    teacher: teacher.client,
    student: student.client,
    head_id: head.id,
    teacher_id: teacher.id,
    student_id: student.id,
  }
}

// The path of one of the student's records.
pub fn Class.path(self, record: Str) -> Text { "{@school}/students/{@student_id}/{record}" }

// One of the student's records, as they're shown it.
pub fn Class.list(self, record: Str) -> Reply { @student.get(@path(record)) }

pub fn Class.save_plan(self, plan: Plan) {
  expect @teacher.put(@path("plan"), json.encode(plan)).status() == 200
}

// Sends any surahs at all, with a standard that allows one hesitation.
pub fn Class.set_plan(self, surahs: [Int], new_words: Int = 8, max_slips: Int = 0) -> Reply {
  standard = json.object().put("max_slips", max_slips).put("max_hesitations", 1)
  plan = json.object()
    .put("surahs", copy surahs)
    .put("new_words", new_words)
    .object("standard", standard)
  @teacher.put(@path("plan"), plan.finish())
}

pub fn Class.begin_session(self) -> Reply { @student.post(@path("session"), "") }

pub fn Class.session(self) -> Reply { @list("session") }

pub fn class_with(text: Mushaf, plan: Plan = strict_plan) -> Class {
  class = new_class("nur", text)
  class.save_plan(plan)
  class
}

// A class whose student has just been assigned the first portion of this course.
pub fn class_learning(surahs: [Int]) -> Class {
  class = new_class()
  expect class.set_plan(surahs).status() == 200
  expect class.begin_session().status() == 200
  class
}

// A class whose student has been vouched for in every verse of this text.
pub fn class_knowing(text: Mushaf, name: Str = "nur") -> Class {
  class = new_class(name, text)
  expect class.set_plan([]).status() == 200
  for surah in text.surahs {
    expect class.add_memorized(surah.number, 1, surah.verses.size).status() == 201
  }

  class
}

// A class whose student has been vouched for in the first surah alone.
pub fn class_knowing_first_surah(text: Mushaf, plan: Plan = strict_plan) -> Class {
  class = class_with(text, plan)
  first = text.surahs[0]
  expect class.add_memorized(first.number, 1, first.verses.size).status() == 201
  class
}

pub fn Class.confusion_ids(self) -> List<Text> {
  list = @list("confusions")
  List.filled_by(list.int_at("confusions.size"), i => list.text_at("confusions.{i}.id"))
}

// The slips and each verse's days left, of a confusion that has to be the only one.
pub fn Class.only_pair(self, id: Str) -> List<Int> {
  expect @confusion_ids() == [id]
  list = @list("confusions")
  ["slips", "verses.0.clean_days_left", "verses.1.clean_days_left"].map(
    field => list.int_at("confusions.0.{field}")
  )
}

pub fn Class.hear(self, recited: Recitation) -> Reply {
  @teacher.post(@path("recitations"), json.encode(recited))
}

// Hears a recitation that has to be accepted, and returns its id.
pub fn Class.enter(self, recited: Recitation) -> Text { @hear(recited).text_at("id") }

pub fn Class.withdraw(self, id: Str, reason: Str = "a mistake") -> Reply {
  @teacher.post(@path("recitations/{id}/withdrawal"), json.object().put("reason", reason).finish())
}

data Correction is Json { reason: Text, hesitations: Hesitations, slips: Slips }

// Sends just the marks of `recited`.
pub fn Class.correct(self, id: Str, recited: Recitation, reason: Str = "a mistake") -> Reply {
  body = Correction { reason, hesitations: recited.hesitations, slips: recited.slips }
  @teacher.post(@path("recitations/{id}/correction"), json.encode(body))
}

pub fn Class.add_memorized(self, surah: Int, first: Int, last: Int) -> Reply {
  @teacher.post(
    @path("portions"),
    json.object().put("passage", verses(surah, first, last)).finish(),
  )
}
