// These tests break each rule in `State.rules` on purpose. The routes never do, so nothing else
// would notice if a rule were weakened.
import time { Date }
import ./grade { Grade, Hearing, Marks }
import ./mushaf { Mushaf, Surah }
import ./passage { Place, Verse }
import ./plan { Course, Standard }
import ./portion { Approval, Stage }
import ./recitation { TracedSlip }
import ./samples { clean, date, hesitating, in_sample, sample_text, verses }
import ./slips { Competitor }

// A school that has one person in each role, who is named after it. Its student has a plan that
// allows one slip, and has passed 114:1.
fn small_school() -> State {
  var state = State {}
  state.schools.put("nur", Private("nur", School { name: "An-Nur", time_zone: "UTC" }))
  for role in Role.all { state.roles.put(("nur", role.name), role) }
  put_text(edit state, sample_text().surahs)
  put_plan(edit state, [114])
  put_portion(edit state, 1, :recent, heard_with(1))
  state
}

fn rules_allow(before: State, after: State, member: Str) -> Bool {
  var tx = saved_state.fake_tx(member, Moment.epoch())
  saved_state.run_rules(before, after, edit tx)
  tx.broken_rule is none
}

// Returns whether the rules let a member make this edit in the small school.
fn is_allowed(member: Str, make_edit: fn(edit State)) -> Bool {
  is_allowed_after(_ => {}, member, make_edit)
}

// The same, once `set_up` has added to that school.
fn is_allowed_after(set_up: fn(edit State), member: Str, make_edit: fn(edit State)) -> Bool {
  var before = small_school()
  set_up(edit before)

  var after = copy before
  make_edit(edit after)
  rules_allow(before, after, member)
}

fn put_text(edit state: State, surahs: [Surah]) {
  text = IndexedText(Mushaf { edition: "Test", surahs: copy surahs })
  state.texts.put("nur", Private("nur", Frozen.of(text)))
}

fn put_plan(edit state: State, take surahs: Course) {
  plan = Plan { surahs, standard: Standard { max_slips: 1, max_hesitations: 0 } }
  state.plans.put(("nur", "student"), Private("student", plan))
}

fn heard_with(slips: Int) -> Hearing {
  Hearing { on: date(0), is_whole: true, marks: Marks { slips } }
}

fn put_portion(
  edit state: State,
  verse: Int,
  take stage: Stage,
  latest: Hearing? = none,
  assigned_on: Date? = date(0),
) {
  row = Portion { passage: verses(114, verse, verse), assigned_on, stage, grade: Grade { latest } }
  state.portions.put(("nur", "student", 114, verse), Private("student", row))
}

fn secure() -> Stage { :secure(Approval { teacher: "teacher", on: date(0) }) }

test "a school never changes" {
  expect not is_allowed("head", state => state.schools.remove("nur"))
}

test "only a head gives roles" {
  by = each(Role.all).name
  expect is_allowed(by, state => state.roles.put(("nur", "student"), :teacher)) == (by == "head")
  expect not is_allowed(by, state => state.roles.remove(("nur", "head")))
  expect is_allowed("stranger", state => state.roles.put(("nur", "stranger"), :applicant))
  expect not is_allowed("stranger", state => state.roles.put(("nur", "stranger"), :head))
}

test "a member belongs to at most 20 schools" {
  expect is_allowed("head", state => for i in 1..20 { state.roles.put(("{i}", "head"), :head) })
  expect not is_allowed("head", state => for i in 1..21 { state.roles.put(("{i}", "head"), :head) })
}

// Whether the rules take the last row that a quota allows, and refuse one more. `add` is given a
// new id for each row, and `room` is how many of them there's room for.
fn has_quota(room: Int, member: Str, add: fn(edit State, Str)) -> Bool {
  var before = small_school()
  for i in 1..room { add(edit before, "{i}") }

  var full = copy before
  add(edit full, "last")
  var over = copy full
  add(edit over, "extra")
  rules_allow(before, full, member) and not rules_allow(full, over, member)
}

test "a school has at most 10,000 people" {
  expect has_quota(
    10_000 - Role.all.size,
    "head",
    (state, id) => state.roles.put(("nur", id), :student),
  )
}

test "a student has at most 10,000 confusions" {
  expect has_quota(10_000, "teacher", (state, id) => put_pair(edit state, id))
}

test "a student has at most 200,000 recitations" {
  set_time_limit(120s)
  expect has_quota(200_000, "teacher", (state, id) => put_recitation(edit state, id))
}

test "one student's confusions don't use up another's quota" {
  expect is_allowed_after(
    state => {
      put_pair(edit state, "id")
      row = state.confusions.get(("nur", "student", "id")) else panic("it was just put")
      for i in 0..10_000 { state.confusions.put(("nur", "classmate", "{i}"), row) }
    },
    "teacher",
    state => put_pair(edit state, "second"),
  )
}

test "only a head supplies the text" {
  (by, text) = (each(Role.all).name, Private("nur", Frozen.of(IndexedText(sample_text()))))
  expect is_allowed(by, state => state.texts.put("nur", text)) == (by == "head")
}

test "a text keeps its verses once there's a plan, and the plan stays" {
  surahs = sample_text().surahs
  shortened = surahs[..4] + [Surah { ..surahs[4], verses: copy surahs[4].verses[..5] }]
  renumbered = each(copy surahs[1..], shortened)
  expect not is_allowed("head", state => put_text(edit state, renumbered))
  expect is_allowed_after(
    state => state.plans.remove(("nur", "student")),
    "head",
    state => put_text(edit state, renumbered),
  )

  expect not is_allowed("head", state => state.plans.remove(("nur", "student")))
  expect not is_allowed("head", state => put_plan(edit state, [114, 2]))
}

type Kind = portion | join | pair | recitation | competitor | named

// Saves a record that names this verse of surah 114.
fn put_record(edit state: State, kind: Kind, verse: Int) {
  match kind {
    :portion => put_portion(edit state, verse, :recent)
    :join => {
      var heard = SurahJoins()
      heard.hear(in_sample(clean(114, 1, verse)), date(0))
      state.joins.put(("nur", "student", 114), Private("student", heard))
    }
    :pair => put_pair(edit state, "id", verse)
    :recitation => put_recitation(edit state, "id", verse)
    :competitor => {
      place = Place { surah: 114, verse, word: 1 }
      competitors: List<Competitor> = [
        Competitor { place, matched_words: 1, lead_in: 1, is_learned: false },
      ]
      slip = TracedSlip { place: Place { ..place, verse: 1 }, spoken: "x", competitors }
      put_recitation(edit state, "id", 1, [slip])
    }
    :named => {
      (place, into) = (Place { surah: 114, verse: 1, word: 1 }, Verse { surah: 114, number: verse })
      slip = TracedSlip { place, spoken: "x", competitors: [], into }
      put_recitation(edit state, "id", 1, [slip])
    }
  }
}

fn put_pair(edit state: State, id: Str, verse: Int = 1) {
  (one, other) = (Verse { surah: 113, number: 1 }, Verse { surah: 114, number: verse })
  pair = confusions.after_slip(one, other, 0, date(0))
  state.confusions.put(("nur", "student", id), Private("student", pair))
}

fn put_recitation(edit state: State, id: Str, last: Int = 1, take slips: List<TracedSlip> = []) {
  passage = verses(114, 1, last)
  record = Record { teacher: "teacher", at: Moment.epoch(), passage, hesitations: [], slips }
  state.history.put(("nur", "student", id), Private("student", record))
}

test "a record needs a plan, and names only verses of the text" {
  kind = each(Kind.all)
  expect is_allowed("teacher", state => put_record(edit state, kind, 6))
  expect not is_allowed("teacher", state => put_record(edit state, kind, 7))
  expect not is_allowed_after(
    state => state.plans.remove(("nur", "student")),
    "teacher",
    state => put_record(edit state, kind, 6),
  )
}

test "only a teacher sets a plan, records a recitation or secures a portion" {
  by = each("stranger", "applicant", "student", "teacher", "head")
  is_teacher = by is "teacher" | "head"

  plan =
    Private("student", Plan { surahs: [], standard: Standard { max_slips: 9, max_hesitations: 9 } })
  expect is_allowed(by, state => state.plans.put(("nur", "student"), plan)) == is_teacher

  expect is_allowed(by, state => put_recitation(edit state, "id")) == is_teacher
  expect is_allowed(by, state => put_portion(edit state, 1, secure(), heard_with(1))) == is_teacher
  expect is_allowed(by, state => put_portion(edit state, 2, secure(), assigned_on: none))
    == is_teacher
}

test "a portion is secured only while it meets the standard, and then stays so however it goes" {
  (stage, latest, may_be_secure) = each<(Stage, Hearing?, Bool)>(
    (:recent, heard_with(1), true),
    (:recent, heard_with(2), false),
    (:recent, Hearing { ..heard_with(0), is_whole: false }, false),
    (:new, none, false),
    (secure(), heard_with(2), true),
  )

  expect is_allowed_after(
    state => put_portion(edit state, 1, stage, latest),
    "teacher",
    state => put_portion(edit state, 1, secure(), latest),
  ) == may_be_secure

  expect not is_allowed("teacher", state => put_portion(edit state, 2, secure()))
}

test "a student can begin a new portion, but not in place of another" {
  expect is_allowed("student", state => put_portion(edit state, 2, :new))
  expect not is_allowed("applicant", state => put_portion(edit state, 2, :new))
  expect not is_allowed("student", state => put_portion(edit state, 1, :new))
}

test "only a teacher changes what a student has to practice" {
  by = each("student", "teacher")
  none_heard = Private("student", SurahJoins())
  expect is_allowed(by, state => state.joins.put(("nur", "student", 114), none_heard))
    == (by == "teacher")

  expect is_allowed(by, state => put_pair(edit state, "id")) == (by == "teacher")
}

// Files a recent portion of surah 114 under a verse.
fn put_verses(edit state: State, first: Int, last: Int, under: Int) {
  passage = verses(114, first, last)
  row = Portion {
    passage,
    assigned_on: date(0),
    stage: :recent,
    grade: Grade { latest: heard_with(0) },
  }

  state.portions.put(("nur", "student", 114, under), Private("student", row))
}

test "no verse is in two portions" {
  // The student has verse 1, and verses 4 and 5. A portion that begins at 1 or 4 replaces that one,
  // so it has to have the same verses.
  first = each(1..=6)
  last = each(first..=6)
  expect is_allowed_after(
    state => put_verses(edit state, 4, 5, under: 4),
    "teacher",
    state => put_verses(edit state, first, last, under: first),
  ) == ((first is 2 | 3 and last < 4) or [(1, 1), (4, 5), (6, 6)].has((first, last)))

  expect not is_allowed("teacher", state => {
    put_verses(edit state, 2, 3, under: 2)
    put_verses(edit state, 3, 4, under: 3)
  })

  expect not is_allowed("teacher", state => put_verses(edit state, 2, 2, under: 6))
}

test "a portion keeps its verses, and once it's heard it stays" {
  stage = each<Stage>(:new, :recent, secure())
  change = each("remove", "make new", "lengthen")
  expect is_allowed_after(
    state => put_portion(edit state, 2, stage, heard_with(0)),
    "teacher",
    state => match change {
      "remove" => state.portions.remove(("nur", "student", 114, 2))
      "make new" => put_portion(edit state, 2, :new)
      else => put_verses(edit state, 2, 3, under: 2)
    },
  ) == (stage == :new and change != "lengthen")
}

test "a new portion is neither assigned nor heard while a recent one is below the standard" {
  (stage, slips, is_ready) =
    each<(Stage, Int, Bool)>((:recent, 1, true), (:recent, 2, false), (secure(), 2, true))

  expect is_allowed_after(
    state => put_portion(edit state, 1, stage, heard_with(slips)),
    "student",
    state => put_portion(edit state, 2, :new),
  ) == is_ready

  expect is_allowed_after(
    state => {
      put_portion(edit state, 1, stage, heard_with(slips))
      put_portion(edit state, 2, :new)
    },
    "teacher",
    state => put_portion(edit state, 2, :recent, heard_with(0)),
  ) == is_ready
}

// The student stumbled at the first join of surah 114, and has since been clean on this many days.
fn put_weak_join(edit state: State, clean_days: Int) {
  var heard = SurahJoins()
  heard.hear(in_sample(hesitating(clean(114, 1, 2), 2, 1)), date(0))
  for day in 1..=clean_days { heard.hear(in_sample(clean(114, 1, 2)), date(day)) }
  state.joins.put(("nur", "student", 114), Private("student", heard))
}

fn may_change_weak_join(make_edit: fn(edit State)) -> Bool {
  is_allowed_after(state => put_weak_join(edit state, 0), "teacher", make_edit)
}

test "a join's practice is only worked off a day at a time" {
  key = ("nur", "student", 114)
  expect may_change_weak_join(state => put_weak_join(edit state, 1))
  expect not may_change_weak_join(state => put_weak_join(edit state, 2))
  expect not may_change_weak_join(state => state.joins.put(key, Private("student", SurahJoins())))
  expect not may_change_weak_join(state => state.joins.remove(key))
}

test "nobody rewrites a history" {
  expect not is_allowed_after(
    state => put_recitation(edit state, "id", 1),
    "head",
    state => if each(true, false) {
      put_recitation(edit state, "id", 2)
    } else {
      state.history.remove(("nur", "student", "id"))
    },
  )
}

test "only a teacher changes a ledger" {
  by = each("student", "teacher")
  (opening, step) = (Private("student", Progress {}), Private("student", Step.dismissed("id")))
  expect is_allowed(by, state => state.openings.put(("nur", "student"), opening))
    == (by == "teacher")
  expect is_allowed(by, state => state.steps.put(("nur", "student", "1"), step))
    == (by == "teacher")
}

fn put_withdrawal(edit state: State, teacher: Str, student: Str = "student") {
  row = Withdrawal(teacher, Moment.epoch(), "a mistake")
  state.withdrawals.put(("nur", student, "id"), Private(student, row))
}

test "only a teacher withdraws, in their own name and for good" {
  by = each("stranger", "applicant", "student", "teacher", "head")
  expect is_allowed(by, state => put_withdrawal(edit state, by)) == (by is "teacher" | "head")
  expect not is_allowed("head", state => put_withdrawal(edit state, "teacher"))
  expect not is_allowed_after(
    state => put_withdrawal(edit state, "teacher"),
    "head",
    state => if each(true, false) {
      put_withdrawal(edit state, "head")
    } else {
      state.withdrawals.remove(("nur", "student", "id"))
    },
  )
}

test "a heard portion or a join is only undone along with a withdrawal for the same student" {
  (whose, change) = (each("student", "classmate"), each("make new", "forget join", "remove"))
  expect is_allowed_after(
    state => {
      state.roles.put(("nur", "classmate"), :student)
      put_weak_join(edit state, 0)
    },
    "teacher",
    state => {
      put_withdrawal(edit state, "teacher", whose)
      match change {
        "make new" => put_portion(edit state, 1, :new)
        "forget join" => state.joins.put(("nur", "student", 114), Private("student", SurahJoins()))
        else => state.portions.remove(("nur", "student", 114, 1))
      }
    },
  ) == (whose == "student" and change != "remove")
}
