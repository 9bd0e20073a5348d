import json
import tasks
import server/scenarios { day, kill, start, wait }
import ../plan { Plan }
import ../samples {
  clean, hesitating, no_marks, slipping, strict_plan, text_of, text_with_twin_verses, verses,
}
import ../scenes {
  Class, class_knowing_first_surah, class_learning, class_with, new_class, with_server,
}

with scenarios

test "a session needs a plan" {
  with_server(() => {
    expect new_class().begin_session().text_at("error") == "no_plan"
  })
}

test "a day has one new portion, however many ask for it at once" {
  with_server(() => {
    class = new_class()
    _ = class.set_plan([114])
    replies = simulate(only: [], () => tasks.map_index(3, _ => class.begin_session()))
    for reply in replies + [class.session()] {
      expect reply.json_at("new.passage") == `{"surah":114,"first":1,"last":3}`
      expect reply.text_at("new.verses.2.text") == "إِلَٰهِ ٱلنَّاسِ"
    }
  })
}

test "a portion stays new until it's heard, and recent ones run together" {
  with_server(() => {
    class = class_learning([114])
    wait(day)
    expect class.begin_session().int_at("new.passage.first") == 1
    _ = class.hear(clean(114, 1, 3))
    expect class.begin_session().int_at("new.passage.first") == 4
    _ = class.hear(clean(114, 4, 4))

    later = class.begin_session()
    expect later.json_at("new") == "null" and later.int_at("recent.size") == 1
    expect later.json_at("recent.0.passage") == `{"surah":114,"first":1,"last":4}`
    expect later.json_at("recent.0.is_heard_today") == "true"
    wait(day)
    expect class.session().json_at("recent.0.is_heard_today") == "false"
  })
}

test "new material waits while a recent portion is below the standard" {
  with_server(() => {
    class = class_learning([114])
    slipped = slipping(clean(114, 1, 3), 1, 4, "الفلق")
    _ = class.hear(slipped)
    wait(day)
    waiting = class.begin_session()
    expect waiting.json_at("new") == "null"
    expect waiting.json_at("waiting_for") == `[{"surah":114,"first":1,"last":3}]`
    expect class.hear(clean(114, 4, 4)).text_at("error") == "not_assigned"

    _ = class.hear(clean(114, 1, 3))
    expect class.begin_session().int_at("new.passage.first") == 4

    // It waits even once it's been assigned.
    _ = class.hear(slipped)
    expect class.session().json_at("new") == "null"
    expect class.hear(clean(114, 4, 4)).text_at("error") == "new_material_waits"

    _ = class.set_plan([114], max_slips: 1)
    expect class.session().int_at("new.passage.first") == 4
  })
}

test "a secure portion that goes badly comes back, but doesn't hold back new material" {
  with_server(() => {
    class = new_class()
    _ = class.set_plan([114])
    _ = class.add_memorized(109, 1, 6)
    expect class.session().json_at("older.0.passage") == `{"surah":109,"first":1,"last":6}`
    _ = class.hear(slipping(clean(109, 1, 6), 2, 2, "x"))
    expect class.session().json_at("older.0.is_heard_today") == "true"

    wait(day)
    next = class.begin_session()
    expect next.int_at("new.passage.surah") == 114
    expect next.json_at("older.0.is_heard_today") == "false"
  })
}

test "a raised standard brings back a vouched portion that was only heard in part" {
  with_server(() => {
    class = new_class()
    _ = class.set_plan([], new_words: 60, max_slips: 1)
    for (surah, last) in [(95, 8), (114, 6)] { _ = class.add_memorized(surah, 1, last) }
    expect class.hear(slipping(clean(114, 1, 2), 1, 4, "x")).status() == 201

    // It's the turn of surah 95 alone.
    raised = `{"surahs":[],"older_words":1,"standard":{"max_slips":0,"max_hesitations":0}}`
    expect class.teacher.put(class.path("plan"), raised).status() == 200
    wait(day)
    expect class.session().int_at("older.size") == 2

    _ = class.hear(clean(114, 1, 6))
    wait(day)
    expect class.session().int_at("older.size") == 1
  })
}

test "a passage is heard today once it's recited whole, and not in pieces" {
  with_server(() => {
    class = class_knowing_first_surah(text_with_twin_verses())
    for verse in [1, 2] { _ = class.enter(clean(1, verse, verse)) }
    expect class.session().json_at("older.0.is_heard_today") == "false"
    _ = class.enter(no_marks)
    expect class.session().json_at("older.0.is_heard_today") == "true"
  })
}

test "a vouched portion that loses its mark holds back new material until it's heard" {
  with_server(() => {
    class = class_knowing_first_surah(text_with_twin_verses(), Plan { ..strict_plan, surahs: [2] })
    expect class.teacher.delete(class.path("portions/1/1/secure")).text_at("stage") == "recent"
    waiting = class.begin_session()
    expect waiting.json_at("new") == "null"
    expect waiting.json_at("waiting_for") == `[{"surah":1,"first":1,"last":2}]`

    _ = class.enter(no_marks)
    expect class.begin_session().json_at("new.passage") == `{"surah":2,"first":1,"last":2}`
  })
}

// In the older review's tests, a portion has six words.
fn class_reviewing(text: Mushaf, older_words: Int) -> Class {
  class_with(text, Plan { ..strict_plan, new_words: 6, older_words })
}

// The student knows 1:1-2, 1:3-4 and 1:5-6, and reviews one of them a day.
fn class_with_three_portions() -> Class {
  class = class_reviewing(text_of([List.filled(6, Text("b c d"))]), 6)
  expect class.add_memorized(1, 1, 6).status() == 201
  class
}

data Assigned { passage: Passage }
data Review is Json { older: List<Assigned> }

fn Class.older(self) -> List<Passage> {
  json.decode<Review>(@session().body).older.map(each => each.passage)
}

test "a portion that's heard in pieces has had its turn, until one is withdrawn" {
  with_server(() => {
    class = class_with_three_portions()
    ids = [1, 2].map(verse => {
      id = class.enter(clean(1, verse, verse))
      expect class.older() == [verses(1, 1, 2)]
      id
    })

    wait(day)
    expect class.older() == [verses(1, 3, 4)]
    kill()
    start([])
    expect class.older() == [verses(1, 3, 4)]
    expect class.list("portions").json_at("portions.0.meets_standard") == "false"

    expect class.withdraw(ids[1]).status() == 200
    expect class.older() == [verses(1, 1, 2)]
  })
}

test "a portion that's below the standard still comes back after it's heard in pieces" {
  with_server(() => {
    class = class_with_three_portions()
    _ = class.hear(hesitating(clean(1, 1, 2), 1, 2))
    wait(day)
    expect class.older() == [verses(1, 1, 4)]
    for (first, last) in [(1, 1), (2, 3), (4, 4)] { _ = class.hear(clean(1, first, last)) }
    wait(day)
    expect class.older() == [verses(1, 1, 2), verses(1, 5, 6)]
  })
}

test "pieces make a turn only within one day, and a correction counts on the old one's" {
  (days_apart, next) = each((0, verses(1, 3, 4)), (1, verses(1, 1, 2)))
  with_server(() => {
    class = class_with_three_portions()
    first = class.enter(clean(1, 1, 1))
    wait(day * days_apart)
    _ = class.hear(clean(1, 2, 2))
    wait(day * (1 - days_apart))
    expect class.correct(first, clean(1, 1, 1)).status() == 201
    expect class.older() == [next]

    // By now the pieces are in the ledger's opening, which a withdrawal goes back to.
    wait(day * 8)
    expect class.withdraw(class.enter(clean(1, 1, 6))).status() == 200
    expect class.older() == [next]
  })
}

fn six_short_surahs() -> List<List<Text>> { List.filled_by(6, _ => ["b c d"]) }

fn Class.older_surahs(self) -> List<Int> { @older().map(each => Int(each.surah)) }

test "the review grows backward after a course that ran backward" {
  with_server(() => {
    class = class_reviewing(text_of(six_short_surahs()), 9)
    for surah in reverse 1..7 {
      _ = class.add_memorized(surah, 1, 1)
      wait(day)
    }

    expect class.older_surahs() == [4, 5, 6]
    for surah in 4..=6 { _ = class.hear(clean(surah, 1, 1)) }
    wait(day)
    expect class.older_surahs() == [1, 2, 3]
  })
}

test "the review takes the neighbor that has gone longer unheard, or stops if that doesn't fit" {
  cases: List<(Int, Text, List<Int>)> = [
    (3, "b c d", [3, 4]),
    (2, "b c d", [2, 3]),
    (2, "b c d e", [3]),
  ]
  (second_vouched_on, second, expected) = each(cases)
  var surahs = six_short_surahs()
  surahs[1] = [second]
  with_server(() => {
    class = class_reviewing(text_of(surahs), 6)
    for today in 1..=3 {
      for i, vouched_on in [3, second_vouched_on, 1, 3, 3, 3] {
        if vouched_on == today { _ = class.add_memorized(i + 1, 1, 1) }
      }

      wait(day)
    }

    expect class.older_surahs() == expected
  })
}
