// Which secure portions have their turn, over HTTP. Every verse has three words.
import json { Json }
import server/scenarios { day, kill, start, wait }
import ./mushaf { Mushaf }
import ./passage { Passage }
import ./plan { Plan, Standard }
import ./samples { clean, hesitating, strict_plan, text_of, verses }
import ./scenes { Class, class_with, with_server }

with scenarios

// A portion has six words.
fn class_reviewing(text: Mushaf, older_words: Int) -> Class {
  class_with(text, Plan { ..strict_plan, new_words: 6, older_words })
}

// The student knows 1:1-2, 1:3-4 and 1:5-6, and reviews one of them a day.
fn class_with_three_portions() -> Class {
  class = class_reviewing(text_of([List.filled(6, Text("b c d"))]), 6)
  expect class.add_memorized(1, 1, 6).status() == 201
  class
}

data Assigned { passage: Passage }
data Review is Json { older: List<Assigned> }

fn Class.older(self) -> List<Passage> {
  json.decode<Review>(@session().body).older.map(each => each.passage)
}

test "a portion that's heard in pieces has had its turn, until one is withdrawn" {
  with_server(() => {
    class = class_with_three_portions()
    ids = [1, 2].map(verse => {
      id = class.enter(clean(1, verse, verse))
      expect class.older() == [verses(1, 1, 2)]
      id
    })

    wait(day)
    expect class.older() == [verses(1, 3, 4)]
    kill()
    start([])
    expect class.older() == [verses(1, 3, 4)]
    expect class.list("portions").json_at("portions.0.meets_standard") == "false"

    expect class.withdraw(ids[1]).status() == 200
    expect class.older() == [verses(1, 1, 2)]
  })
}

test "a portion that's below the standard still comes back after it's heard in pieces" {
  with_server(() => {
    class = class_with_three_portions()
    _ = class.hear(hesitating(clean(1, 1, 2), 1, 2))
    wait(day)
    expect class.older() == [verses(1, 1, 4)]
    for (first, last) in [(1, 1), (2, 3), (4, 4)] { _ = class.hear(clean(1, first, last)) }
    wait(day)
    expect class.older() == [verses(1, 1, 2), verses(1, 5, 6)]
  })
}

test "pieces make a turn only within one day, and a correction counts on the old one's" {
  (days_apart, next) = each((0, verses(1, 3, 4)), (1, verses(1, 1, 2)))
  with_server(() => {
    class = class_with_three_portions()
    first = class.enter(clean(1, 1, 1))
    wait(day * days_apart)
    _ = class.hear(clean(1, 2, 2))
    wait(day * (1 - days_apart))
    expect class.correct(first, clean(1, 1, 1)).status() == 201
    expect class.older() == [next]

    // By now the pieces are in the ledger's opening, which a withdrawal goes back to.
    wait(day * 8)
    expect class.withdraw(class.enter(clean(1, 1, 6))).status() == 200
    expect class.older() == [next]
  })
}

fn six_short_surahs() -> List<List<Text>> { List.filled_by(6, _ => ["b c d"]) }

fn Class.older_surahs(self) -> List<Int> { @older().map(each => Int(each.surah)) }

test "the review grows backward after a course that ran backward" {
  with_server(() => {
    class = class_reviewing(text_of(six_short_surahs()), 9)
    for surah in reverse 1..7 {
      _ = class.add_memorized(surah, 1, 1)
      wait(day)
    }

    expect class.older_surahs() == [4, 5, 6]
    for surah in 4..=6 { _ = class.hear(clean(surah, 1, 1)) }
    wait(day)
    expect class.older_surahs() == [1, 2, 3]
  })
}

test "the review takes the neighbor that has gone longer unheard, or stops if that doesn't fit" {
  cases: List<(Int, Text, List<Int>)> = [
    (3, "b c d", [3, 4]),
    (2, "b c d", [2, 3]),
    (2, "b c d e", [3]),
  ]
  (second_vouched_on, second, expected) = each(cases)
  var surahs = six_short_surahs()
  surahs[1] = [second]
  with_server(() => {
    class = class_reviewing(text_of(surahs), 6)
    for today in 1..=3 {
      for i, vouched_on in [3, second_vouched_on, 1, 3, 3, 3] {
        if vouched_on == today { _ = class.add_memorized(i + 1, 1, 1) }
      }

      wait(day)
    }

    expect class.older_surahs() == expected
  })
}
