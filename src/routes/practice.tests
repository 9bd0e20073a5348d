import random
import tasks
import server/scenarios { day, wait }
import ../samples { clean, hesitating, slipping, text_of, text_with_twin_verses }
import ../scenes { class_knowing, class_learning, with_server }

with scenarios

test "a weak join stays in practice, though its portion is secure and each verse is clean" {
  with_server(() => {
    class = class_learning([114])
    _ = class.hear(hesitating(clean(114, 1, 3), 3, 1))
    expect class.teacher.put(class.path("portions/114/1/secure"), "").status() == 200
    for _ in 0..3 {
      wait(day)
      for verse in [2, 3] { expect class.hear(clean(114, verse, verse)).status() == 201 }
    }

    for _ in 0..3 {
      wait(day)
      expect class.session().json_at("joins.0.passage") == `{"surah":114,"first":2,"last":3}`
      _ = class.hear(clean(114, 2, 3))
    }

    expect class.session().json_at("joins") == "[]"
  })
}

test "running on past a verse's end is a stumble at the join, and earns no clean day" {
  with_server(() => {
    class = class_learning([])
    _ = class.add_memorized(109, 1, 6)
    _ = class.hear(slipping(clean(109, 3, 4), 4, 1, "لكم دينكم"))

    // The student does the same each day, but the teacher now marks it after verse 3's last word.
    // Or they go on with words that are found nowhere, and so don't start the pair over.
    spoken = each("لكم دينكم", "كلام آخر")
    for _ in 0..3 {
      wait(day)
      expect class.hear(slipping(clean(109, 3, 4), 3, 6, spoken)).status() == 201
    }

    join = class.list("joins")
    expect join.int_at("joins.0.clean_days_left") == 3 and join.int_at("joins.0.slips") == 4

    pairs = class.list("confusions")
    expect class.confusion_ids() == ["109.4-109.6"]
    expect pairs.int_at("confusions.0.verses.0.clean_days_left") == 3
  })
}

test "going on with the wrong verse pairs it with the one that was meant" {
  with_server(() => {
    class = class_knowing(text_with_twin_verses())
    reply = class.hear(slipping(clean(1, 1, 2), 1, 4, "j k l"))
    expect reply.json_at("slips.0.place") == `{"surah":1,"verse":1,"word":4}`
    expect reply.int_at("slips.0.competitors.size") == 1
    expect reply.json_at("slips.0.competitors.0.place") == `{"surah":2,"verse":2,"word":1}`
    expect class.confusion_ids() == ["1.2-2.2"]

    session = class.session()
    expect session.json_at("pairs.0.recite.0.passage") == `{"surah":1,"first":1,"last":2}`
    expect session.json_at("pairs.0.recite.1.passage") == `{"surah":2,"first":1,"last":2}`
    expect session.json_at("joins.0.passage") == `{"surah":1,"first":1,"last":2}`
  })
}

test "dropping the next verse's first word is a stumble at the join, and no confusion" {
  with_server(() => {
    class = class_knowing(text_with_twin_verses())
    expect class.hear(slipping(clean(1, 1, 2), 1, 4, "g h")).json_at("slips.0.competitors") == "[]"
    expect class.confusion_ids().is_empty()
    expect class.session().int_at("joins.0.clean_days_left") == 3
  })
}

test "running on past the passage's last verse pairs that verse" {
  with_server(() => {
    class = class_knowing(text_with_twin_verses())
    expect class.hear(slipping(clean(1, 1, 1), 1, 4, "j k l")).status() == 201
    expect class.confusion_ids() == ["1.1-2.2"]
  })
}

fn short_phrase(edit rng: random.Rng) -> Text {
  List.filled_by(1 + rng.below(3), _ => ["b", "c", "d"][rng.below(3)]).join(" ")
}

test "a slip between two verses gets the same practice, whichever way it's marked" (seed: u32) {
  set_time_limit(120s)
  var rng = random.new(seed)
  text = text_of(List.filled_by(2, _ => List.filled_by(4, _ => short_phrase(edit rng))))
  with_server(() => {
    (one, other) = (class_knowing(text, "one"), class_knowing(text, "other"))
    for _ in 0..8 {
      (surah, verse, spoken) = (text.surahs[rng.below(2)], 1 + rng.below(3), short_phrase(edit rng))
      recited = clean(surah.number, 1 + rng.below(verse), verse + 1 + rng.below(4 - verse))
      past_end = one.hear(slipping(recited, verse, surah.word_count(verse) + 1, spoken))
      at_start = other.hear(slipping(recited, verse + 1, 1, spoken))

      expect past_end.int_at("slips.0.place.verse") == verse
      expect past_end.json_at("slips.0.competitors") == at_start.json_at("slips.0.competitors")
      for list in ["confusions", "joins"] { expect one.list(list).body == other.list(list).body }
    }
  })
}

test "the join between two portions is tracked, and recitations at the same time all count" {
  with_server(() => {
    class = class_learning([114])
    _ = class.add_memorized(114, 4, 6)
    _ = simulate(
      only: [],
      () => tasks.map_index(3, _ => class.hear(hesitating(clean(114, 3, 4), 4, 1))),
    )

    list = class.list("joins")
    expect list.int_at("joins.size") == 1 and list.int_at("joins.0.passage.first") == 3
    expect list.int_at("joins.0.times_heard") == 3 and list.int_at("joins.0.hesitations") == 3
  })
}

test "confused passages are paired until both have been clean on three later days" {
  with_server(() => {
    class = class_learning([])
    _ = class.add_memorized(95, 1, 8)
    _ = class.add_memorized(103, 1, 3)
    _ = class.hear(slipping(clean(95, 1, 8), 6, 6, "وتواصوا بالحق"))
    _ = class.hear(slipping(clean(103, 1, 3), 3, 6, "فلهم أجر"))

    session = class.session()
    expect session.int_at("pairs.size") == 1 and session.int_at("pairs.0.slips") == 2
    expect session.json_at("pairs.0.recite.0.passage") == `{"surah":95,"first":5,"last":6}`
    expect session.json_at("pairs.0.recite.1.passage") == `{"surah":103,"first":2,"last":3}`

    for recited in [clean(95, 5, 6), clean(103, 2, 3)] {
      for _ in 0..3 {
        wait(day)
        expect class.session().int_at("pairs.0.recite.size") == 2
        _ = class.hear(recited)
      }
    }

    expect class.session().json_at("pairs") == "[]"
  })
}

test "a verse that isn't learned is only shown for comparison, and a teacher can dismiss the pair" {
  with_server(() => {
    class = class_learning([114])
    _ = class.hear(slipping(clean(114, 1, 3), 1, 4, "الفلق"))
    session = class.session()
    expect session.int_at("pairs.0.recite.size") == 1
    expect session.text_at("pairs.0.compare_with.verses.0.text") == "قُلْ أَعُوذُ بِرَبِّ ٱلْفَلَقِ"

    expect class.list("confusions").text_at("confusions.0.id") == "113.1-114.1"
    path = class.path("confusions/113.1-114.1")
    expect class.student.delete(path).status() == 403
    expect class.teacher.delete(path).status() == 204
    expect class.teacher.delete(path).status() == 404
    expect class.session().json_at("pairs") == "[]"
  })
}
