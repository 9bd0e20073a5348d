// Slips whose teacher names the verse that the student went into.
import json
import random
import server/scenarios { Reply, day, kill, start, wait }
import ./mushaf { Mushaf }
import ./plain_search { plainly_has_words, random_words }
import ./recitation { Recitation }
import ./samples { clean, naming, no_marks, slipping, text_of, text_with_two_spellings, the_slip }
import ./scenes { Class, class_knowing, class_knowing_first_surah, new_class, with_server }
import ./slips { competitors }

test "a named verse has most of the words in any order, or they run into or out of it" {
  index = Concordance(text_of([["b c", "d f g h j", "k l"], ["m n"]]))
  (spoken, surah, number, has_them) = each(
    ("g", 1, 2, true),
    ("d f h j", 1, 2, true),
    ("g f x", 1, 2, true),
    ("b c d", 1, 2, true),
    ("j k l", 1, 2, true),
    ("x b c", 1, 1, true),
    ("d x", 1, 2, false),
    ("k l", 1, 2, false),
    ("x k l", 1, 2, false),
    ("l m n", 1, 3, false),
    ("k l m", 2, 1, false),
  )

  expect has_spoken_words(index, Verse { surah, number }, spoken) == has_them
}

test "a named verse's words are compared without marks, and in either spelling" {
  (index, verse) = (Concordance(text_with_two_spellings()), Verse { surah: 1, number: 1 })
  expect has_spoken_words(index, verse, each("والخامسة", "لعنة", "لَعْنَتُ"))
  expect not has_spoken_words(index, verse, "غضب")
}

test "a named verse has the words just when a plain search says so, as each competitor does" (
  seed: u32,
) {
  var rng = random.new(seed)
  text =
    text_of(List.filled_by(2, _ => List.filled_by(4, _ => random_words(edit rng, 3).join(" "))))
  (index, spoken) = (Concordance(text), random_words(edit rng, 7))
  for surah in text.surahs {
    for number in 1..=4 {
      verse = Verse { surah: surah.number, number }
      expect has_spoken_words(index, verse, spoken.join(" "))
        == plainly_has_words(text, verse, spoken)

      at = Place { surah: surah.number, verse: number, word: 1 }
      for found in competitors(index, at, spoken.join(" "), []) {
        expect has_spoken_words(index, found.place.whole_verse(), spoken.join(" "))
      }
    }
  }
}

const named_slip = naming(the_slip, 3, 2)

fn three_surahs() -> Mushaf {
  text_of([["b c d", "f g h"], ["b c d", "j k l"], ["x y z", "j k l"]])
}

test "a named verse is paired in place of the likeliest competitor" with scenarios {
  with_server(() => {
    class = class_knowing_first_surah(three_surahs())
    reply = class.hear(named_slip)
    expect reply.status() == 201 and reply.json_at("slips.0.into") == `{"surah":3,"verse":2}`
    expect reply.int_at("slips.0.competitors.size") == 2
    expect reply.json_at("slips.0.competitors.0.place") == `{"surah":2,"verse":2,"word":1}`
    expect reply.json_at("slips.0.competitors.1.place") == `{"surah":3,"verse":2,"word":1}`

    for _ in 0..2 {
      expect class.only_pair("1.2-3.2") == [1, 3, 3]
      session = class.session()
      expect session.int_at("pairs.0.recite.size") == 1
      expect session.json_at("pairs.0.recite.0.passage") == `{"surah":1,"first":1,"last":2}`
      expect session.json_at("pairs.0.compare_with.passage") == `{"surah":3,"first":2,"last":2}`

      joins = class.list("joins")
      expect joins.int_at("joins.0.slips") == 1 and joins.int_at("joins.0.clean_days_left") == 3
      expect class.list("recitations").json_at("recitations") == "[{reply.body}]"
      kill()
      start([])
    }
  })
}

test "a named slip adds to the same confusion as one whose `into` is missing or null"
    with scenarios {
  into = each("", `,"into":null`)
  with_server(() => {
    class = class_knowing_first_surah(three_surahs())
    body = json.encode(the_slip).replace(`"j k l"`, `"j k l"` + into)
    expect class.teacher.post(class.path("recitations"), body).json_at("slips.0.into") == "null"
    expect class.hear(naming(the_slip, 2, 2)).status() == 201
    expect class.list("recitations").json_at("recitations.1.slips.0.into") == "null"
    expect class.only_pair("1.2-2.2") == [2, 3, 3]
  })
}

test "a named pair outlasts another recitation's withdrawal, and goes with its own" with scenarios {
  with_server(() => {
    class = class_knowing_first_surah(three_surahs())
    first = class.enter(naming(slipping(no_marks, 1, 4, "j k l"), 3, 2))
    expect class.confusion_ids() == ["1.2-3.2"]
    expect class.withdraw(class.enter(no_marks)).status() == 200
    expect class.confusion_ids() == ["1.2-3.2"]
    expect class.withdraw(first).json_at("slips.0.into") == `{"surah":3,"verse":2}`
    expect class.confusion_ids().is_empty()
  })
}

test "a correction can name the verse, and its pair counts from the old one's day" with scenarios {
  with_server(() => {
    class = class_knowing_first_surah(three_surahs())
    first = class.enter(the_slip)
    wait(day)
    _ = class.hear(no_marks)
    expect class.correct(first, named_slip).json_at("slips.0.into") == `{"surah":3,"verse":2}`
    expect class.only_pair("1.2-3.2") == [1, 2, 3]
  })
}

fn Class.records(self) -> List<Text> {
  ["recitations", "portions", "joins", "confusions"].map(record => copy @list(record).body)
}

test "a recitation or a correction that's refused over a named verse changes nothing"
    with scenarios {
  (same, unlike) = (naming(slipping(no_marks, 1, 4, "g h"), 1, 2), naming(the_slip, 3, 1))
  refusals: List<(Recitation, Text)> = [
    (naming(the_slip, 3, 9), "not_in_text"),
    (naming(the_slip, 4, 1), "not_in_text"),
    (naming(the_slip, 115, 1), "not_in_text"),
    (naming(the_slip, 3, 301), "not_in_text"),
    (naming(the_slip, 0, -1), "not_in_text"),
    (same, "same_verse"),
    (naming(the_slip, 1, 2), "same_verse"),
    (unlike, "words_not_there"),

    // The order of the slips doesn't decide which it is.
    (naming(slipping(same, 2, 1, "j"), 3, 9), "not_in_text"),
    (naming(slipping(unlike, 2, 1, "g"), 1, 2), "same_verse"),
  ]

  with_server(() => {
    class = class_knowing_first_surah(three_surahs())
    var before = class.records()
    for (recited, code) in refusals {
      reply = class.hear(recited)
      expect reply.status() == 400 and reply.text_at("error") == code
      expect class.records() == before
    }

    id = class.enter(the_slip)
    before = class.records()
    for (recited, code) in refusals {
      reply = class.correct(id, recited)
      expect reply.status() == 400 and reply.text_at("error") == code
      expect class.records() == before
    }
  })
}

test "a named verse is refused after access and a correction's own checks, and before the rest"
    with scenarios {
  (surah, verse, code) =
    each((4, 1, "not_in_text"), (1, 2, "same_verse"), (3, 1, "words_not_there"))
  recited = naming(the_slip, surah, verse)
  with_server(() => {
    class = new_class("nur", three_surahs())
    expect Class { ..class, teacher: class.student }.hear(recited).status() == 403
    expect class.hear(recited).text_at("error") == "no_plan"
    _ = class.set_plan([])
    expect class.hear(recited).text_at("error") == code
    expect class.hear(named_slip).text_at("error") == "not_assigned"

    _ = class.add_memorized(1, 1, 2)
    ids = List.filled_by(2, _ => class.enter(no_marks))
    _ = class.withdraw(ids[0])
    wait(day * 7)
    expect class.correct("unknown", recited).status() == 404
    expect class.correct(ids[0], recited).text_at("error") == "already_withdrawn"
    expect class.correct(ids[1], recited).text_at("error") == "too_old"
  })
}

test "a retry and the pair stand, though the named verse has since lost the spoken words"
    with scenarios {
  with_server(() => {
    class = class_knowing_first_surah(three_surahs())
    keyed = Class { ..class, teacher: class.teacher.with_header("idempotency-key", "k") }
    first = keyed.hear(named_slip)
    reworded = text_of([["b c d", "f g h"], ["b c d", "j k l"], ["x y z", "m n p"]])
    expect class.head.put("{class.school}/text", json.encode(reworded)).status() == 204
    expect keyed.hear(named_slip).body == first.body
    expect class.hear(named_slip).text_at("error") == "words_not_there"

    // After a week, the pair is in the ledger's opening.
    wait(day * each(0, 7))
    expect class.withdraw(class.enter(no_marks)).status() == 200
    expect class.only_pair("1.2-3.2") == [1, 3, 3]
  })
}

test "a slip in a vowel, or in one word with no shared word before it, can be paired"
    with scenarios {
  text =
    text_of([["وَٱلْخَٰمِسَةُ أَنَّ لَعْنَتَ ٱللَّهِ عَلَيْهِ", "وَٱلْخَٰمِسَةَ أَنَّ غَضَبَ ٱللَّهِ عَلَيْهَآ"], ["سَبَّحَ لِلَّهِ"], ["يُسَبِّحُ لِلَّهِ"]])

  (recited, id) = each(
    (naming(slipping(clean(1, 2, 2), 2, 1, "وَٱلْخَٰمِسَةُ أَنَّ"), 1, 1), "1.1-1.2"),
    (naming(slipping(clean(2, 1, 1), 1, 1, "يسبح"), 3, 1), "2.1-3.1"),
  )

  with_server(() => {
    class = class_knowing(text)
    expect class.hear(recited).json_at("slips.0.competitors") == "[]"
    expect class.only_pair(id) == [1, 3, 3]

    session = class.session()
    expect session.int_at("pairs.0.recite.size") == 2
    for side in 0..2 {
      expect session.int_at("pairs.0.recite.{side}.clean_days_left") == 3
    }
  })
}

test "a slip that leaves out a word has no competitor, but its verse can be named" with scenarios {
  slipped = slipping(clean(1, 1, 1), 1, 1, "q r t u")
  with_server(() => {
    class = class_knowing_first_surah(text_of([["b c d"], ["q r s t u v"]]))
    expect class.hear(slipped).json_at("slips.0.competitors") == "[]"
    expect class.confusion_ids().is_empty()
    _ = class.enter(naming(slipped, 2, 1))
    expect class.confusion_ids() == ["1.1-2.1"]
  })
}
