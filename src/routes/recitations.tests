import json
import tasks
import server/scenarios
import ../mushaf { Mushaf }
import ../samples {
  clean, hesitating, no_marks, sample_text, slipping, text_of, text_with_twin_verses,
  text_with_two_spellings,
}
import ../scenes { Class, class_knowing, class_knowing_first_surah, class_learning, with_server }

with scenarios

test "a teacher's marks are kept in the student's history, latest first" {
  with_server(() => {
    class = class_learning([114])
    recited = clean(114, 1, 3)
    expect class.student.post(class.path("recitations"), json.encode(recited)).status() == 403
    expect class.hear(hesitating(slipping(recited, 1, 4, "الفلق"), 2, 2)).status() == 201
    expect class.hear(recited).status() == 201

    latest = class.list("recitations?limit=1")
    expect latest.json_at("recitations.0.slips") == "[]"
    earlier = class.student.get(class.path("recitations?from={latest.text_at("next")}"))
    expect earlier.text_at("recitations.0.slips.0.spoken") == "الفلق"
    expect earlier.json_at("recitations.0.hesitations") == `[{"verse":2,"word":2}]`
    expect earlier.text_at("recitations.0.teacher") == class.teacher_id
  })
}

fn ids_in(page: scenarios.Reply) -> List<Text> {
  List.filled_by(page.int_at("recitations.size"), i => page.text_at("recitations.{i}.id"))
}

test "a history comes 20 at a time, or as many as are asked for, from 1 to 100" {
  with_server(() => {
    class = class_knowing_first_surah(text_with_twin_verses())
    latest_first = List.filled_by(21, _ => class.enter(no_marks)).reversed()
    page = class.list("recitations")
    expect ids_in(page) == latest_first[..20]
    rest = class.list("recitations?from={page.text_at("next")}")
    expect ids_in(rest) == latest_first[20..] and rest.json_at("next") == "null"

    expect ids_in(class.list("recitations?limit=100")) == latest_first
    for limit in [0, 101] {
      expect class.list("recitations?limit={limit}").status() == 400
    }
  })
}

test "a recitation is of assigned verses, and its marks are on their words" {
  with_server(() => {
    class = class_learning([114])
    expect class.hear(clean(114, 1, 4)).text_at("error") == "not_assigned"
    expect class.hear(clean(114, 1, 7)).text_at("error") == "not_in_text"
    expect class.hear(clean(2, 1, 1)).text_at("error") == "not_in_text"
    for (verse, word) in [(4, 1), (1, 6), (1, 0)] {
      expect class.hear(hesitating(clean(114, 1, 3), verse, word)).status() == 400
      expect class.hear(slipping(clean(114, 1, 3), verse, word, "قل")).status() == 400
    }

    expect class.hear(hesitating(clean(114, 1, 3), 1, 5)).status() == 400
    expect class.hear(slipping(clean(114, 1, 3), 1, 5, "قل")).status() == 201
  })
}

test "whatever fails, an acknowledged recitation is kept, and a retry doesn't save it twice" {
  set_time_limit(120s)
  with_server(() => {
    class = class_learning([114])
    (path, body) =
      (class.path("recitations"), json.encode(slipping(clean(114, 1, 3), 1, 4, "الفلق")))
    teachers = [class.teacher, class.head].map(client => client.with_header("idempotency-key", "k"))
    replies = simulate(() => tasks.map_index(2, i => teachers[i].post(path, body)))

    saved = class.student.get(path)
    for reply in replies {
      if reply.end is :status(201) { expect saved.contains(reply.text_at("id")) }
    }

    for teacher in teachers { expect teacher.post(path, body).status() == 201 }
    expect class.student.get(path).int_at("recitations.size") == 2
  })
}

test "a retry gets its first reply, though the text has since lost the word that was marked" {
  with_server(() => {
    class = class_learning([114])
    (path, body) = (class.path("recitations"), json.encode(hesitating(clean(114, 1, 3), 2, 2)))
    teacher = class.teacher.with_header("idempotency-key", "k")
    first = teacher.post(path, body)

    corrected = json.encode(sample_text()).replace("مَلِكِ ", "مَلِكِ")
    expect class.head.put("{class.school}/text", corrected).status() == 204
    retry = teacher.post(path, body)
    expect retry.status() == 201 and retry.body == first.body
    expect class.teacher.post(path, body).text_at("error") == "not_in_text"
  })
}

test "the reply names the passage that each slip came from" {
  with_server(() => {
    recited = slipping(slipping(clean(114, 1, 3), 1, 4, "الفلق"), 2, 1, "كلام آخر")
    reply = class_learning([114]).hear(recited)
    expect reply.json_at("slips.0.competitors.0.place") == `{"surah":113,"verse":1,"word":4}`
    expect reply.int_at("slips.0.competitors.0.lead_in") == 3
    expect reply.json_at("slips.1.competitors") == "[]"
  })
}

test "a word in modern spelling is traced to the verse that writes it the old way" {
  with_server(() => {
    class = class_knowing(text_with_two_spellings())
    reply = class.hear(slipping(clean(1, 2, 2), 2, 3, "لعنة الله"))
    expect reply.int_at("slips.0.competitors.size") == 2
    expect reply.json_at("slips.0.competitors.0.place") == `{"surah":1,"verse":1,"word":3}`
    expect reply.json_at("slips.0.competitors.1.place") == `{"surah":2,"verse":1,"word":3}`
    expect class.confusion_ids() == ["1.1-1.2"]
  })
}

test "the word before a slip is shared, though the text writes it in two ways" {
  with_server(() => {
    reply =
      class_knowing(text_with_two_spellings()).hear(slipping(clean(3, 1, 1), 1, 3, "الظالمين"))
    expect reply.int_at("slips.0.competitors.size") == 1
    expect reply.json_at("slips.0.competitors.0.place") == `{"surah":3,"verse":2,"word":3}`
  })
}

test "the right words with a listed word's other spelling are a slip, but have no competitor" {
  with_server(() => {
    class =
      class_knowing(text_of([["وَٱلْخَٰمِسَةُ أَنَّ لَعْنَتَ ٱللَّهِ عَلَيْهِ"], ["بَيْنَهُمْ أَن لَّعْنَةُ ٱللَّهِ عَلَى ٱلظَّٰلِمِينَ"]]))
    reply = class.hear(slipping(clean(1, 1, 1), 1, 3, "لعنة الله"))
    expect reply.json_at("slips.0.competitors") == "[]"
    expect class.confusion_ids().is_empty()
    expect class.list("portions").int_at("portions.0.latest.slips") == 1
  })
}

fn text_beginning(first_verse: Str) -> Mushaf {
  text_of([[first_verse, "f g h"], ["b c d", "j k l"]])
}

// Sends a recitation, or the same as a correction of a clean one, while the head sends a new text.
// It returns the status.
fn Class.enter_during(self, new_text: Mushaf, recited: Recitation, corrects: Bool) -> Int {
  id = if corrects { @hear(Recitation { passage: recited.passage }).text_at("id") } else { "" }
  replies = simulate(only: [], () => tasks.map_index(2, i => {
    if i == 0 { return @head.put("{@school}/text", json.encode(new_text)) }
    if corrects { @correct(id, recited) } else { @hear(recited) }
  }))

  expect replies[0].status() == 204
  replies[1].status()
}

test "a slip's pair and its join go by one text, though it's being corrected" {
  (before, after) = each(("b c d", "b c d e"), ("b c d e", "b c d"))
  corrects = each(false, true)
  with_server(() => {
    class = class_knowing(text_beginning(before))
    recited = slipping(clean(1, 1, 2), 1, 4, "j k l")
    expect class.enter_during(text_beginning(after), recited, corrects) == 201

    days_left = class.list("joins").int_at("joins.0.clean_days_left")
    expect (class.confusion_ids().join(" "), days_left) is ("1.2-2.2", 3) | ("1.1-2.2", 0)
  })
}
