import tasks
import server/scenarios { day, wait }
import ../plan { Plan }
import ../samples { clean, no_marks, slipping, strict_plan, text_with_twin_verses }
import ../scenes { class_knowing_first_surah, class_learning, new_class, with_server }

with scenarios

test "a session needs a plan" {
  with_server(() => {
    expect new_class().begin_session().text_at("error") == "no_plan"
  })
}

test "a day has one new portion, however many ask for it at once" {
  with_server(() => {
    class = new_class()
    _ = class.set_plan([114])
    replies = simulate(only: [], () => tasks.map_index(3, _ => class.begin_session()))
    for reply in replies + [class.session()] {
      expect reply.json_at("new.passage") == `{"surah":114,"first":1,"last":3}`
      expect reply.text_at("new.verses.2.text") == "إِلَٰهِ ٱلنَّاسِ"
    }
  })
}

test "a portion stays new until it's heard, and recent ones run together" {
  with_server(() => {
    class = class_learning([114])
    wait(day)
    expect class.begin_session().int_at("new.passage.first") == 1
    _ = class.hear(clean(114, 1, 3))
    expect class.begin_session().int_at("new.passage.first") == 4
    _ = class.hear(clean(114, 4, 4))

    later = class.begin_session()
    expect later.json_at("new") == "null" and later.int_at("recent.size") == 1
    expect later.json_at("recent.0.passage") == `{"surah":114,"first":1,"last":4}`
    expect later.json_at("recent.0.is_heard_today") == "true"
    wait(day)
    expect class.session().json_at("recent.0.is_heard_today") == "false"
  })
}

test "new material waits while a recent portion is below the standard" {
  with_server(() => {
    class = class_learning([114])
    slipped = slipping(clean(114, 1, 3), 1, 4, "الفلق")
    _ = class.hear(slipped)
    wait(day)
    waiting = class.begin_session()
    expect waiting.json_at("new") == "null"
    expect waiting.json_at("waiting_for") == `[{"surah":114,"first":1,"last":3}]`
    expect class.hear(clean(114, 4, 4)).text_at("error") == "not_assigned"

    _ = class.hear(clean(114, 1, 3))
    expect class.begin_session().int_at("new.passage.first") == 4

    // It waits even once it's been assigned.
    _ = class.hear(slipped)
    expect class.session().json_at("new") == "null"
    expect class.hear(clean(114, 4, 4)).text_at("error") == "new_material_waits"

    _ = class.set_plan([114], max_slips: 1)
    expect class.session().int_at("new.passage.first") == 4
  })
}

test "a secure portion that goes badly comes back, but doesn't hold back new material" {
  with_server(() => {
    class = new_class()
    _ = class.set_plan([114])
    _ = class.add_memorized(109, 1, 6)
    expect class.session().json_at("older.0.passage") == `{"surah":109,"first":1,"last":6}`
    _ = class.hear(slipping(clean(109, 1, 6), 2, 2, "x"))
    expect class.session().json_at("older.0.is_heard_today") == "true"

    wait(day)
    next = class.begin_session()
    expect next.int_at("new.passage.surah") == 114
    expect next.json_at("older.0.is_heard_today") == "false"
  })
}

test "a raised standard brings back a vouched portion that was only heard in part" {
  with_server(() => {
    class = new_class()
    _ = class.set_plan([], new_words: 60, max_slips: 1)
    for (surah, last) in [(95, 8), (114, 6)] { _ = class.add_memorized(surah, 1, last) }
    expect class.hear(slipping(clean(114, 1, 2), 1, 4, "x")).status() == 201

    // It's the turn of surah 95 alone.
    raised = `{"surahs":[],"older_words":1,"standard":{"max_slips":0,"max_hesitations":0}}`
    expect class.teacher.put(class.path("plan"), raised).status() == 200
    wait(day)
    expect class.session().int_at("older.size") == 2

    _ = class.hear(clean(114, 1, 6))
    wait(day)
    expect class.session().int_at("older.size") == 1
  })
}

test "a passage is heard today once it's recited whole, and not in pieces" {
  with_server(() => {
    class = class_knowing_first_surah(text_with_twin_verses())
    for verse in [1, 2] { _ = class.enter(clean(1, verse, verse)) }
    expect class.session().json_at("older.0.is_heard_today") == "false"
    _ = class.enter(no_marks)
    expect class.session().json_at("older.0.is_heard_today") == "true"
  })
}

test "a vouched portion that loses its mark holds back new material until it's heard" {
  with_server(() => {
    class = class_knowing_first_surah(text_with_twin_verses(), Plan { ..strict_plan, surahs: [2] })
    expect class.teacher.delete(class.path("portions/1/1/secure")).text_at("stage") == "recent"
    waiting = class.begin_session()
    expect waiting.json_at("new") == "null"
    expect waiting.json_at("waiting_for") == `[{"surah":1,"first":1,"last":2}]`

    _ = class.enter(no_marks)
    expect class.begin_session().json_at("new.passage") == `{"surah":2,"first":1,"last":2}`
  })
}
