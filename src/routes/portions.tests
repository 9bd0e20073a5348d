import server/scenarios { day, wait }
import ../samples { clean, hesitating, slipping }
import ../scenes { class_learning, with_server }

with scenarios

test "only a teacher marks a portion as secure, once it meets the standard" {
  with_server(() => {
    class = class_learning([114])
    mark = class.path("portions/114/1/secure")
    expect class.teacher.put(mark, "").text_at("error") == "below_standard"
    _ = class.hear(slipping(clean(114, 1, 3), 1, 4, "الفلق"))
    expect class.teacher.put(mark, "").text_at("error") == "below_standard"

    for _ in 0..5 {
      wait(day)
      _ = class.hear(clean(114, 1, 3))
    }

    expect class.student.put(mark, "").status() == 403
    expect class.list("portions").text_at("portions.0.stage") == "recent"
    expect class.teacher.put(mark, "").text_at("stage") == "secure"
    expect class.head.put(mark, "").text_at("secured.teacher") == class.teacher_id
    expect class.session().json_at("recent") == "[]"

    expect class.student.delete(mark).status() == 403
    expect class.teacher.delete(mark).text_at("stage") == "recent"
    expect class.teacher.put(class.path("portions/114/2/secure"), "").status() == 404
  })
}

test "a student who becomes a teacher can't secure their own portions" {
  with_server(() => {
    class = class_learning([114])
    _ = class.hear(clean(114, 1, 3))
    _ = class.head.put("{class.school}/people/{class.student_id}", `{"role":"teacher"}`)
    expect class.student.put(class.path("portions/114/1/secure"), "").status() == 404
  })
}

test "verses that were memorized earlier are secure, and the course passes over them" {
  with_server(() => {
    class = class_learning([114, 113])
    added = class.add_memorized(114, 2, 6)
    expect added.int_at("portions.size") == 2 and added.int_at("portions.0.passage.first") == 4
    expect class.list("portions").text_at("portions.0.stage") == "new"
    expect class.add_memorized(114, 1, 7).text_at("error") == "not_in_text"

    wait(day)
    _ = class.hear(clean(114, 1, 3))
    expect class.begin_session().int_at("new.passage.surah") == 113
  })
}

test "a portion shows its latest hearing, and the most marks in any part since" {
  with_server(() => {
    class = class_learning([114])
    _ = class.enter(slipping(clean(114, 1, 3), 1, 4, "الفلق"))
    _ = class.enter(hesitating(clean(114, 1, 2), 2, 2))
    expect class.list("portions").json_at("portions.0.latest")
      == `{"on":"2027-03-01","is_whole":true,"slips":1,"hesitations":0,`
        + `"later_parts":{"slips":0,"hesitations":1}}`
  })
}
