import json
import server/scenarios
import ../mushaf
import ../samples { clean, sample_text }
import ../scenes { admit, class_learning, new_class, with_server }

with scenarios

test "a teacher sets a plan, which only its student and the teachers see" {
  with_server(() => {
    class = new_class()
    path = class.path("plan")
    expect class.student.get(path).status() == 404
    expect class.set_plan([114, 113]).status() == 200

    plan = class.student.get(path)
    expect plan.json_at("surahs") == "[114,113]"
    expect class.student.put(path, plan.body).status() == 403
    expect admit(class.head, class.school, "classmate", "student").client.get(path).status() == 404
  })
}

test "a plan is for a student, and lists each surah of the text at most once" {
  with_server(() => {
    class = new_class()
    expect class.set_plan([114, 2]).text_at("error") == "not_in_text"
    expect class.set_plan([114, 114]).status() == 400

    plan = class.set_plan([114]).body
    expect class.head.put("{class.school}/students/{class.teacher_id}/plan", plan).status() == 404
  })
}

test "once there's a plan, the text can be corrected and extended, but not renumbered" {
  with_server(() => {
    class = new_class()
    (path, whole) = ("{class.school}/text", json.encode(sample_text()))
    part = json.encode(mushaf.Mushaf { edition: "Part", surahs: sample_text().surahs[1..] })
    expect class.head.put(path, part).status() == 204
    expect class.set_plan([114]).status() == 200

    expect class.head.put(path, whole.replace("مَلِكِ", "ملك")).status() == 204
    expect class.head.put(path, part).text_at("error") == "text_in_use"
    expect class.head.put(path, whole.replace("مَلِكِ", `one","two`)).text_at("error") == "text_in_use"
  })
}

test "a change of course replaces a portion that hasn't been heard, and keeps one that has" {
  with_server(() => {
    class = class_learning([114])
    _ = class.set_plan([113])
    expect class.begin_session().json_at("new.passage") == `{"surah":113,"first":1,"last":2}`
    expect class.list("portions").int_at("portions.size") == 1

    _ = class.hear(clean(113, 1, 2))
    _ = class.set_plan([114])
    expect class.session().int_at("recent.0.passage.surah") == 113
  })
}
