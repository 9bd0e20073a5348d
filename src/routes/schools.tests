import tasks
import server/scenarios { anonymous }
import ../scenes { admit, new_class, sign_up, with_server }

with scenarios

test "founding a school takes an account and a real time zone" {
  with_server(() => {
    ann = sign_up("ann").client
    school = `{"name":"An-Nur","time_zone":"Africa/Cairo"}`
    expect anonymous().post("/schools", school).status() == 401
    expect ann.post("/schools", school.replace("Cairo", "Atlantis")).status() == 400
    expect ann.post("/schools", school).text_at("name") == "An-Nur"
    expect ann.get("/schools").text_at("schools.0.role") == "head"
  })
}

test "signing up isn't enough to found a school" {
  with_server(() => {
    stranger = sign_up("stranger").client
    refused = stranger.post("/schools", `{"name":"An-Nur","time_zone":"UTC"}`)
    expect refused.status() == 403 and refused.text_at("error") == "founding_not_allowed"
    expect stranger.get("/schools").json_at("schools") == "[]"
  })
}

test "only a head gives roles, and only to those who applied" {
  with_server(() => {
    class = new_class()
    (people, promotion) = ("{class.school}/people", `{"role":"teacher"}`)
    expect class.student.put("{people}/{class.student_id}", promotion).status() == 403
    expect class.teacher.put("{people}/{class.student_id}", promotion).status() == 403
    expect class.head.put("{people}/{sign_up("stranger").id}", promotion).status() == 404
    expect class.student.get(people).status() == 403
    expect class.teacher.get(people).int_at("people.size") == 3

    expect class.head.delete("{people}/{class.teacher_id}").status() == 204
    expect class.teacher.get(people).status() == 404
  })
}

test "a school keeps a head, even if two dismiss each other at once" {
  with_server(() => {
    class = new_class()
    expect class.head.post("{class.school}/applications", "").status() == 204
    expect class.head.delete("{class.school}/people/{class.head_id}").text_at("error") == "own_role"

    second = admit(class.head, class.school, "second", "head")
    rivals = [(class.head, second.id), (second.client, class.head_id)]
    statuses = simulate(only: [], () => {
      tasks.map_index(2, i => rivals[i].0.delete("{class.school}/people/{rivals[i].1}").status())
    })

    expect statuses.sorted() == [204, 404]
  })
}

test "at a quota the caller is told why, and nothing is saved" {
  with_server(() => {
    (class, ann) = (new_class(), sign_up("ann").client)
    school = `{"name":"An-Nur","time_zone":"UTC"}`
    for _ in 0..20 { expect ann.post("/schools", school).status() == 201 }

    for refused in [ann.post("/schools", school), ann.post("{class.school}/applications", "")] {
      expect refused.status() == 409 and refused.contains("you belong to too many")
    }

    expect ann.get("/schools").int_at("schools.size") == 20
  })
}
