// Rule 7. A scene is played with and without a student's records, and an outsider calls every
// route, including any that are added later. They have to be sent the same bytes both times.
import json
import server/scenarios { Reply, TestClient }
import server/two_worlds
import ./samples { clean, hesitating, slipping, text_of }
import ./scenes { Class, admit, new_class, new_school, with_server }

with scenarios

// Each word of the scene is tried in each input, so the text is tiny.
fn small_class(name: Str) -> Class { new_class(name, text_of([["a b", "b"], ["a c"]])) }

// Gives the student a record of each kind, and returns the reply to their recitation.
fn give_lesson(class: Class) -> Reply {
  expect class.set_plan([1]).status() == 200
  expect class.begin_session().status() == 200
  expect class.add_memorized(2, 1, 1).status() == 201
  class.hear(hesitating(slipping(clean(1, 1, 2), 1, 2, "c"), 2, 1))
}

type Outsider = classmate | former_teacher | head_of_their_other_school

// Returns their client, and the class of a student whose records they may see, if there is one.
fn bring_in(outsider: Outsider, class: Class) -> (TestClient, Class?) {
  match outsider {
    :classmate => {
      account = admit(class.head, class.school, "classmate", "student")
      (account.client, Class { ..class, student: account.client, student_id: account.id })
    }
    :former_teacher => {
      account = admit(class.head, class.school, "former", "teacher")
      expect class.head.delete("{class.school}/people/{account.id}").status() == 204
      (account.client, none)
    }
    :head_of_their_other_school => {
      other = small_class("other")
      _ = class.student.post("{other.school}/applications", "")
      _ = other.head.put("{other.school}/people/{class.student_id}", `{"role":"student"}`)
      (other.head, Class { ..other, student: class.student, student_id: class.student_id })
    }
  }
}

// Each of these is only in the scene for its reply to be compared.
fn try_writes(outsider: TestClient, class: Class, recitation: Str) {
  as_outsider = Class { ..class, teacher: outsider, student: outsider }
  _ = outsider.post("/schools", new_school("a"))
  _ = outsider.post("{class.school}/applications", "")
  _ = outsider.put("{class.school}/text", json.encode(text_of([["a"]])))
  _ = as_outsider.set_plan([1])
  _ = as_outsider.begin_session()
  _ = as_outsider.hear(clean(1, 1, 2))
  _ = as_outsider.withdraw(recitation, "a")
  _ = as_outsider.correct(recitation, clean(1, 1, 2), "a")
  _ = as_outsider.add_memorized(2, 1, 1)
  _ = outsider.put(class.path("portions/1/1/secure"), "")
  _ = outsider.delete(class.path("portions/2/1/secure"))
  _ = outsider.delete(class.path("confusions/1.1-2.1"))
  _ = outsider.put("{class.school}/people/{class.student_id}", `{"role":"student"}`)
  _ = outsider.delete("{class.school}/people/{class.student_id}")
}

// two_worlds would play the whole scene again for each of these, which takes many minutes. So
// `try_writes` sends them, apart from the first four, which are only about accounts.
const writes_left_to_the_scene: List<Text> = [
  "POST /join",
  "POST /login",
  "POST /logout",
  "POST /password",
  "POST /schools",
  "POST /schools/:school/applications",
  "PUT /schools/:school/text",
  "PUT /schools/:school/students/:id/plan",
  "POST /schools/:school/students/:id/session",
  "POST /schools/:school/students/:id/recitations",
  "POST /schools/:school/students/:id/recitations/:recitation/withdrawal",
  "POST /schools/:school/students/:id/recitations/:recitation/correction",
  "POST /schools/:school/students/:id/portions",
  "PUT /schools/:school/students/:id/portions/:surah/:first/secure",
  "DELETE /schools/:school/students/:id/portions/:surah/:first/secure",
  "DELETE /schools/:school/students/:id/confusions/:confusion",
  "PUT /schools/:school/people/:person",
  "DELETE /schools/:school/people/:person",
]

test "no outsider can tell whether a student has any records" {
  set_time_limit(10m)
  who = each(Outsider.all)
  two_worlds.run(
    with_server,
    worlds => {
      class = small_class("nur")
      (outsider, their_class) = bring_in(who, class)
      hidden =
        worlds.secretly(owner: class.student, outsiders: [outsider], () => give_lesson(class))

      // The records that they may see mustn't reflect the hidden ones either.
      if their_class is some(own) { expect give_lesson(own).status() == 201 }
      try_writes(outsider, class, hidden.text_at("id"))
    },
    except: writes_left_to_the_scene.map(route => route[..]),
  )
}
