// Tests that cover every route, including any that are added later.
import json
import server/access_test { Customer }
import server/request_search
import server/scenarios
import ./scenes { admit, new_class, with_server }
import ./samples { clean, hesitating, sample_text, slipping }

with scenarios

// A customer is one school.
fn set_up_customer(name: Str) -> Customer {
  class = new_class(name)
  spare = admit(class.head, class.school, "{name}-spare", "head")

  // A leak is recognized by the school's name, so put that in every passage.
  text = json.encode(sample_text()).replace(`"name":"`, `"name":"` + name)
  expect class.head.put("{class.school}/text", text).status() == 204
  expect class.set_plan([114, 113]).status() == 200
  expect class.begin_session().status() == 200
  expect class.hear(hesitating(slipping(clean(114, 1, 3), 1, 4, "الفلق"), 2, 1)).status() == 201
  expect class.hear(clean(114, 1, 3)).status() == 201
  expect class.teacher.put(class.path("portions/114/1/secure"), "").status() == 200
  expect class.teacher.delete(class.path("portions/114/1/secure")).status() == 200
  expect class.add_memorized(109, 1, 6).status() == 201

  Customer {
    people: [class.head, class.teacher, class.student],
    refused: [
      (class.teacher, "PUT /schools/:school/text"),
      (class.teacher, "PUT DELETE /schools/:school/people/*"),
      (class.student, "POST /schools/:school/students/:id/portions"),
      (class.student, "POST /schools/:school/students/:id/recitations"),
      (class.student, "PUT DELETE /schools/:school/*"),
      (class.student, "/schools/:school/people/*"),
    ],
    leavers: [
      (spare.client, class.head.new_request("DELETE", "{class.school}/people/{spare.id}", "")),
    ],
  }
}

test "each route keeps schools apart" {
  set_time_limit(5m)

  // Anyone who has been told a school's id may apply to it, even after they were dismissed.
  access_test.run(with_server, set_up_customer, [
    :outlives_removal("POST /schools/:school/applications"),
    :shared_input("POST /schools/:school/applications", "school"),
  ])
}

test "no sequence of requests breaks a rule" (seed: request_search.Seed) {
  set_time_limit(5m)
  request_search.run(with_server, seed, set_up_customer)
}
