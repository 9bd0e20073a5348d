// Tests that cover every route, including any that are added later.
import json
import server/access_test { Customer }
import server/request_search
import server/scenarios { TestClient }
import ./mushaf { Mushaf, Surah, VerseText }
import ./samples { clean, hesitating, naming, sample_text, slipping, text_of }
import ./scenes { admit, class_learning, new_class, new_school, sign_up, with_server }

with scenarios

// A customer is one school.
fn set_up_customer(name: Str) -> Customer {
  class = new_class(name)
  spare = admit(class.head, class.school, "{name}-spare", "head")

  // A leak is recognized by the school's name, so put that in every passage.
  text = json.encode(sample_text()).replace(`"name":"`, `"name":"` + name)
  expect class.head.put("{class.school}/text", text).status() == 204

  // A plan has no text, so it gets a long number that's only this school's.
  older_words = 100_000_000_000 + name.bytes.sum(byte => Int(byte))
  plan =
    class.set_plan([114, 113]).body.replace(`"older_words":650`, "\"older_words\":{older_words}")
  expect class.teacher.put(class.path("plan"), plan).int_at("older_words") == older_words
  expect class.begin_session().status() == 200
  expect class.hear(hesitating(slipping(clean(114, 1, 3), 1, 4, "الفلق"), 2, 1)).status() == 201
  expect class.hear(clean(114, 1, 3)).status() == 201
  expect class.teacher.put(class.path("portions/114/1/secure"), "").status() == 200
  expect class.teacher.delete(class.path("portions/114/1/secure")).status() == 200
  expect class.add_memorized(109, 1, 6).status() == 201

  confused = slipping(clean(109, 1, 6), 4, 1, "لكم")
  expect class.hear(confused).status() == 201
  expect class.teacher.delete(class.path("confusions/109.4-109.6")).status() == 204
  expect class.hear(confused).status() == 201  // so that it can be dismissed again
  named = naming(confused, 109, 6)
  corrected = class.correct(class.enter(named), named, name)
  expect class.withdraw(corrected.text_at("id"), name).status() == 200

  passwords =
    json.object().put("old_password", "a long password").put("new_password", "{name} changed it")
  expect sign_up("{name}-guest").client.post("/password", passwords.finish()).status() == 200

  Customer {
    people: [class.head, class.teacher, class.student],
    refused: [
      (class.teacher, "PUT /schools/:school/text"),
      (class.teacher, "PUT DELETE /schools/:school/people/*"),
      (class.student, "POST /schools/:school/students/:id/portions"),
      (class.student, "POST /schools/:school/students/:id/recitations/*"),
      (class.student, "PUT DELETE /schools/:school/*"),
      (class.student, "/schools/:school/people/*"),
    ],
    leavers: [
      (spare.client, class.head.new_request("DELETE", "{class.school}/people/{spare.id}", "")),
    ],
  }
}

test "each route keeps schools apart" {
  set_time_limit(5m)

  // Anyone who has been told a school's id may apply to it, even after they were dismissed.
  access_test.run(with_server, set_up_customer, [
    :outlives_removal("POST /schools/:school/applications"),
    :shared_input("POST /schools/:school/applications", "school"),
  ])
}

test "a student's records are only for them and their school's teachers" {
  with_server(() => {
    class = class_learning([114])
    classmate = admit(class.head, class.school, "classmate", "student").client
    other_head = new_class("other").head
    for record in ["plan", "session", "portions", "recitations", "joins", "confusions"] {
      statuses = [class.student, class.teacher, classmate, other_head].map(
        client => client.get(class.path(record)).status()
      )
      expect statuses == [200, 200, 404, 404]
    }

    expect classmate.post(class.path("session"), "").status() == 404
  })
}

// The sample with one word in each verse, and a surah added.
fn corrected_text() -> Text {
  surahs = sample_text().surahs
    .map(surah => Surah { ..surah, verses: surah.verses.map(_ => VerseText("a")) })
  json.encode(Mushaf { edition: "Short", surahs: text_of([["a"]]).surahs + surahs })
}

test "a retry of any write gets its first reply, whatever has changed since" {
  with_server(() => {
    class = new_class()
    (spare, text) = (sign_up("spare"), json.encode(sample_text()))
    recited = hesitating(slipping(clean(114, 1, 3), 1, 4, "الفلق"), 2, 2)
    plan = `{"surahs":[114],"new_words":8,"standard":{"max_slips":1,"max_hesitations":1}}`
    writes: List<(TestClient, Text, Text, Text)> = [
      (class.head, "POST", "/schools", new_school("a")),
      (class.head, "POST", "{class.school}/applications", ""),
      (class.head, "PUT", "{class.school}/people/{spare.id}", `{"role":"student"}`),
      (class.head, "DELETE", "{class.school}/people/{spare.id}", ""),
      (class.head, "PUT", "{class.school}/text", text),
      (class.teacher, "PUT", class.path("plan"), plan),
      (class.student, "POST", class.path("session"), ""),
      (class.teacher, "POST", class.path("recitations"), json.encode(recited)),
      (
        class.teacher,
        "POST",
        class.path("portions"),
        `{"passage":{"surah":95,"first":1,"last":8}}`,
      ),
      (class.teacher, "PUT", class.path("portions/114/1/secure"), ""),
      (class.teacher, "DELETE", class.path("portions/114/1/secure"), ""),
      (class.teacher, "DELETE", class.path("confusions/113.1-114.1"), ""),
    ]

    _ = spare.client.post("{class.school}/applications", "")
    var rounds = List<List<(Int, Text)>>()
    for _ in 0..2 {
      rounds.push(List.filled_by(writes.size, i => {
        (client, method, path, body) = writes[i]
        reply = client.with_header("idempotency-key", "key {i}").call(method, path, body)
        (reply.status(), copy reply.body)
      }))

      // The marked words go, and the portion falls below the standard.
      expect class.head.put("{class.school}/text", corrected_text()).status() == 204
      expect class.set_plan([1]).status() == 200
    }

    expect rounds[0].all(((status, _)) => status < 300)
    expect rounds[1] == rounds[0]
  })
}

test "no sequence of requests breaks a rule" (seed: request_search.Seed) {
  set_time_limit(5m)
  request_search.run(with_server, seed, set_up_customer)
}
