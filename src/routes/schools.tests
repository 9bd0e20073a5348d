import tasks
import server/scenarios {
  anonymous, checkpoint, count_writes_containing, run_command, send_sigterm, start,
}
import ../samples { sample_text, text_with_twin_verses, the_slip }
import ../scenes {
  admit, class_knowing_first_surah, founding_key, new_class, new_school, sign_up, with_server,
}

with scenarios

test "founding a school takes an account and a real time zone" {
  with_server(() => {
    ann = sign_up("ann").client
    school = new_school()
    expect anonymous().post("/schools", school).status() == 401
    expect ann.post("/schools", school.replace("Cairo", "Atlantis")).status() == 400
    expect ann.post("/schools", school).text_at("name") == "An-Nur"
    expect ann.get("/schools").text_at("schools.0.role") == "head"
  })
}

fn is_refused(reply: scenarios.Reply) -> Bool {
  reply.status() == 403 and reply.text_at("error") == "founding_not_allowed"
}

test "signing up isn't enough to found a school" {
  with_server(() => {
    stranger = sign_up("stranger").client
    expect is_refused(stranger.post("/schools", `{"name":"An-Nur","time_zone":"UTC"}`))
    expect stranger.get("/schools").json_at("schools") == "[]"
  })
}

test "only the operator's very key founds a school" {
  with_server(() => {
    ann = sign_up("ann").client
    expect ann.post("/schools", new_school()).status() == 201
    for key in ["a key of some lengtH", "a key of some lengt", "a key of some length ", ""] {
      expect is_refused(ann.post("/schools", new_school(key: key)))
    }

    for body in [`{}`, `{"founding_key":null}`, `{"founding_key":true}`] {
      expect is_refused(ann.post("/schools", body))
    }

    expect ann.get("/schools").int_at("schools.size") == 1
  })
}

// A scene can't unset a variable, so test/run.stet does that.
test "with an empty key nobody founds a school, and those that exist carry on" {
  with_server(() => {
    class = new_class()
    start(["FOUNDING_KEY="])
    for key in [founding_key, ""] {
      expect is_refused(class.head.post("/schools", new_school(key: key)))
    }

    expect class.head.put("{class.school}/text", json.encode(sample_text())).status() == 204
    _ = admit(class.head, class.school, "newcomer", "student")
  })
}

fn has_files_in(folder: Str) -> Bool {
  scenarios.main_host().edit_disk(disk => disk.files.any((path, _) => path.contains("{folder}/")))
}

test "a key of under 16 characters stops the server before it opens its data" {
  with_server(() => {
    send_sigterm()
    for key in ["s", "short", "k".repeat(15), "\u{642}".repeat(15)] {
      refused = run_command("DATA=unopened FOUNDING_KEY={key}")
      expect refused.exit_code == 2 and refused.stderr.contains("at least 16 characters")
      expect key.size < 15 or not refused.stderr.contains(key)
    }

    expect not has_files_in("unopened") and has_files_in("data")
    key = "\u{642}".repeat(16)
    start(["FOUNDING_KEY={key}"])
    expect sign_up("ann").client.post("/schools", new_school(key: key)).status() == 201
  })
}

test "the key is in no reply, log or saved data" {
  with_server(() => {
    since = checkpoint()
    ann = sign_up("ann").client.with_header("idempotency-key", "k")
    school = new_school()
    replies = [
      school.replace("Cairo", "Atlantis"),
      school.trim_suffix("}"),
      school.replace("founding_key", "key"),
      new_school(key: "{founding_key}!"),
      school,
    ].map(body => ann.post("/schools", body))

    expect replies.map(reply => reply.status()) == [400, 400, 403, 403, 201]
    expect not replies.any(reply => reply.contains(founding_key))
    expect not ann.get("/schools").contains(founding_key)
    expect since.places_reached(founding_key).is_empty()
    expect count_writes_containing(founding_key) == 0

    // What's kept for a retry doesn't depend on the key, so one with the next key still matches it.
    next_key = "the key that replaces it"
    start(["FOUNDING_KEY={next_key}"])
    expect is_refused(ann.post("/schools", school))
    expect ann.post("/schools", new_school(key: next_key)).body == replies[4].body
    expect ann.post("/schools", new_school("Another", next_key)).text_at("error") == "key_reused"
  })
}

test "only a head gives roles, and only to those who applied" {
  with_server(() => {
    class = new_class()
    (people, promotion) = ("{class.school}/people", `{"role":"teacher"}`)
    expect class.student.put("{people}/{class.student_id}", promotion).status() == 403
    expect class.teacher.put("{people}/{class.student_id}", promotion).status() == 403
    expect class.head.put("{people}/{sign_up("stranger").id}", promotion).status() == 404
    expect class.student.get(people).status() == 403
    expect class.teacher.get(people).int_at("people.size") == 3

    expect class.head.delete("{people}/{class.teacher_id}").status() == 204
    expect class.teacher.get(people).status() == 404
  })
}

test "a dismissed student's records are shut, and come back when they're admitted again" {
  records = ["plan", "portions", "joins", "confusions", "recitations"]
  with_server(() => {
    class = class_knowing_first_surah(text_with_twin_verses())
    _ = class.enter(the_slip)
    before = records.map(record => class.list(record))
    person = "{class.school}/people/{class.student_id}"
    expect class.head.delete(person).status() == 204
    for client in [class.student, class.head] {
      expect records.all(record => client.get(class.path(record)).status() == 404)
    }

    expect class.student.post("{class.school}/applications", "").status() == 204
    expect class.head.put(person, `{"role":"student"}`).status() == 204
    for client in [class.student, class.head] {
      for i, record in records {
        reply = client.get(class.path(record))
        expect reply.status() == 200 and reply.body == before[i].body
      }
    }
  })
}

test "a school keeps a head, even if two dismiss each other at once" {
  with_server(() => {
    class = new_class()
    expect class.head.post("{class.school}/applications", "").status() == 204
    expect class.head.delete("{class.school}/people/{class.head_id}").text_at("error") == "own_role"

    second = admit(class.head, class.school, "second", "head")
    rivals = [(class.head, second.id), (second.client, class.head_id)]
    statuses = simulate(only: [], () => {
      tasks.map_index(2, i => rivals[i].0.delete("{class.school}/people/{rivals[i].1}").status())
    })

    expect statuses.sorted() == [204, 404]
  })
}

test "at a quota the caller is told why, and nothing is saved" {
  with_server(() => {
    (class, ann) = (new_class(), sign_up("ann").client)
    school = new_school()
    for _ in 0..20 { expect ann.post("/schools", school).status() == 201 }

    for refused in [ann.post("/schools", school), ann.post("{class.school}/applications", "")] {
      expect refused.status() == 409 and refused.contains("you belong to too many")
    }

    expect ann.get("/schools").int_at("schools.size") == 20
  })
}
