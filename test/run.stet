// Runs the largest text, course, recitation and correction that the limits allow through the built
// server, and then kills it to see that they were saved. PROGRAM is its path, and URL its address.
import exec
import json { Json }
import settings
import unix
import web

const surah_count = 114
const verses_per_surah = 300
const founding_key: Literal = "a key of some length"
const longest_reason = "خ".repeat(500)

data Joined is Json { id: Text, token: Text }
data Created is Json { id: Text }
data Surah { number: Int, name: Text, verses: List<Text> }
data Mushaf is Json { edition: Text, surahs: List<Surah> }
data Passage is Json { surah: Int, first: Int, last: Int }
data Named { surah: Int, verse: Int }
data Mark is Json { verse: Int, word: Int, spoken: Text? = none, into: Named? = none }

// A different made-up word for each number, with a vowel on every letter.
fn word(number: Int) -> Text {
  letters = "بتثجحخدذرزسشصضطظ".char_list()
  List.filled_by(5, digit => "{letters[(number >> (4 * digit)) % 16]}\u{64e}").join("")
}

// Each verse begins with one of 50 common words, and its others are unique. That makes 119,700.
fn verse(surah: Int, number: Int) -> Text {
  serial = surah * verses_per_surah + number
  unique_words = List.filled_by(2 + number % 2, i => word(serial * 3 + i))
  "{word(serial % 50)} {unique_words.join(" ")}"
}

fn largest_text() -> Mushaf {
  surahs = List.filled_by(surah_count, i => Surah {
    number: i + 1,
    name: word(i),
    verses: List.filled_by(verses_per_surah, v => verse(i + 1, v + 1)),
  })

  Mushaf { edition: "Made up", surahs }
}

fn whole(surah: Int) -> Passage { Passage { surah, first: 1, last: verses_per_surah } }

// Every verse is a portion of its own, and all of them are reviewed each day.
fn largest_plan() -> Text {
  json.object()
    .put("surahs", List.filled_by(surah_count, i => i + 1))
    .object("standard", json.object().put("max_slips", 0).put("max_hesitations", 0))
    .put("new_words", 1)
    .put("older_words", Int.max_value())
    .put("max_pairs", 100)
    .put("max_joins", 100)
    .finish()
}

// The student hesitates at every verse of surah 1, and slips into surah 2 a hundred times. At
// each odd verse, the teacher names the verse after the one that the service would guess.
fn worst_recitation(as_correction: Bool = false) -> Text {
  hesitations = List.filled_by(verses_per_surah, i => Mark { verse: i + 1, word: 1 })
  slips = List.filled_by(100, i => {
    spoken = List.filled_by(8, ahead => verse(2, i + 1 + ahead)).join(" ")
    into: Named? = if i % 2 == 0 { Named { surah: 2, verse: i + 2 } } else { none }
    Mark { verse: i + 1, word: 1, spoken, into }
  })

  body = if as_correction {
    json.object().put("reason", longest_reason)
  } else {
    json.object().put("passage", whole(1))
  }

  body.put("hesitations", hesitations).put("slips", slips).finish()
}

// Starts the server, and waits until it says that it's ready.
fn start(key: exec.EnvVar) -> exec.Child {
  program = settings.program("PROGRAM") else panic("PROGRAM isn't set")
  options = exec.Start {
    output: :pipe,
    error: :inherit,
    settings: [key],
    overrides: exec.any_environment(),
  }

  :started(server) = exec.start(program, options) else panic("the server didn't start")
  if Exec.stream(server, :output)?.next() is none { panic("the server didn't start") }
  server
}

fn sign_up(name: Str) -> (Text, web.Client) {
  url = settings.url("URL") else panic("URL isn't set")
  var api = web.Client { site: web.site(url) }
  login = json.object().put("name", name).put("password", "a long password").finish()
  joined = json.decode<Joined>(api.request("/join", sending("POST", login)).body)
  api.auth = web.bearer_from_secret(copy joined.token, url)
  (joined.id, api)
}

fn sending(method: Str, body: Str) -> web.Request {
  web.Request { method, body: :bytes("application/json", body) }
}

// Returns the school's id, or none if that's forbidden.
fn found_school(founder: web.Client, key: Str) -> Text? {
  details = json.object().put("name", "An-Nur").put("time_zone", "UTC").put("founding_key", key)
  sent = founder.send("/schools", sending("POST", details.finish()))
  :response(reply) = sent else panic("the server didn't answer")
  if reply.status == 403 { none } else { json.decode<Created>(reply.body).id }
}

// Enters two recitations, corrects the first and withdraws the second.
fn recite_and_correct(teacher: web.Client, school: Str, id: Str) {
  entered = List.filled_by(2, _ => {
    request = sending("POST", worst_recitation())
    reply = teacher.request("/schools/{school}/students/{id}/recitations", request)
    json.decode<Created>(reply.body).id
  })

  _ = teacher.request(
    "/schools/{school}/students/{id}/recitations/{entered[0]}/correction",
    sending("POST", worst_recitation(as_correction: true)),
  )
  _ = teacher.request(
    "/schools/{school}/students/{id}/recitations/{entered[1]}/withdrawal",
    sending("POST", json.object().put("reason", longest_reason).finish()),
  )
}

fn main() {
  var server = start(exec.EnvVar { name: "FOUNDING_KEY", value: "{founding_key}" })
  (_, head) = sign_up("head")
  (id, student) = sign_up("student")
  school = found_school(head, founding_key) else panic("the key was refused")
  _ = student.post("/schools/{school}/applications", :empty)
  _ = head.request("/schools/{school}/people/{id}", sending("PUT", `{"role":"student"}`))
  _ = head.request("/schools/{school}/text", sending("PUT", json.encode(largest_text())))
  _ = head.request("/schools/{school}/students/{id}/plan", sending("PUT", largest_plan()))
  for surah in 1..surah_count {
    known = json.object().put("passage", whole(surah)).finish()
    _ = head.request("/schools/{school}/students/{id}/portions", sending("POST", known))
  }

  recite_and_correct(head, school, id)
  _ = student.post("/schools/{school}/students/{id}/session", :empty)

  _ = exec.stop(server, :kill, 0s)
  server = start(exec.unset("FOUNDING_KEY"))
  if found_school(head, founding_key) is not none or found_school(head, "") is not none {
    panic("a school was founded with no key set")
  }

  if student.get_json<Mushaf>("/schools/{school}/text") != largest_text() {
    panic("the text changed")
  }

  session = json.parse(student.get("/schools/{school}/students/{id}/session").body)
  if session.at("new").at("passage").at("surah").int() != surah_count {
    panic("the new portion is wrong")
  }

  if session.at("older").item(112).at("passage").decode<Passage>() != whole(113) {
    panic("the review is wrong")
  }

  if session.at("joins").item(99).at("passage").at("last").int() != 101 {
    panic("the joins are wrong")
  }

  for i in 0..100 {
    competing = session.at("pairs").item(i).at("recite").item(1).at("passage")
    if competing.at("surah").int() != 2 { panic("a slip was traced to the wrong surah") }
    meant = session.at("pairs").item(i).at("recite").item(0).at("passage").at("last").int()
    if competing.at("last").int() != meant + meant % 2 { panic("the wrong verse was paired") }
    if session.at("pairs").item(i).at("slips").int() != 1 { panic("a withdrawn slip still counts") }
  }

  // On Windows, :term is a kill.
  stopped = exec.stop(server, :term, 10s)
  if stopped is not :exited(0) and Process.system() is not :windows {
    panic("the server didn't stop cleanly")
  }
}
