import json
import server/scenarios { power_loss, start }
import ../samples { sample_text, text_of, text_with_two_spellings }
import ../scenes { new_class, with_server }

with scenarios

test "the text comes back byte for byte, even after a power loss" {
  // Normalizing, trimming or stripping would change each of these.
  entered: List<Text> = [
    "\u{628}\u{651}\u{64e} \u{628}\u{64e}\u{651}",
    "\u{627}\u{653} \u{622} \u{fdf2} \u{644}\u{640}\u{670}",
    "\u{feff} \u{6de} \u{628}\u{200d}\u{a0}\u{6da}  \u{6dd}\u{661}\u{200f}\r\n",
    "a \"b\" \\ \u{0} \u{10efd}",
  ]

  with_server(() => {
    class = new_class()
    path = "{class.school}/text"
    expect class.head.put(path, json.encode(text_of([entered]))).status() == 204
    power_loss()
    start([])

    expect json.decode<Mushaf>(class.student.get(path).body) == text_of([entered])
    surah = class.student.get("{path}/1")
    for i, verse in entered { expect surah.text_at("verses.{i}.text") == verse }
  })
}

test "a passage is read by its verses" {
  with_server(() => {
    class = new_class()
    passage = class.student.get("{class.school}/text/114?first=2&last=3")
    expect passage.int_at("verses.size") == 2
    expect passage.json_at("verses.0") == `{"number":2,"text":"مَلِكِ ٱلنَّاسِ"}`
    for missing in ["1", "115", "114?first=7", "114?last=7", "114?first=3&last=2"] {
      expect class.student.get("{class.school}/text/{missing}").status() == 404
    }
  })
}

test "only a head supplies the text, and it has to be well formed" {
  with_server(() => {
    class = new_class()
    (path, text) = ("{class.school}/text", json.encode(sample_text()))
    expect class.teacher.put(path, text).status() == 403
    expect class.head.put(path, text.replace("113", "114")).status() == 400
    expect class.head.put(path, text.replace("114", "115")).status() == 400
    expect class.head.put(path, text.replace("وَٱلْعَصْرِ", "۞")).status() == 400
    expect class.head.put(path, `{"edition":"Empty","surahs":[]}`).status() == 400
  })
}

test "a verse's repeats are listed, and follow a correction of the text" {
  with_server(() => {
    class = new_class()
    path = "{class.school}/text/113/1/repeats"
    expect class.student.get(path).text_at("repeats.0.other.verses.0.text") == "قُلْ أَعُوذُ بِرَبِّ ٱلنَّاسِ"
    expect class.student.get("{path}?skip=2").body == `{"total":1,"repeats":[]}`
    expect class.student.get("{class.school}/text/113/6/repeats").status() == 404

    corrected = json.encode(sample_text()).replace("بِرَبِّ ٱلنَّاسِ", "x")
    expect class.head.put("{class.school}/text", corrected).status() == 204
    expect class.student.get(path).int_at("total") == 0
  })
}

test "repeats come a hundred at a time, and each comes once" {
  with_server(() => {
    class = new_class(text: text_of(List.filled_by(103, _ => ["b c d"])))
    var surahs = List<Int>()
    for (query, size) in [("", 100), ("?skip=100", 2)] {
      page = class.student.get("{class.school}/text/1/1/repeats{query}")
      expect page.int_at("total") == 102 and page.int_at("repeats.size") == size
      for i in 0..size { surahs.push(page.int_at("repeats.{i}.other.passage.surah")) }
    }

    expect surahs.sorted() == List.filled_by(102, i => i + 2)
  })
}

test "a repeat runs through a word that's written in two ways, and the text keeps both" {
  with_server(() => {
    class = new_class(text: text_with_two_spellings())
    found = class.student.get("{class.school}/text/4/1/repeats")
    expect found.int_at("total") == 1
    expect found.int_at("repeats.0.run.word_count") == 4
    expect found.json_at("repeats.0.other.passage") == `{"surah":5,"first":1,"last":1}`
    expect json.decode<Mushaf>(class.student.get("{class.school}/text").body)
      == text_with_two_spellings()
  })
}
