// Supplying the school's text, and reading it.
import error
import json { Json }
import server/http { Request, Response, SignedIn }
import server/private_rows { Private }
import server/verbs { Verbs }
import ../access
import ../indexed_text { IndexedText }
import ../mushaf { Mushaf, Quote }
import ../passage { Passage, SurahNumber, Verse, VerseNumber }
import ../repeats { Repeat }
import ../state { database }

pub fn add_routes(edit router: http.Router<Text>) {
  // The whole Quran takes about 4 MB if its JSON escapes every letter.
  router.with(http.Options { max_body: 8_000_000, cpu: 5s }, group => {
    group.write("PUT /schools/:school/text", supply)
  })

  router.read("GET /schools/:school/text", show_whole)
  router.read("GET /schools/:school/text/:surah", show_passage)
  router.read("GET /schools/:school/text/:surah/:verse/repeats", list_repeats)
}

fn supply(
  caller: SignedIn<Text>,
  request: Request,
  school: Str,
  body: http.Later<Mushaf>,
) -> Response {
  // A text is slow to read and index, so refuse others before that, as well as in the change.
  _ = access.to_read(database.state(), caller, school, :manage)

  // allow(mass-assignment): The school supplies every field of its text.
  mushaf = body.read()
  text = request.compute(() => Frozen.of(IndexedText(mushaf)))
  database.write(request, caller, (state, tx) => {
    head = access.to_change(state, tx, school, :manage)
    is_in_use = state.plans.count_under(head.school) > 0
    if is_in_use and not text.mushaf.keeps_numbering_of(head.text(state).mushaf) {
      fail error.conflict(
        "students have plans, so each surah has to keep its number of verses",
        code: "text_in_use",
      )
    }

    state.texts.put(head.school, Private(head.school, text))
    http.empty(204)
  })
}

fn show_whole(caller: SignedIn<Text>, request: Request, school: Str) -> Mushaf {
  database.read(request, state => access.to_read(state, caller, school, :study).text(state).mushaf)
}

data VerseRange is http.Query { first: VerseNumber = 1, last: VerseNumber? }

fn show_passage(
  caller: SignedIn<Text>,
  request: Request,
  school: Str,
  surah: SurahNumber,
  range: VerseRange,
) -> Quote {
  database.read(request, state => {
    text = access.to_read(state, caller, school, :study).text(state)
    verse_count = (text.mushaf.surah(surah) else fail error.not_found()).verses.size
    last = range.last else verse_count
    if not (range.first <= last <= verse_count) {
      fail error.not_found("the surah has no such verses")
    }

    text.mushaf.quote(Passage { surah, first: range.first, last })
  })
}

const repeats_per_page = 100

data RepeatsWanted is http.Query { skip: Size = 0 }
data RepeatView { run: Repeat, other: Quote }
data RepeatList is Json { total: Int, repeats: List<RepeatView> }

fn list_repeats(
  caller: SignedIn<Text>,
  request: Request,
  school: Str,
  surah: SurahNumber,
  verse: VerseNumber,
  wanted: RepeatsWanted,
) -> RepeatList {
  database.read(request, state => {
    text = access.to_read(state, caller, school, :study).text(state)
    if not text.mushaf.has(Passage { surah, first: verse, last: verse }) { fail error.not_found() }

    all = repeats.of_verse(text.concordance, Verse { surah, number: verse })
    page = all[min(wanted.skip, all.size)..].first_items(repeats_per_page).map(run => {
      (first, last) = (run.there.first, run.there.last)
      other = Passage { surah: first.surah, first: first.verse, last: last.verse }
      RepeatView { run, other: text.mushaf.quote(other) }
    })

    RepeatList { total: all.size, repeats: page }
  })
}
