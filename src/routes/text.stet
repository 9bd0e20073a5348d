// Supplying the school's text, and reading it.
import error
import server/http { Request, Response, SignedIn }
import server/private_rows { Private }
import server/verbs { Verbs }
import ../access
import ../mushaf { Mushaf, Quote }
import ../passage { Passage, SurahNumber, VerseNumber }
import ../state { database }

pub fn add_routes(edit router: http.Router<Text>) {
  // The whole Quran takes about 4 MB if its JSON escapes every letter.
  router.with(http.Options { max_body: 8_000_000, cpu: 5s }, group => {
    group.write("PUT /schools/:school/text", supply)
  })

  router.read("GET /schools/:school/text", show_whole)
  router.read("GET /schools/:school/text/:surah", show_passage)
}

fn supply(
  caller: SignedIn<Text>,
  request: Request,
  school: Str,
  body: http.Later<Mushaf>,
) -> Response {
  // A text is slow to read, so refuse others before that, as well as in the change.
  _ = access.to_read(database.state(), caller, school, :manage)
  mushaf = Frozen.of(body.read())
  database.write(request, caller, (state, tx) => {
    head = access.to_change(state, tx, school, :manage)
    state.texts.put(head.school, Private(head.school, mushaf))
    http.empty(204)
  })
}

fn show_whole(caller: SignedIn<Text>, request: Request, school: Str) -> Mushaf {
  database.read(request, state => access.to_read(state, caller, school, :study).text(state).value)
}

data VerseRange is http.Query { first: VerseNumber = 1, last: VerseNumber? }

fn show_passage(
  caller: SignedIn<Text>,
  request: Request,
  school: Str,
  surah: SurahNumber,
  range: VerseRange,
) -> Quote {
  database.read(request, state => {
    mushaf = access.to_read(state, caller, school, :study).text(state)
    verse_count = (mushaf.surah(surah) else fail error.not_found()).verses.size
    last = range.last else verse_count
    if not (range.first <= last <= verse_count) {
      fail error.not_found("the surah has no such verses")
    }

    mushaf.quote(Passage { surah, first: range.first, last })
  })
}
