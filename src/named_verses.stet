// Whether a verse that a teacher names for a slip has the words that were spoken.
import ./concordance { Concordance }
import ./fit { Fit, has_most_words, is_written_as }
import ./passage { Place, Verse }
import ./spoken_words { HeardWord, TypedWord, heard_at, heard_in, recognize }

// Rule 5, for a verse that a teacher names. They know where the student went, so the words may be
// anywhere in the verse, or run into or out of it as a competitor's may.
pub spec fn may_be_named(index: Concordance, verse: Verse, typed: [TypedWord]) -> Bool {
  heard = heard_in(index, typed, verse)
  within = heard.count(spoken => index.words_in(verse).any(word => is_written_as(spoken, word)))
  2 * within > heard.size or any start: Int {
    has_run_through(index, heard_at(index, typed, start), start, verse)
  }
}

spec fn has_run_through(index: Concordance, heard: [HeardWord], start: Int, verse: Verse) -> Bool {
  any place: Place {
    place.whole_verse() == verse and has_most_words(index, heard, start, place)
  }
}

// The verse has to be in the text.
pub fn has_spoken_words(index: Concordance, verse: Verse, spoken: Str) -> Bool {
  claim if result { may_be_named(index, verse, recognize(index, spoken)) }

  typed = recognize(index, spoken)
  (heard, own) = (heard_in(index, typed, verse), index.words_in(verse))
  if 2 * heard.count(each => own.any(word => each.matches(word))) > heard.size { return true }

  first = index.position_of(Place { surah: verse.surah, verse: verse.number, word: 1 })
  for offset in 1 - typed.size..own.size {
    if index.word_near(first, offset) is none { continue }
    start = first + offset
    if runs_through(index, heard_at(index, typed, start), start, verse) { return true }
  }

  false
}

// Whether the text has most of the spoken words from this position on, with one in this verse.
fn runs_through(index: Concordance, heard: [HeardWord], start: Int, verse: Verse) -> Bool {
  claim if result { has_run_through(index, heard, start, verse) }

  if not Fit(index, heard, start).has_most() { return false }
  for offset, spoken in heard {
    word = index.word_near(start, offset) else break
    if spoken.matches(word) and word.place.whole_verse() == verse { return true }
  }

  false
}
