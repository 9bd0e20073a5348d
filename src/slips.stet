// Works out which passage a student slipped into, from the words that they spoke.
import ./concordance { Concordance, Word }
import ./passage { Passage, Place, Verse }
import ./spoken_words { HeardWord, TypedWord, alignments, heard_at, heard_in, recognize }

const max_competitors = 3
const longest_lead_in = 10

pub data Competitor {
  place: Place,        // the first of its words that was spoken in place of the right one
  matched_words: Int,  // how many of the spoken words it has, in the same order
  lead_in: Int,        // how many words the two passages share just before the slip
  is_learned: Bool,
}

// How well the spoken words fit the text at one position, with the best lowest. A word is `missed`
// unless it matches, and `inexact` unless it's spelled alike too. It counts what's wrong, so that a
// verse gains nothing by writing a vocative as two words.
data Fit { missed: Int, inexact: Int }
Fit is Ordered

data Candidate { start: Int, fit: Fit, matched: Int, lead_in: Int, place: Place }

// What was heard for one typed word, beside the word that was due.
data Due { heard: HeardWord, right: Word? }

fn Due.is_right(self) -> Bool { @right is some(word) and @heard.matches(word) }

// The spoken words against the right ones, which begin at `start`. `due` is by typed word.
data Meant { start: Int, fit: Fit, spelled_otherwise: Int, due: List<Due> }

fn meant_at(index: Concordance, typed: [TypedWord], start: Int) -> Meant {
  heard = heard_at(index, typed, start)
  var due = List<Due>()
  for offset, spoken in heard {
    due.grow_to(spoken.typed.1 + 1, Due { heard: spoken, right: index.word_near(start, offset) })
  }

  fit = fit_at(index, heard, start)
  Meant { start, fit, spelled_otherwise: spelled_otherwise(index, heard, start), due }
}

// Whether a word that matches a spoken one differs from the right word. It isn't enough that the
// right words divide it in another way.
fn Meant.differs_from(self, spoken: HeardWord, word: Word) -> Bool {
  (first, last) = (@due[spoken.typed.0], @due[spoken.typed.1])
  if first.heard.typed == spoken.typed { return first.right?.modern != word.modern }
  not (first.is_right() and last.is_right())
}

fn Meant.is_written_alike(self, spoken: HeardWord, word: Word) -> Bool {
  due = @due[spoken.typed.0]
  due.heard.typed == spoken.typed and due.is_right() and due.right?.spelling == word.spelling
}

spec fn is_written_as(spoken: HeardWord, word: Word) -> Bool {
  spoken.forms.skeleton == word.skeleton
    or spoken.forms.modern == word.modern
    or spoken.forms.bare_skeleton == word.bare_skeleton
    or (spoken.forms.bare_modern is not none and spoken.forms.bare_modern == word.bare_modern)
}

// How many of the spoken words the text has, each in its turn, from this position on.
spec fn words_found(index: Concordance, heard: [HeardWord], start: Int) -> Int {
  range_list(0, heard.size).count(offset => {
    index.word_in_surah(start + offset, start) is some(word) and is_written_as(heard[offset], word)
  })
}

// Rule 5, in its own words: more than half of the spoken words are in the text from this position
// on, and one of those is at `place`.
spec fn has_most_words(index: Concordance, heard: [HeardWord], start: Int, place: Place) -> Bool {
  2 * words_found(index, heard, start) > heard.size and any offset, spoken in heard {
    index.word_in_surah(start + offset, start) is some(word)
      and word.place == place
      and is_written_as(spoken, word)
  }
}

// The verses that a slip at `place` may have come from, likeliest first. There are none if the
// words fit nowhere, or fit the student's own verse as well, as when they skip one of its words.
pub fn competitors(
  index: Concordance,
  place: Place,
  spoken: Str,
  learned: [Passage],
) -> List<Competitor> {
  claim every found in result {
    any start: Int {
      has_most_words(index, heard_at(index, recognize(index, spoken), start), start, found.place)
    }
  }

  claim every found in result { found.place.whole_verse() != place.whole_verse() }

  (typed, here) = (recognize(index, spoken), index.position_of(place))
  meant = meant_at(index, typed, here)
  candidates = alignments(index, typed).filter_map(start => {
    candidate_at(index, heard_at(index, typed, start), meant, start)
  })

  // What was spoken is direct evidence, so only those that have the most of it are ranked.
  fewest = candidates.map(each => each.fit.missed).min() else return []
  learned_by_surah = learned.group_by(each => each.surah)
  var ranked = candidates.filter(each => each.fit.missed == fewest).map(each => {
    is_learned = learned_by_surah.get(each.place.surah) is some(passages)
      and passage.any_has(passages, each.place.surah, each.place.verse)
    (each, is_learned)
  })

  own = place.whole_verse()
  ranked.sort_by(((each, is_learned)) => Rank {
    words_short_of_a_shared_run: max(concordance.shortest_run - each.lead_in, 0),
    is_elsewhere: each.place.whole_verse() != own,
    is_unlearned: not is_learned,
    words_short_of_a_full_lead_in: longest_lead_in - each.lead_in,
    respelled_words: each.fit.inexact - fewest,
    distance: (each.start - here).abs(),
  })

  if ranked.first() is some((best, _)) and best.place.whole_verse() == own { return [] }

  var found = List<Competitor>()
  for (each, is_learned) in ranked {
    verse = each.place.whole_verse()
    if verse == own or found.any(other => other.place.whole_verse() == verse) { continue }
    found.push(Competitor {
      place: each.place,
      matched_words: each.matched,
      lead_in: each.lead_in,
      is_learned,
    })

    if found.size == max_competitors { break }
  }

  found
}

// The lowest is the likeliest, and each field only settles a tie in those above it.
data Rank {
  words_short_of_a_shared_run: Int,
  is_elsewhere: Bool,
  is_unlearned: Bool,
  words_short_of_a_full_lead_in: Int,
  respelled_words: Int,
  distance: Int,
}

Rank is Ordered

// A candidate has most of the spoken words, and fits them better than the right words do. A single
// word is no evidence, unless the word before it is shared too.
fn candidate_at(index: Concordance, heard: [HeardWord], meant: Meant, start: Int) -> Candidate? {
  claim if result is some(found) {
    found.start == start and has_most_words(index, heard, start, found.place)
  }

  fit = fit_at(index, heard, start)
  matched = heard.size - fit.missed
  if matched * 2 <= heard.size or fit >= meant.fit { return none }

  // The right words don't become another verse's by how a listed word is spelled.
  if meant.fit.missed == 0 and spelled_otherwise(index, heard, start) >= meant.spelled_otherwise {
    return none
  }

  var lead_in = 0
  while lead_in < longest_lead_in and index.agrees(meant.start, start, -1 - lead_in) {
    lead_in += 1
  }

  if matched + lead_in < 2 { return none }

  for offset, spoken in heard {
    word = index.word_near(start, offset) else break
    if spoken.matches(word) and meant.differs_from(spoken, word) {
      return Candidate { start, fit, matched, lead_in, place: word.place }
    }
  }

  // It fits better only by how it writes a word.
  for offset, spoken in heard {
    word = index.word_near(start, offset) else break
    if spoken.matches(word) and not meant.is_written_alike(spoken, word) {
      return Candidate { start, fit, matched, lead_in, place: word.place }
    }
  }

  panic("a better fit has a spoken word that the right words lack")
}

// Rule 5, for a verse that a teacher names. They know where the student went, so the words may be
// anywhere in the verse, or run into or out of it as a competitor's may.
pub spec fn may_be_named(index: Concordance, verse: Verse, typed: [TypedWord]) -> Bool {
  heard = heard_in(index, typed, verse)
  within = heard.count(spoken => index.words_in(verse).any(word => is_written_as(spoken, word)))
  2 * within > heard.size or any start: Int {
    has_run_through(index, heard_at(index, typed, start), start, verse)
  }
}

spec fn has_run_through(index: Concordance, heard: [HeardWord], start: Int, verse: Verse) -> Bool {
  any place: Place {
    place.whole_verse() == verse and has_most_words(index, heard, start, place)
  }
}

// The verse has to be in the text.
pub fn has_spoken_words(index: Concordance, verse: Verse, spoken: Str) -> Bool {
  claim if result { may_be_named(index, verse, recognize(index, spoken)) }

  typed = recognize(index, spoken)
  (heard, own) = (heard_in(index, typed, verse), index.words_in(verse))
  if 2 * heard.count(each => own.any(word => each.matches(word))) > heard.size { return true }

  first = index.position_of(Place { surah: verse.surah, verse: verse.number, word: 1 })
  for offset in 1 - typed.size..own.size {
    if index.word_near(first, offset) is none { continue }
    start = first + offset
    if runs_through(index, heard_at(index, typed, start), start, verse) { return true }
  }

  false
}

// Whether the text has most of the spoken words from this position on, with one in this verse.
fn runs_through(index: Concordance, heard: [HeardWord], start: Int, verse: Verse) -> Bool {
  claim if result { has_run_through(index, heard, start, verse) }

  if fit_at(index, heard, start).missed * 2 >= heard.size { return false }
  for offset, spoken in heard {
    word = index.word_near(start, offset) else break
    if spoken.matches(word) and word.place.whole_verse() == verse { return true }
  }

  false
}

fn fit_at(index: Concordance, heard: [HeardWord], start: Int) -> Fit {
  claim heard.size - result.missed <= words_found(index, heard, start)

  var fit = Fit { missed: heard.size, inexact: heard.size }
  for offset, spoken in heard {
    word = index.word_near(start, offset) else break
    if spoken.matches(word) { fit.missed -= 1 }
    if spoken.forms.spelling == word.spelling { fit.inexact -= 1 }
  }

  fit
}

// Like a Fit's `inexact`, but a listed word may have either of its spellings.
fn spelled_otherwise(index: Concordance, heard: [HeardWord], start: Int) -> Int {
  var count = heard.size
  for offset, spoken in heard {
    word = index.word_near(start, offset) else break
    if spoken.forms.modern == word.modern { count -= 1 }
  }

  count
}
