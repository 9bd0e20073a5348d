// Works out which passage a student slipped into, from the words that they spoke.
import ./concordance { Concordance }
import ./fit { Fit, Meant, has_most_words }
import ./passage { Passage, Place }
import ./spoken_words { HeardWord, alignments, heard_at, recognize }

const max_competitors = 3
const longest_lead_in = 10

pub data Competitor {
  place: Place,        // the first of its words that was spoken in place of the right one
  matched_words: Int,  // how many of the spoken words it has, in the same order
  lead_in: Int,        // how many words the two passages share just before the slip
  is_learned: Bool,
}

data Candidate { start: Int, fit: Fit, lead_in: Int, place: Place }

// The verses that a slip at `place` may have come from, likeliest first. There are none if the
// words fit nowhere, or fit the student's own verse as well, as when they skip one of its words.
pub fn competitors(
  index: Concordance,
  place: Place,
  spoken: Str,
  learned: [Passage],
) -> List<Competitor> {
  claim every found in result {
    any start: Int {
      has_most_words(index, heard_at(index, recognize(index, spoken), start), start, found.place)
    }
  }

  claim every found in result { found.place.whole_verse() != place.whole_verse() }

  (typed, here) = (recognize(index, spoken), index.position_of(place))
  meant = Meant(index, typed, here)
  candidates = alignments(index, typed).filter_map(start => {
    candidate_at(index, heard_at(index, typed, start), meant, start)
  })

  // What was spoken is direct evidence, so only those that have the most of it are ranked.
  fewest = candidates.map(each => each.fit.missed).min() else return []
  learned_by_surah = learned.group_by(each => each.surah)
  var ranked = candidates.filter(each => each.fit.missed == fewest).map(each => {
    is_learned = learned_by_surah.get(each.place.surah) is some(passages)
      and passage.any_has(passages, each.place.surah, each.place.verse)
    (each, is_learned)
  })

  own = place.whole_verse()
  ranked.sort_by(((each, is_learned)) => Rank {
    words_short_of_a_shared_run: max(concordance.shortest_run - each.lead_in, 0),
    is_elsewhere: each.place.whole_verse() != own,
    is_unlearned: not is_learned,
    words_short_of_a_full_lead_in: longest_lead_in - each.lead_in,
    respelled_words: each.fit.inexact - fewest,
    distance: (each.start - here).abs(),
  })

  if ranked.first() is some((best, _)) and best.place.whole_verse() == own { return [] }

  var found = List<Competitor>()
  for (each, is_learned) in ranked {
    verse = each.place.whole_verse()
    if verse == own or found.any(other => other.place.whole_verse() == verse) { continue }
    found.push(Competitor {
      place: each.place,
      matched_words: each.fit.matched(),
      lead_in: each.lead_in,
      is_learned,
    })

    if found.size == max_competitors { break }
  }

  found
}

// The lowest is the likeliest, and each field only settles a tie in those above it.
data Rank {
  words_short_of_a_shared_run: Int,
  is_elsewhere: Bool,
  is_unlearned: Bool,
  words_short_of_a_full_lead_in: Int,
  respelled_words: Int,
  distance: Int,
}

Rank is Ordered

// A candidate has most of the spoken words, and fits them better than the right words do. A single
// word is no evidence, unless the word before it is shared too.
fn candidate_at(index: Concordance, heard: [HeardWord], meant: Meant, start: Int) -> Candidate? {
  claim if result is some(found) {
    found.start == start and has_most_words(index, heard, start, found.place)
  }

  fit = Fit(index, heard, start)
  if not (fit.has_most() and fit.beats(meant.fit)) { return none }
  lead_in = words_shared_before(index, meant.start, start)
  if fit.matched() + lead_in < 2 { return none }
  Candidate { start, fit, lead_in, place: try meant.strayed_at(index, heard, start) }
}

fn words_shared_before(index: Concordance, here: Int, there: Int) -> Int {
  var count = 0
  while count < longest_lead_in and index.agrees(here, there, -1 - count) { count += 1 }
  count
}
