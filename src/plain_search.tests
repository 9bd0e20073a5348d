// A plain model of the tracing, which tries every word of the text and has no index. It takes only
// data types from the real code, so that a mistake there isn't repeated here.
import random
import ./mushaf { Mushaf }
import ./passage { Passage, Place, Verse }
import ./samples { is_one_word }

// Its words are one letter, with or without an alef, or a listed word in either spelling. So two of
// them match if their first bytes do.
const vocabulary: List<Text> = ["a", "b", "سنت", "سنة", "a\u{627}"]

data PlainWord { text: Text, place: Place }

// `rank` is the order of NOTES.md, with the likeliest lowest.
pub data PlainMatch { verse: Verse, matched: Int, rank: List<Int> }

// A blank follows each surah.
fn plain_words(text: Mushaf) -> List<PlainWord?> {
  var all = List<PlainWord?>()
  for surah in text.surahs {
    for v, verse in surah.verses {
      for w, word in verse.words().list() {
        place = Place { surah: surah.number, verse: v + 1, word: w + 1 }
        all.push(PlainWord { text: word, place })
      }
    }

    all.push(none)
  }

  all
}

// The words from a position to the end of its surah, or back to its start.
fn read_on(all: [PlainWord?], from: Int, step: Int) -> List<PlainWord> {
  var read_so_far = List<PlainWord>()
  while all.get(from + step * read_so_far.size) is some(some(word)) { read_so_far.push(word) }
  read_so_far
}

fn is_at(words: [PlainWord], i: Int, word: PlainWord) -> Bool {
  words.get(i) is some(other) and is_one_word(other.text, word.text)
}

// How many of the spoken words are matched, and how many exactly.
fn plain_fit(spoken: [Text], written: [PlainWord]) -> (Int, Int) {
  offsets = List.filled_by(min(spoken.size, written.size), i => i)
  matched = offsets.count(i => spoken[i][0] == written[i].text[0])
  (matched, offsets.count(i => spoken[i] == written[i].text))
}

// How many of the spoken words are written there, in one of their own spellings.
fn same_words(spoken: [Text], written: [PlainWord]) -> Int {
  offsets = List.filled_by(min(spoken.size, written.size), i => i)
  offsets.count(i => is_one_word(spoken[i], written[i].text))
}

pub fn plain_matches(
  text: Mushaf,
  at: Place,
  spoken: [Text],
  learned: [Passage],
) -> List<PlainMatch> {
  all = plain_words(text)
  verse_start = all.find_where(word => word?.place == Place { ..at, word: 1 })
  here = (verse_start else panic("the text has this verse")) + at.word - 1
  (meant, said_before) = (read_on(all, here, 1), read_on(all, here - 1, -1))

  var matches = List<PlainMatch>()
  for there in 0..all.size {
    (written, before) = (read_on(all, there, 1), read_on(all, there - 1, -1))
    (matched, exact) = plain_fit(spoken, written)
    var shared = 0
    while shared < min(10, before.size) and is_at(said_before, shared, before[shared]) {
      shared += 1
    }

    has_enough = 2 * matched > spoken.size and (matched > 1 or shared > 0)
    if not has_enough or (matched, exact) <= plain_fit(spoken, meant) { continue }
    are_right = plain_fit(spoken, meant).0 == spoken.size
    if are_right and same_words(spoken, written) <= same_words(spoken, meant) { continue }

    differing = List
      .filled_by(min(spoken.size, written.size), i => i)
      .filter(i => spoken[i][0] == written[i].text[0] and meant.get(i)?.text != written[i].text)
    strayed = differing.first_where(i => not is_at(meant, i, written[i])) else differing[0]
    verse = written[strayed].place.whole_verse()
    is_known = learned.any(part => part.contains(verse.alone()))
    standing = if verse == at.whole_verse() { 0 } else if is_known { 1 } else { 2 }
    rank: List<Int> = [-min(shared, 3), standing, -shared, -exact, (there - here).abs()]
    matches.push(PlainMatch { verse, matched, rank })
  }

  matches.filter(one => matches.all(other => other.matched <= one.matched)).sorted_by(it => it.rank)
}

pub fn random_words(edit rng: random.Rng, at_most: Int) -> List<Text> {
  List.filled_by(1 + rng.below(at_most), _ => vocabulary[rng.below(vocabulary.size)])
}

pub fn plainly_has_words(text: Mushaf, verse: Verse, spoken: [Text]) -> Bool {
  all = plain_words(text)
  own = all.filter_map(word => word).filter(word => word.place.whole_verse() == verse)
  for there in 0..all.size {
    written = read_on(all, there, 1)
    matched = List
      .filled_by(min(spoken.size, written.size), i => i)
      .filter(i => spoken[i][0] == written[i].text[0])
    if 2 * matched.size > spoken.size and matched.any(i => own.has(written[i])) { return true }
  }

  2 * spoken.count(said => own.any(word => said[0] == word.text[0])) > spoken.size
}
