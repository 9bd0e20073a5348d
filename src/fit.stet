// Compares the spoken words with the text at one position, and with the words that were due.
import ./concordance { Concordance, Word }
import ./passage { Place }
import ./spoken_words { HeardWord, TypedWord, heard_at }

pub spec fn is_written_as(spoken: HeardWord, word: Word) -> Bool {
  spoken.forms.skeleton == word.skeleton
    or spoken.forms.modern == word.modern
    or spoken.forms.bare_skeleton == word.bare_skeleton
    or (spoken.forms.bare_modern is not none and spoken.forms.bare_modern == word.bare_modern)
}

// How many of the spoken words the text has, each in its turn, from this position on.
spec fn words_found(index: Concordance, heard: [HeardWord], start: Int) -> Int {
  range_list(0, heard.size).count(offset => {
    index.word_in_surah(start + offset, start) is some(word) and is_written_as(heard[offset], word)
  })
}

// Rule 5, in its own words: more than half of the spoken words are in the text from this position
// on, and one of those is at `place`.
pub spec fn has_most_words(
  index: Concordance,
  heard: [HeardWord],
  start: Int,
  place: Place,
) -> Bool {
  2 * words_found(index, heard, start) > heard.size and any offset, spoken in heard {
    index.word_in_surah(start + offset, start) is some(word)
      and word.place == place
      and is_written_as(spoken, word)
  }
}

// How well the spoken words fit the text at one position. Two fits are compared by what's wrong
// with them, so that a verse gains nothing by writing a vocative as two words.
pub data Fit {
  word_count: Int,  // as the text there divides them
  missed: Int,      // those that aren't the same word as the text's
  misspelled: Int,  // those that don't have its spelling, or either one if it's a listed word
  inexact: Int,     // those that don't have its very spelling
}

pub fn Fit.new(index: Concordance, heard: [HeardWord], start: Int) -> Fit {
  claim result.word_count == heard.size
  claim heard.size - result.missed <= words_found(index, heard, start)

  all = heard.size
  var fit = Fit { word_count: all, missed: all, misspelled: all, inexact: all }
  for offset, spoken in heard {
    word = index.word_near(start, offset) else break
    if not spoken.matches(word) { continue }
    fit.missed -= 1
    if spoken.forms.modern == word.modern { fit.misspelled -= 1 }
    if spoken.forms.spelling == word.spelling { fit.inexact -= 1 }
  }

  fit
}

pub fn Fit.matched(self) -> Int { @word_count - @missed }

pub fn Fit.has_most(self) -> Bool { 2 * @matched() > @word_count }

// Whether it's better than the fit of the right words: it misses fewer, or else is spelled more
// closely. If they miss none, it isn't enough to be closer in how a listed word is spelled.
pub fn Fit.beats(self, right: Fit) -> Bool {
  (@missed, @inexact) < (right.missed, right.inexact)
    and (right.missed > 0 or @misspelled < right.misspelled)
}

// What a typed word was heard as part of, beside the word that was due there.
data Due { heard: HeardWord, right: Word? }

fn Due.is_right(self) -> Bool { @right is some(word) and @heard.matches(word) }

// The spoken words against the right ones, which begin at `start`.
pub type Meant {
  pub readonly start: Int,
  pub readonly fit: Fit,
  due: List<Due>,  // one for each typed word
}

pub fn Meant.new(index: Concordance, typed: [TypedWord], start: Int) -> Meant {
  heard = heard_at(index, typed, start)
  var due = List<Due>()
  for offset, spoken in heard {
    due.grow_to(spoken.typed.1 + 1, Due { heard: spoken, right: index.word_near(start, offset) })
  }

  Meant { start, fit: Fit(index, heard, start), due }
}

// Where the student strayed into the text that begins at `start`. It's the first of its spoken
// words that's another word than was due, or failing that, the first that it writes otherwise.
pub fn Meant.strayed_at(self, index: Concordance, heard: [HeardWord], start: Int) -> Place? {
  var first_written_otherwise: Place? = none
  for offset, spoken in heard {
    word = index.word_near(start, offset) else break
    if not spoken.matches(word) { continue }
    match @compare(spoken, word) {
      :another_word => return word.place
      :written_otherwise => first_written_otherwise = first_written_otherwise else word.place
      :alike => {}
    }
  }

  first_written_otherwise
}

type Likeness = alike | written_otherwise | another_word

// How a word that matches a spoken one compares with what was due in its place.
fn Meant.compare(self, spoken: HeardWord, word: Word) -> Likeness {
  (first, last) = (@due[spoken.typed.0], @due[spoken.typed.1])

  // The right words divide it in another way, so there's no one word to compare it with.
  if first.heard.typed != spoken.typed {
    return if first.is_right() and last.is_right() { :written_otherwise } else { :another_word }
  }

  if first.right?.modern != word.modern { return :another_word }
  is_alike = first.is_right() and first.right?.spelling == word.spelling
  if is_alike { :alike } else { :written_otherwise }
}
