// Reads the words that a teacher typed at a slip, and finds where the text may have them.
//
// A verse may write two typed words as one, as Uthmani spelling does a vocative. Verses differ in
// that, so the words are divided afresh for each part of the text that they're compared with.
import ./concordance { Concordance, Sought, Word }
import ./passage { Verse }
import ./words { Forms }

// What a teacher typed for one word of the text.
pub data HeardWord {
  typed: (Int, Int),  // the first and last of the one or two typed words that it's made of
  forms: Sought,
}

pub fn HeardWord.matches(self, word: Word) -> Bool { @forms.matches(word) }

// A typed word, and the word that it makes with the next, if a verse may write the two as one.
// `is_usually_joined` is how to count them against a verse that has them in neither way.
pub data TypedWord { alone: HeardWord, joined: HeardWord? = none, is_usually_joined: Bool = false }

pub fn recognize(index: Concordance, spoken: Str) -> List<TypedWord> {
  typed = words.split(spoken)
  List.filled_by(typed.size, at => {
    alone = look_up(index, typed, at, at)

    // A word that the text doesn't have may be some other particle that's typed apart.
    may_join = words.is_vocative(typed[at]) or not has_as_spelled(index, alone.forms)
    if at + 1 == typed.size or not may_join { return TypedWord { alone } }
    joined = look_up(index, typed, at, at + 1)
    if not index.has(joined.forms) { return TypedWord { alone } }
    TypedWord { alone, joined, is_usually_joined: is_usually_joined(alone.forms, typed[at + 1]) }
  })
}

fn look_up(index: Concordance, typed: [Str], first: Int, last: Int) -> HeardWord {
  HeardWord { typed: (first, last), forms: index.look_up(Forms(typed[first..last + 1])) }
}

// Whether the text has a word without going by the typed one's bare letters. That's the loosest
// way to compare, and a chance match there mustn't keep half of a word from joining its other half.
fn has_as_spelled(index: Concordance, word: Sought) -> Bool {
  index.has(Sought { ..word, bare_modern: none, bare_skeleton: none })
}

// Of two words that the text has joined, whether it never has the first alone. This goes by the
// exact spelling, since a particle's skeleton is so short that other words share it: "wa-ya" has
// that of "wa-iyyaya". If the second is a vocative, it's left to join the word after it instead.
fn is_usually_joined(first: Sought, second: Str) -> Bool {
  first.spelling is none and not words.is_vocative(second)
}

// The typed words, divided as the text is from this position on.
pub fn heard_at(index: Concordance, typed: [TypedWord], start: Int) -> List<HeardWord> {
  divide(typed, (offset, heard) => index.word_near(start, offset) is some(it) and heard.matches(it))
}

// The typed words, divided as they are anywhere in this verse.
pub fn heard_in(index: Concordance, typed: [TypedWord], verse: Verse) -> List<HeardWord> {
  own = index.words_in(verse)
  divide(typed, (_, heard) => own.any(word => heard.matches(word)))
}

// Divides the typed words as one part of the text does. `is_written` is whether that part has a
// word at an offset. If it has two words in neither way, they're divided in the usual one.
fn divide(typed: [TypedWord], is_written: fn(Int, HeardWord) -> Bool) -> List<HeardWord> {
  var heard = List<HeardWord>(), at = 0
  heard.reserve(typed.size)
  while at < typed.size {
    (word, offset) = (typed[at], heard.size)
    if word.joined is none {
      heard.push(word.alone)
    } else if is_written(offset, word.alone) and is_written(offset + 1, typed[at + 1].alone) {
      heard.extend([word.alone, typed[at + 1].alone])
    } else if word.joined is some(both) and (word.is_usually_joined or is_written(offset, both)) {
      heard.push(both)
    } else {
      heard.push(word.alone)
    }

    at = heard[heard.size - 1].typed.1 + 1
  }

  heard
}

// Each position from which the text may have most of the words, however it divides them. This only
// saves comparing them everywhere, so it may give too many, but never too few.
pub fn alignments(index: Concordance, typed: [TypedWord]) -> List<Int> {
  // Each match, alone or joined, is a hit for where the words would start if no earlier one were
  // joined. That may be before the text, so `hits` begins `typed.size` earlier.
  var hits = List.filled(typed.size + index.words.size, 0), starts = List<Int>()
  for word in typed.flat_map(each => [some(each.alone), each.joined].filter_map(form => form)) {
    for all in index.positions(word.forms) {
      for at in all {
        start = at - word.typed.0
        if hits[typed.size + start] == 0 { starts.push(start) }
        hits[typed.size + start] += 1
      }
    }
  }

  // Each join before a word puts its hit one place before the real start. So all of a real start's
  // matches are hits from `joins` places before it up to it, and their sum is at least its matches.
  // The words come to at least `typed.size - joins`, so most of them is more than half of that.
  joins = typed.count(word => word.joined is not none)
  var found = Set<Int>()
  for shift in 0..=joins {
    for start in starts {
      real = start + shift
      if not (0 <= real < index.words.size) { continue }
      most_matches = hits[typed.size + real - joins..typed.size + real + 1].sum()
      if 2 * most_matches > typed.size - joins { found.add(real) }
    }
  }

  found.keys()
}
