// The index of a text's words, and of the runs of words that it repeats.
//
// A position counts words from the start of the text. A run may cross from one verse to the next,
// as a reciter does, but not from one surah to the next.
import server/store
import ./mushaf { Mushaf }
import ./passage { Place, Verse }
import ./words

pub const shortest_run = 3

// Equal spellings have equal numbers, and so do equal skeletons. `modern` is `spelling`, unless
// it's a listed word that's written the old way. The bare forms are those of its full letters
// alone. The defaults only let an old concordance be read.
pub data Word {
  spelling: Size,
  modern: Size = 0,
  skeleton: Size,
  bare_modern: Size? = none,  // only for a listed word
  bare_skeleton: Size = 0,
  place: Place,
}

// What a teacher typed for one word of the text. It has no number for a form that the text doesn't
// have, and only a listed word has a modern one.
pub data HeardWord {
  typed: (Int, Int),  // the first and last of the one or two typed words that it's made of
  spelling: Size?,
  modern: Size?,
  skeleton: Size?,
  bare_modern: Size?,
  bare_skeleton: Size?,
}

pub fn HeardWord.matches(self, word: Word) -> Bool {
  if @modern is some(form) and form == word.modern { return true }
  if @bare_modern is some(form) and form == word.bare_modern { return true }
  @skeleton == word.skeleton or @bare_skeleton == word.bare_skeleton
}

// A typed word, and the word that it makes with the next, if a verse may write the two as one.
pub data TypedWord { alone: HeardWord, joined: HeardWord? = none, is_usually_joined: Bool = false }

// Divides the typed words as one part of the text does. `is_written` is whether that part has a
// word at an offset. If it has two words in neither way, they're divided in the usual one.
fn divide(typed: [TypedWord], is_written: fn(Int, HeardWord) -> Bool) -> List<HeardWord> {
  var heard = List<HeardWord>(), at = 0
  heard.reserve(typed.size)
  while at < typed.size {
    (word, offset) = (typed[at], heard.size)
    if word.joined is none {
      heard.push(word.alone)
    } else if is_written(offset, word.alone) and is_written(offset + 1, typed[at + 1].alone) {
      heard.extend([word.alone, typed[at + 1].alone])
    } else if word.joined is some(both) and (word.is_usually_joined or is_written(offset, both)) {
      heard.push(both)
    } else {
      heard.push(word.alone)
    }

    at = heard[heard.size - 1].typed.1 + 1
  }

  heard
}

pub type Concordance {
  pub readonly words: List<Word> = [],
  spellings: Map<Text, Size> = Map(),
  skeletons: Map<Text, Size> = Map(),

  // The positions of each skeleton, bare or not.
  occurrences: Map<Size, List<Int>> = Map(),

  // The positions of each listed word, by its modern spelling, bare or not.
  listed: Map<Size, List<Int>> = Map(),

  // Where each run of three modern spellings begins, if the text has it more than once.
  runs: Map<(Size, Size, Size), List<Int>> = Map(),
}

pub Concordance is store.Row

pub fn Concordance.new(mushaf: Mushaf) -> Concordance {
  var index = Concordance {}
  for surah in mushaf.surahs {
    for v, verse in surah.verses {
      for w, word in words.split(verse) {
        index.add_word(words.spelling(word), words.bare(word), Place {
          surah: surah.number,
          verse: v + 1,
          word: w + 1,
        })
      }
    }

    // A student may carry on after a surah's last word, so that place needs a position too. It gets
    // a spelling that nothing else has.
    last = surah.verses.size
    after_last = Place { surah: surah.number, verse: last, word: surah.word_count(last) + 1 }
    ending = "end of {surah.number}"
    index.add_word(ending, ending, after_last)
  }

  for at in 0..index.words.size {
    if index.run_at(at) is some(run) { index.runs.get_or_insert(run, []).push(at) }
  }

  index.runs.retain((_, starts) => starts.size > 1)
  index
}

fn Concordance.add_word(edit self, spelled: Str, bare: Str, place: Place) {
  spelling = number_for(edit @spellings, spelled)
  modern = words.modern(spelled).map(form => number_for(edit @spellings, form))
  bare_modern = words.modern(bare).map(form => number_for(edit @spellings, form))
  for form in distinct(modern, bare_modern) { @listed.get_or_insert(form, []).push(@words.size) }

  skeleton = number_for(edit @skeletons, words.skeleton(spelled))
  bare_skeleton = number_for(edit @skeletons, words.skeleton(bare))
  for form in distinct(skeleton, bare_skeleton) {
    @occurrences.get_or_insert(form, []).push(@words.size)
  }

  @words.push(Word {
    spelling,
    modern: modern else spelling,
    skeleton,
    bare_modern,
    bare_skeleton,
    place,
  })
}

// A word's bare form is usually the same as its other one.
fn distinct(form: Size?, bare_form: Size?) -> List<Size> {
  [form, if bare_form == form { none } else { bare_form }].filter_map(each => each)
}

fn number_for(edit numbers: Map<Text, Size>, form: Str) -> Size {
  next = numbers.size
  numbers.get_or_insert(form, next)
}

// The word at one position, if it's in the same surah as another.
pub spec fn Concordance.word_in_surah(self, at: Int, other: Int) -> Word? {
  if not (0 <= at < @words.size and 0 <= other < @words.size) { return none }
  if @words[at].place.surah == @words[other].place.surah { @words[at] } else { none }
}

// The word that's `offset` words on from a position, unless that's outside its surah.
pub fn Concordance.word_near(self, at: Int, offset: Int) -> Word? {
  claim result == @word_in_surah(at + offset, at)

  word = try @words.get(at + offset)
  if word.place.surah == @words[at].place.surah { word } else { none }
}

fn Concordance.run_at(self, at: Int) -> (Size, Size, Size)? {
  third = try @word_near(at, 2)
  (@words[at].modern, @words[at + 1].modern, third.modern)
}

// Each position at which the run that begins at this one does, or none if it's nowhere else.
pub fn Concordance.starts_of_run(self, at: Int) -> read List<Int>? { @runs.get(try @run_at(at)) }

// Whether the same word is `offset` words on from each of two positions.
pub fn Concordance.agrees(self, here: Int, there: Int, offset: Int) -> Bool {
  @word_near(here, offset) is some(word) and @word_near(there, offset)?.modern == word.modern
}

// Where this verse begins. If the surah has no such verse, it's where the next one in the text
// does.
pub fn Concordance.start_of(self, surah: Int, verse: Int) -> Int {
  @words.partition_point(word => (Int(word.place.surah), Int(word.place.verse)) < (surah, verse))
}

pub fn Concordance.position_of(self, place: Place) -> Int {
  @start_of(place.surah, place.verse) + place.word - 1
}

pub fn Concordance.words_in(self, verse: Verse) -> List<Word> {
  Verse { surah, number } = verse
  copy @words[@start_of(surah, number)..@start_of(surah, number + 1)]
}

pub fn Concordance.recognize(self, spoken: Str) -> List<TypedWord> {
  typed = words.split(spoken)
  List.filled_by(typed.size, at => {
    alone = @look_up(typed, at, at)

    // A word that the text doesn't have may be some other particle that's typed apart.
    may_join = words.is_vocative(typed[at]) or not @has_as_spelled(alone)
    if at + 1 == typed.size or not may_join { return TypedWord { alone } }
    joined = @look_up(typed, at, at + 1)
    if not @has(joined) { return TypedWord { alone } }
    is_usually_joined = alone.spelling is none and not words.is_vocative(typed[at + 1])
    TypedWord { alone, joined, is_usually_joined }
  })
}

fn Concordance.look_up(self, typed: [Str], first: Int, last: Int) -> HeardWord {
  spelled = typed[first..last + 1].map(word => words.spelling(word)).join("")
  bare = typed[first..last + 1].map(word => words.bare(word)).join("")
  HeardWord {
    typed: (first, last),
    spelling: @spellings.get(spelled),
    modern: @modern_number(spelled),
    skeleton: @skeletons.get(words.skeleton(spelled)),
    bare_modern: @modern_number(bare),
    bare_skeleton: @skeletons.get(words.skeleton(bare)),
  }
}

fn Concordance.modern_number(self, spelled: Str) -> Size? {
  @spellings.get(try words.modern(spelled))
}

// Lists that have every position at which this word matches, and perhaps others.
fn Concordance.positions(self, word: HeardWord) -> List<[Int]> {
  by_skeleton = distinct(word.skeleton, word.bare_skeleton)
    .map(form => (@occurrences.get(form) else panic("each skeleton occurs"))[..])
  as_listed = distinct(word.modern, word.bare_modern)
    .map(form => (@listed.get(form) else panic("each listed word occurs"))[..])
  by_skeleton + as_listed
}

fn Concordance.has(self, word: HeardWord) -> Bool {
  @positions(word).any(all => all.any(at => word.matches(@words[at])))
}

fn Concordance.has_as_spelled(self, word: HeardWord) -> Bool {
  @has(HeardWord { ..word, bare_modern: none, bare_skeleton: none })
}

// The typed words, divided as the text is from this position on.
pub fn Concordance.heard_at(self, typed: [TypedWord], start: Int) -> List<HeardWord> {
  divide(typed, (offset, heard) => @word_near(start, offset) is some(word) and heard.matches(word))
}

// The typed words, divided as they are anywhere in this verse.
pub fn Concordance.heard_in(self, typed: [TypedWord], verse: Verse) -> List<HeardWord> {
  own = @words_in(verse)
  divide(typed, (_, heard) => own.any(word => heard.matches(word)))
}

// Each position from which the text may have most of the words.
pub fn Concordance.alignments(self, typed: [TypedWord]) -> List<Int> {
  // How many words fall on the same one from each start, if none is joined. A start may be before
  // the text, so `hits` begins `typed.size` earlier.
  var hits = List.filled(typed.size + @words.size, 0), starts = List<Int>()
  for word in typed.flat_map(each => [some(each.alone), each.joined].filter_map(form => form)) {
    for all in @positions(word) {
      for at in all {
        start = at - word.typed.0
        if hits[typed.size + start] == 0 { starts.push(start) }
        hits[typed.size + start] += 1
      }
    }
  }

  // Two words that are written as one bring the later ones a place closer to the start.
  joins = typed.count(word => word.joined is not none)
  var found = Set<Int>()
  for shift in 0..=joins {
    for start in starts {
      later = start + shift
      if not (0 <= later < @words.size) { continue }
      at_most = hits[typed.size + later - joins..typed.size + later + 1].sum()
      if 2 * at_most > typed.size - joins { found.add(later) }
    }
  }

  found.keys()
}
