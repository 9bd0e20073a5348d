// The index of a text's words, and of the runs of words that it repeats.
//
// A position counts words from the start of the text. A run may cross from one verse to the next,
// as a reciter does, but not from one surah to the next.
import server/store
import ./mushaf { Mushaf }
import ./passage { Place, Verse }
import ./words

pub const shortest_run = 3

// Equal spellings have equal numbers, and so do equal skeletons. `modern` is `spelling`, unless
// it's a listed word that's written the old way. Its default only lets an old concordance be read.
pub data Word { spelling: Size, modern: Size = 0, skeleton: Size, place: Place }

// What a teacher typed for one word of the text. It has no number for a form that the text doesn't
// have, and only a listed word has a modern one.
pub data HeardWord {
  typed: (Int, Int),  // the first and last of the one or two typed words that it's made of
  spelling: Size?,
  modern: Size?,
  skeleton: Size?,
}

pub fn HeardWord.matches(self, word: Word) -> Bool {
  // Few words are listed, so this spares the search a branch that's hard to predict.
  if @modern is none { return @skeleton == word.skeleton }
  @modern == word.modern or @skeleton == word.skeleton
}

fn HeardWord.is_in_text(self) -> Bool { @skeleton is not none or @modern is not none }

// A typed word, and the word that it makes with the next, if a verse may write the two as one.
pub data TypedWord { alone: HeardWord, joined: HeardWord? = none, is_usually_joined: Bool = false }

// Divides the typed words as one part of the text does. `is_written` is whether that part has a
// word at an offset. If it has two words in neither way, they're divided in the usual one.
fn divide(typed: [TypedWord], is_written: fn(Int, HeardWord) -> Bool) -> List<HeardWord> {
  var heard = List<HeardWord>(), at = 0
  heard.reserve(typed.size)
  while at < typed.size {
    (word, offset) = (typed[at], heard.size)
    if word.joined is none {
      heard.push(word.alone)
    } else if is_written(offset, word.alone) and is_written(offset + 1, typed[at + 1].alone) {
      heard.extend([word.alone, typed[at + 1].alone])
    } else if word.joined is some(both) and (word.is_usually_joined or is_written(offset, both)) {
      heard.push(both)
    } else {
      heard.push(word.alone)
    }

    at = heard[heard.size - 1].typed.1 + 1
  }

  heard
}

pub type Concordance {
  words: List<Word> = [],
  spellings: Map<Text, Size> = Map(),
  skeletons: Map<Text, Size> = Map(),

  // The positions of each skeleton.
  occurrences: Map<Size, List<Int>> = Map(),

  // The positions of each listed word, by its modern spelling.
  listed: Map<Size, List<Int>> = Map(),

  // Where each run of three modern spellings begins, if the text has it more than once.
  runs: Map<(Size, Size, Size), List<Int>> = Map(),
}

pub Concordance is store.Row

pub fn Concordance.new(mushaf: Mushaf) -> Concordance {
  var index = Concordance {}
  for surah in mushaf.surahs {
    for v, verse in surah.verses {
      for w, word in words.split(verse) {
        index.add_word(words.spelling(word), Place {
          surah: surah.number,
          verse: v + 1,
          word: w + 1,
        })
      }
    }

    // A student may carry on after a surah's last word, so that place needs a position too. It gets
    // a spelling that nothing else has.
    last = surah.verses.size
    after_last = Place { surah: surah.number, verse: last, word: surah.word_count(last) + 1 }
    index.add_word("end of {surah.number}", after_last)
  }

  for at in 0..index.words.size {
    if index.run_at(at) is some(run) { index.runs.get_or_insert(run, []).push(at) }
  }

  index.runs.retain((_, starts) => starts.size > 1)
  index
}

fn Concordance.add_word(edit self, spelled: Str, place: Place) {
  spelling = number_for(edit @spellings, spelled)
  var modern = spelling
  if words.modern(spelled) is some(form) {
    modern = number_for(edit @spellings, form)
    @listed.get_or_insert(modern, []).push(@words.size)
  }

  skeleton = number_for(edit @skeletons, words.skeleton(spelled))
  @occurrences.get_or_insert(skeleton, []).push(@words.size)
  @words.push(Word { spelling, modern, skeleton, place })
}

fn number_for(edit numbers: Map<Text, Size>, form: Str) -> Size {
  next = numbers.size
  numbers.get_or_insert(form, next)
}

// The word at one position, if it's in the same surah as another.
pub spec fn Concordance.word_in_surah(self, at: Int, other: Int) -> Word? {
  if not (0 <= at < @words.size and 0 <= other < @words.size) { return none }
  if @words[at].place.surah == @words[other].place.surah { @words[at] } else { none }
}

// The word that's `offset` words on from a position, unless that's outside its surah.
pub fn Concordance.word_near(self, at: Int, offset: Int) -> Word? {
  claim result == @word_in_surah(at + offset, at)

  word = try @words.get(at + offset)
  if word.place.surah == @words[at].place.surah { word } else { none }
}

fn Concordance.run_at(self, at: Int) -> (Size, Size, Size)? {
  third = try @word_near(at, 2)
  (@words[at].modern, @words[at + 1].modern, third.modern)
}

// Whether the same word is `offset` words on from each of two positions.
pub fn Concordance.agrees(self, here: Int, there: Int, offset: Int) -> Bool {
  @word_near(here, offset) is some(word) and @word_near(there, offset)?.modern == word.modern
}

// Where this verse begins. If the surah has no such verse, it's where the next one in the text
// does.
fn Concordance.start_of(self, surah: Int, verse: Int) -> Int {
  @words.partition_point(word => (Int(word.place.surah), Int(word.place.verse)) < (surah, verse))
}

pub fn Concordance.position_of(self, place: Place) -> Int {
  @start_of(place.surah, place.verse) + place.word - 1
}

pub fn Concordance.words_in(self, verse: Verse) -> List<Word> {
  Verse { surah, number } = verse
  copy @words[@start_of(surah, number)..@start_of(surah, number + 1)]
}

pub fn Concordance.recognize(self, spoken: Str) -> List<TypedWord> {
  typed = words.split(spoken).map(word => words.spelling(word))
  List.filled_by(typed.size, at => {
    alone = @look_up(typed, at, at)

    // A word that the text doesn't have may be some other particle that's typed apart.
    may_join = words.is_vocative(typed[at]) or not alone.is_in_text()
    if at + 1 == typed.size or not may_join { return TypedWord { alone } }
    joined = @look_up(typed, at, at + 1)
    if not joined.is_in_text() { return TypedWord { alone } }
    is_usually_joined = alone.spelling is none and not words.is_vocative(typed[at + 1])
    TypedWord { alone, joined, is_usually_joined }
  })
}

fn Concordance.look_up(self, typed: [Text], first: Int, last: Int) -> HeardWord {
  spelled = typed[first..last + 1].join("")
  HeardWord {
    typed: (first, last),
    spelling: @spellings.get(spelled),
    modern: if words.modern(spelled) is some(form) { @spellings.get(form) } else { none },
    skeleton: @skeletons.get(words.skeleton(spelled)),
  }
}

// The typed words, divided as the text is from this position on.
pub fn Concordance.heard_at(self, typed: [TypedWord], start: Int) -> List<HeardWord> {
  divide(typed, (offset, heard) => @word_near(start, offset) is some(word) and heard.matches(word))
}

// The typed words, divided as they are anywhere in this verse.
pub fn Concordance.heard_in(self, typed: [TypedWord], verse: Verse) -> List<HeardWord> {
  own = @words_in(verse)
  divide(typed, (_, heard) => own.any(word => heard.matches(word)))
}

// Each position from which the text may have most of the words.
pub fn Concordance.alignments(self, typed: [TypedWord]) -> List<Int> {
  var hits = Map<Int, Int>()
  for word in typed {
    @add_hits(edit hits, word.alone)
    if word.joined is some(both) { @add_hits(edit hits, both) }
  }

  // Two words that are written as one bring the later ones a place closer to the start.
  joins = typed.count(word => word.joined is not none)
  var most_found = Map<Int, Int>()
  for start, count in hits {
    for later in start..=start + joins { most_found.get_or_insert(later, 0) += count }
  }

  most_found.retain((start, count) => 0 <= start < @words.size and 2 * count > typed.size - joins)
  most_found.keys()
}

// Counts a hit for each position from which this word falls on the same one, if none is joined.
fn Concordance.add_hits(self, edit hits: Map<Int, Int>, word: HeardWord) {
  if word.skeleton is some(skeleton) {
    positions = @occurrences.get(skeleton) else panic("each skeleton occurs")
    for at in positions { hits.increment(at - word.typed.0) }
  }

  if word.modern is some(modern) {
    positions = @listed.get(modern) else panic("each listed word occurs")
    for at in positions { hits.increment(at - word.typed.0) }
  }
}

pub data Span { first: Place, last: Place }
pub data Repeat { word_count: Int, here: Span, there: Span }

fn Concordance.span(self, at: Int, word_count: Int) -> Span {
  Span { first: @words[at].place, last: @words[at + word_count - 1].place }
}

// The runs that include some of this verse and are found elsewhere too, longest first. Each is
// followed as far as the verses on either side.
pub fn Concordance.repeats(self, verse: Verse) -> List<Repeat> {
  Verse { surah, number } = verse
  (start, end) = (@start_of(surah, number), @start_of(surah, number + 1))
  (low, high) = (@start_of(surah, number - 1), @start_of(surah, number + 2))
  var found = List<Repeat>()
  for here in low..end {
    run = @run_at(here) else break
    starts = @runs.get(run) else continue
    for there in starts {
      if there == here or (here > low and @agrees(here, there, -1)) { continue }

      var word_count = 0
      while here + word_count < high and @agrees(here, there, word_count) { word_count += 1 }
      if word_count < shortest_run or here + word_count <= start { continue }
      found.push(Repeat {
        word_count,
        here: @span(here, word_count),
        there: @span(there, word_count),
      })
    }
  }

  found.sort_by_int(repeat => -repeat.word_count)
  found
}

// A text with its index. They're stored as one row, so that they can't disagree.
pub type IndexedText { pub readonly mushaf: Mushaf, pub readonly concordance: Concordance }

pub IndexedText is store.Row {
  version = 3
  fn upgrade(take old: IndexedTextV2) -> IndexedText {
    _ = old.concordance
    IndexedText(take old.mushaf)
  }
}

// Its concordance has no listed words.
data IndexedTextV2 { mushaf: Mushaf, concordance: Concordance }

pub IndexedTextV2 is store.Row {
  version = 2
  fn upgrade(take old: IndexedTextV1) -> IndexedTextV2 {
    IndexedTextV2 { mushaf: take old.mushaf, concordance: take old.concordance }
  }
}

// Its concordance has no small waws or yehs.
data IndexedTextV1 { mushaf: Mushaf, concordance: Concordance }
pub IndexedTextV1 is store.Row

pub fn IndexedText.new(mushaf: Mushaf) -> IndexedText {
  claim result.mushaf == mushaf
  claim never panics  // so that any saved text can be indexed again

  IndexedText { mushaf, concordance: Concordance(mushaf) }
}
