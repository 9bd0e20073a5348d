// The index of a text's words, and of the runs of words that it repeats.
//
// A position counts words from the start of the text. A run may cross from one verse to the next,
// as a reciter does, but not from one surah to the next.
import server/store
import ./mushaf { Mushaf }
import ./passage { Place, Verse }
import ./words

pub const shortest_run = 3

// Equal spellings have equal numbers, and so do equal skeletons. `modern` is `spelling`, unless
// it's a listed word that's written the old way. Its default only lets an old concordance be read.
pub data Word { spelling: Size, modern: Size = 0, skeleton: Size, place: Place }

// A word that a teacher typed. It has no number for a form that the text doesn't have, and only a
// listed word has a modern one.
pub data HeardWord { spelling: Size?, modern: Size?, skeleton: Size? }

pub fn HeardWord.matches(self, word: Word) -> Bool {
  // Few words are listed, so this spares the search a branch that's hard to predict.
  if @modern is none { return @skeleton == word.skeleton }
  @modern == word.modern or @skeleton == word.skeleton
}

fn HeardWord.is_in_text(self) -> Bool { @skeleton is not none or @modern is not none }

pub type Concordance {
  words: List<Word> = [],
  spellings: Map<Text, Size> = Map(),
  skeletons: Map<Text, Size> = Map(),

  // The positions of each skeleton.
  occurrences: Map<Size, List<Int>> = Map(),

  // The positions of each listed word, by its modern spelling.
  listed: Map<Size, List<Int>> = Map(),

  // Where each run of three modern spellings begins, if the text has it more than once.
  runs: Map<(Size, Size, Size), List<Int>> = Map(),
}

pub Concordance is store.Row

pub fn Concordance.new(mushaf: Mushaf) -> Concordance {
  var index = Concordance {}
  for surah in mushaf.surahs {
    for v, verse in surah.verses {
      for w, word in words.split(verse) {
        index.add_word(words.spelling(word), Place {
          surah: surah.number,
          verse: v + 1,
          word: w + 1,
        })
      }
    }

    // A student may carry on after a surah's last word, so that place needs a position too. It gets
    // a spelling that nothing else has.
    last = surah.verses.size
    after_last = Place { surah: surah.number, verse: last, word: surah.word_count(last) + 1 }
    index.add_word("end of {surah.number}", after_last)
  }

  for at in 0..index.words.size {
    if index.run_at(at) is some(run) { index.runs.get_or_insert(run, []).push(at) }
  }

  index.runs.retain((_, starts) => starts.size > 1)
  index
}

fn Concordance.add_word(edit self, spelled: Str, place: Place) {
  spelling = number_for(edit @spellings, spelled)
  var modern = spelling
  if words.modern(spelled) is some(form) {
    modern = number_for(edit @spellings, form)
    @listed.get_or_insert(modern, []).push(@words.size)
  }

  skeleton = number_for(edit @skeletons, words.skeleton(spelled))
  @occurrences.get_or_insert(skeleton, []).push(@words.size)
  @words.push(Word { spelling, modern, skeleton, place })
}

fn number_for(edit numbers: Map<Text, Size>, form: Str) -> Size {
  next = numbers.size
  numbers.get_or_insert(form, next)
}

// The word at one position, if it's in the same surah as another.
pub spec fn Concordance.word_in_surah(self, at: Int, other: Int) -> Word? {
  if not (0 <= at < @words.size and 0 <= other < @words.size) { return none }
  if @words[at].place.surah == @words[other].place.surah { @words[at] } else { none }
}

// The word that's `offset` words on from a position, unless that's outside its surah.
pub fn Concordance.word_near(self, at: Int, offset: Int) -> Word? {
  claim result == @word_in_surah(at + offset, at)

  word = try @words.get(at + offset)
  if word.place.surah == @words[at].place.surah { word } else { none }
}

fn Concordance.run_at(self, at: Int) -> (Size, Size, Size)? {
  third = try @word_near(at, 2)
  (@words[at].modern, @words[at + 1].modern, third.modern)
}

// Whether the same word is `offset` words on from each of two positions.
pub fn Concordance.agrees(self, here: Int, there: Int, offset: Int) -> Bool {
  @word_near(here, offset) is some(word) and @word_near(there, offset)?.modern == word.modern
}

// Where this verse begins. If the surah has no such verse, it's where the next one in the text
// does.
fn Concordance.start_of(self, surah: Int, verse: Int) -> Int {
  @words.partition_point(word => (Int(word.place.surah), Int(word.place.verse)) < (surah, verse))
}

pub fn Concordance.position_of(self, place: Place) -> Int {
  @start_of(place.surah, place.verse) + place.word - 1
}

pub fn Concordance.words_in(self, verse: Verse) -> List<Word> {
  Verse { surah, number } = verse
  copy @words[@start_of(surah, number)..@start_of(surah, number + 1)]
}

pub fn Concordance.recognize(self, spoken: Str) -> List<HeardWord> {
  typed = words.split(spoken).map(word => words.spelling(word))
  var heard = List<HeardWord>(), at = 0
  while at < typed.size {
    alone = @look_up(typed[at])

    // Uthmani spelling joins some particles, such as the vocative "ya", to the next word.
    joined = typed.get(at + 1).map(next => @look_up(typed[at] + next))
    if not alone.is_in_text() and joined is some(both) and both.is_in_text() {
      heard.push(both)
      at += 2
    } else {
      heard.push(alone)
      at += 1
    }
  }

  heard
}

fn Concordance.look_up(self, spelled: Str) -> HeardWord {
  HeardWord {
    spelling: @spellings.get(spelled),
    modern: if words.modern(spelled) is some(form) { @spellings.get(form) } else { none },
    skeleton: @skeletons.get(words.skeleton(spelled)),
  }
}

// Each position from which at least one of the words would fall on the same word of the text.
pub fn Concordance.alignments(self, heard: [HeardWord]) -> List<Int> {
  var starts = Set<Int>()
  for offset, word in heard {
    if word.skeleton is some(skeleton) {
      positions = @occurrences.get(skeleton) else panic("each skeleton occurs")
      @add_starts(edit starts, positions, offset)
    }

    if word.modern is some(modern) {
      positions = @listed.get(modern) else panic("each listed word occurs")
      @add_starts(edit starts, positions, offset)
    }
  }

  starts.keys()
}

fn Concordance.add_starts(self, edit starts: Set<Int>, positions: [Int], offset: Int) {
  for at in positions {
    if @word_near(at, -offset) is not none { starts.add(at - offset) }
  }
}

pub data Span { first: Place, last: Place }
pub data Repeat { word_count: Int, here: Span, there: Span }

fn Concordance.span(self, at: Int, word_count: Int) -> Span {
  Span { first: @words[at].place, last: @words[at + word_count - 1].place }
}

// The runs that include some of this verse and are found elsewhere too, longest first. Each is
// followed as far as the verses on either side.
pub fn Concordance.repeats(self, verse: Verse) -> List<Repeat> {
  Verse { surah, number } = verse
  (start, end) = (@start_of(surah, number), @start_of(surah, number + 1))
  (low, high) = (@start_of(surah, number - 1), @start_of(surah, number + 2))
  var found = List<Repeat>()
  for here in low..end {
    run = @run_at(here) else break
    starts = @runs.get(run) else continue
    for there in starts {
      if there == here or (here > low and @agrees(here, there, -1)) { continue }

      var word_count = 0
      while here + word_count < high and @agrees(here, there, word_count) { word_count += 1 }
      if word_count < shortest_run or here + word_count <= start { continue }
      found.push(Repeat {
        word_count,
        here: @span(here, word_count),
        there: @span(there, word_count),
      })
    }
  }

  found.sort_by_int(repeat => -repeat.word_count)
  found
}

// A text with its index. They're stored as one row, so that they can't disagree.
pub type IndexedText { pub readonly mushaf: Mushaf, pub readonly concordance: Concordance }

pub IndexedText is store.Row {
  version = 3
  fn upgrade(take old: IndexedTextV2) -> IndexedText {
    _ = old.concordance
    IndexedText(take old.mushaf)
  }
}

// Its concordance has no listed words.
data IndexedTextV2 { mushaf: Mushaf, concordance: Concordance }

pub IndexedTextV2 is store.Row {
  version = 2
  fn upgrade(take old: IndexedTextV1) -> IndexedTextV2 {
    IndexedTextV2 { mushaf: take old.mushaf, concordance: take old.concordance }
  }
}

// Its concordance has no small waws or yehs.
data IndexedTextV1 { mushaf: Mushaf, concordance: Concordance }
pub IndexedTextV1 is store.Row

pub fn IndexedText.new(mushaf: Mushaf) -> IndexedText {
  claim result.mushaf == mushaf
  claim never panics  // so that any saved text can be indexed again

  IndexedText { mushaf, concordance: Concordance(mushaf) }
}
