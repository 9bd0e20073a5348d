// The index of a text's words, and of the runs of words that it repeats.
//
// A position counts words from the start of the text. A run may cross from one verse to the next,
// as a reciter does, but not from one surah to the next.
import server/store
import ./mushaf { Mushaf }
import ./passage { Place, Verse }
import ./words { Forms }

pub const shortest_run = 3

// A word of the text, with a number for each of its Forms. Equal spellings have equal numbers,
// whether they're modern or not, and so do equal skeletons. The defaults only let an old
// concordance be read.
pub data Word {
  spelling: Size,
  modern: Size = 0,
  skeleton: Size,
  bare_modern: Size? = none,  // only for a listed word
  bare_skeleton: Size = 0,
  place: Place,
}

// A word that's looked for in the text. Its fields mean what a Word's do, but it has no number for
// a form that the text doesn't have.
pub data Sought {
  spelling: Size?,
  modern: Size?,
  skeleton: Size?,
  bare_modern: Size?,
  bare_skeleton: Size?,
}

// Whether a typed word is the same as one of the text's.
pub fn Sought.matches(self, word: Word) -> Bool {
  @skeleton == word.skeleton
    or @bare_skeleton == word.bare_skeleton
    or @modern == word.modern
    or (@bare_modern is not none and @bare_modern == word.bare_modern)
}

pub type Concordance {
  pub readonly words: List<Word> = [],
  spellings: Map<Text, Size> = Map(),
  skeletons: Map<Text, Size> = Map(),

  // The positions of each skeleton, bare or not.
  occurrences: Map<Size, List<Int>> = Map(),

  // The positions of each listed word, by its modern spelling, bare or not.
  listed: Map<Size, List<Int>> = Map(),

  // Where each run of three modern spellings begins, if the text has it more than once.
  runs: Map<(Size, Size, Size), List<Int>> = Map(),
}

pub Concordance is store.Row

pub fn Concordance.new(mushaf: Mushaf) -> Concordance {
  var index = Concordance {}
  for surah in mushaf.surahs {
    for v, verse in surah.verses {
      for w, word in words.split(verse) {
        index.add_word(Forms([word]), Place { surah: surah.number, verse: v + 1, word: w + 1 })
      }
    }

    // A student may carry on after a surah's last word, so that place needs a position too. It gets
    // a spelling that nothing else has.
    last = surah.verses.size
    after_last = Place { surah: surah.number, verse: last, word: surah.word_count(last) + 1 }
    ending = "end of {surah.number}"
    index.add_word(Forms.of_spellings(ending, ending), after_last)
  }

  for at in 0..index.words.size {
    if index.run_at(at) is some(run) { index.runs.get_or_insert(run, []).push(at) }
  }

  index.runs.retain((_, starts) => starts.size > 1)
  index
}

fn Concordance.add_word(edit self, forms: Forms, place: Place) {
  word = Word {
    spelling: number_for(edit @spellings, forms.spelling),
    modern: number_for(edit @spellings, forms.modern()),
    skeleton: number_for(edit @skeletons, forms.skeleton),
    bare_modern: forms.bare_modern.map(form => number_for(edit @spellings, form)),
    bare_skeleton: number_for(edit @skeletons, forms.bare_skeleton),
    place,
  }

  for form in distinct(word.skeleton, word.bare_skeleton) {
    @occurrences.get_or_insert(form, []).push(@words.size)
  }

  for form in distinct(forms.as_listed.map(_ => word.modern), word.bare_modern) {
    @listed.get_or_insert(form, []).push(@words.size)
  }

  @words.push(word)
}

// A word's bare form is usually the same as its other one.
fn distinct(form: Size?, bare_form: Size?) -> List<Size> {
  [form, if bare_form == form { none } else { bare_form }].filter_map(each => each)
}

fn number_for(edit numbers: Map<Text, Size>, form: Str) -> Size {
  next = numbers.size
  numbers.get_or_insert(form, next)
}

// The word at one position, if it's in the same surah as another.
pub spec fn Concordance.word_in_surah(self, at: Int, other: Int) -> Word? {
  if not (0 <= at < @words.size and 0 <= other < @words.size) { return none }
  if @words[at].place.surah == @words[other].place.surah { @words[at] } else { none }
}

// The word that's `offset` words on from a position, unless that's outside its surah.
pub fn Concordance.word_near(self, at: Int, offset: Int) -> Word? {
  claim result == @word_in_surah(at + offset, at)

  word = try @words.get(at + offset)
  if word.place.surah == @words[at].place.surah { word } else { none }
}

fn Concordance.run_at(self, at: Int) -> (Size, Size, Size)? {
  third = try @word_near(at, 2)
  (@words[at].modern, @words[at + 1].modern, third.modern)
}

// Each position at which the run that begins at this one does, or none if it's nowhere else.
pub fn Concordance.starts_of_run(self, at: Int) -> read List<Int>? { @runs.get(try @run_at(at)) }

// Whether the same word is `offset` words on from each of two positions.
pub fn Concordance.agrees(self, here: Int, there: Int, offset: Int) -> Bool {
  @word_near(here, offset) is some(word) and @word_near(there, offset)?.modern == word.modern
}

// Where this verse begins. If the surah has no such verse, it's where the next one in the text
// does.
pub fn Concordance.start_of(self, surah: Int, verse: Int) -> Int {
  @words.partition_point(word => (Int(word.place.surah), Int(word.place.verse)) < (surah, verse))
}

pub fn Concordance.position_of(self, place: Place) -> Int {
  @start_of(place.surah, place.verse) + place.word - 1
}

pub fn Concordance.words_in(self, verse: Verse) -> List<Word> {
  Verse { surah, number } = verse
  copy @words[@start_of(surah, number)..@start_of(surah, number + 1)]
}

pub fn Concordance.look_up(self, forms: Forms) -> Sought {
  Sought {
    spelling: @spellings.get(forms.spelling),
    modern: @spellings.get(forms.modern()),
    skeleton: @skeletons.get(forms.skeleton),
    bare_modern: if forms.bare_modern is some(form) { @spellings.get(form) } else { none },
    bare_skeleton: @skeletons.get(forms.bare_skeleton),
  }
}

// Lists that have every position at which this word matches, and perhaps others. Two words with the
// same modern spelling have the same skeleton too, unless they're listed.
pub fn Concordance.positions(self, word: Sought) -> List<[Int]> {
  by_skeleton = distinct(word.skeleton, word.bare_skeleton)
    .map(form => (@occurrences.get(form) else panic("each skeleton occurs"))[..])
  as_listed =
    distinct(word.modern, word.bare_modern).filter_map(form => (try @listed.get(form))[..])
  by_skeleton + as_listed
}

pub fn Concordance.has(self, word: Sought) -> Bool {
  @positions(word).any(all => all.any(at => word.matches(@words[at])))
}
