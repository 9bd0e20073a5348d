// What a teacher heard.
import json { Json }
import server/store
import ./mushaf { Mushaf, Surah }
import ./passage { Passage, Place, SurahNumber, Verse, VerseNumber }
import ./slips { Competitor }
import ./words

pub type Spoken = Text
  where it.size <= 1_000 and 1 <= words.split(it).size <= 30,
    "must have 1 to 30 words, in at most 1000 bytes"

// The student was slow to reach this word.
pub data Hesitation { verse: VerseNumber, word: Int }

// A verse as a teacher sends it. Numbers that no text has are refused like any that this one lacks.
pub data NamedVerse { surah: Int, verse: Int }

pub fn NamedVerse.as_verse(self) -> Verse? {
  Verse { surah: try SurahNumber.of(@surah), number: try VerseNumber.of(@verse) }
}

// From this word on, the student said `spoken` instead. If they added words to the end of a verse,
// it's one more than the last. `into` is the verse that they slipped into, if the teacher knows.
pub data Slip { verse: VerseNumber, word: Int, spoken: Spoken, into: NamedVerse? = none }

pub type Hesitations = List<Hesitation> where it.size <= 300
pub type Slips = List<Slip> where it.size <= 100

pub data Recitation { passage: Passage, hesitations: Hesitations = [], slips: Slips = [] }
pub Recitation is Json

// `runs_on` is whether it's past the verse's last word.
pub data MarkedSlip { verse: VerseNumber, word: Int, runs_on: Bool }

// Where a recitation's marks fell in the text. It counts the same however that's corrected later.
pub data Marked { passage: Passage, hesitations: List<Hesitation>, slips: List<MarkedSlip> }

// `surah` is the text that was recited.
pub fn Recitation.marked(self, surah: Surah) -> Marked {
  claim result.passage == @passage and result.hesitations == @hesitations
  claim result.slips.size == @slips.size and every i, slip in result.slips {
    slip.verse == @slips[i].verse and slip.word == @slips[i].word
  }

  claim every i, slip in result.slips {
    slip.runs_on == (@slips[i].word == surah.word_count(@slips[i].verse) + 1)
  }

  Marked {
    passage: @passage,
    hesitations: @hesitations,
    slips: @slips.map(slip => MarkedSlip {
      verse: slip.verse,
      word: slip.word,
      runs_on: slip.word == surah.word_count(slip.verse) + 1,
    }),
  }
}

// The place after a verse's last word is where the next verse's first word was due, so a slip there
// can be marked in either way.
pub fn MarkedSlip.is_at_start_of(self, verse: Int) -> Bool {
  (@verse == verse and @word == 1) or (@verse + 1 == verse and @runs_on)
}

// The word that was due at a slip. Past a verse's end it's the next one's first, if that was
// recited.
pub fn Marked.due_at(self, slip: MarkedSlip) -> Place {
  proved require not (slip.runs_on and slip.word == 1)  // Every verse has a word.

  claim result.surah == @passage.surah
  claim if @passage.has(result.surah, slip.verse) { @passage.has(result.surah, result.verse) }

  // Rule 9: both ways of marking a slip between two recited verses lead to the later one.
  claim every verse in Int(@passage.first) + 1..@passage.last + 1 {
    if slip.is_at_start_of(verse) { result.verse == verse and result.word == 1 }
  }

  claim if slip.verse >= @passage.last or not slip.runs_on {
    result.verse == slip.verse and result.word == slip.word
  }

  if slip.runs_on and slip.verse < @passage.last {
    return Place { surah: @passage.surah, verse: slip.verse + 1, word: 1 }
  }

  Place { surah: @passage.surah, verse: slip.verse, word: slip.word }
}

// Rule 6's stumble, in its own words: a mark where this verse should have begun.
pub spec fn Marked.stumbles_into(self, verse: Int) -> Bool {
  @hesitations.any(mark => mark.verse == verse and mark.word == 1)
    or @slips.any(mark => mark.verse == verse and mark.word == 1)
    or @slips.any(mark => mark.verse == verse - 1 and mark.runs_on)
}

// Whether this verse was reached and recited with no mark.
pub fn Marked.is_clean_at(self, verse: Verse) -> Bool {
  @passage.has(verse.surah, verse.number)
    and @hesitations.all(mark => mark.verse != verse.number)
    and @slips.all(mark => mark.verse != verse.number and not mark.is_at_start_of(verse.number))
}

// Whether the text has the passage and each named verse, and each mark is in the passage.
pub fn Recitation.fits(self, mushaf: Mushaf) -> Bool {
  surah = mushaf.surah(@passage.surah) else return false
  if not mushaf.has(@passage) { return false }

  hesitations_fit = @hesitations.all(mark => {
    @passage.has(surah.number, mark.verse) and 1 <= mark.word <= surah.word_count(mark.verse)
  })

  named_verses_fit = @slips.all(mark => {
    named = mark.into else return true
    named.as_verse() is some(verse) and mushaf.has(verse.alone())
  })

  hesitations_fit and named_verses_fit and @slips.all(mark => {
    @passage.has(surah.number, mark.verse) and 1 <= mark.word <= surah.word_count(mark.verse) + 1
  })
}

// A slip, with the service's guesses at where it came from, likeliest first.
pub data TracedSlip {
  place: Place,
  spoken: Text,
  competitors: List<Competitor>,
  into: Verse? = none,  // the verse that the teacher named
}

pub TracedSlip is Json { writes_null = true }

// The verse to pair with the one that was meant. A teacher's word comes before any guess.
pub fn TracedSlip.source(self) -> Verse? {
  claim if @into is some(named) { result == named }
  claim if @into is none {
    result == @competitors.first().map(it => it.place.whole_verse())
  }

  if @into is not none { return @into }
  (try @competitors.first()).place.whole_verse()
}

// An entry in a student's history.
pub data Record {
  teacher: Text,
  at: Moment,
  passage: Passage,
  hesitations: List<Hesitation>,
  slips: List<TracedSlip>,
  corrects: Text? = none,  // the id of the entry that it was entered instead of
}

pub type Reason = Text where 1 <= it.char_count() <= 500, "must have 1 to 500 characters"

// A teacher's word that a Record was entered wrongly. main.stet limits who can make one.
pub type Withdrawal {
  pub readonly teacher: Text,
  pub readonly at: Moment,
  pub readonly reason: Reason,
}

pub Withdrawal is store.Row
pub Withdrawal is Equal

pub fn Withdrawal.new(teacher: Str, at: Moment, take reason: Reason) -> Withdrawal {
  Withdrawal { teacher, at, reason }
}
