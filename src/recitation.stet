// What a teacher heard.
import json { Json }
import ./concordance { Concordance }
import ./mushaf { Mushaf, Surah }
import ./passage { Passage, Place, Verse, VerseNumber }
import ./slips { Competitor }
import ./words

pub type Spoken = Text
  where it.size <= 1_000 and 1 <= words.split(it).size <= 30,
    "must have 1 to 30 words, in at most 1000 bytes"

// The student was slow to reach this word.
pub data Hesitation { verse: VerseNumber, word: Int }

// From this word on, the student said `spoken` instead. If they added words to the end of a verse,
// it's one more than the last.
pub data Slip { verse: VerseNumber, word: Int, spoken: Spoken }

// The place after a verse's last word is where the next verse's first word was due, so a slip there
// can be marked in either way.
pub fn Slip.is_at_start_of(self, verse: Int, surah: Surah) -> Bool {
  if @verse == verse { return @word == 1 }
  @verse + 1 == verse and @word == surah.word_count(@verse) + 1
}

pub type Hesitations = List<Hesitation> where it.size <= 300
pub type Slips = List<Slip> where it.size <= 100

pub data Recitation { passage: Passage, hesitations: Hesitations = [], slips: Slips = [] }
pub Recitation is Json

// Rule 6's stumble, in its own words: a mark where this verse should have begun.
pub spec fn Recitation.stumbles_into(self, verse: Int, surah: Surah) -> Bool {
  @hesitations.any(mark => mark.verse == verse and mark.word == 1)
    or @slips.any(mark => mark.verse == verse and mark.word == 1)
    or @slips.any(mark => mark.verse == verse - 1 and mark.word == surah.word_count(mark.verse) + 1)
}

// Whether this verse was reached and recited with no mark. `surah` is the text that was recited.
pub fn Recitation.is_clean_at(self, verse: Verse, surah: Surah) -> Bool {
  @passage.has(verse.surah, verse.number)
    and @hesitations.all(mark => mark.verse != verse.number)
    and @slips.all(
      mark => mark.verse != verse.number and not mark.is_at_start_of(verse.number, surah)
    )
}

// Whether the text has the passage, and each mark is in it.
pub fn Recitation.fits(self, mushaf: Mushaf) -> Bool {
  surah = mushaf.surah(@passage.surah) else return false
  if not mushaf.has(@passage) { return false }

  hesitations_fit = @hesitations.all(mark => {
    @passage.has(surah.number, mark.verse) and 1 <= mark.word <= surah.word_count(mark.verse)
  })

  hesitations_fit and @slips.all(mark => {
    @passage.has(surah.number, mark.verse) and 1 <= mark.word <= surah.word_count(mark.verse) + 1
  })
}

// A slip, with the passages that it may have come from, likeliest first.
pub data TracedSlip { place: Place, spoken: Text, competitors: List<Competitor> }

// The recitation has to fit the text.
pub fn Recitation.trace_slips(self, index: Concordance, learned: [Passage]) -> List<TracedSlip> {
  claim result.size == @slips.size
  claim every i, traced in result {
    traced.place == Place { surah: @passage.surah, verse: @slips[i].verse, word: @slips[i].word }
      and traced.spoken == @slips[i].spoken
      and traced.competitors == slips.competitors(index, traced.place, traced.spoken, learned)
  }

  @slips.map(slip => {
    place = Place { surah: @passage.surah, verse: slip.verse, word: slip.word }
    competitors = slips.competitors(index, place, slip.spoken, learned)
    TracedSlip { place, spoken: slip.spoken, competitors }
  })
}

// An entry in a student's history.
pub data Record {
  teacher: Text,
  at: Moment,
  passage: Passage,
  hesitations: List<Hesitation>,
  slips: List<TracedSlip>,
}
