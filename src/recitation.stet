// What a teacher heard.
import json { Json }
import ./mushaf { Mushaf }
import ./passage { Passage, VerseNumber }
import ./words

pub type Spoken = Text
  where it.size <= 1_000 and 1 <= words.split(it).size <= 30,
    "must have 1 to 30 words, in at most 1000 bytes"

// The student was slow to reach this word.
pub data Hesitation { verse: VerseNumber, word: Int }

// From this word on, the student said `spoken` instead.
pub data Slip { verse: VerseNumber, word: Int, spoken: Spoken }

pub type Hesitations = List<Hesitation> where it.size <= 300
pub type Slips = List<Slip> where it.size <= 100

pub data Recitation { passage: Passage, hesitations: Hesitations = [], slips: Slips = [] }
pub Recitation is Json

// The verse and word of each hesitation and slip.
fn Recitation.marks(self) -> List<(VerseNumber, Int)> {
  @hesitations.map(mark => (mark.verse, mark.word)) + @slips.map(mark => (mark.verse, mark.word))
}

// Whether the text has the passage, and each mark is on one of its words.
pub fn Recitation.fits(self, mushaf: Mushaf) -> Bool {
  surah = mushaf.surah(@passage.surah) else return false
  mushaf.has(@passage) and @marks().all(((verse, word)) => {
    @passage.has(surah.number, verse) and 1 <= word <= surah.word_count(verse)
  })
}

// An entry in a student's history.
pub data Record { teacher: Text, at: Moment, recitation: Recitation }
