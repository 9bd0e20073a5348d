// What a teacher sets for one student.
import json { Json }
import ./passage { SurahNumber }

// The most that may go wrong in one portion, in one recitation.
pub data Standard { max_slips: Size, max_hesitations: Size }

// The surahs to learn, in order.
pub type Course = List<SurahNumber> where Set.of(it).size == it.size, "can't repeat a surah"

pub type WordCount = Int where 1 <= it
pub type DrillCount = Int where 1 <= it <= 100

pub data Plan {
  surahs: Course,
  standard: Standard,
  new_words: WordCount = 60,     // in a portion, which makes it about half a page
  older_words: WordCount = 650,  // to review each day, which is about five pages
  max_pairs: DrillCount = 5,     // to practice each day
  max_joins: DrillCount = 10,    // to practice each day
}

pub Plan is Json

// Whether two plans would give the same new portions.
pub fn Plan.cuts_like(self, other: Plan) -> Bool {
  @surahs == other.surahs and @new_words == other.new_words
}
