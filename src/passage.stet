// Places in the text.
import json { Json }

pub const max_verses = 300  // The longest surah has 285 to 287, depending on who counts.

pub type SurahNumber = Int where 1 <= it <= 114
pub type VerseNumber = Int where 1 <= it <= max_verses

// Whole verses of one surah, from `first` through `last`. This is the only way to name something
// to recite, so nothing can be assigned that has a gap, or begins or ends inside a verse.
pub data Passage { surah: SurahNumber, first: VerseNumber, last: VerseNumber }
  where first <= last, "can't end before it begins"

pub Passage is Json

pub fn Passage.has(self, surah: Int, verse: Int) -> Bool {
  @surah == surah and @first <= verse <= @last
}

pub fn Passage.contains(self, other: Passage) -> Bool {
  claim result == (@has(other.surah, other.first) and @has(other.surah, other.last))

  @surah == other.surah and @first <= other.first and other.last <= @last
}

pub fn Passage.overlaps(self, other: Passage) -> Bool {
  claim result or every verse: Int { not (@has(@surah, verse) and other.has(@surah, verse)) }
  claim if result { @has(other.surah, other.first) or other.has(@surah, @first) }

  @surah == other.surah and @first <= other.last and other.first <= @last
}

pub fn any_has(passages: [Passage], surah: Int, verse: Int) -> Bool {
  passages.any(passage => passage.has(surah, verse))
}

// Whether each verse of `wanted` is in one of the passages.
pub fn cover(passages: [Passage], wanted: Passage) -> Bool {
  every verse in Int(wanted.first)..wanted.last + 1 { any_has(passages, wanted.surah, verse) }
}

// Joins each passage to the one before it, wherever it carries straight on from that.
pub fn run_together(passages: [Passage]) -> List<Passage> {
  // No verse is gained or lost.
  claim every surah: Int {
    every verse: Int {
      any_has(result, surah, verse) == any_has(passages, surah, verse)
    }
  }

  var joined = List<Passage>()
  for next in passages {
    if joined.last() is some(previous)
        and previous.surah == next.surah
        and previous.last + 1 == next.first {
      joined[joined.size - 1] = Passage { ..previous, last: next.last }
    } else {
      joined.push(next)
    }
  }

  joined
}

pub data Verse { surah: SurahNumber, number: VerseNumber }
pub Verse is Json { number as "verse" }
pub Verse is Ordered

pub fn Verse.alone(self) -> Passage { Passage { surah: @surah, first: @number, last: @number } }

// One word. The words of a verse are numbered from 1.
pub data Place { surah: SurahNumber, verse: VerseNumber, word: Int }
pub Place is Json

pub fn Place.whole_verse(self) -> Verse { Verse { surah: @surah, number: @verse } }
