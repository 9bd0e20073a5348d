// A school's approved text, exactly as it was entered.
import json { Json }
import ./passage { Passage, SurahNumber, max_verses }
import ./school { Name }
import ./words

const max_words = 120_000  // The Quran has about 78,000.

pub type VerseText = Text
  where it.size <= 8_000 and 1 <= words.split(it).size <= 300,
    "must have 1 to 300 words, in at most 8000 bytes"

pub type Verses = List<VerseText> where 1 <= it.size <= max_verses
pub data Surah { number: SurahNumber, name: Name, verses: Verses }

pub fn Surah.whole(self) -> Passage { Passage { surah: @number, first: 1, last: @verses.size } }

pub fn Surah.word_count(self, verse: Int) -> Int { words.split(@verses[verse - 1]).size }

pub type Surahs = List<Surah>
  where is_one_text(it), "must be in ascending order, each once, with 1 to 120000 words in all"

pub data Mushaf { edition: Name, surahs: Surahs }
pub Mushaf is Json

fn is_one_text(surahs: [Surah]) -> Bool {
  is_ascending = every i in 1..surahs.size { surahs[i - 1].number < surahs[i].number }
  word_count = surahs.sum(surah => surah.verses.sum(verse => words.split(verse).size))
  is_ascending and 1 <= word_count <= max_words
}

pub fn Mushaf.surah(self, number: Int) -> read Surah? {
  claim (result is none) == @surahs.all(surah => surah.number != number)
  claim if result is some(surah) { surah.number == number and @surahs.has(surah) }

  @surahs.first_where(surah => surah.number == number)
}

pub fn Mushaf.has(self, passage: Passage) -> Bool {
  @surah(passage.surah) is some(surah) and passage.last <= surah.verses.size
}

pub fn Mushaf.word_count(self, passage: Passage) -> Int {
  @quote(passage).verses.sum(verse => words.split(verse.text).size)
}

// Whether each verse of an earlier text still has its number, so that records of it stay true.
pub fn Mushaf.keeps_numbering_of(self, earlier: Mushaf) -> Bool {
  claim if result {
    every passage: Passage {
      if earlier.has(passage) { @has(passage) }
    }
  }

  // A verse that's split in two would renumber those after it, so a surah can't gain one either.
  claim if result {
    every passage: Passage {
      if earlier.surah(passage.surah) is not none and @has(passage) { earlier.has(passage) }
    }
  }

  earlier.surahs.all(
    surah => @surah(surah.number) is some(now) and now.verses.size == surah.verses.size
  )
}

pub data QuotedVerse { number: Int, text: Text }

// A passage with its text. Only `quote` makes one, so no reply can alter a verse that it shows.
pub type Quote {
  pub readonly passage: Passage,
  pub readonly surah_name: Text,
  pub readonly verses: List<QuotedVerse>,
}

pub Quote is Json

pub fn Mushaf.quote(self, passage: Passage) -> Quote {
  require @has(passage)

  // It has every verse of the passage, in order, byte for byte.
  claim result.passage == passage and result.verses.size == passage.last - passage.first + 1
  claim @surah(passage.surah) is some(source) and every i, verse in result.verses {
    verse.number == passage.first + i and verse.text == source.verses[verse.number - 1]
  }

  surah = @surah(passage.surah) else panic("the text has this passage")
  var verses = List<QuotedVerse>()
  for number in Int(passage.first)..passage.last + 1 {
    verses.push(QuotedVerse { number, text: surah.verses[number - 1] })
  }

  Quote { passage, surah_name: surah.name, verses }
}
