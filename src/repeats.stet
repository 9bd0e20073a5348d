// Finds the runs of words that a verse shares with other places in the text.
import ./concordance { Concordance, shortest_run }
import ./passage { Place, Verse }

pub data Span { first: Place, last: Place }
pub data Repeat { word_count: Int, here: Span, there: Span }

fn span(index: Concordance, at: Int, word_count: Int) -> Span {
  Span { first: index.words[at].place, last: index.words[at + word_count - 1].place }
}

// The runs that include some of this verse and are found elsewhere too, longest first. Each is
// followed as far as the verses on either side.
pub fn of_verse(index: Concordance, verse: Verse) -> List<Repeat> {
  Verse { surah, number } = verse
  (start, end) = (index.start_of(surah, number), index.start_of(surah, number + 1))
  (low, high) = (index.start_of(surah, number - 1), index.start_of(surah, number + 2))
  var found = List<Repeat>()
  for here in low..end {
    starts = index.starts_of_run(here) else continue
    for there in starts {
      if there == here or (here > low and index.agrees(here, there, -1)) { continue }

      var word_count = 0
      while here + word_count < high and index.agrees(here, there, word_count) { word_count += 1 }
      if word_count < shortest_run or here + word_count <= start { continue }
      found.push(Repeat {
        word_count,
        here: span(index, here, word_count),
        there: span(index, there, word_count),
      })
    }
  }

  found.sort_by_int(repeat => -repeat.word_count)
  found
}
