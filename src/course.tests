import ./plan
import ./samples { sample_text, strict, verses }

fn whole_course(take surahs: plan.Course, new_words: Int, known: [Passage]) -> List<Passage> {
  chosen = Plan { surahs, standard: strict, new_words }
  text = sample_text()
  var taken = copy known
  while next_passage(text, chosen, taken) is some(next) { taken.push(next) }
  taken[known.size..]
}

test "a portion has as many whole verses as fit, and stops at the end of its surah" {
  expect whole_course([114, 103], 8, []) == [
    verses(114, 1, 3),
    verses(114, 4, 4),
    verses(114, 5, 6),
    verses(103, 1, 2),
    verses(103, 3, 3),  // This has nine words, but a verse is never split.
  ]
}

test "a portion stops short of verses that the student already has" {
  expect whole_course([95], 99, [verses(95, 3, 4)]) == [verses(95, 1, 2), verses(95, 5, 8)]
}

test "a course gives each verse once and in order, whatever the size of its portions" {
  given = whole_course([109, 95], each(1..40), [])
  numbers = given.flat_map(part => List.filled_by(part.last - part.first + 1, i => part.first + i))
  expect numbers == [1, 2, 3, 4, 5, 6, 1, 2, 3, 4, 5, 6, 7, 8]
}
