// Cuts the text into the passages that a student learns, one after another.
import ./mushaf { Mushaf, Surah }
import ./passage { Passage }
import ./plan { Plan }

spec fn is_all_taken(mushaf: Mushaf, number: Int, taken: [Passage]) -> Bool {
  mushaf.surah(number) is some(surah) and every verse in 1..surah.verses.size + 1 {
    any known in taken { known.has(number, verse) }
  }
}

pub spec fn is_finished(mushaf: Mushaf, plan: Plan, taken: [Passage]) -> Bool {
  every number in plan.surahs { is_all_taken(mushaf, number, taken) }
}

// Whether a passage is in the course, and every verse that comes before it there is taken.
pub spec fn comes_next(next: Passage, mushaf: Mushaf, plan: Plan, taken: [Passage]) -> Bool {
  any at, number in plan.surahs {
    number == next.surah
      and (every earlier in plan.surahs[..at] { is_all_taken(mushaf, earlier, taken) })
      and every verse in 1..next.first {
        any known in taken { known.has(number, verse) }
      }
  }
}

// The next passage of the course that isn't in any of `taken`, or none if the course is finished.
pub fn next_passage(mushaf: Mushaf, plan: Plan, taken: [Passage]) -> Passage? {
  claim if result is some(next) { mushaf.has(next) and plan.surahs.has(next.surah) }
  claim if result is some(next) {
    every other in taken { not next.overlaps(other) }
  }

  claim if result is some(next) { comes_next(next, mushaf, plan, taken) }
  claim if result is none { is_finished(mushaf, plan, taken) }

  for number in plan.surahs {
    surah = mushaf.surah(number) else panic("a plan's surahs stay in the text")
    nearby = taken.filter(other => other.surah == number)
    if first_free(surah, surah.whole(), nearby, plan.new_words) is some(next) { return next }
  }

  none
}

// Cuts all the verses of `within` that aren't taken.
pub fn divide(mushaf: Mushaf, within: Passage, taken: [Passage], max_words: Int) -> List<Passage> {
  require mushaf.has(within)

  claim every part in result { within.contains(part) }
  claim every i, part in result {
    every other in taken + result[..i] { not part.overlaps(other) }
  }

  surah = mushaf.surah(within.surah) else panic("the text has this passage")
  nearby = taken.filter(other => other.surah == within.surah)
  var all = copy nearby
  while first_free(surah, within, all, max_words) is some(part) { all.push(part) }
  all[nearby.size..]
}

// The first verses of `within` that aren't taken: as many as fit in `max_words`, and at least one.
pub fn first_free(surah: Surah, within: Passage, taken: [Passage], max_words: Int) -> Passage? {
  require within.surah == surah.number and within.last <= surah.verses.size

  claim if result is some(free) { within.contains(free) }
  claim if result is some(free) {
    every other in taken { not free.overlaps(other) }
  }

  // No verse is skipped.
  claim every verse in Int(within.first)..(if result is some(free) {
    Int(free.first)
  } else {
    within.last + 1
  }) {
    passage.any_has(taken, surah.number, verse)
  }

  var first = within.first
  while passage.any_has(taken, surah.number, first) {
    if first == within.last { return none }
    first += 1
  }

  var last = first, word_count = surah.word_count(first)
  while last < within.last and not passage.any_has(taken, surah.number, last + 1) {
    word_count += surah.word_count(last + 1)
    if word_count > max_words { break }
    last += 1
  }

  Passage { surah: surah.number, first, last }
}
