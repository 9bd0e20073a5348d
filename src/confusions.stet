// Two verses that a student has confused, and practices side by side.
import time { Date }
import ./drill { Drill }
import ./passage { Passage, Verse }
import ./recitation { Recitation }

pub data Side { verse: Verse, drill: Drill }

// The sides are in the order of the text, so slips in either direction add to the same record.
pub data Confusion { sides: [Side; 2], slips: Size }

// Each slip starts the practice of both verses over.
pub fn after_slip(meant: Verse, spoken: Verse, earlier_slips: Size, today: Date) -> Confusion {
  (first, second) = in_order(meant, spoken)
  practice = drill.after_stumble(today)
  Confusion {
    sides: [Side { verse: first, drill: practice }, Side { verse: second, drill: practice }],
    slips: earlier_slips + 1,
  }
}

fn in_order(one: Verse, other: Verse) -> (Verse, Verse) {
  if one < other { (one, other) } else { (other, one) }
}

// The id of the confusion between two verses, such as 95.6-103.3.
pub fn id_of(one: Verse, other: Verse) -> Text {
  (first, second) = in_order(one, other)
  "{first.surah}.{first.number}-{second.surah}.{second.number}"
}

// What to recite for this side, or none if the student hasn't learned its verse. It starts a verse
// early if it can, because what comes before is how a reciter tells two similar verses apart.
pub fn Side.to_recite(self, learned: [Passage]) -> Passage? {
  claim (result is not none) == passage.any_has(learned, @verse.surah, @verse.number)
  claim if result is some(asked) {
    asked.has(@verse.surah, @verse.number) and passage.cover(learned, asked)
  }

  Verse { surah, number } = @verse
  if not passage.any_has(learned, surah, number) { return none }
  first = if passage.any_has(learned, surah, number - 1) { number - 1 } else { number }
  Passage { surah, first, last: number }
}

// A side gains a day when it's recited as it was set, with no mark on its verse.
pub fn Confusion.hear(edit self, recitation: Recitation, learned: [Passage], today: Date) {
  for edit side in @sides {
    if recitation.is_clean_at(side.verse)
        and side.to_recite(learned) is some(asked)
        and recitation.passage.contains(asked) {
      side.drill.hear_clean(today)
    }
  }
}

// A side that isn't learned yet keeps its drill, so the pair comes back once it is.
pub fn Confusion.is_due(self, learned: [Passage]) -> Bool {
  @sides.any(side => side.drill.is_due() and side.to_recite(learned) is not none)
}

// The pairs to practice, starting with those that have been confused most often.
pub fn due(all: [Confusion], learned: [Passage], at_most: Size) -> List<Confusion> {
  all.filter(pair => pair.is_due(learned)).sorted_by(pair => -pair.slips).first_items(at_most)
}
