// Two verses that a student has confused, and practices side by side.
import time { Date }
import ./drill { Drill }
import ./passage { Passage, Verse }
import ./recitation { Marked }

pub data Side { verse: Verse, drill: Drill }

// The sides are in the order of the text, so slips in either direction add to the same record.
pub data Confusion { sides: [Side; 2], slips: Size }

pub spec fn Confusion.is_between(self, one: Verse, other: Verse) -> Bool {
  (@sides[0].verse == one and @sides[1].verse == other)
    or (@sides[0].verse == other and @sides[1].verse == one)
}

// Each slip starts the practice of both verses over.
pub fn after_slip(meant: Verse, spoken: Verse, earlier_slips: Size, today: Date) -> Confusion {
  claim result.is_between(meant, spoken) and result.slips == earlier_slips + 1
  claim every side in result.sides { side.drill.starts_on(today) }

  (first, second) = in_order(meant, spoken)
  practice = drill.after_stumble(today)
  Confusion {
    sides: [Side { verse: first, drill: practice }, Side { verse: second, drill: practice }],
    slips: earlier_slips + 1,
  }
}

fn in_order(one: Verse, other: Verse) -> (Verse, Verse) {
  if one < other { (one, other) } else { (other, one) }
}

// The id of the confusion between two verses, such as 95.6-103.3.
pub fn id_of(one: Verse, other: Verse) -> Text {
  (first, second) = in_order(one, other)
  "{first.surah}.{first.number}-{second.surah}.{second.number}"
}

// So a slip can't overwrite the record of two other verses.
pub proof fn ids_are_distinct(a: Verse, b: Verse, c: Verse, d: Verse) {
  claim (id_of(a, b) == id_of(c, d)) == ((a == c and b == d) or (a == d and b == c))
}

// One slip from the verse that was meant into another.
pub data Mixup { meant: Verse, spoken: Verse }

pub fn Mixup.id(self) -> Text { id_of(@meant, @spoken) }

// Whether this is the pair of its two verses, with all of their practice still to do.
pub spec fn Mixup.is_paired_in(self, saved: Confusion?, today: Date) -> Bool {
  saved is some(pair)
    and pair.is_between(@meant, @spoken)
    and every side in pair.sides { side.drill.starts_on(today) }
}

// What to recite for this side, or none if the student hasn't learned its verse. It starts a verse
// early if it can, because what comes before is how a reciter tells two similar verses apart.
pub fn Side.to_recite(self, learned: [Passage]) -> Passage? {
  claim (result is not none) == passage.any_has(learned, @verse.surah, @verse.number)
  claim if result is some(asked) {
    asked.has(@verse.surah, @verse.number) and passage.cover(learned, asked)
  }

  Verse { surah, number } = @verse
  if not passage.any_has(learned, surah, number) { return none }
  first = if passage.any_has(learned, surah, number - 1) { number - 1 } else { number }
  Passage { surah, first, last: number }
}

spec fn Side.is_practiced_by(self, recitation: Marked, learned: [Passage]) -> Bool {
  Verse { surah, number } = @verse
  recitation.passage.has(surah, number)
    and passage.any_has(learned, surah, number)
    and (recitation.passage.has(surah, number - 1)
      or not any known in learned { known.has(surah, number - 1) })
    and not recitation.stumbles_into(number)
    and not recitation.slips.any(mark => mark.verse == number)
    and not recitation.hesitations.any(mark => mark.verse == number)
}

// A quick test that rules out most of a student's pairs, since `hear` would leave them as they are.
pub fn Confusion.may_gain_from(self, recited: Passage, today: Date) -> Bool {
  @sides.any(
    side => recited.has(side.verse.surah, side.verse.number) and side.drill.can_gain(today)
  )
}

// A side gains a day when it's recited as it was set, with no mark on its verse or on the step into
// it.
pub fn Confusion.hear(edit self, recitation: Marked, learned: [Passage], today: Date) {
  claim @slips == old @slips
  claim (old self).may_gain_from(recitation.passage, today) or self == old self
  claim every i, side in @sides {
    side.verse == (old @sides)[i].verse
      and if side.is_practiced_by(recitation, learned) {
        side.drill.follows_clean((old @sides)[i].drill, today)
      } else {
        side.drill == (old @sides)[i].drill
      }
  }

  for edit side in @sides {
    if recitation.is_clean_at(side.verse)
        and side.to_recite(learned) is some(asked)
        and recitation.passage.contains(asked) {
      side.drill.hear_clean(today)
    }
  }
}

// A side that isn't learned yet keeps its drill, so the pair comes back once it is.
pub fn Confusion.is_due(self, learned: [Passage]) -> Bool {
  @sides.any(side => side.drill.is_due() and side.to_recite(learned) is not none)
}

pub spec fn Confusion.is_owed(self, learned: [Passage]) -> Bool {
  any side in @sides {
    side.drill.clean_days_left > 0
      and any known in learned { known.has(side.verse.surah, side.verse.number) }
  }
}

// The pairs to practice, starting with those that have been confused most often.
pub fn due(all: [Confusion], learned: [Passage], at_most: Size) -> List<Confusion> {
  claim result.size <= at_most
  claim every pair in result { all.has(pair) and pair.is_owed(learned) }

  // A pair is only left out if the day is full of others that have been confused as often.
  claim every pair in all {
    if pair.is_owed(learned) and not result.has(pair) {
      result.size == at_most and every other in result { other.slips >= pair.slips }
    }
  }

  all.filter(pair => pair.is_due(learned)).sorted_by(pair => -pair.slips).first_items(at_most)
}
