// A join is the step from the end of one verse to the first word of the next. A student can know
// both verses and still not know that one follows the other, so each join has a record of its own.
import time { Date }
import ./drill { Drill }
import ./passage { Passage }
import ./recitation { Recitation }

// `verses` is the two that it joins.
pub data Join {
  verses: Passage,
  times_heard: Size = 0,
  hesitations: Size = 0,
  slips: Size = 0,
  drill: Drill? = none,
} where verses.last == verses.first + 1

pub fn Join.clean_days_left(self) -> Size { @drill?.clean_days_left else 0 }

fn Join.hear(edit self, recitation: Recitation, today: Date) {
  require recitation.passage.contains(@verses)

  spec stumbled = recitation.slips.any(mark => mark.verse == (old @verses).last and mark.word == 1)
    or recitation.hesitations.any(mark => mark.verse == (old @verses).last and mark.word == 1)

  claim if stumbled {
    @clean_days_left() == 3
  } else {
    0 <= (old self).clean_days_left() - @clean_days_left() <= 1
  }

  entered = @verses.last
  hesitations = recitation.hesitations.count(mark => mark.verse == entered and mark.word == 1)
  slips = recitation.slips.count(mark => mark.verse == entered and mark.word == 1)
  @times_heard += 1
  @hesitations += hesitations
  @slips += slips
  if hesitations + slips > 0 {
    @drill = drill.after_stumble(today)
  } else if edit @drill is some(practice) {
    practice.hear_clean(today)
  }
}

// The joins that have been heard in one surah, by the first of their verses.
pub data SurahJoins { by_verse: Map<Int, Join> = Map() }

// Only a recitation that has both of a join's verses crosses it.
pub fn SurahJoins.hear(edit self, recitation: Recitation, today: Date) {
  recited = recitation.passage
  for first in recited.first..recited.last {
    verses = Passage { surah: recited.surah, first, last: first + 1 }
    @by_verse.get_or_insert(first, Join { verses }).hear(recitation, today)
  }
}

pub fn SurahJoins.in_order(self) -> List<Join> {
  @by_verse.values().sorted_by(join => join.verses.first)
}

// The joins to practice, starting with those that have gone wrong most often.
pub fn due(joins: [Join], at_most: Size) -> List<Join> {
  joins
    .filter(join => join.clean_days_left() > 0)
    .sorted_by(join => -(join.hesitations + join.slips))
    .first_items(at_most)
}
