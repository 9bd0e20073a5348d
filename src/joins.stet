// A join is the step from the end of one verse to the first word of the next. A student can know
// both verses and still not know that one follows the other, so each join has a record of its own.
import time { Date }
import server/store
import ./drill { Drill }
import ./passage { Passage }
import ./recitation { Marked }

// `verses` is the two that it joins.
pub data Join {
  verses: Passage,
  times_heard: Size = 0,
  hesitations: Size = 0,
  slips: Size = 0,
  drill: Drill? = none,
} where verses.last == verses.first + 1

pub fn Join.clean_days_left(self) -> Size { @drill?.clean_days_left else 0 }

spec fn is_drilled(was: Drill?, now: Drill?, has_stumbled: Bool, today: Date) -> Bool {
  if has_stumbled { return now is some(set) and set.starts_on(today) }
  owed = was else return now is none
  now is some(left) and left.follows_clean(owed, today)
}

fn Join.hear(edit self, recitation: Marked, today: Date) {
  require recitation.passage.contains(@verses)

  claim @verses == old @verses and @times_heard == old @times_heard + 1
  claim is_drilled(old @drill, @drill, recitation.stumbles_into(@verses.last), today)

  entered = @verses.last
  hesitations = recitation.hesitations.count(mark => mark.verse == entered and mark.word == 1)
  slips = recitation.slips.count(mark => mark.is_at_start_of(entered))
  @times_heard += 1
  @hesitations += hesitations
  @slips += slips
  if hesitations + slips > 0 {
    @drill = drill.after_stumble(today)
  } else if edit @drill is some(practice) {
    practice.hear_clean(today)
  }
}

// The joins that have been heard in one surah, by the first of their verses.
pub type SurahJoins { pub readonly by_verse: Map<Int, Join> = Map() }
  claim every first, join in @by_verse { join.verses.first == first }

pub SurahJoins is store.Row
pub SurahJoins is Equal

pub fn SurahJoins.new() -> SurahJoins { SurahJoins {} }

// What a recitation does to the join after verse `first` of its surah. It only crosses a join if it
// has both of its verses.
pub spec fn is_tracked(
  first: Int,
  was: Join?,
  now: Join?,
  recitation: Marked,
  today: Date,
) -> Bool {
  if not (recitation.passage.first <= first < recitation.passage.last) { return now == was }
  now is some(join)
    and join.verses.surah == recitation.passage.surah
    and join.verses.first == first
    and is_drilled(was?.drill, join.drill, recitation.stumbles_into(first + 1), today)
}

pub fn SurahJoins.hear(edit self, recitation: Marked, today: Date) {
  claim every first: Int {
    is_tracked(first, (old @by_verse).get(first), @by_verse.get(first), recitation, today)
  }

  recited = recitation.passage
  for first in recited.first..recited.last {
    invariant every other: Int {
      if other < first {
        is_tracked(other, (old @by_verse).get(other), @by_verse.get(other), recitation, today)
      } else {
        @by_verse.get(other) == (old @by_verse).get(other)
      }
    }

    verses = Passage { surah: recited.surah, first, last: first + 1 }
    @by_verse.get_or_insert(first, Join { verses }).hear(recitation, today)
  }
}

pub fn SurahJoins.in_order(self) -> List<Join> {
  claim every _, join in @by_verse { result.has(join) }

  @by_verse.values().sorted_by(join => join.verses.first)
}

pub spec fn Join.is_weak(self) -> Bool { @drill is some(owed) and owed.clean_days_left > 0 }

// The joins to practice, starting with those that have gone wrong most often.
pub fn due(joins: [Join], at_most: Size) -> List<Join> {
  claim result.size <= at_most
  claim every join in result { joins.has(join) and join.is_weak() }

  // A weak join is only left out if the day is full of others that have gone wrong as often.
  claim every join in joins {
    if join.is_weak() and not result.has(join) {
      result.size == at_most and every other in result {
        other.hesitations + other.slips >= join.hesitations + join.slips
      }
    }
  }

  joins
    .filter(join => join.clean_days_left() > 0)
    .sorted_by(join => -(join.hesitations + join.slips))
    .first_items(at_most)
}
