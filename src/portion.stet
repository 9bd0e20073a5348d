// A portion is a passage that a student was given to learn as one piece.
import time { Date }
import ./passage { Passage }
import ./plan { Standard }
import ./recitation { Marked }

// Where a mark comes among the steps of the student's ledger, and the standard that it had to meet.
pub data Basis { position: Text, standard: Standard }

// A teacher's word that a portion is secure. It has no basis if it's a vouching, or was given
// before there were withdrawals.
pub data Approval { teacher: Text, on: Date, basis: Basis? = none }

// A portion is new until a teacher has heard some of it, and then recent until one secures it.
pub type Stage = new | recent | secure(Approval)

pub data Marks { slips: Size = 0, hesitations: Size = 0 }

// How a portion went in one recitation.
pub data Hearing {
  on: Date,
  is_whole: Bool,
  slips: Size,
  hesitations: Size,

  // The most in any later recitation of only a part. Those were within the standard at the time,
  // and are kept in case it's raised.
  later_parts: Marks = Marks {},
}

// How much of a portion was recited on the last day that any of it was, whatever its marks.
pub data Coverage {
  on: Date,
  verses_left: List<Int>,
  last_complete: Date?,  // the last day before `on` that left none
}

pub data Portion {
  passage: Passage,
  assigned_on: Date?,  // none if the student knew it before they came
  stage: Stage = :new,
  latest: Hearing? = none,
  earlier: Hearing? = none,  // the last one on a day before that of `latest`

  // Like `later_parts`, for the time before there's a `latest`.
  early_parts: Marks = Marks {},

  coverage: Coverage? = none,
}

fn Marks.are_within(self, standard: Standard) -> Bool {
  @slips <= standard.max_slips and @hesitations <= standard.max_hesitations
}

fn Marks.raise_to(edit self, hearing: Hearing) {
  @slips = max(@slips, hearing.slips)
  @hesitations = max(@hesitations, hearing.hesitations)
}

fn Hearing.is_within(self, standard: Standard) -> Bool {
  own = Marks { slips: @slips, hesitations: @hesitations }
  own.are_within(standard) and @later_parts.are_within(standard)
}

pub fn Hearing.passes(self, standard: Standard) -> Bool { @is_whole and @is_within(standard) }

// This goes by the standard as it is now, so a teacher who raises it also raises it for what
// they've already heard.
pub fn Portion.meets(self, standard: Standard) -> Bool {
  @latest is some(hearing) and hearing.passes(standard)
}

pub fn Portion.heard_before(self, today: Date) -> Hearing? {
  if @latest?.on == today { @earlier } else { @latest }
}

// The last day before today on which each of its verses was recited, in however many recitations.
pub fn Portion.completed_before(self, today: Date) -> Date? {
  last = try @coverage
  if last.on != today and last.verses_left.is_empty() { last.on } else { last.last_complete }
}

spec fn Portion.was_recited(self, verse: Int, day: Date) -> Bool {
  @coverage is some(last) and last.on == day and not last.verses_left.has(verse)
}

fn Portion.coverage_after(self, recited: Passage, today: Date) -> Coverage {
  claim every verse in Int(@passage.first)..@passage.last + 1 {
    result.verses_left.has(verse)
      == not (@was_recited(verse, today) or recited.has(@passage.surah, verse))
  }

  Passage { surah, first, last } = @passage
  owed = if @coverage is some(so_far) and so_far.on == today {
    so_far.verses_left
  } else {
    List.filled_by(last - first + 1, i => first + i)
  }

  Coverage {
    on: today,
    verses_left: owed.filter(verse => not recited.has(surah, verse)),
    last_complete: @completed_before(today),
  }
}

// Whether it went worse than the standard allows, leaving today's hearings out of account.
pub fn Portion.is_weak(self, standard: Standard, today: Date) -> Bool {
  hearing = @heard_before(today) else return not @early_parts.are_within(standard)
  not hearing.passes(standard)
}

spec fn is_good_enough(recitation: Marked, part: Passage, standard: Standard) -> Bool {
  recitation.slips.count(slip => part.first <= slip.verse <= part.last) <= standard.max_slips
    and recitation.hesitations.count(mark => part.first <= mark.verse <= part.last)
      <= standard.max_hesitations
}

// Hearing part of a portion can bring it below the standard, but can't bring it up to it.
pub fn Portion.hear(edit self, recitation: Marked, standard: Standard, today: Date) {
  require recitation.passage.overlaps(@passage)

  claim @passage == old @passage
  claim @stage == if old @stage == :new { Stage.recent } else { old @stage }
  claim @meets(standard)
    == (is_good_enough(recitation, @passage, standard)
      and (recitation.passage.contains(@passage) or (old self).meets(standard)))

  // Whatever the standard is changed to, no marks are overlooked until the whole is heard again.
  claim every later: Standard {
    if @meets(later) {
      is_good_enough(recitation, @passage, later)
        and (recitation.passage.contains(@passage) or (old self).meets(later))
    }
  }

  // Nor does a later day's review overlook them, even if the portion has never been heard whole.
  claim every later: Standard {
    every day: Date {
      if day > today and (old @latest)?.on != day {
        @is_weak(later, day)
          == (not is_good_enough(recitation, @passage, later)
            or (not recitation.passage.contains(@passage)
              and ((old self).is_weak(later, day)
                or not is_good_enough(recitation, @passage, standard))))
      }
    }
  }

  // A day's recitations add up, and they only count for the review on later days.
  claim every verse in Int(@passage.first)..@passage.last + 1 {
    @was_recited(verse, today)
      == ((old self).was_recited(verse, today) or recitation.passage.has(@passage.surah, verse))
  }

  claim @completed_before(today) == (old self).completed_before(today)

  Passage { first, last, .. } = @passage
  hearing = Hearing {
    on: today,
    is_whole: recitation.passage.contains(@passage),
    slips: recitation.slips.count(slip => first <= slip.verse <= last),
    hesitations: recitation.hesitations.count(mark => first <= mark.verse <= last),
  }

  @coverage = @coverage_after(recitation.passage, today)
  if @stage == :new { @stage = :recent }
  if hearing.is_whole or not hearing.is_within(standard) {
    @earlier = @heard_before(today)
    @latest = hearing
  } else if edit @latest is some(latest) {
    latest.later_parts.raise_to(hearing)
  } else {
    @early_parts.raise_to(hearing)
  }
}

// What the student may be asked to recite, even while new material waits.
pub fn learned(portions: [Portion]) -> List<Passage> {
  claim every surah: Int {
    every verse: Int {
      passage.any_has(result, surah, verse) == any portion in portions {
        portion.stage is :recent | :secure(_) and portion.passage.has(surah, verse)
      }
    }
  }

  portions.filter(portion => portion.stage != :new).map(portion => portion.passage)
}
