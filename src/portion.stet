// A portion is a passage that a student was given to learn as one piece.
import time { Date }
import server/store
import ./grade { Grade, Hearing, Marks }
import ./passage { Passage }
import ./plan { Standard }
import ./recitation { Marked }

// Where a mark comes among the steps of the student's ledger, and the standard that it had to meet.
pub data Basis { position: Text, standard: Standard }

// A teacher's word that a portion is secure. It has no basis if it's a vouching, or was given
// before there were withdrawals.
pub data Approval { teacher: Text, on: Date, basis: Basis? = none }

// A portion is new until a teacher has heard some of it, and then recent until one secures it.
pub type Stage = new | recent | secure(Approval)

// How much of a portion was recited on the last day that any of it was, whatever its marks.
pub data Coverage {
  on: Date,
  verses_left: List<Int>,
  last_complete: Date?,  // the last day before `on` that left none
}

pub data Portion {
  passage: Passage,
  assigned_on: Date?,  // none if the student knew it before they came
  stage: Stage = :new,

  // Its past. `grade` alone says whether it meets the standard, and the two together say when it
  // last had its turn in the older review.
  grade: Grade = Grade {},
  coverage: Coverage? = none,
}

pub fn Portion.meets(self, standard: Standard) -> Bool { @grade.meets(standard) }

pub fn Portion.is_weak(self, standard: Standard, today: Date) -> Bool {
  @grade.is_weak(standard, today)
}

// The last day before today on which it had its turn: it was graded, or all of it was recited. A
// part that fails counts only by the grade, and pieces that pass count only by the coverage.
pub fn Portion.last_turn_before(self, today: Date) -> Date? {
  [@grade.decided_before(today)?.on, @completed_before(today)].filter_map(day => day).max()
}

// The last day before today on which each of its verses was recited, in however many recitations.
fn Portion.completed_before(self, today: Date) -> Date? {
  last = try @coverage
  if last.on != today and last.verses_left.is_empty() { last.on } else { last.last_complete }
}

spec fn Portion.was_recited(self, verse: Int, day: Date) -> Bool {
  @coverage is some(last) and last.on == day and not last.verses_left.has(verse)
}

fn Portion.coverage_after(self, recited: Passage, today: Date) -> Coverage {
  claim every verse in Int(@passage.first)..@passage.last + 1 {
    result.verses_left.has(verse)
      == not (@was_recited(verse, today) or recited.has(@passage.surah, verse))
  }

  Passage { surah, first, last } = @passage
  owed = if @coverage is some(so_far) and so_far.on == today {
    so_far.verses_left
  } else {
    List.filled_by(last - first + 1, i => first + i)
  }

  Coverage {
    on: today,
    verses_left: owed.filter(verse => not recited.has(surah, verse)),
    last_complete: @completed_before(today),
  }
}

spec fn is_good_enough(recitation: Marked, part: Passage, standard: Standard) -> Bool {
  recitation.slips.count(slip => part.first <= slip.verse <= part.last) <= standard.max_slips
    and recitation.hesitations.count(mark => part.first <= mark.verse <= part.last)
      <= standard.max_hesitations
}

// Hearing part of a portion can bring it below the standard, but can't bring it up to it.
pub fn Portion.hear(edit self, recitation: Marked, standard: Standard, today: Date) {
  require recitation.passage.overlaps(@passage)

  claim @passage == old @passage
  claim @stage == if old @stage == :new { Stage.recent } else { old @stage }
  claim @meets(standard)
    == (is_good_enough(recitation, @passage, standard)
      and (recitation.passage.contains(@passage) or (old self).meets(standard)))

  // Whatever the standard is changed to, no marks are overlooked until the whole is heard again.
  claim every later: Standard {
    if @meets(later) {
      is_good_enough(recitation, @passage, later)
        and (recitation.passage.contains(@passage) or (old self).meets(later))
    }
  }

  // Nor does a later day's review overlook them, even if the portion has never been heard whole.
  claim every later: Standard {
    every day: Date {
      if day > today and (old @grade).latest?.on != day {
        @is_weak(later, day)
          == (not is_good_enough(recitation, @passage, later)
            or (not recitation.passage.contains(@passage)
              and ((old self).is_weak(later, day)
                or not is_good_enough(recitation, @passage, standard))))
      }
    }
  }

  // A day's recitations add up, and they only count for the review on later days.
  claim every verse in Int(@passage.first)..@passage.last + 1 {
    @was_recited(verse, today)
      == ((old self).was_recited(verse, today) or recitation.passage.has(@passage.surah, verse))
  }

  claim @completed_before(today) == (old self).completed_before(today)

  Passage { first, last, .. } = @passage
  marks = Marks {
    slips: recitation.slips.count(slip => first <= slip.verse <= last),
    hesitations: recitation.hesitations.count(mark => first <= mark.verse <= last),
  }

  @grade.add(
    Hearing { on: today, is_whole: recitation.passage.contains(@passage), marks },
    standard,
  )
  @coverage = @coverage_after(recitation.passage, today)
  if @stage == :new { @stage = :recent }
}

// What the student may be asked to recite, even while new material waits.
pub fn learned(portions: [Portion]) -> List<Passage> {
  claim every surah: Int {
    every verse: Int {
      passage.any_has(result, surah, verse) == any portion in portions {
        portion.stage is :recent | :secure(_) and portion.passage.has(surah, verse)
      }
    }
  }

  portions.filter(portion => portion.stage != :new).map(portion => portion.passage)
}

pub Portion is store.Row {
  version = 2
  fn upgrade(take old: PortionV1) -> Portion {
    Portion {
      passage: old.passage,
      assigned_on: old.assigned_on,
      stage: take old.stage,
      grade: Grade {
        latest: old.latest.map(hearing => hearing.upgraded()),
        earlier: old.earlier.map(hearing => hearing.upgraded()),
        early_parts: old.early_parts,
      },
      coverage: take old.coverage,
    }
  }
}

// A portion as it was saved before its grade was a record of its own.
data PortionV1 {
  passage: Passage,
  assigned_on: Date?,
  stage: Stage = :new,
  latest: HearingV1? = none,
  earlier: HearingV1? = none,
  early_parts: Marks = Marks {},
  coverage: Coverage? = none,
}

pub PortionV1 is store.Row

data HearingV1 {
  on: Date,
  is_whole: Bool,
  slips: Size,
  hesitations: Size,
  later_parts: Marks = Marks {},
}

fn HearingV1.upgraded(self) -> Hearing {
  HearingV1 { on, is_whole, slips, hesitations, later_parts } = self
  Hearing { on, is_whole, marks: Marks { slips, hesitations }, later_parts }
}
