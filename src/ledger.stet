// A ledger has a student's records as they stood about a week ago, and each step since. From those,
// the records can be worked out again with one recitation taken out or replaced.
import time { Date }
import ./confusions { Confusion, Mixup }
import ./joins { SurahJoins }
import ./passage { Passage }
import ./plan { Standard }
import ./portion { Portion, Stage }
import ./recitation { Marked }

const days_open = 7

// A recitation, with all that it counts by. `id` is its entry in the history.
pub data Counted {
  id: Text,
  marked: Marked,
  mixups: List<Mixup>,
  on: Date,
  standard: Standard,
  learned: Passage,
}

// The learned verses that matter to a recitation: its own, and the one before if that's learned.
pub fn learned_around(recited: Passage, learned: [Passage]) -> Passage {
  if not passage.any_has(learned, recited.surah, recited.first - 1) { return recited }
  Passage { ..recited, first: recited.first - 1 }
}

fn Counted.age(self, today: Date) -> Int { today.day_number() - @on.day_number() }

// Whether it may be withdrawn or corrected.
pub fn Counted.is_open(self, today: Date) -> Bool { 0 <= @age(today) < days_open }

// The confusions that this recitation makes or changes, of all of a student's by their ids. It
// earns its clean days first, and then each of its slips starts a pair's practice over.
pub fn Counted.changed_pairs(self, all: Map<Text, Confusion>) -> Map<Text, Confusion> {
  claim every mixup in @mixups { mixup.is_paired_in(result.get(mixup.id()), @on) }

  // Rule 5: no other pair is made, or gains a slip.
  claim every id, pair in result {
    pair.slips == all.get(id)?.slips or any mixup in @mixups { mixup.id() == id }
  }

  var changed = Map<Text, Confusion>()
  for id, pair in all {
    if not pair.may_gain_from(@marked.passage, @on) { continue }
    var heard = pair
    heard.hear(@marked, [@learned], @on)
    if heard != pair { changed[id] = heard }
  }

  for mixup in @mixups {
    id = mixup.id()
    earlier_slips = (changed.get(id) else all.get(id))?.slips else 0
    pair = confusions.after_slip(mixup.meant, mixup.spoken, earlier_slips, @on)

    // The pair that's replaced can only be of these same two verses.
    prove every other: Mixup {
      if other.id() == id { other.is_paired_in(pair, @on) }
    }

    changed[id] = pair
  }

  changed
}

// A dismissal has the confusion's id.
pub type Step = heard(Counted) | dismissed(Text)

pub fn Step.is_final(self, today: Date) -> Bool {
  :heard(counted) = self else return true
  counted.age(today) >= days_open
}

// A student's records at one time, without any portion that was new.
pub data Progress {
  portions: Map<Passage, Portion> = Map(),
  joins: Map<Int, SurahJoins> = Map(),
  confusions: Map<Text, Confusion> = Map(),
}

// Each step comes with its position, which is an id that sorts after those of earlier steps.
pub data Ledger { opening: Progress, steps: List<(Text, Step)> }

spec fn Step.touches(self, part: Passage) -> Bool {
  self is :heard(counted) and counted.marked.passage.overlaps(part)
}

spec fn Step.covers(self, part: Passage) -> Bool {
  self is :heard(counted) and counted.marked.passage.contains(part)
}

spec fn Step.crosses(self, surah: Int, first: Int) -> Bool {
  self is :heard(counted)
    and counted.marked.passage.has(surah, first)
    and counted.marked.passage.last > first
}

spec fn Ledger.has_heard(self, part: Passage) -> Bool {
  @opening.portions.get(part)?.stage is some(:recent | :secure(_))
    or any (_, step) in @steps { step.touches(part) }
}

spec fn Ledger.has_heard_whole(self, part: Passage) -> Bool {
  @opening.portions.get(part)?.grade.latest?.is_whole == true
    or any (_, step) in @steps { step.covers(part) }
}

// What the recitations make of a portion, or just those before a position. It's only new if none of
// them touched it.
fn Ledger.graded(self, part: Passage, before: Str? = none) -> Portion {
  claim if before is none { (result.stage != :new) == @has_heard(part) }
  claim if result.grade.latest?.is_whole == true { @has_heard_whole(part) }

  var portion = Portion { passage: part, assigned_on: none }
  if @opening.portions.get(part) is some(earlier) { portion = Portion { ..earlier, passage: part } }
  for (position, step) in @steps {
    if before is some(end) and position > end { break }
    if step is :heard(counted) and counted.marked.passage.overlaps(part) {
      portion.hear(counted.marked, counted.standard, counted.on)
    }
  }

  portion
}

// Whether a portion was secured after the step that has changed, and now couldn't have been.
fn Ledger.loses_mark(self, portion: Portion, changed: Str) -> Bool {
  portion.stage is :secure(approval)
    and approval.basis is some(basis)
    and basis.position > changed
    and not @graded(portion.passage, before: basis.position).meets(basis.standard)
}

pub spec fn is_only_lowered(was: Stage, now: Stage) -> Bool {
  now == was or now == :new or (was is :secure(_) and now == :recent)
}

// What becomes of a portion, now that the step at `changed` has been taken out or replaced.
// `last_assigned` is the latest day on which any of the student's portions was assigned.
pub fn Ledger.regraded(self, portion: Portion, changed: Str, last_assigned: Date?) -> Portion {
  claim result.passage == portion.passage and result.assigned_on == portion.assigned_on
  claim is_only_lowered(portion.stage, result.stage)
  claim if portion.stage != :new {
    (result.stage == :new)
      == (not @has_heard(portion.passage)
        and portion.assigned_on is some(day)
        and last_assigned == day)
  }

  // A vouching stands.
  claim if portion.assigned_on is none
      and portion.stage is :secure(approval)
      and approval.basis is none {
    result.stage == portion.stage
  }

  // Nobody passes a portion that no remaining recitation has all of.
  claim every standard: Standard {
    if result.meets(standard) { @has_heard_whole(portion.passage) }
  }

  graded = @graded(portion.passage)
  is_last = portion.assigned_on is not none and portion.assigned_on == last_assigned
  stage: Stage = if graded.stage == :new and is_last {
    :new
  } else if @loses_mark(portion, changed) {
    :recent
  } else {
    portion.stage
  }

  Portion { ..graded, passage: portion.passage, assigned_on: portion.assigned_on, stage }
}

pub fn Ledger.joins_in(self, surah: Int) -> SurahJoins {
  claim every first: Int {
    result.by_verse.has(first)
      == ((@opening.joins.get(surah) is some(earlier) and earlier.by_verse.has(first))
        or any (_, step) in @steps { step.crosses(surah, first) })
  }

  var heard = @opening.joins.get(surah) else SurahJoins()
  for (_, step) in @steps {
    if step is :heard(counted) and counted.marked.passage.surah == surah {
      heard.hear(counted.marked, counted.on)
    }
  }

  heard
}

pub fn Ledger.confusions(self) -> Map<Text, Confusion> {
  var all = copy @opening.confusions
  for (_, step) in @steps {
    match step {
      :dismissed(id) => _ = all.swap_remove(id)
      :heard(counted) => for id, pair in counted.changed_pairs(all) { all[id] = pair }
    }
  }

  all
}

// The records after all of these steps, for a ledger of the later ones to open with.
pub fn Ledger.closing(self, portions: [Passage]) -> Progress {
  var progress = Progress { ..@opening, confusions: @confusions() }, recited = Set<Int>()
  for (_, step) in @steps {
    if step is :heard(counted) { recited.add(counted.marked.passage.surah) }
  }

  for surah in recited { progress.joins[surah] = @joins_in(surah) }
  for part in portions.filter(each => recited.has(each.surah)) {
    graded = @graded(part)
    if graded.stage != :new { progress.portions[part] = graded }
  }

  progress
}
