// Decides what a student recites on one day.
import time { Date }
import ./course
import ./mushaf { Mushaf }
import ./passage { Passage }
import ./plan { Plan, Standard }
import ./portion { Portion }
import ./rotation

// Rule 3, in its own words: each recent portion was last heard whole, with no more slips and
// hesitations than the teacher allows, either then or in a part of it since.
spec fn is_ready_for_new(portions: [Portion], standard: Standard) -> Bool {
  every portion in portions {
    if portion.stage is :recent { is_up_to(standard, portion) }
  }
}

spec fn is_up_to(standard: Standard, portion: Portion) -> Bool {
  portion.grade.latest is some(heard)
    and heard.is_whole
    and heard.marks.slips <= standard.max_slips
    and heard.marks.hesitations <= standard.max_hesitations
    and heard.later_parts.slips <= standard.max_slips
    and heard.later_parts.hesitations <= standard.max_hesitations
}

// The recent portions that new material is waiting for.
pub fn holding_back(portions: [Portion], standard: Standard) -> List<Passage> {
  claim result.is_empty() == is_ready_for_new(portions, standard)
  claim every part: Passage {
    result.has(part) == any portion in portions {
      portion.passage == part and portion.stage is :recent and not is_up_to(standard, portion)
    }
  }

  portions
    .filter(portion => portion.stage == :recent and not portion.meets(standard))
    .map(portion => portion.passage)
}

// The portion to assign now, if there is one. A student gets at most one a day, and only once the
// last has been heard.
pub fn next_portion(mushaf: Mushaf, plan: Plan, portions: [Portion], today: Date) -> Portion? {
  claim if result is not none { is_ready_for_new(portions, plan.standard) }
  claim if result is some(next) {
    next.stage == :new and next.grade.latest is none and mushaf.has(next.passage)
  }

  claim if result is some(next) {
    next.assigned_on == today
      and course.comes_next(next.passage, mushaf, plan, portions.map(portion => portion.passage))
  }

  claim if result is some(next) {
    every other in portions {
      other.stage != :new
        and other.assigned_on != today
        and not next.passage.overlaps(other.passage)
    }
  }

  // Nothing else keeps a student waiting.
  claim result is not none
    or not is_ready_for_new(portions, plan.standard)
    or portions.any(portion => portion.stage == :new or portion.assigned_on == today)
    or course.is_finished(mushaf, plan, portions.map(portion => portion.passage))

  if not holding_back(portions, plan.standard).is_empty() { return none }
  if portions.any(portion => portion.stage == :new or portion.assigned_on == today) { return none }
  next = try course.next_passage(mushaf, plan, portions.map(portion => portion.passage))
  Portion { passage: next, assigned_on: today }
}

pub type Refusal = not_assigned | new_material_waits

spec fn is_assigned(portions: [Portion], recited: Passage) -> Bool {
  every verse in Int(recited.first)..recited.last + 1 {
    any portion in portions { portion.passage.has(recited.surah, verse) }
  }
}

// Why a teacher can't hear this passage now, if they can't.
pub fn refusal(portions: [Portion], standard: Standard, recited: Passage) -> Refusal? {
  claim if result is none and not is_ready_for_new(portions, standard) {
    every portion in portions {
      not (portion.stage == :new and recited.overlaps(portion.passage))
    }
  }

  // Nothing else is refused, so a student can always recite the portion that's holding them back.
  claim (result == :not_assigned) == not is_assigned(portions, recited)
  claim if result == :new_material_waits {
    not is_ready_for_new(portions, standard)
      and any portion in portions { portion.stage == :new and recited.overlaps(portion.passage) }
  }

  if not passage.cover(portions.map(portion => portion.passage), recited) { return :not_assigned }
  has_new = portions.any(portion => portion.stage == :new and recited.overlaps(portion.passage))
  if has_new and not holding_back(portions, standard).is_empty() {
    :new_material_waits
  } else {
    none
  }
}

pub data Session {
  new: Passage?,
  waiting_for: List<Passage>,
  recent: List<Passage>,
  older: List<Passage>,
}

// `portions` is in the order of the text.
pub fn build(mushaf: Mushaf, plan: Plan, portions: [Portion], today: Date) -> Session {
  // A portion that was assigned before a recent one fell waits too.
  claim (result.new is not none)
    == (is_ready_for_new(portions, plan.standard)
      and portions.any(portion => portion.stage == :new))

  claim if result.new is some(new) {
    any portion in portions { portion.stage == :new and portion.passage == new }
  }

  claim result.waiting_for == holding_back(portions, plan.standard)

  // It has every recent verse, and no new one slips in as review.
  claim every surah: Int {
    every verse: Int {
      passage.any_has(result.recent, surah, verse) == any portion in portions {
        portion.stage is :recent and portion.passage.has(surah, verse)
      }
    }
  }

  claim every surah: Int {
    every verse: Int {
      if passage.any_has(result.older, surah, verse) {
        any portion in portions {
          portion.stage is :secure(_) and portion.passage.has(surah, verse)
        }
      }
    }
  }

  claim every portion in portions {
    if portion.stage is :secure(_) and portion.is_weak(plan.standard, today) {
      passage.cover(result.older, portion.passage)
    }
  }

  claim if portions.any(portion => portion.stage is :secure(_)) { not result.older.is_empty() }

  waiting_for = holding_back(portions, plan.standard)
  new = portions.first_where(portion => portion.stage == :new)?.passage
  recent = portions.filter(portion => portion.stage == :recent).map(portion => portion.passage)
  Session {
    new: if waiting_for.is_empty() { new } else { none },
    waiting_for,
    recent: passage.run_together(recent),
    older: passage.run_together(rotation.due(mushaf, plan, portions, today)),
  }
}
