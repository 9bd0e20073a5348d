// Decides what a student recites on one day.
import time { Date }
import ./course
import ./mushaf { Mushaf }
import ./plan { Plan }
import ./portion { Portion }

// The portion to assign now, if there is one. A student gets at most one a day.
pub fn next_portion(mushaf: Mushaf, plan: Plan, portions: [Portion], today: Date) -> Portion? {
  if portions.any(portion => portion.assigned_on == today) { return none }
  passage = try course.next_passage(mushaf, plan, portions.map(portion => portion.passage))
  Portion { passage, assigned_on: today }
}
