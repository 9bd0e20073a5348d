// Chooses which of a student's secure portions to review each day.
import time { Date }
import ./mushaf { Mushaf }
import ./passage { Passage }
import ./plan { Plan }
import ./portion { Portion }

// The day's turn starts at the portion that has gone longest without being heard, and grows toward
// whichever neighbor has gone longer, for as many words as the plan allows. A portion that was last
// below the standard is added on top of that, so that it can't keep the others from their turns.
//
// Today's hearings are left out of account, so the choice stays put as the student works through
// it. `portions` is in the order of the text, and so is the result.
pub fn due(mushaf: Mushaf, plan: Plan, portions: [Portion], today: Date) -> List<Passage> {
  claim every chosen in result {
    any portion in portions { portion.passage == chosen and portion.stage is :secure(_) }
  }

  claim every portion in portions {
    if portion.stage is :secure(_) and portion.is_weak(plan.standard, today) {
      result.has(portion.passage)
    }
  }

  claim if portions.any(portion => portion.stage is :secure(_)) { not result.is_empty() }

  secure = portions.filter(portion => portion.stage is :secure(_))
  rests = secure.map(portion => resting_since(portion, today))
  var start = rests.find_min_by(since => since) else return []
  var end = start + 1, word_count = mushaf.word_count(secure[start].passage)
  while end - start < secure.size {
    goes_back = end == secure.size or (start > 0 and rests[start - 1] < rests[end])
    word_count += mushaf.word_count(secure[if goes_back { start - 1 } else { end }].passage)
    if word_count > plan.older_words { break }
    if goes_back { start -= 1 } else { end += 1 }
  }

  var chosen = List<Passage>()
  for at, portion in secure {
    invariant at <= start or not chosen.is_empty()

    if start <= at < end or portion.is_weak(plan.standard, today) { chosen.push(portion.passage) }
  }

  chosen
}

// Within a day, being vouched for comes before being heard.
fn resting_since(portion: Portion, today: Date) -> (Date, Bool) {
  :secure(approval) = portion.stage else panic("only secure portions take turns")
  days = [portion.heard_before(today)?.on, portion.completed_before(today)]
  if days.filter_map(day => day).max() is some(day) { (day, true) } else { (approval.on, false) }
}
