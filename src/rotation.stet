// Chooses which of a student's secure portions to review each day.
import time { Date }
import ./mushaf { Mushaf }
import ./passage { Passage }
import ./plan { Plan }
import ./portion { Portion }

// The day's turn starts at the portion that has gone longest without being heard, and grows toward
// whichever neighbor has gone longer, for as many words as the plan allows. A portion that was last
// below the standard is added on top of that, so that it can't keep the others from their turns.
//
// Today's hearings are left out of account, so the choice stays put as the student works through
// it. `portions` is in the order of the text, and so is the result.
pub fn due(mushaf: Mushaf, plan: Plan, portions: [Portion], today: Date) -> List<Passage> {
  claim every chosen in result {
    any portion in portions { portion.passage == chosen and portion.stage is :secure(_) }
  }

  claim every portion in portions {
    if portion.stage is :secure(_) and portion.is_weak(plan.standard, today) {
      result.has(portion.passage)
    }
  }

  claim if portions.any(portion => portion.stage is :secure(_)) { not result.is_empty() }

  secure = portions.filter(portion => portion.stage is :secure(_))
  rests = secure.map(portion => rest_of(portion, today))
  var start = rests.find_min_by(rest => rest) else return []
  var end = start + 1, word_count = mushaf.word_count(secure[start].passage)
  while end - start < secure.size {
    goes_back = end == secure.size or (start > 0 and rests[start - 1] < rests[end])
    word_count += mushaf.word_count(secure[if goes_back { start - 1 } else { end }].passage)
    if word_count > plan.older_words { break }
    if goes_back { start -= 1 } else { end += 1 }
  }

  var chosen = List<Passage>()
  for at, portion in secure {
    invariant at <= start or not chosen.is_empty()

    if start <= at < end or portion.is_weak(plan.standard, today) { chosen.push(portion.passage) }
  }

  chosen
}

// How long a secure portion has gone unheard, with the longest lowest. One that has had no turn
// rests from the day that it was secured, and comes before any that had its turn on that day.
data Rest { since: Date, has_had_turn: Bool }
Rest is Ordered

fn rest_of(portion: Portion, today: Date) -> Rest {
  :secure(approval) = portion.stage else panic("only secure portions take turns")
  turn = portion.last_turn_before(today)
  Rest { since: turn else approval.on, has_had_turn: turn is not none }
}
