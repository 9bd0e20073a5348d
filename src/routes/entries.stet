// What the routes that enter, withdraw and correct recitations share: taking a teacher's marks, and
// showing an entry of the history.
import error
import json { Json }
import ../access { InSchool, Student }
import ../findings { Findings, Verdict }
import ../passage { Passage }
import ../portion
import ../recitation { Hesitation, Recitation, Record, TracedSlip, Withdrawal }
import ../records
import ../state { State }

pub const max_body = 1_000_000  // for a request that has marks

// Call this before the change, so that other writers don't wait for it. If the text is corrected in
// between, the recitation counts by the old one, whose verses keep their numbers.
pub fn examine(state: State, teacher: InSchool, student: Student, recited: Recitation) -> Verdict {
  text = teacher.text(state)
  _ = records.plan(state, student)  // It's a plan that fixes those numbers.
  learned = portion.learned(records.portions(state, student)) + [recited.passage]
  findings.examine(recited, text, learned)
}

// Call this inside the change, since a retry has to get its first reply and not a refusal.
pub fn accept(verdict: Verdict) -> Findings {
  match verdict {
    :accepted(found) => found
    :refused(why) => fail refused(why)
  }
}

fn refused(why: findings.Refusal) -> error.Error {
  match why {
    :not_in_text => error.bad_request(
      "the passage and any `into` have to be in the text, and each mark on one of its words",
      code: "not_in_text",
    )
    :same_verse => error.bad_request("`into` can't be the verse that was meant", code: "same_verse")
    :words_not_there =>
      error.bad_request("`into` has to have most of the spoken words", code: "words_not_there")
  }
}

pub data WithdrawalView { teacher: Text, at: Moment, reason: Text }

pub data RecordView {
  id: Text,
  teacher: Text,
  at: Moment,
  passage: Passage,
  hesitations: List<Hesitation>,
  slips: List<TracedSlip>,
  withdrawn: WithdrawalView?,
  corrects: Text?,
}

pub RecordView is Json { writes_null = true }

pub fn view(id: Str, record: Record, withdrawal: Withdrawal? = none) -> RecordView {
  withdrawn =
    withdrawal.map(it => WithdrawalView { teacher: it.teacher, at: it.at, reason: it.reason })
  Record { teacher, at, passage, hesitations, slips, corrects } = record
  RecordView { id, teacher, at, passage, hesitations, slips, withdrawn, corrects }
}
