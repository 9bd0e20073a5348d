// How well a portion has been recited.
import time { Date }
import ./plan { Standard }

pub data Marks { slips: Size = 0, hesitations: Size = 0 }

fn Marks.are_within(self, standard: Standard) -> Bool {
  @slips <= standard.max_slips and @hesitations <= standard.max_hesitations
}

fn Marks.raise_to(edit self, other: Marks) {
  @slips = max(@slips, other.slips)
  @hesitations = max(@hesitations, other.hesitations)
}

// How a portion went in one recitation.
pub data Hearing {
  on: Date,
  is_whole: Bool,
  marks: Marks,

  // The most in any later recitation of only a part. Those were within the standard at the time,
  // and are kept in case it's raised.
  later_parts: Marks = Marks {},
}

fn Hearing.passes(self, standard: Standard) -> Bool {
  @is_whole and @marks.are_within(standard) and @later_parts.are_within(standard)
}

// A hearing decides the grade if it's of the whole portion, or of a part that failed. Any other
// only leaves its marks, in the deciding one's `later_parts`, or in `early_parts` if there's none.
pub data Grade {
  latest: Hearing? = none,   // the last that decided it
  earlier: Hearing? = none,  // the last that did on a day before that of `latest`
  early_parts: Marks = Marks {},
}

pub fn Grade.add(edit self, hearing: Hearing, standard: Standard) {
  if hearing.is_whole or not hearing.marks.are_within(standard) {
    @earlier = @decided_before(hearing.on)
    @latest = hearing
  } else if edit @latest is some(latest) {
    latest.later_parts.raise_to(hearing.marks)
  } else {
    @early_parts.raise_to(hearing.marks)
  }
}

// The last hearing that decided it before today. The older review goes by this, so that it stays
// put as the student works through it.
pub fn Grade.decided_before(self, today: Date) -> Hearing? {
  if @latest?.on == today { @earlier } else { @latest }
}

// This goes by the standard as it is now, so a teacher who raises it also raises it for what
// they've already heard.
pub fn Grade.meets(self, standard: Standard) -> Bool {
  @latest is some(hearing) and hearing.passes(standard)
}

// Whether it went worse than the standard allows, leaving today's hearings out of account.
pub fn Grade.is_weak(self, standard: Standard, today: Date) -> Bool {
  hearing = @decided_before(today) else return not @early_parts.are_within(standard)
  not hearing.passes(standard)
}
