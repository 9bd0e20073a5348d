// Extra practice after a stumble.
import time { Date }

const clean_days_needed = 3

// `counted_through` is the day of the stumble, or of the last clean recitation that counted.
pub data Drill { clean_days_left: Size, counted_through: Date }

// The two steps of rules 5 and 6, in their own words. A stumble sets three days of practice, and
// each later day with a clean recitation takes off one.
pub spec fn Drill.starts_on(self, today: Date) -> Bool {
  @clean_days_left == 3 and @counted_through == today
}

pub spec fn Drill.follows_clean(self, was: Drill, today: Date) -> Bool {
  if was.clean_days_left > 0 and today > was.counted_through {
    @clean_days_left == was.clean_days_left - 1 and @counted_through == today
  } else {
    self == was
  }
}

pub fn after_stumble(today: Date) -> Drill {
  Drill { clean_days_left: clean_days_needed, counted_through: today }
}

pub fn Drill.is_due(self) -> Bool { @clean_days_left > 0 }

// Getting it right straight after a correction shows little, so only a later day counts, and once.
pub fn Drill.can_gain(self, today: Date) -> Bool { @is_due() and today > @counted_through }

pub fn Drill.hear_clean(edit self, today: Date) {
  if @can_gain(today) {
    @clean_days_left -= 1
    @counted_through = today
  }
}
