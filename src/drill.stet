// Extra practice after a stumble.
import time { Date }

const clean_days_needed = 3

// `counted_through` is the day of the stumble, or of the last clean recitation that counted.
pub data Drill { clean_days_left: Size, counted_through: Date }

pub fn after_stumble(today: Date) -> Drill {
  Drill { clean_days_left: clean_days_needed, counted_through: today }
}

pub fn Drill.is_due(self) -> Bool { @clean_days_left > 0 }

// Getting it right straight after a correction shows little, so only a later day counts, and once.
pub fn Drill.hear_clean(edit self, today: Date) {
  if @is_due() and today > @counted_through {
    @clean_days_left -= 1
    @counted_through = today
  }
}
