// A school, its roles and its calendar.
import time
import tzdata

pub type Name = Text where 1 <= it.size <= 400

pub type ZoneName = Text
  where tzdata.load(it) is not none, "must be a time zone, such as Africa/Cairo"

pub data School { name: Name, time_zone: ZoneName }

// A head is a teacher who also supplies the text and gives out the roles.
pub type Role = applicant | student | teacher | head

// A day of study runs from midnight to midnight where the school is.
pub fn School.day_at(self, now: Moment) -> time.Date {
  zone = tzdata.load(@time_zone) else panic("a ZoneName names a zone")
  zone.to_local(now).date
}

test "the day changes at the school's own midnight" {
  school = School { name: "Al-Falah", time_zone: "Asia/Jakarta" }
  expect "{school.day_at(Moment.epoch() + 17h - 1s)}" == "1970-01-01"
  expect "{school.day_at(Moment.epoch() + 17h)}" == "1970-01-02"
}
