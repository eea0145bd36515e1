// When reports are taken. Every market's day runs from local midnight to the same closing time.
import settings
import time { Date, TimeOfDay }
import tzdata
import zone { LocalTime, Zone }

pub type Schedule { local: Zone, closes_at: TimeOfDay }

pub fn Schedule.usual() -> Schedule {
  Schedule { local: Zone.new_utc(), closes_at: TimeOfDay { hour: 18, minute: 0, second: 0, ms: 0 } }
}

pub fn Schedule.from_settings() -> Schedule {
  usual = Schedule.usual()
  local = settings.parsed("TIME_ZONE", tzdata.load, "a zone such as Africa/Nairobi")
  closes_at = settings.parsed("CLOSES_AT", parse_closing, "a time after 00:00, such as 18:00")
  Schedule { local: local else usual.local, closes_at: closes_at else usual.closes_at }
}

// A day that closed at 00:00 would never be open.
fn parse_closing(text: Str) -> TimeOfDay? {
  closes_at = try TimeOfDay.parse(text)
  if closes_at.ms_since_midnight() > 0 { closes_at } else { none }
}

pub fn Schedule.day_at(self, now: Moment) -> Date { @local.to_local(now).date }

// If the clocks skip or repeat the closing time, traders get the later of its two readings.
pub fn Schedule.closing_of(self, day: Date) -> Moment {
  match @local.to_moment(LocalTime { date: day, time: @closes_at }) {
    :unique(moment) | :ambiguous(_, moment) | :skipped(_, moment) => moment
  }
}

pub fn Schedule.is_open(self, day: Date, now: Moment) -> Bool {
  day == @day_at(now) and now < @closing_of(day)
}
