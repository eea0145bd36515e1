// How far the closing of each trading day has got. Days close strictly in order, since a fallback
// needs the days before it.
import time { Date }
import server/store
import ./schedule { Schedule }

const max_days_ahead = 7

// Every observed price is saved before any fallback is worked out.
pub type Stage = open | observing | falling_back | published

// `due` is when the day's next step of closing runs, and `last_done` is the last listing that this
// stage has dealt with.
pub data Progress { stage: Stage, due: Moment?, last_done: (Text, Text)? = none }

pub data DayIndexes { due: store.Due }

pub DayIndexes is store.Indexes<Date, Progress> {
  fn add_keys(edit self, _day: Date, progress: Progress) { @due.add(progress.due) }
}

// A day gets its row when the one before is published, so only the last row is unfinished.
// `confirmed` is the latest date that an admin has vouched for.
pub data Calendar {
  days: store.Table<Date, Progress, store.InMemory, DayIndexes> = store.Table(),
  confirmed: Date? = none,
}

pub Calendar is store.Tables

// Returns none only before the server's first start.
pub fn Calendar.unfinished(self) -> (Date, Progress)? {
  claim if result is some((day, progress)) { @days.row(day) == progress }
  claim every day: Date {
    if @days.row(day) is not none { result is some((last, _)) and day <= last }
  }

  @days.all().reversed().limit(1).to_list().first()
}

// Whether the day's closing has begun. It's saved, so setting the clock back doesn't undo it.
pub fn Calendar.is_closed(self, day: Date) -> Bool {
  claim if @days.row(day) is some(progress) and progress.stage is not :open { result }

  (unfinished, progress) = @unfinished() else return false
  day < unfinished or (day == unfinished and progress.stage is not :open)
}

pub fn Calendar.is_closing(self, day: Date) -> Bool {
  @days.get(day) is some(progress) and progress.stage is :observing | :falling_back
}

// Whether a day has reached its closing time, and isn't published yet.
pub fn Calendar.awaits_prices(self, now: Moment) -> Bool {
  (_, progress) = @unfinished() else return false
  progress.stage is not :open or (progress.due is some(closing_time) and closing_time <= now)
}

pub fn Calendar.is_published(self, day: Date) -> Bool { @days.get(day)?.stage == :published }

pub fn Calendar.first_day(self) -> Date? { @days.all().limit(1).keys().first() }

pub fn Calendar.latest_published(self) -> Date? { @days.all().reversed().limit(2).keys().get(1) }

// A clock that's far ahead looks just like a long downtime, and closing can't be undone. So on such
// a date no day begins to close, until an admin confirms it.
pub fn Calendar.is_held(self, today: Date) -> Bool {
  (first_unpublished, _) = @unfinished() else return false
  trusted = max(first_unpublished, @confirmed else first_unpublished)
  today.day_number() - trusted.day_number() > max_days_ahead
}

pub fn Calendar.takes_reports(self, schedule: Schedule, day: Date, now: Moment) -> Bool {
  schedule.is_open(day, now) and not @is_closed(day) and not @is_held(schedule.day_at(now))
}

// The store's rule is that no day is removed or goes back a stage. This shows that it's enough.
pub proof fn closed_day_stays_closed(before: Calendar, after: Calendar, closed: Date) {
  require before.is_closed(closed)
  require every day: Date {
    if before.days.row(day) is some(earlier) {
      after.days.row(day) is some(later) and Int(later.stage) >= Int(earlier.stage)
    }
  }

  claim after.is_closed(closed)
}
