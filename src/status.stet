// The route that says whether reports are being taken.
import json { Json }
import settings
import time { Date }
import server/http { Anyone }
import server/verbs { Verbs }
import ./schedule { Schedule }
import ./state { database }

pub fn add_routes(edit router: http.Router<Text>) { router.read("GET /status", show) }

data Status { today: Date, closes_at: Moment, is_open: Bool, held: Bool, latest_published: Date? }
Status is Json { writes_null = true }

fn show(_: Anyone) -> Status {
  (schedule, now) = (settings.Given<Schedule>.get(), Clock.now())
  state = database.state()
  calendar = state.calendar
  today = schedule.day_at(now)
  Status {
    today,
    closes_at: schedule.closing_of(today),
    is_open: calendar.takes_reports(schedule, today, now),
    held: calendar.is_held(today),
    latest_published: calendar.latest_published(),
  }
}
