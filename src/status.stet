// The routes that say whether reports are being taken, and that end a hold.
import error
import json { Json }
import settings
import time { Date }
import server/http { Anyone, Request, Response, Staff }
import server/verbs { Verbs }
import ./calendar { Calendar }
import ./closing
import ./schedule { Schedule }
import ./state { database }

pub fn add_routes(edit router: http.Router<Text>) {
  router.read("GET /status", show)
  router.write("POST /catch-up", catch_up)
}

data Status { today: Date, closes_at: Moment, is_open: Bool, held: Bool, latest_published: Date? }
Status is Json { writes_null = true }

fn status_at(calendar: Calendar, now: Moment) -> Status {
  schedule = settings.Given<Schedule>.get()
  today = schedule.day_at(now)
  Status {
    today,
    closes_at: schedule.closing_of(today),
    is_open: calendar.takes_reports(schedule, today, now),
    held: calendar.is_held(today),
    latest_published: calendar.latest_published(),
  }
}

fn show(_: Anyone) -> Status {
  now = Clock.now()
  state = database.state()
  status_at(state.calendar, now)
}

data Confirmation is Json { today: Date }

fn catch_up(admin: Staff<Text>, request: Request, confirmation: Confirmation) -> Response {
  database.write(request, admin, (state, tx) => {
    Status { today, held, .. } = status_at(state.calendar, tx.now)
    if not held {
      fail error.conflict("the server isn't held", code: "not_held")
    }

    if confirmation.today != today {
      fail error.conflict("that isn't the server's date today", code: "wrong_date")
    }

    closing.catch_up(edit state, today)
    http.json_of(200, status_at(state.calendar, tx.now))
  })
}
