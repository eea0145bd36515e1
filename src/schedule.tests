fn schedule_in(place: Str, closes_at: Str) -> Schedule {
  Schedule {
    local: tzdata.load(place) else panic("that's a zone"),
    closes_at: parse_closing(closes_at) else panic("that's a time"),
  }
}

fn date(text: Str) -> Date { Date.read(text) else panic("that's a date") }

fn moment(text: Str) -> Moment { time.parse(text) else panic("that's a moment") }

test "a day is open from local midnight until just before closing" {
  (nairobi, day) = (schedule_in("Africa/Nairobi", "18:00"), date("2027-03-02"))
  expect not nairobi.is_open(day, moment("2027-03-01T20:59:59.999Z"))
  expect nairobi.is_open(day, moment("2027-03-01T21:00:00Z"))
  expect nairobi.is_open(day, moment("2027-03-02T14:59:59.999Z"))
  expect not nairobi.is_open(day, moment("2027-03-02T15:00:00Z"))
}

test "a closing time that the clocks skip or repeat falls at its later reading" {
  berlin = schedule_in("Europe/Berlin", "02:30")
  expect berlin.closing_of(date("2027-03-28")) == moment("2027-03-28T01:30:00Z")
  expect berlin.closing_of(date("2027-10-31")) == moment("2027-10-31T01:30:00Z")
}

expect parse_closing(each("00:00", "25:00", "dusk", "")) is none
