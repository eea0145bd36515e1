import json
import random
import tasks
import time { Date }
import server/scenarios { TestClient, anonymous, day, kill, move_clock, start, wait }
import ./main
import ./samples { march }
import ./scenes {
  add_three_traders, add_trader, log_in, open_markets, per_maize_measure, sack, sell, with_server,
}

with scenarios

// From a day in March 2027 to the same date in 2028.
const year = day * 366

// Begins on the morning of 2027-03-01, with the day before published.
fn on_second_morning(scene: fn()) {
  scenarios.run(main.main, autostart: false, () => {
    move_clock(-day)
    start(["ADMIN_NAME=boss", "ADMIN_PASSWORD=boss password"])
    wait(day)
    scene()
  })
}

fn status() -> Text {
  reply = anonymous().get("/status")
  ["held", "is_open", "latest_published"].map(name => "{name}: {reply.json_at(name)}").join(", ")
}

test "a clock that was a year ahead costs no trading day" {
  on_second_morning(() => {
    for trader in add_three_traders(open_markets()) { _ = sell(trader, "town", 2_700) }

    move_clock(year)
    if each(false, true) { start([]) }
    wait(1m)
    expect anonymous().get("/status").text_at("latest_published") == "2027-02-28"

    move_clock(-year)
    _ = sell(add_trader(log_in("boss"), "di", ["town"]), "town", 2_700)
    wait(9h)
    expect anonymous().get("/prices/maize").json_at("items.0")
      == `{"basis":"observed","market":"town","product":"maize","day":"2027-03-01","tier":"all",`
        + per_maize_measure(30)
        + `"price":30.00,"reports":4,"sales":4,"trimmed_reports":0,"traders":4,"capped_traders":0}`
  })
}

test "a held server takes no reports, but shows prices and lets people log in" {
  on_second_morning(() => {
    _ = add_trader(open_markets(), "ann", ["town"])
    id = sell(log_in("ann"), "town", 2_700).text_at("id")
    move_clock(year)
    wait(1m)
    expect status() == `held: true, is_open: false, latest_published: "2027-02-28"`

    ann = log_in("ann")
    for date in ["2027-03-01", "2028-03-01"] {
      refusal = sack("town", 2_700, date).file(ann)
      expect refusal.status() == 409 and refusal.contains("not_open")
    }

    expect ann.delete("/reports/{id}").status() == 409
    for path in ["/prices/maize", "/healthz"] { expect anonymous().get(path).status() == 200 }

    // If this was real downtime, the missed days still need the markets as they stood.
    expect log_in("boss").delete("/markets/town/traders/ann").status() == 409

    move_clock(-year)
    expect status() == `held: false, is_open: true, latest_published: "2027-02-28"`
  })
}

test "the hold begins at midnight in the markets' zone" {
  (hours, expected) = each(
    (11h, `held: false, is_open: false, latest_published: "2027-03-08"`),
    (12h, `held: true, is_open: false, latest_published: null`),
  )
  scenarios.run(main.main, settings: ["TIME_ZONE=Africa/Nairobi"], () => {
    move_clock(day * 7 + hours)
    wait(1m)
    expect status() == expected
  })
}

fn confirm(client: TestClient, today: Str) -> Int {
  client.post("/catch-up", json.object().put("today", today).finish()).status()
}

// The server stops on the morning of 2027-03-01, once three traders have reported.
fn after_downtime(days: Int, scene: fn()) {
  with_server(() => {
    for trader in add_three_traders(open_markets()) { _ = sell(trader, "town", 2_700) }
    kill()
    move_clock(day * days)
    start([])
    wait(2m)
    scene()
  })
}

test "seven days of downtime need no admin" {
  after_downtime(7, () => {
    expect status() == `held: false, is_open: true, latest_published: "2027-03-07"`
    expect confirm(log_in("boss"), "2027-03-08") == 409
  })
}

test "after eight days of downtime, the missed days close once an admin confirms the date" {
  after_downtime(8, () => {
    (admin, ann) = (log_in("boss"), log_in("ann"))
    expect confirm(anonymous(), "2027-03-09") == 401 and confirm(ann, "2027-03-09") == 403
    for wrong in ["2027-03-08", "2027-03-10"] { expect confirm(admin, wrong) == 409 }
    expect status() == "held: true, is_open: false, latest_published: null"

    expect confirm(admin, "2027-03-09") == 200
    if each(false, true) {
      kill()
      start([])
    }

    wait(3s)
    expect status() == `held: false, is_open: true, latest_published: "2027-03-08"`
    expect anonymous().get("/prices/maize?day=2027-03-01").json_at("items.0.price") == "30.00"
    _ = sell(ann, "town", 2_700, "2027-03-09")

    move_clock(year)
    wait(1m)
    expect status() == `held: true, is_open: false, latest_published: "2027-03-08"`
  })
}

test "of two confirmations that race, one is refused" {
  set_time_limit(5m)
  after_downtime(8, () => {
    admin = log_in("boss")
    statuses = simulate(only: [], () => tasks.map_index(2, _ => confirm(admin, "2027-03-09")))
    expect statuses.sorted() == [200, 409]
  })
}

test "whatever fails, a confirmation that was acknowledged gets the missed days closed" {
  set_time_limit(5m)
  after_downtime(8, () => {
    admin = log_in("boss")
    reply = simulate(() => admin.post("/catch-up", `{"today":"2027-03-09"}`))
    if reply.end is not :status(200) { _ = confirm(admin, "2027-03-09") }
    wait(2m)
    expect status() == `held: false, is_open: true, latest_published: "2027-03-08"`
  })
}

fn date_after(days: Int) -> Date { march(1).plus_days(days) else panic("it's a date") }

test "the hold follows README.md through any jumps, restarts and confirmations" {
  set_time_limit(5m)
  on_second_morning(() => {
    // The days are counted from 2027-03-01.
    var rng = random.new(u64(each(0..6))), today = 0, unpublished = 0, confirmed = List<Int>()
    for _ in 0..12 {
      jump = [-9, -1, 1, 6, 7, 8, 9][rng.below(7)]
      move_clock(day * jump)
      today += jump
      if rng.below(3) == 0 { start([]) }

      var held = today > unpublished + 7 and confirmed.all(date => today > date + 7)
      if rng.below(2) == 0 {
        expect confirm(log_in("boss"), "{date_after(today)}") == if held { 200 } else { 409 }
        if held { confirmed.push(today) }
        held = false
      }

      wait(65s)
      if not held { unpublished = max(unpublished, today) }
      expect status()
        == "held: {held}, is_open: {today == unpublished}, latest_published: \"{date_after(unpublished - 1)}\""
    }
  })
}
