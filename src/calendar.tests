import server/scenarios { anonymous, day, move_clock, start, wait }
import ./main
import ./scenes { add_three_traders, add_trader, log_in, open_markets, sack, sell }

with scenarios

// From a day in March 2027 to the same date in 2028.
const year = day * 366

// Begins on the morning of 2027-03-01, with the day before published.
fn on_second_morning(scene: fn()) {
  scenarios.run(main.main, autostart: false, () => {
    move_clock(-day)
    start(["ADMIN_NAME=boss", "ADMIN_PASSWORD=boss password"])
    wait(day)
    scene()
  })
}

fn status() -> Text {
  reply = anonymous().get("/status")
  ["held", "is_open", "latest_published"].map(name => "{name}: {reply.json_at(name)}").join(", ")
}

test "a clock that was a year ahead costs no trading day" {
  on_second_morning(() => {
    for trader in add_three_traders(open_markets()) { _ = sell(trader, "town", 2_700) }

    move_clock(year)
    if each(false, true) { start([]) }
    wait(1m)
    expect anonymous().get("/status").text_at("latest_published") == "2027-02-28"

    move_clock(-year)
    _ = sell(add_trader(log_in("boss"), "di", ["town"]), "town", 2_700)
    wait(9h)
    expect anonymous().get("/prices/maize").json_at("items.0")
      == `{"basis":"observed","market":"town","product":"maize","day":"2027-03-01","price":30.00,`
        + `"reports":4,"sales":4,"trimmed_reports":0,"traders":4,"capped_traders":0}`
  })
}

test "a held server takes no reports, but shows prices and lets people log in" {
  on_second_morning(() => {
    _ = add_trader(open_markets(), "ann", ["town"])
    id = sell(log_in("ann"), "town", 2_700).text_at("id")
    move_clock(year)
    wait(1m)
    expect status() == `held: true, is_open: false, latest_published: "2027-02-28"`

    ann = log_in("ann")
    for date in ["2027-03-01", "2028-03-01"] {
      refusal = sack("town", 2_700, date).file(ann)
      expect refusal.status() == 409 and refusal.contains("not_open")
    }

    expect ann.delete("/reports/{id}").status() == 409
    for path in ["/prices/maize", "/healthz"] { expect anonymous().get(path).status() == 200 }

    // If this was real downtime, the missed days still need the markets as they stood.
    expect log_in("boss").delete("/markets/town/traders/ann").status() == 409

    move_clock(-year)
    expect status() == `held: false, is_open: true, latest_published: "2027-02-28"`
  })
}

test "the hold begins at midnight in the markets' zone" {
  (hours, expected) = each(
    (11h, `held: false, is_open: false, latest_published: "2027-03-08"`),
    (12h, `held: true, is_open: false, latest_published: null`),
  )
  scenarios.run(main.main, settings: ["TIME_ZONE=Africa/Nairobi"], () => {
    move_clock(day * 7 + hours)
    wait(1m)
    expect status() == expected
  })
}
