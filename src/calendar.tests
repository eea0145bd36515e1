import server/scenarios { anonymous, day, move_clock, start, wait }
import ./main
import ./scenes { add_three_traders, add_trader, log_in, open_markets, sell }

with scenarios

// From a day in March 2027 to the same date in 2028.
const year = day * 366

// Begins on the morning of 2027-03-01, with the day before published.
fn on_second_morning(scene: fn()) {
  scenarios.run(main.main, autostart: false, () => {
    move_clock(-day)
    start(["ADMIN_NAME=boss", "ADMIN_PASSWORD=boss password"])
    wait(day)
    scene()
  })
}

test "a clock that was a year ahead costs no trading day" {
  on_second_morning(() => {
    for trader in add_three_traders(open_markets()) { _ = sell(trader, "town", 2_700) }

    move_clock(year)
    if each(false, true) { start([]) }
    wait(1m)
    expect anonymous().get("/status").text_at("latest_published") == "2027-02-28"

    move_clock(-year)
    _ = sell(add_trader(log_in("boss"), "di", ["town"]), "town", 2_700)
    wait(9h)
    expect anonymous().get("/prices/maize").json_at("items.0")
      == `{"basis":"observed","market":"town","product":"maize","day":"2027-03-01","price":30.00,`
        + `"reports":4,"sales":4,"trimmed_reports":0,"traders":4,"capped_traders":0}`
  })
}
