// Starts the server on data from the release before tiers, whose server wrote it in a scene:
// - On February 26 to 28, beans were observed at 28 at the hill, and 33 at the nearby lake.
// - On March 1, they were at 36 at the lake, and maize was at 33 in town.
// - On March 2, which is still open, Ann, Bo and Cy each reported beans at 40 at the lake.
import server/scenarios { anonymous, day, move_clock, start, wait }
import ./main
import ./scenes { log_in }

with scenarios

const old_files = embed "before_tiers/"

// The scene begins on March 2, at about 10:00.
pub fn with_old_data(scene: fn()) {
  scenarios.run(main.main, autostart: false, files: old_files, () => {
    move_clock(day + 1h)
    start(["DATA=saved_data"])
    wait(1m)  // It listens once the data is upgraded.
    scene()
  })
}

test "old prices and their sources read as the tier `all`" {
  with_old_data(() => {
    if each(false, true) { start([]) }
    wait(1m)
    prices = anonymous().get("/prices/beans")
    expect prices.json_at("items.0")
      == `{"basis":"nearby_markets","market":"hill","product":"beans","day":"2027-03-01",`
        + `"tier":"all","per_measure":{"sack":{"kilograms":100.000,"price":3100.00}},`
        + `"price":31.00,"sources":[{"market":"lake","tier":"all",`
        + `"observed_price":36.00,"usual_difference":-5.00,"shared_days":3}]}`
    expect prices.json_at("items.1")
      == `{"basis":"observed","market":"lake","product":"beans","day":"2027-03-01","tier":"all",`
        + `"per_measure":{"sack":{"kilograms":100.000,"price":3600.00}},`
        + `"price":36.00,"reports":3,"sales":3,"trimmed_reports":0,"traders":3,"capped_traders":0}`
    expect anonymous().get("/prices/beans/hill").int_at("items.size") == 4
  })
}

test "old reports still count, and old prices are still evidence" {
  with_old_data(() => {
    expect log_in("ann").get("/reports").int_at("items.size") == 9
    wait(day)
    beans = anonymous().get("/prices/beans?day=2027-03-02")
    expect beans.json_at("items.0.price") == "35.00" and beans.json_at("items.1.price") == "40.00"
    expect anonymous().get("/prices/maize").text_at("items.0.observed_on") == "2027-03-01"
  })
}

test "old prices keep the measures that they had at the upgrade" {
  with_old_data(() => {
    published = anonymous().get("/prices/beans/hill").body
    correction = log_in("boss").put("/markets/hill/products/beans", `{"measures":{"sack":50}}`)
    expect correction.status() == 200
    expect anonymous().get("/prices/beans/hill").body == published

    wait(day)
    past = anonymous().get("/prices/beans/hill")
    expect past.text_at("items.0.basis") == "unavailable"
    expect [1, 4].map(i => past.json_at("items.{i}.per_measure.sack.price"))
      == ["3100.00", "2800.00"]
  })
}
