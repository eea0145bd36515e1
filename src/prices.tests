import json
import sim
import tasks
import time { Date }
import server/scenarios { TestClient, anonymous, day, kill, move_clock, start, wait }
import ./fixing { Published }
import ./per_measure { PerMeasure }
import ./plain
import ./reading { fixing_of, read_items, read_pages }
import ./report { Lot, Report, ReportKey }
import ./scenes {
  AnyQuantity, Form, add_three_traders, log_in, open_markets, per_maize_measure, sack, sell,
  sign_up, with_server,
}
import ./season { Event, Season }
import ./tier { Tier }
import ./units { Kilograms }

with scenarios

test "prices appear at closing, and say how they were reached" {
  with_server(() => {
    [ann, bo, cy] = add_three_traders(open_markets())

    // Ann's sack is the five tins that Bo bought.
    _ = sell(ann, "town", 2_700)
    expect Form { ..sack("town", 2_700), side: "bought", quantity: 5, measure: "tin" }.file(bo)
        .status()
      == 201
    _ = sell(cy, "town", 3_150)
    expect Form { ..sack("town", 3_150), measure: "tin" }.file(cy).status() == 201
    expect anonymous().get("/prices/maize").status() == 404
    expect anonymous().get("/prices/maize/town").int_at("items.size") == 0

    wait(10h)
    prices = anonymous().get("/prices/maize")
    expect prices.json_at("items.0")
      == `{"basis":"observed","market":"town","product":"maize","day":"2027-03-01","tier":"all",`
        + per_maize_measure(32)
        + `"price":32.00,"reports":4,"sales":3,"trimmed_reports":1,"traders":3,"capped_traders":1}`
    expect prices.json_at("items.1")
      == `{"basis":"unavailable","market":"village","product":"maize","day":"2027-03-01",`
        + `"tier":"all"}`
    expect anonymous().get("/markets/town/prices").json_at("items.0") == prices.json_at("items.0")
    expect anonymous().get("/status").text_at("latest_published") == "2027-03-01"

    for path in [
      "/prices/beans", "/prices/maize/port", "/markets/port/prices", "/prices/maize?day=2027-03-02",
      "/prices/maize?day=2027-02-28",
    ] {
      expect anonymous().get(path).status() == 404
    }
  })
}

test "a quiet market falls back on its neighbor, and then on its own last price" {
  set_time_limit(120s)
  with_server(() => {
    traders = add_three_traders(open_markets())
    for date in 1..=4 {
      for trader in traders {
        _ = sell(trader, "town", if date < 4 { 2_700 } else { 3_600 }, "2027-03-0{date}")
        if date < 4 { _ = sell(trader, "village", 2_250, "2027-03-0{date}") }
      }

      wait(day)
    }

    wait(day)
    newest = anonymous().get("/prices/maize/village?limit=2")
    expect newest.json_at("items.0")
      == `{"basis":"earlier_day","market":"village","product":"maize","day":"2027-03-05",`
        + `"tier":"all",`
        + per_maize_measure(25)
        + `"price":25.00,"observed_on":"2027-03-03"}`
    expect newest.json_at("items.1")
      == `{"basis":"nearby_markets","market":"village","product":"maize","day":"2027-03-04",`
        + `"tier":"all",`
        + per_maize_measure(35)
        + `"price":35.00,"sources":[{"market":"town","tier":"all",`
        + `"observed_price":40.00,"usual_difference":-5.00,"shared_days":3}]}`
    expect anonymous()
        .get("/prices/maize/village?from={newest.text_at("next")}")
        .int_at("items.size")
      == 3
    expect anonymous().get("/markets/village/prices?day=2027-03-04").json_at("items.0")
      == newest.json_at("items.1")
  })
}

test "days that ended while the server was down are closed when it starts" {
  with_server(() => {
    for trader in add_three_traders(open_markets()) { _ = sell(trader, "town", 2_700) }
    kill()
    wait(day * 3)
    start([])
    wait(1m)

    prices = anonymous().get("/prices/maize/town")
    expect [0, 1, 2].map(i => prices.text_at("items.{i}.basis"))
      == ["earlier_day", "earlier_day", "observed"]
  })
}

test "whatever fails during closing, the day's prices appear together and are right" {
  set_time_limit(5m)
  with_server(() => {
    for trader in add_three_traders(open_markets()) { _ = sell(trader, "town", 2_700) }
    simulate(() => {
      move_clock(9h)
      wait(3s)
      meanwhile = anonymous().get("/prices/maize")
      if meanwhile.end is :status(200) { expect meanwhile.int_at("items.size") == 2 }
    })

    wait(2m)
    prices = anonymous().get("/prices/maize")
    expect prices.json_at("items.0.price") == "30.00" and prices.int_at("items.0.reports") == 3
    expect prices.text_at("items.1.basis") == "unavailable"
  })
}

test "of the reports that race with closing, just the accepted ones are counted" {
  set_time_limit(5m)
  with_server(() => {
    traders = add_three_traders(open_markets())
    for trader in traders { _ = sell(trader, "town", 2_700) }
    closes_at =
      time.parse(anonymous().get("/status").text_at("closes_at")) else panic("it's a time")
    wait(closes_at - Clock.now() - 1s)

    // They're sent from 64 ms before closing to 64 ms after. A longer delay would make them all
    // late.
    sim.set_max_delay(2ms)
    statuses = simulate(only: [], () => tasks.map_index(9, i => {
      wait(closes_at - Clock.now() + 1ms * (i - 4).pow(3))
      sack("town", 2_700).file(traders[i % 3]).status()
    }))

    wait(1m)
    expect statuses.all(status => status is 201 | 409) and statuses[0] == 201 and statuses[8] == 409
    expect anonymous().get("/prices/maize").int_at("items.0.reports")
      == 3 + statuses.count(status => status == 201)
  })
}

test "a license that's revoked or a measure that's corrected after closing time changes no price" {
  with_server(() => {
    admin = open_markets()
    for trader in add_three_traders(admin) { _ = sell(trader, "town", 2_700) }

    // It's now past closing time, but the closing hasn't had its turn.
    move_clock(9h)
    late = if each(true, false) {
      admin.delete("/markets/town/traders/cy")
    } else {
      admin.put("/markets/town/products/maize", `{"measures":{"kg":1,"tin":18,"sack":45}}`)
    }

    wait(1m)
    prices = anonymous().get("/prices/maize")
    expect prices.text_at("items.0.basis") == "observed"
    expect prices.json_at("items.0.price") == "30.00" and late.status() == 409
  })
}

test "corrections that race with closing don't count, and can be sent again after it" {
  set_time_limit(5m)
  with_server(() => {
    admin = open_markets()
    for trader in add_three_traders(admin) {
      for market in ["town", "village"] { _ = sell(trader, market, 2_700) }
    }

    form = `{"measures":{"kg":1,"tin":18,"sack":45}}`
    paths = ["town", "village"].map(market => "/markets/{market}/products/maize")
    statuses = simulate(only: [], () => {
      move_clock(9h)
      tasks.map_index(2, i => admin.put(paths[i], form).status())
    })

    wait(1m)
    for i, status in statuses {
      expect anonymous().get("/prices/maize").json_at("items.{i}.price") == "30.00"
      expect status is 200 | 409 and admin.put(paths[i], form).status() == 200
      expect anonymous().get("/prices/maize").json_at("items.{i}.per_measure.sack.price")
        == "2700.00"
    }
  })
}

// Those who send a season's events to the server. `ids` has the id that it gave each report.
data Callers {
  admin: TestClient,
  traders: Map<Text, TestClient>,
  ids: Map<ReportKey, Text> = Map(),
}

fn Callers.send(edit self, event: Event) {
  match event {
    :set_market(market, nearby) => scenes.add_market(@admin, market, nearby)
    :set_product(market, product, listing) => scenes.set_product(@admin, market, product, listing)
    :grant(market, name) =>
      expect @admin.put("/markets/{market}/traders/{name}", "").status() == 204
    :revoke(market, name) =>
      expect @admin.delete("/markets/{market}/traders/{name}").status() == 204
    :file(key, report) => @ids[key] = form_of(key.0, report).file(@traders[key.1]).text_at("id")
    :withdraw(key) => expect @traders[key.1].delete("/reports/{@ids[key]}").status() == 204
  }
}

fn form_of(lot: Lot, report: Report) -> Form {
  Lot { market, product, .. } = lot
  Report { side, quantity, measure, amount, counterparty } = report
  Form {
    day: "{lot.day}",
    market,
    product,
    side: side.name,
    quantity: AnyQuantity.units(quantity.units),
    measure,
    amount,
    counterparty,
  }
}

data Split is json.Json { tier: Tier, wholesale_from: Kilograms? }

fn read_latest(lot: Lot, tier: Tier) -> Published {
  items = read_items(lot.market, lot.product, "{lot.day}", is_latest: true)
  item = items[if tier is :retail { 1 } else { 0 }]
  split = json.try_decode<Split>(item) else panic("an item has a tier")
  expect split.tier == tier
  Published { fixing: fixing_of(item), wholesale_from: split.wholesale_from }
}

data Priced is json.Json { day: Date, tier: Tier, per_measure: PerMeasure? }

// Reads every day so far, since a later change to the measures mustn't reach any of them.
fn expect_measures(trading: Season) {
  var seen = 0
  for (market, product) in Set.of(trading.closed_with.map((lot, _) => (lot.market, lot.product))) {
    for text in read_pages("/prices/{product}/{market}?") {
      item = json.try_decode<Priced>(text) else panic("a reply lists prices")
      lot = Lot { market, product, day: item.day }
      fixing = trading.prices[(lot, item.tier.name)].fixing
      expect item.per_measure == plain.per_measure(fixing, trading.closed_with[lot])
      seen += 1
    }
  }

  expect seen == trading.prices.size
}

test "the server publishes what the plain version does, day after day" {
  set_time_limit(5m)
  with_server(() => {
    traders = Map.of(season.traders, name => (name, sign_up(name)))
    var callers = Callers { admin: log_in("boss"), traders }, trading = Season(u64(each(0..8)))
    for _ in 0..6 {
      for event in trading.draw_day() { callers.send(event) }
      wait(day)
      trading.expect_closing(read_latest)
    }

    expect_measures(trading)
  })
}
