// Split products, through the routes.
import server/scenarios { TestClient, anonymous, day, kill, start, wait }
import ./reading { listed, read_pages }
import ./scenes {
  Form, add_market, add_three_traders, add_trader, first_day, log_in, maize_listing, open_markets,
  per_maize_measure, sack, sell, set_product, split_maize, with_server,
}
import ./units { Money }
import ./upgrade { with_old_data }

with scenarios

// Three stores sell sacks at 30, and four stalls sell tins at 45.
fn sell_sacks_and_tins(admin: TestClient, date: Str = first_day) {
  for i in 0..7 {
    form = if i < 3 {
      Form { ..sack("town", 27_000, date), quantity: 10 }
    } else {
      Form { ..sack("town", 90, date), measure: "tin" }
    }

    expect form.file(add_trader(admin, "trader-{i}", ["town"])).status() == 201
  }
}

test "a split product has two prices, even if it's split after the reports were filed" {
  with_server(() => {
    admin = log_in("boss")
    add_market(admin, "town")
    split_maize("town", if each(true, false) { 50 } else { none })
    sell_sacks_and_tins(admin)
    split_maize("town", 50)
    wait(10h)

    both = `{"basis":"observed","market":"town","product":"maize","day":"2027-03-01",`
    expect read_pages("/prices/maize?") == [
      both
        + `"tier":"wholesale","wholesale_from":50.000,`
        + per_maize_measure(30, tin: 2)
        + `"price":30.00,"reports":3,"sales":3,"trimmed_reports":0,"traders":3,"capped_traders":0}`,
      both
        + `"tier":"retail","wholesale_from":50.000,`
        + per_maize_measure(45, tin: 2)
        + `"price":45.00,"reports":4,"sales":4,"trimmed_reports":0,"traders":4,"capped_traders":0}`,
    ]
  })
}

test "a report's tier goes by its measure as it stands at closing" {
  with_server(() => {
    admin = open_markets()
    split_maize("town", 50)
    [ann, bo, cy] = add_three_traders(admin)
    for trader in [ann, bo] {
      expect Form { ..sack("town", 270_000), quantity: 100 }.file(trader).status() == 201
    }

    expect Form { ..sack("town", 1_950), quantity: 25, measure: "tin" }.file(cy).status() == 201
    is_corrected = each(false, true)
    if is_corrected {
      set_product(admin, "town", "maize", maize_listing(50, tin: 1.999))
    }

    wait(10h)
    expect listed("/markets/town/prices?", ["basis", "price"])
      == [if is_corrected { "unavailable" } else { "observed 31.80" }, "unavailable"]
  })
}

// Begins on March 2, with the town's unsplit maize observed at 33 the day before. It ends with that
// day's tin, or the day would be passed over.
fn split_for_three_days(first_tin: Kilograms) {
  split_maize("town", 50)
  wait(day)
  sell_sacks_and_tins(log_in("boss"), "2027-03-03")
  wait(day)
  split_maize("town", 100)
  wait(day)
  set_product(log_in("boss"), "town", "maize", maize_listing(none, first_tin))
  wait(day)

  expect_five_days()
  kill()
  start([])
  wait(1m)
  expect_five_days()
}

fn expect_five_days() {
  fields: List<Str> = ["day", "tier", "wholesale_from", "basis", "price", "observed_on"]
  past = listed("/prices/maize/town?", fields)
  expect past == [
    "2027-03-05 all earlier_day 33.00 2027-03-01",
    "2027-03-04 wholesale 100.000 earlier_day 30.00 2027-03-03",
    "2027-03-04 retail 100.000 earlier_day 45.00 2027-03-03",
    "2027-03-03 wholesale 50.000 observed 30.00",
    "2027-03-03 retail 50.000 observed 45.00",
    "2027-03-02 wholesale 50.000 unavailable",
    "2027-03-02 retail 50.000 unavailable",
    "2027-03-01 all observed 33.00",
  ]
  expect listed("/prices/maize/town?tier=retail&", fields) == [0, 2, 4, 6, 7].map(i => past[i])
  expect listed("/prices/maize/town?tier=wholesale&", fields) == [0, 1, 3, 5, 7].map(i => past[i])
  for path in ["/prices/maize", "/markets/town/prices"] {
    expect listed("{path}?day=2027-03-03&", fields) == past[3..5]
    expect listed("{path}?day=2027-03-01&", fields) == past[7..]
  }
}

test "each tier keeps its own history, and a past day keeps its tiers" {
  with_server(() => {
    admin = log_in("boss")
    add_market(admin, "town")
    split_maize("town", none)
    for name in ["ann", "bo", "cy"] { _ = sell(add_trader(admin, name, ["town"]), "town", 2_970) }
    wait(day)
    split_for_three_days(first_tin: 2)
  })
}

test "ending a split finds the prices of the release before tiers" {
  with_old_data(() => split_for_three_days(first_tin: 18))
}

test "a farmer sees what a sack fetches at every market, and which tier an estimate rests on" {
  set_time_limit(120s)
  with_server(() => {
    admin = log_in("boss")
    add_market(admin, "town")
    add_market(admin, "lake", nearby: ["town"])
    add_market(admin, "hill", nearby: ["town", "lake"])
    markets: List<Str> = ["hill", "lake", "town"]
    for market in markets {
      split_maize(market, if market == "lake" { none } else { 50 })
    }

    traders = ["ann", "bo", "cy"].map(name => add_trader(admin, name, markets))
    sacks: List<(Text, Money)> = [("hill", 2_520), ("lake", 2_970), ("town", 2_700)]
    for date in 1..=3 {
      for trader in traders {
        for (market, amount) in sacks { _ = sell(trader, market, amount, "2027-03-0{date}") }
      }

      wait(day)
    }

    for trader in traders { _ = sell(trader, "town", 2_880, "2027-03-04") }
    wait(day)
    expect listed("/prices/maize?day=2027-03-03&tier=wholesale&", ["market", "price"])
      == ["hill 28.00", "lake 33.00", "town 30.00"]
    expect anonymous().get("/markets/lake/prices").json_at("items.0.sources")
      == `[{"market":"town","tier":"wholesale","observed_price":32.00,"usual_difference":3.00,`
        + `"shared_days":3}]`
  })
}

test "whatever fails during closing, both tiers appear together and are right" {
  set_time_limit(5m)
  with_server(() => {
    admin = log_in("boss")
    add_market(admin, "town")
    split_maize("town", 50)
    sell_sacks_and_tins(admin)
    simulate(() => {
      scenarios.move_clock(9h)
      wait(3s)
      meanwhile = anonymous().get("/prices/maize/town")
      if meanwhile.end is :status(200) { expect meanwhile.int_at("items.size") is 0 | 2 }
    })

    wait(2m)
    expect listed("/prices/maize?", ["tier", "price"]) == ["wholesale 30.00", "retail 45.00"]
  })
}
