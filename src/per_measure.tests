// The prices of measures, through the routes.
import server/scenarios { anonymous, day, kill, start, wait }
import ./reading { measure_prices, read_items }
import ./scenes {
  Form, add_market, add_three_traders, add_trader, all_report, log_in, open_markets, set_measures,
  with_server,
}
import ./units

with scenarios

test "a price lists every measure on all three routes, also after a restart" {
  with_server(() => {
    traders = add_three_traders(open_markets())
    all_report(traders, Form { product: "maize", quantity: 2, measure: "sack", amount: 5_400 })
    wait(10h)
    if each(false, true) {
      kill()
      start([])
    }

    expect read_items("town", "maize") == [
      `{"basis":"observed","market":"town","product":"maize","day":"2027-03-01","tier":"all",`
        + `"per_measure":{"kg":{"kilograms":1.000,"price":30.00},`
        + `"tin":{"kilograms":18.000,"price":540.00},"sack":{"kilograms":90.000,"price":2700.00}},`
        + `"price":30.00,"reports":3,"sales":3,"trimmed_reports":0,"traders":3,"capped_traders":0}`,
    ]
  })
}

test "a measure's price comes from the price as shown, and is rounded half up" {
  with_server(() => {
    traders = add_three_traders(open_markets())
    set_measures("town", "beans", [("sack", 90), ("tin", 2.125), ("cup", 0.5), ("pinch", 0.01)])
    all_report(traders, Form { product: "beans", measure: "sack", amount: 3_000 })
    wait(10h)
    expect measure_prices("town", "beans")
      == ["observed 33.33: sack 2999.70, tin 70.83, cup 16.67, pinch 0.33"]
  })
}

test "both prices of a split product list all of its measures" {
  with_server(() => {
    admin = open_markets()
    set_measures("town", "millet", [("tin", 2), ("sack", 90)], wholesale_from: 50)
    traders = List.filled_by(7, i => add_trader(admin, "trader-{i}", ["town"]))
    all_report(traders[..3], Form {
      product: "millet",
      quantity: 10,
      measure: "sack",
      amount: 27_000,
    })

    all_report(traders[3..], Form { product: "millet", measure: "tin", amount: 90 })
    wait(10h)
    expect measure_prices("town", "millet")
      == ["observed 30.00: tin 60.00, sack 2700.00", "observed 45.00: tin 90.00, sack 4050.00"]
  })
}

test "a fallback is in the measures of its own market, and its sources are by the kilogram" {
  set_time_limit(120s)
  with_server(() => {
    admin = log_in("boss")
    add_market(admin, "town")
    add_market(admin, "hill", nearby: ["town"])
    set_measures("town", "rice", [("sack", 90), ("tin", 18)])
    set_measures("hill", "rice", [("sack", 100), ("crate", 25)])
    traders = ["ann", "bo", "cy"].map(name => add_trader(admin, name, ["town", "hill"]))
    in_town = Form { product: "rice", measure: "sack", amount: 2_700 }
    for date in ["2027-03-01", "2027-03-02", "2027-03-03"] {
      all_report(traders, Form { ..in_town, day: date })
      all_report(traders, Form { ..in_town, day: date, market: "hill", amount: 2_800 })
      wait(day)
    }

    all_report(traders, Form { ..in_town, day: "2027-03-04", amount: 2_880 })
    wait(day * 2)
    expect measure_prices("town", "rice", "2027-03-04")
      == ["observed 32.00: sack 2880.00, tin 576.00"]
    expect measure_prices("hill", "rice", "2027-03-04")
      == ["nearby_markets 30.00: sack 3000.00, crate 750.00"]
    expect measure_prices("hill", "rice", "2027-03-05")
      == ["earlier_day 28.00: sack 2800.00, crate 700.00"]
    expect anonymous().get("/markets/hill/prices?day=2027-03-04").json_at("items.0.sources")
      == `[{"market":"town","tier":"all","observed_price":32.00,"usual_difference":-2.00,`
        + `"shared_days":3}]`
  })
}

test "an unavailable item has no measures" {
  with_server(() => {
    _ = open_markets()
    set_measures("town", "peas", [("sack", 90)])
    wait(10h)
    expect read_items("town", "peas") == [
      `{"basis":"unavailable","market":"town","product":"peas","day":"2027-03-01","tier":"all"}`,
    ]
  })
}

test "the highest and lowest prices are shown in the lightest and heaviest measures" {
  with_server(() => {
    traders = add_three_traders(open_markets())
    set_measures("town", "saffron", [("pinch", 0.01), ("tonne", 1_000)])
    all_report(traders, Form {
      product: "saffron",
      quantity: 0.01,
      measure: "pinch",
      amount: 1_000_000_000,
    })

    wait(day)
    all_report(traders, Form {
      day: "2027-03-02",
      product: "saffron",
      measure: "tonne",
      amount: 0.01,
    })

    wait(day)
    expect measure_prices("town", "saffron")
      == ["observed 10000000000000.00: pinch 100000000000.00, tonne 10000000000000000.00"]
    expect measure_prices("town", "saffron", "2027-03-02")
      == ["observed 0.00: pinch 0.00, tonne 0.00"]
  })
}

test "a page's limit counts items, and not their measures" {
  with_server(() => {
    traders = add_three_traders(open_markets())
    set_measures(
      "town",
      "salt",
      List.filled_by(100, i => ("m{i + 1}", Kilograms.units(1_000 * (i + 1)))),
    )
    all_report(traders, Form { product: "salt", measure: "m1", amount: 30 })
    wait(10h)
    page = anonymous().get("/prices/salt?limit=1")
    expect page.int_at("items.size") == 1 and page.json_at("next") == "null"
    entries = List.filled_by(
      100,
      i => `"m`
        + "{i + 1}"
        + `":{"kilograms":`
        + "{i + 1}"
        + `.000,"price":`
        + "{30 * (i + 1)}"
        + ".00}",
    )
    expect page.json_at("items.0.per_measure") == "\{{entries.join(",")}}"
  })
}
