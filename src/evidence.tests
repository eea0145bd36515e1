// Which days serve a fallback after a measure is corrected, through the routes.
import server/scenarios { day, wait }
import ./reading { fixing_of, listed, measure_prices, read_items }
import ./samples { basis_of }
import ./scenes {
  Form, add_market, add_three_traders, add_trader, all_report, log_in, open_markets, sale, sell,
  set_measures, with_server,
}

with scenarios

// Reads the one item of an unsplit product.
fn read_basis(market: Str, product: Str, date: Str) -> Text {
  basis_of(fixing_of(read_items(market, product, date)[0]))
}

test "a price isn't carried past the correction of a mistyped sack, and its day keeps it" {
  with_server(() => {
    admin = log_in("boss")
    add_market(admin, "town")
    set_measures("town", "maize", [("sack", 9)])
    for name in ["ann", "bo", "cy"] { _ = sell(add_trader(admin, name, ["town"]), "town", 2_700) }
    wait(day)
    set_measures("town", "maize", [("sack", 90)])
    wait(day)
    expect read_basis("town", "maize", "2027-03-02") == "unavailable"
    expect measure_prices("town", "maize") == ["observed 300.00: sack 2700.00"]
    expect read_items("town", "maize")[0].contains(`"sack":{"kilograms":9.000,`)
  })
}

test "a day isn't shared if either market has since corrected a measure" {
  set_time_limit(120s)
  with_server(() => {
    admin = log_in("boss")
    add_market(admin, "town")
    add_market(admin, "hill", nearby: ["town"])
    set_measures("town", "maize", [("sack", 90)])
    set_measures("town", "beans", [("sack", 100)])
    set_measures("hill", "maize", [("sack", 9)])
    set_measures("hill", "beans", [("sack", 90)])
    traders = ["ann", "bo", "cy"].map(name => add_trader(admin, name, ["town", "hill"]))
    for date in 1..=8 {
      if date == 4 {
        set_measures("hill", "maize", [("sack", 90)])
        set_measures("town", "beans", [("sack", 90)])
      }

      for product in ["maize", "beans"] {
        sale = Form { day: "2027-03-0{date}", product, measure: "sack", amount: 2_700 }
        all_report(traders, Form { ..sale, amount: if date == 8 { 2_880 } else { 2_700 } })
        if date % 4 != 0 {
          all_report(traders, Form { ..sale, market: "hill", amount: 2_520 })
        }
      }

      wait(day)
    }

    expect read_basis("hill", "maize", "2027-03-04") == "unavailable"
    expect read_basis("hill", "beans", "2027-03-04") == "earlier_day 28.00 (2027-03-03)"
    for product in ["maize", "beans"] {
      expect read_basis("hill", product, "2027-03-08")
        == "nearby_markets 30.00 (town all, -2.00, 3 days)"
    }
  })
}

test "a day still serves once its weights are set back, or a measure is added" {
  with_server(() => {
    traders = add_three_traders(open_markets())
    for product in ["beans", "rice"] {
      set_measures("town", product, [("sack", 90)])
      all_report(traders, Form { product, measure: "sack", amount: 2_700 })
    }

    wait(day)
    set_measures("town", "beans", [("sack", 9)])
    set_measures("town", "beans", [("sack", 90)])
    set_measures("town", "beans", [("sack", 90), ("tin", 18)])
    set_measures("town", "rice", [("sack", 9)])
    all_report(traders, Form { day: "2027-03-02", product: "rice", measure: "sack", amount: 2_700 })
    wait(day)
    set_measures("town", "rice", [("sack", 90)])
    wait(day)
    expect read_basis("town", "beans", "2027-03-02") == "earlier_day 30.00 (2027-03-01)"
    expect read_basis("town", "rice", "2027-03-03") == "earlier_day 30.00 (2027-03-01)"
  })
}

test "a gram's change to an unused measure passes over both tiers, but a new order doesn't" {
  with_server(() => {
    admin = log_in("boss")
    add_market(admin, "town")
    set_measures("town", "maize", [("kg", 1), ("crate", 25)], wholesale_from: 50)
    traders = ["ann", "bo", "cy"].map(name => add_trader(admin, name, ["town"]))
    for form in [sale(100, 3_000), sale(2, 90)] { all_report(traders, form) }
    wait(day)
    set_measures("town", "maize", [("kg", 1), ("crate", 25.001)], wholesale_from: 50)
    wait(day)
    set_measures("town", "maize", [("crate", 25), ("kg", 1)], wholesale_from: 50)
    wait(day)
    expect listed("/prices/maize/town?", ["day", "tier", "basis", "price", "observed_on"]) == [
      "2027-03-03 wholesale earlier_day 30.00 2027-03-01",
      "2027-03-03 retail earlier_day 45.00 2027-03-01",
      "2027-03-02 wholesale unavailable",
      "2027-03-02 retail unavailable",
      "2027-03-01 wholesale observed 30.00",
      "2027-03-01 retail observed 45.00",
    ]
  })
}
