import tasks
import server/scenarios { anonymous, kill, start, wait }
import ./reading { measure_prices, read_items }
import ./samples { march }
import ./scenes { add_three_traders, open_markets, sell, set_measures, with_server }
import ./state { correct_sack, publish_through }
import ./units { Kilograms }

test "a day has the measures that it closed with, however often they're corrected" {
  var state = State {}
  corrections: List<List<Kilograms>> = [[80, 90], [], [95, 100], [100], [85, 100], [90]]
  for closed_days, weights in corrections {
    for weight in weights { correct_sack(edit state, weight) }
    publish_through(edit state, closed_days + 1)
  }

  correct_sack(edit state, 50)
  sacks = [1, 2, 3, 4, 5, 6].map(day => {
    measures_at_closing(state, Lot { market: "town", product: "maize", day: march(day) })["sack"]
  })

  expect sacks == [90, 90, 100, 100, 100, 90]
}

test "a published price stays as it is when measures are corrected or added" with scenarios {
  with_server(() => {
    traders = add_three_traders(open_markets())
    for trader in traders { _ = sell(trader, "town", 2_700) }
    wait(10h)
    published = read_items("town", "maize")
    sacks: List<Kilograms> = [95, 100]
    for sack in sacks {
      set_measures("town", "maize", [("kg", 1), ("tin", 18), ("sack", sack), ("crate", 25)])
      expect read_items("town", "maize") == published
    }

    kill()
    start([])
    wait(14h)
    for trader in traders { _ = sell(trader, "town", 3_000, "2027-03-02") }
    wait(10h)
    expect read_items("town", "maize") == published
    expect measure_prices("town", "maize", "2027-03-02")
      == ["observed 30.00: kg 30.00, tin 540.00, sack 3000.00, crate 750.00"]
  })
}

test "whatever fails while corrections race with readers, a published price stays as it is"
    with scenarios {
  set_time_limit(5m)
  with_server(() => {
    admin = open_markets()
    for trader in add_three_traders(admin) { _ = sell(trader, "town", 2_700) }
    wait(10h)
    published = anonymous().get("/prices/maize").body
    _ = simulate(() => tasks.map_index(2, i => {
      form = `{"measures":{"kg":1,"tin":18,"sack":` + "{95 + i}}}"
      _ = admin.put("/markets/town/products/maize", form)
      meanwhile = anonymous().get("/prices/maize")
      if meanwhile.end is :status(200) { expect meanwhile.body == published }
    }))

    wait(2m)
    expect anonymous().get("/prices/maize").body == published
  })
}
