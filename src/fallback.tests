import ./samples { march, observed_at }

fn days_ago(days: Int) -> Date { march(1).plus_days(-days) else panic("that's a date") }

// Each pair says how many days ago a price was observed.
fn history(market: Str, prices: [(Int, Price)]) -> History {
  History(market, :all, Map.of(prices, ((age, price)) => (days_ago(age), observed_at(price))))
}

fn village_price(own: [(Int, Price)], nearby: [History]) -> Fixing {
  fall_back(days_ago(0), history("village", own), nearby)
}

const steady: List<(Int, Price)> = [(1, 30), (2, 30), (3, 30)]

fn yesterday_at(price: Price) -> Fixing {
  :earlier_day(Carried { price, observed_on: days_ago(1) })
}

test "the usual difference is the median, which one odd day doesn't move" {
  town = history("town", [(0, 50), (1, 34), (2, 35), (3, 90)])
  source = Source { market: "town", observed_price: 50, usual_difference: -5, shared_days: 3 }
  expect village_price(steady, [town]) == :nearby_markets(Estimate { price: 45, sources: [source] })
}

test "several nearby markets give the median of what they suggest" {
  today: List<Price> = [40, 45, 400]
  nearby = today.map(price => history("at {price}", [(0, price), (1, 30), (2, 30), (3, 30)]))
  expect village_price(steady, nearby[..2]) is :nearby_markets(of_two) and of_two.price == 42.5
  expect village_price(steady, nearby) is :nearby_markets(of_three) and of_three.price == 45
}

test "half a cent of a usual difference goes away from zero, and the estimate still adds up" {
  // The town's price on two of four shared days, and the difference and the estimate that follow.
  cases: List<(Price, Money, Price)> = [
    (29.99, 0.01, 50.01),
    (30.01, -0.01, 49.99),
    (30.03, -0.02, 49.98),
  ]
  for (lately, usual_difference, price) in cases {
    town = history("town", [(0, 50), (1, lately), (2, lately), (3, 30), (4, 30)])
    source = Source { market: "town", observed_price: 50, usual_difference, shared_days: 4 }
    expect village_price(steady + [(4, 30)], [town])
      == :nearby_markets(Estimate { price, sources: [source] })
  }
}

test "half a cent between two suggestions goes up" {
  today: List<Price> = [40.01, 40]
  nearby = today.map(price => history("at {price}", [(0, price), (1, 35), (2, 35), (3, 35)]))
  expect village_price(steady, nearby) is :nearby_markets(estimate) and estimate.price == 35.01
}

test "a usual difference needs three shared days in the 28 before" {
  for (age, counts) in [(28, true), (29, false), (-1, false)] {
    town = history("town", [(0, 50), (1, 35), (2, 35), (age, 35)])
    expect (village_price([(1, 30), (2, 30), (age, 30)], [town]) is :nearby_markets(_)) == counts
  }
}

test "a nearby market is no use unless it was observed on the day" {
  expect village_price(steady, [history("town", steady)]) == yesterday_at(30)
}

test "a nearby market never suggests a price of zero or less" {
  today: List<Price> = [20, 5]
  for price in today {
    expect village_price(steady, [history("town", [(0, price), (1, 50), (2, 50), (3, 50)])])
      == yesterday_at(30)
  }
}

test "a nearby market never suggests more than the highest price" {
  dearest: List<(Int, Price)> = [
    (1, 10_000_000_000_000),
    (2, 10_000_000_000_000),
    (3, 10_000_000_000_000),
  ]
  expect village_price(dearest, [history("town", steady + [(0, 30)])]) is :nearby_markets(_)
  expect village_price(dearest, [history("town", steady + [(0, 30.01)])]) is :earlier_day(_)
}

test "the latest observed price is carried for seven days" {
  expect village_price([(5, 20), (1, 30), (3, 25)], []) == yesterday_at(30)
  expect village_price([(7, 30)], []) is :earlier_day(_)
  expect village_price([(8, 30), (-1, 30)], []) is :unavailable
  expect village_price([], []) is :unavailable
}

test "a fallback is neither today's evidence nor a shared day" {
  var fixings = Map.of([0, 1, 2, 3], age => (days_ago(age), observed_at(35)))
  expect village_price(steady, [History("town", :all, fixings)]) is :nearby_markets(_)

  estimate = Fixing.nearby_markets(Estimate { price: 35, sources: [] })
  fixings[days_ago(each(0, 2))] = each(estimate, yesterday_at(35))
  expect village_price(steady, [History("town", :all, fixings)]) == yesterday_at(30)
}
