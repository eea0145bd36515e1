import ./report { Side }
import ./units { Amount, Money }

fn sold(trader: Str, kilograms: Int, price: Money) -> Weighed {
  Weighed {
    trader,
    side: :sold,
    counterparty: none,
    weight: kilograms * 1_000_000,
    amount: price * kilograms,
  }
}

fn bought(trader: Str, kilograms: Int, price: Money) -> Weighed {
  Weighed { ..sold(trader, kilograms, price), side: :bought }
}

fn three_traders() -> List<Weighed> {
  [sold("ann", 100, 30), sold("bo", 100, 32), sold("cy", 100, 34)]
}

expect observe([]) is none
expect observe(three_traders())?.price == 32

test "a larger sale counts for more" {
  expect observe(three_traders() + [sold("di", 200, 37)])?.price == 34
}

test "a sale that both sides report moves the price no further than one report of it" {
  expect observe(three_traders() + [sold("di", 200, 37), bought("ed", 200, 37)]) == Observation {
    price: 34,
    reports: 5,
    sales: 4,
    trimmed_reports: 0,
    traders: 5,
    capped_traders: 0,
  }
}

test "two traders aren't enough, however many sales they report" {
  expect observe(List.filled(50, sold("ann", 100, 30)) + List.filled(50, sold("bo", 100, 30)))
    is none
}

test "a trader whose reports were all trimmed doesn't support the price" {
  expect observe([sold("ann", 100, 30), sold("bo", 100, 32), sold("cy", 100, 340)]) is none
}

test "a price is trimmed once it's over 30% from the middle" {
  steady = ["ann", "bo", "cy"].map(trader => sold(trader, 100, 100))
  cases: List<(Money, Int)> = [(69.99, 1), (70, 0), (130, 0), (130.01, 1)]
  for (price, trimmed) in cases {
    expect observe(steady + [sold("di", 100, price)])?.trimmed_reports == trimmed
  }
}

test "a huge sale at a wild price is trimmed, and the honest ones aren't" {
  expect observe(three_traders() + [sold("di", 1_000_000, 90)]) == Observation {
    price: 32,
    reports: 4,
    sales: 4,
    trimmed_reports: 1,
    traders: 3,
    capped_traders: 0,
  }
}

test "a trader has 40% of the say, whether they report one huge sale or many" {
  count = each(1, 100)
  observed = observe(three_traders() + List.filled(count, sold("di", 10_000 / count, 42)))
  expect observed?.price == 36 and observed?.capped_traders == 1
}

test "a buyer's wild figure doesn't take the seller's report down with it" {
  seller = Weighed { ..sold("di", 200, 36), counterparty: "ed" }
  buyer = Weighed { ..bought("ed", 200, 900), counterparty: "di" }
  expect observe(three_traders() + [seller, buyer]) == Observation {
    price: 33,
    reports: 5,
    sales: 4,
    trimmed_reports: 1,
    traders: 4,
    capped_traders: 0,
  }
}

fn sack(trader: Str, side: Side, amount: Amount, naming: Text? = none) -> Weighed {
  Weighed { trader, side, counterparty: naming, weight: 90_000_000, amount }
}

fn expect_in_any_order(reports: [Weighed], price: Price, sales: Int, traders: EnoughTraders) {
  var filed = List<Weighed>()
  for report in reports { filed.insert(each(0..=filed.size), report) }
  expect observe(filed) == Observation {
    price,
    reports: reports.size,
    sales,
    trimmed_reports: 0,
    traders,
    capped_traders: 0,
  }
}

test "a disputed sale counts once, though its seller made another on the buyer's figures" {
  reports = [
    sack("ann", :sold, 2_800, naming: "bo"),
    sack("bo", :bought, 2_700, naming: "ann"),
    sack("ann", :sold, 2_700),
    sack("cy", :bought, 2_700),
    sack("di", :sold, 3_300),
  ]
  expect_in_any_order(reports, price: 32.41, sales: 3, traders: 4)
}

test "a disputed sale counts once, though its buyer made another on the seller's figures" {
  reports = [
    sack("ann", :sold, 2_700, naming: "bo"),
    sack("bo", :bought, 2_750, naming: "ann"),
    sack("cy", :sold, 2_700),
    sack("bo", :bought, 2_700),
    sack("di", :sold, 3_300),
  ]
  expect_in_any_order(reports, price: 32.32, sales: 3, traders: 4)
}

test "two pairs come before one that agrees on both names and figures" {
  reports = [
    sack("ann", :sold, 2_700, naming: "bo"),
    sack("bo", :bought, 2_600, naming: "ann"),
    sack("ann", :sold, 2_700),
    sack("bo", :bought, 2_700, naming: "ann"),
    sack("di", :sold, 3_300),
  ]
  expect_in_any_order(reports, price: 32.04, sales: 3, traders: 3)
}

test "two pairs come before one whose traders name each other" {
  reports = [
    sack("ann", :sold, 2_700, naming: "bo"),
    sack("bo", :bought, 2_700),
    Weighed { ..sack("ann", :sold, 5_400), weight: 180_000_000 },
    Weighed { ..sack("bo", :bought, 5_400, naming: "ann"), weight: 180_000_000 },
    sack("di", :sold, 3_300),
  ]
  expect_in_any_order(reports, price: 31.67, sales: 3, traders: 3)
}

test "reports that can't be one sale stay single" {
  reports = [
    sack("ann", :sold, 2_700, naming: "bo"),
    sack("cy", :bought, 2_700),
    sack("cy", :sold, 2_700),
    sack("bo", :bought, 2_750),
    sack("di", :sold, 3_300),
  ]
  expect_in_any_order(reports, price: 31.45, sales: 5, traders: 4)
}

type Kilos = Int where 1 <= it <= 2_000
type Shillings = Int where 50 <= it <= 150

test "nothing that one trader reports moves an agreed price by over 12%" (
  honest: [Kilos; 3],
  lies: List<(Kilos, Shillings, Bool)>,
) {
  var reports = List.filled_by(3, i => sold("{i}", honest[i], 100))
  for (kilograms, shillings, is_buying) in lies {
    lie = sold("rogue", kilograms, Money.units(shillings * 100))
    reports.push(Weighed { ..lie, side: if is_buying { :bought } else { :sold } })
  }

  expect observe(reports) is some(observed) and 88 <= observed.price <= 112
}

// A plain version of the method in README.md, for sales that only their sellers report. It uses
// floats, and finds the cap another way.
type Seller = ann | bo | cy | di | ed
data PlainQuote { price: F64, weight: F64 }

fn plain_mean(quotes: [PlainQuote]) -> F64 {
  quotes.sum(quote => quote.price * quote.weight) / quotes.sum(quote => quote.weight)
}

fn plain_median(quotes: [PlainQuote]) -> F64 {
  half = quotes.sum(quote => quote.weight) / 2.0
  upper = quotes.filter(quote => {
    quotes.filter(other => other.price <= quote.price).sum(other => other.weight) >= half - 1e-9
  })

  upper.min_by(quote => quote.price)?.price else panic("the highest price is one")
}

fn plain_traders(
  sales: [(Seller, Kilos, Shillings)],
  average: fn([PlainQuote]) -> F64,
) -> List<PlainQuote>? {
  var traders = List<PlainQuote>()
  for seller in Seller.all {
    own = sales
      .filter(sale => sale.0 == seller)
      .map(sale => PlainQuote { price: F64(sale.2), weight: F64(sale.1) * 1e6 })
    if own.size > 0 {
      traders.push(PlainQuote { price: average(own), weight: own.sum(quote => quote.weight) })
    }
  }

  if traders.size < 3 { return none }
  loop {
    limit = (traders.sum(trader => trader.weight) * 2.0 / 5.0).floor()
    if traders.all(trader => trader.weight <= limit) { return traders }
    for edit trader in traders { trader.weight = min(trader.weight, limit) }
  }
}

fn plain_price(sales: [(Seller, Kilos, Shillings)]) -> F64? {
  middle = plain_median(try plain_traders(sales, plain_median))
  kept = sales.filter(sale => 7.0 * middle <= 10.0 * F64(sale.2) <= 13.0 * middle)
  plain_mean(try plain_traders(kept, plain_mean))
}

test "it agrees with the plain version" (sales: List<(Seller, Kilos, Shillings)>) {
  observed = observe(sales.map(sale => sold("{sale.0}", sale.1, Money.units(sale.2 * 100))))
  match plain_price(sales) {
    none => expect observed is none
    // A trader's mean and the final one are each rounded by up to half a cent.
    some(price) =>
      expect observed is some(found) and (F64(found.price.units) - 100.0 * price).abs() <= 1.0001
  }
}
