import random
import ./plain
import ./samples { bought, each_insertion, each_order, name_of, sold }
import ./units { Amount, Milligrams, Money }

// Observes a product that isn't split.
fn observe(reports: [Weighed]) -> Observation? {
  observe_tier(Pairing(reports, name_of), none, :all)
}

// `price` is for a kilogram.
fn sold_at(trader: Str, kilograms: Int, price: Money, to: Text? = none) -> Weighed {
  sold(trader, kilograms, price * kilograms, to)
}

fn bought_at(trader: Str, kilograms: Int, price: Money, from: Text? = none) -> Weighed {
  bought(trader, kilograms, price * kilograms, from)
}

fn three_traders() -> List<Weighed> {
  [sold_at("ann", 100, 30), sold_at("bo", 100, 32), sold_at("cy", 100, 34)]
}

expect observe([]) is none
expect observe(three_traders())?.price == 32

test "a larger sale counts for more" {
  expect observe(three_traders() + [sold_at("di", 200, 37)])?.price == 34
}

test "a sale that both sides report moves the price no further than one report of it" {
  expect observe(three_traders() + [sold_at("di", 200, 37), bought_at("ed", 200, 37)])
    == Observation {
      price: 34,
      reports: 5,
      sales: 4,
      trimmed_reports: 0,
      traders: 5,
      capped_traders: 0,
    }
}

test "two traders aren't enough, however many sales they report" {
  expect observe(List.filled(50, sold_at("ann", 100, 30)) + List.filled(50, sold_at("bo", 100, 30)))
    is none
}

test "a trader whose reports were all trimmed doesn't support the price" {
  expect observe([sold_at("ann", 100, 30), sold_at("bo", 100, 32), sold_at("cy", 100, 340)]) is none
}

test "a price is trimmed once it's over 30% from the middle" {
  steady = ["ann", "bo", "cy"].map(trader => sold_at(trader, 100, 100))
  cases: List<(Money, Int)> = [(69.99, 1), (70, 0), (130, 0), (130.01, 1)]
  for (price, trimmed) in cases {
    expect observe(steady + [sold_at("di", 100, price)])?.trimmed_reports == trimmed
  }
}

test "a huge sale at a wild price is trimmed, and the honest ones aren't" {
  expect observe(three_traders() + [sold_at("di", 1_000_000, 90)]) == Observation {
    price: 32,
    reports: 4,
    sales: 4,
    trimmed_reports: 1,
    traders: 3,
    capped_traders: 0,
  }
}

test "a trader has 40% of the say, whether they report one huge sale or many" {
  count = each(1, 100)
  observed = observe(three_traders() + List.filled(count, sold_at("di", 10_000 / count, 42)))
  expect observed?.price == 36 and observed?.capped_traders == 1
}

test "a buyer's wild figure doesn't take the seller's report down with it" {
  seller = sold_at("di", 200, 36, to: "ed")
  buyer = bought_at("ed", 200, 900, from: "di")
  expect observe(three_traders() + [seller, buyer]) == Observation {
    price: 33,
    reports: 5,
    sales: 4,
    trimmed_reports: 1,
    traders: 4,
    capped_traders: 0,
  }
}

fn steady_traders(count: Size) -> List<Weighed> {
  List.filled_by(count, i => sold_at("{i}", 100, 30))
}

fn told_by_both(kilograms: Int, price: Money) -> List<Weighed> {
  [sold_at("ann", kilograms, price, to: "bo"), bought_at("bo", kilograms, price, from: "ann")]
}

// Returns the price, and then the counts in the order that they're published.
fn price_and_counts(observed: Observation?) -> Text? {
  Observation { price, reports: count, sales, trimmed_reports, traders, capped_traders } =
    try observed
  "{price}: {count}, {sales}, {trimmed_reports}, {traders}, {capped_traders}"
}

fn figures(reports: [Weighed]) -> Text? { price_and_counts(observe(reports)) }

test "one large sale that both sides report doesn't get twenty traders trimmed" {
  expect figures(steady_traders(20) + told_by_both(2_100, 20)) == "30.00: 22, 21, 2, 20, 0"
}

test "three heavy traders don't get their own price published against twenty" {
  ring = ["ann", "bo", "cy"].map(trader => sold_at(trader, 2_100, 300))
  expect figures(steady_traders(20) + ring) == "30.00: 23, 23, 3, 20, 0"
}

test "two traders have 40% of the say among ten or more, and 80% among fewer" {
  sale = told_by_both(9_000, 24)
  expect figures(steady_traders(20) + sale) == "27.60: 22, 21, 0, 22, 2"
  expect figures(steady_traders(8) + sale) == "27.60: 10, 9, 0, 10, 2"
  expect figures(steady_traders(7) + sale) == "25.20: 9, 8, 0, 9, 2"
}

test "two who act together can get close to the limits in README.md" {
  cases: List<(Size, Money, Money)> = [
    (8, 39, 33.6),
    (8, 21, 26.4),
    (3, 39, 37.2),
    (3, 21, 22.8),
    (2, 55.7, 50.56),
    (2, 16.16, 18.93),
  ]
  for (others, lie, price) in cases {
    expect observe(steady_traders(others) + told_by_both(9_000, lie))?.price == price
  }
}

test "neither a trimmed trader nor a second report counts toward the ten" {
  nine = steady_traders(7) + told_by_both(9_000, 24)
  expect figures(nine + [sold_at("cy", 100, 300)]) == "25.20: 10, 9, 1, 9, 2"
  expect figures(nine + [sold_at("0", 100, 30)]) == "25.20: 10, 9, 0, 9, 2"
}

test "a large sale far below a thin market's prices is trimmed alone" {
  honest = [sold_at("ann", 100, 25), sold_at("bo", 100, 30), sold_at("cy", 100, 35)]
  expect figures(honest + [sold_at("di", 1_000, 1)]) == "30.00: 4, 4, 1, 3, 0"
}

test "an even number's middle is halfway between two traders, and half a cent goes up" {
  three = [sold_at("ann", 100, 20), sold_at("bo", 100, 30), sold_at("cy", 100, 30.01)]
  expect figures(three + [sold_at("di", 1_000, 39.01)]) == "33.61: 4, 4, 1, 3, 1"
}

test "traders who split evenly, and far apart, are all trimmed" {
  dear = ["ann", "bo", "cy"].map(trader => sold_at(trader, 100, 60))
  expect observe(steady_traders(3) + dear) is none
}

test "a trader who is trimmed can still cost a thin market its observed price" {
  honest = [sold_at("ann", 100, 22), sold_at("bo", 100, 30), sold_at("cy", 100, 38)]
  expect observe(honest)?.price == 30
  expect observe(honest + [sold_at("di", 1, 1)]) is none
}

test "a price of under half a cent is observed as zero" {
  cheap = ["ann", "bo", "cy"].map(trader => sold(trader, 1_000, 4))
  expect observe(cheap)?.price == 0
}

fn expect_in_any_order(reports: [Weighed], price: Price, sales: Int, traders: EnoughTraders) {
  expect observe(each_order(reports)) == Observation {
    price,
    reports: reports.size,
    sales,
    trimmed_reports: 0,
    traders,
    capped_traders: 0,
  }
}

test "a disputed sale counts once, though its seller made another on the buyer's figures" {
  reports = [
    sold("ann", 90, 2_800, to: "bo"),
    bought("bo", 90, 2_700, from: "ann"),
    sold("ann", 90, 2_700),
    bought("cy", 90, 2_700),
    sold("di", 90, 3_300),
  ]
  expect_in_any_order(reports, price: 32.41, sales: 3, traders: 4)
}

test "a disputed sale counts once, though its buyer made another on the seller's figures" {
  reports = [
    sold("ann", 90, 2_700, to: "bo"),
    bought("bo", 90, 2_750, from: "ann"),
    sold("cy", 90, 2_700),
    bought("bo", 90, 2_700),
    sold("di", 90, 3_300),
  ]
  expect_in_any_order(reports, price: 32.32, sales: 3, traders: 4)
}

test "two pairs come before one that agrees on both names and figures" {
  reports = [
    sold("ann", 90, 2_700, to: "bo"),
    bought("bo", 90, 2_600, from: "ann"),
    sold("ann", 90, 2_700),
    bought("bo", 90, 2_700, from: "ann"),
    sold("di", 90, 3_300),
  ]
  expect_in_any_order(reports, price: 32.04, sales: 3, traders: 3)
}

test "two pairs come before one whose traders name each other" {
  reports = [
    sold("ann", 90, 2_700, to: "bo"),
    bought("bo", 90, 2_700),
    sold("ann", 180, 5_400),
    bought("bo", 180, 5_400, from: "ann"),
    sold("di", 90, 3_300),
  ]
  expect_in_any_order(reports, price: 31.67, sales: 3, traders: 3)
}

test "reports that can't be one sale stay single" {
  reports = [
    sold("ann", 90, 2_700, to: "bo"),
    bought("cy", 90, 2_700),
    sold("cy", 90, 2_700),
    bought("bo", 90, 2_750),
    sold("di", 90, 3_300),
  ]
  expect_in_any_order(reports, price: 31.45, sales: 5, traders: 4)
}

type Kilos = Int where 1 <= it <= 2_000
type Shillings = Int where 50 <= it <= 150

test "nothing that one trader reports moves an agreed price by over 12%" (
  honest: [Kilos; 3],
  lies: List<(Kilos, Shillings, Bool)>,
) {
  var reports = List.filled_by(3, i => sold_at("{i}", honest[i], 100))
  for (kilograms, shillings, is_buying) in lies {
    lie = sold_at("rogue", kilograms, Money.units(shillings * 100))
    reports.push(Weighed { ..lie, side: if is_buying { :bought } else { :sold } })
  }

  expect observe(reports) is some(observed) and 88 <= observed.price <= 112
}

type Minority = Int where 2 <= it <= 12

test "however a minority sells, the rest aren't trimmed, and the price stays near theirs" (
  minority: Minority,
  lies: List<(u8, Milligrams, Amount)>,
) {
  false_sales = lies.map(((liar, weight, amount)) => {
    Weighed { trader: "liar {liar % minority}", side: :sold, counterparty: none, weight, amount }
  })

  expect observe(steady_traders(minority + 1) + false_sales) is some(observed)
    and observed.trimmed_reports
      == false_sales.count(lie => not (21 <= price_per_kilogram(lie.amount, lie.weight) <= 39))
    and 21 <= observed.price <= 39
}

type Seller = ann | bo | cy | di | ed

test "it agrees with the plain version on sales that only their sellers report" (
  sales: List<(Seller, Kilos, Shillings)>,
) {
  reports = sales.map(sale => sold_at("{sale.0}", sale.1, Money.units(sale.2 * 100)))
  expect plain.observe(reports) == observe(reports)
}

// A few sales among a few traders, which are told by one side, by both alike, or with a dispute.
// The figures are so few that separate sales look alike, and so far apart that some are trimmed or
// capped.
fn mixed_day(seed: u64) -> List<Weighed> {
  var rng = random.new(seed), reports = List<Weighed>()
  traders = 3 + rng.below(4)
  for _ in 0..2 + rng.below(6) {
    (seller, buyer) = ("{rng.below(traders)}", "{rng.below(traders)}")
    sale = draw_sale(edit rng, seller)
    as_bought = if rng.below(3) == 0 { draw_sale(edit rng, seller) } else { copy sale }
    purchase = Weighed { ..as_bought, trader: buyer, side: :bought }
    for (report, other) in [(sale, buyer), (purchase, seller)] {
      match rng.below(6) {
        0 => {}
        1 | 2 => reports.push(report)
        else => reports.push(Weighed { ..report, counterparty: other })
      }
    }
  }

  rng.shuffle(edit reports)
  reports
}

fn draw_sale(edit rng: random.Rng, trader: Str) -> Weighed {
  prices: List<Money> = [20, 21, 29.99, 30, 30, 32.5, 39, 45]
  sale = sold_at(trader, [2, 90, 90, 900][rng.below(4)], prices[rng.below(prices.size)])

  // On 2 kg or 90 kg, this leaves half a cent to round.
  if rng.below(4) == 0 { Weighed { ..sale, amount: sale.amount + 0.45 } } else { sale }
}

test "it agrees with the plain version when sales are paired, trimmed and capped" (seed: u64) {
  reports = mixed_day(seed)
  expect plain.observe(reports) == observe(reports)
}

test "many of the mixed days have a pair, an extreme and a cap all at once" {
  days = List.filled_by(200, seed => observe(mixed_day(u64(seed))))
  expect days.count(day => {
    day is some(found)
      and found.sales < found.reports
      and found.trimmed_reports > 0
      and found.capped_traders > 0
  }) >= 20
}

test "it agrees with the plain version on either side of ten traders" (seed: u64) {
  var rng = random.new(seed)
  reports = List.filled_by(9 + rng.below(10), i => draw_sale(edit rng, "{i % 14}"))
  expect plain.observe(reports) == observe(reports)
}

type FewSales = List<(Seller, Seller, Milligrams, Amount)> where it.size <= 6

test "it agrees with the plain version at any weight and amount" (sales: FewSales) {
  reports = sales.flat_map(((seller, buyer, weight, amount)) => {
    sale = Weighed { trader: "{seller}", side: :sold, counterparty: none, weight, amount }
    both: List<Weighed> = [sale, Weighed { ..sale, trader: "{buyer}", side: :bought }]
    both
  })

  expect plain.observe(reports) == observe(reports)
}

// Returns the wholesale observation, and then the retail one.
fn observe_split(reports: [Weighed], wholesale_from: Kilograms) -> List<Observation?> {
  pairing = Pairing(reports, name_of)
  [Tier.wholesale, :retail].map(tier => observe_tier(pairing, wholesale_from, tier))
}

fn split_at_50(reports: [Weighed]) -> List<Text> {
  observe_split(reports, 50).map(observed => price_and_counts(observed) else "too few")
}

fn several(name: Str, count: Size, kilograms: Int, price: Money) -> List<Weighed> {
  List.filled_by(count, i => sold_at("{name} {i}", kilograms, price))
}

test "stalls that sell tins don't outvote the wholesalers of a split product" {
  reports = several("store", 3, 900, 30) + several("stall", 4, 2, 45)
  expect split_at_50(reports) == ["30.00: 3, 3, 0, 3, 0", "45.00: 4, 4, 0, 4, 0"]
  expect figures(reports) == "45.00: 7, 7, 3, 4, 0"
}

test "a report is wholesale from just that weight, and a trader's aren't added up" {
  (two, at_limit) = (several("store", 2, 9_000, 30), sold_at("cy", 50, 39))
  expect split_at_50(two + [at_limit]) == ["31.80: 3, 3, 0, 3, 2", "too few"]
  expect split_at_50(two + [Weighed { ..at_limit, weight: each(49_990_000, 49_999_990) }])
    == ["too few", "too few"]
  expect split_at_50(two + List.filled(2, sold_at("cy", 25, 39))) == ["too few", "too few"]
}

test "a pair across the tiers carries a half in each, and is a wholesale sale" {
  pair: List<Weighed> = [sold_at("ann", 60, 36, to: "bo"), bought_at("bo", 48, 45, from: "ann")]
  reports = several("stall", 3, 20, 40) + each(pair, pair.reversed())
  expect split_at_50(reports + several("store", 3, 100, 30))
    == ["30.55: 4, 4, 0, 4, 0", "41.43: 4, 3, 0, 4, 0"]
  expect split_at_50(reports) == ["too few", "41.43: 4, 3, 0, 4, 0"]
}

test "reports are paired before they're put in tiers, in any order of filing" {
  reports = several("both", 2, 90, 30) + several("both", 2, 2, 45) + [
    sold_at("ann", 2, 39, to: "bo"),
    sold("ann", 90, 3_240, to: "bo"),
    bought("bo", 90, 3_150, from: "ann"),
  ]

  filed = each_insertion(reports[..4], reports[4..])
  expect split_at_50(filed) == ["31.83: 4, 3, 0, 4, 0", "43.00: 3, 3, 0, 3, 0"]
}

test "each tier has its own middle and cap, and a trader may count in both" {
  reports = several("trader", 9, 2, 45)
    + several("trader", 8, 100, 30)
    + [sold_at("ann", 9_000, 24), sold_at("ann", 40, 40), sold_at("bo", 2, 30)]
  expect split_at_50(reports) == ["27.60: 9, 9, 0, 9, 1", "44.00: 11, 11, 1, 10, 1"]
}

test "both tiers agree with the plain version, on one pairing" (seed: u64) {
  reports = mixed_day(seed)
  limits: List<Kilograms> = [2, 50, 90, 90.001, 900]
  for limit in limits {
    expect plain.outcome(reports, limit) == observe_split(reports, limit)
  }
}

test "the two tiers' sales add up to those of the unsplit product" (seed: u64) {
  reports = mixed_day(seed) + several("store", 7, 900, 30) + several("stall", 7, 2, 30)
  expect observe_split(reports, 100) is [some(wholesale), some(retail)]
    and observe(reports)?.sales == wholesale.sales + retail.sales
}
