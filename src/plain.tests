// A slow, plain version of "How a price is reached" in README.md, for the tests to compare with. It
// shares the program's types, but must never call its code.
import graph
import time { Date }
import ./fixing { Carried, Estimate, Fixing, Source }
import ./observation { Observation }
import ./per_measure { PerMeasure, PricedMeasure }
import ./report { Lot, Weighed }
import ./state { Measures }
import ./tier { Tier }
import ./units { Kilograms, Money, Price }

pub fn tiers(wholesale_from: Kilograms?) -> List<Tier> {
  if wholesale_from is none { [:all] } else { [:wholesale, :retail] }
}

fn tier_of(report: Weighed, wholesale_from: Kilograms?) -> Tier {
  grams = wholesale_from?.units else return :all
  if report.weight / 1_000 < grams { :retail } else { :wholesale }
}

// Returns what's observed of the reports, in each of the `tiers`. Their traders go by name.
pub fn outcome(filed: [Weighed], wholesale_from: Kilograms?) -> List<Observation?> {
  reports = filed.sorted_by(report => {
    (copy report.trader, report.weight, report.amount, (copy report.counterparty) else "")
  })

  var with_roles = List<(Weighed, Role)>()
  for at, partner in partners(reports) {
    var role = Role.single
    if partner is some(other) {
      is_across = tier_of(reports[at], wholesale_from) != tier_of(reports[other], wholesale_from)
      role = if is_across { :paired_across_tiers } else { :paired_in_tier }
    }

    with_roles.push((reports[at], role))
  }

  tiers(wholesale_from).map(tier => {
    observation(with_roles.filter(((report, _)) => tier_of(report, wholesale_from) == tier), tier)
  })
}

// The same for a product that isn't split.
pub fn observe(reports: [Weighed]) -> Observation? { outcome(reports, none)[0] }

type Role = single | paired_in_tier | paired_across_tiers

// Every two reports that fit, in order of preference. Ties go by the order of `reports`.
pub fn possible_pairs(reports: [Weighed]) -> List<(Int, Int)> {
  var pairs = List<(Int, Int)>()
  for i, sale in reports {
    for j, purchase in reports {
      if fits(sale, purchase) { pairs.push((i, j)) }
    }
  }

  pairs.sorted_by(((i, j)) => {
    (sale, purchase) = (reports[i], reports[j])
    if sale.weight == purchase.weight and sale.amount == purchase.amount {
      (0, [sale.counterparty, purchase.counterparty].count(name => name is none), i, j)
    } else {
      (1, (sale.weight - purchase.weight).abs(), i, j)
    }
  })
}

pub fn most_pairs(report_count: Size, possible: [(Int, Int)]) -> Int {
  network = graph.Network.undirected(report_count, possible) else panic("each report is a node")
  network.maximum_matching().count(partner => partner is not none) / 2
}

// Takes each possible pair in its turn, unless that leaves fewer pairs in all.
pub fn partners(reports: [Weighed]) -> List<Size?> {
  var found: List<Size?> = List.filled(reports.size, none), possible = possible_pairs(reports)
  while possible.first() is some((i, j)) {
    others = possible.filter(pair => pair.0 != i and pair.1 != j)
    if most_pairs(reports.size, others) + 1 == most_pairs(reports.size, possible) {
      found[i] = j
      found[j] = i
      possible = others
    } else {
      _ = possible.remove(0)
    }
  }

  found
}

pub fn fits(sale: Weighed, purchase: Weighed) -> Bool {
  if sale.side != :sold or purchase.side != :bought or sale.trader == purchase.trader {
    return false
  }

  same_figures = (sale.weight, sale.amount) == (purchase.weight, purchase.amount)
  match (sale.counterparty, purchase.counterparty) {
    (some(buyer), some(seller)) => buyer == purchase.trader and seller == sale.trader
    (some(buyer), none) => buyer == purchase.trader and same_figures
    (none, some(seller)) => seller == sale.trader and same_figures
    (none, none) => same_figures
  }
}

// What a report counts for, or all of a trader's together.
data Say { trader: Text, cents: i128, weight: i128 }

fn observation(reports: [(Weighed, Role)], tier: Tier) -> Observation? {
  says = reports.map(((report, role)) => {
    Weighed { trader, weight, amount, .. } = report
    cents = rounded(i128(amount.units) * 1_000_000, weight)
    Say { trader, cents, weight: if role is :single { weight } else { weight / 2 } }
  })

  var sales = reports.size - reports.count(((_, role)) => role is :paired_in_tier) / 2
  if tier is :retail {
    sales -= reports.count(((_, role)) => role is :paired_across_tiers)
  }

  own_prices = (try by_trader(says, weighted_median)).map(say => Money.units(Int(say.cents)))
  middle = i128(middle_of(own_prices).units)
  kept = says.filter(say => 7 * middle <= 10 * say.cents <= 13 * middle)
  traders = try by_trader(kept, mean)
  limited = capped(traders)
  Observation {
    price: Money.units(Int(mean(limited))),
    reports: reports.size,
    sales,
    trimmed_reports: says.size - kept.size,
    traders: traders.size,
    capped_traders: traders.count(say => not limited.has(say)),
  }
}

// Returns none if there are fewer than three.
fn by_trader(says: [Say], average: fn([Say]) -> i128) -> List<Say>? {
  traders = Set.of(says.map(say => say.trader))
  if traders.size < 3 { return none }
  traders.map(trader => {
    own = says.filter(say => say.trader == trader)
    Say { trader, cents: average(own), weight: weight_of(own) }
  })
}

fn capped(take says: List<Say>) -> List<Say> {
  loop {
    limit = if says.size < 10 { weight_of(says) * 2 / 5 } else { weight_of(says) / 5 }
    if says.all(say => say.weight <= limit) { return says }
    for edit say in says { say.weight = min(say.weight, limit) }
  }
}

fn weight_of(says: [Say]) -> i128 { says.sum(say => say.weight) }

fn mean(says: [Say]) -> i128 {
  rounded(says.sum(say => say.cents * say.weight), weight_of(says))
}

fn weighted_median(says: [Say]) -> i128 {
  upper = says.filter(say => {
    2 * weight_of(says.filter(other => other.cents <= say.cents)) >= weight_of(says)
  })

  upper.map(say => say.cents).min() else panic("the highest price is one")
}

pub type Observed = Map<(Lot, Tier), Price>

// Returns the prices that may serve a fallback on this day, given what each lot closed with.
pub fn still_weighed_alike(
  observed: Observed,
  closed_with: Map<Lot, Measures>,
  day: Date,
) -> Observed {
  var serving = copy observed
  serving.retain(((lot, _), _) => {
    later = closed_with[Lot { ..lot, day }]
    closed_with[lot].all((measure, kilograms) => later[measure] == kilograms)
  })

  serving
}

// A nearby market, and whether the product is split there that day.
pub data Neighbor { market: Text, is_split: Bool }

// Returns the fixing of a tier that wasn't observed, given every price that may serve it.
pub fn fallback(lot: Lot, tier: Tier, nearby: [Neighbor], observed: Observed) -> Fixing {
  sources = nearby.filter_map(neighbor => source_at(neighbor, lot, tier, observed))
  if sources.size > 0 {
    price = middle_of(sources.map(source => source.observed_price + source.usual_difference))
    return :nearby_markets(Estimate { price, sources })
  }

  for age in 1..=7 {
    observed_on = days_before(lot.day, age)
    if observed.get((Lot { ..lot, day: observed_on }, tier)) is some(price) {
      return :earlier_day(Carried { price, observed_on })
    }
  }

  :unavailable
}

fn source_at(neighbor: Neighbor, lot: Lot, own_tier: Tier, observed: Observed) -> Source? {
  Neighbor { market, is_split } = neighbor
  var tier = Tier.all
  if is_split {
    tier = if own_tier is :retail { :retail } else { :wholesale }
  }

  observed_price = try observed.get((Lot { ..lot, market }, tier))
  var differences = List<Money>()
  for age in 1..=28 {
    day = days_before(lot.day, age)
    here = observed.get((Lot { ..lot, day }, own_tier)) else continue
    there = observed.get((Lot { ..lot, market, day }, tier)) else continue
    differences.push(here - there)
  }

  if differences.size < 3 { return none }
  usual_difference = middle_of(differences)
  if observed_price + usual_difference <= 0 { return none }
  Source { market, tier, observed_price, usual_difference, shared_days: differences.size }
}

// Returns what an item has to show, given the measures that its market listed when the day closed.
pub fn per_measure(fixing: Fixing, measures: Measures) -> PerMeasure? {
  cents = match fixing {
    :observed(observation) => observation.price.units
    :nearby_markets(estimate) => estimate.price.units
    :earlier_day(carried) => carried.price.units
    :unavailable => return none
  }

  Map.of(measures.keys(), id => {
    kilograms = measures[id]
    price = Money.units(Int(rounded(i128(cents) * kilograms.units, 1_000)))
    (id, PricedMeasure { kilograms, price })
  })
}

fn middle_of(amounts: [Money]) -> Money {
  var left = amounts.sorted()
  while left.size > 2 { left = copy left[1..left.size - 1] }
  Money.units(Int(rounded(left.sum().units, left.size)))
}

fn days_before(day: Date, days: Int) -> Date { day.plus_days(-days) else panic("that's a date") }

// A half goes away from zero.
fn rounded(numerator: i128, denominator: i128) -> i128 {
  if numerator < 0 { return -rounded(-numerator, denominator) }
  numerator / denominator + if 2 * (numerator % denominator) >= denominator { 1 } else { 0 }
}
