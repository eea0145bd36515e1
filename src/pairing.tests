import random
import ./units { Money }

fn sold(trader: Str, kilograms: Int, amount: Amount, to: Text? = none) -> Weighed {
  Weighed { trader, side: :sold, counterparty: to, weight: kilograms * 1_000_000, amount }
}

fn bought(trader: Str, kilograms: Int, amount: Amount, from: Text? = none) -> Weighed {
  Weighed { ..sold(trader, kilograms, amount, from), side: :bought }
}

fn sales(take reports: List<Weighed>) -> Int { Pairing(reports).sale_count() }

expect sales([]) == 0

test "the same figures are one sale, with or without names" {
  (to, from) = (each(none, some("bo")), each(none, some("ann")))
  expect sales([sold("ann", 90, 3_000, to), bought("bo", 90, 3_000, from)]) == 1
}

test "different figures are one sale only if the two name each other" {
  expect sales([sold("ann", 90, 3_000, to: "bo"), bought("bo", 88, 3_100, from: "ann")]) == 1
  expect sales([sold("ann", 90, 3_000, to: "bo"), bought("bo", 90, 3_100)]) == 2
  expect sales([sold("ann", 90, 3_000), bought("bo", 88, 3_000)]) == 2
}

test "two sellers, one trader, or a third name make two sales" {
  expect sales([sold("ann", 90, 3_000), sold("bo", 90, 3_000)]) == 2
  expect sales([sold("ann", 90, 3_000), bought("ann", 90, 3_000)]) == 2
  expect sales([sold("ann", 90, 3_000, to: "cy"), bought("bo", 90, 3_000)]) == 2
}

test "a report is paired only once" {
  sale = sold("ann", 90, 3_000, to: "bo")
  expect sales([sale, sale, bought("bo", 90, 3_000, from: "ann")]) == 2
}

test "reports that disagree are paired by the closest weight" {
  pairing = Pairing([
    sold("ann", 18, 600, to: "bo"),
    sold("ann", 900, 30_000, to: "bo"),
    bought("bo", 880, 30_000, from: "ann"),
  ])
  expect pairing.partners == [none, some(2), some(1)]
}

test "a middleman's purchase and sale are both paired" {
  expect sales([
    sold("ann", 90, 3_000),
    bought("cy", 90, 3_000),
    bought("bo", 90, 3_000),
    sold("bo", 90, 3_000),
  ]) == 2
}

// With so few traders and figures, most generated sales look like one another.
type Trader = ann | bo | cy | di

data Deal { seller: Trader, buyer: Trader, is_large: Bool, names_buyer: Bool, names_seller: Bool }
  where seller != buyer

fn Deal.reports(self, misreported_by: Money = 0) -> List<Weighed> {
  kilograms = if @is_large { 90 } else { 18 }
  to: Text? = if @names_buyer { "{@buyer}" } else { none }
  from: Text? = if @names_seller { "{@seller}" } else { none }
  [sold("{@seller}", kilograms, 600, to), bought("{@buyer}", kilograms, 600 + misreported_by, from)]
}

test "sales that both sides report alike each count once, in any order" (
  deals: List<Deal>,
  seed: u64,
) {
  var reports = deals.flat_map(deal => deal.reports()), rng = random.new(seed)
  rng.shuffle(edit reports)
  expect sales(reports) == deals.size
}

test "when buyers misreport or stay silent, no pair is left single" (
  deals: List<(Deal, Bool, Bool)>,
) {
  var reports = List<Weighed>()
  for (deal, misreports, is_silent) in deals {
    reports += deal.reports(if misreports { 50 } else { 0 })
    if is_silent { _ = reports.pop() }
  }

  pairing = Pairing(reports)
  for i in 0..reports.size {
    for j in 0..i { expect not pairing.can_link(i, j) }
  }
}
