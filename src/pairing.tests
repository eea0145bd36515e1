import random
import ./plain
import ./samples { bought, name_of, sold }
import ./units { Money }

fn Pairing.sale_count(self) -> Int { @sale_weights().size }

fn sales(take reports: List<Weighed>) -> Int { Pairing(reports, name_of).sale_count() }

// Takes reports that all differ, and returns each one's partner, by its position among them.
fn partners_of(reports: [Weighed]) -> List<Size?> {
  pairing = Pairing(reports, name_of)
  reports.map(report => {
    at = pairing.reports.find(report) else panic("no report is lost")
    reports.find(pairing.reports[try pairing.partners[at]])
  })
}

expect sales([]) == 0

test "the same figures are one sale, with or without names" {
  (to, from) = (each(none, some("bo")), each(none, some("ann")))
  expect sales([sold("ann", 90, 3_000, to), bought("bo", 90, 3_000, from)]) == 1
}

test "different figures are one sale only if the two name each other" {
  expect sales([sold("ann", 90, 3_000, to: "bo"), bought("bo", 88, 3_100, from: "ann")]) == 1
  expect sales([sold("ann", 90, 3_000, to: "bo"), bought("bo", 90, 3_100)]) == 2
  expect sales([sold("ann", 90, 3_000), bought("bo", 88, 3_000)]) == 2
}

test "two sellers, one trader, or a third name make two sales" {
  expect sales([sold("ann", 90, 3_000), sold("bo", 90, 3_000)]) == 2
  expect sales([sold("ann", 90, 3_000), bought("ann", 90, 3_000)]) == 2
  expect sales([sold("ann", 90, 3_000, to: "cy"), bought("bo", 90, 3_000)]) == 2
}

test "a report is paired only once" {
  sale = sold("ann", 90, 3_000, to: "bo")
  expect sales([sale, sale, bought("bo", 90, 3_000, from: "ann")]) == 2
}

test "reports that disagree are paired by the closest weight" {
  partners = partners_of([
    sold("ann", 18, 600, to: "bo"),
    sold("ann", 900, 30_000, to: "bo"),
    bought("bo", 880, 30_000, from: "ann"),
  ])
  expect partners == [none, some(2), some(1)]
}

test "of two purchases that fit a sale, the same figures come first, and then names" {
  sale = sold("ann", 90, 3_000, to: "bo")
  surest_first = [
    bought("bo", 90, 3_000, from: "ann"),
    bought("bo", 90, 3_000),
    bought("bo", 90, 3_100, from: "ann"),
  ]

  (better, worse) = each((0, 1), (0, 2), (1, 2))
  expect partners_of([sale, surest_first[better], surest_first[worse]])[0] == 1
  expect partners_of([sale, surest_first[worse], surest_first[better]])[0] == 2
}

test "one name comes before none" {
  (sale, purchase) = (sold("ann", 90, 3_000), bought("bo", 90, 3_000))
  expect partners_of([sale, purchase, Weighed { ..purchase, counterparty: "ann" }])[0] == 2
  expect partners_of([purchase, sale, Weighed { ..sale, counterparty: "bo" }])[0] == 2
}

test "a middleman's purchase and sale are both paired" {
  expect sales([
    sold("ann", 90, 3_000),
    bought("cy", 90, 3_000),
    bought("bo", 90, 3_000),
    sold("bo", 90, 3_000),
  ]) == 2
}

// With so few traders and figures, most generated sales look like one another.
type Trader = ann | bo | cy | di

data Deal { seller: Trader, buyer: Trader, is_large: Bool, names_buyer: Bool, names_seller: Bool }
  where seller != buyer

fn Deal.reports(self, misreported_by: Money = 0) -> List<Weighed> {
  kilograms = if @is_large { 90 } else { 18 }
  to: Text? = if @names_buyer { "{@buyer}" } else { none }
  from: Text? = if @names_seller { "{@seller}" } else { none }
  [sold("{@seller}", kilograms, 600, to), bought("{@buyer}", kilograms, 600 + misreported_by, from)]
}

test "sales that both sides report alike each count once, in any order" (
  deals: List<Deal>,
  seed: u64,
) {
  var reports = deals.flat_map(deal => deal.reports()), rng = random.new(seed)
  rng.shuffle(edit reports)
  expect sales(reports) == deals.size
}

test "when buyers misreport or stay silent, no pair is left single" (
  deals: List<(Deal, Bool, Bool)>,
) {
  var reports = List<Weighed>()
  for (deal, misreports, is_silent) in deals {
    reports += deal.reports(if misreports { 50 } else { 0 })
    if is_silent { _ = reports.pop() }
  }

  pairing = Pairing(reports, name_of)
  for i in 0..reports.size {
    for j in 0..i { expect not pairing.can_link(i, j) }
  }
}

// Each of these fits step 2 of README.md, since the two sides of a dispute name each other.
type Telling = alike | disputed | seller_only | buyer_only

fn Deal.told(self, telling: Telling) -> List<Weighed> {
  match telling {
    :alike => @reports()
    :disputed => Deal { ..self, names_buyer: true, names_seller: true }.reports(misreported_by: 50)
    :seller_only => [@reports()[0]]
    :buyer_only => [@reports()[1]]
  }
}

test "there are never more sales than were really made, in any order" (
  deals: List<(Deal, Telling)>,
  seed: u64,
) {
  var reports = deals.flat_map(((deal, telling)) => deal.told(telling)), rng = random.new(seed)
  rng.shuffle(edit reports)
  expect sales(reports) <= deals.size
}

fn plain_sales(reports: [Weighed]) -> Int {
  reports.size - plain.most_pairs(reports.size, plain.possible_pairs(reports))
}

// Unrelated reports with so few traders and figures that they compete for partners.
fn crowded_day(seed: u64) -> List<Weighed> {
  var rng = random.new(seed)
  (traders, figures, naming_percent) = (1 + rng.below(9), 1 + rng.below(4), 25 * rng.below(5))
  List.filled_by(rng.below(60), _ => {
    (trader, figure) = ("{rng.below(traders)}", rng.below(figures))
    other: Text? = if rng.below(100) < naming_percent { "{rng.below(traders)}" } else { none }
    sale = sold(trader, 90 + figure / 2, if figure % 2 == 0 { 2_700 } else { 2_800 }, other)
    if rng.below(2) == 0 { sale } else { Weighed { ..sale, side: :bought } }
  })
}

test "it makes as many pairs as the plain version, and only ones that fit" (seed: u64) {
  reports = crowded_day(seed)
  pairing = Pairing(reports, name_of)
  expect pairing.sale_count() == plain_sales(reports)
  for i, partner in pairing.partners {
    if partner is some(j) {
      (a, b) = (pairing.reports[i], pairing.reports[j])
      expect plain.fits(a, b) or plain.fits(b, a)
    }
  }
}

// Says which reports are paired, and with which. It leaves out what no price can show: which of two
// identical reports it is, and who faces whom where nobody is named.
fn outline(reports: [Weighed], partners: [Size?]) -> List<Text> {
  var lines = List<Text>()
  for at, report in reports {
    other = reports[partners[at] else continue]
    is_unnamed = report.counterparty is none and other.counterparty is none
    lines.push(if is_unnamed { "{report}" } else { "{report} with {other}" })
  }

  lines.sorted()
}

fn sorted_crowded_day(seed: u64) -> List<Weighed> { in_order_of_names(crowded_day(seed), name_of) }

test "it takes the very pairs that the plain version does" (seed: u64) {
  reports = sorted_crowded_day(seed)
  expect outline(reports, Pairing(reports, name_of).partners)
    == outline(reports, plain.partners(reports))
}

test "the order in which a caller gives the reports makes no difference" (seed: u64) {
  reports = crowded_day(seed)
  expect Pairing(reports, name_of) == Pairing(reports.reversed(), name_of)
}

test "the surest pairs stand unless more can be made, and no paired report ends up single" (
  seed: u64,
) {
  reports = sorted_crowded_day(seed)
  var draft = Pairing { reports, partners: List.filled(reports.size, none) }
  for (i, j) in plain.possible_pairs(reports) { draft.link_if_possible(i, j) }

  pairing = Pairing(reports, name_of)
  expect (outline(reports, pairing.partners) == outline(reports, draft.partners))
    == (draft.sale_count() == plain_sales(reports))
  for report in reports {
    expect pairing.paired_like(report) >= draft.paired_like(report)
  }
}

fn Pairing.paired_like(self, report: Weighed) -> Int {
  @partners.count(partner => partner is some(at) and @reports[at] == report)
}

test "a report that gives up its partner still takes the closest weight" {
  partners = partners_of([
    sold("ann", 100, 3_600),
    sold("ann", 100, 3_600, to: "bo"),
    bought("bo", 100, 3_600, from: "ann"),
    bought("bo", 10, 360, from: "ann"),
    bought("bo", 101, 3_600, from: "ann"),
    bought("bo", 150, 5_400, from: "ann"),
  ])
  expect partners == [some(2), some(4), some(0), none, some(1), none]
}
