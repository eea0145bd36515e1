// Finds the sales that both their buyer and their seller reported, so that each counts once.
//
// README.md's rule goes down a list of every two reports that fit, and pairs them unless fewer
// pairs could then be made in all. That list is far too long to write out, so the same reports are
// paired in stages:
//
// 1. `in_order_of_names` sorts the reports, so that every tie goes to the earlier position.
// 2. `surest.choose` takes the top of the list: the same figures, with two names and then with one.
//    A pair with one name joins two groups (see pairing/groups.stet), and may cost a pair anywhere
//    in the lot. So this stage has to look at all of the reports together.
// 3. `remaining.propose` takes the rest: the same figures with no name, and different figures with
//    both. Each of those pairs lies within a group, so the groups are paired one at a time.
//
// The stages only propose pairs. `link_if_possible` makes them, and keeps the claims on Pairing.
import ./pairing/groups
import ./pairing/remaining
import ./pairing/surest
import ./report { Weighed }
import ./units { Milligrams }

// Two traders who name each other dealt with each other, even if they disagree about the figures.
// With a name missing, only the same figures show that.
fn may_be_one_sale(a: Weighed, b: Weighed) -> Bool {
  claim if result { a.side != b.side and a.trader != b.trader }
  claim result == (is_sale_to(a, b) or is_sale_to(b, a))

  if a.side == b.side or a.trader == b.trader { return false }
  if a.counterparty == b.trader and b.counterparty == a.trader { return true }
  a.weight == b.weight and a.amount == b.amount and allows(a, b.trader) and allows(b, a.trader)
}

// Step 2 of README.md.
spec fn is_sale_to(sale: Weighed, purchase: Weighed) -> Bool {
  same_figures = sale.weight == purchase.weight and sale.amount == purchase.amount
  do_agree = match (sale.counterparty, purchase.counterparty) {
    (some(buyer), some(seller)) => buyer == purchase.trader and seller == sale.trader
    (some(buyer), none) => buyer == purchase.trader and same_figures
    (none, some(seller)) => seller == sale.trader and same_figures
    (none, none) => same_figures
  }

  sale.side is :sold and purchase.side is :bought and sale.trader != purchase.trader and do_agree
}

fn allows(report: Weighed, trader: Str) -> Bool {
  report.counterparty is none or report.counterparty == trader
}

// Puts reports in the order that settles ties, as README.md gives it. A member id would bring in
// when its trader joined.
fn in_order_of_names(take reports: List<Weighed>, name_of: fn(Str) -> Text) -> List<Weighed> {
  var names = Map<Text, Text>()
  for report in reports {
    _ = names.get_or_insert_by(report.trader, () => name_of(report.trader))
    if report.counterparty is some(other) {
      _ = names.get_or_insert_by(other, () => name_of(other))
    }
  }

  reports.sort_by(report => {
    named = if report.counterparty is some(other) { names[other][..] } else { "" }
    (names[report.trader][..], Int(report.side), report.weight, report.amount, named)
  })

  reports
}

// For each report, `partners` has the position of the other report of its sale, if there is one.
pub type Pairing { pub readonly reports: List<Weighed>, pub readonly partners: List<Size?> }
  claim @partners.size == @reports.size
  claim every i in 0..@partners.size {
    if @partners[i] is some(j) {
      j < @partners.size and @partners[j] == i and may_be_one_sale(@reports[i], @reports[j])
    }
  }

// Makes as many pairs as possible. The real sales are one way to pair the reports, so any fewer
// could count a sale twice. `name_of` takes a trader's member id.
pub fn Pairing.new(take reports: List<Weighed>, name_of: fn(Str) -> Text) -> Pairing {
  claim is_permutation(result.reports, old reports)

  // No two reports that may be one sale are both left single.
  tested claim every i in 0..result.reports.size {
    every j in 0..i { not result.can_link(i, j) }
  }

  sorted = in_order_of_names(reports, name_of)
  var pairing = Pairing { partners: List.filled(sorted.size, none), reports: sorted }
  for (i, j) in surest.choose(pairing.reports) { pairing.link_if_possible(i, j) }

  for group in groups.of(pairing.reports, at => pairing.partners[at] is none) {
    for (i, j) in remaining.propose(pairing.reports, group) { pairing.link_if_possible(i, j) }
  }

  pairing
}

// Returns a weight for each sale. For a pair, it's that of the heavier report.
pub fn Pairing.sale_weights(self) -> List<Milligrams> {
  claim result.size == @reports.size - pair_count(@partners)

  var weights = List<Milligrams>()
  for at, report in @reports {
    match @partners[at] {
      none => weights.push(report.weight)
      some(other) => if other < at { weights.push(max(report.weight, @reports[other].weight)) }
    }
  }

  weights
}

pub spec fn pair_count(partners: [Size?]) -> Int {
  range_list(0, partners.size).count(at => is_first_of_pair(partners, at))
}

spec fn is_first_of_pair(partners: [Size?], at: Int) -> Bool {
  partners.get(at) is some(some(other)) and at < other
}

fn Pairing.can_link(self, i: Size, j: Size) -> Bool {
  @partners[i] is none and @partners[j] is none and may_be_one_sale(@reports[i], @reports[j])
}

fn Pairing.link_if_possible(edit self, i: Size, j: Size) {
  if not @can_link(i, j) { return }
  @partners[i] = j
  @partners[j] = i
}
