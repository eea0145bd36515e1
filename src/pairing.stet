// Finds the sales that both their buyer and their seller reported, so that each counts once.
import ./named_pairs
import ./report { Weighed }
import ./units { Amount, Milligrams }

// Two traders who name each other dealt with each other, even if they disagree about the figures.
// With a name missing, only the same figures show that.
fn may_be_one_sale(a: Weighed, b: Weighed) -> Bool {
  claim if result { a.side != b.side and a.trader != b.trader }
  claim result == (is_sale_to(a, b) or is_sale_to(b, a))

  if a.side == b.side or a.trader == b.trader { return false }
  if a.counterparty == b.trader and b.counterparty == a.trader { return true }
  a.weight == b.weight and a.amount == b.amount and allows(a, b.trader) and allows(b, a.trader)
}

// Step 2 of README.md.
spec fn is_sale_to(sale: Weighed, purchase: Weighed) -> Bool {
  same_figures = sale.weight == purchase.weight and sale.amount == purchase.amount
  do_agree = match (sale.counterparty, purchase.counterparty) {
    (some(buyer), some(seller)) => buyer == purchase.trader and seller == sale.trader
    (some(buyer), none) => buyer == purchase.trader and same_figures
    (none, some(seller)) => seller == sale.trader and same_figures
    (none, none) => same_figures
  }

  sale.side is :sold and purchase.side is :bought and sale.trader != purchase.trader and do_agree
}

fn allows(report: Weighed, trader: Str) -> Bool {
  report.counterparty is none or report.counterparty == trader
}

// Puts reports in the order that settles ties, as README.md gives it. A member id would bring in
// when its trader joined.
fn in_order_of_names(take reports: List<Weighed>, name_of: fn(Str) -> Text) -> List<Weighed> {
  var names = Map<Text, Text>()
  for report in reports {
    _ = names.get_or_insert_by(report.trader, () => name_of(report.trader))
    if report.counterparty is some(other) {
      _ = names.get_or_insert_by(other, () => name_of(other))
    }
  }

  reports.sort_by(report => {
    named = if report.counterparty is some(other) { names[other][..] } else { "" }
    (names[report.trader][..], Int(report.side), report.weight, report.amount, named)
  })

  reports
}

// For each report, `partners` has the position of the other report of its sale, if there is one.
pub type Pairing { pub readonly reports: List<Weighed>, pub readonly partners: List<Size?> }
  claim @partners.size == @reports.size
  claim every i in 0..@partners.size {
    if @partners[i] is some(j) {
      j < @partners.size and @partners[j] == i and may_be_one_sale(@reports[i], @reports[j])
    }
  }

// Makes as many pairs as possible. The real sales are one way to pair the reports, so any fewer
// could count a sale twice. `name_of` takes a trader's member id.
pub fn Pairing.new(take reports: List<Weighed>, name_of: fn(Str) -> Text) -> Pairing {
  claim is_permutation(result.reports, old reports)

  pair_in_order(in_order_of_names(reports, name_of))
}

// Ties go by the order of `reports`.
fn pair_in_order(take reports: List<Weighed>) -> Pairing {
  claim result.reports == old reports

  // No two reports that may be one sale are both left single.
  tested claim every i in 0..result.reports.size {
    every j in 0..i { not result.can_link(i, j) }
  }

  var pairing = Pairing { partners: List.filled(reports.size, none), reports }
  for (i, j) in named_pairs.choose(pairing.reports) { pairing.link_if_possible(i, j) }

  // Each report that's left fits just one group, so no group can cost another a pair.
  for group in pairing.groups() {
    for (i, j) in line_up(pairing.reports, group) { pairing.link_if_possible(i, j) }
  }

  pairing
}

// Returns a weight for each sale. For a pair, it's that of the heavier report.
pub fn Pairing.sale_weights(self) -> List<Milligrams> {
  claim result.size == @reports.size - pair_count(@partners)

  var weights = List<Milligrams>()
  for at, report in @reports {
    match @partners[at] {
      none => weights.push(report.weight)
      some(other) => if other < at { weights.push(max(report.weight, @reports[other].weight)) }
    }
  }

  weights
}

pub spec fn pair_count(partners: [Size?]) -> Int {
  range_list(0, partners.size).count(at => is_first_of_pair(partners, at))
}

spec fn is_first_of_pair(partners: [Size?], at: Int) -> Bool {
  partners.get(at) is some(some(other)) and at < other
}

fn Pairing.can_link(self, i: Size, j: Size) -> Bool {
  @partners[i] is none and @partners[j] is none and may_be_one_sale(@reports[i], @reports[j])
}

fn Pairing.link_if_possible(edit self, i: Size, j: Size) {
  if not @can_link(i, j) { return }
  @partners[i] = j
  @partners[j] = i
}

// What two reports have to agree on, once the named pairs are chosen.
type Description = traders(seller: Str, buyer: Str) | figures(Milligrams, Amount)

fn describe(report: Weighed) -> Description {
  other = report.counterparty else return :figures(report.weight, report.amount)
  match report.side {
    :sold => :traders(report.trader, other)
    :bought => :traders(other, report.trader)
  }
}

// The positions of the single reports that have one description.
data Group { sold: List<Size> = [], bought: List<Size> = [] }

// Returns the groups that have both sides.
fn Pairing.groups(self) -> List<Group> {
  var groups = Map<Description, Group>()
  for at, report in @reports {
    if @partners[at] is not none { continue }
    edit group = groups.get_or_insert(describe(report), Group {})
    match report.side {
      :sold => group.sold.push(at)
      :bought => group.bought.push(at)
    }
  }

  groups.filter_map((_, group) => {
    if group.sold.is_empty() or group.bought.is_empty() { none } else { some(copy group) }
  })
}

// Proposes pairs of the group's reports, with the best first.
fn line_up(reports: [Weighed], group: Group) -> List<(Size, Size)> {
  if reports[group.sold[0]].counterparty is none {
    face_other_traders(reports, group)
  } else {
    closest_first(reports, group)
  }
}

// The group has the reports of just two traders, so their quota keeps this list short.
fn closest_first(reports: [Weighed], group: Group) -> List<(Size, Size)> {
  var pairs = group.sold.flat_map(sale => group.bought.map(purchase => (sale, purchase)))
  pairs.sort_by_int(((sale, purchase)) => (reports[sale].weight - reports[purchase].weight).abs())
  pairs
}

// Gives each sale the first purchase that's left. But a middleman may have bought and sold on the
// same terms, and mustn't face their own report, or be left with no others to face.
fn face_other_traders(reports: [Weighed], group: Group) -> List<(Size, Size)> {
  var left = Map<Str, Int>(), purchases = group.bought.reversed(), pairs = List<(Size, Size)>()
  for at in group.sold + group.bought { left.increment(reports[at].trader) }
  for place, sale in group.sold {
    seller = reports[sale].trader

    // A trader with as many reports left as the larger side has must be in every pair.
    larger_side = max(group.sold.size - place, purchases.size)
    needed = left.filter_map((trader, count) => if count >= larger_side and trader != seller {
      some(trader)
    } else {
      none
    })

    left[seller] -= 1
    found = purchases.find_last_where(at => {
      reports[at].trader != seller and (needed.is_empty() or needed.has(reports[at].trader))
    }) else continue

    purchase = purchases.remove(found)
    left[reports[purchase].trader] -= 1
    pairs.push((sale, purchase))
  }

  pairs
}
