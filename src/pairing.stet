// Finds the sales that both their buyer and their seller reported, so that each counts once.
import graph
import ./report { Side }
import ./units { Amount, Milligrams }

// A report whose measure has been converted to weight.
pub data Weighed {
  trader: Text,
  side: Side,
  counterparty: Text?,
  weight: Milligrams,
  amount: Amount,
}

// Two traders who name each other dealt with each other, even if they disagree about the figures.
// With a name missing, only the same figures show that.
fn may_be_one_sale(a: Weighed, b: Weighed) -> Bool {
  claim if result { a.side != b.side and a.trader != b.trader }
  claim result == (is_sale_to(a, b) or is_sale_to(b, a))

  if a.side == b.side or a.trader == b.trader { return false }
  if a.counterparty == b.trader and b.counterparty == a.trader { return true }
  a.weight == b.weight and a.amount == b.amount and a.allows(b.trader) and b.allows(a.trader)
}

// Step 2 of README.md.
spec fn is_sale_to(sale: Weighed, purchase: Weighed) -> Bool {
  same_figures = sale.weight == purchase.weight and sale.amount == purchase.amount
  do_agree = match (sale.counterparty, purchase.counterparty) {
    (some(buyer), some(seller)) => buyer == purchase.trader and seller == sale.trader
    (some(buyer), none) => buyer == purchase.trader and same_figures
    (none, some(seller)) => seller == sale.trader and same_figures
    (none, none) => same_figures
  }

  sale.side is :sold and purchase.side is :bought and sale.trader != purchase.trader and do_agree
}

fn Weighed.allows(self, trader: Str) -> Bool { @counterparty is none or @counterparty == trader }

// Puts reports in the order that settles ties, as README.md gives it. A member id would bring in
// when its trader joined.
pub fn in_order_of_names(take reports: List<Weighed>, name_of: fn(Str) -> Text) -> List<Weighed> {
  var names = Map<Text, Text>()
  for report in reports {
    _ = names.get_or_insert_by(report.trader, () => name_of(report.trader))
    if report.counterparty is some(other) {
      _ = names.get_or_insert_by(other, () => name_of(other))
    }
  }

  reports.sort_by(report => {
    named = if report.counterparty is some(other) { names[other][..] } else { "" }
    (names[report.trader][..], Int(report.side), report.weight, report.amount, named)
  })

  reports
}

// For each report, `partners` has the position of the other report of its sale, if there is one.
pub type Pairing { pub readonly reports: List<Weighed>, pub readonly partners: List<Size?> }
  claim @partners.size == @reports.size
  claim every i in 0..@partners.size {
    if @partners[i] is some(j) {
      j < @partners.size and @partners[j] == i and may_be_one_sale(@reports[i], @reports[j])
    }
  }

// Makes as many pairs as possible. The real sales are one way to pair the reports, so any fewer
// could count a sale twice. Ties go by the order of `reports`.
pub fn Pairing.new(take reports: List<Weighed>) -> Pairing {
  claim result.reports == old reports

  // No two reports that may be one sale are both left single.
  tested claim every i in 0..result.reports.size {
    every j in 0..i { not result.can_link(i, j) }
  }

  draft = Pairing.surest_first(reports)
  var pairing = Pairing.all_single(reports)
  for (i, j) in draft.improvements(pairing.fitting_groups()) { pairing.link_if_possible(i, j) }

  // The draft's pairs stand wherever their reports didn't get new partners.
  for i, partner in draft.partners {
    if partner is some(j) { pairing.link_if_possible(i, j) }
  }

  pairing
}

fn Pairing.all_single(take reports: List<Weighed>) -> Pairing {
  Pairing { partners: List.filled(reports.size, none), reports }
}

// This may not make the most pairs, since a report can take the only partner that another has.
fn Pairing.surest_first(take reports: List<Weighed>) -> Pairing {
  var pairing = Pairing.all_single(reports)
  for round in Round.all {
    for _, group in pairing.groups(round) {
      for (i, j) in line_up(pairing.reports, group, round) { pairing.link_if_possible(i, j) }
    }
  }

  pairing
}

// Returns a weight for each sale. For a pair, it's that of the heavier report.
pub fn Pairing.sale_weights(self) -> List<Milligrams> {
  claim result.size == @reports.size - pair_count(@partners)

  var weights = List<Milligrams>()
  for at, report in @reports {
    match @partners[at] {
      none => weights.push(report.weight)
      some(other) => if other < at { weights.push(max(report.weight, @reports[other].weight)) }
    }
  }

  weights
}

pub spec fn pair_count(partners: [Size?]) -> Int {
  range_list(0, partners.size).count(at => is_first_of_pair(partners, at))
}

spec fn is_first_of_pair(partners: [Size?], at: Int) -> Bool {
  partners.get(at) is some(some(other)) and at < other
}

fn Pairing.can_link(self, i: Size, j: Size) -> Bool {
  @partners[i] is none and @partners[j] is none and may_be_one_sale(@reports[i], @reports[j])
}

fn Pairing.link_if_possible(edit self, i: Size, j: Size) {
  if not @can_link(i, j) { return }
  @partners[i] = j
  @partners[j] = i
}

// Comparing every two reports would be too slow for a busy market. So each round groups the reports
// that are still single by what they say about their sale, and the surest matches come first.
type Round = both_named | buyer_named | seller_named | neither_named | figures_differ

// What the reports in a group agree on.
data Description {
  seller: Text? = none,
  buyer: Text? = none,
  figures: (Milligrams, Amount)? = none,
}

// The positions of a group's reports.
data Group { sold: List<Size> = [], bought: List<Size> = [] }

// Returns none if the report takes no part in this round.
fn Weighed.describe(self, round: Round) -> Description? {
  (seller, buyer) = match @side {
    :sold => (some(@trader), @counterparty)
    :bought => (@counterparty, some(@trader))
  }

  (is_naming, figures) = (@counterparty is not none, some((@weight, @amount)))
  match round {
    :both_named if is_naming => Description { seller, buyer, figures }
    :buyer_named if is_naming == (@side is :sold) => Description { buyer, figures }
    :seller_named if is_naming == (@side is :bought) => Description { seller, figures }
    :neither_named if not is_naming => Description { figures }
    :figures_differ if is_naming => Description { seller, buyer }
    else => none
  }
}

fn Pairing.groups(self, round: Round) -> Map<Description, Group> {
  var groups = Map<Description, Group>()
  for at, report in @reports {
    if @partners[at] is not none { continue }
    edit group = groups.get_or_insert(report.describe(round) else continue, Group {})
    match report.side {
      :sold => group.sold.push(at)
      :bought => group.bought.push(at)
    }
  }

  groups
}

// Proposes pairs of the group's reports, with the best first.
fn line_up(reports: [Weighed], take group: Group, round: Round) -> List<(Size, Size)> {
  if round is :figures_differ { return closest_first(reports, group) }
  var fewer = group.sold, more = group.bought
  if fewer.size > more.size { swap(edit fewer, edit more) }
  face_other_traders(reports, fewer, edit more)
  List.filled_by(fewer.size, place => (fewer[place], more[place]))
}

// The group has the reports of just two traders, so their quota keeps this list short.
fn closest_first(reports: [Weighed], group: Group) -> List<(Size, Size)> {
  var pairs = group.sold.flat_map(sale => group.bought.map(purchase => (sale, purchase)))
  pairs.sort_by_int(((sale, purchase)) => (reports[sale].weight - reports[purchase].weight).abs())
  pairs
}

// A middleman may have bought and sold on the same terms, and mustn't face their own report.
fn face_other_traders(reports: [Weighed], fewer: [Size], edit more: List<Size>) {
  for place, at in fewer {
    trader = reports[at].trader
    if reports[more[place]].trader != trader { continue }
    for other in 0..more.size {
      faces_trader = fewer.get(other) is some(facing) and reports[facing].trader == trader
      if faces_trader or reports[more[other]].trader == trader { continue }
      more.swap(place, other)
      break
    }
  }
}

// Two single reports may be one sale just if one of these groups has them on opposite sides.
fn Pairing.fitting_groups(self) -> List<Group> {
  var fitting = List<Group>()
  for round in Round.all {
    for _, group in @groups(round) {
      if group.has_both_sides() { fitting += separate_own_reports(@reports, group) }
    }
  }

  fitting
}

fn Group.has_both_sides(self) -> Bool { not @sold.is_empty() and not @bought.is_empty() }

// Splits a group into overlapping parts, in which each trader faces all the others but never
// themself. Any two traders' numbers differ in some bit, so two parts for each bit are enough.
fn separate_own_reports(reports: [Weighed], group: Group) -> List<Group> {
  var numbers = Map<Text, Size>()
  sold = group.sold.map(at => (at, numbers.get_or_insert(reports[at].trader, numbers.size)))
  bought = group.bought.map(at => (at, numbers.get_or_insert(reports[at].trader, numbers.size)))

  var parts = List<Group>()
  for bit in 0..(numbers.size - 1).bit_width() {
    for value in [0, 1] {
      part = Group { sold: with_bit(sold, bit, value), bought: with_bit(bought, bit, 1 - value) }
      if part.has_both_sides() { parts.push(part) }
    }
  }

  parts
}

fn with_bit(numbered: [(Size, Size)], bit: Size, value: Int) -> List<Size> {
  numbered.filter(((_, number)) => ((number >> bit) & 1) == value).map(((at, _)) => at)
}

// Returns the new pairs that it takes to reach the most possible, if it's short of that. They come
// in chains: a single sale takes a paired purchase, whose partner takes another, and so on, up
// to a single purchase. Each chain is one unit of a maximum flow, which goes from a sale to a
// purchase through a node for their group, since an edge for every two reports would be too many.
fn Pairing.improvements(self, groups: [Group]) -> List<(Size, Size)> {
  (source, sink, first_group) = (@reports.size, @reports.size + 1, @reports.size + 2)
  var edges = List<(Int, Int)>()
  for at, report in @reports {
    match report.side {
      :sold => if @partners[at] is none { edges.push((source, at)) }
      :bought => edges.push((at, @partners[at] else sink))
    }
  }

  for number, group in groups {
    for at in group.sold { edges.push((at, first_group + number)) }
    for at in group.bought { edges.push((first_group + number, at)) }
  }

  network = graph.Network.from_edges(first_group + groups.size, edges)
    else panic("a lot's reports and groups fit in a network")
  flow = network.max_flow(source, sink, List.filled(edges.size, u32(1)))

  // As many chains leave a group as enter it, and any of its sales fits any of its purchases.
  var chosen = List.filled(groups.size, Group {})
  for edge, (from, to) in edges {
    if flow.edge_flows[edge] == 0 { continue }
    if to >= first_group { chosen[to - first_group].sold.push(from) }
    if from >= first_group { chosen[from - first_group].bought.push(to) }
  }

  chosen.flat_map(group => List.filled_by(group.sold.size, i => (group.sold[i], group.bought[i])))
}
