// Chooses the pairs that have the same figures and at least one name. Each is taken in its turn,
// unless fewer pairs could then be made in all.
//
// Any way to pair a lot's reports is a flow from its sales to its purchases. An edge for every two
// reports that fit would take far too much memory, so this network has only a few for each report.
// A report's node is its position, and the first of several identical reports stands for them all.
import ../report { Side, Weighed }
import ./flow { Network }
import ./groups { Group }

// Takes sorted reports, and returns the positions of each pair's sale and purchase.
pub fn choose(reports: [Weighed]) -> List<(Size, Size)> {
  copies = count_copies(reports)
  candidates = list_candidates(reports, copies)
  if candidates.is_empty() { return [] }
  counts = count_pairs(reports, copies, candidates)

  var pairs = List<(Size, Size)>(), used = List.filled(reports.size, Size(0))
  for i, (sale, purchase) in candidates {
    for _ in 0..counts[i] {
      pairs.push((sale + used[sale], purchase + used[purchase]))
      used[sale] += 1
      used[purchase] += 1
    }
  }

  pairs
}

// Returns how many reports each one stands for. Sorting has put identical ones side by side.
fn count_copies(reports: [Weighed]) -> List<u32> {
  var copies = List.filled(reports.size, u32(0)), first = 0
  for at, report in reports {
    if report != reports[first] { first = at }
    copies[first] += 1
  }

  copies
}

// Returns each sale and purchase that have the same figures and a name, in order of preference.
fn list_candidates(reports: [Weighed], copies: [u32]) -> List<(Size, Size)> {
  var firsts = Map<read Weighed, Size>()
  for at, report in reports {
    if copies[at] > 0 { firsts[report] = at }
  }

  var both_named = List<(Size, Size)>(), one_named = List<(Size, Size)>()
  for report, at in firsts {
    other = report.counterparty else continue
    if other == report.trader { continue }
    is_sale = report.side is :sold
    side: Side = if is_sale { :bought } else { :sold }
    var wanted = Weighed { ..report, trader: other, side, counterparty: none }
    if firsts.get(wanted) is some(found) {
      one_named.push(if is_sale { (at, found) } else { (found, at) })
    }

    // Two that name each other are listed once, by way of the sale.
    if not is_sale { continue }
    wanted.counterparty = report.trader
    if firsts.get(wanted) is some(found) { both_named.push((at, found)) }
  }

  both_named.sorted() + one_named.sorted()
}

// Returns how many pairs to make of each candidate.
fn count_pairs(reports: [Weighed], copies: [u32], candidates: [(Size, Size)]) -> List<Size> {
  var network = Network()
  for _ in reports { _ = network.add_node() }
  for (sale, purchase) in candidates { network.add_edge(sale, purchase) }

  (source, sink) = (network.add_node(), network.add_node())
  for at, count in copies {
    if count == 0 { continue }
    match reports[at].side {
      :sold => network.add_edge(source, at, count)
      :bought => network.add_edge(at, sink, count)
    }
  }

  // These edges choose nothing. They keep room for the pairs that the last stage will make.
  for group in groups.of(reports, at => copies[at] > 0) {
    if group.is_named {
      join_all(edit network, group)
    } else {
      _ = join_halves(edit network, ends_by_trader(reports, group))
    }
  }

  network.favor_first(candidates.size, source, sink)
}

// Lets each of the group's sales reach each of its purchases.
fn join_all(edit network: Network, group: Group) {
  hub = network.add_node()
  for sale in group.sold { network.add_edge(sale, hub) }
  for purchase in group.bought { network.add_edge(hub, purchase) }
}

// The nodes by which some traders' sales and purchases of the same figures are reached.
data Ends { sales: Size? = none, purchases: Size? = none }

fn ends_by_trader(reports: [Weighed], group: Group) -> List<Ends> {
  var by_trader = Map<Str, Ends>()
  for at in (group.sold + group.bought).sorted() {
    edit ends = by_trader.get_or_insert(reports[at].trader, Ends {})
    match reports[at].side {
      :sold => ends.sales = at
      :bought => ends.purchases = at
    }
  }

  by_trader.values()
}

// Lets each trader's sales reach everyone else's purchases. One node for them all would pair a
// middleman with themself.
fn join_halves(edit network: Network, traders: [Ends]) -> Ends {
  require not traders.is_empty()
  decreases traders.size

  if traders is [only] { return only }
  left = join_halves(edit network, traders[..traders.size / 2])
  right = join_halves(edit network, traders[traders.size / 2..])
  (sales, purchases) = (network.add_node(), network.add_node())
  for (half, other) in [(left, right), (right, left)] {
    if half.purchases is some(node) { network.add_edge(purchases, node) }
    node = half.sales else continue
    network.add_edge(node, sales)
    if other.purchases is some(across) { network.add_edge(node, across) }
  }

  Ends { sales, purchases }
}
