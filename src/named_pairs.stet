// Chooses the pairs that have the same figures and at least one name. Each is taken in its turn,
// unless fewer pairs could then be made in all.
//
// Any way to pair a lot's reports is a flow from its sales to its purchases. An edge for every two
// reports that fit would take far too much memory, so this network has only a few for each report.
import ./flow { Network }
import ./report { Side, Weighed }
import ./units { Amount, Milligrams }

// All that a report says.
data Kind { trader: Str, side: Side, counterparty: Str?, figures: (Milligrams, Amount) }

// Each kind has a number, which is also its node in the network. `positions` has the reports of
// each.
data Kinds { numbers: Map<Kind, Size> = Map(), positions: List<List<Size>> = [] }

// Returns the positions of each pair's sale and purchase.
pub fn choose(reports: [Weighed]) -> List<(Size, Size)> {
  Kinds { numbers, positions } = take sort_into_kinds(reports)
  candidates = list_candidates(numbers)
  if candidates.is_empty() { return [] }

  var network = Network()
  for _ in 0..positions.size { _ = network.add_node() }
  for (sale, purchase) in candidates { network.add_edge(sale, purchase) }

  (source, sink) = (network.add_node(), network.add_node())
  for kind, node in numbers {
    match kind.side {
      :sold => network.add_edge(source, node, u32(positions[node].size))
      :bought => network.add_edge(node, sink, u32(positions[node].size))
    }
  }

  join_those_who_name_each_other(edit network, numbers)
  join_those_who_name_nobody(edit network, numbers)
  drop(numbers)

  var pairs = List<(Size, Size)>(), used = List.filled(positions.size, Size(0))
  for i, count in network.favor_first(candidates.size, source, sink) {
    (sale, purchase) = candidates[i]
    for _ in 0..count {
      pairs.push((positions[sale][used[sale]], positions[purchase][used[purchase]]))
      used[sale] += 1
      used[purchase] += 1
    }
  }

  pairs
}

fn sort_into_kinds(reports: [Weighed]) -> Kinds {
  var kinds = Kinds {}
  for at, report in reports {
    Weighed { trader, side, counterparty, weight, amount } = report
    kind = Kind { trader, side, counterparty, figures: (weight, amount) }
    number = kinds.numbers.get_or_insert(kind, kinds.positions.size)
    kinds.positions.grow_to(number + 1, [])
    kinds.positions[number].push(at)
  }

  kinds
}

// Returns the kinds of each such sale and purchase, in order of preference.
fn list_candidates(numbers: Map<Kind, Size>) -> List<(Size, Size)> {
  var both_named = List<(Size, Size)>(), one_named = List<(Size, Size)>()
  for kind, number in numbers {
    other = kind.counterparty else continue
    if other == kind.trader { continue }
    unnamed = Kind { ..kind, trader: other, counterparty: none }
    match kind.side {
      :sold => {
        purchase = Kind { ..unnamed, side: :bought }
        if numbers.get(purchase) is some(found) { one_named.push((number, found)) }
        if numbers.get(Kind { ..purchase, counterparty: kind.trader }) is some(found) {
          both_named.push((number, found))
        }
      }
      :bought => if numbers.get(Kind { ..unnamed, side: :sold }) is some(found) {
        one_named.push((found, number))
      }
    }
  }

  both_named.sorted() + one_named.sorted()
}

// Whatever their figures, these go through a node for their seller and buyer.
fn join_those_who_name_each_other(edit network: Network, numbers: Map<Kind, Size>) {
  var hubs = Map<(Str, Str), Size>()
  for kind, node in numbers {
    if kind.side is :sold and kind.counterparty is some(buyer) and buyer != kind.trader {
      network.add_edge(node, hubs.get_or_insert_by((kind.trader, buyer), () => network.add_node()))
    }
  }

  for kind, node in numbers {
    if kind.side is :bought
        and kind.counterparty is some(seller)
        and hubs.get((seller, kind.trader)) is some(hub) {
      network.add_edge(hub, node)
    }
  }
}

// The nodes by which some traders' sales and purchases of the same figures are reached.
data Ends { sales: Size? = none, purchases: Size? = none }

fn join_those_who_name_nobody(edit network: Network, numbers: Map<Kind, Size>) {
  var by_figures = Map<(Milligrams, Amount), List<Ends>>()
  for kind, node in numbers {
    if kind.counterparty is not none { continue }
    purchases = numbers.get(Kind { ..kind, side: :bought })
    sales = numbers.get(Kind { ..kind, side: :sold })
    if (sales else purchases) == node {
      by_figures.get_or_insert(kind.figures, []).push(Ends { sales, purchases })
    }
  }

  for _, traders in by_figures { _ = join_halves(edit network, traders) }
}

// Lets each trader's sales reach everyone else's purchases. One node for them all would pair a
// middleman with themself.
fn join_halves(edit network: Network, traders: [Ends]) -> Ends {
  require not traders.is_empty()
  decreases traders.size

  if traders is [only] { return only }
  left = join_halves(edit network, traders[..traders.size / 2])
  right = join_halves(edit network, traders[traders.size / 2..])
  (sales, purchases) = (network.add_node(), network.add_node())
  for (half, other) in [(left, right), (right, left)] {
    if half.purchases is some(node) { network.add_edge(purchases, node) }
    node = half.sales else continue
    network.add_edge(node, sales)
    if other.purchases is some(across) { network.add_edge(node, across) }
  }

  Ends { sales, purchases }
}
