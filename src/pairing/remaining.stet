// The last stage of pairing, for a group of the reports that the surest pairs left single.
import ../report { Weighed }
import ./groups { Group }

// Returns the positions of each pair's sale and purchase, with the best first. A report may be in
// several, and belongs in the first whose other report is still single.
pub fn propose(reports: [Weighed], group: Group) -> List<(Size, Size)> {
  if group.is_named { closest_first(reports, group) } else { face_other_traders(reports, group) }
}

// The group has the reports of just two traders, so their quota keeps this list short.
fn closest_first(reports: [Weighed], group: Group) -> List<(Size, Size)> {
  var pairs = group.sold.flat_map(sale => group.bought.map(purchase => (sale, purchase)))
  pairs.sort_by_int(((sale, purchase)) => (reports[sale].weight - reports[purchase].weight).abs())
  pairs
}

// Gives each sale the first purchase that's left. But a middleman may have bought and sold on the
// same terms, and mustn't face their own report, or be left with no others to face.
fn face_other_traders(reports: [Weighed], group: Group) -> List<(Size, Size)> {
  var left = Map<Str, Int>(), purchases = group.bought.reversed(), pairs = List<(Size, Size)>()
  for at in group.sold + group.bought { left.increment(reports[at].trader) }
  for place, sale in group.sold {
    seller = reports[sale].trader

    // A trader with as many reports left as the larger side has must be in every pair.
    larger_side = max(group.sold.size - place, purchases.size)
    needed = left.filter_map((trader, count) => if count >= larger_side and trader != seller {
      some(trader)
    } else {
      none
    })

    left[seller] -= 1
    found = purchases.find_last_where(at => {
      reports[at].trader != seller and (needed.is_empty() or needed.has(reports[at].trader))
    }) else continue

    purchase = purchases.remove(found)
    left[reports[purchase].trader] -= 1
    pairs.push((sale, purchase))
  }

  pairs
}
