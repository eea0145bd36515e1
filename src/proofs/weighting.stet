// What follows from the claims on the averages and the cap.
part of weighting

// This makes the ceiling in `is_capped` the highest fair one.
pub proof fn no_higher_ceiling_is_fair(quotes: [Quote], unfair: Weight, higher: Weight) {
  require not is_fair(unfair, quotes), unfair <= higher
  claim not is_fair(higher, quotes)

  total_grows_no_faster(quotes, unfair, higher)
}

proof fn total_grows_no_faster(quotes: [Quote], ceiling: Weight, higher: Weight) {
  require ceiling <= higher
  claim ceiling * weight_under(quotes, higher) <= higher * weight_under(quotes, ceiling)

  if quotes.last() is some(last) {
    total_grows_no_faster(quotes[..quotes.size - 1], ceiling, higher)
  }
}

pub proof fn averages_stay_in_range(quotes: [Quote], low: Int, high: Int, price: Price) {
  require quotes.size > 0, is_mean(price, quotes) or is_weighted_median(price, quotes)
  require every quote in quotes { low <= quote.price.units <= high }
  claim low <= price.units <= high

  value_in_range(quotes, low, high)
}

// Whether `price` is outside the range from `low` to `high` by at most `percent` of `below` or
// `above`, plus half a cent of rounding.
pub spec fn is_near(
  price: Price,
  low: Int,
  high: Int,
  below: Int,
  above: Int,
  percent: Int,
) -> Bool {
  100 * low - percent * below - 50 <= 100 * price.units <= 100 * high + percent * above + 50
}

pub spec fn stray_count(quotes: [Quote], low: Int, high: Int) -> Int {
  quotes.count(quote => not (low <= quote.price.units <= high))
}

// If a few traders quote up to `below` or `above` cents outside the others' range, the mean goes
// only as far as their shares add up to.
pub proof fn strays_barely_move_the_mean(
  quotes: [Quote],
  strays: Int,
  low: Int,
  high: Int,
  below: Int,
  above: Int,
  price: Price,
) {
  require is_balanced(quotes), is_mean(price, quotes), below >= 0, above >= 0
  require stray_count(quotes, low, high) <= strays
  require every quote in quotes { low - below <= quote.price.units <= high + above }
  claim is_near(price, low, high, below, above, strays * if quotes.size < 10 { 40 } else { 20 })

  (total, share) = (total_weight(quotes), if quotes.size < 10 { 40 } else { 20 })
  stray = stray_weight(quotes, low, high)
  strays_add_up(quotes, low, high, below, above, share * total)

  // The strays' weight is at most their shares of the total, and that limits their pull either way.
  prove 100 * stray <= strays * share * total
  prove 100 * below * stray <= strays * share * below * total
  prove 100 * total_value(quotes) <= (100 * high + strays * share * above) * total
}

spec fn stray_weight(quotes: [Quote], low: Int, high: Int) -> Int {
  quotes.sum(quote => if low <= quote.price.units <= high { 0 } else { quote.weight })
}

proof fn strays_add_up(quotes: [Quote], low: Int, high: Int, below: Int, above: Int, limit: Int) {
  require every quote in quotes { low - below <= quote.price.units <= high + above }
  require every quote in quotes { 100 * quote.weight <= limit }
  claim 100 * stray_weight(quotes, low, high) <= stray_count(quotes, low, high) * limit
  claim total_value(quotes) <= high * total_weight(quotes) + above * stray_weight(quotes, low, high)
  claim total_value(quotes) >= low * total_weight(quotes) - below * stray_weight(quotes, low, high)

  if quotes.size > 0 {
    strays_add_up(quotes[..quotes.size - 1], low, high, below, above, limit)
  }
}

proof fn value_in_range(quotes: [Quote], low: Int, high: Int) {
  require every quote in quotes { low <= quote.price.units <= high }
  claim low * total_weight(quotes) <= total_value(quotes) <= high * total_weight(quotes)

  if quotes.size > 0 { value_in_range(quotes[..quotes.size - 1], low, high) }
}
