// What follows from the claims on the averages and the cap.
part of weighting

// This makes the ceiling in `is_capped` the highest fair one.
pub proof fn no_higher_ceiling_is_fair(quotes: [Quote], unfair: Weight, higher: Weight) {
  require not is_fair(unfair, quotes), unfair <= higher
  claim not is_fair(higher, quotes)

  total_grows_no_faster(quotes, unfair, higher)
}

proof fn total_grows_no_faster(quotes: [Quote], ceiling: Weight, higher: Weight) {
  require ceiling <= higher
  claim ceiling * weight_under(quotes, higher) <= higher * weight_under(quotes, ceiling)

  if quotes.last() is some(last) {
    total_grows_no_faster(quotes[..quotes.size - 1], ceiling, higher)
  }
}

// If the others agree on a price, one trader moves the mean by at most 40% of the way to their own,
// plus half a cent of rounding.
pub proof fn one_trader_cannot_drag_the_mean(
  quotes: [Quote],
  rogue: Size,
  honest: Price,
  price: Price,
) {
  require is_balanced(quotes), is_mean(price, quotes), rogue < quotes.size
  require every i in 0..quotes.size { i == rogue or quotes[i].price == honest }
  claim 100 * (price.units - honest.units).abs()
    <= 40 * (quotes[rogue].price.units - honest.units).abs() + 50

  others = quotes.without(rogue)
  value_at_one_price(others, honest)
  prove total_value(quotes)
    == honest.units * total_weight(quotes)
      + (quotes[rogue].price.units - honest.units) * quotes[rogue].weight
}

proof fn value_at_one_price(quotes: [Quote], price: Price) {
  require every quote in quotes { quote.price == price }
  claim total_value(quotes) == price.units * total_weight(quotes)

  if quotes.size > 0 { value_at_one_price(quotes[..quotes.size - 1], price) }
}

pub proof fn averages_stay_in_range(quotes: [Quote], low: Int, high: Int, price: Price) {
  require quotes.size > 0, is_mean(price, quotes) or is_median(price, quotes)
  require every quote in quotes { low <= quote.price.units <= high }
  claim low <= price.units <= high

  value_in_range(quotes, low, high)
}

// If one trader quotes up to `below` or `above` cents outside the others' range, the mean goes at
// most 40% as far, plus half a cent of rounding.
pub proof fn one_trader_barely_moves_the_mean(
  quotes: [Quote],
  rogue: Size,
  low: Int,
  high: Int,
  below: Int,
  above: Int,
  price: Price,
) {
  require is_balanced(quotes), is_mean(price, quotes), rogue < quotes.size, below >= 0, above >= 0
  require every i in 0..quotes.size { i == rogue or low <= quotes[i].price.units <= high }
  require low - below <= quotes[rogue].price.units <= high + above
  claim 100 * low - 40 * below - 50 <= 100 * price.units <= 100 * high + 40 * above + 50

  (others, total, weight) = (quotes.without(rogue), total_weight(quotes), quotes[rogue].weight)
  value_in_range(others, low, high)
  prove total == total_weight(others) + weight
  prove total_value(quotes) == total_value(others) + quotes[rogue].price.units * weight
}

proof fn value_in_range(quotes: [Quote], low: Int, high: Int) {
  require every quote in quotes { low <= quote.price.units <= high }
  claim low * total_weight(quotes) <= total_value(quotes) <= high * total_weight(quotes)

  if quotes.size > 0 { value_in_range(quotes[..quotes.size - 1], low, high) }
}
