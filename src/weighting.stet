// Averages of weighted prices, and the cap on any one weight.
import ./units { Money, Price }

// The fewest different traders behind an observed price.
pub const min_traders = 3

const max_share_percent = 40

// In milligrams.
pub type Weight = Int where it >= 1

// A price, and how much it counts for.
pub data Quote { price: Price, weight: Weight }

pub spec fn total_weight(quotes: [Quote]) -> Int { quotes.sum(quote => quote.weight) }

pub spec fn total_value(quotes: [Quote]) -> Int {
  quotes.sum(quote => quote.price.units * quote.weight)
}

// Whether `price` is the weighted mean, to the nearest cent.
pub spec fn is_mean(price: Price, quotes: [Quote]) -> Bool {
  excess = price.units * total_weight(quotes) - total_value(quotes)
  -total_weight(quotes) < 2 * excess <= total_weight(quotes)
}

pub spec fn is_balanced(quotes: [Quote]) -> Bool {
  every quote in quotes { 100 * quote.weight <= 40 * total_weight(quotes) }
}

pub fn mean(quotes: [Quote]) -> Price {
  require not quotes.is_empty()
  claim is_mean(result, quotes)

  var weight: i128 = 0, value: i128 = 0
  for quote in quotes {
    weight += quote.weight
    value += i128(quote.price.units) * quote.weight
  }

  Money.units(Int((2 * value + weight) / (2 * weight)))
}

// Returns the lowest price that has half of the weight at or below it.
pub fn median(quotes: [Quote]) -> Price {
  require not quotes.is_empty()
  claim 2 * weight_up_to(quotes, result.units - 1) < total_weight(quotes)
  claim 2 * weight_up_to(quotes, result.units) >= total_weight(quotes)

  total = quotes.sum(quote => i128(quote.weight))
  rising = quotes.sorted_by(quote => quote.price)
  var passed: i128 = 0
  for at, quote in rising {
    invariant passed == total_weight(rising[..at]) and 2 * passed < total

    proof only_earlier_are_cheaper(rising, at)
    passed += quote.weight
    if 2 * passed >= total { return quote.price }
  }

  panic("the whole weight is more than half of it")
}

spec fn weight_up_to(quotes: [Quote], cents: Int) -> Int {
  quotes.sum(quote => if quote.price.units <= cents { quote.weight } else { 0 })
}

proof fn only_earlier_are_cheaper(rising: [Quote], at: Int) {
  require 0 <= at < rising.size
  require every i in at..rising.size { rising[at].price <= rising[i].price }
  claim weight_up_to(rising, rising[at].price.units - 1) <= total_weight(rising[..at])
}

// Takes a quote for each trader, and lowers the largest weights until none is over its share.
pub fn cap(quotes: [Quote]) -> List<Quote> {
  require quotes.size >= min_traders
  claim result.size == quotes.size and is_balanced(result)
  claim every i in 0..quotes.size {
    result[i].price == quotes[i].price and result[i].weight <= quotes[i].weight
  }

  // No weight is lowered further than it has to be.
  claim every i in 0..quotes.size {
    result[i].weight == quotes[i].weight or 100 * (result[i].weight + 1) > 40 * total_weight(result)
  }

  ceiling = highest_fair_ceiling(quotes)
  quotes.map(quote => Quote { ..quote, weight: min(quote.weight, ceiling) })
}

// Lowering a weight lowers the total too, which may put another over its share. So this searches
// for one ceiling that suits them all.
fn highest_fair_ceiling(quotes: [Quote]) -> Weight {
  require quotes.size >= min_traders
  claim 100 * result <= 40 * weight_under(quotes, result)
  claim 100 * (result + 1) > 40 * weight_under(quotes, result + 1)

  var fair = 1, unfair = quotes.sum(quote => quote.weight)
  while unfair - fair > 1 {
    // A trader at the ceiling `fair` is within their share, and one at `unfair` is over it.
    invariant 100 * fair <= 40 * weight_under(quotes, fair)
      and 100 * unfair > 40 * weight_under(quotes, unfair)

    ceiling = fair + (unfair - fair) / 2
    total = quotes.sum(quote => min(quote.weight, ceiling))
    if 100 * i128(ceiling) <= max_share_percent * i128(total) {
      fair = ceiling
    } else {
      unfair = ceiling
    }
  }

  fair
}

spec fn weight_under(quotes: [Quote], ceiling: Int) -> Int {
  quotes.sum(quote => min(quote.weight, ceiling))
}

// Whatever one trader quotes, the median stays within the range of the others' prices.
pub proof fn one_trader_cannot_pick_the_median(
  quotes: [Quote],
  rogue: Size,
  low: Price,
  high: Price,
) {
  require is_balanced(quotes), rogue < quotes.size <= 1 << 48
  require every i in 0..quotes.size { i == rogue or low <= quotes[i].price <= high }
  claim low <= median(quotes) <= high

  others = quotes.without(rogue)
  prove every quote in others { low <= quote.price <= high }
}

// If the others agree on a price, one trader moves the mean by at most 40% of the way to their own,
// plus half a cent of rounding.
pub proof fn one_trader_cannot_drag_the_mean(
  quotes: [Quote],
  rogue: Size,
  honest: Price,
  price: Price,
) {
  require is_balanced(quotes), is_mean(price, quotes), rogue < quotes.size
  require every i in 0..quotes.size { i == rogue or quotes[i].price == honest }
  claim 100 * (price.units - honest.units).abs()
    <= 40 * (quotes[rogue].price.units - honest.units).abs() + 50

  others = quotes.without(rogue)
  value_at_one_price(others, honest)
  prove total_value(quotes)
    == honest.units * total_weight(quotes)
      + (quotes[rogue].price.units - honest.units) * quotes[rogue].weight
}

proof fn value_at_one_price(quotes: [Quote], price: Price) {
  require every quote in quotes { quote.price == price }
  claim total_value(quotes) == price.units * total_weight(quotes)

  if quotes.size > 0 { value_at_one_price(quotes[..quotes.size - 1], price) }
}
