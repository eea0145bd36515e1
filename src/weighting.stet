// Averages of weighted prices, and the cap on any one weight.
part proofs/weighting

import ./units { Money, Price, is_rounded }

// The fewest different traders behind an observed price.
pub const min_traders = 3

// With few traders, a low cap would leave the size of a sale almost no say.
fn max_share_percent(traders: Int) -> Int {
  if traders >= 10 { 20 } else { 40 }
}

// In milligrams.
pub type Weight = Int where it >= 1

// A price, and how much it counts for.
pub data Quote { price: Price, weight: Weight }

pub spec fn total_weight(quotes: [Quote]) -> Int { quotes.sum(quote => quote.weight) }

pub spec fn total_value(quotes: [Quote]) -> Int {
  quotes.sum(quote => quote.price.units * quote.weight)
}

// Whether `price` is the weighted mean, to the nearest cent.
pub spec fn is_mean(price: Price, quotes: [Quote]) -> Bool {
  is_rounded(price.units, total_value(quotes), total_weight(quotes))
}

// Whether `price` is the lowest that has half of the weight at or below it.
pub spec fn is_weighted_median(price: Price, quotes: [Quote]) -> Bool {
  2 * weight_up_to(quotes, price.units - 1) < total_weight(quotes)
    and 2 * weight_up_to(quotes, price.units) >= total_weight(quotes)
}

pub spec fn is_balanced(quotes: [Quote]) -> Bool {
  every quote in quotes {
    is_within_share(quote.weight, total_weight(quotes), quotes.size)
  }
}

spec fn is_within_share(weight: Int, total: Int, traders: Int) -> Bool {
  if traders < 10 { 100 * weight <= 40 * total } else { 100 * weight <= 20 * total }
}

pub fn mean(quotes: [Quote]) -> Price {
  require not quotes.is_empty()
  claim is_mean(result, quotes)

  var weight: i128 = 0, value: i128 = 0
  for quote in quotes {
    weight += quote.weight
    value += i128(quote.price.units) * quote.weight
  }

  Money.units(Int((2 * value + weight) / (2 * weight)))
}

pub fn weighted_median(quotes: [Quote]) -> Price {
  require not quotes.is_empty()
  claim is_weighted_median(result, quotes)

  total = quotes.sum(quote => i128(quote.weight))
  rising = quotes.sorted_by(quote => quote.price)
  var passed: i128 = 0
  for at, quote in rising {
    invariant passed == total_weight(rising[..at]) and 2 * passed < total

    proof only_earlier_are_cheaper(rising, at)
    passed += quote.weight
    if 2 * passed >= total { return quote.price }
  }

  panic("the whole weight is more than half of it")
}

spec fn weight_up_to(quotes: [Quote], cents: Int) -> Int {
  quotes.sum(quote => if quote.price.units <= cents { quote.weight } else { 0 })
}

proof fn only_earlier_are_cheaper(rising: [Quote], at: Int) {
  require 0 <= at < rising.size
  require every i in at..rising.size { rising[at].price <= rising[i].price }
  claim weight_up_to(rising, rising[at].price.units - 1) <= total_weight(rising[..at])
}

// Whether `capped` is `quotes` with each weight held to the highest ceiling that is within its
// share.
pub spec fn is_capped(capped: [Quote], quotes: [Quote]) -> Bool {
  capped.size == quotes.size and is_balanced(capped) and any ceiling: Int {
    is_fair(ceiling, quotes) and not is_fair(ceiling + 1, quotes) and every i in 0..quotes.size {
      capped[i].price == quotes[i].price and capped[i].weight == min(quotes[i].weight, ceiling)
    }
  }
}

// Whether a trader at this ceiling is within their share, once every weight is held to it.
spec fn is_fair(ceiling: Int, quotes: [Quote]) -> Bool {
  is_within_share(ceiling, weight_under(quotes, ceiling), quotes.size)
}

// Takes a quote for each trader, and lowers the largest weights until none is over its share.
pub fn cap(quotes: [Quote]) -> List<Quote> {
  require quotes.size >= min_traders
  claim is_capped(result, quotes)
  claim every i in 0..quotes.size {
    result[i].price == quotes[i].price and result[i].weight <= quotes[i].weight
  }

  // No weight is lowered further than it has to be.
  claim every i in 0..quotes.size {
    result[i].weight == quotes[i].weight
      or not is_within_share(result[i].weight + 1, total_weight(result), quotes.size)
  }

  ceiling = highest_fair_ceiling(quotes)
  quotes.map(quote => Quote { ..quote, weight: min(quote.weight, ceiling) })
}

// Lowering a weight lowers the total too, which may put another over its share. So this searches
// for one ceiling that suits them all.
fn highest_fair_ceiling(quotes: [Quote]) -> Weight {
  require quotes.size >= min_traders
  claim is_fair(result, quotes) and not is_fair(result + 1, quotes)

  var fair = 1, unfair = quotes.sum(quote => quote.weight)
  while unfair - fair > 1 {
    // A trader at the ceiling `fair` is within their share, and one at `unfair` is over it.
    invariant is_fair(fair, quotes) and not is_fair(unfair, quotes)

    ceiling = fair + (unfair - fair) / 2
    total = quotes.sum(quote => min(quote.weight, ceiling))
    if 100 * i128(ceiling) <= max_share_percent(quotes.size) * i128(total) {
      fair = ceiling
    } else {
      unfair = ceiling
    }
  }

  fair
}

spec fn weight_under(quotes: [Quote], ceiling: Int) -> Int {
  quotes.sum(quote => min(quote.weight, ceiling))
}
