// Turns one lot's reports into an observed price: it pairs them, trims the extremes, and caps each
// trader's influence.
import json { Json }
import ./pairing { Pairing, Weighed }
import ./units { Price, price_per_kilogram }
import ./weighting { Quote, cap, is_balanced, is_mean, mean, median, min_traders }

const max_deviation_percent = 30

pub type EnoughTraders = Int where it >= min_traders

// A price, and the counts that are published with it. `traders` counts those who still had a report
// after trimming.
pub data Observation {
  price: Price,
  reports: Int,
  sales: Int,
  trimmed_reports: Int,
  traders: EnoughTraders,
  capped_traders: Int,
}

pub Observation is Json

// Returns none if too few traders support a price.
pub fn observe(reports: [Weighed]) -> Observation? {
  claim if result is not none {
    any a in reports {
      any b in reports {
        any c in reports { are_different(a.trader, b.trader, c.trader) }
      }
    }
  }

  pairing = Pairing(reports)
  votes = cast_votes(pairing)
  middle = try middle_price(votes)
  kept = votes.filter(vote => not is_extreme(vote.quote.price, middle))
  consensus = try Consensus.among(kept)
  Observation {
    price: consensus.price,
    reports: reports.size,
    sales: pairing.sale_count(),
    trimmed_reports: votes.size - kept.size,
    traders: consensus.traders.size,
    capped_traders: consensus.capped_traders,
  }
}

spec fn are_different(a: Str, b: Str, c: Str) -> Bool { a != b and b != c and a != c }

// What one report counts for.
data Vote { trader: Text, quote: Quote }

// The two reports of a sale get half of their weight each. They keep their own prices, so neither
// trader can spoil the other's report by disputing it.
fn cast_votes(pairing: Pairing) -> List<Vote> {
  claim result.size == pairing.reports.size
  claim every i in 0..result.size { result[i].trader == pairing.reports[i].trader }
  claim every i in 0..result.size {
    match pairing.partners[i] {
      none => result[i].quote.weight == pairing.reports[i].weight
      some(j) => result[i].quote.weight + result[j].quote.weight
        == pairing.reports[i].weight / 2 + pairing.reports[j].weight / 2
    }
  }

  // Being reported twice never makes a sale heavier than either side said it was.
  claim every i in 0..result.size {
    if pairing.partners[i] is some(j) {
      result[i].quote.weight + result[j].quote.weight
        <= max(pairing.reports[i].weight, pairing.reports[j].weight)
    }
  }

  List.filled_by(pairing.reports.size, at => {
    Weighed { trader, weight, amount, .. } = pairing.reports[at]
    share: Int = if pairing.partners[at] is none { weight } else { weight / 2 }
    Vote { trader, quote: Quote { price: price_per_kilogram(amount, weight), weight: share } }
  })
}

// Extremes are measured from this price. It's capped too, or one huge false sale would make the
// honest ones look extreme.
fn middle_price(votes: [Vote]) -> Price? {
  by_trader = votes.group_by(vote => vote.trader)
  if by_trader.size < min_traders { return none }
  median(cap(by_trader.map((_, own) => combine(own, median))))
}

fn is_extreme(price: Price, middle: Price) -> Bool {
  100 * (price.units - middle.units).abs() > max_deviation_percent * middle.units
}

// Makes a single quote of one trader's votes.
fn combine(own: [Vote], average: fn([Quote]) -> Price) -> Quote {
  quotes = own.map(vote => vote.quote)
  Quote { price: average(quotes), weight: quotes.sum(quote => quote.weight) }
}

// A price, with the capped quote of each trader behind it.
type Consensus { price: Price, traders: List<Text>, quotes: List<Quote>, capped_traders: Int }
  claim @traders.size >= 3 and @quotes.size == @traders.size
  claim every i in 0..@traders.size {
    every j in 0..i { @traders[i] != @traders[j] }
  }
  claim is_balanced(@quotes) and is_mean(@price, @quotes)

fn Consensus.among(votes: [Vote]) -> Consensus? {
  claim (result is not none) == any a in votes {
    any b in votes {
      any c in votes { are_different(a.trader, b.trader, c.trader) }
    }
  }

  by_trader = votes.group_by(vote => vote.trader)
  if by_trader.size < min_traders { return none }
  traders = by_trader.keys()

  prove any vote in votes { vote.trader == traders[0] }
  prove any vote in votes { vote.trader == traders[1] }
  prove any vote in votes { vote.trader == traders[2] }

  uncapped = by_trader.map((_, own) => combine(own, mean))
  quotes = cap(uncapped)

  var capped_traders = 0
  for at, quote in quotes {
    if quote.weight < uncapped[at].weight { capped_traders += 1 }
  }

  Consensus { price: mean(quotes), traders, quotes, capped_traders }
}
