// The price that a group of traders agree on. Each trader's votes make one quote. The middle counts
// every quote the same, and the consensus goes by their weights, once those are capped.
part proofs/consensus

import ./median { is_median, median, stays_with_the_majority }
import ./units { Price }
import ./weighting {
  Quote, cap, is_balanced, is_capped, is_mean, is_weighted_median, mean, weighted_median,
  min_traders, total_weight,
}

// What one report counts for.
pub data Vote { trader: Text, quote: Quote }

type Average = mean | weighted_median

fn Average.of(self, quotes: [Quote]) -> Price {
  require not quotes.is_empty()
  claim @gives(result, quotes)

  match self {
    :mean => mean(quotes)
    :weighted_median => weighted_median(quotes)
  }
}

spec fn Average.gives(self, price: Price, quotes: [Quote]) -> Bool {
  match self {
    :mean => is_mean(price, quotes)
    :weighted_median => is_weighted_median(price, quotes)
  }
}

// Enough different traders for a price, and a quote for each.
pub type Panel { average: Average, pub readonly traders: List<Text>, quotes: List<Quote> }
  claim @traders.size >= 3 and @quotes.size == @traders.size
  claim every i in 0..@traders.size {
    every j in 0..i { @traders[i] != @traders[j] }
  }

// Returns none if there are too few traders.
fn Panel.of(votes: [Vote], average: Average) -> Panel? {
  claim (result is not none) == has_three_traders(votes)
  claim if result is some(panel) { panel.average == average and panel.is_made_of(votes) }
  claim if result is some(panel) { panel.traders.size == trader_count(votes) }

  by_trader = votes.group_by(vote => vote.trader)
  if by_trader.size < min_traders { return none }
  traders = by_trader.keys()

  proof counts_each_trader(traders, votes)
  prove any vote in votes { vote.trader == traders[0] }
  prove any vote in votes { vote.trader == traders[1] }
  prove any vote in votes { vote.trader == traders[2] }

  Panel { average, traders, quotes: by_trader.map((_, own) => combine(own, average)) }
}

// The median of the traders' own weighted medians. It ignores how much each of them traded,
// or a few huge sales would make everyone else look extreme. Returns none if there are too few
// traders.
pub fn middle_price(votes: [Vote]) -> Price? {
  claim (result is not none) == has_three_traders(votes)
  claim if result is some(middle) {
    Panel.of(votes, :weighted_median) is some(panel)
      and is_median(middle, panel.quotes.map(quote => quote.price))
  }

  panel = try Panel.of(votes, :weighted_median)
  median(panel.quotes.map(quote => quote.price))
}

// A price, with each trader's quote as it was after the cap.
pub type Consensus {
  pub readonly panel: Panel,
  pub readonly price: Price,
  pub readonly capped_traders: Int,
  capped: List<Quote>,
}
  claim @panel.average is :mean and is_capped(@capped, @panel.quotes)
  claim is_balanced(@capped) and is_mean(@price, @capped)
  claim @capped_traders
    == range_list(0, @capped.size).count(at => @capped.get(at) != @panel.quotes.get(at))

// Returns none if there are too few traders.
pub fn Consensus.among(votes: [Vote]) -> Consensus? {
  claim (result is not none) == has_three_traders(votes)
  claim if result is some(consensus) {
    consensus.panel.is_made_of(votes) and consensus.panel.traders.size == trader_count(votes)
  }

  panel = try Panel.of(votes, :mean)
  capped = cap(panel.quotes)

  var capped_traders = 0
  for at, quote in capped {
    if quote.weight < panel.quotes[at].weight { capped_traders += 1 }
  }

  Consensus { panel, price: mean(capped), capped_traders, capped }
}

pub spec fn trader_count(votes: [Vote]) -> Int { different_traders(votes).size }

spec fn different_traders(votes: [Vote]) -> [Text] {
  claim result.all_distinct(trader => trader)
  claim every vote in votes { result.has(vote.trader) }
  claim every trader in result {
    any vote in votes { vote.trader == trader }
  }

  last = votes.last() else return []
  earlier = different_traders(votes[..votes.size - 1])
  if earlier.has(last.trader) { earlier } else { earlier + [last.trader] }
}

proof fn counts_each_trader(traders: [Text], votes: [Vote]) {
  require traders.all_distinct(trader => trader)
  require every vote in votes { traders.has(vote.trader) }
  require every trader in traders {
    any vote in votes { vote.trader == trader }
  }

  claim traders.size == trader_count(votes)

  pigeonhole(traders, trader => trader, different_traders(votes))
  pigeonhole(different_traders(votes), trader => trader, traders)
}

pub spec fn has_three_traders(votes: [Vote]) -> Bool {
  any a in votes {
    any b in votes {
      any c in votes { are_different(a.trader, b.trader, c.trader) }
    }
  }
}

pub spec fn are_different(a: Str, b: Str, c: Str) -> Bool { a != b and b != c and a != c }

// Whether its traders are just those who voted, and each one's quote is made of all of their own
// votes and nobody else's.
pub spec fn Panel.is_made_of(self, votes: [Vote]) -> Bool {
  every vote in votes { @traders.has(vote.trader) } and every at, trader in @traders {
    is_combined(@quotes[at], votes.filter(vote => vote.trader == trader), @average)
  }
}

spec fn is_combined(quote: Quote, own: [Vote], average: Average) -> Bool {
  quotes = own.map(vote => vote.quote)
  own.size > 0 and average.gives(quote.price, quotes) and quote.weight == total_weight(quotes)
}

// Makes a single quote of one trader's votes.
fn combine(own: [Vote], average: Average) -> Quote {
  claim is_combined(result, own, average)

  quotes = own.map(vote => vote.quote)
  Quote { price: average.of(quotes), weight: quotes.sum(quote => quote.weight) }
}
