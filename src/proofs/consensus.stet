// How far a few traders can move a consensus.
part of consensus

// If more than half of the traders vote only within a range, the middle is within it, whatever the
// `rest` vote.
pub proof fn middle_stays_with_the_majority(
  votes: [Vote],
  rest: [Text],
  low: Price,
  high: Price,
  middle: Price,
) {
  require middle_price(votes) == middle, 2 * rest.size < trader_count(votes)
  require every vote in votes { rest.has(vote.trader) or low <= vote.quote.price <= high }
  claim low <= middle <= high

  if Panel.of(votes, :median) is some(panel) {
    only_the_rest_stray(panel, votes, rest, low.units, high.units)
    plain_median.stays_with_the_majority(panel.quotes.map(quote => quote.price), low, high, middle)
  }
}

proof fn only_the_rest_stray(panel: Panel, votes: [Vote], rest: [Text], low: Int, high: Int) {
  require panel.is_made_of(votes)
  require every vote in votes {
    rest.has(vote.trader) or low <= vote.quote.price.units <= high
  }

  claim panel.quotes.count(quote => not (low <= quote.price.units <= high)) <= rest.size

  prove every at in 0..panel.quotes.size {
    rest.has(panel.traders[at]) or low <= panel.quotes[at].price.units <= high
  } by {
    if not rest.has(panel.traders[at]) { quote_stays_in_range(panel, votes, at, low, high) }
  }

  pigeonhole(panel.traders.filter(trader => rest.has(trader)), trader => trader, rest)
}

// If one trader votes up to `below` or `above` cents outside the others' range, the mean goes at
// most 40% as far, plus half a cent of rounding.
pub proof fn mean_stays_near_the_others(
  consensus: Consensus,
  votes: [Vote],
  rogue: Str,
  low: Int,
  high: Int,
  below: Int,
  above: Int,
) {
  require consensus.panel.is_made_of(votes), below >= 0, above >= 0
  require every vote in votes {
    vote.trader == rogue or low <= vote.quote.price.units <= high
  }

  require every vote in votes { low - below <= vote.quote.price.units <= high + above }
  claim 100 * low - 40 * below - 50 <= 100 * consensus.price.units <= 100 * high + 40 * above + 50

  rogue_at = consensus.panel.traders.find_where(trader => trader == rogue) else 0
  prove every at in 0..consensus.capped.size {
    if at != rogue_at { low <= consensus.capped[at].price.units <= high }
  } by {
    quote_stays_in_range(consensus.panel, votes, at, low, high)
  }

  quote_stays_in_range(consensus.panel, votes, rogue_at, low - below, high + above)
  weighting.one_trader_barely_moves_the_mean(
    consensus.capped, rogue_at, low, high, below, above, consensus.price,
  )
}

proof fn quote_stays_in_range(panel: Panel, votes: [Vote], at: Int, low: Int, high: Int) {
  require panel.is_made_of(votes), 0 <= at < panel.traders.size
  require every vote in votes {
    if vote.trader == panel.traders[at] { low <= vote.quote.price.units <= high }
  }

  claim low <= panel.quotes[at].price.units <= high

  trader = panel.traders[at]
  own = votes.filter(vote => vote.trader == trader)
  weighting.averages_stay_in_range(own.map(vote => vote.quote), low, high, panel.quotes[at].price)
}
