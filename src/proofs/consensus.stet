// How far a few traders can move a consensus.
part of consensus

// If more than half of the traders vote only within a range, the middle is within it, whatever the
// `rest` vote.
pub proof fn middle_stays_with_the_majority(
  votes: [Vote],
  rest: [Text],
  low: Price,
  high: Price,
  middle: Price,
) {
  require middle_price(votes) == middle, 2 * rest.size < trader_count(votes)
  require every vote in votes { rest.has(vote.trader) or low <= vote.quote.price <= high }
  claim low <= middle <= high

  if Panel.of(votes, :weighted_median) is some(panel) {
    only_the_rest_stray(panel, votes, rest, low.units, high.units)
    stays_with_the_majority(panel.quotes.map(quote => quote.price), low, high, middle)
  }
}

proof fn only_the_rest_stray(panel: Panel, votes: [Vote], rest: [Text], low: Int, high: Int) {
  require panel.is_made_of(votes)
  require every vote in votes {
    rest.has(vote.trader) or low <= vote.quote.price.units <= high
  }

  claim weighting.stray_count(panel.quotes, low, high) <= rest.size

  prove every at in 0..panel.quotes.size {
    rest.has(panel.traders[at]) or low <= panel.quotes[at].price.units <= high
  } by {
    if not rest.has(panel.traders[at]) { quote_stays_in_range(panel, votes, at, low, high) }
  }

  pigeonhole(panel.traders.filter(trader => rest.has(trader)), trader => trader, rest)
}

// If the `rest` vote up to `below` or `above` cents outside the others' range, the mean goes only
// as far as their shares add up to.
pub proof fn mean_stays_near_the_others(
  consensus: Consensus,
  votes: [Vote],
  rest: [Text],
  low: Int,
  high: Int,
  below: Int,
  above: Int,
) {
  require consensus.panel.is_made_of(votes), below >= 0, above >= 0
  require every vote in votes {
    rest.has(vote.trader) or low <= vote.quote.price.units <= high
  }

  require every vote in votes { low - below <= vote.quote.price.units <= high + above }

  spec share = if consensus.panel.traders.size < 10 { 40 } else { 20 }
  claim weighting.is_near(consensus.price, low, high, below, above, rest.size * share)

  Consensus { panel, price, capped, .. } = consensus
  prove every at in 0..capped.size { low - below <= capped[at].price.units <= high + above } by {
    quote_stays_in_range(panel, votes, at, low - below, high + above)
  }

  only_the_rest_stray(panel, votes, rest, low, high)
  weighting.strays_barely_move_the_mean(capped, rest.size, low, high, below, above, price)
}

pub proof fn fewer_votes_have_no_more_traders(fewer: [Vote], votes: [Vote]) {
  require every vote in fewer { votes.has(vote) }
  claim trader_count(fewer) <= trader_count(votes)

  pigeonhole(different_traders(fewer), trader => trader, different_traders(votes))
}

proof fn quote_stays_in_range(panel: Panel, votes: [Vote], at: Int, low: Int, high: Int) {
  require panel.is_made_of(votes), 0 <= at < panel.traders.size
  require every vote in votes {
    if vote.trader == panel.traders[at] { low <= vote.quote.price.units <= high }
  }

  claim low <= panel.quotes[at].price.units <= high

  trader = panel.traders[at]
  own = votes.filter(vote => vote.trader == trader)
  weighting.averages_stay_in_range(own.map(vote => vote.quote), low, high, panel.quotes[at].price)
}
