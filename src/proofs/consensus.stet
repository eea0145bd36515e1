// How far one trader can move a consensus.
part of consensus

// If more than half of the traders vote only within a range, the middle is within it, whatever the
// `rest` vote.
pub proof fn middle_stays_with_the_majority(
  votes: [Vote],
  rest: [Text],
  low: Price,
  high: Price,
  middle: Price,
) {
  require Consensus.among(votes, :median)?.price == middle, 2 * rest.size < trader_count(votes)
  require every vote in votes { rest.has(vote.trader) or low <= vote.quote.price <= high }
  claim low <= middle <= high
}

// Whatever one trader votes, the median stays within the range of the others' prices.
pub proof fn median_stays_with_the_others(
  consensus: Consensus,
  votes: [Vote],
  rogue: Str,
  low: Price,
  high: Price,
) {
  require consensus.is_made_of(votes), consensus.average is :median
  require every vote in votes { vote.trader == rogue or low <= vote.quote.price <= high }
  claim low <= consensus.price <= high

  rogue_at = consensus.traders.find_where(trader => trader == rogue) else 0
  prove every at in 0..consensus.quotes.size {
    if at != rogue_at { low <= consensus.quotes[at].price <= high }
  } by {
    quote_stays_in_range(consensus, votes, at, low.units, high.units)
  }

  weighting.one_trader_cannot_pick_the_median(
    consensus.quotes, rogue_at, low, high, consensus.price,
  )
}

// If one trader votes up to `below` or `above` cents outside the others' range, the mean goes at
// most 40% as far, plus half a cent of rounding.
pub proof fn mean_stays_near_the_others(
  consensus: Consensus,
  votes: [Vote],
  rogue: Str,
  low: Int,
  high: Int,
  below: Int,
  above: Int,
) {
  require consensus.is_made_of(votes), consensus.average is :mean, below >= 0, above >= 0
  require every vote in votes {
    vote.trader == rogue or low <= vote.quote.price.units <= high
  }

  require every vote in votes { low - below <= vote.quote.price.units <= high + above }
  claim 100 * low - 40 * below - 50 <= 100 * consensus.price.units <= 100 * high + 40 * above + 50

  rogue_at = consensus.traders.find_where(trader => trader == rogue) else 0
  prove every at in 0..consensus.quotes.size {
    if at != rogue_at { low <= consensus.quotes[at].price.units <= high }
  } by {
    quote_stays_in_range(consensus, votes, at, low, high)
  }

  quote_stays_in_range(consensus, votes, rogue_at, low - below, high + above)
  weighting.one_trader_barely_moves_the_mean(
    consensus.quotes, rogue_at, low, high, below, above, consensus.price,
  )
}

proof fn quote_stays_in_range(consensus: Consensus, votes: [Vote], at: Int, low: Int, high: Int) {
  require consensus.is_made_of(votes), 0 <= at < consensus.traders.size
  require every vote in votes {
    if vote.trader == consensus.traders[at] { low <= vote.quote.price.units <= high }
  }

  claim low <= consensus.quotes[at].price.units <= high

  trader = consensus.traders[at]
  own = votes.filter(vote => vote.trader == trader)
  weighting.averages_stay_in_range(
    own.map(vote => vote.quote),
    low,
    high,
    consensus.uncapped[at].price,
  )
}
