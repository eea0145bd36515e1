// How the tiers of an observed price stay apart, and how far one or two traders can move it.
part of observation

pub proof fn a_sale_counts_in_one_tier(
  pairing: Pairing,
  wholesale_from: Kilograms,
  wholesale: Observation,
  retail: Observation,
) {
  require observe_tier(pairing, wholesale_from, :wholesale) == wholesale
  require observe_tier(pairing, wholesale_from, :retail) == retail
  claim wholesale.reports + retail.reports == pairing.reports.size
  claim wholesale.sales + retail.sales == pairing.reports.size - pair_count(pairing.partners)

  places = range_list(0, pairing.reports.size)
  prove places.count(at => sale_tier(pairing, wholesale_from, at) is none)
    == pair_count(pairing.partners)
  prove places.count(at => sale_tier(pairing, wholesale_from, at) is none)
      + places.count(at => sale_tier(pairing, wholesale_from, at) == Tier.wholesale)
      + places.count(at => sale_tier(pairing, wholesale_from, at) == Tier.retail)
    == places.size
  prove pairing.reports.count(report => Tier.of_weight(report.weight, wholesale_from) == :wholesale)
      + pairing.reports.count(report => Tier.of_weight(report.weight, wholesale_from) == :retail)
    == pairing.reports.size
}

// Whatever is reported in the other tier, a price is within the range of its own tier's reports.
pub proof fn the_other_tier_cannot_set_the_price(
  pairing: Pairing,
  wholesale_from: Kilograms,
  tier: Tier,
  low: Price,
  high: Price,
  observed: Observation,
) {
  require observe_tier(pairing, wholesale_from, tier) == observed
  require every report in pairing.reports {
    if (report.weight < wholesale_from.units * 1_000) == (tier is :retail) {
      low <= price_per_kilogram(report.amount, report.weight) <= high
    }
  }

  claim low <= observed.price <= high

  votes = votes_in(pairing, wholesale_from, tier)
  prove every vote in votes { low <= vote.quote.price <= high }
  if Consensus.among(trim(votes)) is some(agreed) {
    consensus.mean_stays_near_the_others(agreed, trim(votes), [], low.units, high.units, 0, 0)
  }
}

// Whatever one trader reports, and however often, an observed price is at most 12% outside the
// range of the others' prices in its tier, plus half a cent of rounding.
pub proof fn one_trader_cannot_set_the_price(
  pairing: Pairing,
  wholesale_from: Kilograms?,
  tier: Tier,
  rogue: Str,
  low: Price,
  high: Price,
  observed: Observation,
) {
  require observe_tier(pairing, wholesale_from, tier) == observed
  require every report in reports_in(pairing, wholesale_from, tier) {
    report.trader == rogue or low <= price_per_kilogram(report.amount, report.weight) <= high
  }

  claim 88 * low.units - 50 <= 100 * observed.price.units <= 112 * high.units + 50

  votes = votes_in(pairing, wholesale_from, tier)
  left = trim(votes)
  if middle_price(votes) is some(middle) and Consensus.among(left) is some(agreed) {
    consensus.middle_stays_with_the_majority(votes, [rogue], low, high, middle)
    (below, above) = (30 * low.units / 100, 30 * high.units / 100)
    consensus.mean_stays_near_the_others(agreed, left, [rogue], low.units, high.units, below, above)
  }
}

// The same for two who act together. Among fewer than five they aren't a minority, so all that
// holds them is that a third trader has to survive the trimming.
pub proof fn two_traders_cannot_set_the_price(
  pairing: Pairing,
  wholesale_from: Kilograms?,
  tier: Tier,
  pair: [Text],
  low: Price,
  high: Price,
  observed: Observation,
) {
  require observe_tier(pairing, wholesale_from, tier) == observed, pair.size == 2
  require every report in reports_in(pairing, wholesale_from, tier) {
    pair.has(report.trader) or low <= price_per_kilogram(report.amount, report.weight) <= high
  }

  spec votes = votes_in(pairing, wholesale_from, tier)
  spec price = 100 * observed.price.units
  claim 63 * low.units - 50 <= price <= 169 * high.units + 50
  claim if trader_count(votes) >= 5 { 76 * low.units - 50 <= price <= 124 * high.units + 50 }
  claim if observed.traders >= 10 { 88 * low.units - 50 <= price <= 112 * high.units + 50 }

  left = trim(votes)
  prove every vote in votes { pair.has(vote.trader) or low <= vote.quote.price <= high }
  consensus.fewer_votes_have_no_more_traders(left, votes)
  if middle_price(votes) is some(middle) and Consensus.among(left) is some(agreed) {
    if trader_count(votes) >= 5 {
      consensus.middle_stays_with_the_majority(votes, pair, low, high, middle)
      (below, above) = (30 * low.units / 100, 30 * high.units / 100)
      consensus.mean_stays_near_the_others(agreed, left, pair, low.units, high.units, below, above)
    } else {
      prove any vote in left { not pair.has(vote.trader) }
      (below, above) = (60 * low.units / 130, 60 * high.units / 70)
      consensus.mean_stays_near_the_others(agreed, left, pair, low.units, high.units, below, above)
    }
  }
}
