// Turns one lot's paired reports into a tier's observed price: it picks out that tier's reports,
// trims the extremes, and caps each trader's influence.
part proofs/observation

import json { Json }
import ./consensus { Consensus, Vote, are_different, has_three_traders, middle_price, trader_count }
import ./pairing { Pairing, pair_count }
import ./report { Weighed }
import ./tier { Tier }
import ./units { Kilograms, Price, is_rounded, price_per_kilogram }
import ./weighting { Quote, min_traders }

const max_deviation_percent = 30

pub type EnoughTraders = Int where it >= min_traders

// A price, and the counts that are published with it. `traders` counts those who still had a report
// after trimming.
pub data Observation {
  price: Price,
  reports: Int,
  sales: Int,
  trimmed_reports: Int,
  traders: EnoughTraders,
  capped_traders: Int,
}

pub Observation is Json

// Returns none if too few traders support a price.
pub fn observe_tier(pairing: Pairing, wholesale_from: Kilograms?, tier: Tier) -> Observation? {
  spec own = reports_in(pairing, wholesale_from, tier)
  claim if result is not none {
    any a in own {
      any b in own {
        any c in own { are_different(a.trader, b.trader, c.trader) }
      }
    }
  }

  // Each step is named here by its function, whose own claims say what it gives.
  spec left = trim(votes_in(pairing, wholesale_from, tier))
  claim (result is not none) == has_three_traders(left)
  claim if result is some(observed) {
    observed.reports == own.size
      and observed.sales == sales_in(pairing, wholesale_from, tier)
      and observed.trimmed_reports == own.size - left.size
      and observed.traders == trader_count(left)
  }

  claim if result is some(observed) {
    Consensus.among(left) is some(agreed)
      and agreed.panel.is_made_of(left)
      and observed.price == agreed.price
      and observed.capped_traders == agreed.capped_traders
  }

  votes = votes_in(pairing, wholesale_from, tier)
  kept = trim(votes)
  consensus = try Consensus.among(kept)
  Observation {
    price: consensus.price,
    reports: votes.size,
    sales: sales_in(pairing, wholesale_from, tier),
    trimmed_reports: votes.size - kept.size,
    traders: consensus.panel.traders.size,
    capped_traders: consensus.capped_traders,
  }
}

spec fn reports_in(pairing: Pairing, wholesale_from: Kilograms?, tier: Tier) -> [Weighed] {
  pairing.reports.filter(report => Tier.of_weight(report.weight, wholesale_from) == tier)
}

// A report goes by its own weight, and not by the half that it may carry.
fn votes_in(pairing: Pairing, wholesale_from: Kilograms?, tier: Tier) -> List<Vote> {
  claim result
    == range_list(0, pairing.reports.size)
      .filter(at => Tier.of_weight(pairing.reports[at].weight, wholesale_from) == tier)
      .map(at => cast_votes(pairing)[at])

  spec own = reports_in(pairing, wholesale_from, tier)
  claim result.size == own.size
  claim every vote in result {
    any report in own {
      vote.trader == report.trader
        and vote.quote.price == price_per_kilogram(report.amount, report.weight)
    }
  }

  var votes = List<Vote>()
  for at, vote in cast_votes(pairing) {
    if Tier.of_weight(pairing.reports[at].weight, wholesale_from) == tier { votes.push(vote) }
  }

  votes
}

// A sale goes by its heavier report, so one that has a report in each tier is wholesale.
fn sales_in(pairing: Pairing, wholesale_from: Kilograms?, tier: Tier) -> Int {
  claim result == range_list(0, pairing.reports.size)
    .count(at => sale_tier(pairing, wholesale_from, at) == tier)

  pairing.sale_weights().count(weight => Tier.of_weight(weight, wholesale_from) == tier)
}

// The tier that counts this report's sale. It's none for the first report of a pair.
spec fn sale_tier(pairing: Pairing, wholesale_from: Kilograms?, at: Int) -> Tier? {
  own = Tier.of_weight((try pairing.reports.get(at)).weight, wholesale_from)
  other = pairing.partners[at] else return own
  if at < other { return none }
  if Tier.of_weight(pairing.reports[other].weight, wholesale_from) == own {
    own
  } else {
    Tier.wholesale
  }
}

// The two reports of a sale get half of their weight each. They keep their own prices, so a wild
// figure from one side is trimmed alone, and the other's half still counts.
fn cast_votes(pairing: Pairing) -> List<Vote> {
  claim result.size == pairing.reports.size
  claim every i in 0..result.size { result[i].trader == pairing.reports[i].trader }
  claim every i, report in pairing.reports {
    is_rounded(result[i].quote.price.units, report.amount.units * 1_000_000, report.weight)
  }

  claim every i, report in pairing.reports {
    match pairing.partners[i] {
      none => result[i].quote.weight == report.weight
      some(_) => result[i].quote.weight == report.weight / 2
    }
  }

  // Being reported twice never makes a sale heavier than either side said it was.
  claim every i in 0..result.size {
    if pairing.partners[i] is some(j) {
      result[i].quote.weight + result[j].quote.weight
        <= max(pairing.reports[i].weight, pairing.reports[j].weight)
    }
  }

  List.filled_by(pairing.reports.size, at => {
    Weighed { trader, weight, amount, .. } = pairing.reports[at]
    share: Int = if pairing.partners[at] is none { weight } else { weight / 2 }
    Vote { trader, quote: Quote { price: price_per_kilogram(amount, weight), weight: share } }
  })
}

// Leaves out the extremes. With too few traders there's no middle price, and nothing is left.
fn trim(votes: [Vote]) -> List<Vote> {
  claim match middle_price(votes) {
    none => result.is_empty()
    some(middle) => result == votes.filter(vote => {
      70 * middle.units <= 100 * vote.quote.price.units <= 130 * middle.units
    })
  }

  middle = middle_price(votes) else return []
  votes.filter(vote => not is_extreme(vote.quote.price, middle))
}

fn is_extreme(price: Price, middle: Price) -> Bool {
  100 * (price.units - middle.units).abs() > max_deviation_percent * middle.units
}
