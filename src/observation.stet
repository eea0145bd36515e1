// Turns one lot's reports into an observed price: it pairs them, trims the extremes, and caps each
// trader's influence.
import json { Json }
import ./consensus { Consensus, Vote, are_different, has_three_traders, middle_price, trader_count }
import ./pairing { Pairing, Weighed, pair_count }
import ./units { Price, is_rounded, price_per_kilogram }
import ./weighting { Quote, min_traders }

const max_deviation_percent = 30

pub type EnoughTraders = Int where it >= min_traders

// A price, and the counts that are published with it. `traders` counts those who still had a report
// after trimming.
pub data Observation {
  price: Price,
  reports: Int,
  sales: Int,
  trimmed_reports: Int,
  traders: EnoughTraders,
  capped_traders: Int,
}

pub Observation is Json

// Returns none if too few traders support a price.
pub fn observe(reports: [Weighed]) -> Observation? {
  claim if result is not none {
    any a in reports {
      any b in reports {
        any c in reports { are_different(a.trader, b.trader, c.trader) }
      }
    }
  }

  // Each step is named here by its function, whose own claims say what it gives.
  spec paired = Pairing(reports)
  spec left = trim(cast_votes(paired))
  claim (result is not none) == has_three_traders(left)
  claim if result is some(observed) {
    observed.reports == reports.size
      and observed.sales == reports.size - pair_count(paired.partners)
      and observed.trimmed_reports == reports.size - left.size
      and observed.traders == trader_count(left)
  }

  claim if result is some(observed) {
    Consensus.among(left) is some(agreed)
      and agreed.panel.is_made_of(left)
      and observed.price == agreed.price
      and observed.capped_traders == agreed.capped_traders
  }

  pairing = Pairing(reports)
  kept = trim(cast_votes(pairing))
  consensus = try Consensus.among(kept)
  Observation {
    price: consensus.price,
    reports: reports.size,
    sales: pairing.sale_count(),
    trimmed_reports: reports.size - kept.size,
    traders: consensus.panel.traders.size,
    capped_traders: consensus.capped_traders,
  }
}

// The two reports of a sale get half of their weight each. They keep their own prices, so a wild
// figure from one side is trimmed alone, and the other's half still counts.
fn cast_votes(pairing: Pairing) -> List<Vote> {
  claim result.size == pairing.reports.size
  claim every i in 0..result.size { result[i].trader == pairing.reports[i].trader }
  claim every i, report in pairing.reports {
    is_rounded(result[i].quote.price.units, report.amount.units * 1_000_000, report.weight)
  }

  claim every i, report in pairing.reports {
    match pairing.partners[i] {
      none => result[i].quote.weight == report.weight
      some(_) => result[i].quote.weight == report.weight / 2
    }
  }

  // Being reported twice never makes a sale heavier than either side said it was.
  claim every i in 0..result.size {
    if pairing.partners[i] is some(j) {
      result[i].quote.weight + result[j].quote.weight
        <= max(pairing.reports[i].weight, pairing.reports[j].weight)
    }
  }

  List.filled_by(pairing.reports.size, at => {
    Weighed { trader, weight, amount, .. } = pairing.reports[at]
    share: Int = if pairing.partners[at] is none { weight } else { weight / 2 }
    Vote { trader, quote: Quote { price: price_per_kilogram(amount, weight), weight: share } }
  })
}

// Leaves out the extremes. With too few traders there's no middle price, and nothing is left.
fn trim(votes: [Vote]) -> List<Vote> {
  claim match middle_price(votes) {
    none => result.is_empty()
    some(middle) => result == votes.filter(vote => {
      70 * middle.units <= 100 * vote.quote.price.units <= 130 * middle.units
    })
  }

  middle = middle_price(votes) else return []
  votes.filter(vote => not is_extreme(vote.quote.price, middle))
}

fn is_extreme(price: Price, middle: Price) -> Bool {
  100 * (price.units - middle.units).abs() > max_deviation_percent * middle.units
}

// Whatever one trader reports, and however often, an observed price is at most 12% outside the
// range of the others' prices, plus half a cent of rounding.
pub proof fn one_trader_cannot_set_the_price(
  reports: [Weighed],
  rogue: Str,
  low: Price,
  high: Price,
  observed: Observation,
) {
  require observe(reports) == observed
  require every report in reports {
    report.trader == rogue or low <= price_per_kilogram(report.amount, report.weight) <= high
  }

  claim 88 * low.units - 50 <= 100 * observed.price.units <= 112 * high.units + 50

  votes = cast_votes(Pairing(reports))
  left = trim(votes)
  prove every vote in votes { vote.trader == rogue or low <= vote.quote.price <= high }
  if middle_price(votes) is some(middle) and Consensus.among(left) is some(agreed) {
    consensus.middle_stays_with_the_majority(votes, [rogue], low, high, middle)
    (below, above) = (30 * low.units / 100, 30 * high.units / 100)
    consensus.mean_stays_near_the_others(agreed, left, [rogue], low.units, high.units, below, above)
  }
}

// The same for two who act together. Among fewer than five they aren't a minority, so all that
// holds them is that a third trader has to survive the trimming.
pub proof fn two_traders_cannot_set_the_price(
  reports: [Weighed],
  pair: [Text],
  low: Price,
  high: Price,
  observed: Observation,
) {
  require observe(reports) == observed, pair.size == 2
  require every report in reports {
    pair.has(report.trader) or low <= price_per_kilogram(report.amount, report.weight) <= high
  }

  spec votes = cast_votes(Pairing(reports))
  spec price = 100 * observed.price.units
  claim 63 * low.units - 50 <= price <= 169 * high.units + 50
  claim if trader_count(votes) >= 5 { 76 * low.units - 50 <= price <= 124 * high.units + 50 }
  claim if observed.traders >= 10 { 88 * low.units - 50 <= price <= 112 * high.units + 50 }

  left = trim(votes)
  prove every vote in votes { pair.has(vote.trader) or low <= vote.quote.price <= high }
  consensus.fewer_votes_have_no_more_traders(left, votes)
  if middle_price(votes) is some(middle) and Consensus.among(left) is some(agreed) {
    if trader_count(votes) >= 5 {
      consensus.middle_stays_with_the_majority(votes, pair, low, high, middle)
      (below, above) = (30 * low.units / 100, 30 * high.units / 100)
      consensus.mean_stays_near_the_others(agreed, left, pair, low.units, high.units, below, above)
    } else {
      prove any vote in left { not pair.has(vote.trader) }
      (below, above) = (60 * low.units / 130, 60 * high.units / 70)
      consensus.mean_stays_near_the_others(agreed, left, pair, low.units, high.units, below, above)
    }
  }
}
