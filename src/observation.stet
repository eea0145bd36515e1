// Turns one lot's reports into an observed price: it pairs them, trims the extremes, and caps each
// trader's influence.
import json { Json }
import ./consensus { Consensus, Vote, are_different, has_three_traders }
import ./pairing { Pairing, Weighed, pair_count }
import ./units { Price, is_rounded, price_per_kilogram }
import ./weighting { Quote, min_traders }

const max_deviation_percent = 30

pub type EnoughTraders = Int where it >= min_traders

// A price, and the counts that are published with it. `traders` counts those who still had a report
// after trimming.
pub data Observation {
  price: Price,
  reports: Int,
  sales: Int,
  trimmed_reports: Int,
  traders: EnoughTraders,
  capped_traders: Int,
}

pub Observation is Json

// Returns none if too few traders support a price.
pub fn observe(reports: [Weighed]) -> Observation? {
  claim if result is not none {
    any a in reports {
      any b in reports {
        any c in reports { are_different(a.trader, b.trader, c.trader) }
      }
    }
  }

  pairing = Pairing(reports)
  votes = cast_votes(pairing)

  // The middle price is capped too, or one huge false sale would make the honest ones look extreme.
  middle = try Consensus.among(votes, :median)
  kept = votes.filter(vote => not is_extreme(vote.quote.price, middle.price))
  consensus = try Consensus.among(kept, :mean)
  Observation {
    price: consensus.price,
    reports: reports.size,
    sales: pairing.sale_count(),
    trimmed_reports: votes.size - kept.size,
    traders: consensus.traders.size,
    capped_traders: consensus.capped_traders,
  }
}

// The two reports of a sale get half of their weight each. They keep their own prices, so neither
// trader can spoil the other's report by disputing it.
fn cast_votes(pairing: Pairing) -> List<Vote> {
  claim result.size == pairing.reports.size
  claim every i in 0..result.size { result[i].trader == pairing.reports[i].trader }
  claim every i in 0..result.size {
    match pairing.partners[i] {
      none => result[i].quote.weight == pairing.reports[i].weight
      some(j) => result[i].quote.weight + result[j].quote.weight
        == pairing.reports[i].weight / 2 + pairing.reports[j].weight / 2
    }
  }

  // Being reported twice never makes a sale heavier than either side said it was.
  claim every i in 0..result.size {
    if pairing.partners[i] is some(j) {
      result[i].quote.weight + result[j].quote.weight
        <= max(pairing.reports[i].weight, pairing.reports[j].weight)
    }
  }

  List.filled_by(pairing.reports.size, at => {
    Weighed { trader, weight, amount, .. } = pairing.reports[at]
    share: Int = if pairing.partners[at] is none { weight } else { weight / 2 }
    Vote { trader, quote: Quote { price: price_per_kilogram(amount, weight), weight: share } }
  })
}

fn is_extreme(price: Price, middle: Price) -> Bool {
  100 * (price.units - middle.units).abs() > max_deviation_percent * middle.units
}
