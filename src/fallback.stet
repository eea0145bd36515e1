// What's published when too few traders support a price: an estimate from nearby markets, or else
// the market's own price from an earlier day.
import time { Date }
import ./fixing { Carried, Estimate, Fixing, Source }
import ./median { is_median, median }
import ./tier { Tier }
import ./units { Money, Price }

// How far back a usual difference looks. No fallback looks further.
pub const history_days = 28

const min_shared_days = 3
const max_carried_days = 7

// One market's observed prices for one tier of a product. Fallbacks are worked out from Histories
// alone, and a History can't hold a fallback.
pub type History {
  pub readonly market: Text,
  pub readonly tier: Tier,
  pub readonly prices: Map<Date, Price>,
}

pub fn History.new(market: Str, tier: Tier, fixings: Map<Date, Fixing>) -> History {
  claim result.market == market and result.tier == tier
  claim every day: Date {
    match fixings.get(day) {
      some(:observed(observation)) => result.prices.get(day) == observation.price
      else => not result.prices.has(day)
    }
  }

  var prices = Map<Date, Price>()
  for day, fixing in fixings {
    if fixing.observed_price() is some(price) { prices[day] = price }
  }

  History { market, tier, prices }
}

pub fn fall_back(day: Date, own: History, nearby: [History]) -> Fixing {
  claim match result {
    :observed(_) => false
    :nearby_markets(estimate) => estimate.sources.size > 0 and every source in estimate.sources {
      any other in nearby {
        other.market == source.market
          and other.tier == source.tier
          and other.prices.get(day) == source.observed_price
      }
    }
    :earlier_day(carried) => own.prices.get(carried.observed_on) == carried.price
      and 1 <= time.days_between(carried.observed_on, day) <= 7
      and every earlier, _ in own.prices { not (carried.observed_on < earlier < day) }
    :unavailable => every earlier, _ in own.prices {
      not (1 <= time.days_between(earlier, day) <= 7)
    }
  }

  // Nearby markets come before earlier days.
  claim (result is :nearby_markets(_))
    == any other in nearby { compare(day, own, other) is not none }

  claim if result is :nearby_markets(estimate) {
    estimate.sources == nearby.filter_map(other => compare(day, own, other))
      and is_median(
        estimate.price,
        estimate.sources.map(source => source.observed_price + source.usual_difference),
      )
  }

  // No estimate says that produce is worth nothing.
  claim if result is :nearby_markets(estimate) { estimate.price > 0 }

  sources = nearby.filter_map(other => compare(day, own, other))
  if not sources.is_empty() {
    price = median(sources.map(source => source.observed_price + source.usual_difference))
    return :nearby_markets(Estimate { price, sources })
  }

  :earlier_day(carry_forward(day, own) else return :unavailable)
}

// Returns none if the other market can't suggest a price for this day.
fn compare(day: Date, own: History, other: History) -> Source? {
  claim if result is some(source) {
    source.market == other.market
      and source.tier == other.tier
      and other.prices.get(day) == source.observed_price
      and source.observed_price + source.usual_difference > 0
  }

  spec shared = differences_before(day, own, other)
  claim if result is some(source) {
    source.shared_days == shared.size and is_median(source.usual_difference, shared)
  }

  claim (result is not none)
    == (other.prices.get(day) is some(price)
      and shared.size >= 3
      and 0 < price + median(shared) <= 10_000_000_000_000)

  observed_price = try other.prices.get(day)
  differences = differences_before(day, own, other)
  if differences.size < min_shared_days { return none }
  usual_difference = median(differences)

  // After a collapse in prices, the usual discount may be more than the whole price.
  suggested = try Price.of(observed_price + usual_difference)
  if suggested == 0 { return none }
  Source {
    market: other.market,
    tier: other.tier,
    observed_price,
    usual_difference,
    shared_days: differences.size,
  }
}

// How much more this market paid on each of the 28 days before on which both were observed.
fn differences_before(day: Date, own: History, other: History) -> List<Money> {
  claim result == own.prices.entry_list().filter_map(entry => match other.prices.get(entry.key) {
    some(price) if 1 <= time.days_between(entry.key, day) <= 28 => some(entry.value - price)
    else => none
  })

  var differences = List<Money>()
  for earlier, price in own.prices {
    if not is_recent(earlier, day, history_days) { continue }
    if other.prices.get(earlier) is some(other_price) { differences.push(price - other_price) }
  }

  differences
}

fn carry_forward(day: Date, own: History) -> Carried? {
  recent_days = own.prices.keys().filter(earlier => is_recent(earlier, day, max_carried_days))
  observed_on = try recent_days.max()
  Carried { price: own.prices.get(observed_on) else panic("that's one of its days"), observed_on }
}

fn is_recent(earlier: Date, day: Date, max_days: Int) -> Bool {
  1 <= time.days_between(earlier, day) <= max_days
}
