// Gathers the saved prices that a fallback may rest on, for fallback.stet to work it out from.
import ./fallback { History, fall_back, history_days }
import ./fixing { Fixing, Published }
import ./measure_history { corrected_periods }
import ./report { Lot }
import ./state { State }
import ./tier { PriceKey, Tier, offered_tier }
import ./units { Price }

// Call this once all of the day's observed prices are saved.
pub fn fallback_for(state: State, lot: Lot, tier: Tier) -> Fixing {
  claim is_grounded(state, (lot, tier.name), result) and result is not :observed(_)

  market = state.markets.get(lot.market) else panic("a market is never removed")
  nearby = market.nearby.map(other => offered_history(state, Lot { ..lot, market: other }, tier))
  prove every other in nearby { is_on_record(state, lot.product, other) }
  prove every other in nearby {
    is_offered(state, (lot, tier.name), other.market, other.tier)
  }

  fall_back(lot.day, history_up_to(state, lot, tier), nearby)
}

fn offered_history(state: State, neighbor: Lot, wanted: Tier) -> History {
  history_up_to(state, neighbor, offered_tier(wanted, state.wholesale_from(neighbor) is not none))
}

fn history_up_to(state: State, lot: Lot, tier: Tier) -> History {
  claim result.market == lot.market and result.tier == tier
  claim is_on_record(state, lot.product, result)

  since = lot.day.plus_days(-history_days) else panic("it's after the year 0")
  of_any_tier = state.prices.all().from(Lot { ..lot, day: since }).through(lot).to_list()
  rows = serving_rows(state, tier, of_any_tier)

  // A proof doesn't know the order of the store's keys.
  if rows.any(
    (((earlier, _), _)) => earlier.market != lot.market or earlier.product != lot.product
  ) {
    panic("a price's history is stored together")
  }

  fixings = Map.of(rows, (((earlier, _), row)) => (earlier.day, row.fixing))
  prove every day, fixing in fixings {
    identical(state.prices.row((Lot { ..lot, day }, tier.name))?.fixing, some(fixing))
  }

  History(lot.market, tier, fixings)
}

// Takes one listing's prices, oldest first. Keeps this tier's, apart from those whose day closed
// with a measure that has since been corrected.
fn serving_rows(
  state: State,
  tier: Tier,
  take rows: List<(PriceKey, Published)>,
) -> List<(PriceKey, Published)> {
  claim every row in result {
    any given in old rows { identical(row, given) }
  }

  rows.retain(((key, _)) => key.1 == tier.name)
  ((oldest, _), _) = rows.first() else return []
  ((newest, _), _) = rows[rows.size - 1]
  corrected = corrected_periods(state, oldest, until: newest.day)
  rows.retain((((lot, _), _)) => not corrected.any(period => period.covers(lot.day)))
  rows
}

// Whether the fixing cites only observed prices, of the tiers that it may use.
pub spec fn is_grounded(state: State, key: PriceKey, fixing: Fixing) -> Bool {
  (lot, tier) = key
  match fixing {
    :nearby_markets(estimate) => estimate.sources.size > 0 and every source in estimate.sources {
      is_observed(
        state,
        (Lot { ..lot, market: source.market }, source.tier.name),
        source.observed_price,
      ) and is_offered(state, key, source.market, source.tier)
    }
    :earlier_day(carried) =>
      is_observed(state, (Lot { ..lot, day: carried.observed_on }, tier), carried.price)
    :observed(_) | :unavailable => true
  }
}

spec fn is_offered(state: State, key: PriceKey, market: Text, tier: Tier) -> Bool {
  is_split = state.listings.row((market, key.0.product))?.wholesale_from is not none
  match tier {
    :wholesale => is_split and key.1 != Tier.retail.name
    :retail => is_split and key.1 == Tier.retail.name
    :all => not is_split
  }
}

spec fn is_on_record(state: State, product: Text, history: History) -> Bool {
  every day, price in history.prices {
    is_observed(state, (Lot { market: history.market, product, day }, history.tier.name), price)
  }
}

spec fn is_observed(state: State, key: PriceKey, price: Price) -> Bool {
  state.prices.row(key)?.fixing is some(:observed(observation)) and observation.price == price
}
