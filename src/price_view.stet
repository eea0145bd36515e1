// A saved price, as an item of a reply.
import format { Flat }
import json { Json }
import time { Date }
import ./fixing { Fixing, Published }
import ./measure_history { measures_at_closing }
import ./per_measure { PerMeasure, is_priced_at, price_measures, shows_just }
import ./report { Lot }
import ./state { State }
import ./tier { PriceKey, Tier }
import ./units { Kilograms, Price }

pub data PriceView is Json {
  market: Text,
  product: Text,
  day: Date,
  tier: Tier,
  wholesale_from: Kilograms?,
  per_measure: PerMeasure?,
  fixing: Flat<Fixing>,
}

pub fn view(state: State, key: PriceKey, take row: Published) -> PriceView {
  claim match result.fixing.value {
    :observed(observation) => is_shown_by_measure(state, result, observation.price)
    :nearby_markets(estimate) => is_shown_by_measure(state, result, estimate.price)
    :earlier_day(carried) => is_shown_by_measure(state, result, carried.price)
    :unavailable => result.per_measure is none
  }

  Lot { market, product, day } = key.0
  Published { fixing, wholesale_from } = take row
  per_measure =
    fixing.price().map(price => price_measures(price, measures_at_closing(state, key.0)))
  PriceView {
    market,
    product,
    day,
    tier: Tier.of_key(key),
    wholesale_from,
    per_measure,
    fixing: Flat(fixing),
  }
}

// Whether the item has this price in the measures that its own market lists for its product, or
// once did.
spec fn is_shown_by_measure(state: State, item: PriceView, price: Price) -> Bool {
  shown = item.per_measure else return false
  is_current = state.listings.row((item.market, item.product)) is some(listing)
    and shows_just(shown, listing.measures)
  is_former = any last_day: Date {
    state.former_measures.row((item.market, item.product, last_day)) is some(former)
      and shows_just(shown, former)
  }

  is_priced_at(shown, price) and (is_current or is_former)
}
