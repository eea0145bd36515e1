// A published price, and how it was reached. All of it is public, so it mustn't name a trader or a
// sale.
import json { Json }
import time { Date }
import server/store
import ./observation { Observation }
import ./tier { Tier }
import ./units { Kilograms, Money, Price }

// A saved price, with the weight at which its product was split that day, if it was.
pub data Published { fixing: Fixing, wholesale_from: Kilograms? = none }

pub Published is store.Row {
  version = 2
  fn upgrade(take old: Fixing) -> Published { Published { fixing: old } }
}

pub type Fixing =
  | observed(Observation)
  | nearby_markets(Estimate)
  | earlier_day(Carried)
  | unavailable

pub Fixing is Json { tag = :member("basis") }

// The median of what the sources suggest.
pub data Estimate { price: Price, sources: List<Source> }
pub Estimate is Json

// A nearby market's price on the same day, and how much more this market has usually paid on the
// days when both were observed. The default tier is for those that were saved before there were
// any.
pub data Source {
  market: Text,
  tier: Tier = :all,
  observed_price: Price,
  usual_difference: Money,
  shared_days: Int,
}

pub Source is Json

// The market's own latest observed price.
pub data Carried { price: Price, observed_on: Date }
pub Carried is Json

pub fn Fixing.price(self) -> Price? {
  match self {
    :observed(observation) => observation.price
    :nearby_markets(estimate) => estimate.price
    :earlier_day(carried) => carried.price
    :unavailable => none
  }
}

// This is all that a fixing can give as evidence for another.
pub fn Fixing.observed_price(self) -> Price? {
  claim match self {
    :observed(observation) => result == observation.price
    else => result is none
  }

  if self is :observed(observation) { observation.price } else { none }
}
