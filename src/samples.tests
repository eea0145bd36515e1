// Values and helpers that several modules' tests share. Those that need a server are in
// scenes.tests.
import time { Date }
import ./fixing { Fixing }
import ./observation { Observation }
import ./report { Weighed }
import ./units { Amount, Price }

pub fn march(day: Int) -> Date { Date.of(2027, 3, day) else panic("that's a date") }

// Runs the rest of the test once for each order of the items.
pub fn each_order<T: Copy + Owned>(items: [T]) -> List<T> { each_insertion(List<T>(), items) }

// The same for each way to put the items among `others`, which keep their order.
pub fn each_insertion<T: Copy + Owned>(take others: List<T>, items: [T]) -> List<T> {
  for item in items { others.insert(each(0..=others.size), item) }
  others
}

// Where there's no server, a trader's member id is their name.
pub fn name_of(id: Str) -> Text { id }

// `amount` is for the whole sale.
pub fn sold(trader: Str, kilograms: Int, amount: Amount, to: Text? = none) -> Weighed {
  Weighed { trader, side: :sold, counterparty: to, weight: kilograms * 1_000_000, amount }
}

pub fn bought(trader: Str, kilograms: Int, amount: Amount, from: Text? = none) -> Weighed {
  Weighed { ..sold(trader, kilograms, amount, from), side: :bought }
}

pub fn observed_at(price: Price) -> Fixing {
  :observed(Observation {
    price,
    reports: 3,
    sales: 3,
    trimmed_reports: 0,
    traders: 3,
    capped_traders: 0,
  })
}

// Returns the basis and the price, and then what a fallback rests on.
pub fn basis_of(fixing: Fixing) -> Text {
  match fixing {
    :observed(observation) => "observed {observation.price}"
    :nearby_markets(estimate) => {
      sources = estimate.sources.map(source => {
        "{source.market} {source.tier.name}, {source.usual_difference}, {source.shared_days} days"
      })

      "nearby_markets {estimate.price} ({sources.join("; ")})"
    }
    :earlier_day(carried) => "earlier_day {carried.price} ({carried.observed_on})"
    :unavailable => "unavailable"
  }
}
