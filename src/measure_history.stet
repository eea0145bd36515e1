// Which measures each published day closed with, and which of those have since been corrected.
import time { Date }
import ./report { Lot }
import ./state { Listing, Measures, State }

// Sets a product up, and leaves the days that are published with the measures that they had.
pub fn put_listing(edit state: State, market: Str, product: Str, take listing: Listing) {
  if state.listings.get((market, product)) is some(earlier)
      and earlier.measures != listing.measures
      and state.calendar.latest_published() is some(day)
      and not state.former_measures.has((market, product, day)) {
    state.former_measures.insert((market, product, day), earlier.measures)
  }

  state.listings.put((market, product), listing)
}

// Consecutive days that closed with the same former measures.
pub type Period { first_day: Date, last_day: Date, measures: Measures }

pub fn Period.covers(self, day: Date) -> Bool { @first_day <= day <= @last_day }

// Returns the periods that cover the days from the lot's through `until`, oldest first. A day that
// none covers has the measures that are listed now.
fn former_periods(state: State, lot: Lot, until: Date) -> List<Period> {
  claim every period in result { is_saved(state, lot, period) }

  Lot { market, product, day } = lot
  var periods = List<Period>(), first_day = day
  for row in state.former_measures.all().under((market, product)).from((market, product, day)) {
    last_day = row.key().2
    periods.push(Period { first_day, last_day, measures: row.value() })
    if last_day >= until { break }
    first_day = last_day.plus_days(1) else panic("it's before another date")
  }

  periods
}

spec fn is_saved(state: State, lot: Lot, period: Period) -> Bool {
  identical(
    state.former_measures.row((lot.market, lot.product, period.last_day)),
    some(period.measures),
  )
}

// Returns the measures that a published lot's day closed with.
pub fn measures_at_closing(state: State, lot: Lot) -> Measures {
  claim identical(state.listings.row((lot.market, lot.product))?.measures, some(result))
    or any last_day: Date {
      identical(state.former_measures.row((lot.market, lot.product, last_day)), some(result))
    }

  var periods = former_periods(state, lot, until: lot.day)
  period = periods.pop() else return current_measures(state, lot)
  period.measures
}

// Returns those of the `former_periods` that had a measure whose weight is now different.
pub fn corrected_periods(state: State, lot: Lot, until: Date) -> List<Period> {
  var periods = former_periods(state, lot, until)
  if periods.is_empty() { return [] }
  current = current_measures(state, lot)
  periods.retain(period => period.measures.any((id, kilograms) => current.get(id) != kilograms))
  periods
}

fn current_measures(state: State, lot: Lot) -> Measures {
  state.listings.get((lot.market, lot.product))?.measures else panic("a lot is of a listing")
}
