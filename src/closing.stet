// Closes each trading day and fixes its prices. Other writers wait for a change, so the work is
// done in short steps, which go on from where they were after a crash.
import time { Date }
import ./access
import ./calendar { Progress }
import ./fallback { History, fall_back, history_days }
import ./observation { observe }
import ./pairing { Weighed }
import ./report { Lot, Report }
import ./schedule { Schedule }
import ./state { State }
import ./units { weigh }

const lots_per_step = 20

// A step ends early once it has read this many.
const reports_per_step = 5_000

// Call this at each start. It opens the first day, or applies a new closing time to the open one.
pub fn plan(edit state: State, schedule: Schedule, now: Moment) {
  match state.calendar.unfinished() {
    none => open(edit state, schedule, schedule.day_at(now))
    some((day, progress)) => if progress.stage is :open { open(edit state, schedule, day) }
  }
}

fn open(edit state: State, schedule: Schedule, day: Date) {
  state.calendar.days.put(day, Progress { stage: :open, due: schedule.closing_of(day) })
}

// Does the next piece of work for a day that's due.
pub fn step(edit state: State, schedule: Schedule, day: Date) {
  var progress = state.calendar.days.get(day) else panic("a day that's due is there")
  match progress.stage {
    :open => progress.stage = :observing
    :observing => {
      progress.last_done = observe_some(edit state, day, progress.last_done)
      if progress.last_done is none { progress.stage = :falling_back }
    }
    :falling_back => {
      progress.last_done = fall_back_on_some(edit state, day, progress.last_done)
      if progress.last_done is none { return publish(edit state, schedule, day) }
    }
    :published => panic("a published day isn't due")
  }

  // The store only saves a step that moves its time.
  progress.due = progress.due.map(due => due + 1ms)
  state.calendar.days.put(day, progress)
}

fn publish(edit state: State, schedule: Schedule, day: Date) {
  state.calendar.days.put(day, Progress { stage: :published, due: none })
  open(edit state, schedule, day.plus_days(1) else panic("it's before the year 10000"))
}

fn next_lots(state: State, day: Date, last_done: (Text, Text)?) -> List<Lot> {
  listings = state.listings.all().after(last_done).limit(lots_per_step).keys()
  listings.map(((market, product)) => Lot { market, product, day })
}

// Returns the last listing that it dealt with, or none if there were none left.
fn observe_some(edit state: State, day: Date, last_done: (Text, Text)?) -> (Text, Text)? {
  var reached: (Text, Text)? = none, reports_read = 0
  for lot in next_lots(state, day, last_done) {
    invariant keeps_prices(old state, state)

    reports = access.unseal(state, lot)
    if observe(weigh_licensed(state, lot, reports)) is some(observation) {
      state.prices.insert(lot, :observed(observation))
    }

    reached = (lot.market, lot.product)
    reports_read += reports.size
    if reports_read >= reports_per_step { break }
  }

  reached
}

// Licenses and measures are taken as they stand at closing, so that an admin has until then to shut
// out a cheat or correct a weight.
fn weigh_licensed(state: State, lot: Lot, reports: [(Text, Report)]) -> List<Weighed> {
  listing = state.listings.get((lot.market, lot.product)) else panic("a lot is of a listing")
  reports.filter_map(((trader, report)) => {
    if not state.is_licensed(lot.market, trader) { return none }
    Report { side, quantity, measure, amount, counterparty } = report
    kilograms = listing.measures.get(measure) else panic("a measure is never removed")
    some(Weighed { trader, side, counterparty, weight: weigh(quantity, kilograms), amount })
  })
}

// Returns the same as `observe_some`.
fn fall_back_on_some(edit state: State, day: Date, last_done: (Text, Text)?) -> (Text, Text)? {
  lots = next_lots(state, day, last_done)
  for lot in lots {
    invariant keeps_prices(old state, state)

    if state.prices.has(lot) { continue }
    market = state.markets.get(lot.market) else panic("a market is never removed")
    nearby = market.nearby.map(other => history_up_to(state, Lot { ..lot, market: other }))
    fixing = fall_back(day, history_up_to(state, lot), nearby)
    state.prices.insert(lot, fixing)
  }

  last = try lots.last()
  (last.market, last.product)
}

fn history_up_to(state: State, lot: Lot) -> History {
  since = lot.day.plus_days(-history_days) else panic("it's after the year 0")
  History(
    lot.market,
    Map.of(
      state.prices.all().from(Lot { ..lot, day: since }).through(lot).to_list(),
      ((earlier, fixing)) => (earlier.day, fixing),
    ),
  )
}

spec fn keeps_prices(before: State, after: State) -> Bool {
  every lot: Lot {
    before.prices.row(lot) is none or identical(after.prices.row(lot), before.prices.row(lot))
  }
}
