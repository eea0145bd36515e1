// Closes each trading day and fixes its prices. Other writers wait for a change, so the work is
// done in short steps, which go on from where they were after a crash.
import error
import time { Date }
import ./access
import ./calendar { Progress }
import ./evidence { fallback_for, is_grounded }
import ./fixing { Fixing, Published }
import ./observation { Observation, observe_tier }
import ./pairing { Pairing }
import ./report { Lot, Report, Weighed }
import ./schedule { Schedule }
import ./state { State }
import ./tier { PriceKey, Tier, tiers }
import ./units { weigh }

const lots_per_step = 20

// A step ends early once it has read this many.
const reports_per_step = 5_000

// Call this at each start. It opens the first day, or applies a new closing time to the open one.
pub fn plan(edit state: State, schedule: Schedule, now: Moment) {
  match state.calendar.unfinished() {
    none => open(edit state, schedule, schedule.day_at(now))
    some((day, progress)) => if progress.stage is :open {
      state.calendar.days.put(day, Progress { ..progress, due: schedule.closing_of(day) })
    }
  }
}

fn open(edit state: State, schedule: Schedule, day: Date) {
  state.calendar.days.insert(day, Progress { stage: :open, due: schedule.closing_of(day) })
}

// Ends a hold, on an admin's word that today's date is right.
pub fn catch_up(edit state: State, today: Date) {
  state.calendar.confirmed = today

  // The job tries a new time at once, but a refused one only after up to a minute.
  (day, progress) = state.calendar.unfinished() else panic("main opens the first day")
  state.calendar.days.put(day, Progress { ..progress, due: progress.due.map(due => due + 1ms) })
}

// Does the next piece of work for a day that's due. `name_of` takes a trader's member id.
pub fn step(
  edit state: State,
  schedule: Schedule,
  day: Date,
  now: Moment,
  name_of: fn(Str) -> Text,
) {
  var progress = state.calendar.days.get(day) else panic("a day that's due is there")
  match progress.stage {
    :open => {
      // The job logs this, and tries again at least once a minute.
      if state.calendar.is_held(schedule.day_at(now)) {
        fail error.conflict("the server is held, since its date is far ahead of its prices")
      }

      // The clock may have been put right since the job found the day due.
      if not state.calendar.awaits_prices(now) { return }
      progress.stage = :observing
    }
    :observing => {
      progress.last_done = observe_some(edit state, day, progress.last_done, name_of)
      if progress.last_done is none { progress.stage = :falling_back }
    }
    :falling_back => {
      progress.last_done = fall_back_on_some(edit state, day, progress.last_done)
      if progress.last_done is none { return publish(edit state, schedule, day) }
    }
    :published => panic("a published day isn't due")
  }

  // The store only saves a step that moves its time.
  progress.due = progress.due.map(due => due + 1ms)
  state.calendar.days.put(day, progress)
}

fn publish(edit state: State, schedule: Schedule, day: Date) {
  state.calendar.days.put(day, Progress { stage: :published, due: none })
  open(edit state, schedule, day.plus_days(1) else panic("it's before the year 10000"))
}

fn next_lots(state: State, day: Date, last_done: (Text, Text)?) -> List<Lot> {
  listings = state.listings.all().after(last_done).limit(lots_per_step).keys()
  listings.map(((market, product)) => Lot { market, product, day })
}

// Returns the last listing that it dealt with, or none if there were none left.
fn observe_some(
  edit state: State,
  day: Date,
  last_done: (Text, Text)?,
  name_of: fn(Str) -> Text,
) -> (Text, Text)? {
  claim only_adds_fixings(old state, state, day)

  var reached: (Text, Text)? = none, reports_read = 0
  for lot in next_lots(state, day, last_done) {
    invariant only_adds_fixings(old state, state, day)

    for (tier, observation) in observe_lot(state, lot, name_of) {
      fix(edit state, lot, tier, :observed(observation))
    }

    reached = (lot.market, lot.product)
    reports_read += state.reports.count_under(lot)
    if reports_read >= reports_per_step { break }
  }

  reached
}

// Returns the tiers that have an observed price.
fn observe_lot(state: State, lot: Lot, name_of: fn(Str) -> Text) -> List<(Tier, Observation)> {
  pairing = Pairing(weigh_licensed(state, lot), name_of)
  wholesale_from = state.wholesale_from(lot)
  tiers(wholesale_from)
    .filter_map(tier => some((tier, try observe_tier(pairing, wholesale_from, tier))))
}

// Licenses and measures are taken as they stand at closing, so that an admin has until then to shut
// out a cheat or correct a weight.
fn weigh_licensed(state: State, lot: Lot) -> List<Weighed> {
  listing = state.listings.get((lot.market, lot.product)) else panic("a lot is of a listing")
  access.unseal(state, lot).filter_map(((trader, report)) => {
    if not state.is_licensed(lot.market, trader) { return none }
    Report { side, quantity, measure, amount, counterparty } = report
    kilograms = listing.measures.get(measure) else panic("a measure is never removed")
    some(Weighed { trader, side, counterparty, weight: weigh(quantity, kilograms), amount })
  })
}

// Returns the same as `observe_some`.
fn fall_back_on_some(edit state: State, day: Date, last_done: (Text, Text)?) -> (Text, Text)? {
  claim only_adds_fixings(old state, state, day)

  lots = next_lots(state, day, last_done)
  for lot in lots {
    for tier in tiers(state.wholesale_from(lot)) {
      if state.prices.has((lot, tier.name)) { continue }
      fix(edit state, lot, tier, fallback_for(state, lot, tier))
    }
  }

  last = try lots.last()
  (last.market, last.product)
}

fn fix(edit state: State, lot: Lot, tier: Tier, take fixing: Fixing) {
  proved require is_grounded(state, (lot, tier.name), fixing)
  claim only_adds_fixings(old state, state, lot.day)

  wholesale_from = state.wholesale_from(lot)
  state.prices.insert((lot, tier.name), Published { fixing, wholesale_from })
}

// No price is changed, and each new one is for this day and cites only observed prices, of the
// tiers that it may use.
spec fn only_adds_fixings(before: State, after: State, day: Date) -> Bool {
  every key: PriceKey {
    identical(after.prices.row(key), before.prices.row(key))
      or (before.prices.row(key) is none
        and key.0.day == day
        and after.prices.row(key) is some(row)
        and is_grounded(after, key, row.fixing))
  }
}
