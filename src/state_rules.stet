// The rules that every change to the stored data has to follow.
part of state

// Together these bound the work of fixing one price. The second is for one product at one market on
// one day.
const max_traders_per_market = 500
const max_reports_per_trader = 100

pub State is saved_state.Stored {
  keeps_members = true

  // This runs after every change, whichever route or job made it. If a rule is broken, nothing is
  // saved.
  fn rules(before: State, after: State, edit tx: Tx) {
    // A new table won't compile until it's listed here.
    State {
      markets: _,
      listings: _,
      former_measures: _,
      licenses: _,
      reports,
      prices,
      calendar: _,
    } = after

    are_in_time = reports.all_changes(before.reports, ((lot, _, _), _, _) => {
      not before.calendar.is_closed(lot.day)
    })

    kept_reports = tx.keeps_rule("a closed day's reports never change", are_in_time)
    proved require kept_reports

    are_final = prices.all_old_rows(before.prices, _ => false)
    kept_prices = tx.keeps_rule("a fixed price never changes", are_final)
    proved require kept_prices

    guard_setup(before, after, edit tx)
    guard_former_measures(before, after, edit tx)
    guard_reports(before, after, edit tx)
    guard_closing(before, after, edit tx)
    guard_hold(before.calendar, after.calendar, edit tx)
    guard_fallbacks(before, after, edit tx)
  }
}

inline fn guard_setup(before: State, after: State, edit tx: Tx) {
  State { markets, listings, licenses, .. } = after

  is_unchanged = markets.all_changes(before.markets, (_, _, _) => false)
    and listings.all_changes(before.listings, (_, _, _) => false)
    and licenses.all_changes(before.licenses, (_, _, _) => false)
  kept_admin = tx.keeps_rule("only an admin sets up markets", tx.role >= admin_role or is_unchanged)
  proved require kept_admin

  // Closing takes many steps, which all have to find these as they stood at closing time.
  tx.guard_rule(
    "markets stay as they are during closing",
    is_unchanged or not before.calendar.awaits_prices(tx.now),
    message: "The day is closing. Try again once its prices are published.",
  )

  // Reports are weighed at closing, so their measures have to be there then.
  measures_stay = listings.all_changes(before.listings, (_, old_row, new_row) => {
    earlier = old_row else return true
    new_row is some(listing) and listing.has_measure_ids_of(earlier)
  })

  kept_measures = tx.keeps_rule("a measure is never removed", measures_stay)
  proved require kept_measures

  has_room = licenses.all_changes(before.licenses, ((market, _), _, _) => {
    licenses.count_under(market) <= max_traders_per_market
  })

  tx.guard_rule("the quota of traders", has_room, message: "This market has too many traders.")
}

// A published price is shown in its measures, so changing those would change it too.
inline fn guard_former_measures(before: State, after: State, edit tx: Tx) {
  State { listings, former_measures, .. } = after
  latest = before.calendar.latest_published()

  are_saved = listings.all_changes(before.listings, ((market, product), old_row, new_row) => {
    earlier = old_row else return true
    day = latest else return true
    new_row?.measures == earlier.measures or former_measures.has((market, product, day))
  })

  are_true = former_measures.all_changes(
    before.former_measures,
    ((market, product, day), old_row, new_row) => {
      old_row is none
        and day == latest
        and new_row == before.listings.get((market, product))?.measures
    },
  )

  kept_former = tx.keeps_rule("a published day keeps its measures", are_saved and are_true)
  proved require kept_former
}

inline fn guard_reports(before: State, after: State, edit tx: Tx) {
  State { reports, .. } = after

  are_own = reports.all_changes(before.reports, ((lot, trader, _), _, new_row) => {
    trader == tx.user_id
      and before.is_licensed(lot.market, trader)
      and (new_row is none or new_row?.owner == trader)
  })

  kept_authors = tx.keeps_rule("only its licensed author files or withdraws a report", are_own)
  proved require kept_authors

  has_room = reports.all_changes(before.reports, ((lot, trader, _), _, _) => {
    reports.count_under((lot, trader)) <= max_reports_per_trader
  })

  tx.guard_rule(
    "the quota of reports",
    has_room,
    message: "You have too many reports of that today.",
  )
}

inline fn guard_closing(before: State, after: State, edit tx: Tx) {
  State { prices, calendar, .. } = after

  are_from_closing =
    prices.all_changes(before.prices, ((lot, _), _, _) => before.calendar.is_closing(lot.day))

  kept_timing = tx.keeps_rule("prices are fixed only while their day is closing", are_from_closing)
  proved require kept_timing

  goes_forward = calendar.days.all_changes(before.calendar.days, (_, old_row, new_row) => {
    earlier = old_row else return true
    new_row is some(progress) and Int(progress.stage) >= Int(earlier.stage)
  })

  kept_closed = tx.keeps_rule("a day never reopens", goes_forward)
  proved require kept_closed
}

inline fn guard_hold(before: Calendar, after: Calendar, edit tx: Tx) {
  today = settings.Given<Schedule>.get().day_at(tx.now)

  // Adding a day closes all those before it, so only the one after a closing day may be added.
  begins_none = after.days.all_changes(before.days, (day, old_row, new_row) => {
    is_open = new_row is some(progress) and progress.stage is :open
    match old_row {
      some(earlier) => is_open or earlier.stage is not :open
      none => is_open and day.plus_days(-1) is some(eve) and before.is_closing(eve)
    }
  })

  kept_hold = tx.keeps_rule(
    "no day begins to close while the server is held",
    begins_none or not before.is_held(today),
  )
  proved require kept_hold

  kept_confirmed = tx.keeps_rule(
    "only an admin confirms a date, and only today's",
    after.confirmed == before.confirmed or (tx.role >= admin_role and after.confirmed == today),
  )
  proved require kept_confirmed
}

inline fn guard_fallbacks(before: State, after: State, edit tx: Tx) {
  are_grounded = after.prices.all_changes(
    before.prices,
    ((lot, tier), _, row) => match row?.fixing {
      some(:nearby_markets(estimate)) => estimate.sources.size > 0
        and estimate.sources.all(source => {
          after.was_observed(
            (Lot { ..lot, market: source.market }, source.tier.name),
            source.observed_price,
          )
        })
      some(:earlier_day(carried)) =>
        after.was_observed((Lot { ..lot, day: carried.observed_on }, tier), carried.price)
      some(:observed(_)) | some(:unavailable) | none => true
    },
  )

  kept_sources = tx.keeps_rule("a fallback cites only observed prices", are_grounded)
  proved require kept_sources

  are_offered = after.prices.all_changes(before.prices, (key, _, row) => {
    some(:nearby_markets(estimate)) = row?.fixing else return true
    estimate.sources.all(source => {
      is_split = after.wholesale_from(Lot { ..key.0, market: source.market }) is not none
      source.tier == offered_tier(Tier.of_key(key), is_split)
    })
  })

  kept_tiers = tx.keeps_rule("a source is of the tier that its market offers", are_offered)
  proved require kept_tiers
}

fn State.was_observed(self, key: PriceKey, price: Price) -> Bool {
  @prices.get(key)?.fixing is some(:observed(observation)) and observation.price == price
}
