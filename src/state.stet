// The stored data, and the rules that every change to it has to follow.
import settings
import time { Date }
import server/private_rows { Private }
import server/saved_state { Tx }
import server/store
import ./calendar { Calendar }
import ./fixing { Published }
import ./names { Slug, Title }
import ./report { Lot, Report, ReportKey }
import ./schedule { Schedule }
import ./tier { PriceKey, Tier, offered_tier }
import ./units { Kilograms, Price }

pub const admin_role = 1

// Together these bound the work of fixing one price. The second is for one product at one market on
// one day.
const max_traders_per_market = 500
const max_reports_per_trader = 100

pub type Nearby = List<Slug> where it.size <= 20

// `nearby` lists the markets whose prices this one may fall back on.
pub data Market { name: Title, nearby: Nearby }

pub type Measures = Map<Slug, Kilograms> where it.size <= 100

// A product that a market trades. A sack of maize needn't weigh what a sack of beans does, or what
// it does in the next town, so each listing has its own measures. With `wholesale_from`, it's
// split into two tiers.
pub data Listing { measures: Measures, wholesale_from: Kilograms? = none }

pub fn Listing.has_measures_of(self, earlier: Listing) -> Bool {
  earlier.measures.all((measure, _) => @measures.has(measure))
}

fn Listing.has_weights(self, earlier: Measures) -> Bool {
  earlier.all((measure, kilograms) => @measures.get(measure) == kilograms)
}

pub data ListingIndexes { product: store.Index<Text> }

pub ListingIndexes is store.Indexes<(Text, Text), Listing> {
  fn add_keys(edit self, key: (Text, Text), _listing: Listing) { @product.add(key.1) }
}

pub data License { since: Moment }

// `author` finds a report by its trader and its id.
pub data ReportIndexes { author: store.Index<(Text, Text)> }

pub ReportIndexes is store.Indexes<ReportKey, Private<Report>> {
  fn add_keys(edit self, key: ReportKey, _report: Private<Report>) {
    (_, trader, id) = key
    @author.add_unique((trader, id))
  }
}

pub type State {
  pub markets: store.Table<Text, Market> = store.Table(),
  // By market and product.
  pub listings: store.Table<(Text, Text), Listing, store.InMemory, ListingIndexes> = store.Table(),
  // Measures that an admin has since changed, by market, product and the last day that closed with
  // them. They aren't saved with each price, since they seldom change and may be far larger.
  pub former_measures: store.Table<(Text, Text, Date), Measures, store.OnDisk> = store.Table(),
  // By market and member id.
  pub licenses: store.Table<(Text, Text), License> = store.Table(),
  pub reports: store.Table<ReportKey, Private<Report>, store.OnDisk, ReportIndexes> = store.Table(),
  pub prices: store.Table<PriceKey, Published, store.OnDisk> = store.Table(),
  pub calendar: Calendar = Calendar {},
}

pub State is store.Tables { prices as store.key_version(2, by: add_tier) }

fn add_tier(lot: Lot) -> PriceKey? { (lot, "all") }

pub const database = saved_state.Database<State>.new()

pub fn State.is_licensed(self, market: Str, member_id: Str) -> Bool {
  @licenses.has((market, member_id))
}

// Returns none if the product isn't split at that market, or isn't listed there.
pub fn State.wholesale_from(self, lot: Lot) -> Kilograms? {
  @listings.get((lot.market, lot.product))?.wholesale_from
}

// Sets a product up, and leaves the days that are published with the measures that they had.
pub fn State.put_listing(edit self, market: Str, product: Str, take listing: Listing) {
  if @listings.get((market, product)) is some(earlier)
      and earlier.measures != listing.measures
      and @calendar.latest_published() is some(day)
      and not @former_measures.has((market, product, day)) {
    @former_measures.insert((market, product, day), earlier.measures)
  }

  @listings.put((market, product), listing)
}

// Returns the measures that a published lot's day closed with.
pub fn State.measures_at_closing(self, lot: Lot) -> Measures {
  claim identical(@listings.row((lot.market, lot.product))?.measures, some(result))
    or any last_day: Date {
      identical(@former_measures.row((lot.market, lot.product, last_day)), some(result))
    }

  Lot { market, product, day } = lot
  since = @former_measures.all().under((market, product)).from((market, product, day))
  if since.limit(1).to_list().first() is some((key, measures)) {
    prove key.0 == market and key.1 == product
    prove identical(@former_measures.row((market, product, key.2)), some(measures))
    return measures
  }

  @listings.get((market, product))?.measures else panic("a lot is of a listing")
}

// Returns those of a listing's days that closed with a measure whose weight is now different.
pub fn State.corrected_days(self, market: Str, product: Str, days: [Date]) -> List<Date> {
  first_day = days.min() else return []
  listing = @listings.get((market, product)) else panic("a price is of a listing")

  // One walk serves all the days, since a closing may ask this of many thousands of listings.
  since = @former_measures.all().under((market, product)).from((market, product, first_day))
  periods = since.map(row => (row.key().2, listing.has_weights(row.value())))
  days.filter(day => periods.first_where(((last_day, _)) => day <= last_day) is some((_, false)))
}

pub State is saved_state.Stored {
  keeps_members = true

  // This runs after every change, whichever route or job made it. If a rule is broken, nothing is
  // saved.
  fn rules(before: State, after: State, edit tx: Tx) {
    // A new table won't compile until it's listed here.
    State {
      markets: _,
      listings: _,
      former_measures: _,
      licenses: _,
      reports,
      prices,
      calendar: _,
    } = after

    are_in_time = reports.all_changes(before.reports, ((lot, _, _), _, _) => {
      not before.calendar.is_closed(lot.day)
    })

    kept_reports = tx.keeps_rule("a closed day's reports never change", are_in_time)
    proved require kept_reports

    are_final = prices.all_old_rows(before.prices, _ => false)
    kept_prices = tx.keeps_rule("a fixed price never changes", are_final)
    proved require kept_prices

    guard_setup(before, after, edit tx)
    guard_former_measures(before, after, edit tx)
    guard_reports(before, after, edit tx)
    guard_closing(before, after, edit tx)
    guard_hold(before.calendar, after.calendar, edit tx)
    guard_fallbacks(before, after, edit tx)
  }
}

inline fn guard_setup(before: State, after: State, edit tx: Tx) {
  State { markets, listings, licenses, .. } = after

  is_unchanged = markets.all_changes(before.markets, (_, _, _) => false)
    and listings.all_changes(before.listings, (_, _, _) => false)
    and licenses.all_changes(before.licenses, (_, _, _) => false)
  kept_admin = tx.keeps_rule("only an admin sets up markets", tx.role >= admin_role or is_unchanged)
  proved require kept_admin

  // Closing takes many steps, which all have to find these as they stood at closing time.
  tx.guard_rule(
    "markets stay as they are during closing",
    is_unchanged or not before.calendar.awaits_prices(tx.now),
    message: "The day is closing. Try again once its prices are published.",
  )

  // Reports are weighed at closing, so their measures have to be there then.
  measures_stay = listings.all_changes(before.listings, (_, old_row, new_row) => {
    earlier = old_row else return true
    new_row is some(listing) and listing.has_measures_of(earlier)
  })

  kept_measures = tx.keeps_rule("a measure is never removed", measures_stay)
  proved require kept_measures

  has_room = licenses.all_changes(before.licenses, ((market, _), _, _) => {
    licenses.count_under(market) <= max_traders_per_market
  })

  tx.guard_rule("the quota of traders", has_room, message: "This market has too many traders.")
}

// A published price is shown in its measures, so changing those would change it too.
inline fn guard_former_measures(before: State, after: State, edit tx: Tx) {
  State { listings, former_measures, .. } = after
  latest = before.calendar.latest_published()

  are_saved = listings.all_changes(before.listings, ((market, product), old_row, new_row) => {
    earlier = old_row else return true
    day = latest else return true
    new_row?.measures == earlier.measures or former_measures.has((market, product, day))
  })

  are_true = former_measures.all_changes(
    before.former_measures,
    ((market, product, day), old_row, new_row) => {
      old_row is none
        and day == latest
        and new_row == before.listings.get((market, product))?.measures
    },
  )

  kept_former = tx.keeps_rule("a published day keeps its measures", are_saved and are_true)
  proved require kept_former
}

inline fn guard_reports(before: State, after: State, edit tx: Tx) {
  State { reports, .. } = after

  are_own = reports.all_changes(before.reports, ((lot, trader, _), _, new_row) => {
    trader == tx.user_id
      and before.is_licensed(lot.market, trader)
      and (new_row is none or new_row?.owner == trader)
  })

  kept_authors = tx.keeps_rule("only its licensed author files or withdraws a report", are_own)
  proved require kept_authors

  has_room = reports.all_changes(before.reports, ((lot, trader, _), _, _) => {
    reports.count_under((lot, trader)) <= max_reports_per_trader
  })

  tx.guard_rule(
    "the quota of reports",
    has_room,
    message: "You have too many reports of that today.",
  )
}

inline fn guard_closing(before: State, after: State, edit tx: Tx) {
  State { prices, calendar, .. } = after

  are_from_closing =
    prices.all_changes(before.prices, ((lot, _), _, _) => before.calendar.is_closing(lot.day))

  kept_timing = tx.keeps_rule("prices are fixed only while their day is closing", are_from_closing)
  proved require kept_timing

  goes_forward = calendar.days.all_changes(before.calendar.days, (_, old_row, new_row) => {
    earlier = old_row else return true
    new_row is some(progress) and Int(progress.stage) >= Int(earlier.stage)
  })

  kept_closed = tx.keeps_rule("a day never reopens", goes_forward)
  proved require kept_closed
}

inline fn guard_hold(before: Calendar, after: Calendar, edit tx: Tx) {
  today = settings.Given<Schedule>.get().day_at(tx.now)

  // Adding a day closes all those before it, so only the one after a closing day may be added.
  begins_none = after.days.all_changes(before.days, (day, old_row, new_row) => {
    is_open = new_row is some(progress) and progress.stage is :open
    match old_row {
      some(earlier) => is_open or earlier.stage is not :open
      none => is_open and day.plus_days(-1) is some(eve) and before.is_closing(eve)
    }
  })

  kept_hold = tx.keeps_rule(
    "no day begins to close while the server is held",
    begins_none or not before.is_held(today),
  )
  proved require kept_hold

  kept_confirmed = tx.keeps_rule(
    "only an admin confirms a date, and only today's",
    after.confirmed == before.confirmed or (tx.role >= admin_role and after.confirmed == today),
  )
  proved require kept_confirmed
}

inline fn guard_fallbacks(before: State, after: State, edit tx: Tx) {
  are_grounded = after.prices.all_changes(
    before.prices,
    ((lot, tier), _, row) => match row?.fixing {
      some(:nearby_markets(estimate)) => estimate.sources.size > 0
        and estimate.sources.all(source => {
          after.was_observed(
            (Lot { ..lot, market: source.market }, source.tier.name),
            source.observed_price,
          )
        })
      some(:earlier_day(carried)) =>
        after.was_observed((Lot { ..lot, day: carried.observed_on }, tier), carried.price)
      some(:observed(_)) | some(:unavailable) | none => true
    },
  )

  kept_sources = tx.keeps_rule("a fallback cites only observed prices", are_grounded)
  proved require kept_sources

  are_offered = after.prices.all_changes(before.prices, (key, _, row) => {
    some(:nearby_markets(estimate)) = row?.fixing else return true
    estimate.sources.all(source => {
      is_split = after.wholesale_from(Lot { ..key.0, market: source.market }) is not none
      source.tier == offered_tier(Tier.of_key(key), is_split)
    })
  })

  kept_tiers = tx.keeps_rule("a source is of the tier that its market offers", are_offered)
  proved require kept_tiers
}

fn State.was_observed(self, key: PriceKey, price: Price) -> Bool {
  @prices.get(key)?.fixing is some(:observed(observation)) and observation.price == price
}
