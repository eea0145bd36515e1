// The stored data.
part state_rules

import settings
import time { Date }
import server/private_rows { Private }
import server/saved_state { Tx }
import server/store
import ./calendar { Calendar }
import ./fixing { Published }
import ./names { Slug, Title }
import ./report { Lot, Report, ReportKey }
import ./schedule { Schedule }
import ./tier { PriceKey, Tier, offered_tier }
import ./units { Kilograms, Price }

pub const admin_role = 1

pub type Nearby = List<Slug> where it.size <= 20

// `nearby` lists the markets whose prices this one may fall back on.
pub data Market { name: Title, nearby: Nearby }

pub type Measures = Map<Slug, Kilograms> where it.size <= 100

// A product that a market trades. A sack of maize needn't weigh what a sack of beans does, or what
// it does in the next town, so each listing has its own measures. With `wholesale_from`, it's
// split into two tiers.
pub data Listing { measures: Measures, wholesale_from: Kilograms? = none }

pub fn Listing.has_measures_of(self, earlier: Listing) -> Bool {
  earlier.measures.all((measure, _) => @measures.has(measure))
}

fn Listing.has_weights(self, earlier: Measures) -> Bool {
  earlier.all((measure, kilograms) => @measures.get(measure) == kilograms)
}

pub data ListingIndexes { product: store.Index<Text> }

pub ListingIndexes is store.Indexes<(Text, Text), Listing> {
  fn add_keys(edit self, key: (Text, Text), _listing: Listing) { @product.add(key.1) }
}

pub data License { since: Moment }

// `author` finds a report by its trader and its id.
pub data ReportIndexes { author: store.Index<(Text, Text)> }

pub ReportIndexes is store.Indexes<ReportKey, Private<Report>> {
  fn add_keys(edit self, key: ReportKey, _report: Private<Report>) {
    (_, trader, id) = key
    @author.add_unique((trader, id))
  }
}

pub type State {
  pub markets: store.Table<Text, Market> = store.Table(),
  // By market and product.
  pub listings: store.Table<(Text, Text), Listing, store.InMemory, ListingIndexes> = store.Table(),
  // Measures that an admin has since changed, by market, product and the last day that closed with
  // them. They aren't saved with each price, since they seldom change and may be far larger.
  pub former_measures: store.Table<(Text, Text, Date), Measures, store.OnDisk> = store.Table(),
  // By market and member id.
  pub licenses: store.Table<(Text, Text), License> = store.Table(),
  pub reports: store.Table<ReportKey, Private<Report>, store.OnDisk, ReportIndexes> = store.Table(),
  pub prices: store.Table<PriceKey, Published, store.OnDisk> = store.Table(),
  pub calendar: Calendar = Calendar {},
}

pub State is store.Tables { prices as store.key_version(2, by: add_tier) }

fn add_tier(lot: Lot) -> PriceKey? { (lot, "all") }

pub const database = saved_state.Database<State>.new()

pub fn State.is_licensed(self, market: Str, member_id: Str) -> Bool {
  @licenses.has((market, member_id))
}

// Returns none if the product isn't split at that market, or isn't listed there.
pub fn State.wholesale_from(self, lot: Lot) -> Kilograms? {
  @listings.get((lot.market, lot.product))?.wholesale_from
}

// Sets a product up, and leaves the days that are published with the measures that they had.
pub fn State.put_listing(edit self, market: Str, product: Str, take listing: Listing) {
  if @listings.get((market, product)) is some(earlier)
      and earlier.measures != listing.measures
      and @calendar.latest_published() is some(day)
      and not @former_measures.has((market, product, day)) {
    @former_measures.insert((market, product, day), earlier.measures)
  }

  @listings.put((market, product), listing)
}

// Returns the measures that a published lot's day closed with.
pub fn State.measures_at_closing(self, lot: Lot) -> Measures {
  claim identical(@listings.row((lot.market, lot.product))?.measures, some(result))
    or any last_day: Date {
      identical(@former_measures.row((lot.market, lot.product, last_day)), some(result))
    }

  Lot { market, product, day } = lot
  since = @former_measures.all().under((market, product)).from((market, product, day))
  if since.limit(1).to_list().first() is some((key, measures)) {
    prove key.0 == market and key.1 == product
    prove identical(@former_measures.row((market, product, key.2)), some(measures))
    return measures
  }

  @listings.get((market, product))?.measures else panic("a lot is of a listing")
}

// Returns those of a listing's days that closed with a measure whose weight is now different.
pub fn State.corrected_days(self, market: Str, product: Str, days: [Date]) -> List<Date> {
  first_day = days.min() else return []
  listing = @listings.get((market, product)) else panic("a price is of a listing")

  // One walk serves all the days, since a closing may ask this of many thousands of listings.
  since = @former_measures.all().under((market, product)).from((market, product, first_day))
  periods = since.map(row => (row.key().2, listing.has_weights(row.value())))
  days.filter(day => periods.first_where(((last_day, _)) => day <= last_day) is some((_, false)))
}
