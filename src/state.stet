// The stored data.
part state_rules

import settings
import time { Date }
import server/private_rows { Private }
import server/saved_state { Tx }
import server/store
import ./calendar { Calendar }
import ./fixing { Published }
import ./names { Slug, Title }
import ./report { Lot, Report, ReportKey }
import ./schedule { Schedule }
import ./tier { PriceKey, Tier, offered_tier }
import ./units { Kilograms, Price }

pub const ordinary_role = 0
pub const admin_role = 1

pub type Nearby = List<Slug> where it.size <= 20

// `nearby` lists the markets whose prices this one may fall back on.
pub data Market { name: Title, nearby: Nearby }

pub type Measures = Map<Slug, Kilograms> where it.size <= 100

// A product that a market trades. A sack of maize needn't weigh what a sack of beans does, or what
// it does in the next town, so each listing has its own measures. With `wholesale_from`, it's
// split into two tiers.
pub data Listing { measures: Measures, wholesale_from: Kilograms? = none }

pub fn Listing.has_measure_ids_of(self, earlier: Listing) -> Bool {
  earlier.measures.all((measure, _) => @measures.has(measure))
}

pub data ListingIndexes { product: store.Index<Text> }

pub ListingIndexes is store.Indexes<(Text, Text), Listing> {
  fn add_keys(edit self, key: (Text, Text), _listing: Listing) { @product.add(key.1) }
}

pub data License { since: Moment }

// `author` finds a report by its trader and its id.
pub data ReportIndexes { author: store.Index<(Text, Text)> }

pub ReportIndexes is store.Indexes<ReportKey, Private<Report>> {
  fn add_keys(edit self, key: ReportKey, _report: Private<Report>) {
    (_, trader, id) = key
    @author.add_unique((trader, id))
  }
}

pub type State {
  pub markets: store.Table<Text, Market> = store.Table(),
  // By market and product.
  pub listings: store.Table<(Text, Text), Listing, store.InMemory, ListingIndexes> = store.Table(),
  // Measures that an admin has since changed, by market, product and the last day that closed with
  // them. They aren't saved with each price, since they seldom change and may be far larger.
  pub former_measures: store.Table<(Text, Text, Date), Measures, store.OnDisk> = store.Table(),
  // By market and member id.
  pub licenses: store.Table<(Text, Text), License> = store.Table(),
  pub reports: store.Table<ReportKey, Private<Report>, store.OnDisk, ReportIndexes> = store.Table(),
  pub prices: store.Table<PriceKey, Published, store.OnDisk> = store.Table(),
  pub calendar: Calendar = Calendar {},
}

pub State is store.Tables { prices as store.key_version(2, by: add_tier) }

fn add_tier(lot: Lot) -> PriceKey? { (lot, "all") }

pub const database = saved_state.Database<State>.new()

pub fn State.is_licensed(self, market: Str, member_id: Str) -> Bool {
  @licenses.has((market, member_id))
}

// Returns none if the product isn't split at that market, or isn't listed there.
pub fn State.wholesale_from(self, lot: Lot) -> Kilograms? {
  @listings.get((lot.market, lot.product))?.wholesale_from
}
