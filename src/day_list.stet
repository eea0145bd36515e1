// One day's prices for several listings, a page at a time.
import error
import time { Date }
import ./names { Slug }
import ./paging { Page, PageSize }
import ./price_view { PriceView, view }
import ./report { Lot }
import ./state { State }
import ./tier { PriceKey, Tier, split_tiers }

// Where a price stands in a day's list. `listing` is its market and product.
data Place { listing: (Text, Text), tier: Tier }

// A page's `next`. The store's own cursor would be a listing, but a page may end between a
// listing's two tiers.
data Cursor { day: Date, place: Place }

fn Cursor.text(self) -> Text {
  (market, product) = @place.listing
  "{@day}.{market}.{product}.{@place.tier.name}"
}

fn Cursor.parse(text: Str) -> Cursor? {
  [day, market, product, tier] = text.split('.').list() else return none
  listing: (Text, Text) = (try Slug.of(market), try Slug.of(product))
  Cursor { day: try Date.parse(day), place: Place { listing, tier: try Tier.from_name(tier) } }
}

// Where a page begins, on a day that's published. A first page has no `place`.
pub type Start { day: Date, place: Place? }

// As in the other lists, a `from` that isn't from this one gets the first page. A list stays on its
// day, even if another is published between its pages.
pub fn Start.new(
  state: State,
  day: Date?,
  from: Str,
  is_in_list: fn((Text, Text)) -> Bool,
) -> Start {
  if Cursor.parse(from) is some(cursor) and is_in_list(cursor.place.listing) {
    return Start { day: published_day(state, day else cursor.day), place: cursor.place }
  }

  Start { day: published_day(state, day), place: none }
}

fn published_day(state: State, wanted: Date?) -> Date {
  if (wanted else state.calendar.latest_published()) is some(day)
      and state.calendar.is_published(day) {
    return day
  }

  fail error.new(404, "that day's prices haven't been published", code: "not_published")
}

pub fn Start.listing(self) -> (Text, Text)? { @place?.listing }

fn Start.skips(self, listing: (Text, Text), tier: Tier) -> Bool {
  @place is some(first) and listing == first.listing and tier.is_listed_before(first.tier)
}

// `next_listing` gives the list's listings in order, from that of the start.
pub fn Start.page(
  self,
  state: State,
  limit: PageSize,
  keeps: fn(Tier) -> Bool,
  next_listing: fn() -> (Text, Text)?,
) -> Page<PriceView> {
  var items = List<PriceView>()
  while next_listing() is some(listing) {
    for price in prices_of(state, Lot { market: listing.0, product: listing.1, day: @day }) {
      if @skips(listing, price.tier) or not keeps(price.tier) { continue }
      if items.size == limit {
        next = Cursor { day: @day, place: Place { listing, tier: price.tier } }
        return Page { items, next: next.text() }
      }

      items.push(price)
    }
  }

  Page { items, next: none }
}

// Returns the tiers that the lot was published with, however its product is set up now. There are
// none if it wasn't listed yet.
fn prices_of(state: State, lot: Lot) -> List<PriceView> {
  if find(state, lot, :all) is some(price) { return [price] }
  split_tiers.filter_map(tier => find(state, lot, tier))
}

fn find(state: State, lot: Lot, tier: Tier) -> PriceView? {
  key: PriceKey = (lot, tier.name)
  view(state, key, try state.prices.get(key))
}
