// The routes by which anyone reads prices. A day's prices appear together, once all are fixed.
import error
import format { Flat }
import json { Json }
import time { Date }
import server/http { Anyone, Request }
import server/verbs { Verbs }
import ./fixing { Fixing, Published }
import ./measure_history { measures_at_closing }
import ./names { Slug }
import ./paging { Page, PageSize, Wanted }
import ./per_measure { PerMeasure, is_priced_at, price_measures, shows_just }
import ./report { Lot }
import ./state { database, State }
import ./tier { PriceKey, Tier, split_tiers }
import ./units { Kilograms, Price }

pub fn add_routes(edit router: http.Router<Text>) {
  router.read("GET /markets/:market/prices", at_market)
  router.read("GET /prices/:product", across_markets)
  router.read("GET /prices/:product/:market", history)
}

data PriceView is Json {
  market: Text,
  product: Text,
  day: Date,
  tier: Tier,
  wholesale_from: Kilograms?,
  per_measure: PerMeasure?,
  fixing: Flat<Fixing>,
}

fn view(state: State, key: PriceKey, take row: Published) -> PriceView {
  claim match result.fixing.value {
    :observed(observation) => is_shown_by_measure(state, result, observation.price)
    :nearby_markets(estimate) => is_shown_by_measure(state, result, estimate.price)
    :earlier_day(carried) => is_shown_by_measure(state, result, carried.price)
    :unavailable => result.per_measure is none
  }

  Lot { market, product, day } = key.0
  Published { fixing, wholesale_from } = take row
  per_measure =
    fixing.price().map(price => price_measures(price, measures_at_closing(state, key.0)))
  PriceView {
    market,
    product,
    day,
    tier: Tier.of_key(key),
    wholesale_from,
    per_measure,
    fixing: Flat(fixing),
  }
}

// Whether the item has this price in the measures that its own market lists for its product, or
// once did.
spec fn is_shown_by_measure(state: State, item: PriceView, price: Price) -> Bool {
  shown = item.per_measure else return false
  is_current = state.listings.row((item.market, item.product)) is some(listing)
    and shows_just(shown, listing.measures)
  is_former = any last_day: Date {
    state.former_measures.row((item.market, item.product, last_day)) is some(former)
      and shows_just(shown, former)
  }

  is_priced_at(shown, price) and (is_current or is_former)
}

type ChosenTier = wholesale | retail

// It's apart from the other parameters, which may be empty, since an empty `tier` gets 400.
data TierFilter { tier: ChosenTier? }
TierFilter is http.Query { null_is_none = false }

// Either choice keeps `all`, so that a farmer still sees every market.
fn TierFilter.keeps(self, tier: Tier) -> Bool {
  match @tier {
    some(:wholesale) => tier is not :retail
    some(:retail) => tier is not :wholesale
    none => true
  }
}

// The price at which a page of one day's prices begins. The store's own cursor would be a listing,
// but a page may end between a listing's two tiers.
data Cursor { lot: Lot, tier: Tier }

fn Cursor.text(self) -> Text { "{@lot.day}.{@lot.market}.{@lot.product}.{@tier.name}" }

fn Cursor.parse(text: Str) -> Cursor? {
  [day, market, product, tier] = text.split('.').list() else return none
  lot = Lot { market: try Slug.of(market), product: try Slug.of(product), day: try Date.parse(day) }
  Cursor { lot, tier: try Tier.from_name(tier) }
}

fn Cursor.listing(self) -> (Text, Text) { (@lot.market, @lot.product) }

data OnDay is http.Query { day: Date?, from: Text = "", limit: PageSize = 50 }

// As in the other lists, a `from` that isn't from this one gets the first page. A list stays on its
// day, even if another is published between its pages.
fn OnDay.start(self, state: State, is_in_list: fn(Lot) -> Bool) -> Cursor {
  if Cursor.parse(@from) is some(cursor) and is_in_list(cursor.lot) {
    day = published_day(state, @day else cursor.lot.day)
    return Cursor { ..cursor, lot: Lot { ..cursor.lot, day } }
  }

  Cursor { lot: Lot { market: "", product: "", day: published_day(state, @day) }, tier: :wholesale }
}

fn published_day(state: State, wanted: Date?) -> Date {
  if (wanted else state.calendar.latest_published()) is some(day)
      and state.calendar.is_published(day) {
    return day
  }

  fail error.new(404, "that day's prices haven't been published", code: "not_published")
}

fn at_market(
  _: Anyone,
  request: Request,
  market: Slug,
  wanted: OnDay,
  filter: TierFilter,
) -> Page<PriceView> {
  database.read(request, state => {
    _ = error.found(state.markets.get(market))
    start = wanted.start(state, lot => lot.market == market)
    var listings = state.listings.all().under(market).from(start.listing())
    page_of_day(state, start, wanted.limit, filter, () => listings.next()?.key())
  })
}

fn across_markets(
  _: Anyone,
  request: Request,
  product: Slug,
  wanted: OnDay,
  filter: TierFilter,
) -> Page<PriceView> {
  database.read(request, state => {
    if state.listings.count_by(it => it.product, product) == 0 { fail error.not_found() }
    start = wanted.start(state, lot => lot.product == product)
    var listings = state.listings.all_with_key(it => it.product, product).from(start.listing())
    page_of_day(state, start, wanted.limit, filter, () => listings.next()?.key())
  })
}

fn page_of_day(
  state: State,
  start: Cursor,
  limit: PageSize,
  filter: TierFilter,
  next_listing: fn() -> (Text, Text)?,
) -> Page<PriceView> {
  var items = List<PriceView>()
  while next_listing() is some((market, product)) {
    lot = Lot { market, product, day: start.lot.day }
    for price in prices_of(state, lot) {
      if lot == start.lot and price.tier.is_listed_before(start.tier) { continue }
      if not filter.keeps(price.tier) { continue }
      if items.size == limit {
        return Page { items, next: Cursor { lot, tier: price.tier }.text() }
      }

      items.push(price)
    }
  }

  Page { items, next: none }
}

// Returns the tiers that the lot was published with, however its product is set up now. There are
// none if it wasn't listed yet.
fn prices_of(state: State, lot: Lot) -> List<PriceView> {
  if find(state, lot, :all) is some(price) { return [price] }
  split_tiers.filter_map(tier => find(state, lot, tier))
}

fn find(state: State, lot: Lot, tier: Tier) -> PriceView? {
  key: PriceKey = (lot, tier.name)
  view(state, key, try state.prices.get(key))
}

fn history(
  _: Anyone,
  request: Request,
  product: Slug,
  market: Slug,
  wanted: Wanted,
  filter: TierFilter,
) -> Page<PriceView> {
  database.read(request, state => {
    _ = error.found(state.listings.get((market, product)))
    first_day = state.calendar.first_day() else panic("main opens the first day")
    (unfinished, _) = state.calendar.unfinished() else panic("main opens the first day")
    published = state.prices.all()
      .from(Lot { market, product, day: first_day })
      .before(Lot { market, product, day: unfinished })

    // Going backward also gives each day's tiers in the order of `Tier.is_listed_before`.
    Page(published.reversed().page(wanted.from, wanted.limit, (key, row) => {
      if filter.keeps(Tier.of_key(key)) { some(view(state, key, row)) } else { none }
    }))
  })
}
