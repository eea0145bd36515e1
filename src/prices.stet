// The routes by which anyone reads prices. A day's prices appear together, once all are fixed.
import error
import format { Flat }
import time { Date }
import server/http { Anyone, Request }
import server/verbs { Verbs }
import ./day_list { Start }
import ./names { Slug }
import ./paging { Page, Wanted }
import ./price_view { PriceView, view }
import ./report { Lot }
import ./state { database }
import ./tier { Tier }

pub fn add_routes(edit router: http.Router<Text>) {
  router.read("GET /markets/:market/prices", at_market)
  router.read("GET /prices/:product", across_markets)
  router.read("GET /prices/:product/:market", history)
}

type ChosenTier = wholesale | retail

// It's apart from the other parameters, which may be empty, since an empty `tier` gets 400.
data TierFilter { tier: ChosenTier? }
TierFilter is http.Query { null_is_none = false }

// Either choice keeps `all`, so that a farmer still sees every market.
fn TierFilter.keeps(self, tier: Tier) -> Bool {
  match @tier {
    some(:wholesale) => tier is not :retail
    some(:retail) => tier is not :wholesale
    none => true
  }
}

data OnDay is http.Query { day: Date?, page: Flat<Wanted> }

fn at_market(
  _: Anyone,
  request: Request,
  market: Slug,
  wanted: OnDay,
  filter: TierFilter,
) -> Page<PriceView> {
  Wanted { from, limit } = wanted.page.value
  database.read(request, state => {
    _ = error.found(state.markets.get(market))
    start = Start(state, wanted.day, from, ((other, _)) => other == market)
    var listings = state.listings.all().under(market)
    if start.listing() is some(first) { listings = listings.from(first) }
    start.page(state, limit, tier => filter.keeps(tier), () => listings.next()?.key())
  })
}

fn across_markets(
  _: Anyone,
  request: Request,
  product: Slug,
  wanted: OnDay,
  filter: TierFilter,
) -> Page<PriceView> {
  Wanted { from, limit } = wanted.page.value
  database.read(request, state => {
    if state.listings.count_by(it => it.product, product) == 0 { fail error.not_found() }
    start = Start(state, wanted.day, from, ((_, other)) => other == product)
    var listings = state.listings.all_with_key(it => it.product, product)
    if start.listing() is some(first) { listings = listings.from(first) }
    start.page(state, limit, tier => filter.keeps(tier), () => listings.next()?.key())
  })
}

fn history(
  _: Anyone,
  request: Request,
  product: Slug,
  market: Slug,
  wanted: Wanted,
  filter: TierFilter,
) -> Page<PriceView> {
  database.read(request, state => {
    _ = error.found(state.listings.get((market, product)))
    first_day = state.calendar.first_day() else panic("main opens the first day")
    (unfinished, _) = state.calendar.unfinished() else panic("main opens the first day")
    published = state.prices.all()
      .from(Lot { market, product, day: first_day })
      .before(Lot { market, product, day: unfinished })

    // Going backward also gives each day's tiers in the order of `Tier.is_listed_before`.
    Page(published.reversed().page(wanted.from, wanted.limit, (key, row) => {
      if filter.keeps(Tier.of_key(key)) { some(view(state, key, row)) } else { none }
    }))
  })
}
