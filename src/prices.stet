// The routes by which anyone reads prices. A day's prices appear together, once all are fixed.
import error
import format { Flat }
import json { Json }
import time { Date }
import server/http { Anyone, Request }
import server/verbs { Verbs }
import ./fixing { Fixing, Published }
import ./names { Slug }
import ./paging { Page, PageSize, Wanted }
import ./report { Lot }
import ./state { database, State }
import ./tier { PriceKey, Tier }
import ./units { Kilograms }

pub fn add_routes(edit router: http.Router<Text>) {
  router.read("GET /markets/:market/prices", at_market)
  router.read("GET /prices/:product", across_markets)
  router.read("GET /prices/:product/:market", history)
}

data PriceView is Json {
  market: Text,
  product: Text,
  day: Date,
  tier: Tier,
  wholesale_from: Kilograms?,
  fixing: Flat<Fixing>,
}

fn view(key: PriceKey, take row: Published) -> PriceView {
  Lot { market, product, day } = key.0
  Published { fixing, wholesale_from } = take row
  PriceView { market, product, day, tier: Tier.of_key(key), wholesale_from, fixing: Flat(fixing) }
}

data OnDay is http.Query { day: Date?, from: Text = "", limit: PageSize = 50 }

fn OnDay.published_day(self, state: State) -> Date {
  if (@day else state.calendar.latest_published()) is some(day)
      and state.calendar.is_published(day) {
    return day
  }

  fail error.new(404, "that day's prices haven't been published", code: "not_published")
}

// Returns none if the product wasn't listed there yet.
fn find(state: State, lot: Lot) -> PriceView? {
  key: PriceKey = (lot, Tier.all.name)
  view(key, try state.prices.get(key))
}

fn at_market(_: Anyone, request: Request, market: Slug, wanted: OnDay) -> Page<PriceView> {
  database.read(request, state => {
    _ = error.found(state.markets.get(market))
    day = wanted.published_day(state)
    Page(state.listings.all().under(market).page(wanted.from, wanted.limit, ((_, product), _) => {
      find(state, Lot { market, product, day })
    }))
  })
}

fn across_markets(_: Anyone, request: Request, product: Slug, wanted: OnDay) -> Page<PriceView> {
  database.read(request, state => {
    if state.listings.count_by(it => it.product, product) == 0 { fail error.not_found() }
    day = wanted.published_day(state)
    listings = state.listings.all_with_key(it => it.product, product)
    Page(listings.page(wanted.from, wanted.limit, ((market, _), _) => {
      find(state, Lot { market, product, day })
    }))
  })
}

fn history(
  _: Anyone,
  request: Request,
  product: Slug,
  market: Slug,
  wanted: Wanted,
) -> Page<PriceView> {
  database.read(request, state => {
    _ = error.found(state.listings.get((market, product)))
    first_day = state.calendar.first_day() else panic("main opens the first day")
    (unfinished, _) = state.calendar.unfinished() else panic("main opens the first day")
    published = state.prices.all()
      .from(Lot { market, product, day: first_day })
      .before(Lot { market, product, day: unfinished })
    Page(published.reversed().page(wanted.from, wanted.limit, (key, row) => view(key, row)))
  })
}
