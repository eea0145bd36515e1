// The routes by which an admin sets up markets and their products, and anyone lists them.
import error
import json { Json }
import server/http { Anyone, Request, Response, Staff }
import server/verbs { Verbs }
import ./measure_history { put_listing }
import ./names { Slug, Title }
import ./paging { Page, Wanted }
import ./state { database, Listing, Market, Measures, Nearby }
import ./units { Kilograms }

pub fn add_routes(edit router: http.Router<Text>) {
  router.read("GET /markets", list_markets)
  router.write("PUT /markets/:market", put_market)
  router.read("GET /markets/:market/products", list_products)
  router.write("PUT /markets/:market/products/:product", put_product)
}

data MarketForm is Json { name: Title, nearby: Nearby = [] }
data MarketView is Json { market: Text, name: Text, nearby: Nearby }

fn list_markets(_: Anyone, request: Request, wanted: Wanted) -> Page<MarketView> {
  database.read(request, state => {
    Page(state.markets.all().page(wanted.from, wanted.limit, (market, row) => {
      MarketView { market, name: row.name, nearby: row.nearby }
    }))
  })
}

fn put_market(admin: Staff<Text>, request: Request, market: Slug, form: MarketForm) -> Response {
  MarketForm { name, nearby } = form
  error.check(not nearby.has(market), "a market can't be near itself")
  error.check(Set.of(nearby).size == nearby.size, "a nearby market is listed twice")
  database.write(request, admin, (state, _) => {
    error.check(nearby.all(other => state.markets.has(other)), "a nearby market doesn't exist")
    state.markets.put(market, Market { name, nearby })
    http.json_of(200, MarketView { market, name, nearby })
  })
}

data ProductForm is Json { measures: Measures, wholesale_from: Kilograms? }
data ProductView is Json { product: Text, measures: Measures, wholesale_from: Kilograms? }

fn list_products(_: Anyone, request: Request, market: Slug, wanted: Wanted) -> Page<ProductView> {
  database.read(request, state => {
    _ = error.found(state.markets.get(market))
    listings = state.listings.all().under(market)
    Page(listings.page(wanted.from, wanted.limit, ((_, product), listing) => {
      ProductView { product, measures: listing.measures, wholesale_from: listing.wholesale_from }
    }))
  })
}

fn put_product(
  admin: Staff<Text>,
  request: Request,
  market: Slug,
  product: Slug,
  form: ProductForm,
) -> Response {
  listing = Listing { measures: form.measures, wholesale_from: form.wholesale_from }
  database.write(request, admin, (state, _) => {
    _ = error.found(state.markets.get(market))
    if state.listings.get((market, product)) is some(earlier)
        and not listing.has_measure_ids_of(earlier) {
      fail error.conflict("a measure can be corrected, but not removed", code: "measure_removed")
    }

    put_listing(edit state, market, product, listing)
    http.json_of(200, ProductView {
      product,
      measures: listing.measures,
      wholesale_from: listing.wholesale_from,
    })
  })
}
