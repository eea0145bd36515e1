// The routes by which an admin sets up markets, and anyone lists them.
import error
import json { Json }
import server/http { Anyone, Request, Response, Staff }
import server/verbs { Verbs }
import ./names { Slug, Title }
import ./paging { Page, Wanted }
import ./state { database, Market, Nearby }

pub fn add_routes(edit router: http.Router<Text>) {
  router.read("GET /markets", list_markets)
  router.write("PUT /markets/:market", put_market)
}

data MarketForm is Json { name: Title, nearby: Nearby = [] }
data MarketView is Json { market: Text, name: Text, nearby: Nearby }

fn list_markets(_: Anyone, request: Request, wanted: Wanted) -> Page<MarketView> {
  database.read(request, state => {
    Page(state.markets.all().page(wanted.from, wanted.limit, (market, row) => {
      MarketView { market, name: row.name, nearby: row.nearby }
    }))
  })
}

fn put_market(admin: Staff<Text>, request: Request, market: Slug, form: MarketForm) -> Response {
  MarketForm { name, nearby } = form
  error.check(not nearby.has(market), "a market can't be near itself")
  error.check(Set.of(nearby).size == nearby.size, "a nearby market is listed twice")
  database.write(request, admin, (state, _) => {
    error.check(nearby.all(other => state.markets.has(other)), "a nearby market doesn't exist")
    state.markets.put(market, Market { name, nearby })
    http.json_of(200, MarketView { market, name, nearby })
  })
}
