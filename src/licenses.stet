// The routes by which an admin says who trades at a market. Anyone can open an account, so it's the
// license that makes an account count as a different trader.
import error
import json { Json }
import server/http { MaybeStaff, Request, Response, Staff }
import server/verbs { Verbs }
import ./access
import ./accounts
import ./names { Slug }
import ./paging { Page, Wanted }
import ./state { database, License }

pub fn add_routes(edit router: http.Router<Text>) {
  router.read("GET /markets/:market/traders", list)
  router.write("PUT /markets/:market/traders/:name", grant)
  router.write("DELETE /markets/:market/traders/:name", revoke)
}

data TraderView is Json { name: Text, since: Moment }

fn list(asker: MaybeStaff<Text>, market: Slug, wanted: Wanted) -> Page<TraderView> {
  // The accounts are read second, so that they include the holder of every license.
  (state, members) = (database.state(), database.members())
  _ = error.found(state.markets.get(market))
  access.permit_listing_traders(state, asker, market)
  Page(state.licenses.all().under(market).page(wanted.from, wanted.limit, ((_, id), license) => {
    TraderView { name: accounts.name_of(members, id), since: license.since }
  }))
}

fn grant(admin: Staff<Text>, request: Request, market: Slug, name: Str) -> Response {
  database.write(request, admin, (state, tx) => {
    _ = error.found(state.markets.get(market))
    trader = error.found(tx.members.by_name(name))
    if not state.is_licensed(market, trader.id) {
      state.licenses.insert((market, trader.id), License { since: tx.now })
    }

    http.empty(204)
  })
}

fn revoke(admin: Staff<Text>, request: Request, market: Slug, name: Str) -> Response {
  database.write(request, admin, (state, tx) => {
    trader = error.found(tx.members.by_name(name))
    if not state.is_licensed(market, trader.id) { fail error.not_found() }
    state.licenses.remove((market, trader.id))
    http.empty(204)
  })
}
