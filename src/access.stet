// Who may do what. Handlers ask here, and don't test the caller themselves.
import error
import server/http
import ./state { State }

pub fn require_license(state: State, market: Str, member_id: Str) {
  if not state.is_licensed(market, member_id) {
    fail error.forbidden("you aren't licensed at this market", code: "not_licensed")
  }
}

// Traders need each other's names, to say whom they dealt with.
pub fn permit_listing_traders(state: State, asker: http.MaybeStaff<Text>, market: Str) {
  if asker.staff is none { require_license(state, market, asker.caller.id) }
}
