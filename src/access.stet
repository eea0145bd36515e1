// Who may do what. Handlers ask here, and don't test the caller themselves.
import error
import server/http
import server/private_rows { Private }
import ./report { Lot, Report }
import ./state { State }

pub fn require_license(state: State, market: Str, member_id: Str) {
  if not state.is_licensed(market, member_id) {
    fail error.forbidden("you aren't licensed at this market", code: "not_licensed")
  }
}

// Traders need each other's names, to say whom they dealt with.
pub fn permit_listing_traders(state: State, asker: http.MaybeStaff<Text>, market: Str) {
  if asker.staff is none { require_license(state, market, asker.caller.id) }
}

// Returns none for someone else's report, even if the caller is an admin.
pub fn read_own(caller: http.SignedIn<Text>, stored: Private<Report>) -> Report? {
  claim (result is not none) == (stored.owner == caller.id)

  stored.read(private_rows.read_as(caller.id))
}

// Returns a closed lot's reports, each with its author. package.stet keeps this for the closing.
pub fn unseal(state: State, lot: Lot) -> List<(Text, Report)> {
  if not state.calendar.is_closed(lot.day) { panic("reports are sealed until closing") }
  state.reports.all().under(lot).map(row => {
    stored = row.value()
    report = stored.read(private_rows.read_as(stored.owner)) else panic("that's its owner")
    (copy stored.owner, copy report)
  })
}
