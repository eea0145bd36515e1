// The stored data, and the rules that every change to it has to follow.
import server/saved_state { Tx }
import server/store
import ./names { Slug, Title }
import ./units { Kilograms }

pub const admin_role = 1

const max_traders_per_market = 500

pub type Nearby = List<Slug> where it.size <= 20

// `nearby` lists the markets whose prices this one may fall back on.
pub data Market { name: Title, nearby: Nearby }

pub type Measures = Map<Slug, Kilograms> where it.size <= 100

// A product that a market trades. A sack of maize needn't weigh what a sack of beans does, or what
// it does in the next town, so each listing has its own measures.
pub data Listing { measures: Measures }

pub fn Listing.has_measures_of(self, earlier: Listing) -> Bool {
  earlier.measures.all((measure, _) => @measures.has(measure))
}

pub data License { since: Moment }

pub type State {
  pub markets: store.Table<Text, Market> = store.Table(),
  // By market and product.
  pub listings: store.Table<(Text, Text), Listing> = store.Table(),
  // By market and member id.
  pub licenses: store.Table<(Text, Text), License> = store.Table(),
}

pub State is store.Tables

pub const database = saved_state.Database<State>.new()

pub fn State.is_licensed(self, market: Str, member_id: Str) -> Bool {
  @licenses.has((market, member_id))
}

pub State is saved_state.Stored {
  keeps_members = true

  // This runs after every change, whichever route or job made it. If a rule is broken, nothing is
  // saved.
  fn rules(before: State, after: State, edit tx: Tx) {
    // A new table won't compile until it's listed here.
    State { markets, listings, licenses } = after

    is_setup_unchanged = markets.all_changes(before.markets, (_, _, _) => false)
      and listings.all_changes(before.listings, (_, _, _) => false)
      and licenses.all_changes(before.licenses, (_, _, _) => false)
    tx.guard_rule("only an admin sets up markets", tx.role >= admin_role or is_setup_unchanged)

    // Reports are weighed at closing, so their measures have to be there then.
    measures_stay = listings.all_changes(before.listings, (_, old_row, new_row) => {
      earlier = old_row else return true
      new_row is some(listing) and listing.has_measures_of(earlier)
    })

    tx.guard_rule("a measure is never removed", measures_stay)

    has_room_for_traders = licenses.all_changes(before.licenses, ((market, _), _, _) => {
      licenses.count_under(market) <= max_traders_per_market
    })

    tx.guard_rule(
      "the quota of traders",
      has_room_for_traders,
      message: "This market has too many traders.",
    )
  }
}
