// The stored data, and the rules that every change to it has to follow.
import server/saved_state { Tx }
import server/store
import ./names { Slug, Title }

pub const admin_role = 1

pub type Nearby = List<Slug> where it.size <= 20

// `nearby` lists the markets whose prices this one may fall back on.
pub data Market { name: Title, nearby: Nearby }

pub type State { pub markets: store.Table<Text, Market> = store.Table() }
pub State is store.Tables

pub const database = saved_state.Database<State>.new()

pub State is saved_state.Stored {
  keeps_members = true

  // This runs after every change, whichever route or job made it. If a rule is broken, nothing is
  // saved.
  fn rules(before: State, after: State, edit tx: Tx) {
    // A new table won't compile until it's listed here.
    State { markets } = after

    is_setup_unchanged = markets.all_changes(before.markets, (_, _, _) => false)
    tx.guard_rule("only an admin sets up markets", tx.role >= admin_role or is_setup_unchanged)
  }
}
