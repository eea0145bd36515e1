// These tests break each rule in `State.rules` on purpose. The routes never do, so nothing else
// would notice if a rule were weakened or removed.

// Returns the rule that `user_id` would break by this edit, if any.
fn broken_rule(before: State, user_id: Str, make_edit: fn(edit State)) -> Text? {
  role = if user_id == "admin" { admin_role } else { 0 }
  var after = copy before, tx = saved_state.fake_tx(user_id, Moment.epoch(), role)
  make_edit(edit after)
  saved_state.run_rules(before, after, edit tx)
  tx.broken_rule.map(failure => "{failure.text()}")
}

fn add_market(edit state: State) {
  state.markets.put("town", Market { name: "Town", nearby: [] })
}

test "only an admin sets up markets" {
  expect broken_rule(State {}, "admin", add_market) is none
  expect broken_rule(State {}, "ann", add_market) == "only an admin sets up markets"
}

fn list_maize(edit state: State, measure: Slug, weight: Kilograms) {
  state.listings.put(("town", "maize"), Listing { measures: Map.of_pairs([(measure, weight)]) })
}

test "only an admin corrects a measure, and nobody removes one" {
  var before = State {}
  list_maize(edit before, "sack", 90)
  expect broken_rule(before, "admin", state => list_maize(edit state, "sack", 100)) is none
  expect broken_rule(before, "ann", state => list_maize(edit state, "sack", 100))
    == "only an admin sets up markets"
  expect broken_rule(before, "admin", state => list_maize(edit state, "tin", 18))
    == "a measure is never removed"
  expect broken_rule(before, "admin", state => state.listings.remove(("town", "maize")))
    == "a measure is never removed"
}

fn license_traders(edit state: State, count: Int) {
  for i in 0..count {
    state.licenses.put(("town", "{i}"), License { since: Moment.epoch() })
  }
}

test "an admin may license 500 traders at a market, and a trader none" {
  expect broken_rule(State {}, "admin", state => license_traders(edit state, 500)) is none
  expect broken_rule(State {}, "admin", state => license_traders(edit state, 501))
    == "This market has too many traders."
  expect broken_rule(State {}, "ann", state => license_traders(edit state, 1))
    == "only an admin sets up markets"
}
