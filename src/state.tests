// These tests break each rule in `State.rules` on purpose. The routes never do, so nothing else
// would notice if a rule were weakened or removed.
import time

// Returns the rule that `user_id` would break by this edit, if any.
fn broken_rule(before: State, user_id: Str, make_edit: fn(edit State)) -> Text? {
  role = if user_id == "admin" { admin_role } else { 0 }
  var after = copy before, tx = saved_state.fake_tx(user_id, Moment.epoch(), role)
  make_edit(edit after)
  saved_state.run_rules(before, after, edit tx)
  tx.broken_rule.map(failure => "{failure.text()}")
}

fn add_market(edit state: State) {
  state.markets.put("town", Market { name: "Town", nearby: [] })
}

test "only an admin sets up markets" {
  expect broken_rule(State {}, "admin", add_market) is none
  expect broken_rule(State {}, "ann", add_market) == "only an admin sets up markets"
}

fn list_maize(edit state: State, measure: Slug, weight: Kilograms) {
  state.listings.put(("town", "maize"), Listing { measures: Map.of_pairs([(measure, weight)]) })
}

test "only an admin corrects a measure, and nobody removes one" {
  var before = State {}
  list_maize(edit before, "sack", 90)
  expect broken_rule(before, "admin", state => list_maize(edit state, "sack", 100)) is none
  expect broken_rule(before, "ann", state => list_maize(edit state, "sack", 100))
    == "only an admin sets up markets"
  expect broken_rule(before, "admin", state => list_maize(edit state, "tin", 18))
    == "a measure is never removed"
  expect broken_rule(before, "admin", state => state.listings.remove(("town", "maize")))
    == "a measure is never removed"
}

fn license_traders(edit state: State, count: Int) {
  for i in 0..count {
    state.licenses.put(("town", "{i}"), License { since: Moment.epoch() })
  }
}

test "an admin may license 500 traders at a market, and a trader none" {
  expect broken_rule(State {}, "admin", state => license_traders(edit state, 500)) is none
  expect broken_rule(State {}, "admin", state => license_traders(edit state, 501))
    == "This market has too many traders."
  expect broken_rule(State {}, "ann", state => license_traders(edit state, 1))
    == "only an admin sets up markets"
}

fn march(day: Int) -> time.Date { time.Date.of(2027, 3, day) else panic("that's a date") }

fn add_report(edit state: State, trader: Str, owner: Str, day: Int = 1) {
  lot = Lot { market: "town", product: "maize", day: march(day) }
  report = Report { side: :sold, quantity: 1, measure: "sack", amount: 3_000, counterparty: none }
  state.reports.put((lot, trader, "id"), Private(owner, report))
}

test "only its licensed author files or withdraws a report" {
  rule = "only its licensed author files or withdraws a report"
  var before = State {}
  license_traders(edit before, 2)
  expect broken_rule(before, "0", state => add_report(edit state, "0", owner: "0")) is none
  expect broken_rule(before, "0", state => add_report(edit state, "1", owner: "1")) == rule
  expect broken_rule(before, "0", state => add_report(edit state, "0", owner: "1")) == rule
  expect broken_rule(before, "2", state => add_report(edit state, "2", owner: "2")) == rule

  add_report(edit before, "0", owner: "0")
  expect broken_rule(before, "0", state => _ = state.reports.remove_range(:all)) is none
  expect broken_rule(before, "admin", state => _ = state.reports.remove_range(:all)) == rule
}
