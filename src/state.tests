// These tests break each rule in `State.rules` on purpose. The routes never do, so nothing else
// would notice if a rule were weakened or removed.
import ./calendar { Progress, Stage }
import ./fixing { Carried, Estimate, Fixing, Source }
import ./measure_history { put_listing }
import ./samples { march, observed_at }

with settings.Given = settings.give(Schedule.usual())

// Returns the rule that `user_id` would break by this edit, if any.
fn broken_rule(before: State, user_id: Str, make_edit: fn(edit State)) -> Text? {
  broken_rule_at(Moment.epoch(), before, user_id, make_edit)
}

fn broken_rule_at(now: Moment, before: State, user_id: Str, make_edit: fn(edit State)) -> Text? {
  role = if user_id == "admin" { admin_role } else { ordinary_role }
  var after = copy before, tx = saved_state.fake_tx(user_id, now, role)
  make_edit(edit after)
  saved_state.run_rules(before, after, edit tx)
  tx.broken_rule.map(failure => "{failure.text()}")
}

fn put_town(edit state: State) {
  state.markets.put("town", Market { name: "Town", nearby: [] })
}

test "only an admin sets up markets" {
  expect broken_rule(State {}, "admin", put_town) is none
  expect broken_rule(State {}, "ann", put_town) == "only an admin sets up markets"
}

fn put_only_measure(edit state: State, measure: Slug, weight: Kilograms) {
  state.listings.put(("town", "maize"), Listing { measures: Map.of_pairs([(measure, weight)]) })
}

test "only an admin corrects a measure, and nobody removes one" {
  var before = State {}
  put_only_measure(edit before, "sack", 90)
  expect broken_rule(before, "admin", state => put_only_measure(edit state, "sack", 100)) is none
  expect broken_rule(before, "ann", state => put_only_measure(edit state, "sack", 100))
    == "only an admin sets up markets"
  expect broken_rule(before, "admin", state => put_only_measure(edit state, "tin", 18))
    == "a measure is never removed"
  expect broken_rule(before, "admin", state => state.listings.remove(("town", "maize")))
    == "a measure is never removed"
}

fn license_traders(edit state: State, count: Int) {
  for i in 0..count {
    state.licenses.put(("town", "{i}"), License { since: Moment.epoch() })
  }
}

test "an admin may license 500 traders at a market, and a trader none" {
  expect broken_rule(State {}, "admin", state => license_traders(edit state, 500)) is none
  expect broken_rule(State {}, "admin", state => license_traders(edit state, 501))
    == "This market has too many traders."
  expect broken_rule(State {}, "ann", state => license_traders(edit state, 1))
    == "only an admin sets up markets"
}

fn add_report(edit state: State, trader: Str, owner: Str, day: Int = 1) {
  lot = Lot { market: "town", product: "maize", day: march(day) }
  report = Report { side: :sold, quantity: 1, measure: "sack", amount: 3_000, counterparty: none }
  state.reports.put((lot, trader, "id"), Private(owner, report))
}

test "only its licensed author files or withdraws a report" {
  rule = "only its licensed author files or withdraws a report"
  var before = State {}
  license_traders(edit before, 2)
  expect broken_rule(before, "0", state => add_report(edit state, "0", owner: "0")) is none
  expect broken_rule(before, "0", state => add_report(edit state, "1", owner: "1")) == rule
  expect broken_rule(before, "0", state => add_report(edit state, "0", owner: "1")) == rule
  expect broken_rule(before, "2", state => add_report(edit state, "2", owner: "2")) == rule

  add_report(edit before, "0", owner: "0")
  expect broken_rule(before, "0", state => _ = state.reports.remove_range(:all)) is none
  expect broken_rule(before, "admin", state => _ = state.reports.remove_range(:all)) == rule
}

fn set_stage(edit state: State, day: Int, stage: Stage) {
  state.calendar.days.put(march(day), Progress { stage, due: none })
}

fn fix(edit state: State, market: Str, day: Int, take fixing: Fixing, tier: Tier = :all) {
  state.prices.put((Lot { market, product: "maize", day: march(day) }, tier.name), Published {
    fixing,
  })
}

test "a day that has begun to close takes no reports, and never reopens" {
  var before = State {}
  license_traders(edit before, 1)
  set_stage(edit before, 2, :observing)
  expect broken_rule(before, "0", state => add_report(edit state, "0", "0", day: 3)) is none
  for day in [1, 2] {
    expect broken_rule(before, "0", state => add_report(edit state, "0", "0", day))
      == "a closed day's reports never change"
  }

  expect broken_rule(before, "", state => set_stage(edit state, 2, :falling_back)) is none
  expect broken_rule(before, "", state => set_stage(edit state, 2, :open)) == "a day never reopens"
  expect broken_rule(before, "", state => state.calendar.days.remove(march(2)))
    == "a day never reopens"
}

test "markets stay as they are from closing time on, even if the clock is then set back" {
  (now, refusal) = (Moment.epoch(), "The day is closing. Try again once its prices are published.")
  cases: List<(Stage, Moment, Text?)> = [
    (:open, now + 1ms, none),
    (:open, now, refusal),
    (:observing, now + 1h, refusal),
    (:falling_back, now + 1h, refusal),
  ]
  for (stage, due, expected) in cases {
    var before = State {}
    before.calendar.days.put(march(1), Progress { stage, due })
    expect broken_rule(before, "admin", put_town) == expected
  }
}

test "no day begins to close once today is over 7 days after the first unpublished one" {
  rule = "no day begins to close while the server is held"
  var before = State {}
  set_stage(edit before, 2, :open)
  held_from = march(10).start_of_day()
  (day, stage) = each((2, Stage.observing), (2, :published), (3, :open), (1, :observing))
  expect broken_rule_at(held_from - 1ms, before, "", state => set_stage(edit state, day, stage))
    is none
  expect broken_rule_at(held_from, before, "", state => set_stage(edit state, day, stage)) == rule
}

test "a day that had begun to close may finish while the server is held" {
  var before = State {}
  set_stage(edit before, 2, :falling_back)
  expect broken_rule_at(march(31).start_of_day(), before, "", state => {
    set_stage(edit state, 2, :published)
    set_stage(edit state, 3, :open)
  }) is none
}

test "only an admin confirms a date, and only today's" {
  (now, rule) = (march(10).start_of_day(), "only an admin confirms a date, and only today's")
  cases: List<(Text, Int, Text?)> = [
    ("admin", 10, none),
    ("admin", 11, rule),
    ("ann", 10, rule),
    ("", 10, rule),
  ]
  for (user, day, expected) in cases {
    expect broken_rule_at(now, State {}, user, state => state.calendar.confirmed = march(day))
      == expected
  }
}

test "a price is fixed once, while its day is closing" {
  var before = State {}
  set_stage(edit before, 1, :published)
  set_stage(edit before, 2, :falling_back)
  expect broken_rule(before, "", state => fix(edit state, "town", 2, :unavailable)) is none
  for day in [1, 3] {
    expect broken_rule(before, "", state => fix(edit state, "town", day, :unavailable))
      == "prices are fixed only while their day is closing"
  }

  fix(edit before, "town", 2, :unavailable)
  expect broken_rule(before, "", state => fix(edit state, "town", 2, observed_at(30)))
    == "a fixed price never changes"
}

test "no price is fixed for a day before the first" {
  var before = State {}
  set_stage(edit before, 2, each(Stage.all))
  expect broken_rule(before, "", state => fix(edit state, "town", 1, observed_at(30)))
    == "prices are fixed only while their day is closing"
}

fn estimate_from(market: Str, observed_price: Price, tier: Tier = :all) -> Fixing {
  source = Source { market, tier, observed_price, usual_difference: 0, shared_days: 3 }
  :nearby_markets(Estimate { price: observed_price, sources: [source] })
}

test "a fallback cites only observed prices" {
  var before = State {}
  set_stage(edit before, 2, :falling_back)
  fix(edit before, "town", 2, observed_at(30))
  fix(edit before, "village", 2, estimate_from("town", 30))
  fix(edit before, "farm", 1, estimate_from("town", 30))
  expect broken_rule(before, "", state => fix(edit state, "farm", 2, estimate_from("town", 30)))
    is none

  carried = Fixing.earlier_day(Carried { price: 30, observed_on: march(1) })
  uncited = Fixing.nearby_markets(Estimate { price: 30, sources: [] })
  for bad in [estimate_from("village", 30), estimate_from("town", 31), carried, uncited] {
    expect broken_rule(before, "", state => fix(edit state, "farm", 2, bad))
      == "a fallback cites only observed prices"
  }
}

const every_tier: List<Tier> = [:wholesale, :retail, :all]

test "an earlier day's price comes only from the same tier" {
  (earlier, tier) = (each(every_tier), each(every_tier))
  var before = State {}
  set_stage(edit before, 2, :falling_back)
  fix(edit before, "town", 1, observed_at(30), earlier)
  carried = Fixing.earlier_day(Carried { price: 30, observed_on: march(1) })
  expected: Text? = if tier == earlier { none } else { "a fallback cites only observed prices" }
  expect broken_rule(before, "", state => fix(edit state, "town", 2, carried, tier)) == expected
}

test "a source is of the tier that its market offers" {
  (tier, cited, is_split) = (each(every_tier), each(every_tier), each(false, true))
  var before = State {}
  set_stage(edit before, 1, :falling_back)
  wholesale_from: Kilograms? = if is_split { 50 } else { none }
  before.listings.put(("town", "maize"), Listing { measures: Map(), wholesale_from })
  fix(edit before, "town", 1, observed_at(30), cited)

  offered: Tier = if not is_split { :all } else if tier is :retail { :retail } else { :wholesale }
  expected: Text? = if cited == offered {
    none
  } else {
    "a source is of the tier that its market offers"
  }

  estimate = estimate_from("town", 30, cited)
  expect broken_rule(before, "", state => fix(edit state, "farm", 1, estimate, tier)) == expected
}

fn sack_of(weight: Kilograms) -> Measures { Map.of_pairs([("sack", weight)]) }

pub fn correct_sack(edit state: State, weight: Kilograms) {
  put_listing(edit state, "town", "maize", Listing { measures: sack_of(weight) })
}

pub fn publish_through(edit state: State, last_day: Int) {
  for day in 1..=last_day { set_stage(edit state, day, :published) }
  set_stage(edit state, last_day + 1, :open)
}

test "a published day keeps its measures" {
  rule = "a published day keeps its measures"
  var before = State {}
  correct_sack(edit before, 90)
  put_listing(edit before, "hill", "maize", Listing { measures: sack_of(100) })
  publish_through(edit before, 2)
  expect broken_rule(before, "admin", state => correct_sack(edit state, 100)) is none
  expect broken_rule(before, "admin", state => put_only_measure(edit state, "sack", 100)) == rule

  forged: List<(Text, Int, Kilograms)> = [
    ("town", 2, 100),
    ("town", 1, 90),
    ("town", 3, 90),
    ("hill", 2, 90),
  ]
  for (market, day, weight) in forged {
    expect broken_rule(
      before,
      "admin",
      state => state.former_measures.put((market, "maize", march(day)), sack_of(weight)),
    ) == rule
  }

  correct_sack(edit before, 100)
  saved: (Text, Text, Date) = ("town", "maize", march(2))
  expect broken_rule(before, "admin", state => correct_sack(edit state, 110)) is none
  expect broken_rule(before, "admin", state => state.former_measures.put(saved, sack_of(100)))
    == rule
  expect broken_rule(before, "admin", state => state.former_measures.remove(saved)) == rule
}
