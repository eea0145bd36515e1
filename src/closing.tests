import random
import settings
import tasks
import server/private_rows { Private }
import server/saved_state
import ./fixing { Fixing }
import ./measure_history { measures_at_closing, put_listing }
import ./report { Side }
import ./samples { basis_of, march, name_of }
import ./season { Event, Season }
import ./state { admin_role, ordinary_role, License, Listing, Market, Nearby }
import ./units { Amount, Kilograms }

with settings.Given = settings.give(Schedule.usual())

const traders: List<Text> = ["ann", "bo", "cy"]

fn maize(market: Str, day: Int) -> Lot { Lot { market, product: "maize", day: march(day) } }

fn set_sack(edit state: State, market: Str, weight: Kilograms) {
  state.listings.put((market, "maize"), Listing { measures: Map.of_pairs([("sack", weight)]) })
}

fn set_up_market(edit state: State, market: Str, take nearby: Nearby = []) {
  state.markets.put(market, Market { name: "A market", nearby })
  set_sack(edit state, market, 100)
  for trader in traders {
    state.licenses.put((market, trader), License { since: Moment.epoch() })
  }
}

fn all_sell(edit state: State, market: Str, day: Int, amount: Amount) {
  report = Report { side: :sold, quantity: 1, measure: "sack", amount, counterparty: none }
  for trader in traders {
    state.reports.insert((maize(market, day), trader, "{market} {day}"), Private(trader, report))
  }
}

fn close_through(edit state: State, last_day: Int) {
  schedule = Schedule.usual()
  plan(edit state, schedule, schedule.closing_of(march(1)))
  for day in 1..=last_day { close(edit state, march(day)) }
}

// On the server, a step that broke a rule wouldn't be saved, and the day would never be published.
fn close(edit state: State, day: Date) {
  while not state.calendar.is_published(day) {
    before = copy state
    step(edit state, Schedule.usual(), day, Schedule.usual().closing_of(day), name_of)
    expect passes_rules(before, state, ordinary_role, Schedule.usual().closing_of(day))
  }
}

fn passes_rules(before: State, after: State, role: Int, now: Moment) -> Bool {
  var tx = saved_state.fake_tx("", now, role)
  saved_state.run_rules(before, after, edit tx)
  tx.broken_rule is none
}

fn fixing_at(state: State, market: Str, day: Int, tier: Tier = :all) -> Fixing {
  published(state, maize(market, day), tier).fixing
}

fn published(state: State, lot: Lot, tier: Tier) -> Published {
  state.prices.get((lot, tier.name)) else panic("every tier of a listing gets one")
}

test "every listing is fixed, however many steps that takes" {
  var state = State {}
  for i in 0..45 {
    set_up_market(edit state, "{i}")
    if i % 2 == 0 { all_sell(edit state, "{i}", 1, 3_000) }
  }

  close_through(edit state, 1)
  for i in 0..45 {
    expect (fixing_at(state, "{i}", 1).observed_price() == 30) == (i % 2 == 0)
  }

  expect state.calendar.is_closed(march(1)) and not state.calendar.is_closed(march(2))
}

test "a day doesn't close early if the clock is put right just before its step" {
  var state = State {}
  morning = march(1).start_of_day()
  plan(edit state, Schedule.usual(), morning)
  step(edit state, Schedule.usual(), march(1), morning, name_of)
  expect not state.calendar.is_closed(march(1))
}

test "a day that had begun to close is published while the server is held, and the next isn't" {
  var state = State {}
  set_up_market(edit state, "town")
  (schedule, closing_time) = (Schedule.usual(), Schedule.usual().closing_of(march(1)))
  plan(edit state, schedule, closing_time)
  step(edit state, schedule, march(1), closing_time, name_of)

  far_ahead = march(31).start_of_day()
  while not state.calendar.is_published(march(1)) {
    step(edit state, schedule, march(1), far_ahead, name_of)
  }

  expect step(edit state, schedule, march(2), far_ahead, name_of) fails error.Error {
    status: 409,
    ..,
  }

  expect not state.calendar.is_closed(march(2))
}

test "each market's measures are taken as they stand at closing" {
  var state = State {}
  for market in ["town", "village"] {
    set_up_market(edit state, market)
    all_sell(edit state, market, 1, 3_000)
  }

  set_sack(edit state, "village", 50)
  close_through(edit state, 1)
  expect fixing_at(state, "town", 1).observed_price() == 30
  expect fixing_at(state, "village", 1).observed_price() == 60
}

test "a trader who lost their license before closing doesn't count" {
  var state = State {}
  set_up_market(edit state, "town")
  all_sell(edit state, "town", 1, 3_000)
  state.licenses.remove(("town", "cy"))
  close_through(edit state, 1)
  expect fixing_at(state, "town", 1) is :unavailable
}

test "an estimate doesn't travel along a chain of markets, in either order of closing" {
  (busy, far) = each(("a", "c"), ("c", "a"))
  var state = State {}
  set_up_market(edit state, busy)
  set_up_market(edit state, "b", nearby: [busy])
  set_up_market(edit state, far, nearby: ["b"])
  for day in 1..=3 {
    all_sell(edit state, busy, day, 3_000)
    all_sell(edit state, "b", day, 2_800)
    all_sell(edit state, far, day, 2_500)
  }

  for day in [4, 29, 30] { all_sell(edit state, busy, day, 4_000) }
  close_through(edit state, 30)
  expect fixing_at(state, "b", 4) is :nearby_markets(estimate) and estimate.price == 38
  expect fixing_at(state, far, 4) is :earlier_day(carried) and carried.price == 25

  // The estimate isn't carried to the next day, and carrying a price doesn't keep it fresh.
  expect fixing_at(state, "b", 5) is :earlier_day(own) and own.price == 28
  expect fixing_at(state, far, 10) is :earlier_day(_) and fixing_at(state, far, 11) is :unavailable

  // The first shared day is 28 days old, and then too old.
  expect fixing_at(state, "b", 29) is :nearby_markets(_)
    and fixing_at(state, "b", 30) is :unavailable
}

fn split(edit state: State, market: Str, wholesale_from: Kilograms?) {
  expect state.listings.update((market, "maize"), listing => {
    listing.wholesale_from = wholesale_from
  })
}

// Each sells 2 kg.
fn all_retail(edit state: State, market: Str, day: Int, amount: Amount) {
  report = Report { side: :sold, quantity: 0.02, measure: "sack", amount, counterparty: none }
  for trader in traders {
    state.reports.insert((maize(market, day), trader, "{day} {market}"), Private(trader, report))
  }
}

test "each tier falls back on the one that its neighbor offers, and then on its own past" {
  var state = State {}
  set_up_market(edit state, "town")
  set_up_market(edit state, "lake", nearby: ["town"])
  set_up_market(edit state, "hill", nearby: ["town", "lake"])
  for market in ["town", "hill"] { split(edit state, market, 50) }
  for day in 1..=3 {
    all_sell(edit state, "town", day, 3_000)
    all_retail(edit state, "town", day, 90)
    all_sell(edit state, "hill", day, 2_800)
    all_retail(edit state, "hill", day, 80)
    all_sell(edit state, "lake", day, 3_300)
  }

  all_sell(edit state, "town", 4, 3_200)
  all_retail(edit state, "town", 5, 100)
  all_sell(edit state, "lake", 6, 3_600)
  close_through(edit state, 6)

  cases: List<(Int, Text, Tier, Text)> = [
    (4, "hill", :wholesale, "nearby_markets 30.00 (town wholesale, -2.00, 3 days)"),
    (4, "hill", :retail, "earlier_day 40.00 (2027-03-03)"),
    (4, "lake", :all, "nearby_markets 35.00 (town wholesale, 3.00, 3 days)"),
    (4, "town", :retail, "earlier_day 45.00 (2027-03-03)"),
    (5, "hill", :wholesale, "earlier_day 28.00 (2027-03-03)"),
    (5, "hill", :retail, "nearby_markets 45.00 (town retail, -5.00, 3 days)"),
    (5, "lake", :all, "earlier_day 33.00 (2027-03-03)"),
    (6, "hill", :wholesale, "nearby_markets 31.00 (lake all, -5.00, 3 days)"),
    (6, "hill", :retail, "nearby_markets 43.00 (lake all, 7.00, 3 days)"),
    (6, "lake", :all, "observed 36.00"),
  ]
  for (day, market, tier, expected) in cases {
    expect basis_of(fixing_at(state, market, day, tier)) == expected
  }
}

test "a newly split product can't use a nearby source, or serve as one" {
  (newly_split, tier, expected) =
    each(("town", Tier.all, "earlier_day 28.00 (2027-03-03)"), ("hill", :wholesale, "unavailable"))
  var state = State {}
  set_up_market(edit state, "town")
  set_up_market(edit state, "hill", nearby: ["town"])
  for day in 1..=5 { all_sell(edit state, "town", day, 3_000) }
  for day in 1..=3 { all_sell(edit state, "hill", day, 2_800) }
  close_through(edit state, 3)

  split(edit state, newly_split, 50)
  close(edit state, march(4))
  expect basis_of(fixing_at(state, "hill", 4, tier)) == expected

  // Ending the split finds the shared days again.
  split(edit state, newly_split, none)
  close(edit state, march(5))
  expect basis_of(fixing_at(state, "hill", 5)) == "nearby_markets 28.00 (town all, -2.00, 3 days)"
}

fn apply(edit state: State, event: Event) {
  match event {
    :set_market(market, nearby) => state.markets.put(market, Market { name: "A market", nearby })
    :set_product(market, product, listing) => put_listing(edit state, market, product, listing)
    :grant(market, trader) =>
      state.licenses.put((market, trader), License { since: Moment.epoch() })
    :revoke(market, trader) => state.licenses.remove((market, trader))
    :file(key, report) => state.reports.insert(key, Private(key.1, report))
    :withdraw(key) => state.reports.remove(key)
  }
}

fn trade_and_close(seed: u64, days: Int) -> (State, Season) {
  var state = State {}, trading = Season(seed)
  plan(edit state, Schedule.usual(), Schedule.usual().closing_of(trading.day))
  for _ in 0..days {
    for event in trading.draw_day() { apply(edit state, event) }
    close(edit state, trading.day)
    trading.expect_closing((lot, tier) => published(state, lot, tier))
  }

  (state, trading)
}

// Closes 40 days, which is long enough for shared days to grow too old. Returns all the fixings.
fn close_season(seed: u64) -> List<Fixing> {
  (state, trading) = trade_and_close(seed, days: 40)
  expect state.prices.all().to_map() == trading.prices
  for lot, measures in trading.closed_with { expect measures_at_closing(state, lot) == measures }
  trading.prices.map((_, row) => row.fixing)
}

test "many days at several markets close as in the plain version" (seed: u64) {
  set_time_limit(120s)
  _ = close_season(seed)
}

test "the seasons reach every kind of fixing" {
  set_time_limit(120s)
  fixings = [1, 2, 3].flat_map(seed => close_season(u64(seed)))
  expect fixings.any(
    fixing => fixing is :observed(found)
      and found.sales < found.reports
      and found.trimmed_reports > 0
      and found.capped_traders > 0
  )
  for count in 1..=3 {
    expect fixings.any(
      fixing => fixing is :nearby_markets(estimate) and estimate.sources.size == count
    )
  }

  expect fixings.any(fixing => fixing is :earlier_day(_)) and fixings.has(:unavailable)
}

test "the seasons reach every way for one tier to rest on another" {
  set_time_limit(120s)
  var ways = Set<Text>()
  for seed in 1..=6 {
    for (_, tier), row in trade_and_close(u64(seed), days: 40).1.prices {
      :nearby_markets(estimate) = row.fixing else continue
      for source in estimate.sources { ways.add("{tier} on {source.tier.name}") }
    }
  }

  expect ways.keys().sorted() == [
    "all on all",
    "all on wholesale",
    "retail on all",
    "retail on retail",
    "wholesale on all",
    "wholesale on wholesale",
  ]
}

// As on the server, the change is saved only if the rules allow it.
fn attempt_as_admin(edit state: State, event: Event, now: Moment) {
  var after = copy state
  apply(edit after, event)
  if passes_rules(state, after, admin_role, now) { state = after }
}

test "nothing that an admin tries between the steps of closing changes a price" (seed: u64) {
  set_time_limit(120s)
  earlier = trade_and_close(seed, days: 5)
  var state = earlier.0, trading = earlier.1
  for event in trading.draw_day() { apply(edit state, event) }

  closing_time = Schedule.usual().closing_of(trading.day)
  while not state.calendar.is_published(trading.day) {
    for _ in 0..3 {
      attempt_as_admin(edit state, trading.draw_late_change(), closing_time)
    }

    step(edit state, Schedule.usual(), trading.day, closing_time, name_of)
  }

  trading.expect_closing((lot, tier) => published(state, lot, tier))
  expect state.prices.all().to_map() == trading.prices
}

// Returns a lot of the largest size, whose 500 traders stand in a ring. A report has one of so many
// amounts, and may name one of the `reach` nearest traders.
fn largest_lot(amounts: Int, naming_percent: Int, reach: Int) -> State {
  var state = State {}, rng = random.new(1)
  set_up_market(edit state, "town")
  ids = List.filled_by(500, i => i.zero_pad(33))  // A real member id is as long.
  for place, id in ids {
    state.licenses.put(("town", id), License { since: Moment.epoch() })
    for i in 0..100 {
      (side, direction) = if i % 2 == 0 { (Side.sold, 1) } else { (Side.bought, -1) }
      other = ids[(place + direction * (1 + rng.below(reach))).floor_mod(ids.size)]
      state.reports.insert((maize("town", 1), id, "{i}"), Private(id, Report {
        side,
        quantity: 1,
        measure: "sack",
        amount: Amount.units(300_000 + rng.below(amounts)),
        counterparty: if rng.below(100) < naming_percent { other } else { none },
      }))
    }
  }

  state
}

test "a lot of the largest size is observed in 40 MB, whatever its figures and names" {
  set_time_limit(5m)
  (naming_percent, reach) = each((0, 1), (16, 8), (1, 1), (50, 20), (100, 1), (100, 499))
  var state = largest_lot(each(1, 50, 500, 50_000), naming_percent, reach)
  closing_time = Schedule.usual().closing_of(march(1))
  plan(edit state, Schedule.usual(), closing_time)
  step(edit state, Schedule.usual(), march(1), closing_time, name_of)
  observed = tasks.isolated(limits: tasks.Limits { memory: 40 << 20 }, () => {
    observe_lot(state, maize("town", 1), name_of)
  })

  expect observed is [(:all, observation)] and observation.reports == 50_000
}
