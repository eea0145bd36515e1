// Generates day after day of trading at several markets, and keeps its own plain record of it, from
// which it says what each closing has to publish.
import random
import time { Date }
import ./fixing { Published }
import ./names { Slug }
import ./observation { Observation }
import ./plain
import ./report { Lot, Report, ReportKey, Weighed }
import ./state { Listing, Measures, Nearby }
import ./tier { PriceKey, Tier }
import ./units { Kilograms, Money, Quantity }

// Some names begin with others, so that a careless range of keys would take in a neighbor's rows.
const markets: List<Slug> = ["farm", "port", "town", "town-2"]
const products: List<Text> = ["maize", "maize-meal"]
pub const traders: List<Text> = ["ann", "bo", "cy", "di", "ed"]

pub type Event =
  | set_market(market: Text, nearby: Nearby)
  | set_product(market: Text, product: Text, listing: Listing)
  | grant(market: Text, trader: Text)
  | revoke(market: Text, trader: Text)
  | file(ReportKey, Report)
  | withdraw(ReportKey)

// `events` and `reports` are those of the open day.
pub type Season {
  rng: random.Rng,
  pub readonly day: Date,
  events: List<Event> = [],
  nearby: Map<Text, Nearby> = Map(),
  listings: Map<(Text, Text), Listing> = Map(),
  licenses: Set<(Text, Text)> = Set(),
  reports: Map<ReportKey, Report> = Map(),
  pub readonly prices: Map<PriceKey, Published> = Map(),
  pub readonly closed_with: Map<Lot, Measures> = Map(),
  observed: plain.Observed = Map(),
}

pub fn Season.new(seed: u64) -> Season {
  Season { rng: random.new(seed), day: Date.of(2027, 3, 1) else panic("that's a date") }
}

// Takes each price that was published for the day, checks it, and goes on to the next day.
pub fn Season.expect_closing(edit self, published: fn(Lot, Tier) -> Published) {
  for lot in @lots() {
    var outcome = List<Observation?>()
    for tier in plain.tiers(@wholesale_from(lot)) {
      row = published(lot, tier)
      expect row.wholesale_from == @wholesale_from(lot)
      if row.fixing is :observed(observation) {
        outcome.push(observation)
        @observed[(lot, tier)] = observation.price
      } else {
        outcome.push(none)
      }

      @prices[(lot, tier.name)] = row
    }

    expect plain.outcome(@weighed(lot), @wholesale_from(lot)) == outcome
    @closed_with[lot] = @listings[(lot.market, lot.product)].measures
  }

  serving = plain.still_weighed_alike(@observed, @closed_with, @day)
  for lot in @lots() { @expect_fallbacks(lot, serving) }

  @reports.clear()
  @day = @day.plus_days(1) else panic("that's a date")
}

fn Season.expect_fallbacks(self, lot: Lot, serving: plain.Observed) {
  nearby = @nearby[lot.market].map(market => {
    plain.Neighbor { market, is_split: @wholesale_from(Lot { ..lot, market }) is not none }
  })

  for tier in plain.tiers(@wholesale_from(lot)) {
    if @observed.has((lot, tier)) { continue }
    expect @prices[(lot, tier.name)].fixing == plain.fallback(lot, tier, nearby, serving)
  }
}

fn Season.wholesale_from(self, lot: Lot) -> Kilograms? {
  @listings.get((lot.market, lot.product))?.wholesale_from
}

fn Season.lots(self) -> List<Lot> {
  @listings.keys().map(((market, product)) => Lot { market, product, day: @day })
}

fn Season.weighed(self, wanted: Lot) -> List<Weighed> {
  @reports.filter_map(((lot, trader, _), report) => {
    if lot != wanted or not @licenses.has((lot.market, trader)) { return none }
    Report { side, quantity, measure, amount, counterparty } = report
    grams_each = @listings[(lot.market, lot.product)].measures[measure].units
    some(Weighed {
      trader,
      side,
      counterparty,
      weight: grams_each * 1_000 * quantity.units / 100,
      amount,
    })
  })
}

// Returns what happens before the day closes, in order. The server has to accept all of it.
pub fn Season.draw_day(edit self) -> List<Event> {
  if @nearby.is_empty() { @open_markets() }
  for market in markets {
    for trader in traders {
      if not @licenses.has((market, trader)) { @record(:grant(market, trader)) }
    }
  }

  for lot in @lots() { @trade(lot) }

  // The admin's changes come after the reports, and still count at closing.
  @record(@draw_change())
  replace(edit @events, [])
}

fn Season.draw_change(edit self) -> Event {
  market = @one_of(markets)
  match @rng.below(4) {
    0 => @draw_nearby(market)
    1 => :revoke(market, @one_of(traders))
    else => @draw_listing(market, @one_of(products))
  }
}

// Returns an admin's change that comes too late to count, so it isn't recorded.
pub fn Season.draw_late_change(edit self) -> Event {
  if @rng.below(4) == 0 { :grant(@one_of(markets), @one_of(traders)) } else { @draw_change() }
}

fn Season.record(edit self, event: Event) {
  @events.push(event)
  match event {
    :set_market(market, nearby) => @nearby[market] = nearby
    :set_product(market, product, listing) => @listings[(market, product)] = listing
    :grant(market, trader) => @licenses.add((market, trader))
    :revoke(market, trader) => _ = @licenses.swap_remove((market, trader))
    :file(key, report) => @reports[key] = report
    :withdraw(key) => _ = @reports.swap_remove(key)
  }
}

fn Season.one_of<T: Copy>(edit self, choices: [T]) -> T { choices[@rng.below(choices.size)] }

// Maize is listed from the start, and the other product as the season goes on.
fn Season.open_markets(edit self) {
  for market in markets { @record(:set_market(market, [])) }
  for market in markets {
    @record(@draw_nearby(market))
    @record(@draw_listing(market, "maize"))
  }
}

fn Season.draw_nearby(edit self, market: Str) -> Event {
  var nearby = markets.filter(other => other != market and @rng.below(5) > 0)
  @rng.shuffle(edit nearby)
  :set_market(market, nearby)
}

// Five tins are 90 kg, so with another sack, a pair's reports may fall in different tiers.
fn Season.draw_listing(edit self, market: Str, product: Str) -> Event {
  sacks: List<Kilograms> = [90, 90, 87.5, 100]
  var measures: Measures = Map.of_pairs([("tin", 18), ("sack", @one_of(sacks))])

  // Nobody reports in crates. They're added in time, and may then be corrected by a gram.
  crates: List<Kilograms> = [25, 25, 25.001]
  if @rng.below(3) == 0 or @listings.get((market, product))?.measures.has("crate") == true {
    measures["crate"] = @one_of(crates)
  }

  // Most changes keep the split, or few markets would have enough shared days.
  splits: List<Kilograms?> = [none, none, 90, 100]
  var wholesale_from = @one_of(splits)
  if @rng.below(3) > 0 and @listings.get((market, product)) is some(earlier) {
    wholesale_from = earlier.wholesale_from
  }

  :set_product(market, product, Listing { measures, wholesale_from })
}

// Maize trades on most days, and the other product so seldom that its prices grow too old. Now and
// then a price collapses, to less than a usual difference.
fn Season.trade(edit self, lot: Lot) {
  if @rng.below(100) >= (if lot.product == "maize" { 80 } else { 25 }) { return }
  usual = 2_000 + 200 * lot.market.size
  shillings = if @rng.below(12) == 0 { 100 } else { usual + @rng.below(300) }
  fewest_sales = if @wholesale_from(lot) is none { 2 } else { 4 }
  for _ in 0..fewest_sales + @rng.below(3) { @draw_sale(lot, shillings) }
}

// A seller counts in sacks, and a buyer may count in tins, or dispute the amount.
fn Season.draw_sale(edit self, lot: Lot, shillings_a_sack: Int) {
  (seller, buyer) = (@one_of(traders), @one_of(traders))
  (half_sacks, percent) = (@one_of([1, 2, 2, 20]), @one_of([100, 100, 100, 93, 111, 160]))
  sale = Report {
    side: :sold,
    quantity: Quantity.units(50 * half_sacks),
    measure: "sack",
    amount: Money.units(shillings_a_sack * percent * half_sacks / 2),
    counterparty: none,
  }

  purchase = match @rng.below(3) {
    0 => Report { ..sale, side: :bought }
    1 => Report { ..sale, side: :bought, quantity: sale.quantity * 5, measure: "tin" }
    else => Report { ..sale, side: :bought, amount: sale.amount + 5 }
  }

  @tell(lot, seller, buyer, sale)
  @tell(lot, buyer, seller, purchase)
}

// A trader may stay silent, name the other side, or take their report back.
fn Season.tell(edit self, lot: Lot, trader: Str, other: Str, take report: Report) {
  if @rng.below(5) == 0 { return }
  if other != trader and @rng.below(3) > 0 { report.counterparty = other }
  key: ReportKey = (lot, trader, "{lot.day} {@events.size}")
  @record(:file(key, report))
  if @rng.below(15) == 0 { @record(:withdraw(key)) }
}
