// Runs the built server on three of the largest lots that its quotas allow: 500 traders, each with
// 100 reports. The town's are of the largest sale, the village's compete for partners, and the
// port's are split. It also reads the largest page of prices, at the bazaar. It starts in an empty
// folder, with the program's path in PROGRAM and its address in URL.
import client
import exec
import json
import settings
import tasks
import time { Date }
import web { Http }
import ./driver {
  Product, Report, add_trader, await_prices, daytime_zone, name_at, put, read_today, reports_each,
  sign_in, start, trader_count,
}

const page_size = 200
const measures_each = 100

fn file(trader: web.Client, report: Report) {
  _ = trader.post("/reports", :json(json.encode(report)))
}

// Each trader is a middleman, who buys as often as they sell.
fn trade_in_town(trader: web.Client, day: Date) {
  for i in 0..reports_each {
    side = if i % 2 == 0 { "sold" } else { "bought" }
    file(trader, Report {
      day,
      market: "town",
      side,
      quantity: 100_000,
      measure: "ton",
      amount: 1_000_000_000,
    })
  }
}

// Each sale to the next trader is disputed, and its buyer gives the figures of all the other sales.
fn trade_in_village(trader: web.Client, place: Int, day: Date) {
  sale = Report {
    day,
    market: "village",
    side: "sold",
    quantity: 1,
    measure: "sack",
    amount: 2_700,
  }

  purchase = Report { ..sale, side: "bought" }
  for _ in 0..reports_each / 4 {
    file(trader, Report { ..sale, amount: 2_800, counterparty: name_at(place + 1) })
    file(trader, Report { ..purchase, counterparty: name_at(place - 1) })
    file(trader, sale)
    file(trader, purchase)
  }
}

// Each sale to the next trader is wholesale to its seller, and retail to its buyer.
fn trade_at_port(trader: web.Client, place: Int, day: Date) {
  sale = Report { day, market: "port", side: "sold", quantity: 60, measure: "kg", amount: 2_160 }
  for _ in 0..reports_each / 2 {
    file(trader, Report { ..sale, counterparty: name_at(place + 1) })
    file(trader, Report { ..sale, side: "bought", quantity: 48, counterparty: name_at(place - 1) })
  }
}

// It's as long as an id may be.
fn measure_at(place: Int) -> Text { place.zero_pad(40) }

fn stock_bazaar(admin: web.Client, kilograms: Int) {
  measures = Map.of_pairs(List.filled_by(measures_each, i => (measure_at(i), kilograms)))
  product = Product { measures }
  for i in 0..page_size {
    put(admin, "/markets/bazaar/products/spice-{i}", json.encode(product))
  }
}

fn open_bazaar(admin: web.Client, traders: [web.Client], day: Date) {
  put(admin, "/markets/bazaar", `{"name":"Bazaar"}`)
  stock_bazaar(admin, 1_000)
  sale = Report {
    day,
    market: "bazaar",
    side: "sold",
    quantity: 1,
    measure: measure_at(0),
    amount: 1_000_000_000,
  }

  for place, trader in traders {
    put(admin, "/markets/bazaar/traders/{name_at(place)}", `{}`)
    for i in 0..page_size { file(trader, Report { ..sale, product: "spice-{i}" }) }
  }
}

fn check_largest_page(admin: web.Client) {
  page =
    admin.get("/markets/bazaar/prices?limit={page_size}").body.utf8() else panic("a reply is text")
  if page.count(`{"kilograms":1000.000,"price":1000000000.00}`) != page_size * measures_each {
    panic("the bazaar's measures are wrong")
  }
}

fn fix_largest_lots(url: Url) {
  time_zone = daytime_zone()
  var server = start(time_zone, closes_at: "23:59")

  admin = sign_in(url, "/login", "boss")
  put(admin, "/markets/town", `{"name":"Town"}`)
  put(admin, "/markets/town/products/maize", `{"measures":{"ton":1000}}`)
  put(admin, "/markets/village", `{"name":"Village"}`)
  put(admin, "/markets/village/products/maize", `{"measures":{"sack":90}}`)
  put(admin, "/markets/port", `{"name":"Port"}`)
  put(admin, "/markets/port/products/maize", `{"measures":{"kg":1},"wholesale_from":50}`)
  traders = tasks.map_index(trader_count, max_tasks: 16, i => add_trader(url, admin, name_at(i), [
    "town", "village", "port",
  ]))
  today = read_today(admin)
  _ = tasks.map_index(trader_count, max_tasks: 16, i => {
    trade_in_town(traders[i], today)
    trade_in_village(traders[i], i, today)
    trade_at_port(traders[i], i, today)
  })

  open_bazaar(admin, traders[..3], today)

  // The reports outlast a kill, and the new closing time has already passed.
  _ = exec.stop(server, :kill, 0s)
  server = start(time_zone, closes_at: "00:01")
  await_prices(admin, today)

  counts = `"trimmed_reports":0,"traders":500,"capped_traders":0`
  split = `"wholesale_from":50.000,"per_measure":{"kg":{"kilograms":1.000,`
  for (market, price) in [
    ("town", `"price":10.00,"reports":50000,"sales":25000`),
    ("village", `"price":30.28,"reports":50000,"sales":25000`),
    (
      "port",
      `"wholesale",` + split + `"price":36.00}},"price":36.00,"reports":25000,"sales":25000`,
    ),
    ("port", `"retail",` + split + `"price":45.00}},"price":45.00,"reports":25000,"sales":0`),
  ] {
    published = admin.get("/markets/{market}/prices").body
    if not published.contains("{price},{counts}") { panic("the {market}'s price is wrong") }
  }

  check_largest_page(admin)
  stock_bazaar(admin, 500)
  check_largest_page(admin)

  if exec.stop(server, :term, 10s) is not :exited(0) { panic("the server didn't stop cleanly") }
}

fn main() {
  url = settings.url("URL") else panic("URL isn't set")
  with Http = client.new_pool() { fix_largest_lots(url) }
}
