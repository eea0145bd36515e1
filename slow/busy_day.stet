// Runs the built server in 128 MB from a busy day's first report to its closing. A restart would
// free the memory that filing leaves in use, so each of its two days has to wait a minute for a
// real closing time. README.md says how to run it.
import client
import clock
import exec
import io
import json
import settings
import system
import tasks
import time { Date }
import tzdata
import uuid
import web { Http }
import ../test/driver {
  Product, Report, add_trader, await_prices, daytime_zone, name_at, put, read_today, reports_each,
  sign_in, start, trader_count,
}

const time_to_file = 60s
const named_each_way = 8

fn file_with_key(trader: web.Client, report: Report) {
  key = "{uuid.v4(Random.bytes(16))}"
  _ = trader.request("/reports", web.Request {
    method: "POST",
    headers: [("idempotency-key", key)],
    body: :json(json.encode(report)),
  })
}

// All the figures are the same, and a few reports name the nearest traders.
fn trade(trader: web.Client, place: Int, product: Str, day: Date) {
  sale = Report {
    day,
    market: "town",
    product,
    side: "sold",
    quantity: 1,
    measure: "sack",
    amount: 2_700,
  }

  for i in 1..=reports_each / 2 {
    for (side, other) in [("sold", place + i), ("bought", place - i)] {
      counterparty: Text? = if i <= named_each_way { name_at(other) } else { none }
      file_with_key(trader, Report { ..sale, side, counterparty })
    }
  }
}

fn open_markets(admin: web.Client, in_town: [Text], count_at_hill: Int) {
  put(admin, "/markets/town", `{"name":"Town"}`)
  for product in in_town {
    put(admin, "/markets/town/products/{product}", `{"measures":{"sack":90}}`)
  }

  put(admin, "/markets/hill", `{"name":"Hill"}`)
  product = Product { measures: Map.of_pairs(List.filled_by(10, i => ("measure-{i}", i + 1))) }
  tasks.each_index(count_at_hill, max_tasks: 16, i => {
    put(admin, "/markets/hill/products/spice-{i}", json.encode(product))
  })
}

fn close_busy_day(url: Url, folder: Str, in_town: [Text], count_at_hill: Int) {
  (time_zone, closing) = (daytime_zone(), Clock.now() + time_to_file)
  local = tzdata.load(time_zone) else panic("that's a zone")
  closes_at = system.any_setting("{local.to_local(closing).time}")
  server = start(time_zone, closes_at, system.any_setting(folder))

  admin = sign_in(url, "/login", "boss")
  open_markets(admin, in_town, count_at_hill)
  today = read_today(admin)
  traders =
    tasks.map_index(trader_count, max_tasks: 16, i => add_trader(url, admin, name_at(i), ["town"]))
  tasks.each_index(trader_count, max_tasks: 32, i => {
    for product in in_town { trade(traders[i], i, product, today) }
  })

  _ = clock.sleep_until(closing)
  await_prices(admin, today)
  for product in in_town {
    if not admin.get("/prices/{product}/town").body
        .contains(`"price":30.00,"reports":50000,"sales":25000,`) {
      panic("a price in town is wrong")
    }
  }

  if not admin.get("/prices/spice-0/hill").body.contains(`"basis":"unavailable"`) {
    panic("the hill's price is wrong")
  }

  if exec.stop(server, :term, 10s) is not :exited(0) { panic("the server didn't stop cleanly") }
}

fn main() {
  url = settings.url("URL") else panic("URL isn't set")
  with Http = client.new_pool() {
    io.with_temp_folder(
      folder => close_busy_day(url, "{folder}", ["maize", "beans", "rice"], count_at_hill: 1)
    )
    io.with_temp_folder(folder => close_busy_day(url, "{folder}", ["maize"], count_at_hill: 5_000))
  }
}
