// Starts the built server and calls it, for the scripts here and in slow/.
import exec
import json { Json }
import settings
import system { Setting }
import tasks
import time { Date }
import web

// The quotas for a lot.
pub const trader_count = 500
pub const reports_each = 100

data Login is Json { name: Text, password: Text = "a long password" }
data Joined is Json { token: Text }
data Status is Json { today: Date, latest_published: Date? }

pub data Report is Json {
  day: Date,
  market: Text,
  product: Text = "maize",
  side: Text,
  quantity: Int,
  measure: Text,
  amount: Int,
  counterparty: Text? = none,
}

pub data Product is Json { measures: Map<Text, Int> }

// Returns a zone in which it's at least three hours from midnight.
pub fn daytime_zone() -> Setting {
  hour = (Clock.now() - Moment.epoch()).seconds() / 3_600 % 24
  if 3 <= hour < 21 { "UTC" } else { "Etc/GMT-12" }
}

// Starts the server with the memory that README.md asks for, and waits until it says that it's
// ready.
pub fn start(time_zone: Setting, closes_at: Setting, folder: Setting = "data") -> exec.Child {
  program = settings.program("PROGRAM") else panic("PROGRAM isn't set")
  options = exec.Start {
    output: :pipe,
    overrides: exec.any_environment(),
    settings: [
      exec.EnvVar { name: "ADMIN_NAME", value: "boss" },
      exec.EnvVar { name: "ADMIN_PASSWORD", value: "a long password" },
      exec.EnvVar { name: "TIME_ZONE", value: time_zone },
      exec.EnvVar { name: "CLOSES_AT", value: closes_at },
      exec.EnvVar { name: "DATA", value: folder },
      exec.EnvVar { name: "STET_MEMORY", value: "128M" },
    ],
  }

  :started(server) = exec.start(program, options) else panic("the server didn't start")
  if Exec.stream(server, :output)?.next() is none { panic("the server didn't start") }
  server
}

pub fn sign_in(url: Url, path: Url, name: Str) -> web.Client {
  var api = web.Client { site: web.site(url) }
  token = api.post_json<Joined>(path, json.encode(Login { name })).token
  api.auth = web.bearer_from_secret(copy token, url)
  api
}

pub fn put(admin: web.Client, path: Url, body: json.Whole) {
  _ = admin.request(path, web.Request { method: "PUT", body: :json(body) })
}

// The traders stand in a ring.
pub fn name_at(place: Int) -> Text { "trader-{place.floor_mod(trader_count)}" }

pub fn add_trader(url: Url, admin: web.Client, name: Str, markets: [Str]) -> web.Client {
  trader = sign_in(url, "/join", name)
  for market in markets { put(admin, "/markets/{market}/traders/{name}", `{}`) }
  trader
}

pub fn read_today(caller: web.Client) -> Date { caller.get_json<Status>("/status").today }

// Call this at closing time.
pub fn await_prices(caller: web.Client, day: Date) {
  began = Clock.monotonic()
  while caller.get_json<Status>("/status").latest_published != day {
    if Clock.monotonic() - began > 10s { panic("the day wasn't published in time") }
    _ = tasks.sleep(50ms)
  }

  Console.print("Closing took {Clock.monotonic() - began}.")
}
