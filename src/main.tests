// Tests of the whole server, which find each route by themselves.
import server/access_test { Customer }
import server/request_search
import server/scenarios
import ./scenes { add_market, add_trader, list_maize, log_in, with_server }

with scenarios

// If one of the tests can't make a route work, send that route a request here.
fn set_up_trader(name: Str) -> Customer {
  admin = log_in("boss")
  for market in ["port", "village"] { add_market(admin, market) }
  add_market(admin, "town", nearby: ["port", "village"])
  list_maize(admin, "town")
  trader = add_trader(admin, name, ["town", "port"])
  expect admin.delete("/markets/port/traders/{name}").status() == 204
  Customer { people: [trader], staff: [admin], refused: [(trader, "PUT DELETE /markets/*")] }
}

test "each route keeps traders apart" {
  set_time_limit(5m)
  access_test.run(with_server, set_up_trader, [:shared("/markets/*"), :shared("/status")])
}

// This fails if a generated request breaks a rule in state.stet, causes a panic or gets a 500.
test "no sequence of requests breaks a rule" (seed: request_search.Seed) {
  request_search.run(with_server, seed, set_up_trader)
}
