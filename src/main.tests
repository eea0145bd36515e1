// Tests of the whole server, which find each route by themselves.
import server/access_test { Customer }
import server/request_search
import server/scenarios { TestClient, anonymous, as_user }
import server/two_worlds
import ./scenes {
  add_market, add_three_traders, add_trader, list_maize, log_in, open_markets, sack, second_day,
  sell, with_server,
}

with scenarios

// If one of the tests can't make a route work, send that route a request here.
fn set_up_trader(name: Str) -> Customer {
  admin = log_in("boss")
  for market in ["port", "village"] { add_market(admin, market) }
  add_market(admin, "town", nearby: ["port", "village"])
  list_maize(admin, "town")
  split = `{"measures":{"sack":90},"wholesale_from":50}`
  expect admin.put("/markets/port/products/maize", split).status() == 200
  joined = add_trader(admin, name, ["town", "port"])
  passwords = "old_password={name}+password&new_password={name}+password"
  trader = as_user(name).with_login(joined.post("/password", passwords, :form))
  expect admin.delete("/markets/port/traders/{name}").status() == 204
  _ = add_trader(admin, "{name}-buyer", ["town"])
  expect sack("town", 3_000).naming("{name}-buyer").file(trader).status() == 201
  spare = log_in(name)
  _ = sell(spare, "town", 3_100)
  Customer {
    people: [trader],
    leavers: [(spare, spare.new_request("POST", "/logout", ""))],
    staff: [admin],
    staff_only: ["/catch-up"],
    refused: [(trader, "PUT DELETE /markets/*")],
  }
}

test "each route keeps traders apart" {
  set_time_limit(5m)
  access_test.run(with_server, set_up_trader, [
    :shared("/markets/*"),
    :shared("/prices/*"),
    :shared("/status"),
    :shared_input("POST /reports", "counterparty"),  // A market's traders may name each other.
  ])
}

// This fails if a generated request breaks a rule in state.stet, causes a panic or gets a 500.
test "no sequence of requests breaks a rule" (seed: request_search.Seed) {
  request_search.run(with_server, seed, set_up_trader)
}

// two_worlds can't make up a request for these routes.
fn try_other_writes(outsiders: [TestClient]) {
  for outsider in outsiders {
    _ = outsider.post("/catch-up", `{"today":"2027-03-01"}`)
    _ = outsider.post(
      "/password",
      `{"old_password":"ann password","new_password":"a new password"}`,
    )
  }
}

// Ann reports in only one of two worlds, and the others try every route in both.
test "nobody can tell that a report exists, not even its counterparty or an admin" {
  set_time_limit(5m)
  two_worlds.run(with_server, worlds => {
    admin = open_markets()
    (ann, bo) = (add_trader(admin, "ann", ["town"]), add_trader(admin, "bo", ["town"]))
    _ = worlds.secretly(
      owner: ann,
      outsiders: [bo, admin, anonymous()],
      () => sack("town", 3_000).naming("bo").file(ann),
    )
    _ = scenes.Form { ..sack("town", 3_000), side: "bought" }.naming("ann").file(bo)
    try_other_writes([bo, admin, anonymous()])
  })
}

test "a report that's too lonely to make a price stays secret after closing" {
  set_time_limit(5m)
  two_worlds.run(with_server, worlds => {
    admin = open_markets()
    (ann, bo) = (add_trader(admin, "ann", ["town"]), add_trader(admin, "bo", ["town"]))
    _ = sell(bo, "town", 3_100)
    secret = worlds.secretly(
      owner: ann,
      outsiders: [bo, admin, anonymous()],
      () => sell(ann, "town", 3_000),
    )
    scenarios.wait(10h)
    expect anonymous().get("/prices/maize").status() == 200
    for outsider in [bo, admin] {
      expect outsider.delete("/reports/{secret.text_at("id")}").status() == 404
    }

    try_other_writes([bo, admin, anonymous()])
  })
}

test "a lonely wholesale report stays secret beside an observed retail price" {
  set_time_limit(5m)
  two_worlds.run(with_server, worlds => {
    admin = open_markets()
    split = `{"measures":{"kg":1,"tin":18,"sack":90},"wholesale_from":100}`
    expect admin.put("/markets/town/products/maize", split).status() == 200
    [ann, bo, cy] = add_three_traders(admin)
    for trader in [ann, bo, cy] { _ = sell(trader, "town", 3_100) }
    secret = worlds.secretly(
      owner: ann,
      outsiders: [bo, admin, anonymous()],
      () => scenes.Form { ..sack("town", 6_000), quantity: 2 }.file(ann),
    )
    scenarios.wait(10h)
    expect anonymous().get("/prices/maize?tier=retail").text_at("items.0.basis") == "observed"
    for outsider in [bo, admin] {
      expect outsider.delete("/reports/{secret.text_at("id")}").status() == 404
    }

    try_other_writes([bo, admin, anonymous()])
  })
}

// With a day published, the price routes have real replies in which something could leak.
test "nobody can tell before closing that a third trader has made a price possible" {
  set_time_limit(5m)
  two_worlds.run(with_server, worlds => {
    admin = open_markets()
    [ann, bo, cy] = add_three_traders(admin)
    for trader in [ann, bo, cy] { _ = sell(trader, "town", 3_100) }
    scenarios.wait(24h)
    for trader in [bo, cy] { _ = sell(trader, "town", 3_100, second_day) }
    _ = worlds.secretly(
      owner: ann,
      outsiders: [bo, admin, anonymous()],
      () => sell(ann, "town", 3_000, second_day),
    )
    try_other_writes([bo, admin, anonymous()])
    worlds.also_get(["/prices/maize?day={second_day}", "/markets/town/prices?day={second_day}"])
  })
}
