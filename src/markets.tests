import json
import server/scenarios { anonymous, day, kill, move_clock, start }
import ./scenes { add_market, log_in, sign_up, with_server }

with scenarios

test "anyone can list the markets, which survive a crash" {
  with_server(() => {
    admin = log_in("boss")
    add_market(admin, "town")
    add_market(admin, "village", nearby: ["town"])
    kill()
    start([])

    first = anonymous().get("/markets?limit=1")
    expect first.json_at("items") == `[{"market":"town","name":"The town market","nearby":[]}]`
    second = anonymous().get("/markets?from={first.text_at("next")}")
    expect second.json_at("items.0.nearby") == `["town"]` and second.json_at("next") == "null"
  })
}

test "only an admin may add a market" {
  with_server(() => {
    expect anonymous().put("/markets/town", `{"name":"Town"}`).status() == 401
    expect sign_up("ann").put("/markets/town", `{"name":"Town"}`).status() == 403
  })
}

test "nearby markets are other markets that exist, each listed once" {
  with_server(() => {
    admin = log_in("boss")
    for market in ["town", "village"] { add_market(admin, market) }
    for nearby in [`["town"]`, `["port"]`, `["village","village"]`] {
      expect admin.put("/markets/town", `{"name":"Town","nearby":` + nearby + "}").status() == 400
    }
  })
}

test "a market may have 20 nearby markets, and no more" {
  with_server(() => {
    admin = log_in("boss")
    others = List.filled_by(21, i => "market-{i}")
    for market in others { add_market(admin, market) }
    add_market(admin, "town", nearby: others[..20])

    before = anonymous().get("/markets").body
    form = json.object().put("name", "Town").put("nearby", others).finish()
    expect admin.put("/markets/town", form).status() == 400
    expect anonymous().get("/markets").body == before
  })
}

test "a measure can be added or corrected, but not removed" {
  with_server(() => {
    (admin, path) = (log_in("boss"), "/markets/town/products/maize")
    expect admin.put(path, `{"measures":{"sack":90}}`).status() == 404
    add_market(admin, "town")
    expect admin.put(path, `{"measures":{"sack":90}}`).status() == 200
    expect admin.put(path, `{"measures":{"sack":100,"tin":2.25}}`).status() == 200
    expect admin.put(path, `{"measures":{"tin":2}}`).status() == 409
    expect anonymous().get("/markets/town/products").json_at("items")
      == `[{"product":"maize","measures":{"sack":100.000,"tin":2.250}}]`
  })
}

test "a measure needs a lower-case name and a weight in range" {
  with_server(() => {
    admin = log_in("boss")
    add_market(admin, "town")
    for measures in [`{"sack":0}`, `{"sack":1001}`, `{"sack":1.0005}`, `{"Sack":90}`] {
      form = `{"measures":` + measures + "}"
      expect admin.put("/markets/town/products/maize", form).status() == 400
    }
  })
}

const town_maize: Str = "/markets/town/products/maize"

fn split_form(wholesale_from: Str) -> Text {
  `{"measures":{"sack":90},"wholesale_from":` + wholesale_from + "}"
}

fn listed_maize() -> Text { anonymous().get("/markets/town/products").json_at("items.0") }

fn form_with_measures(count: Size) -> Text {
  json.object().put("measures", Map.of_pairs(List.filled_by(count, i => ("m{i}", 1)))).finish()
}

test "a product may have 100 measures, and no more" {
  with_server(() => {
    admin = log_in("boss")
    add_market(admin, "town")
    taken = admin.put(town_maize, form_with_measures(100))
    expect taken.status() == 200
    expect admin.put(town_maize, form_with_measures(101)).status() == 400
    expect listed_maize() == taken.body
  })
}

test "a product is split within a measure's limits, until a PUT leaves that out" {
  with_server(() => {
    admin = log_in("boss")
    add_market(admin, "town")
    for (sent, shown) in [("0.01", "0.010"), ("1000", "1000.000")] {
      reply = admin.put(town_maize, split_form(sent))
      expect reply.status() == 200 and reply.json_at("wholesale_from") == shown
      expect listed_maize() == reply.body
    }

    before = listed_maize()
    for bad in ["0", "-1", "1000.001", "50.0001", `"heavy"`] {
      expect admin.put(town_maize, split_form(bad)).status() == 400
    }

    expect sign_up("ann").put(town_maize, split_form("50")).status() == 403
    expect listed_maize() == before

    reply = admin.put(town_maize, `{"measures":{"sack":90}}`)
    expect reply.body == `{"product":"maize","measures":{"sack":90.000}}`
    expect listed_maize() == reply.body
  })
}

test "a product can't be split while the day is closing, or the server is held" {
  with_server(() => {
    admin = log_in("boss")
    add_market(admin, "town")
    unsplit = admin.put(town_maize, `{"measures":{"sack":90}}`)
    move_clock(each(9h, day * 8))
    expect admin.put(town_maize, split_form("50")).status() == 409
    expect listed_maize() == unsplit.body
  })
}
