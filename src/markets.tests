import server/scenarios { anonymous, kill, start }
import ./scenes { add_market, list_maize, log_in, sign_up, with_server }

with scenarios

test "anyone can list the markets, which survive a crash" {
  with_server(() => {
    admin = log_in("boss")
    add_market(admin, "town")
    add_market(admin, "village", nearby: ["town"])
    kill()
    start([])

    first = anonymous().get("/markets?limit=1")
    expect first.json_at("items") == `[{"market":"town","name":"The town market","nearby":[]}]`
    second = anonymous().get("/markets?from={first.text_at("next")}")
    expect second.json_at("items.0.nearby") == `["town"]` and second.json_at("next") == "null"
  })
}

test "only an admin may add a market" {
  with_server(() => {
    expect anonymous().put("/markets/town", `{"name":"Town"}`).status() == 401
    expect sign_up("ann").put("/markets/town", `{"name":"Town"}`).status() == 403
  })
}

test "nearby markets are other markets that exist, each listed once" {
  with_server(() => {
    admin = log_in("boss")
    for market in ["town", "village"] { add_market(admin, market) }
    for nearby in [`["town"]`, `["port"]`, `["village","village"]`] {
      expect admin.put("/markets/town", `{"name":"Town","nearby":` + nearby + "}").status() == 400
    }
  })
}

test "a measure can be added or corrected, but not removed" {
  with_server(() => {
    (admin, path) = (log_in("boss"), "/markets/town/products/maize")
    expect admin.put(path, `{"measures":{"sack":90}}`).status() == 404
    add_market(admin, "town")
    expect admin.put(path, `{"measures":{"sack":90}}`).status() == 200
    expect admin.put(path, `{"measures":{"sack":100,"tin":2.25}}`).status() == 200
    expect admin.put(path, `{"measures":{"tin":2}}`).status() == 409
    expect anonymous().get("/markets/town/products").json_at("items")
      == `[{"product":"maize","measures":{"sack":100.000,"tin":2.250}}]`
  })
}

test "a measure needs a lower-case name and a weight in range" {
  with_server(() => {
    admin = log_in("boss")
    add_market(admin, "town")
    for measures in [`{"sack":0}`, `{"sack":1001}`, `{"sack":1.0005}`, `{"Sack":90}`] {
      form = `{"measures":` + measures + "}"
      expect admin.put("/markets/town/products/maize", form).status() == 400
    }
  })
}
