import server/scenarios { anonymous, kill, start }
import ./scenes { add_market, log_in, sign_up, with_server }

with scenarios

test "anyone can list the markets, which survive a crash" {
  with_server(() => {
    admin = log_in("boss")
    add_market(admin, "town")
    add_market(admin, "village", nearby: ["town"])
    kill()
    start([])

    first = anonymous().get("/markets?limit=1")
    expect first.json_at("items") == `[{"market":"town","name":"The town market","nearby":[]}]`
    second = anonymous().get("/markets?from={first.text_at("next")}")
    expect second.json_at("items.0.nearby") == `["town"]` and second.json_at("next") == "null"
  })
}

test "only an admin may add a market" {
  with_server(() => {
    expect anonymous().put("/markets/town", `{"name":"Town"}`).status() == 401
    expect sign_up("ann").put("/markets/town", `{"name":"Town"}`).status() == 403
  })
}

test "nearby markets are other markets that exist, each listed once" {
  with_server(() => {
    admin = log_in("boss")
    for market in ["town", "village"] { add_market(admin, market) }
    for nearby in [`["town"]`, `["port"]`, `["village","village"]`] {
      expect admin.put("/markets/town", `{"name":"Town","nearby":` + nearby + "}").status() == 400
    }
  })
}
