import server/scenarios { anonymous, wait }
import ./reading { listed }
import ./scenes {
  add_market, add_trader, log_in, open_markets, purchase, sale, sign_up, with_server,
}

with scenarios

test "only an admin and a market's own traders can list its traders" {
  with_server(() => {
    admin = log_in("boss")
    for market in ["town", "village"] { add_market(admin, market) }
    (ann, bo) = (add_trader(admin, "ann", ["town"]), add_trader(admin, "bo", ["village"]))
    for reply in [admin.get("/markets/town/traders"), ann.get("/markets/town/traders")] {
      expect reply.int_at("items.size") == 1 and reply.text_at("items.0.name") == "ann"
    }

    expect bo.get("/markets/town/traders").status() == 403
    expect anonymous().get("/markets/town/traders").status() == 401
  })
}

test "only an admin grants and revokes a license" {
  with_server(() => {
    (admin, ann) = (log_in("boss"), sign_up("ann"))
    add_market(admin, "town")
    expect ann.put("/markets/town/traders/ann", "").status() == 403
    expect admin.put("/markets/town/traders/bo", "").status() == 404
    expect admin.put("/markets/port/traders/ann", "").status() == 404
    for name in ["ann", "ANN"] {
      expect admin.put("/markets/town/traders/{name}", "").status() == 204
    }

    expect ann.get("/markets/town/traders").int_at("items.size") == 1

    expect ann.delete("/markets/town/traders/ann").status() == 403
    expect admin.delete("/markets/town/traders/ann").status() == 204
    expect admin.delete("/markets/town/traders/ann").status() == 404
    expect ann.get("/markets/town/traders").status() == 403
  })
}

test "nobody can join by an email address, which could never be licensed" {
  with_server(() => {
    form = `{"name":"ann@example.com","password":"a long password"}`
    expect anonymous().post("/join", form).status() == 400
  })
}

test "a report still names a trader whose license was revoked, and is paired with nobody else's" {
  (is_licensed_again, expected) = each((false, "32.00 3 3 3"), (true, "32.00 4 3 4"))
  with_server(() => {
    admin = open_markets()
    traders = ["ann", "bo", "cy", "di"].map(name => add_trader(admin, name, ["town"]))
    forms = [
      sale(100, 3_000, to: "bo"),
      purchase(100, 3_000, from: "ann"),
      purchase(100, 3_000),
      sale(100, 3_600),
    ]
    for i, form in forms { expect form.file(traders[i]).status() == 201 }

    expect admin.delete("/markets/town/traders/bo").status() == 204
    expect log_in("ann").get("/reports").text_at("items.0.counterparty") == "bo"
    if is_licensed_again {
      expect admin.put("/markets/town/traders/bo", "").status() == 204
    }

    wait(10h)
    expect listed("/prices/maize/town?", ["price", "reports", "sales", "traders"]) == [expected]
  })
}
