import tasks
import server/scenarios { TestClient, anonymous, move_clock, start, wait }
import ./scenes { add_trader, first_day, log_in, open_markets, sack, second_day, sell, with_server }

with scenarios

test "a trader reads back their own reports, newest first, and can withdraw them" {
  with_server(() => {
    admin = open_markets()
    (ann, bo) = (add_trader(admin, "ann", ["town"]), add_trader(admin, "bo", ["town"]))
    first = sell(ann, "town", 3_000).text_at("id")
    second = sack("town", 3_100).naming("BO").file(ann)
    expect second.text_at("counterparty") == "bo" and second.json_at("amount") == "3100.00"
    expect ann.get("/reports").json_at("items.0") == second.body

    for other in [bo, admin] {
      expect other.get("/reports").int_at("items.size") == 0
      expect other.delete("/reports/{first}").status() == 404
    }

    expect ann.delete("/reports/{first}").status() == 204
    expect ann.get("/reports").int_at("items.size") == 1
  })
}

// Files a report, and returns the part of its id that puts it in order.
fn next_serial(trader: TestClient) -> Int {
  id = sell(trader, "town", 3_000).text_at("id")
  id[..14].bytes.parse_digits(16) else panic("an id is in hex")
}

test "a trader can't count the others' reports by the gaps in their own ids" {
  with_server(() => {
    admin = open_markets()
    (ann, bo) = (add_trader(admin, "ann", ["town"]), add_trader(admin, "bo", ["town"]))
    first = next_serial(bo)

    // Now the clock doesn't order the ids, just as it doesn't within one millisecond.
    move_clock(-1h)
    second = next_serial(bo)
    for _ in 0..3 { _ = sell(ann, "town", 3_000) }
    expect second > first and next_serial(bo) - second == second - first
  })
}

test "a report needs a license, a listed product and measure, and a real counterparty" {
  with_server(() => {
    admin = open_markets()
    (ann, _) = (add_trader(admin, "ann", ["town"]), add_trader(admin, "bo", ["village"]))
    good = sack("town", 3_000)
    expect sack("village", 3_000).file(ann).status() == 403
    for bad in [
      scenes.Form { ..good, product: "beans" },
      scenes.Form { ..good, measure: "crate" },
      scenes.Form { ..good, quantity: 0 },
      scenes.Form { ..good, quantity: 100_001 },
      scenes.Form { ..good, amount: 0 },
      scenes.Form { ..good, amount: 1_000_000_001 },
      good.naming("ann"),
      good.naming("bo"),
      good.naming("nobody"),
    ] {
      expect bad.file(ann).status() == 400
    }

    expect ann.get("/reports").int_at("items.size") == 0
  })
}

test "a trader whose license was revoked can read their reports, but not withdraw them" {
  with_server(() => {
    admin = open_markets()
    ann = add_trader(admin, "ann", ["town"])
    id = sell(ann, "town", 3_000).text_at("id")
    expect admin.delete("/markets/town/traders/ann").status() == 204
    expect ann.delete("/reports/{id}").status() == 403
    expect ann.get("/reports").text_at("items.0.id") == id
  })
}

test "a session that has logged out can't read or withdraw its trader's reports" {
  with_server(() => {
    ann = add_trader(open_markets(), "ann", ["town"])
    id = sell(ann, "town", 3_000).text_at("id")
    _ = ann.post("/logout", "")
    expect ann.get("/reports").status() == 401
    expect ann.delete("/reports/{id}").status() == 401
    expect log_in("ann").delete("/reports/{id}").status() == 204
  })
}

test "reports are filed and withdrawn only while their day is open" {
  with_server(() => {
    ann = add_trader(open_markets(), "ann", ["town"])
    id = sell(ann, "town", 3_000).text_at("id")
    expect sack("town", 3_000, second_day).file(ann).status() == 409

    // First comes closing time, and then the next morning.
    for pause in [9h, 15h] {
      wait(pause)
      expect sack("town", 3_000, first_day).file(ann).status() == 409
      expect ann.delete("/reports/{id}").status() == 409
    }

    expect sack("town", 3_000, second_day).file(ann).status() == 201
  })
}

test "of two reports that race for the last place in a quota, one is refused" {
  set_time_limit(120s)
  with_server(() => {
    ann = add_trader(open_markets(), "ann", ["town", "village"])
    for _ in 0..99 { _ = sell(ann, "town", 3_000) }
    form = sack("town", 3_000)
    statuses = simulate(only: [], () => tasks.map_index(2, _ => form.file(ann).status()))
    expect statuses.sorted() == [201, 409]
    expect sack("village", 3_000).file(ann).status() == 201
  })
}

test "whatever fails, an acknowledged report is kept and a retry doesn't save it twice" {
  set_time_limit(5m)
  with_server(() => {
    ann = add_trader(open_markets(), "ann", ["town"])
    form = sack("town", 3_000)
    senders = ["a", "b"].map(key => ann.with_header("idempotency-key", key))
    replies = simulate(() => tasks.map_index(2, i => form.file(senders[i])))

    saved = ann.get("/reports")
    for reply in replies {
      if reply.end is :status(201) { expect saved.contains(reply.text_at("id")) }
    }

    for sender in senders { expect form.file(sender).status() == 201 }
    expect ann.get("/reports").int_at("items.size") == 2
  })
}

test "neither a later closing time nor a clock set back reopens a day" {
  with_server(() => {
    ann = add_trader(open_markets(), "ann", ["town"])
    id = sell(ann, "town", 3_000).text_at("id")
    wait(10h)
    if each(true, false) { start(["CLOSES_AT=23:00"]) } else { move_clock(-5h) }
    expect anonymous().get("/status").json_at("is_open") == "false"
    expect sack("town", 3_000).file(ann).status() == 409
    expect ann.delete("/reports/{id}").status() == 409
  })
}

test "a new closing time applies to the day that's still open" {
  with_server(() => {
    ann = add_trader(open_markets(), "ann", ["town"])
    start(["CLOSES_AT=23:00"])
    wait(10h)
    expect sack("town", 3_000).file(ann).status() == 201
  })
}
