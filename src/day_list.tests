// The order and the pages of one day's prices, through the routes.
import server/scenarios { anonymous, day, wait }
import ./reading { listed, read_pages }
import ./scenes { add_market, log_in, maize_listing, set_product, split_maize, with_server }

with scenarios

// Publishes March 1. The lake's maize and the town's maize meal aren't split, and the rest are.
fn publish_mixed_markets() {
  admin = log_in("boss")
  for market in ["hill", "lake", "town"] {
    add_market(admin, market)
    split_maize(market, if market == "lake" { none } else { 50 })
  }

  set_product(admin, "town", "maize-meal", maize_listing(none))
  set_product(admin, "town", "rice", maize_listing(25))
  wait(10h)
}

const every_maize_price: List<Text> = [
  "hill wholesale", "hill retail", "lake all", "town wholesale", "town retail",
]

test "a day's list has split and unsplit products in order, without those that are newer" {
  with_server(() => {
    publish_mixed_markets()
    for product in ["beans", "yams"] {
      set_product(log_in("boss"), "town", product, maize_listing(50))
    }

    expect listed("/prices/maize?", ["market", "tier"]) == every_maize_price
    expect listed("/markets/town/prices?", ["product", "tier"])
      == ["maize wholesale", "maize retail", "maize-meal all", "rice wholesale", "rice retail"]
  })
}

test "choosing a tier leaves out the other, and keeps unsplit products" {
  with_server(() => {
    publish_mixed_markets()
    for tier in ["wholesale", "retail"] {
      expect listed("/prices/maize?tier={tier}&", ["market", "tier"])
        == ["hill {tier}", "lake all", "town {tier}"]
      expect listed("/markets/town/prices?tier={tier}&", ["product", "tier"])
        == ["maize {tier}", "maize-meal all", "rice {tier}"]
    }

    for path in ["/prices/maize", "/markets/town/prices", "/prices/maize/town"] {
      for tier in ["all", "bulk", "Retail", ""] {
        expect anonymous().get("{path}?tier={tier}").status() == 400
      }
    }
  })
}

test "no price is skipped if a split ends and a day is published between two pages" {
  with_server(() => {
    publish_mixed_markets()
    prices = read_pages("/prices/maize?")
    next = anonymous().get("/prices/maize?limit=1").text_at("next")
    split_maize("hill", none)
    wait(day)
    expect anonymous().get("/prices/maize?from={next}").json_at("items")
      == "[{prices[1..].join(",")}]"
  })
}

test "a `from` that isn't from this list gets its first page" {
  with_server(() => {
    publish_mixed_markets()
    of_rice = anonymous().get("/prices/rice?limit=1").text_at("next")
    for path in ["/prices/maize", "/markets/hill/prices", "/prices/maize/town"] {
      for from in [of_rice, "junk", "...", "2027-03-01.hill.maize.bulk"] {
        expect anonymous().get("{path}?from={from}").body == anonymous().get(path).body
      }
    }
  })
}

test "a made-up `from` doesn't show a day that isn't published" {
  with_server(() => {
    publish_mixed_markets()
    expect anonymous().get("/prices/maize?from=2027-03-02.hill.maize.retail").status() == 404
  })
}

test "a `from` keeps its place on another day, and with another choice of tier" {
  with_server(() => {
    add_market(log_in("boss"), "town")
    split_maize("town", 50)
    wait(day * 2)
    next = anonymous().get("/prices/maize?day=2027-03-01&limit=1").text_at("next")
    for (query, date) in [("", "2027-03-01"), ("&day=2027-03-02", "2027-03-02")] {
      page = anonymous().get("/prices/maize?from={next}{query}")
      expect page.int_at("items.size") == 1
      expect page.text_at("items.0.day") == date and page.text_at("items.0.tier") == "retail"
    }

    expect anonymous().get("/prices/maize?from={next}&tier=wholesale").json_at("items") == "[]"
  })
}

test "of two bad parameters, one that can't be decoded is named first, and otherwise the day" {
  with_server(() => {
    for path in ["/prices/maize", "/markets/town/prices"] {
      expect anonymous().get("{path}?day=x&from=%ff").text_at("field") == "from"
      expect anonymous().get("{path}?limit=0&day=x").text_at("field") == "day"
    }
  })
}
