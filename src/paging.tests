import server/scenarios { anonymous, wait }
import ./scenes { add_market, log_in, maize_listing, open_markets, set_product, with_server }

with scenarios

test "a page of prices may have 1 to 200 items" {
  with_server(() => {
    _ = open_markets()
    wait(10h)
    for path in ["/prices/maize", "/markets/town/prices", "/prices/maize/town"] {
      expect [0, 1, 200, 201].map(limit => anonymous().get("{path}?limit={limit}").status())
        == [400, 200, 200, 400]
    }
  })
}

test "with no `limit`, a page has 50 items" {
  with_server(() => {
    admin = log_in("boss")
    add_market(admin, "town")
    for i in 0..51 { set_product(admin, "town", "maize-{i}", maize_listing(none)) }
    wait(10h)
    for path in ["/markets/town/products", "/markets/town/prices"] {
      first = anonymous().get(path)
      second = anonymous().get("{path}?from={first.text_at("next")}")
      expect first.int_at("items.size") == 50
      expect second.int_at("items.size") == 1 and second.json_at("next") == "null"
    }
  })
}
