// Steps that the tests of the routes share. They run the real server on a simulated network, disk
// and clock, which starts on 2027-03-01 just after 09:00 UTC.
import json
import server/scenarios { Reply, TestClient, anonymous, as_user }
import ./main
import ./names { Slug }
import ./state { Listing, Measures }
import ./units { Kilograms, Money }

pub const first_day: Str = "2027-03-01"
pub const second_day: Str = "2027-03-02"

pub fn with_server(scene: fn()) {
  scenarios.run(main.main, settings: ["ADMIN_NAME=boss", "ADMIN_PASSWORD=boss password"], scene)
}

pub fn sign_up(name: Str) -> TestClient {
  as_user(name).with_login(anonymous().post("/join", "name={name}&password={name}+password", :form))
}

pub fn log_in(name: Str) -> TestClient {
  as_user(name)
    .with_login(anonymous().post("/login", "name={name}&password={name}+password", :form))
}

pub fn add_market(admin: TestClient, market: Str, nearby: List<Text> = []) {
  form = json.object().put("name", "The {market} market").put("nearby", nearby).finish()
  expect admin.put("/markets/{market}", form).status() == 200
}

pub fn list_maize(admin: TestClient, market: Str) {
  form = `{"measures":{"kg":1,"tin":18,"sack":90}}`
  expect admin.put("/markets/{market}/products/maize", form).status() == 200
}

// The `per_measure` field of a reply, at a whole price, for the measures in `list_maize`.
pub fn per_maize_measure(price: Int, tin: Int = 18) -> Text {
  weights: List<(Text, Int)> = [("kg", 1), ("tin", tin), ("sack", 90)]
  entries = weights.map(
    ((id, weight)) => "\"{id}\":\{\"kilograms\":{weight}.000,\"price\":{price * weight}.00}"
  )
  "\"per_measure\":\{{entries.join(",")}},"
}

data ProductForm is json.Json { measures: Measures, wholesale_from: Kilograms? }

pub fn set_product(admin: TestClient, market: Str, product: Str, listing: Listing) {
  Listing { measures, wholesale_from } = listing
  form = json.encode(ProductForm { measures, wholesale_from })
  expect admin.put("/markets/{market}/products/{product}", form).status() == 200
}

pub fn set_measures(
  market: Str,
  product: Str,
  measures: [(Slug, Kilograms)],
  wholesale_from: Kilograms? = none,
) {
  set_product(log_in("boss"), market, product, Listing {
    measures: Map.of_pairs(measures),
    wholesale_from,
  })
}

pub fn maize_listing(wholesale_from: Kilograms?, tin: Kilograms = 2) -> Listing {
  Listing { measures: Map.of_pairs([("kg", 1), ("tin", tin), ("sack", 90)]), wholesale_from }
}

pub fn split_maize(market: Str, wholesale_from: Kilograms?) {
  set_product(log_in("boss"), market, "maize", maize_listing(wholesale_from))
}

pub fn add_trader(admin: TestClient, name: Str, markets: [Str]) -> TestClient {
  trader = sign_up(name)
  for market in markets {
    expect admin.put("/markets/{market}/traders/{name}", "").status() == 204
  }

  trader
}

// Sets up a town and a village that are near each other and trade maize, and returns their admin.
pub fn open_markets() -> TestClient {
  admin = log_in("boss")
  add_market(admin, "town")
  add_market(admin, "village", nearby: ["town"])
  add_market(admin, "town", nearby: ["village"])
  for market in ["town", "village"] { list_maize(admin, market) }
  admin
}

pub fn add_three_traders(admin: TestClient) -> [TestClient; 3] {
  traders = ["ann", "bo", "cy"].map(name => add_trader(admin, name, ["town", "village"]))
  [traders[0], traders[1], traders[2]]
}

pub type AnyQuantity = Decimal(2)

// The body of a report, with none of the limits on its fields.
pub data Form {
  day: Text = first_day,
  market: Text = "town",
  product: Text = "maize",
  side: Text = "sold",
  quantity: AnyQuantity = 1,
  measure: Text = "sack",
  amount: Money,
  counterparty: Text? = none,
}

Form is json.Json

pub fn sack(market: Str, amount: Money, day: Str = first_day) -> Form {
  Form { day, market, amount }
}

pub fn sale(kilograms: Int, amount: Money, to: Text? = none) -> Form {
  Form { quantity: AnyQuantity.units(100 * kilograms), measure: "kg", amount, counterparty: to }
}

pub fn purchase(kilograms: Int, amount: Money, from: Text? = none) -> Form {
  Form { ..sale(kilograms, amount, from), side: "bought" }
}

pub fn Form.naming(self, counterparty: Str) -> Form { Form { ..self, counterparty } }

pub fn Form.file(self, trader: TestClient) -> Reply { trader.post("/reports", json.encode(self)) }

// Reports the sale of a 90 kg sack of maize.
pub fn sell(trader: TestClient, market: Str, amount: Money, day: Str = first_day) -> Reply {
  reply = sack(market, amount, day).file(trader)
  expect reply.status() == 201
  reply
}

pub fn all_report(traders: [TestClient], form: Form) {
  for trader in traders { expect form.file(trader).status() == 201 }
}
