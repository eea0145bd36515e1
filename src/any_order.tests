// The same reports from the same names give the same prices, through the routes.
import server/scenarios { TestClient, anonymous, wait }
import ./scenes { Form, add_trader, open_markets, sack, with_server }
import ./units { Money }

with scenarios

fn sale(kilograms: Int, amount: Money, to: Text? = none) -> Form {
  Form { ..sack("town", amount), quantity: kilograms, measure: "kg", counterparty: to }
}

fn purchase(kilograms: Int, amount: Money, from: Text? = none) -> Form {
  Form { ..sale(kilograms, amount, from), side: "bought" }
}

fn each_order<T: Copy + Owned>(items: [T]) -> List<T> {
  var ordered = List<T>()
  for item in items { ordered.insert(each(0..=ordered.size), item) }
  ordered
}

fn join_in_order(admin: TestClient, names: [Text]) -> Map<Text, TestClient> {
  Map.of(names, name => (name, add_trader(admin, name, ["town"])))
}

fn file_in_order(traders: Map<Text, TestClient>, reports: [(Text, Form)]) {
  for (name, form) in reports { expect form.file(traders[name]).status() == 201 }
}

fn price_and_sales() -> Text {
  wait(10h)
  prices = anonymous().get("/prices/maize/town")
  "{prices.json_at("items.0.price")} of {prices.int_at("items.0.sales")} sales"
}

test "the closest weights are paired first, in any order of filing" {
  set_time_limit(120s)
  sales = [sale(100, 3_600, to: "bo"), sale(60, 2_160, to: "bo")]
  purchases = [
    purchase(61, 2_160, from: "ann"),
    purchase(10, 360, from: "ann"),
    purchase(150, 5_400, from: "ann"),
  ]
  with_server(() => {
    traders = join_in_order(open_markets(), ["ann", "bo", "cy", "di", "ed"])
    file_in_order(traders, ["cy", "di", "ed"].map(name => (name, sale(100, 3_000))))
    file_in_order(traders, each_order(sales).map(form => ("ann", form)))
    file_in_order(traders, each_order(purchases).map(form => ("bo", form)))
    expect price_and_sales() == "32.33 of 6 sales"
  })
}

test "of two sales that fit a purchase, the earlier name's is paired, in any order of joining" {
  set_time_limit(120s)
  with_server(() => {
    traders = join_in_order(open_markets(), each_order<Text>(["ann", "bo", "cy", "di"]))
    by_ann = each_order([sale(900, 27_000), sale(90, 3_400)])
    file_in_order(
      traders,
      by_ann.map(form => ("ann", form))
        + [("bo", sale(90, 3_400)), ("cy", purchase(90, 3_400)), ("di", sale(90, 2_500))],
    )
    expect price_and_sales() == "32.42 of 4 sales"
  })
}
