// The same reports from the same names give the same prices, through the routes.
import random
import server/scenarios { TestClient, anonymous, day, start, wait }
import ./samples { each_order }
import ./scenes {
  Form, add_trader, open_markets, purchase, sale, set_measures, set_product, with_server,
}
import ./state { Listing }
import ./units { Money }

with scenarios

fn join_in_order(admin: TestClient, names: [Text]) -> Map<Text, TestClient> {
  Map.of(names, name => (name, add_trader(admin, name, ["town"])))
}

fn file_in_order(traders: Map<Text, TestClient>, reports: [(Text, Form)]) {
  for (name, form) in reports { expect form.file(traders[name]).status() == 201 }
}

fn price_and_sales(product: Str = "maize") -> Text {
  wait(10h)
  prices = anonymous().get("/prices/{product}/town")
  "{prices.json_at("items.0.price")} of {prices.int_at("items.0.sales")} sales"
}

test "the closest weights are paired first, in any order of filing" {
  set_time_limit(120s)
  sales = [sale(100, 3_600, to: "bo"), sale(60, 2_160, to: "bo")]
  purchases = [
    purchase(61, 2_160, from: "ann"),
    purchase(10, 360, from: "ann"),
    purchase(150, 5_400, from: "ann"),
  ]
  with_server(() => {
    traders = join_in_order(open_markets(), ["ann", "bo", "cy", "di", "ed"])
    file_in_order(traders, ["cy", "di", "ed"].map(name => (name, sale(100, 3_000))))
    file_in_order(traders, each_order(sales).map(form => ("ann", form)))
    file_in_order(traders, each_order(purchases).map(form => ("bo", form)))
    expect price_and_sales() == "32.33 of 6 sales"
  })
}

test "of two sales that fit a purchase, the earlier name's is paired, in any order of joining" {
  set_time_limit(120s)
  with_server(() => {
    traders = join_in_order(open_markets(), each_order<Text>(["ann", "bo", "cy", "di"]))
    by_ann = each_order([sale(900, 27_000), sale(90, 3_400)])
    file_in_order(
      traders,
      by_ann.map(form => ("ann", form))
        + [("bo", sale(90, 3_400)), ("cy", purchase(90, 3_400)), ("di", sale(90, 2_500))],
    )
    expect price_and_sales() == "32.42 of 4 sales"
  })
}

test "a capital sorts first, among sales and among purchases" {
  sales: List<(Text, Form)> = [
    ("ann", sale(900, 27_000)),
    ("ann", sale(90, 3_400)),
    ("Zoe", sale(90, 3_400)),
    ("di", sale(90, 2_500)),
  ]
  with_server(() => {
    traders = join_in_order(open_markets(), ["ann", "Zoe", "cy", "di"])
    set_measures("town", "rice", [("kg", 1)])
    for (product, side, other_side) in [("maize", "sold", "bought"), ("rice", "bought", "sold")] {
      file_in_order(traders, sales.map(((name, form)) => (name, Form { ..form, product, side })))
      file_in_order(traders, [("cy", Form { ..sale(90, 3_400), product, side: other_side })])
    }

    for product in ["maize", "rice"] { expect price_and_sales(product) == "31.95 of 4 sales" }
  })
}

const authors: List<Text> = ["ann", "Bo", "cy", "di"]
const products: List<Text> = ["beans", "millet", "peas", "rice"]

// The figures are so few that most reports could be paired in several ways, and every price is
// close enough to count.
fn draw_report(edit rng: random.Rng) -> (Text, Form) {
  (author, other) = (authors[rng.below(authors.size)], authors[rng.below(authors.size)])
  kilograms = [40, 50, 60][rng.below(3)]
  amount = Money.units(100 * kilograms * [30, 36][rng.below(2)])
  counterparty: Text? = if other != author and rng.below(4) > 0 { other } else { none }
  (
    author,
    Form {
      ..sale(kilograms, amount, counterparty),
      product: products[rng.below(products.size)],
      side: ["sold", "bought"][rng.below(2)],
    },
  )
}

// Starts a server with no data, and returns the prices that it publishes, without their date.
fn publish_shuffled(date: Str, take reports: List<(Text, Form)>, edit rng: random.Rng) -> Text {
  start(["DATA=data-{date}"])
  admin = open_markets()
  for i, product in products {
    listing = Listing {
      measures: Map.of_pairs([("kg", 1)]),
      wholesale_from: if i < 2 { 50 } else { none },
    }

    set_product(admin, "town", product, listing)
  }

  var joining = copy authors
  rng.shuffle(edit joining)
  rng.shuffle(edit reports)
  for edit report in reports { report.1.day = date }
  file_in_order(join_in_order(admin, joining), reports)
  wait(day)
  anonymous().get("/markets/town/prices").body.replace(date, "")
}

test "two servers publish the same items, whatever the order of joining and of filing" {
  set_time_limit(5m)
  with_server(() => {
    var rng = random.new(u64(each(0..12)))
    reports = List.filled_by(120, _ => draw_report(edit rng))
    first = publish_shuffled("2027-03-01", reports, edit rng)
    expect first.count(`"observed"`) >= products.size
    expect publish_shuffled("2027-03-02", reports, edit rng) == first
  })
}
