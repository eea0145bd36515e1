// How the tests of the routes read lists. Each way goes through `read_pages`.
import json
import server/scenarios { anonymous }
import ./fixing { Fixing }
import ./per_measure { PerMeasure }
import ./scenes { first_day }
import ./units { Money }

// Returns the JSON of each item on every page. `path` has to end in ? or &.
pub fn read_pages(path: Str, limit: Int = 50) -> List<Text> {
  var items = List<Text>(), from = ""
  loop {
    page = anonymous().get("{path}limit={limit}&from={from}")
    size = page.int_at("items.size")
    for i in 0..size { items.push(page.json_at("items.{i}")) }
    expect 1 <= size <= limit
    if page.json_at("next") == "null" { return items }
    expect size == limit
    from = page.text_at("next")
  }
}

// Returns these fields of each price that has them, which mustn't depend on the size of a page.
pub fn listed(path: Str, fields: [Str]) -> List<Text> {
  items = read_pages(path, 200)
  for limit in 1..=3 { expect read_pages(path, limit) == items }
  items.map(item => {
    price = json.try_decode<Map<Text, json.RawJson>>(item) else panic("a price is an object")
    fields.filter_map(field => price.get(field)?.text().replace(`"`, "")).join(" ")
  })
}

// Returns the JSON of a day's prices of a product, on which all three routes have to agree. With
// `is_latest`, no day is asked for, and they have to come first in the product's history.
pub fn read_items(
  market: Str,
  product: Str,
  date: Str = first_day,
  is_latest: Bool = false,
) -> List<Text> {
  lot = `"market":"` + market + `","product":"` + product + `","day":"` + date
  history = read_pages("/prices/{product}/{market}?")
  items = history.filter(item => item.contains(lot))
  if is_latest { expect history[..items.size] == items }

  query = if is_latest { "?" } else { "?day={date}&" }
  for path in ["/prices/{product}", "/markets/{market}/prices"] {
    expect read_pages(path + query).filter(item => item.contains(lot)) == items
  }

  items
}

pub fn fixing_of(item: Str) -> Fixing {
  json.try_decode<Fixing>(item) else panic("an item holds a fixing")
}

data Item is json.Json { basis: Text, price: Money, per_measure: PerMeasure }

// Returns each item's basis and price, and then what each measure fetches.
pub fn measure_prices(market: Str, product: Str, date: Str = first_day) -> List<Text> {
  read_items(market, product, date).map(text => {
    item = json.try_decode<Item>(text) else panic("it has a price")
    entries = item.per_measure.map((id, entry) => "{id} {entry.price}")
    "{item.basis} {item.price}: {entries.join(", ")}"
  })
}
