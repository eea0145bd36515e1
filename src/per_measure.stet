// What each of a market's measures fetches, at a kilogram's price.
import json { Json }
import ./state { Measures }
import ./units { Kilograms, MeasurePrice, Price, is_rounded, price_of_measure }

pub data PricedMeasure { kilograms: Kilograms, price: MeasurePrice }
pub PricedMeasure is Json

// By the measure's id.
pub type PerMeasure = Map<Text, PricedMeasure>

// Whether each entry's price is the kilogram's times the weight that it shows, to the cent.
pub spec fn is_priced_at(per_measure: PerMeasure, price: Price) -> Bool {
  every _, entry in per_measure {
    is_rounded(entry.price.units, price.units * entry.kilograms.units, 1_000)
  }
}

// Whether the entries are just these measures, with their weights.
pub spec fn shows_just(per_measure: PerMeasure, measures: Measures) -> Bool {
  every id: Text { per_measure.get(id)?.kilograms == measures.get(id) }
}

pub fn price_measures(price: Price, measures: Measures) -> PerMeasure {
  claim is_priced_at(result, price) and shows_just(result, measures)

  var priced = PerMeasure()
  for id, kilograms in measures {
    priced[id] = PricedMeasure { kilograms, price: price_of_measure(price, kilograms) }
  }

  priced
}
