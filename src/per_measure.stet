// What each of a market's measures fetches, at a kilogram's price.
import json { Json }
import ./state { Measures }
import ./units { Kilograms, MeasurePrice, Price, price_of_measure }

pub data PricedMeasure { kilograms: Kilograms, price: MeasurePrice }
pub PricedMeasure is Json

// By the measure's id.
pub type PerMeasure = Map<Text, PricedMeasure>

pub fn price_measures(price: Price, measures: Measures) -> PerMeasure {
  var priced = PerMeasure()
  for id, kilograms in measures {
    priced[id] = PricedMeasure { kilograms, price: price_of_measure(price, kilograms) }
  }

  priced
}
