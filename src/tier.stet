// Which of a lot's sales a price is for.
import json { Json }
import ./report { Lot }

pub type Tier = wholesale | retail | all
pub Tier is Json

// A price's lot and its tier's name, since a key can't hold a case.
pub type PriceKey = (Lot, Text)

pub fn Tier.of_key(key: PriceKey) -> Tier { Tier.from_name(key.1) else panic("a key names a tier") }
