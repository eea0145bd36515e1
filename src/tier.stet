// Which of a lot's sales a price is for. A product that's split at a weight, `wholesale_from`, has
// a wholesale and a retail price. Where that's none, it has one price for all sales.
import json { Json }
import ./report { Lot }
import ./units { Kilograms, Milligrams, weigh }

pub type Tier = wholesale | retail | all
pub Tier is Json

// The order of a lot's prices in every list. It goes backward by name, since that's how a history
// finds them: it reads the saved keys backward, and a PriceKey ends with its tier's name.
pub fn Tier.is_listed_before(self, other: Tier) -> Bool { @name > other.name }

fn in_listed_order(take unsorted: List<Tier>) -> List<Tier> {
  unsorted.sort_with((a, b) => a.is_listed_before(b))
  unsorted
}

pub const split_tiers: List<Tier> = in_listed_order([:retail, :wholesale])

expect split_tiers == [:wholesale, :retail]

// The prices that a product gets each day.
pub fn tiers(wholesale_from: Kilograms?) -> List<Tier> {
  if wholesale_from is none { [:all] } else { split_tiers }
}

pub fn Tier.of_weight(weight: Milligrams, wholesale_from: Kilograms?) -> Tier {
  // `units` counts grams.
  claim match wholesale_from {
    none => result is :all
    some(limit) => if weight < limit.units * 1_000 {
      result is :retail
    } else {
      result is :wholesale
    }
  }

  limit = wholesale_from else return :all
  if weight >= weigh(1, limit) { :wholesale } else { :retail }
}

// The one tier that a nearby market offers to a price that has to fall back.
pub table offered_tier(wanted: Tier, is_neighbor_split: Bool) -> Tier {
  :wholesale or :all | true  => :wholesale
  :retail            | true  => :retail
  _                  | false => :all
}

// A price's lot and its tier's name, since a key can't hold a case.
pub type PriceKey = (Lot, Text)

pub fn Tier.of_key(key: PriceKey) -> Tier { Tier.from_name(key.1) else panic("a key names a tier") }
