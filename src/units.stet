// Money and weight, and the conversion of local measures. All amounts are in one currency.

pub type Money = Decimal(2)

// What was paid for a whole sale.
pub type Amount = Money where 0.01 <= it <= 1_000_000_000

// The price of a kilogram. The top of its range is the largest amount for the smallest weight.
pub type Price = Money where 0 <= it <= 10_000_000_000_000

// The price of one tin, crate or sack. The top of its range is the highest Price for 1,000 kg.
pub type MeasurePrice = Money where 0 <= it <= 10_000_000_000_000_000

// How many tins, crates or sacks were sold.
pub type Quantity = Decimal(2) where 0.01 <= it <= 100_000

// What one tin, crate or sack holds.
pub type Kilograms = Decimal(3) where 0.01 <= it <= 1_000

// The weight of a sale. The unit is small enough that converting to it never rounds.
pub type Milligrams = Int where 100 <= it <= 100_000_000_000_000

const milligrams_per_kilogram = 1_000_000

// Whether `cents` is the nearest whole number to the fraction, or the higher of two that tie.
pub spec fn is_rounded(cents: Int, numerator: Int, denominator: Int) -> Bool {
  -denominator < 2 * (cents * denominator - numerator) <= denominator
}

pub fn weigh(quantity: Quantity, measure: Kilograms) -> Milligrams {
  // A quantity is in hundredths, and a measure in thousandths of a kilogram.
  claim result * 100 * 1_000 == quantity.units * measure.units * 1_000_000

  // A hundredth of a gram is ten milligrams.
  quantity.units * measure.units * 10
}

pub fn price_per_kilogram(amount: Amount, weight: Milligrams) -> Price {
  claim is_rounded(result.units, amount.units * 1_000_000, weight)

  Money.units((amount.units * milligrams_per_kilogram + weight / 2) / weight)
}

pub fn price_of_measure(price: Price, measure: Kilograms) -> MeasurePrice {
  claim is_rounded(result.units, price.units * measure.units, 1_000)

  price.mul(measure, :half_up) else panic("the highest price of the heaviest measure fits")
}

expect weigh(2.5, 90) == 225_000_000
expect weigh(5, 18) == weigh(1, 90)
expect price_per_kilogram(3_000, weigh(1, 90)) == 33.33
expect price_per_kilogram(0.05, weigh(1, 2)) == 0.03
expect price_per_kilogram(1_000_000_000, weigh(0.01, 0.01)) == 10_000_000_000_000
expect price_per_kilogram(0.01, weigh(100_000, 1_000)) == 0

test price_of_measure {
  33.33, 90                   => 2_999.70
  33.33, 2.125                => 70.83
  33.33, 0.5                  => 16.67
  33.33, 0.01                 => 0.33
  0, 1_000                    => 0
  10_000_000_000_000, 1_000   => 10_000_000_000_000_000
  9_999_999_999_999.99, 999.5 => 9_994_999_999_999_990.01
}
