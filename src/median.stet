// The median of amounts that all count the same, and may be negative.
import ./units { Money }

pub fn median(amounts: [Money]) -> Money {
  require not amounts.is_empty()
  claim is_median(result, amounts)

  rising = amounts.sorted()
  (lower, upper) = ((rising.size - 1) / 2, rising.size / 2)
  proof position_is_rank(rising, amounts, lower)
  proof position_is_rank(rising, amounts, upper)
  (rising[lower] + rising[upper]).div(2, :half_up)
}

// Whether `middle` is halfway between the middle two amounts, which for an odd number are the same.
pub spec fn is_median(middle: Money, amounts: [Money]) -> Bool {
  any lower in amounts {
    any upper in amounts {
      has_rank(lower, (amounts.size - 1) / 2, amounts)
        and has_rank(upper, amounts.size / 2, amounts)
        and is_half(middle.units, lower.units + upper.units)
    }
  }
}

// The lowest has rank 0, and amounts that tie share their ranks.
spec fn has_rank(amount: Money, rank: Int, amounts: [Money]) -> Bool {
  amounts.count(other => other < amount) <= rank < amounts.count(other => other <= amount)
}

// Half a cent goes away from zero.
spec fn is_half(half: Int, cents: Int) -> Bool {
  2 * half == cents or 2 * half == cents + cents.sign()
}

// If more than half of the amounts are within a range, so is their median.
pub proof fn stays_with_the_majority(amounts: [Money], low: Money, high: Money, middle: Money) {
  require is_median(middle, amounts)
  require 2 * amounts.count(amount => not (low <= amount <= high)) < amounts.size
  claim low <= middle <= high

  prove every amount in amounts {
    if has_rank(amount, amounts.size / 2, amounts) { amount <= high }
  } by {
    counts_overlap(amounts, other => low <= other <= high, other => not (other < amount))
  }
}

proof fn position_is_rank(rising: [Money], amounts: [Money], at: Int) {
  require is_permutation(rising, amounts), 0 <= at < rising.size
  require every i in 0..at { rising[i] <= rising[at] }
  require every i in at..rising.size { rising[at] <= rising[i] }
  claim amounts.has(rising[at]) and has_rank(rising[at], at, amounts)
}

expect median([30, 10, 20]) == 20
expect median([40, 10, 25, 20]) == 22.5
expect median([0.01, 0.02]) == 0.02
expect median([-0.01, -0.02]) == -0.02
expect median([-0.01, 0]) == -0.01
expect median([-0.02, 0.01]) == -0.01
