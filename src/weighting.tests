fn quotes_of(pairs: [(Price, Weight)]) -> List<Quote> {
  pairs.map(((price, weight)) => Quote { price, weight })
}

fn capped(weights: [Weight]) -> List<Int> {
  cap(weights.map(weight => Quote { price: 1, weight })).map(quote => Int(quote.weight))
}

expect mean(quotes_of([(30, 1), (40, 3)])) == 37.5
expect mean(quotes_of([(0.01, 1), (0.02, 1)])) == 0.02

expect weighted_median(quotes_of([(50, 1), (30, 1), (40, 1)])) == 40
expect weighted_median(quotes_of([(50, 3), (30, 1), (40, 1)])) == 50
expect weighted_median(quotes_of([(50, 1), (30, 1)])) == 30

expect capped([400, 300, 300]) == [400, 300, 300]
expect capped([1_000_000, 300, 300]) == [400, 300, 300]

// Capping the first puts the second over its share.
expect capped([1_000_000, 5_000, 100]) == [200, 200, 100]

test "the cap falls from 40% to 20% at ten traders" {
  cases: List<(Size, Int)> = [(8, 4_800), (9, 2_025), (10, 2_250)]
  for (others, ceiling) in cases {
    light: List<Weight> = List.filled(others, 900)
    expect capped(light + [1_000_000]).last() == ceiling
  }
}
