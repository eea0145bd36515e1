import random

// Node 0 is the source, and node 1 the sink.
fn network_of(node_count: Size, edges: [(Size, Size, u32)]) -> Network {
  var network = Network()
  for _ in 0..node_count { _ = network.add_node() }
  for (from, to, capacity) in edges { network.add_edge(from, to, capacity) }
  network
}

test "the earlier of two edges takes all that it can" {
  (a, b) = each((2, 3), (3, 2))
  network = network_of(5, [(a, 4, 9), (b, 4, 9), (0, 2, 2), (0, 3, 2), (4, 1, 3)])
  expect network.favor_first(2, 0, 1) == [2, 1]
}

test "an edge gets nothing that would make the flow smaller" {
  ends: List<(Size, Size, u32)> = [(0, 2, 1), (0, 3, 1), (4, 1, 1), (5, 1, 1)]
  expect network_of(6, [(2, 4, 1), (2, 5, 1), (3, 4, 1)] + ends).favor_first(3, 0, 1) == [0, 1, 1]
}

// Tries every amount on every edge. Returns the best flow's size, and then what each edge carries.
fn plain_best(node_count: Size, edges: [(Size, Size, u32)]) -> List<Int> {
  var ways: List<List<Int>> = [[]]
  for (_, _, capacity) in edges {
    ways = ways.flat_map(way => List.filled_by(capacity + 1, amount => way + [amount]))
  }

  flows = ways.filter_map(way => {
    var gains = List.filled(node_count, 0)
    for edge, (from, to, _) in edges {
      gains[from] -= way[edge]
      gains[to] += way[edge]
    }

    if gains[2..].all(gain => gain == 0) { some([gains[1]] + way) } else { none }
  })

  flows.max() else panic("one way is to send nothing")
}

test "it agrees with trying every flow" (seed: u64) {
  var rng = random.new(seed)
  node_count = 3 + rng.below(3)
  edges: List<(Size, Size, u32)> = List.filled_by(rng.below(9), _ => {
    from = rng.below(node_count)
    (from, (from + 1 + rng.below(node_count - 1)) % node_count, u32(1 + rng.below(2)))
  })

  flows = network_of(node_count, edges).favor_first(edges.size, 0, 1)
  expect flows.map(flow => Int(flow)) == plain_best(node_count, edges)[1..]
}
