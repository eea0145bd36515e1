// A maximum flow that favors some of its edges.
import graph

// Edges are numbered in the order that they're added.
pub type Network { node_count: Size = 0, edges: List<(Int, Int)> = [], capacities: List<u32> = [] }

pub fn Network.new() -> Network { Network {} }

pub fn Network.add_node(edit self) -> Size {
  @node_count += 1
  @node_count - 1
}

pub fn Network.add_edge(edit self, from: Size, to: Size, capacity: u32 = u32.max_value()) {
  @edges.push((from, to))
  @capacities.push(capacity)
}

// Returns what each of the first `count` edges carries. Of all the maximum flows, it takes those
// that send the most along the first edge, and of those the most along the second, and so on.
pub fn Network.favor_first(take self, count: Size, source: Size, sink: Size) -> List<Size> {
  var residual = Residual(self, source, sink)
  var flows = List<Size>()
  for edge in 0..count { flows.push(residual.fill_and_remove(edge)) }
  flows
}

// How a maximum flow can still be changed. Edge e is two arcs: 2e goes along it, with room for what
// it could still take, and 2e + 1 goes back, with room for what it carries. Sending more around a
// cycle of arcs leaves the flow as large as it was.
//
// A node's arcs are linked through `first_arcs` and `next_arcs`. No cycle has nodes of two
// `regions`.
type Residual {
  edges: List<(Int, Int)>,
  room: List<u32>,
  first_arcs: List<u32?>,
  next_arcs: List<u32?>,
  regions: List<Size>,
  last_region: Size = 0,
}

fn Residual.new(take network: Network, source: Size, sink: Size) -> Residual {
  Network { node_count, edges, capacities } = take network
  flows = (graph.Network.from_edges(node_count, edges)
    else panic("each edge joins two nodes")).max_flow(source, sink, capacities).edge_flows

  var residual = Residual {
    room: List.filled_by(2 * edges.size, arc => {
      if arc % 2 == 0 { capacities[arc / 2] - flows[arc / 2] } else { flows[arc / 2] }
    }),
    first_arcs: List.filled(node_count, none),
    next_arcs: List.filled(2 * edges.size, none),
    regions: List.filled(node_count, 0),
    edges,
  }

  for arc in 0..residual.room.size {
    node = residual.start_of(arc)
    residual.next_arcs[arc] = residual.first_arcs[node]
    residual.first_arcs[node] = u32(arc)
  }

  residual
}

fn Residual.start_of(self, arc: Size) -> Size {
  (from, to) = @edges[arc / 2]
  if arc % 2 == 0 { from } else { to }
}

fn opposite(arc: Size) -> Size { arc ^ 1 }

// Moves all that it can onto the edge, where later calls leave it. Returns what the edge carries.
fn Residual.fill_and_remove(edit self, edge: Size) -> Size {
  (from, to) = @edges[edge]
  var room = replace(edit @room[2 * edge], 0), carried = replace(edit @room[2 * edge + 1], 0)
  while room > 0 and @find_path(to, from) is some(path) {
    var amount = room
    for arc in path { amount = min(amount, @room[arc]) }
    for arc in path {
      @room[arc] -= amount
      @room[opposite(arc)] += amount
    }

    room -= amount
    carried += amount
  }

  carried
}

// Returns the arcs of a path that has room, in no order. A large lot may need thousands of these,
// so it searches from both ends in turn. If one end runs out, what it reached becomes a region of
// its own. That's the smaller part, so a node is seldom in a search that fails.
fn Residual.find_path(edit self, from: Size, to: Size) -> List<Size>? {
  if @regions[from] != @regions[to] { return none }
  var search = Search(self, from, is_backward: false), other = Search(self, to, is_backward: true)
  while search.pending.pop_front() is some(arc) {
    if search.follow(self, arc) is some(node) and other.reached_by.has(node) {
      return search.arcs_to(self, node) + other.arcs_to(self, node)
    }

    swap(edit search, edit other)
  }

  @last_region += 1
  for node, _ in search.reached_by { @regions[node] = @last_region }
  none
}

// `pending` has the next arc of each node that has any left, so a node with very many doesn't hold
// up the rest.
type Search { is_backward: Bool, reached_by: Map<Size, Size?>, pending: Deque<Size> }

fn Search.new(residual: Residual, start: Size, is_backward: Bool) -> Search {
  var search = Search { is_backward, reached_by: Map(), pending: Deque() }
  search.reach(residual, start, none)
  search
}

fn Search.reach(edit self, residual: Residual, node: Size, arc: Size?) {
  @reached_by[node] = arc
  if residual.first_arcs[node] is some(first) { @pending.push_back(first) }
}

// Returns the arc's end, if the search can go there and hasn't yet.
fn Search.follow(edit self, residual: Residual, arc: Size) -> Size? {
  if residual.next_arcs[arc] is some(next) { @pending.push_back(next) }
  (start, end) = (residual.start_of(arc), residual.start_of(opposite(arc)))
  if residual.room[@on_path(arc)] == 0
      or residual.regions[end] != residual.regions[start]
      or @reached_by.has(end) {
    return none
  }

  @reach(residual, end, arc)
  end
}

fn Search.on_path(self, arc: Size) -> Size {
  if @is_backward { opposite(arc) } else { arc }
}

fn Search.arcs_to(self, residual: Residual, end: Size) -> List<Size> {
  var arcs = List<Size>(), node = end
  while @reached_by[node] is some(arc) {
    arcs.push(@on_path(arc))
    node = residual.start_of(arc)
  }

  arcs
}
