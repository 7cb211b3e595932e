import random

// Returns the lowest node that each node leads to.
fn lowest_connected(node_count: Int, links: [(u32, u32)]) -> List<u32> {
  var lowest = List.filled_by(node_count, node => u32(node))
  while links.first_where(((a, b)) => lowest[a] != lowest[b]) is some((a, b)) {
    (low, high) = (min(lowest[a], lowest[b]), max(lowest[a], lowest[b]))
    lowest = lowest.map(label => if label == high { low } else { label })
  }

  lowest
}

test "a race finds every piece whole, apart from one, or those that reach the edge" (seed: u64) {
  var rng = random.new(seed), race = Race(), marks = List<u32?>.filled(60, none)
  links = List.filled_by(rng.below(90), _ => (u32(rng.below(60)), u32(rng.below(60))))
  seeds = Set.of(List.filled_by(1 + rng.below(8), _ => u32(rng.below(60))))
  edge = List.filled_by(rng.below(3), _ => u32(rng.below(60)))
  race.reset(not edge.is_empty())
  for node in seeds { marks[node] = race.enter(node) }
  race.run((edit running, search, node) => {
    if edge.has(node) { return running.escape(search) }
    for (a, b) in links {
      if a != node and b != node { continue }
      next = if a == node { b } else { a }
      if marks[next] is some(marker) {
        running.meet(search, marker)
      } else {
        marks[next] = search
        running.reach(search, next)
      }
    }
  })

  lowest = lowest_connected(60, links)
  var pieces = Map<u32, List<u32>>()
  race.each_node((node, piece) => {
    if piece is some(number) { pieces.get_or_insert(number, []).push(node) }
  })

  sealed =
    Set.of(seeds.map(node => lowest[node])).difference(Set.of(edge.map(node => lowest[node])))
  expect pieces.size == sealed.size - Int(edge.is_empty())
  for _, nodes in pieces {
    expect sealed.has(lowest[nodes[0]]) and nodes.all(node => lowest[node] == lowest[nodes[0]])
    expect nodes.size == lowest.count(label => label == lowest[nodes[0]])
  }
}
