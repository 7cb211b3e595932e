// A slow, plain search that never gives up, for tests to compare routes with. It has to stay apart
// from the searches in src/route/, or one slip could change both.
import ../src/graph { Graph }
import ../src/pockets { PocketId }

// Returns the size of the best route from each pocket that has one.
pub fn fewest_pockets_to_edge(graph: Graph) -> Map<PocketId, Int> {
  all = graph.grid.chunks_in(graph.grid.bounds).flat_map(chunk => graph.pockets.in_chunk(chunk))
  var fewest = Map<PocketId, Int>(), pending = Deque<(PocketId, Int)>()
  for id in all.filter(each => graph.pockets.outline(each).is_on_edge) {
    pending.push_back((id, 1))
  }

  while pending.pop_front() is some((id, count)) {
    if fewest.has(id) { continue }
    fewest[id] = count
    for next in graph.pockets.linked(id) { pending.push_back((next, count + 1)) }
  }

  fewest
}
