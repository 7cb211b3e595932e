// Chooses the pockets that a leak path goes through. The best route has the fewest, and so passes
// through the fewest chunks. Each search has a file in route/, and this says which runs when.
import ./graph { Graph }
import ./pockets { PocketId }
import ./route/beeline { beeline }
import ./route/by_districts { fewest_districts }
import ./route/by_pockets { fewest_pockets, fewest_pockets_within_budget }
import ./route/straightening { straightened }

// README.md promises the best route in a box of up to this many chunks. In a larger one that's full
// of caves, a whole sweep could take more than a frame.
const most_chunks_in_small_box = 2048

// Returns the linked pockets from start, which has to be exposed to space, to one that's on the
// edge of the box.
pub fn route_to_edge(graph: Graph, start: PocketId) -> List<PocketId> {
  // No route is better than one that gets nearer to the edge at every step.
  direct = beeline(graph, start, chunk => graph.grid.depth(chunk), id => graph.is_on_edge(id))
  if take direct is some(route) { return route }

  // This keeps the promise, since it never gives up.
  if graph.grid.chunk_count() <= most_chunks_in_small_box { return fewest_pockets(graph, start) }

  // A larger box gets the best route if that's quick to find, and otherwise just a true way out.
  fewest_pockets_within_budget(graph, start)
    else straightened(graph, fewest_districts(graph, start))
}
