// Takes the detours out of a route that wanders.
import ../geometry { opposite }
import ../graph { Graph }
import ../pockets { PocketId, chunk_of }
import ./beeline { beeline }

// Cuts across each place where a route doubles back, unless something is in the way.
pub fn straightened(graph: Graph, winding: [PocketId]) -> List<PocketId> {
  var route = List<PocketId>(), bend = 0  // The route doesn't double back after this place.
  for id in winding {
    route.push(id)
    from = start_of_detour(graph, route) else continue
    bend = min(bend, from)
    if cut_across(graph, edit route, from) { continue }

    // The detour may start outside the hull, where an earlier shortcut went between two holes.
    if bend == from or not cut_across(graph, edit route, bend) { bend = route.size - 1 }
  }

  without_loops(route)  // A shortcut may have crossed another part of the route.
}

// Replaces the end of a route with a beeline, and returns false if that's blocked.
fn cut_across(graph: Graph, edit route: List<PocketId>, from: Int) -> Bool {
  goal = route[route.size - 1]
  shortcut = beeline(
    graph,
    route[from],
    chunk => graph.grid.steps_between(chunk, chunk_of(goal)),
    id => id == goal,
  ) else return false

  route.truncate(from)
  route.append(shortcut)
  true
}

// Returns where a route took the latest step that's the opposite of its last one.
fn start_of_detour(graph: Graph, route: [PocketId]) -> Int? {
  [.., previous, last] = route else return none
  heading = graph.pockets.side_between(previous, last)
  for at in reverse 0..route.size - 2 {
    side = graph.pockets.side_between(route[at], route[at + 1])
    if side == opposite(heading) { return at }
    if side == heading { break }  // The same detour was tried at that step.
  }

  none
}

fn without_loops(route: [PocketId]) -> List<PocketId> {
  var last_visits = Map<PocketId, Int>(), kept = List<PocketId>(), next = 0
  for at, id in route { last_visits[id] = at }
  while route.get(next) is some(id) {
    kept.push(id)
    next = last_visits[id] + 1
  }

  kept
}
