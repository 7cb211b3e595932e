// Finds a way out to space. It picks the route through the fewest pockets, and then takes the
// shortest walk across each of them in turn.
import ./geometry { Cell, Side }
import ./graph { Graph }
import ./mask { Mask, Spot, chunk_width, offset_of, spot_of }
import ./pockets { PocketId, chunk_of }

const unvisited: PocketId = 0xffff_ffff

// Returns the cells from start, which has to be exposed to space, to one just outside the box.
pub fn path_to_space(graph: Graph, start: Cell) -> List<Cell> {
  if not graph.grid.bounds.has(start) { return [start] }
  route = route_to_edge(graph, graph.pocket_at(start) else panic("a leak starts at an open cell"))
  var path = List<Cell>(), entrance = start
  for at in 1..route.size {
    side = side_between(graph, route[at - 1], route[at])
    exits = graph.cells_of(route[at]).touched_from(side)
    entrance = cross(graph, route[at - 1], entrance, exits, edit path).plus(side.step)
  }

  last = route[route.size - 1]
  exit = cross(graph, last, entrance, graph.grid.edge_cells(chunk_of(last)), edit path)
  path.push(exit.plus(side_toward_space(graph, exit).step))
  path
}

// Adds the cells from a pocket's entrance to its nearest exit to a path, and returns that exit.
fn cross(graph: Graph, id: PocketId, entrance: Cell, exits: Mask, edit path: List<Cell>) -> Cell {
  origin = graph.grid.origin(chunk_of(id))
  for spot in shortest_walk(graph.cells_of(id), spot_of(entrance), exits) {
    path.push(origin.plus(offset_of(spot)))
  }

  path[path.size - 1]
}

// Returns the linked pockets from start to the nearest one that's on the edge of the box.
fn route_to_edge(graph: Graph, start: PocketId) -> List<PocketId> {
  var came_from = List.filled(graph.pockets.slot_count(), unvisited), pending = Deque<PocketId>()
  came_from[graph.pockets.slot(start)] = start
  var id = start
  while not graph.pockets.outline(id).is_on_edge {
    for next in graph.links.list(id) {
      if came_from[graph.pockets.slot(next)] == unvisited {
        came_from[graph.pockets.slot(next)] = id
        pending.push_back(next)
      }
    }

    id = pending.pop_front() else panic("a pocket of space leads to the edge")
  }

  var route: List<PocketId> = [id]
  while id != start {
    id = came_from[graph.pockets.slot(id)]
    route.push(id)
  }

  route.reverse()
  route
}

fn side_between(graph: Graph, from: PocketId, to: PocketId) -> Side {
  origin = graph.grid.origin(chunk_of(from))
  Side.all.first_where(side => graph.grid.chunk_beside(origin, side) == chunk_of(to))
    else panic("linked pockets are in neighboring chunks")
}

fn side_toward_space(graph: Graph, cell: Cell) -> Side {
  Side.all.first_where(side => not graph.grid.bounds.has(cell.plus(side.step)))
    else panic("an edge cell has a neighbor outside the box")
}

// Returns the spots from start to the nearest exit, keeping to the open cells of one chunk.
fn shortest_walk(open: Mask, start: Spot, exits: Mask) -> List<Spot> {
  // within[n] has the open cells that are at most n steps from an exit.
  var within = List<Mask>(), reached = exits
  reached.keep_only(open)
  while not reached.has(start) {
    within.push(reached)
    reached = reached.spread()
    reached.keep_only(open)
    if reached == within[within.size - 1] { panic("a pocket's exit can be reached from all of it") }
  }

  var walk: List<Spot> = [start]
  for nearer in reverse within { walk.push(step_into(nearer, walk[walk.size - 1])) }
  walk
}

fn step_into(cells: Mask, from: Spot) -> Spot {
  for side in Side.all {
    next = offset_of(from).plus(side.step)
    is_in_chunk = [next.x, next.y, next.z].all(offset => 0 <= offset < chunk_width)
    if is_in_chunk and cells.has(spot_of(next)) { return spot_of(next) }
  }

  panic("a cell that a spread reached has a neighbor that it came from")
}
