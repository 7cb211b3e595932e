// Finds a way out to space, by the shortest walk across each pocket of a route in turn.
import ./geometry { Cell, Side }
import ./graph { Graph }
import ./mask { Mask, Spot, chunk_width, is_in_same_chunk, offset_of, spot_of }
import ./pockets { PocketId, chunk_of }
import ./route { route_to_edge }

// Returns the cells from start, which has to be exposed to space, to one just outside the box.
pub fn path_to_space(graph: Graph, start: Cell) -> List<Cell> {
  if not graph.grid.bounds.has(start) { return [start] }
  route = route_to_edge(graph, graph.pocket_at(start) else panic("a leak starts at an open cell"))
  for id in route { graph.blocks.prefetch(chunk_of(id)) }
  var path = List<Cell>(), entrance = start
  path.reserve(route.size * chunk_width)
  for at in 1..route.size {
    side = graph.pockets.side_between(route[at - 1], route[at])
    if not cross_straight(graph, entrance, side, route[at], edit path) {
      cross(graph, route[at - 1], entrance, graph.cells_of(route[at]).touched_from(side), edit path)
    }

    entrance = path[path.size - 1].plus(side.step)
  }

  last = route[route.size - 1]
  cross(graph, last, entrance, graph.grid.edge_cells(chunk_of(last)), edit path)
  exit = path[path.size - 1]
  path.push(exit.plus(side_toward_space(graph, exit).step))
  path
}

// This goes by the chunks' air masks, and not by the pockets that the path was found from.
pub fn is_way_out(graph: Graph, start: Cell, path: [Cell]) -> Bool {
  claim if result {
    path.first() == start
      and not graph.grid.bounds.has(path[path.size - 1])
      and (every cell in path { graph.has_open(cell) })
      and every at in 1..path.size { path[at - 1].shares_a_face_with(path[at]) }
  }

  if path.first() != start or graph.grid.bounds.has(path[path.size - 1]) { return false }
  for at in 1..path.size {
    if not path[at - 1].shares_a_face_with(path[at]) { return false }
  }

  path.all(cell => graph.is_open(cell))
}

// Adds the cells in a line from a pocket's entrance to one side of its chunk, if that leads into
// the next pocket. Otherwise it adds none, and returns false.
simd fn cross_straight(
  graph: Graph,
  entrance: Cell,
  side: Side,
  next: PocketId,
  edit path: List<Cell>,
) -> Bool {
  (size_before, step) = (path.size, side.step)
  chunk = graph.grid.chunk_inside(entrance)
  var cell = entrance
  while graph.blocks.is_open(chunk, spot_of(cell)) {
    path.push(cell)
    cell = cell.plus(step)
    if not is_in_same_chunk(cell, entrance) {
      if graph.pocket_at(cell) == next { return true }
      break
    }
  }

  path.truncate(size_before)
  false
}

// Adds the cells from a pocket's entrance to its nearest exit.
fn cross(graph: Graph, id: PocketId, entrance: Cell, exits: Mask, edit path: List<Cell>) {
  origin = entrance.minus(offset_of(spot_of(entrance)))
  for spot in shortest_walk(graph.blocks.mask(chunk_of(id)), spot_of(entrance), exits) {
    path.push(origin.plus(offset_of(spot)))
  }
}

fn side_toward_space(graph: Graph, cell: Cell) -> Side {
  Side.all.first_where(side => not graph.grid.bounds.has(cell.plus(side.step)))
    else panic("an edge cell has a neighbor outside the box")
}

// Returns the spots from start to the nearest exit, keeping to the open cells of one chunk.
simd fn shortest_walk(open: Mask, start: Spot, exits: Mask) -> List<Spot> {
  // within[n] has the open cells that are at most n steps from an exit.
  var within = List<Mask>(), reached = exits
  reached.keep_only(open)
  while not reached.has(start) {
    within.push(reached)
    reached = reached.spread()
    reached.keep_only(open)
    if reached == within[within.size - 1] { panic("a pocket's exit can be reached from all of it") }
  }

  var walk: List<Spot> = [start]
  for nearer in reverse within { walk.push(step_into(nearer, walk[walk.size - 1])) }
  walk
}

fn step_into(cells: Mask, from: Spot) -> Spot {
  for side in Side.all {
    next = offset_of(from).plus(side.step)
    is_in_chunk = [next.x, next.y, next.z].all(offset => 0 <= offset < chunk_width)
    if is_in_chunk and cells.has(spot_of(next)) { return spot_of(next) }
  }

  panic("a cell that a spread reached has a neighbor that it came from")
}
