// Chooses the pockets that a leak path goes through.
//
// The best route has the fewest pockets, but a sweep for it would take longer than a frame in a
// huge station. So a long route goes through the fewest districts instead. Those can have any
// shape, which makes it wander, and so it's straightened afterward.
import ./districts { DistrictId, Districts }
import ./geometry { opposite }
import ./graph { Graph }
import ./grid { ChunkId }
import ./layer { Layer, Offset }
import ./mask { Mask }
import ./outline { Outline }
import ./pockets { PocketId, chunk_of }
import ./sweep { Flags, Sweep }

// In a box of up to this many chunks, the route is always the best, as README.md promises. In a
// larger one that's full of caves, a whole sweep could take more than a frame.
const most_chunks_in_small_box = 2048

// In a larger box, the sweep may visit this many pockets, and one more for every so many cells in
// those that are uncluttered. So it soon gives up among cabins, but it crosses a hangar, where a
// detour is plain to see.
const nearby_pockets = 256
const roomy_volume = 768

// A low hangar has few cells in each chunk. So a chunk's first uncluttered pocket counts as at
// least this many, which pays for it and leaves some over for a round wall.
const least_first_volume = 1024

// This many take a few milliseconds.
const most_swept_pockets = 1 << 16

// Returns the linked pockets from start, which has to be exposed to space, to one that's on the
// edge of the box.
pub fn route_to_edge(graph: Graph, start: PocketId) -> List<PocketId> {
  beeline(graph, start, chunk => graph.grid.depth(chunk), id => graph.is_on_edge(id))
    else fewest_pockets(graph, start)
    else straightened(graph, fewest_districts(graph, start))
}

// Returns a route to a goal along one line of chunks, each nearer than the last, or none if that
// line is blocked. It tries all the pockets that it reaches in them, since a hole in a wall leads
// on along both of its sides.
simd fn beeline(
  graph: Graph,
  start: PocketId,
  distance: fn(ChunkId) -> Int,
  is_goal: fn(PocketId) -> Bool,
) -> List<PocketId>? {
  var sweep = Sweep(start), ahead = List<PocketId>()  // These are in the line's next chunk.
  while not is_goal(sweep.here()) {
    if ahead.first() == sweep.here() { ahead.clear() }
    left = distance(chunk_of(sweep.here()))
    graph.pockets.each_linked(sweep.here(), next => {
      is_in_line = chunk_of(next) == chunk_of(ahead.first() else next)
      if is_in_line and distance(chunk_of(next)) < left and not ahead.has(next) {
        ahead.push(next)
        sweep.reach(next, true)
      }
    })

    if sweep.is_finished() { return none }
    sweep.move_on()
  }

  sweep.route()
}

// Returns the best route, or none if it would take too long to find.
simd fn fewest_pockets(graph: Graph, start: PocketId) -> List<PocketId>? {
  may_give_up = graph.grid.chunk_count() > most_chunks_in_small_box
  var sweep = Sweep(start), seen = Flags(graph.pockets.slot_count())
  var budget = Budget { entered: Flags(graph.grid.chunk_count()) }
  seen.add(graph.pockets.slot(start))
  while not graph.pockets.outline(sweep.here()).is_on_edge {
    if may_give_up and not budget.try_visiting(graph, sweep.here()) { return none }
    reach_linked(graph, edit sweep, edit seen)
    sweep.move_on()
  }

  sweep.route()
}

// How many pockets a sweep has visited, and what the uncluttered ones have earned it.
type Budget { visited: Int = 0, volume: Int = 0, entered: Flags, is_in_hangar: Bool = true }

// Returns false if the sweep should give up.
inline fn Budget.try_visiting(edit self, graph: Graph, id: PocketId) -> Bool {
  outline = graph.pockets.outline(id)
  is_boxy = nearly_fills_bounds(outline)

  // It takes a flood to tell an uneven roof from clutter, so that stops once there's any clutter.
  if @is_in_hangar and not is_boxy { @is_in_hangar = is_clear_to_roof(graph.cells_of(id)) }
  if is_boxy or @is_in_hangar {
    is_first = @entered.add(chunk_of(id))
    @volume += if is_first { max(outline.volume, least_first_volume) } else { outline.volume }
  }

  if @visited > min(nearby_pockets + @volume / roomy_volume, most_swept_pockets) { return false }
  @visited += 1
  true
}

fn nearly_fills_bounds(pocket: Outline) -> Bool {
  span = pocket.bounds.high().minus(pocket.bounds.low())
  8 * pocket.volume >= 7 * (span.x + 1) * (span.y + 1) * (span.z + 1)
}

// Whether nothing lies between a pocket's floor and its roof, whichever way is up.
simd fn is_clear_to_roof(cells: Mask) -> Bool {
  has_no_gaps(z => cells.layers[z])
    or has_no_gaps(y => Layer.by_row(z => cells.layers[z].rows[y]))
    or has_no_gaps(x => Layer.by_row(z => cells.layers[z].column(x)))
}

// Whether each line through a stack of slices has its cells in one unbroken run.
inline fn has_no_gaps(slice: fn(Offset) -> Layer) -> Bool {
  var last = Layer {}, ended = Layer {}
  for at in 0..16 {
    cells = slice(at)
    if not cells.within(ended).is_empty() { return false }
    (last, ended) = (cells, ended.union(last.without(cells)))
  }

  true
}

// Returns a route that has the fewest pockets from each of its districts to the next. Any step
// toward the nearest edge is tried too, so that it's straight once it's out in open space. A pocket
// isn't judged until its turn comes, by when it has been fetched.
simd fn fewest_districts(graph: Graph, start: PocketId) -> List<PocketId> {
  pockets = graph.pockets
  stages = stages_to_edge(graph.districts, pockets.district(start))
  var sweep = Sweep(start), seen = Flags(pockets.slot_count()), furthest: u32 = 1
  seen.add(pockets.slot(start))
  loop {
    here = sweep.here()
    stage = stages[pockets.district(here)]
    furthest = max(furthest, stage)
    is_worth_trying = stage == furthest
      or graph.grid.depth(chunk_of(here)) < graph.grid.depth(chunk_of(sweep.previous()))
    if is_worth_trying {
      if graph.is_on_edge(here) { return sweep.route() }
      reach_linked(graph, edit sweep, edit seen)
    }

    sweep.move_on()
  }
}

inline fn reach_linked(graph: Graph, edit sweep: Sweep, edit seen: Flags) {
  graph.pockets.each_linked(sweep.here(), next => {
    sweep.reach(next, seen.add(graph.pockets.slot(next)))
    graph.pockets.prefetch_all(chunk_of(next))
  })
}

// Numbers the districts from start to the nearest one that's on the edge of the box, from 1. All
// others get 0.
fn stages_to_edge(districts: Districts, start: DistrictId) -> List<u32> {
  var sweep = Sweep(start), seen = Flags(districts.id_count())
  seen.add(start)
  while not districts.is_on_edge(sweep.here()) {
    for border in districts.borders(sweep.here()) {
      sweep.reach(border.other, seen.add(border.other))
    }

    sweep.move_on()
  }

  var stages = List<u32>.filled(districts.id_count(), 0)
  for at, id in sweep.route() { stages[id] = u32(at + 1) }
  stages
}

// Cuts across each place where a route doubles back, unless something is in the way.
fn straightened(graph: Graph, winding: [PocketId]) -> List<PocketId> {
  var route = List<PocketId>(), bend = 0  // The route doesn't double back after this place.
  for id in winding {
    route.push(id)
    from = start_of_detour(graph, route) else continue
    bend = min(bend, from)
    if cut_across(graph, edit route, from) { continue }

    // The detour may start outside the hull, where an earlier shortcut went between two holes.
    if bend == from or not cut_across(graph, edit route, bend) { bend = route.size - 1 }
  }

  without_loops(route)  // A shortcut may have crossed another part of the route.
}

// Replaces the end of a route with a beeline, and returns false if that's blocked.
fn cut_across(graph: Graph, edit route: List<PocketId>, from: Int) -> Bool {
  goal = route[route.size - 1]
  shortcut = beeline(
    graph,
    route[from],
    chunk => graph.grid.steps_between(chunk, chunk_of(goal)),
    id => id == goal,
  ) else return false

  route.truncate(from)
  route.append(shortcut)
  true
}

// Returns where a route took the latest step that's the opposite of its last one.
fn start_of_detour(graph: Graph, route: [PocketId]) -> Int? {
  [.., previous, last] = route else return none
  heading = graph.pockets.side_between(previous, last)
  for at in reverse 0..route.size - 2 {
    side = graph.pockets.side_between(route[at], route[at + 1])
    if side == opposite(heading) { return at }
    if side == heading { break }  // The same detour was tried at that step.
  }

  none
}

fn without_loops(route: [PocketId]) -> List<PocketId> {
  var last_visits = Map<PocketId, Int>(), kept = List<PocketId>(), next = 0
  for at, id in route { last_visits[id] = at }
  while route.get(next) is some(id) {
    kept.push(id)
    next = last_visits[id] + 1
  }

  kept
}
