// Finds a route through the fewest districts, which is quick even in a huge station. Districts can
// have any shape, so the route wanders, and may not go to the nearest hole.
import ../districts { DistrictId, Districts }
import ../graph { Graph }
import ../pockets { PocketId, chunk_of }
import ../sweep { Flags, Sweep }
import ./by_pockets { reach_linked }

// Returns a route that has the fewest pockets from each of its districts to the next. Any step
// toward the nearest edge is tried too, so that it's straight once it's out in open space. A pocket
// isn't judged until its turn comes, by when it has been fetched.
pub simd fn fewest_districts(graph: Graph, start: PocketId) -> List<PocketId> {
  pockets = graph.pockets
  stages = stages_to_edge(graph.districts, pockets.district(start))
  var sweep = Sweep(start), seen = Flags(pockets.slot_count()), furthest: u32 = 1
  seen.add(pockets.slot(start))
  loop {
    here = sweep.here()
    stage = stages[pockets.district(here)]
    furthest = max(furthest, stage)
    is_worth_trying = stage == furthest
      or graph.grid.depth(chunk_of(here)) < graph.grid.depth(chunk_of(sweep.previous()))
    if is_worth_trying {
      if graph.is_on_edge(here) { return sweep.route() }
      reach_linked(graph, edit sweep, edit seen)
    }

    sweep.move_on()
  }
}

// Numbers the districts from start to the nearest one that's on the edge of the box, from 1. All
// others get 0.
fn stages_to_edge(districts: Districts, start: DistrictId) -> List<u32> {
  var sweep = Sweep(start), seen = Flags(districts.id_count())
  seen.add(start)
  while not districts.is_on_edge(sweep.here()) {
    for border in districts.borders(sweep.here()) {
      sweep.reach(border.other, seen.add(border.other))
    }

    sweep.move_on()
  }

  var stages = List<u32>.filled(districts.id_count(), 0)
  for at, id in sweep.route() { stages[id] = u32(at + 1) }
  stages
}
