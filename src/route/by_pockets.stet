// Finds the best route, by a sweep that visits the pockets nearest first.
import ../graph { Graph }
import ../pockets { PocketId, chunk_of }
import ../sweep { Flags, Sweep }
import ./budget { Budget }

// Returns the best route, however long that takes.
pub simd fn fewest_pockets(graph: Graph, start: PocketId) -> List<PocketId> {
  sweep_to_edge(graph, start, _ => true) else panic("the sweep may visit every pocket")
}

// Returns the best route, or none if it would take too long to find.
pub simd fn fewest_pockets_within_budget(graph: Graph, start: PocketId) -> List<PocketId>? {
  var budget = Budget(graph.grid)
  sweep_to_edge(graph, start, id => budget.try_visiting(graph, id))
}

// Returns none as soon as there's a pocket that it may not visit.
inline fn sweep_to_edge(
  graph: Graph,
  start: PocketId,
  may_visit: fn(PocketId) -> Bool,
) -> List<PocketId>? {
  var sweep = Sweep(start), seen = Flags(graph.pockets.slot_count())
  seen.add(graph.pockets.slot(start))
  while not graph.pockets.outline(sweep.here()).is_on_edge {
    if not may_visit(sweep.here()) { return none }
    reach_linked(graph, edit sweep, edit seen)
    sweep.move_on()
  }

  sweep.route()
}

// Adds the pockets that are linked to the current one, unless their slots have been seen.
pub inline fn reach_linked(graph: Graph, edit sweep: Sweep, edit seen: Flags) {
  graph.pockets.each_linked(sweep.here(), next => {
    sweep.reach(next, seen.add(graph.pockets.slot(next)))
    graph.pockets.prefetch_all(chunk_of(next))
  })
}
