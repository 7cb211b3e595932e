// The quickest search, which only ever heads for its goal.
import ../graph { Graph }
import ../grid { ChunkId }
import ../pockets { PocketId, chunk_of }
import ../sweep { Sweep }

// Returns a route to a goal along one line of chunks, each nearer than the last, or none if that
// line is blocked. It tries all the pockets that it reaches in them, since a hole in a wall leads
// on along both of its sides.
pub simd fn beeline(
  graph: Graph,
  start: PocketId,
  distance: fn(ChunkId) -> Int,
  is_goal: fn(PocketId) -> Bool,
) -> List<PocketId>? {
  var sweep = Sweep(start), ahead = List<PocketId>()  // These are in the line's next chunk.
  while not is_goal(sweep.here()) {
    if ahead.first() == sweep.here() { ahead.clear() }
    left = distance(chunk_of(sweep.here()))
    graph.pockets.each_linked(sweep.here(), next => {
      is_in_line = chunk_of(next) == chunk_of(ahead.first() else next)
      if is_in_line and distance(chunk_of(next)) < left and not ahead.has(next) {
        ahead.push(next)
        sweep.reach(next, true)
      }
    })

    if sweep.is_finished() { return none }
    sweep.move_on()
  }

  sweep.route()
}
