// Finds out whether new blocks have cut a room apart, or walled off some of space.
import ./graph { Cut, Graph }
import ./pockets { PocketId }
import ./race { Race }

pub data Piece { pockets: List<PocketId>, volume: Int }

pub data Pieces {
  enclosed: List<Piece>,
  rest: PocketId?,  // A pocket of the piece whose search didn't finish, if there is one.
}

// Each pocket has the number of the search that visited it, which is 0 between edits.
pub type Marks { of_pocket: List<u32> = [], race: Race = Race() }

pub fn Marks.new() -> Marks { Marks {} }

pub simd fn find_pieces(graph: Graph, cut: Cut, edit marks: Marks) -> Pieces {
  marks.of_pocket.grow_to(graph.pockets.slot_count(), 0)
  marks.race.reset(cut.was_on_edge)
  for seed in cut.seeds {
    edit mark = marks.of_pocket[graph.pockets.slot(seed)]
    if mark == 0 { mark = marks.race.enter(seed) }
  }

  marks.race.run((edit race, search, id) => {
    if graph.pockets.outline(id).is_on_edge { return race.escape(search) }
    graph.links.each(id, next => {
      edit mark = marks.of_pocket[graph.pockets.slot(next)]
      if mark != 0 { return race.meet(search, mark) }
      mark = search
      race.reach(search, next)
    })
  })

  var pieces = Pieces { enclosed: [], rest: none }
  marks.race.each_node((id, piece) => {
    marks.of_pocket[graph.pockets.slot(id)] = 0
    number = piece else {
      pieces.rest = id
      return
    }

    if number == pieces.enclosed.size { pieces.enclosed.push(Piece { pockets: [], volume: 0 }) }
    pieces.enclosed[number].pockets.push(id)
    pieces.enclosed[number].volume += graph.pockets.outline(id).volume
  })

  pieces
}
