// Finds out whether new blocks have cut a room apart, or walled off some of space.
//
// A search starts from each pocket around the cut, and they take turns to visit more.
// Searches that meet become one, and a search that runs out of pockets has found an enclosed piece.
// Once a single search is left, it must be in all the rest, so it needn't finish. That way the work
// depends on the smaller pieces, or the shortest way round the cut, and not on the ship's size.
import ./graph { Cut, Graph }
import ./pockets { PocketId }

pub data Piece { pockets: List<PocketId>, volume: Int }

pub data Pieces {
  enclosed: List<Piece>,
  rest: PocketId?,  // A pocket of the piece whose search didn't finish, if there is one.
}

// A pocket's mark is first_mark plus the number of the search that visited it. Lower marks are left
// over from earlier edits, so nothing has to be cleared.
pub type Marks { of_pocket: List<Int> = [], first_mark: Int = 1 }

pub fn Marks.new() -> Marks { Marks {} }

type Search {
  leader: Size,  // The search that this one has joined, or else its own number.
  pending: Deque<PocketId> = Deque(),
  visited: List<PocketId> = [],
  volume: Int = 0,  // Of the visited pockets.
}

// This search stands for the space outside the box. It visits nothing, and never runs out. A search
// of space joins it on reaching the edge, and no search of a sealed room ever does.
const outside = 0

type Race { searches: List<Search>, is_outside_involved: Bool }

pub fn find_pieces(graph: Graph, cut: Cut, edit marks: Marks) -> Pieces {
  marks.of_pocket.grow_to(graph.pockets.slot_count(), 0)

  // If the cut took no cell from the edge, some seed still leads there. If it did, maybe none does.
  var race = Race { searches: [Search { leader: outside }], is_outside_involved: cut.was_on_edge }

  for seed in cut.seeds {
    if marks.of_pocket[graph.pockets.slot(seed)] >= marks.first_mark { continue }
    marks.of_pocket[graph.pockets.slot(seed)] = marks.first_mark + race.searches.size
    race.searches.push(Search { leader: race.searches.size, pending: Deque.of([seed]) })
  }

  // Most races end in a round or two. Turns get longer in one that doesn't, to save on switching.
  var running = List.filled_by(race.searches.size - 1, at => at + 1), round = 0
  while running.size + Int(race.is_outside_involved) > 1 {
    for number in running {
      for _ in 0..=round / 4 {
        id = race.searches[number].pending.pop_front() else break
        race.visit(number, id, graph, edit marks)
      }
    }

    running.retain(number => not race.searches[number].pending.is_empty())
    round += 1
  }

  marks.first_mark += race.searches.size
  rest = running.first().map(number => race.searches[number].pending[0])
  var enclosed = List<Piece>()
  for number, edit search in race.searches {
    if number != outside and search.leader == number and search.pending.is_empty() {
      enclosed.push(Piece { pockets: replace(edit search.visited, []), volume: search.volume })
    }
  }

  Pieces { enclosed, rest }
}

fn Race.visit(edit self, number: Size, id: PocketId, graph: Graph, edit marks: Marks) {
  pocket = graph.pockets.outline(id)
  @searches[number].visited.push(id)
  @searches[number].volume += pocket.volume
  if pocket.is_on_edge {
    @join(number, outside)
    return
  }

  for next in graph.links.list(id) {
    visitor = marks.of_pocket[graph.pockets.slot(next)] - marks.first_mark
    if visitor < 0 {
      marks.of_pocket[graph.pockets.slot(next)] = marks.first_mark + number
      @searches[number].pending.push_back(next)
    } else if visitor != number {
      other = @leader_of(visitor)
      if other != number { @join(number, other) }
      if other == outside { return }
    }
  }
}

// Makes one search of two leaders. The first one carries on, unless the other is the outside.
fn Race.join(edit self, number: Size, other: Size) {
  if other == outside {
    @searches[number].leader = outside
    @searches[number].pending.clear()
    @is_outside_involved = true
    return
  }

  var joiner = replace(edit @searches[other], Search { leader: number })
  edit leader = @searches[number]
  leader.volume += joiner.volume

  // Moving the shorter list each time keeps a race of many searches from taking quadratic time.
  if joiner.visited.size > leader.visited.size { swap(edit joiner.visited, edit leader.visited) }
  leader.visited.extend(joiner.visited)
  if joiner.pending.size > leader.pending.size { swap(edit joiner.pending, edit leader.pending) }
  for id in joiner.pending { leader.pending.push_back(id) }
}

fn Race.leader_of(edit self, number: Size) -> Size {
  var at = number
  while @searches[at].leader != at {
    @searches[at].leader = @searches[@searches[at].leader].leader
    at = @searches[at].leader
  }

  at
}
