// Finds what the rows of vents connect. The rooms at their ends are looked up afresh each time, so
// a split, a merge, a breach or a seal has nothing to tell them.
import ./geometry { Cell }
import ./graph { Graph }
import ./pocket_cache { PocketCache }
import ./pockets { PocketId }
import ./rooms { RoomId }
import ./vents { Rate, Row, Vents }

// What a duct opens into.
pub type Outlet = space | room(RoomId)

// A duct, as it's seen from one of the rooms that it serves.
pub data Duct {
  cell: Cell,  // Its lowest cell, by which it's known.
  rate: Rate,
  end: Cell,  // Its end in this room.
  leads_to: Outlet,
}

// A duct that isn't idle, with what's at its lower end and at its higher one.
pub data Passage { row: Row, below: Outlet, above: Outlet } where below != above

// Returns the ducts that aren't idle, in the order of their lowest cells.
pub fn find_passages(graph: Graph, vents: Vents, edit ends: PocketCache) -> List<Passage> {
  passages_by(graph, vents, cell => ends.pocket_at(graph, cell))
}

// The same, for a caller that can't change the cache.
pub fn find_passages_readonly(graph: Graph, vents: Vents, ends: PocketCache) -> List<Passage> {
  var spare = PocketCache()
  passages_by(graph, vents, cell => ends.pocket_at_readonly(graph, cell, edit spare))
}

simd fn passages_by(graph: Graph, vents: Vents, pocket_at: fn(Cell) -> PocketId?) -> List<Passage> {
  vents.rows.iter().filter_map((_, row) => {
    below = try outlet_at(graph, row.lower_end(), pocket_at)
    above = try outlet_at(graph, row.higher_end(), pocket_at)
    if below == above { none } else { Passage { row, below, above } }
  })
}

// Returns none for a solid cell.
inline fn outlet_at(graph: Graph, cell: Cell, pocket_at: fn(Cell) -> PocketId?) -> Outlet? {
  if not graph.grid.bounds.has(cell) { return :space }
  match graph.owner_of(try pocket_at(cell)) {
    :space => :space
    :room(id) => :room(id)
  }
}

// Returns none if neither end is in the room.
pub fn Passage.seen_from(self, id: RoomId) -> Duct? {
  (cell, rate) = (@row.cells.low, @row.rate)
  if @below == :room(id) {
    return Duct { cell, rate, end: @row.lower_end(), leads_to: @above }
  }

  if @above == :room(id) {
    return Duct { cell, rate, end: @row.higher_end(), leads_to: @below }
  }

  none
}

// Returns a chain of as few ducts as possible from a room to space, or none if there's no chain.
pub fn shortest_chain(passages: [Passage], start: RoomId) -> List<Duct>? {
  exits = exits_toward_space(passages)
  var chain: List<Duct> = [try exits.get(start)]
  while chain[chain.size - 1].leads_to is :room(id) { chain.push(exits[id]) }
  chain
}

// Returns the first duct of a shortest chain, for each room that has one. It searches inward from
// space, breadth first.
fn exits_toward_space(passages: [Passage]) -> Map<RoomId, Duct> {
  // A passage's ends are numbered 2n and 2n + 1, and those at each outlet are chained in order. A
  // list for each room would take longer to make than a step does.
  var first_ends = Map<Outlet, u32?>(), next_ends = List<u32?>.filled(2 * passages.size, none)
  first_ends.reserve(next_ends.size)
  for end in reverse 0..next_ends.size {
    edit first = first_ends.get_or_insert(outlet_of(passages, end), none)
    next_ends[end] = replace(edit first, u32(end))
  }

  var exits = Map<RoomId, Duct>(), pending = Deque<Outlet>()
  pending.push_back(:space)
  while pending.pop_front() is some(reached) {
    var next = first_ends.get(reached) else continue
    while next is some(end) {
      next = next_ends[end]
      if outlet_of(passages, end ^ 1) is :room(id) and not exits.has(id) {
        exits[id] = passages[end / 2].seen_from(id) else panic("the room has one of its ends")
        pending.push_back(:room(id))
      }
    }
  }

  exits
}

fn outlet_of(passages: [Passage], end: Int) -> Outlet {
  if end % 2 == 0 { passages[end / 2].below } else { passages[end / 2].above }
}
