// Tracks the sealed rooms of a block spaceship while players rebuild it.
//
// A ship lives in a box of cells, each of which is solid or open, and all that's outside the box is
// space. Air moves between open cells that share a face, so it can't pass an edge or a corner.

pub module

import ./src/geometry
import ./src/graph { Graph }
import ./src/grid { Grid }
import ./src/mask { Mask, offset_of }
import ./src/rooms { Part, Rooms }

pub type Cell = geometry.Cell
pub type Region = geometry.Region
pub type Room = rooms.Room
pub type RoomId = rooms.RoomId
pub type Volume = rooms.Volume
pub type Air = rooms.Air
pub type AirError = rooms.AirError
pub type BadSize = grid.BadSize

// What's at a cell. An open cell is in a sealed room, or else it's exposed to space.
pub type Place = solid | space | room(Room)

pub type Ship { graph: Graph, rooms: Rooms }

// Returns a ship with no blocks, whose box runs from (0, 0, 0) to just short of size.
pub fn Ship.new(size: Cell) -> Ship fails BadSize {
  box = Grid(size)
  ship_of(Graph(box, chunk => box.cells_in(chunk, box.bounds)))
}

// Returns a ship that has a block at each cell of its box for which is_solid returns true. Its
// rooms have no air.
pub fn Ship.from_blocks(size: Cell, is_solid: fn(Cell) -> Bool) -> Ship fails BadSize {
  box = Grid(size)
  ship_of(Graph(box, chunk => {
    origin = box.origin(chunk)
    inside = box.cells_in(chunk, box.bounds)
    var open = Mask {}
    for spot in 0..4096 {
      if inside.has(spot) and not is_solid(origin.plus(offset_of(spot))) { open.add(spot) }
    }

    open
  }))
}

// Finds the rooms of a graph whose pockets have no owners yet.
fn ship_of(take graph: Graph) -> Ship {
  var ship = Ship { graph, rooms: Rooms() }
  count = u32(ship.graph.pockets.size)
  for id in 0..count {
    if ship.graph.pockets[id].is_on_edge { _ = ship.graph.assign(id, :space) }
  }

  for id in 0..count {
    if ship.graph.pockets[id].owner is :nobody {
      volume = ship.graph.assign(id, :room(ship.rooms.next_id()))
      _ = ship.rooms.seal(Part { volume, cell: ship.graph.first_cell(id) })
    }
  }

  ship
}

// Returns the box in which blocks can be placed.
pub fn Ship.bounds(self) -> Region { @graph.grid.bounds }

pub fn Ship.is_open(self, cell: Cell) -> Bool { @graph.is_open(cell) }

pub fn Ship.place_at(self, cell: Cell) -> Place {
  if not @bounds().has(cell) { return :space }
  pocket = @graph.pocket_at(cell) else return :solid
  match @graph.pockets[pocket].owner {
    :space => :space
    :room(id) => :room(@room(id) else panic("a pocket's room exists"))
    :nobody => panic("every pocket has an owner between edits")
  }
}

// Returns the sealed room that has a cell, or none if the cell is solid or exposed to space.
pub fn Ship.room_at(self, cell: Cell) -> Room? {
  if @place_at(cell) is :room(room) { room } else { none }
}

// Returns a room as it is now, or none if it's gone.
pub fn Ship.room(self, id: RoomId) -> Room? { @rooms.get(id) }

// Returns every sealed room, oldest first.
pub fn Ship.all_rooms(self) -> List<Room> { @rooms.oldest_first() }

// Returns the air in all of the sealed rooms together.
pub fn Ship.total_air(self) -> Air { @rooms.total_air }

// Pumps air into a sealed room, as a tank does.
pub fn Ship.add_air(edit self, id: RoomId, amount: Air) fails AirError {
  @rooms.add_air(id, amount)
}

// Takes air out of a sealed room, as its crew does. If the room has too little, it takes none.
pub fn Ship.take_air(edit self, id: RoomId, amount: Air) fails AirError {
  @rooms.take_air(id, amount)
}
