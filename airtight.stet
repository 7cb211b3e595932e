// Tracks the sealed rooms of a block spaceship while players rebuild it.
//
// A ship lives in a box of cells, each of which is solid or open, and all that's outside the box is
// space. Air moves between open cells that share a face, so it can't pass an edge or a corner.
//
// This file lists what a game can call. The terms in its claims are defined in src/rules.stet.

pub module

part src/edits, src/rules

import ./src/districts { Owner }
import ./src/ducts { find_passages, find_passages_readonly, shortest_chain }
import ./src/geometry
import ./src/graph { Cut, Graph, Opening, Pieces }
import ./src/grid { Grid }
import ./src/leak { is_way_out, path_to_space }
import ./src/mask { Mask }
import ./src/pocket_cache { PocketCache }
import ./src/rooms { Part, Rooms, has_id }
import ./src/seepage { account_for, all_run_downhill, seep }
import ./src/vents { Vents }

pub type Side = geometry.Side

pub type Axis = geometry.Axis
pub type Cell = geometry.Cell
pub type Region = geometry.Region
pub type Room = rooms.Room
pub type RoomId = rooms.RoomId
pub type Volume = rooms.Volume
pub type Air = rooms.Air
pub type AirError = rooms.AirError
pub type Merge = rooms.Merge
pub type Split = rooms.Split
pub type BadSize = grid.BadSize
pub type Rate = vents.Rate
pub type Vent = vents.Vent
pub type Duct = ducts.Duct
pub type Outlet = ducts.Outlet
pub type Flow = seepage.Flow
pub type NormalPressure = seepage.NormalPressure

// What's at a cell. An open cell is in a sealed room, or else it's exposed to space.
pub type Place = solid | space | room(Room)

// What an edit did to the sealed rooms. No room is in more than one event of an edit.
pub type Event =
  | sealed(Room)   // A new room, which has no air, was dug out or walled off from space.
  | resized(Room)  // A room gained or lost cells, and kept its air.
  | merged(Merge)
  | split(Split)
  | filled(Room)    // Blocks took every cell of this room, so its air was lost.
  | breached(Room)  // This room, as it was, became part of space, and its air was lost.

// Returns how much air left the ship.
pub fn Event.air_lost(self) -> Air {
  match self {
    :filled(room) | :breached(room) => room.air
    :sealed(_) | :resized(_) | :merged(_) | :split(_) => 0
  }
}

// An edit was refused, because its region isn't all inside the ship's box.
pub data OutOfBounds { region: Region }

OutOfBounds is Shown {
  fn text(self) -> Text {
    "{@region.low} to {@region.high} isn't all inside the ship's box"
  }
}

pub type VentError = outside_box | open_cell | rate_too_low

VentError is Shown {
  fn text(self) -> Text {
    match self {
      :outside_box => "a vent has to be inside the ship's box"
      :open_cell => "only a solid cell can be a vent"
      :rate_too_low => "a vent's rate has to be at least 1"
    }
  }
}

// A normal pressure was refused, because it's under 1.
pub data PressureTooLow { pressure: Int }

PressureTooLow is Shown {
  fn text(self) -> Text {
    "a normal pressure has to be at least 1, and {@pressure} isn't"
  }
}

pub type Ship {
  graph: Graph,
  rooms: Rooms,
  vents: Vents = Vents(),
  duct_ends: PocketCache = PocketCache(),
  normal: NormalPressure? = none,
}
  claim every pub method except [set_normal_pressure] { @normal == old @normal }

// Returns a ship with no blocks, whose box runs from (0, 0, 0) to just short of size.
pub fn Ship.new(size: Cell) -> Ship fails BadSize {
  claim succeeds == is_allowed_size(size)
  claim if succeeds { result.total_air() == 0 and result.has_size(size) }
  claim if succeeds { result.normal_pressure() is none }

  box = Grid(size)
  ship_of(box, chunk => box.cells_in(chunk, box.bounds))
}

// Returns a ship that has a block at each cell of its box for which is_solid returns true. Its
// rooms have no air.
pub fn Ship.from_blocks(size: Cell, is_solid: fn(Cell) -> Bool) -> Ship fails BadSize {
  claim succeeds == is_allowed_size(size)
  claim if succeeds { result.total_air() == 0 and result.has_size(size) }
  claim if succeeds { result.normal_pressure() is none }

  box = Grid(size)
  ship_of(box, chunk => box.cells_where(chunk, cell => not is_solid(cell)))
}

fn ship_of(box: Grid, open_cells: fn(u32) -> Mask) -> Ship {
  var found = Rooms()
  loaded = Graph(box, edit found, open_cells)
  Ship { graph: loaded, rooms: found }
}

// Returns the box in which blocks can be placed.
pub fn Ship.bounds(self) -> Region { @graph.grid.bounds }

// Makes one cell solid, as when a block is built, a door shuts or a vent is patched.
pub fn Ship.place_block(edit self, cell: Cell) -> List<Event> fails OutOfBounds {
  claim fails == not (old self).bounds().has(cell)
  claim if fails { identical(self, old self) }
  claim if succeeds {
    @is_edit_of(old self, Region(cell, cell), result, is_open: false)
  }

  @fill(Region(cell, cell))
}

// Opens one cell, as when a block is mined or a door opens.
pub fn Ship.remove_block(edit self, cell: Cell) -> List<Event> fails OutOfBounds {
  claim fails == not (old self).bounds().has(cell)
  claim if fails { identical(self, old self) }
  claim if succeeds {
    @is_edit_of(old self, Region(cell, cell), result, is_open: true)
  }

  @clear(Region(cell, cell))
}

// Makes every cell of a region solid, as one edit. The air in those cells is pushed into what's
// left of their room.
pub fn Ship.fill(edit self, region: Region) -> List<Event> fails OutOfBounds {
  claim fails == not (old self).can_edit(region)
  claim if fails { identical(self, old self) }
  claim if succeeds { @is_edit_of(old self, region, result, is_open: false) }

  if not @can_edit(region) { fail OutOfBounds { region } }
  @close_region(region)
}

// Opens every cell of a region, as one edit.
pub fn Ship.clear(edit self, region: Region) -> List<Event> fails OutOfBounds {
  claim fails == not (old self).can_edit(region)
  claim if fails { identical(self, old self) }
  claim if succeeds { @is_edit_of(old self, region, result, is_open: true) }

  if not @can_edit(region) { fail OutOfBounds { region } }
  @open_region(region)
}

pub simd fn Ship.is_open(self, cell: Cell) -> Bool {
  claim result == @graph.has_open(cell)

  @graph.is_open(cell)
}

pub inline fn Ship.place_at(self, cell: Cell) -> Place {
  claim (result is :solid) == not @graph.has_open(cell)
  claim if result is :room(room) { @room(room.id) == room }

  if not @bounds().has(cell) { return :space }
  pocket = @graph.pocket_at(cell) else return :solid
  match @graph.owner_of(pocket) {
    :space => :space
    :room(id) => :room(@rooms.existing(id))
  }
}

// Returns the sealed room that has a cell, or none if the cell is solid or exposed to space.
pub simd fn Ship.room_at(self, cell: Cell) -> Room? {
  claim every room: Room { (result == room) == (@place_at(cell) == :room(room)) }

  if @place_at(cell) is :room(room) { room } else { none }
}

// Returns a room as it is now, or none if it's gone.
pub fn Ship.room(self, id: RoomId) -> Room? {
  claim result == @rooms.held(id)
  claim never panics

  @rooms.get(id)
}

// Returns every sealed room, oldest first.
pub fn Ship.all_rooms(self) -> List<Room> {
  claim every room: Room { result.has(room) == (@room(room.id) == room) }
  claim every at in 1..result.size { Int(result[at - 1].id) < Int(result[at].id) }
  claim result.sum(room => room.air) == @total_air()

  @rooms.oldest_first()
}

// Returns a way for air to escape from a cell, or none if the cell is solid or in a sealed room.
// The path begins with start, and ends with its first cell outside the box. It isn't always the
// shortest, and README.md says how close it comes.
pub fn Ship.leak_path(self, start: Cell) -> List<Cell>? {
  claim (result is not none) == (@place_at(start) is :space)
  claim if result is some(path) {
    path.first() == start
      and not @bounds().has(path[path.size - 1])
      and (every cell in path { @is_open(cell) })
      and every at in 1..path.size { path[at - 1].shares_a_face_with(path[at]) }
  }

  if @place_at(start) is not :space { return none }
  path = path_to_space(@graph, start)
  if not is_way_out(@graph, start, path) { panic("a leak path leads through open cells to space") }
  path
}

// Returns the air in all of the sealed rooms together.
pub fn Ship.total_air(self) -> Air { @rooms.total_air }

// Pumps air into a sealed room, as a tank does.
pub fn Ship.add_air(edit self, id: RoomId, amount: Int) fails AirError {
  claim (fails :no_such_room) == ((old self).room(id) is none)
  claim (fails :negative_amount) == ((old self).room(id) is not none and amount < 0)
  claim fails
    == ((old self).room(id) is none or amount < 0 or old @total_air() + amount > Int.max_value())
  claim never fails :not_enough_air
  claim never panics
  claim if succeeds { @rooms.gained_air(old @rooms, id, amount) } else { identical(self, old self) }
  claim identical(@graph, old @graph)

  @rooms.add_air(id, amount)
}

// Takes air out of a sealed room, as its crew does. If the room has too little, it takes none.
pub fn Ship.take_air(edit self, id: RoomId, amount: Int) fails AirError {
  claim (fails :no_such_room) == ((old self).room(id) is none)
  claim (fails :negative_amount) == ((old self).room(id) is not none and amount < 0)
  claim succeeds == ((old self).room(id) is some(room) and 0 <= amount <= room.air)
  claim never fails :too_much_air
  claim never panics
  claim if succeeds {
    @rooms.gained_air(old @rooms, id, -amount)
  } else {
    identical(self, old self)
  }

  claim identical(@graph, old @graph)

  @rooms.take_air(id, amount)
}

// Makes a solid cell a vent, or replaces its axis and rate. It's still a block to every call that
// doesn't deal in vents, and stays a vent until an edit covers it.
pub simd fn Ship.set_vent(edit self, cell: Cell, axis: Axis, rate: Int) fails VentError {
  claim (fails :outside_box) == not @bounds().has(cell)
  claim (fails :open_cell) == (@bounds().has(cell) and @graph.has_open(cell))
  claim succeeds == (not @graph.has_open(cell) and rate >= 1)
  claim if fails { identical(self, old self) }
  claim identical(@graph, old @graph) and identical(@rooms, old @rooms)
  claim if succeeds {
    every other: Cell {
      @vents.at(other)
        == if other == cell { Vent { cell, axis, rate } } else { (old @vents).at(other) }
    }
  }

  if not @bounds().has(cell) { fail :outside_box }
  if @is_open(cell) { fail :open_cell }
  if rate < 1 { fail :rate_too_low }
  @vents.set(Vent { cell, axis, rate })

  // These may be a duct's ends. If they waited for the first step, it would have to find them all.
  for end in [cell.minus(axis.step), cell.plus(axis.step)] { _ = @duct_ends.pocket_at(@graph, end) }
}

// Returns every vent, in the order of their cells: by z, then y, then x.
pub fn Ship.all_vents(self) -> List<Vent> {
  claim every vent: Vent { result.has(vent) == (@vents.at(vent.cell) == vent) }

  @vents.all()
}

// Gives the ship a normal pressure, or takes it away if given none. While it has one, a duct's rate
// is what it passes when its ends differ by that pressure, and it passes more or less in
// proportion.
pub fn Ship.set_normal_pressure(edit self, normal: Int?) fails PressureTooLow {
  claim fails == (normal is some(pressure) and pressure < 1)
  claim if succeeds { @normal_pressure() == normal } else { identical(self, old self) }
  claim identical(self, Ship { ..old self, normal: @normal })

  @normal = match normal {
    some(pressure) => NormalPressure.of(pressure) else fail PressureTooLow { pressure }
    none => none
  }
}

pub fn Ship.normal_pressure(self) -> NormalPressure? { @normal }

// Advances the air by one step, and returns what each duct passed, if anything. Ducts act in the
// order of their lowest cells, and each sees what the earlier ones did.
pub fn Ship.step_air(edit self) -> List<Flow> {
  claim @total_air() + result.sum(flow => flow.air_lost()) == old @total_air()
  claim account_for(result, old @rooms, @rooms)
  claim all_run_downhill(result, old @rooms)
  claim identical(@graph, old @graph) and identical(@vents, old @vents)

  passages = find_passages(@graph, @vents, edit @duct_ends)
  seep(edit @rooms, passages, @normal)
}

// Returns a room's ducts that aren't idle, in the order of their lowest cells.
pub fn Ship.ducts_of(self, id: RoomId) -> List<Duct> fails AirError {
  claim (fails :no_such_room) == (@room(id) is none)
  claim succeeds == (@room(id) is not none)

  if @room(id) is none { fail :no_such_room }
  find_passages_readonly(@graph, @vents, @duct_ends).filter_map(passage => passage.seen_from(id))
}

// Returns a chain of as few ducts as possible from a room to space, whatever the pressures, or none
// if there's no chain. Each duct is seen from the room that the one before it leads to.
pub fn Ship.way_to_space(self, id: RoomId) -> List<Duct>? fails AirError {
  claim (fails :no_such_room) == (@room(id) is none)
  claim succeeds == (@room(id) is not none)

  if @room(id) is none { fail :no_such_room }
  shortest_chain(find_passages_readonly(@graph, @vents, @duct_ends), id)
}
