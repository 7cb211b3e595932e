// Plays a long game in a station, as a game's own code would, and panics if any air goes astray.
import airtight { Cell, Event, RoomId, Ship }
import random
import ../../support/random_cell { random_cell }
import ./blueprint { Blueprint }
import ./layout { Layout }

const air_per_cell = 100

// What a game saw. None of it depends on how a tie is broken, or on which way a leak path goes.
pub data Tally { events: Int = 0, cells_looked_up: Int = 0, rooms_listed: Int = 0 }

pub type Game {
  layout: Layout,
  pub readonly ship: Ship,
  rng: random.Rng = random.new(1),
  known_rooms: List<RoomId> = [],  // As of the last listing, so some of them are gone.
  recent_edits: List<Cell> = [],
  expected_air: Int = 0,
  pub readonly tally: Tally = Tally {},
  pub readonly leak_steps: Int = 0,
}

// Loads the station, and gives every room air.
pub fn Game.new(layout: Layout, blueprint: Blueprint) -> Game {
  var game = Game { layout, ship: Ship.from_blocks(layout.box, cell => blueprint.is_solid(cell)) }
  for room in game.ship.all_rooms() {
    game.add_air(room.id, room.volume * air_per_cell)
    game.known_rooms.push(room.id)
  }

  game
}

// Frames are numbered from 1.
pub fn Game.play_frame(edit self, frame: Int) {
  for _ in 0..50 { @build_or_mine() }
  for _ in 0..20 { @toggle(@layout.random_door(edit @rng)) }
  for _ in 0..200 { @look_up_room() }
  for _ in 0..100 { @pump_or_breathe() }
  if frame % 10 == 0 { @remodel() }
  if frame % 100 == 0 {
    @toggle(@layout.bulkhead_door(frame / 100 % 2))
    @hole_and_patch()
    @list_rooms()
  }

  if @ship.total_air() != @expected_air { panic("air only goes when an event says so") }
}

// One edit in four goes back to a cell that was edited lately.
fn Game.build_or_mine(edit self) {
  if @rng.below(4) == 0 and not @recent_edits.is_empty() {
    @toggle(@recent_edits.swap_remove(@rng.below(@recent_edits.size)))
    return
  }

  var cell = random_cell(edit @rng, @ship.bounds())
  while @layout.is_armor(cell) { cell = random_cell(edit @rng, @ship.bounds()) }
  @toggle(cell)
  if @recent_edits.size == 4096 { _ = @recent_edits.swap_remove(@rng.below(4096)) }
  @recent_edits.push(cell)
}

fn Game.toggle(edit self, cell: Cell) {
  @follow(if @ship.is_open(cell) { @ship.place_block(cell) } else { @ship.remove_block(cell) })
}

fn Game.follow(edit self, events: [Event]) {
  @tally.events += events.size
  for event in events { @expected_air -= event.air_lost() }
}

fn Game.look_up_room(edit self) {
  if @ship.room_at(random_cell(edit @rng, @layout.hull)) is some(room) {
    @tally.cells_looked_up += room.volume
  }
}

fn Game.pump_or_breathe(edit self) {
  id = @known_rooms[@rng.below(@known_rooms.size)]
  amount = @rng.below(2001) - 1000
  if amount >= 0 {
    @add_air(id, amount) catch :no_such_room {}
  } else {
    @ship.take_air(id, -amount) catch _ { return }
    @expected_air += amount
  }
}

fn Game.add_air(edit self, id: RoomId, amount: Int) {
  @ship.add_air(id, amount)
  @expected_air += amount
}

fn Game.remodel(edit self) {
  region = @layout.random_wall_or_cabin(edit @rng)
  @follow(if @rng.below(2) == 0 { @ship.fill(region) } else { @ship.clear(region) })
}

fn Game.hole_and_patch(edit self) {
  var hole = @layout.random_porthole(edit @rng)
  while not @is_clear_on_both_sides(hole) { hole = @layout.random_porthole(edit @rng) }
  room = @ship.room_at(hole.plus(Cell(1, 0, 0))) else panic("the hull is whole")
  var crew = List<Cell>()
  while crew.size < 10 {
    cell = @layout.random_corridor_cell(edit @rng)
    if @ship.room_at(cell)?.id == room.id { crew.push(cell) }
  }

  @follow(@ship.remove_block(hole))
  for cell in crew {
    path = @ship.leak_path(cell) else panic("the whole room leaks")
    if not path.has(hole) { panic("the leak is at the hole") }
    @leak_steps += path.size
  }

  [:sealed(patched)] = @ship.place_block(hole) else panic("the patch seals the room")
  if patched.volume != room.volume { panic("the patched room has the same cells") }
  @add_air(patched.id, patched.volume * air_per_cell)
}

fn Game.is_clear_on_both_sides(self, porthole: Cell) -> Bool {
  @ship.is_open(porthole.plus(Cell(1, 0, 0))) and @ship.is_open(porthole.minus(Cell(1, 0, 0)))
}

fn Game.list_rooms(edit self) {
  @known_rooms.clear()
  for room in @ship.all_rooms() { @known_rooms.push(room.id) }
  @tally.rooms_listed += @known_rooms.size
}
