// Checks that steps with 10,000 ducts don't stutter. Machines differ, so each call is compared with
// a step in the same ship when nothing has changed, which takes 1 or 2 ms.
import airtight { Axis, Cell, RoomId, Ship }
import random
import ../bench/vents/ships { is_in_tunnel }
import ../support/random_cell { random_cell }
import ../support/turn { Turn }

const most_times_as_long = 4

// Only the fastest try counts, since the machine's other work can hold up any of them.
const tries = 7

fn main() {
  // The ducts go from hundreds in each chunk to a few.
  for size in [Cell(96, 32, 96), Cell(256, 64, 256), Cell(320, 80, 320)] {
    for turn in Turn.all { check("tunnels along {turn} in {size}", tunnels(size, turn)) }
  }

  var rng = random.new(3)
  for percent_solid in [68, 75] {
    caves = Ship.from_blocks(Cell(128, 64, 128), _ => rng.below(100) < percent_solid)
    check("caves that are {percent_solid}% solid", with_ducts(caves, :y))
  }
}

fn check(name: Str, take ship: Ship) {
  check_first_calls(name, ship)
  check_while_building(name, ship)
}

fn tunnels(size: Cell, turn: Turn) -> Ship {
  with_ducts(Ship.from_blocks(size, cell => not is_in_tunnel(turn.to_layout(cell))), turn.axes[1])
}

// Puts vents at random solid cells that lie between two rooms, and gives every room air.
fn with_ducts(take ship: Ship, axis: Axis) -> Ship {
  var rng = random.new(1), cells = Set<Cell>()
  while cells.size < 10_000 {
    cell = random_cell(edit rng, ship.bounds())
    if ship.is_open(cell) { continue }
    below = ship.room_at(cell.minus(axis.step)) else continue
    above = ship.room_at(cell.plus(axis.step)) else continue
    if below.id != above.id { cells.add(cell) }
  }

  for cell in cells { ship.set_vent(cell, axis, 1) }
  for room in ship.all_rooms() {
    ship.add_air(room.id, room.volume * (1000 + rng.below(100_000)))
  }

  ship
}

fn check_first_calls(name: Str, ship: Ship) {
  id = ship.all_rooms()[0].id
  var times = Times {}
  for _ in 0..tries {
    var fresh = copy ship
    times.try_calls(edit fresh, id)
  }

  times.check("{name}, at first")
}

type Building = on_solid_cells | on_open_cells

fn check_while_building(name: Str, take ship: Ship) {
  var rng = random.new(2)
  for building in Building.all {
    var times = Times {}
    for _ in 0..tries {
      for _ in 0..70 { build(edit ship, building, edit rng) }
      times.try_calls(edit ship, ship.all_rooms()[0].id)
    }

    times.check("{name}, building {building}")
  }
}

fn build(edit ship: Ship, building: Building, edit rng: random.Rng) {
  var cell = random_cell(edit rng, ship.bounds())
  match building {
    :on_solid_cells => {
      _ = ship.place_block(Cell(cell.x / 16 * 16, cell.y / 16 * 16, cell.z / 16 * 16))
    }
    :on_open_cells => {
      while not ship.is_open(cell) { cell = random_cell(edit rng, ship.bounds()) }
      _ = ship.place_block(cell)
      _ = ship.remove_block(cell)
    }
  }
}

type Call = ducts_of | way_to_space | step | next_step

type Times { fastest: Map<Call, Duration> = Map() }

fn Times.try_calls(edit self, edit ship: Ship, id: RoomId) {
  for call in Call.all {
    start = Clock.monotonic()
    match call {
      :ducts_of => _ = ship.ducts_of(id)
      :way_to_space => _ = ship.way_to_space(id)
      :step | :next_step => _ = ship.step_air()
    }

    time = Clock.monotonic() - start
    @fastest[call] = min(time, @fastest.get(call) else time)
  }
}

fn Times.check(self, name: Str) {
  Console.print("{name}: {@fastest}")
  for call, time in @fastest {
    if time > @fastest[:next_step] * most_times_as_long { panic("{name}: {call} took {time}") }
  }
}
