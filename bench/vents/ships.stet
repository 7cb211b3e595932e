// Drills 10,000 ducts through ships of several kinds, and times their steps. It panics if any air
// goes astray.
import airtight { Axis, Cell, Region, Ship }
import random
import ../../support/random_cell { random_cell }
import ../game/blueprint { Blueprint }
import ../game/layout { Layout }

const duct_count = 10_000

pub fn time_all() {
  (station, medium) = (Layout(Cell(1024, 256, 1024), Cell(75, 40, 75)), Cell(256, 64, 256))
  saved = Blueprint(station)
  var rng = random.new(1)
  time("station", Ship.from_blocks(station.box, cell => saved.is_solid(cell)))
  time("narrow caves", Ship.from_blocks(medium, _ => rng.below(100) < 68))
  time("winding tunnels", Ship.from_blocks(medium, cell => not is_in_tunnel(cell)))
  hangars = ship_with_a_thick_wall()
  time("thick wall", hangars)
  time_the_largest_numbers(hangars)
}

// Two tunnels wind through each chunk, on alternate levels, and each has a shaft that joins its
// own. So their bounds overlap, and only a long flood tells which of them has a cell.
pub fn is_in_tunnel(cell: Cell) -> Bool {
  (x, y, z) = (cell.x % 16, cell.y % 16, cell.z % 16)
  if x == 0 or y == 0 or z == 0 { return false }
  door = if y % 4 == 1 { 1 } else { 15 }
  if x == 15 { return z == 1 or z == 15 }
  if y % 2 == 0 { return false }
  if x == 14 { return z == door }
  z % 2 == 1 or x == if z % 4 == 0 { 1 } else { 13 }
}

// The largest box, with two hangars and 100 cells between them.
pub fn ship_with_a_thick_wall() -> Ship {
  var ship = Ship(Cell(2048, 1024, 2048))
  _ = ship.fill(ship.bounds())
  _ = ship.clear(Region(Cell(1, 1, 1), Cell(999, 1022, 2046)))
  _ = ship.clear(Region(Cell(1100, 1, 1), Cell(2046, 1022, 2046)))
  ship
}

// Drills through walls of up to 100 cells, wherever a room has something else on the other side.
fn drill_ducts(edit ship: Ship) {
  var rng = random.new(2), drilled = Set<Cell>(), count = 0
  while count < duct_count {
    (start, axis) = (random_cell(edit rng, ship.bounds()), Axis.all[rng.below(3)])
    room = ship.room_at(start) else continue
    var cell = start, wall = List<Cell>()
    while ship.is_open(cell) { cell = cell.plus(axis.step) }
    while not ship.is_open(cell) {
      wall.push(cell)
      cell = cell.plus(axis.step)
    }

    if wall.size > 100 or wall.any(each => drilled.has(each)) { continue }
    if ship.room_at(cell)?.id == room.id { continue }
    for each in wall { ship.set_vent(each, axis, 1 + rng.below(10)) }
    drilled.extend(wall)
    count += 1
  }
}

fn time(name: Str, take ship: Ship) {
  drill_ducts(edit ship)
  var rng = random.new(3)
  rooms = ship.all_rooms()
  for room in rooms {
    ship.add_air(room.id, room.volume * (1000 + rng.below(100_000)))
  }

  Console.print("{name}: {ship.all_vents().size} vents")
  time_steps("a step", edit ship)
  ship.set_normal_pressure(50_000)
  time_steps("one with a normal pressure", edit ship)

  start = Clock.monotonic()
  _ = ship.ducts_of(rooms[0].id)
  listed = Clock.monotonic()
  _ = ship.way_to_space(rooms[0].id)
  Console.print("  a room's ducts {listed - start}, its way to space {Clock.monotonic() - listed}")
}

// Here a rate times one hangar's air times the other's volume takes more than 128 bits.
fn time_the_largest_numbers(take ship: Ship) {
  ship.add_air(ship.all_rooms()[0].id, Int.max_value())
  ship.set_normal_pressure(Int.max_value())
  for n in 0..duct_count {
    for x in 1000..1100 {
      ship.set_vent(Cell(x, 1 + n % 100, 1 + n / 100), :x, Int.max_value())
    }
  }

  Console.print("the largest numbers: {ship.all_vents().size} vents")
  time_steps("a step with a normal pressure", edit ship)
}

fn time_steps(label: Str, edit ship: Ship) {
  var air = ship.total_air(), times = List<Duration>(), flow_count = 0
  for _ in 0..21 {
    start = Clock.monotonic()
    flows = ship.step_air()
    times.push(Clock.monotonic() - start)
    air -= flows.sum(flow => flow.air_lost())
    flow_count = flows.size
  }

  if ship.all_rooms().sum(room => room.air) != air { panic("air only goes when a flow says so") }
  if flow_count < duct_count * 9 / 10 { panic("only {flow_count} ducts still pass air") }
  times.sort()
  Console.print("  {label} takes {times[10]}, or {times[20]} at worst")
}
