// Steps the benchmark's ships, whose air it checks, and then tries the most air and a very long
// duct.
import airtight { Cell, Region, Ship }
import ../bench/vents/ships { ship_with_a_thick_wall, time_all }

fn main() {
  time_all()
  level_the_most_air()
  pass_the_most_air_by_pressure()
  cut_a_long_duct()
}

// The hangars are 999 and 947 cells long, and have some 2 billion cells each.
fn level_the_most_air() {
  var ship = ship_with_a_thick_wall()
  full = ship.room_at(Cell(1, 1, 1)) else panic("the hangar is sealed")
  ship.add_air(full.id, Int.max_value())
  for x in 1000..1100 { ship.set_vent(Cell(x, 500, 500), :x, Int.max_value()) }
  [flow] = ship.step_air() else panic("the wall has one duct")
  if i128(flow.amount) != i128(Int.max_value()) * 947 / (999 + 947)
      or not ship.step_air().is_empty() {
    panic("one step levels the hangars")
  }
}

// The rate and the normal pressure cancel, so each step passes just the difference in pressure.
fn pass_the_most_air_by_pressure() {
  var ship = ship_with_a_thick_wall()
  ship.add_air(ship.all_rooms()[0].id, Int.max_value())
  for x in 1000..1100 { ship.set_vent(Cell(x, 500, 500), :x, Int.max_value()) }
  ship.set_normal_pressure(Int.max_value())
  for amount in [4_415_376_211, 4_415_376_207, 4_415_376_203] {
    if ship.step_air().map(flow => flow.amount) != [amount] { panic("a step passes {amount}") }
  }

  ship.set_normal_pressure(1)
  if ship.step_air().is_empty() or not ship.step_air().is_empty() {
    panic("one step levels the hangars")
  }
}

fn cut_a_long_duct() {
  length = 1_000_000
  var ship = Ship.from_blocks(Cell(length + 2, 3, 3), cell => cell != Cell(length, 1, 1))
  [room] = ship.all_rooms() else panic("the ship has one room")
  ship.add_air(room.id, 100)
  for x in 0..length { ship.set_vent(Cell(x, 1, 1), :x, 7 + x) }
  if ship.step_air().map(flow => flow.amount) != [7] { panic("the duct has its lowest rate") }
  _ = ship.clear(Region(Cell(0, 1, 1), Cell(9, 1, 1)))
  if ship.step_air().map(flow => flow.amount) != [17] { panic("what's left has its own rate") }
}
