// Passes the most air between the largest rooms, with and without a normal pressure.
import airtight { Cell, Ship }
import ../bench/vents/ships { ship_with_a_thick_wall }

fn main() {
  ship = ship_with_a_thick_wall()
  level_the_most_air(ship)
  pass_the_most_air_by_pressure(ship)
}

// The hangars are 999 and 947 cells long, and have some 2 billion cells each.
fn level_the_most_air(take ship: Ship) {
  full = ship.room_at(Cell(1, 1, 1)) else panic("the hangar is sealed")
  ship.add_air(full.id, Int.max_value())
  for x in 1000..1100 { ship.set_vent(Cell(x, 500, 500), :x, Int.max_value()) }
  [flow] = ship.step_air() else panic("the wall has one duct")
  if i128(flow.amount) != i128(Int.max_value()) * 947 / (999 + 947)
      or not ship.step_air().is_empty() {
    panic("one step levels the hangars")
  }
}

// The rate and the normal pressure cancel, so each step passes just the difference in pressure.
fn pass_the_most_air_by_pressure(take ship: Ship) {
  ship.add_air(ship.all_rooms()[0].id, Int.max_value())
  for x in 1000..1100 { ship.set_vent(Cell(x, 500, 500), :x, Int.max_value()) }
  ship.set_normal_pressure(Int.max_value())
  for amount in [4_415_376_211, 4_415_376_207, 4_415_376_203] {
    if ship.step_air().map(flow => flow.amount) != [amount] { panic("a step passes {amount}") }
  }

  ship.set_normal_pressure(1)
  if ship.step_air().is_empty() or not ship.step_air().is_empty() {
    panic("one step levels the hangars")
  }
}
