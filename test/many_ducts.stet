// Steps the benchmark's ships, whose air it checks, and then tries a very long duct.
import airtight { Cell, Region, Ship }
import ../bench/vents/ships { time_all }

fn main() {
  time_all()
  cut_a_long_duct()
}

fn cut_a_long_duct() {
  length = 1_000_000
  var ship = Ship.from_blocks(Cell(length + 2, 3, 3), cell => cell != Cell(length, 1, 1))
  [room] = ship.all_rooms() else panic("the ship has one room")
  ship.add_air(room.id, 100)
  for x in 0..length { ship.set_vent(Cell(x, 1, 1), :x, 7 + x) }
  if ship.step_air().map(flow => flow.amount) != [7] { panic("the duct has its lowest rate") }
  _ = ship.clear(Region(Cell(0, 1, 1), Cell(9, 1, 1)))
  if ship.step_air().map(flow => flow.amount) != [17] { panic("what's left has its own rate") }
}
