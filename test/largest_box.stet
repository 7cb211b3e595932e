// Builds one room in the largest box that a ship may have, and splits the most air that it may
// hold.
import airtight { Cell, Region, Ship }

fn main() {
  var ship = Ship(Cell(2048, 1024, 2048))
  inside = Region(Cell(1, 1, 1), Cell(2046, 1022, 2046))
  _ = ship.fill(ship.bounds())
  [:sealed(hangar)] = ship.clear(inside) else panic("hollowing the ship makes one room")
  if hangar.volume != 2046 * 1022 * 2046 { panic("the room has every cell inside the hull") }

  ship.add_air(hangar.id, Int.max_value())
  wall = Region(Cell(1000, 1, 1), Cell(1000, 1022, 2046))
  [:split(split)] = ship.fill(wall) else panic("the wall splits the room")
  [large, small] = split.after else panic("the wall leaves two parts")
  if (large.volume, small.volume) != (1046 * 1022 * 2046, 999 * 1022 * 2046) {
    panic("each part has the cells on its side")
  }

  if ship.remove_block(Cell(0, 1, 1)) != [:breached(small)] { panic("the hole vents one part") }
  if ship.total_air() != Int.max_value() - small.air { panic("the other part keeps its air") }
  path = ship.leak_path(Cell(999, 1022, 2046)) else panic("the vented part leaks")
  if path.last() != Cell(-1, 1, 1) { panic("the leak is at the hole") }
  if path.size != 1000 + 1021 + 2045 + 1 { panic("the path to a corner is the shortest") }

  _ = ship.remove_block(Cell(1900, 1023, 300))
  if ship.leak_path(Cell(1200, 700, 1800))?.size != 700 + 324 + 1500 + 1 {
    panic("the path to the middle of a wall is the shortest")
  }
}
