test "the check on leak paths refuses each kind of wrong path" {
  ship = Ship.from_blocks(Cell(3, 1, 1), cell => cell.x == 0)
  (wall, start, next, outside) = (Cell(0, 0, 0), Cell(1, 0, 0), Cell(2, 0, 0), Cell(3, 0, 0))
  expect ship.is_way_out(start, [start, next, outside])
  expect not ship.is_way_out(start, [])
  expect not ship.is_way_out(start, [next, outside])
  expect not ship.is_way_out(start, [start, next])
  expect not ship.is_way_out(start, [start, outside])
  expect not ship.is_way_out(start, [start, Cell(2, 1, 0)])
  expect not ship.is_way_out(start, [start, wall, Cell(-1, 0, 0)])
}
