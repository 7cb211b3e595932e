fn parts_of(volumes: [Int]) -> List<Part> {
  var parts = List<Part>()
  for at, volume in volumes { parts.push(Part { volume, cell: Cell(at, 0, 0) }) }
  parts
}

expect share_out(12, parts_of([3, 2, 1])) == [6, 4, 2]
expect share_out(10, parts_of([1, 1, 1])) == [3, 3, 4]
expect share_out(1, parts_of([5, 5])) == [0, 1]
expect share_out(0, parts_of([7, 1])) == [0, 0]

test "the most air can be shared out over the most cells" {
  air = Int.max_value()
  expect share_out(air, parts_of([1 << 31, 1 << 31])) == [air / 2, air / 2 + 1]
}

test "the largest part of a split keeps the room's id, and no id comes back" {
  var rooms = Rooms()
  first = rooms.seal(Part { volume: 9, cell: Cell(0, 0, 0) })
  gone = rooms.seal(Part { volume: 1, cell: Cell(0, 9, 0) })
  _ = rooms.remove(gone.id)
  rooms.add_air(first.id, 80)
  split = rooms.split(first.id, parts_of([2, 5, 1]))
  expect split.after.map(room => (Int(room.id), room.air, room.cell.x))
    == [(1, 50, 1), (3, 20, 0), (4, 10, 2)]

  expect rooms.oldest_first() == split.after and rooms.total_air == 80
}
