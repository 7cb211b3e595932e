import ./geometry { Region, opposite }
import ./random_mask { random_mask }

fn plain_flood(open: Mask, start: Spot) -> Mask {
  chunk = Region(Cell(0, 0, 0), Cell(15, 15, 15))
  var found = Mask {}, pending: List<Cell> = [offset_of(start)]
  while pending.pop() is some(cell) {
    if not chunk.has(cell) or not open.has(spot_of(cell)) or found.has(spot_of(cell)) { continue }
    found.add(spot_of(cell))
    for side in Side.all { pending.push(cell.plus(side.step)) }
  }

  found
}

test "a spot and its offset name the same cell" (spot: Spot) {
  expect spot_of(offset_of(spot)) == spot
}

type NearChunk = Int where -3 <= it <= 18

test "a box has just the chunk's cells between its corners" (corners: [NearChunk; 6]) {
  box = Region(Cell(corners[0], corners[1], corners[2]), Cell(corners[3], corners[4], corners[5]))
  mask = Mask.of_box(box.low, box.high)
  for spot in 0..4096 { expect mask.has(spot) == box.has(offset_of(spot)) }
}

// Near 31 percent, pockets are at their longest and most tangled.
test "every pocket is the one that a flood by single cells finds" {
  var rest = random_mask(u64(each(0..4)), each(10, 31, 40, 70, 97, 100))
  while rest.first() is some(start) {
    pocket = rest.flood(start)
    expect pocket == plain_flood(rest, start)
    rest.remove_all(pocket)
  }
}

test "a flood can start anywhere in its pocket" (seed: u64, start: Spot) {
  var open = random_mask(seed, 40)
  open.add(start)
  expect open.flood(start) == plain_flood(open, start)
}

test "a flood doesn't wrap from the end of a row or a layer to the start of the next" {
  last = each(15, 63, 255)
  var open = Mask {}
  open.add(last)
  open.add(last + 1)
  expect not open.flood(last).has(last + 1)
  expect not open.flood(last + 1).has(last)
}

test "a mask's volume and first cell are those of its bits" (seed: u64, percent: u8) {
  mask = random_mask(seed, percent % 101)
  spots = List.filled_by(4096, spot => spot).filter(spot => mask.has(spot))
  expect mask.volume() == spots.size and mask.first() == spots.first()
}

fn single(spot: Spot) -> Mask {
  var mask = Mask {}
  mask.add(spot)
  mask
}

test "a cell's face overlaps that of the cell across the border, and of no other" {
  side = each(Side.all)
  chunk = Region(Cell(0, 0, 0), Cell(15, 15, 15))
  for spot in 0..4096 {
    face = single(spot).face(side)
    next = offset_of(spot).plus(side.step)
    expect face.is_empty() == chunk.has(next)
    if chunk.has(next) { continue }

    face.each_corner((column, row) => { expect spot_on_face(side, column, row) == spot })
    across = single(spot_of(next))
    var others = Mask.of_box(chunk.low, chunk.high)
    others.remove_all(across)
    expect face == across.face(opposite(side))
    expect face.within(others.face(opposite(side))).is_empty()
  }
}
