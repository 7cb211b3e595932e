import ./geometry { Cell, Region, opposite }
import ./mask { offset_of, spot_of }

// Makes all three kinds of word common.
type Word = empty | whole | partial(u64)

fn mask_of(words: [Word; 64]) -> Mask {
  var mask = Mask {}
  for at, word in words {
    mask.words[at] = match word {
      :empty => 0
      :whole => all_cells
      :partial(cells) => cells
    }
  }

  mask
}

fn single(spot: Spot) -> Mask {
  var mask = Mask {}
  mask.add(spot)
  mask
}

test "a shape has the cells of its mask" (words: [Word; 64]) {
  mask = mask_of(words)
  shape = Shape.of(mask)
  expect shape.mask() == mask and shape.first() == mask.first()
  var volume = 0
  for spot in 0..4096 {
    expect shape.has(spot) == mask.has(spot)
    volume += Int(mask.has(spot))
  }

  expect shape.volume() == volume
}

test "a shape overlaps a mask that has one of its cells" (words: [Word; 64], spot: Spot) {
  mask = mask_of(words)
  expect Shape.of(mask).overlaps(single(spot)) == mask.has(spot)
}

test "a cell's face overlaps that of the cell across the border, and of no other" {
  side = each(Side.all)
  chunk = Region(Cell(0, 0, 0), Cell(15, 15, 15))
  for spot in 0..4096 {
    face = Shape.of(single(spot)).face(side)
    next = offset_of(spot).plus(side.step)
    expect face.is_empty() == chunk.has(next)
    if chunk.has(next) { continue }

    across = single(spot_of(next))
    var others = Mask.of_box(chunk.low, chunk.high)
    others.remove_all(across)
    expect face.overlaps(Shape.of(across).face(opposite(side)))
    expect not face.overlaps(Shape.of(others).face(opposite(side)))
  }
}
