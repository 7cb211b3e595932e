// Makes runs of equal layers common.
type Kind = empty | whole | partial([u16; 16])

fn mask_of(kinds: [Kind; 16]) -> Mask {
  var mask = Mask {}
  for z, kind in kinds {
    mask.layers[z].rows = match kind {
      :empty => [0; 16]
      :whole => [0xffff; 16]
      :partial(rows) => rows
    }
  }

  mask
}

test "a shape has the cells of its mask" (kinds: [Kind; 16]) {
  mask = mask_of(kinds)
  shape = Shape.of(mask)
  expect shape.mask() == mask
  for spot in 0..4096 { expect shape.has(spot) == mask.has(spot) }
}

test "a shape overlaps a mask that has one of its cells" (kinds: [Kind; 16], spot: Spot) {
  var single = Mask {}
  single.add(spot)
  expect Shape.of(mask_of(kinds)).overlaps(single) == mask_of(kinds).has(spot)
}
