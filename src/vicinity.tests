import ./geometry { Cell, Region }
import ./mask { spot_of }
import ./random_mask { random_mask }

test "a vicinity has a way round exactly if a flood of just those cells finds one" {
  open = random_mask(8, each(40, 65, 90))
  chunk = Region(Cell(0, 0, 0), Cell(15, 15, 15))
  for spot in 0..4096 {
    (at, vicinity) = (offset_of(spot), Vicinity.of(open, spot))
    var around = Mask.of_box(at.minus(Cell(1, 1, 1)), at.plus(Cell(1, 1, 1))), beside = List<Spot>()
    around.keep_only(open)
    around.remove_all(Mask.of_box(at, at))
    for side in Side.all {
      next = at.plus(side.step)
      expect vicinity.is_open(side) == (chunk.has(next) and open.has(spot_of(next)))
      if vicinity.is_open(side) { beside.push(spot_of(next)) }
    }

    expect vicinity.has_a_way_round()
      == (beside.first() is some(first) and beside.all(other => around.flood(first).has(other)))
  }
}
