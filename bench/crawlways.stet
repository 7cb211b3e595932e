// Takes down and rebuilds the wall between a hall and its crawlways. It panics if that gives the
// wrong rooms, or gets slower after the first time.
import airtight { Cell, Region, Ship }

pub type Crawlways { ship: Ship, wall: Region, count: Int }

pub fn Crawlways.new(size: Cell) -> Crawlways {
  inside = Region(Cell(1, 1, 1), size.minus(Cell(2, 2, 2)))
  var ship = Ship.from_blocks(size, cell => {
    not inside.has(cell) or cell.x <= 8 or cell.y % 2 == 0 or cell.z % 2 == 0
  })

  _ = ship.clear(slab(inside, 1, 7))
  Crawlways { ship, wall: slab(inside, 8, 8), count: (size.y - 1) / 2 * ((size.z - 1) / 2) }
}

fn slab(inside: Region, low_x: Int, high_x: Int) -> Region {
  Region(Cell { ..inside.low, x: low_x }, Cell { ..inside.high, x: high_x })
}

// The machine's other work can hold up any round, so it gets a few tries.
pub fn Crawlways.check(self) {
  for _ in 0..4 {
    var ship = copy @ship
    rounds = List.filled_by(3, _ => @time_round(edit ship))
    Console.print("{@count} crawlways: {rounds}")
    (first_clear, first_fill) = rounds[0]
    if rounds.all(((clear, fill)) => clear < first_clear * 2 and fill < first_fill * 2) { return }
  }

  panic("the wall is slower to rebuild after the first time")
}

// Returns how long it took to clear the wall, and to fill it.
fn Crawlways.time_round(self, edit ship: Ship) -> (Duration, Duration) {
  start = Clock.monotonic()
  _ = ship.clear(@wall)
  cleared = Clock.monotonic()
  if ship.all_rooms().size != 1 { panic("the hall leads to every crawlway") }
  _ = ship.fill(@wall)
  filled = Clock.monotonic()
  if ship.all_rooms().size != @count + 1 { panic("the wall seals every crawlway") }
  (cleared - start, filled - cleared)
}
