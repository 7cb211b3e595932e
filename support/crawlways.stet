// Takes down and rebuilds the wall between a hall and its crawlways. It panics if that gives the
// wrong rooms, or gets slower after the first time.
import airtight { Cell, Region, Ship }
import ./turn { Turn }

pub type Crawlways { ship: Ship, wall: Region, count: Int }

// The hall is dug from x = 1 up to the wall, and the crawlways run along x from there.
pub fn Crawlways.new(size: Cell, wall_x: Int = 8, turn: Turn = :xyz) -> Crawlways {
  inside = Region(Cell(1, 1, 1), size.minus(Cell(2, 2, 2)))
  var ship = Ship.from_blocks(turn.to_ship(size), turned => {
    cell = turn.to_layout(turned)
    not inside.has(cell) or cell.x <= wall_x or cell.y % 2 == 0 or cell.z % 2 == 0
  })

  _ = ship.clear(slab(inside, 1, wall_x - 1, turn))
  count = (size.y - 1) / 2 * ((size.z - 1) / 2)
  Crawlways { ship, wall: slab(inside, wall_x, wall_x, turn), count }
}

fn slab(inside: Region, low_x: Int, high_x: Int, turn: Turn) -> Region {
  (low, high) = (Cell { ..inside.low, x: low_x }, Cell { ..inside.high, x: high_x })
  Region(turn.to_ship(low), turn.to_ship(high))
}

// The machine's other work can hold up any round, so it gets a few tries.
pub fn Crawlways.check(self) {
  for _ in 0..4 {
    var ship = copy @ship
    rounds = List.filled_by(3, _ => @time_round(edit ship))
    Console.print("{@count} crawlways: {rounds}")
    (first_clear, first_fill) = rounds[0]
    if rounds.all(((clear, fill)) => clear < first_clear * 2 and fill < first_fill * 2) { return }
  }

  panic("the wall is slower to rebuild after the first time")
}

// Returns how long it took to clear the wall, and to fill it.
fn Crawlways.time_round(self, edit ship: Ship) -> (Duration, Duration) {
  start = Clock.monotonic()
  _ = ship.clear(@wall)
  cleared = Clock.monotonic()
  if ship.all_rooms().size != 1 { panic("the hall leads to every crawlway") }
  _ = ship.fill(@wall)
  filled = Clock.monotonic()
  if ship.all_rooms().size != @count + 1 { panic("the wall seals every crawlway") }
  (cleared - start, filled - cleared)
}
