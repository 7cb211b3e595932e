// Loads and edits a tiny ship, two kinds of cave, a checkerboard and an empty box.
import airtight { Cell, Region, Ship }
import random
import ../../support/random_cell { random_cell }

// Neither number depends on how a tie is broken.
pub data Tally { events: Int, rooms_left: Int }

// Prints the times for each ship.
pub fn play_all() -> List<Tally> {
  (tiny, medium) = (Cell(20, 8, 20), Cell(256, 64, 256))
  var rng = random.new(1)
  [
    play("tiny", tiny, cell => cell.x % 6 == 0 or cell.y % 5 == 0 or cell.z % 6 == 0),
    play("wide caves", medium, _ => rng.below(100) < 40),
    play("narrow caves", medium, _ => rng.below(100) < 68),
    play("checkerboard", Cell(128, 64, 128), cell => (cell.x + cell.y + cell.z) % 2 == 0),
    play("empty", Cell(512, 512, 512), _ => false),
  ]
}

fn play(name: Str, size: Cell, is_solid: fn(Cell) -> Bool) -> Tally {
  start = Clock.monotonic()
  var ship = Ship.from_blocks(size, is_solid), rng = random.new(2), events = 0, steps = 0
  loaded = Clock.monotonic()
  for _ in 0..20_000 {
    cell = random_cell(edit rng, ship.bounds())
    events += toggle(edit ship, Region(cell, cell))
  }

  edited = Clock.monotonic()
  for _ in 0..200 {
    steps += ship.leak_path(random_cell(edit rng, ship.bounds()))?.size else 0
  }

  traced = Clock.monotonic()
  for _ in 0..1000 {
    corner = random_cell(edit rng, Region(Cell(5, 5, 5), ship.bounds().high))
    events += toggle(edit ship, Region(corner.minus(Cell(5, 5, 5)), corner))
  }

  done = Clock.monotonic()
  Console.print("{name}: load {loaded - start}, 20,000 blocks {edited - loaded}")
  Console.print("  1,000 boxes {done - traced}, {steps} steps of leak paths {traced - edited}")
  Tally { events, rooms_left: ship.all_rooms().size }
}

// Returns the number of events.
fn toggle(edit ship: Ship, region: Region) -> Int {
  if ship.is_open(region.low) { ship.fill(region).size } else { ship.clear(region).size }
}
