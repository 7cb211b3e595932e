// Times edits of a station, and panics if one gives the wrong answer.
import airtight { Cell, Region, Ship }
import random
import ./station { Station }

const air = 1_000_000_007

pub fn run_jobs(size: Cell) {
  station = Station(size)
  start = Clock.monotonic()
  var ship = Ship.from_blocks(size, cell => station.is_solid(cell)), timings = Timings {}
  [whole] = ship.all_rooms() else panic("the station is one room")
  Console.print(
    "Loaded {size}, with {whole.volume.with_commas()} open cells, in {Clock.monotonic() - start}"
  )

  ship.add_air(whole.id, air)
  time_small_edits(station, edit ship, edit timings)
  time_large_edits(station, edit ship, edit timings)
  [after] = ship.all_rooms() else panic("the station is still one room")
  if after.volume != whole.volume { panic("every edit was undone") }
  timings.print()
}

type Timings { by_job: Map<Text, List<Duration>> = Map() }

fn Timings.time<T, E>(edit self, job: Str, work: fn() -> T fails E) -> T fails E {
  start = Clock.monotonic()
  answer = work()
  elapsed = Clock.monotonic() - start
  @by_job.get_or_insert(job, []).push(elapsed)
  answer
}

fn Timings.print(self) {
  Console.print("{"".pad_end(40)}{"median".pad_start(12)}{"slowest".pad_start(12)}")
  for job, times in @by_job {
    sorted = times.sorted()
    (median, slowest) = (sorted[sorted.size / 2], sorted[sorted.size - 1])
    Console.print("{job.pad_end(40)}{in_micros(median)}{in_micros(slowest)}")
  }
}

fn in_micros(time: Duration) -> Text { "{time.micros()} us".pad_start(12) }

fn time_small_edits(station: Station, edit ship: Ship, edit timings: Timings) {
  var rng = random.new(1)
  for _ in 0..20_000 {
    cell = station.random_cabin(edit rng).plus(Cell(1 + rng.below(11), 2, 1 + rng.below(11)))
    placed = timings.time("place a block", () => ship.place_block(cell))
    removed = timings.time("remove a block", () => ship.remove_block(cell))
    if placed is not [:resized(_)] or removed is not [:resized(_)] {
      panic("a block splits nothing")
    }
  }

  for _ in 0..2_000 {
    cabin = station.random_cabin(edit rng)
    shell = Region(cabin.plus(Cell(4, 1, 4)), cabin.plus(Cell(10, 4, 10)))
    closet = Region(shell.low.plus(Cell(1, 1, 1)), shell.high.minus(Cell(1, 1, 1)))
    door = closet.low.minus(Cell(1, 0, 0))
    _ = timings.time("fill 7 x 4 x 7 cells", () => ship.fill(shell))
    _ = ship.clear(closet)
    opened = timings.time("open a closet's door (merge)", () => ship.remove_block(door))
    shut = timings.time("shut a closet's door (split)", () => ship.place_block(door))
    if opened is not [:merged(_)] or shut is not [:split(_)] { panic("a closet has one door") }
    _ = timings.time("clear 7 x 4 x 7 cells", () => ship.clear(shell))
  }
}

fn time_large_edits(station: Station, edit ship: Ship, edit timings: Timings) {
  door = station.bulkhead_door()
  for _ in 0..11 {
    shut = timings.time("split the station in half", () => ship.place_block(door))
    opened = timings.time("merge the halves", () => ship.remove_block(door))
    if shut is not [:split(_)] or opened is not [:merged(_)] { panic("the bulkhead has one door") }
  }

  if ship.total_air() != air { panic("no air is lost before the breach") }
  hole = Cell(0, 1, 1)
  for _ in 0..11 {
    breached = timings.time("breach the whole station", () => ship.remove_block(hole))
    path =
      timings.time("find the leak from the far corner", () => ship.leak_path(station.inside.high))
    sealed = timings.time("patch the breach", () => ship.place_block(hole))
    if breached is not [:breached(_)] or sealed is not [:sealed(_)] {
      panic("the hull has one hole")
    }

    if path is not some([.., last]) or last != Cell(-1, 1, 1) { panic("the leak is at the hole") }
  }
}
