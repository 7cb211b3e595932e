# airtight

A Stet package that tracks the sealed rooms of a block spaceship while players rebuild it. It gives you each room's volume and air, tells you when rooms split, merge or are breached, and finds a path to any leak. A typical edit takes about ten microseconds, even in a station of hundreds of millions of cells.

## Using it
Add the package to your project with `stet add PATH_TO_THIS_FOLDER games/airtight`.

```stet
import games/airtight { Cell, Region, Ship }

fn main() {
  // A ship lives in a box of cells, and everything outside the box is space.
  var ship = Ship(Cell(64, 16, 64))
  _ = ship.fill(Region(Cell(10, 2, 10), Cell(20, 6, 15)))
  _ = ship.clear(Region(Cell(11, 3, 11), Cell(19, 5, 14)))

  bunk = Cell(12, 3, 12)
  cabin = ship.room_at(bunk) else panic("the hull is sealed")
  ship.add_air(cabin.id, 8000)

  // Each edit returns what it did to the rooms. This wall leaves 72 cells and 24.
  for event in ship.fill(Region(Cell(13, 3, 11), Cell(13, 5, 14))) {
    if event is :split(split) {
      for room in split.after { Console.print("{room.volume} cells hold {room.air} air") }
    }
  }

  for event in ship.remove_block(Cell(10, 3, 12)) { Console.print("lost {event.air_lost()} air") }
  if ship.leak_path(bunk) is some(path) { Console.print("it left by {path[..3]}") }
}
```
```text
72 cells hold 6000 air
24 cells hold 2000 air
lost 2000 air
it left by [(12, 3, 12), (11, 3, 12), (10, 3, 12)]
```

demo/ draws a ship's deck as it's rebuilt and holed. Build it with `stet build demo/main.stet -o tmp/demo`, and run `tmp/demo`.

| Call | What it does |
|-|-|
| `Ship(size)` | Makes a ship with no blocks. Its box starts at (0, 0, 0), and can't grow. |
| `Ship.from_blocks(size, is_solid)` | Makes a ship from a test of each cell. Its rooms have no air. |
| `place_block(cell)`, `remove_block(cell)` | Edits one cell, and returns the events. A door is a block that comes and goes. |
| `fill(region)`, `clear(region)` | Edits a box of cells as one change. `Region(a, b)` includes both corners. |
| `place_at(cell)` | Returns `:solid`, `:space` or `:room(room)`. `room_at(cell)` and `is_open(cell)` answer parts of that. |
| `room(id)`, `all_rooms()` | Return sealed rooms. A `Room` has an `id`, a `volume`, its `air` and one `cell` that's in it, as they were when you asked. |
| `add_air(id, amount)`, `take_air(id, amount)`, `total_air()` | Air is a whole number, in any unit that you like. An amount can't be negative. |
| `leak_path(cell)` | Returns the open cells from there to just outside the box, or none if the cell is solid or sealed. The path is direct, but not always the shortest. |

| Event | What happened |
|-|-|
| `:sealed(room)` | A new room, with no air, was dug out or walled off from space. |
| `:resized(room)` | A room gained or lost cells, and kept its air. |
| `:split(split)` | The room `split.before` became the rooms `split.after`, which share its air by volume. The largest keeps its id. |
| `:merged(merge)` | The rooms `merge.before` became `merge.after`, which has all their air, and the id of the largest. |
| `:breached(room)` | A room was opened to space, and lost its air at once. Its cells are now `:space`. |
| `:filled(room)` | Blocks took a room's last cell, and its air was lost. |

An edit that reaches outside the box fails with `OutOfBounds`. The air calls fail with an `AirError` if the room is gone, if it has too little, or if the ship's total wouldn't fit in an Int. A box can have up to 2^20 chunks, as 2048 x 1024 x 2048 does, and a larger one fails with `BadSize`.

To save a ship, keep its blocks, and each room's `cell` and `air`. To load it, call `from_blocks`, and then `add_air` for the room at each of those cells.

## How it works
- The box is divided into chunks of 16 x 16 x 16, each with a bit mask of its open cells. A flood on 64 cells at a time finds the chunk's *pockets* (src/mask.stet).
- Pockets in neighboring chunks are linked if their face masks overlap (src/shape.stet, src/graph.stet). A room is a connected set of pockets, none of which touches the edge of the box.
- An edit relabels only the pockets that it touches. Removing blocks can only join rooms, and placing them can only divide rooms. To see whether it has, searches race outward from the cut, and stop when just one is left (src/search.stet).
- src/rooms.stet keeps the rooms and their air, and src/leak.stet finds paths.

## Speed
These are median times on one core of an AMD EPYC. The station fills its box with cabins whose doors are all open, so that it's one room. Build the benchmark with `stet build bench/main.stet -o tmp/bench`, and run `tmp/bench 1024 256 1024`.

| Station | 512 x 128 x 512 | 1024 x 256 x 1024 | 2048 x 1024 x 2048 |
|-|-:|-:|-:|
| Place a block | 6 us | 9 us | 10 us |
| Remove a block | 2 us | 2 us | 2 us |
| Shut a closet's door | 4 us | 4 us | 4 us |
| Split the station in half | 0.6 ms | 11 ms | 116 ms |
| Merge the halves | 0.2 ms | 3 ms | 51 ms |
| Breach the whole station | 0.5 ms | 6 ms | 83 ms |
| Patch that breach | 0.6 ms | 8 ms | 110 ms |
| Find the leak from the far corner | 0.4 ms | 3 ms | 45 ms |
| Load it | 0.15 s | 1.3 s | 22 s |

So up to the middle size, which takes about 110 MB, even a door that changes the whole station fits in a frame at 60 Hz. Past that, such a door takes several frames. `fill` and `clear` also take a few microseconds for each chunk in their region.

## What's proved, and what isn't
**Proved,** for calls that return:
- In every split or merge event, the rooms have the same total air afterward as before, to the unit. In a split, each part's share is less than one unit from its exact share by volume.
- A ship's total air is the sum of its rooms' air. `fill` and `clear` lower it by exactly what their `:breached` and `:filled` events report, and never raise it.
- If `fill` or `clear` is refused, it changes nothing.

**Checked on every call:** a leak path starts at the cell that you gave, moves a face at a time through open cells, and ends outside the box. A wrong path would panic, and never be returned.

**Only tested:** that a room is sealed exactly when no path reaches space, which rooms an edit splits or merges, their volumes, that a leak path is found whenever there is one, and that the events tell you of every change. The tests compare thousands of random edits with a plain model that floods every cell (tests/model.tests). The flooding and the graph are written for speed, and their indexes and sums keep their run-time checks where those aren't proved safe.
