# airtight

This is a Stet package for games in which players build spaceships out of blocks. It keeps track of which rooms are sealed while they build. It gives you each room's volume and air, tells you when rooms split, merge or are breached, and finds a path to any leak. Vents let air seep out over time. A typical edit takes about a microsecond, even in a station of hundreds of millions of cells.

A ship lives in a *box* of *cells*, and everything outside the box is *space*. Each cell is either a solid block or open, so no block is open on only some faces. Air moves between open cells that share a face. A *room* is a connected set of open cells from which air can't reach space, and every other open cell counts as space.

The package divides the box into *chunks*, which are cubes of 16 x 16 x 16 cells. You never handle one, but some limits are given in them. To count a box's chunks, divide each side by 16, round up, and multiply. A box can have up to 2^20 chunks, as 2048 x 1024 x 2048 does.

## Using it
Add the package to your project with `stet add PATH_TO_THIS_FOLDER games/airtight`. **Your first build is slow.** With `stet add`, it takes about half a minute on four cores, as Stet checks the whole package. Later builds reuse that work.

Make a `Ship`, and tell it whenever a player places or removes blocks. Each such *edit* returns *events* that say what became of the rooms. This program builds a cabin, fills it with air, divides it, and then springs two kinds of leak.

```stet
import games/airtight { Cell, Region, Ship }

fn main() {
  // Build a solid hull, and hollow out a cabin.
  var ship = Ship(Cell(64, 16, 64))
  _ = ship.fill(Region(Cell(10, 2, 10), Cell(20, 6, 15)))
  _ = ship.clear(Region(Cell(11, 3, 11), Cell(19, 5, 14)))

  bunk = Cell(12, 3, 12)
  cabin = ship.room_at(bunk) else panic("the hull is sealed")
  ship.add_air(cabin.id, 8000)

  // Each edit returns what it did to the rooms. This wall leaves 72 cells and 24.
  for event in ship.fill(Region(Cell(13, 3, 11), Cell(13, 5, 14))) {
    if event is :split(split) {
      for room in split.after { Console.print("{room.volume} cells hold {room.air} air") }
    }
  }

  for event in ship.remove_block(Cell(10, 3, 12)) { Console.print("lost {event.air_lost()} air") }
  if ship.leak_path(bunk) is some(path) { Console.print("it left by {path[..3]}") }

  // A cracked plate leaks slowly, and leaves the other cabin sealed.
  ship.set_vent(Cell(20, 3, 12), :x, 50)
  for flow in ship.step_air() { Console.print("{flow.amount} air seeped through {flow.duct}") }

  // With a normal pressure, a leak tails off as the cabin's pressure falls.
  ship.set_normal_pressure(40)
  for _ in 0..2 { Console.print("then {ship.step_air().sum(flow => flow.air_lost())} more") }
  if ship.way_to_space(cabin.id) is some([.., crack]) { _ = ship.place_block(crack.cell) }
  Console.print("patched with {ship.total_air()} air left")
}
```
It prints this:
```text
72 cells hold 6000 air
24 cells hold 2000 air
lost 2000 air
it left by [(12, 3, 12), (11, 3, 12), (10, 3, 12)]
50 air seeped through (20, 3, 12)
then 104 more
then 102 more
patched with 5744 air left
```

demo/ draws a ship's deck as it's rebuilt and holed, and shows a slow leak being found and patched. Build it with `stet build demo/main.stet -o tmp/demo`, and run `tmp/demo`.

## Rooms and air
| Call | What it does |
|-|-|
| `Ship(size)` | Makes a ship with no blocks. Its box starts at (0, 0, 0), and can't grow. |
| `Ship.from_blocks(size, is_solid)` | Makes a ship from a test of each cell. Its rooms have no air. |
| `place_block(cell)`, `remove_block(cell)` | Edits one cell, and returns the events. A door is a block that comes and goes. |
| `fill(region)`, `clear(region)` | Edits a box of cells as one change. `Region(a, b)` includes both corners. |
| `place_at(cell)` | Returns `:solid`, `:space` or `:room(room)`. `room_at(cell)` and `is_open(cell)` answer parts of that. |
| `room(id)`, `all_rooms()` | Return sealed rooms. A `Room` has an `id`, a `volume`, its `air` and one `cell` that's in it, as they were when you asked. |
| `add_air(id, amount)`, `take_air(id, amount)`, `total_air()` | Air is a whole number, in any unit that you like. An amount may be 0, but a negative one is refused. |
| `leak_path(cell)` | Returns the open cells from there to just outside the box, or none if the cell is solid or sealed. |

| Event | What happened |
|-|-|
| `:sealed(room)` | A new room, with no air, was dug out or walled off from space. |
| `:resized(room)` | A room gained or lost cells, and kept its air. |
| `:split(split)` | The room `split.before` became the rooms `split.after`, which share its air by volume. The largest keeps its id. |
| `:merged(merge)` | The rooms `merge.before` became `merge.after`, which has all their air, and the id of the largest. |
| `:breached(room)` | A room was opened to space, and lost its air at once. Its cells are now `:space`. |
| `:filled(room)` | Blocks took a room's last cell, and its air was lost. |

A box that has no cells or too many chunks fails with `BadSize`, and an edit that reaches outside the box fails with `OutOfBounds`. The air calls fail with an `AirError` if the room is gone, if the amount is negative, if the room has too little, or if the ship's total wouldn't fit in an Int. The error is the first of those that applies. A call that fails changes nothing.

## Leak paths
A leak path isn't always the shortest. But **in a box of up to 2,048 chunks, it always passes through the fewest chunks,** whatever the ship's shape and whatever is in it. A chunk counts each time that the path enters it. Boxes of 512 x 32 x 512 and 256 x 128 x 256 each have just that many.

In a larger box, all that's promised is a true way out. It's usually as good if the hole is near or across an empty hangar, but a long path may pass over the nearest hole for one that's several times as far.

**A path is measured to the edge of the box, and not to the hull.** So it can lead away from a hole that's a step off. Say that a hull runs from x = 4 to x = 100 along the middle of a box of 256 x 256 x 256, and has a hole in the middle of each end. From x = 99, the path crosses the whole ship and leaves by the hole at x = 4. That way reaches the edge in 7 chunks, and the other would take 8.

## Vents
A *vent* is a solid cell that passes air over time, as a cracked plate, a grille or a door left ajar does. To the calls above it's a block, so a room whose only way out is a vent is still sealed. An edit ends every vent in its region: placing a block patches one, and removing one opens the cell.

A *duct* is an unbroken straight row of vents that all have the row's axis. It has the lowest of their rates, and is known by its lowest cell. Its ends are the two cells just beyond the row. It's *idle* if an end is solid, both are space, or both are in one room. `all_vents`, `step_air` and `ducts_of` go in the order of cells: by z, then y, then x.

| Call | What it does |
|-|-|
| `set_vent(cell, axis, rate)` | Makes a solid cell a vent, or replaces its axis and rate. The axis is `:x`, `:y` or `:z`, and the rate is the most air that passes in a step, unless the ship has a normal pressure. It fails with a `VentError` if the cell is outside the box or open, or the rate is under 1. |
| `all_vents()` | Returns each `Vent`, with its `cell`, `axis` and `rate`. |
| `set_normal_pressure(normal)` | Sets or changes the ship's normal pressure, or takes it away if given `none`. It moves no air, and fails with `PressureTooLow` for a number under 1. |
| `normal_pressure()` | Returns it, or none. A new ship has none, and edits leave it as it is. |
| `step_air()` | Advances the air by one step, and returns a `Flow` for each duct that passed any. That has the `duct`'s cell, the `giver`'s id, the `receiver` and the `amount`. Its `air_lost()` is what went to space. |
| `ducts_of(id)` | Returns a room's ducts that aren't idle. A `Duct` has its `cell`, its `rate`, its `end` in this room, and what it `leads_to`. |
| `way_to_space(id)` | Returns a chain of as few ducts as possible from a room to space, whatever the pressures, or none. Each is seen from the room that the last one led to. |

A `receiver` or a `leads_to` is `:space` or `:room(id)`. The last two calls fail with `:no_such_room` if the room is gone.

In a step, ducts act one at a time, and each sees what the earlier ones did. A room's pressure is its air divided by its volume, and space's is 0. A ship's *normal pressure* is the air in each cell of a room that's comfortably full.
- With no normal pressure, a duct tries to pass its rate.
- With one, it tries to pass its rate, times the difference in pressure between its ends, divided by the normal pressure. That's worked out exactly and rounded up, and it's more than the rate if the ends differ by more than normal. Vents and ducts are still listed with the rates that you gave.

From a room to space, a duct passes that much, or all the room's air if that's less. Between two rooms, it passes the most whole units, up to that much, that leave the giver's pressure no lower than the receiver's. So no duct passes air past level, even under a normal pressure, and a ship that's left alone comes to rest.

**Only a room with its own duct to space is sure to empty.** A room that leaks through an empty one can keep up to its own volume divided by the empty room's, rounded up, in units of air. It keeps that for good, though `way_to_space` still shows its leak, and rooms further back can keep more. So a hangar of a million cells, behind a closet of one, keeps up to 1,000,000 air. At a normal pressure of 1 that's all it had, but at 100,000 it's a thousandth of a percent. A finer unit of air makes this matter less.

## Saving a ship
To save a ship, keep its blocks, its vents, its normal pressure, and each room's `cell` and `air`. To load it, call `from_blocks`, then `add_air` for the room at each of those cells, `set_vent` for each vent, and `set_normal_pressure`.

The package's `Cell`, `Vent` and `Room` can't be written as JSON. To save them that way, copy them into types of your own.

## How it works
You don't need this section to use the package.
- Each chunk has a bit mask of its open cells. A mask is usually kept in 64 bytes, as shared layers and the cells that differ from them (src/blocks.stet). A flood on a whole layer at a time finds the chunk's *pockets*, which are the sets of open cells that are connected inside it (src/mask.stet). A cell's pocket is found from the pockets' bounds, or else by a flood (src/lookup.stet).
- Pockets in neighboring chunks are linked if their face masks overlap (src/pockets.stet, src/links.stet). A room is a connected set of pockets, none of which touches the edge of the box.
- A small room's pockets are labeled with its id. A vast room's are grouped into *districts*, which make a far smaller graph, so no edit has to sweep its pockets (src/districts.stet, src/zoning.stet).
- An edit relabels only the pockets that it touches. Removing blocks can only join rooms (src/opening.stet), and placing them can only divide rooms (src/closing.stet). The cells around a new block usually show that it divides nothing. Otherwise searches race outward from the cut, and stop when just one is left (src/race.stet).
- airtight.stet lists the calls. src/edits.stet turns what an edit did to the pockets into events, and src/rooms.stet keeps the rooms and their air.
- For a leak path, src/route.stet chooses the pockets, and src/leak.stet walks through their cells.
- src/vents.stet keeps the vents and their rows. A step looks up the room at each end of each row (src/ducts.stet, src/pocket_cache.stet), and then passes the air (src/seepage.stet).

## Speed
These are median times on four cores of a shared AMD EPYC, where they vary by about a quarter with its other work. Only loading uses more than one core. Build a benchmark as in `stet build bench/game/main.stet -o tmp/game`.

bench/game/ plays a long game in a station of 900 x 200 x 900 cells that has some 60,000 rooms. Each frame has 70 edits, 200 lookups and 100 changes of air, and one in a hundred also has a breach and ten leak paths.

| The long game | It takes |
|-|-:|
| Load it, and give every room air | 0.13 s |
| Play 10,000 frames | 1.6 s |
| The slowest frame | 3.8 ms |
| Peak memory | 29 MB |

bench/main.stet takes a size, as in `1024 256 1024`. Its station fills its box with cabins whose doors are all open, so that it's one room.

| Station | 512 x 128 x 512 | 1024 x 256 x 1024 | 2048 x 1024 x 2048 |
|-|-:|-:|-:|
| Place a block | < 1 us | < 1 us | 1 us |
| Remove a block | < 1 us | < 1 us | < 1 us |
| Shut a closet's door | 1 us | 1 us | 1 us |
| Split the station in half | 11 us | 40 us | 380 us |
| Merge the halves | 2 us | 8 us | 90 us |
| Breach the whole station | 4 us | 14 us | 190 us |
| Patch that breach | 13 us | 60 us | 720 us |
| Find the leak from the far corner | 0.1 ms | 0.2 ms | 1.6 ms |
| Load it | 0.12 s | 0.9 s | 15 s |
| Peak memory | 5 MB | 16 MB | 195 MB |

Loading calls your `is_solid` for every cell, on one core, and that's most of these load times. One that just reads a bit, as the game's does, is far faster. `fill` and `clear` take 5 to 40 microseconds for each chunk of cabins in their region, or a few hundred in a chunk that has hundreds of pockets. So one that covers a whole station takes many frames. A leak path across a vast empty hangar, or through 2,048 chunks of caves, can take 5 to 10 ms, as it searches further for the nearest hole. bench/unusual/ times a tiny ship, caves, a checkerboard and an empty box.

bench/vents/ has 10,000 ducts in the game's station, in caves, in winding tunnels, and through walls of up to 100 cells in the largest box. A step takes 1 to 2 ms in each, and a normal pressure adds about 0.2 ms, even with the largest numbers. The first step takes no longer, whichever way the tunnels run, since `set_vent` spends up to a few microseconds to find the pocket at each end. After an edit, the next step finds them again in just its chunks, so 70 edits add less than a millisecond. `ducts_of` and `way_to_space` look at every duct in the ship, and take about as long as a step, so don't call them for every room in every frame. Replacing or ending a vent takes time for each other vent in its duct.

## What's proved, and what isn't
Stet's compiler proves the package's *claims* for every input, while a test only tries some. Unless it says otherwise, each proof is about calls that return. None says that an edit or a step can't panic or run forever, and indexes and sums keep their run-time checks where they aren't proved safe. `stet prove --list-claims` lists the claims. Their terms are defined in src/rules.stet and src/proofs/.

**These are proved of a ship's calls.** An edit is `fill`, `clear`, `place_block` or `remove_block`.
- `Ship(size)` is refused exactly when the box has no cells or too many chunks. Otherwise the ship has that box, no air and no normal pressure.
- An edit is refused exactly when it reaches outside the box, and then it changes nothing. Otherwise it makes every cell of its region solid, or open, and changes `is_open` nowhere else.
- `place_at` says `:solid` exactly where `is_open` is false, and any room that it returns is the one that `room_at` and `room(id)` do.
- `all_rooms()` lists just the rooms that `room(id)` finds, in the order of their ids, and `total_air()` is the sum of their air.
- An edit's events agree with `room(id)`, both before the edit and after it. A room that no event names is unchanged, no room is in two events, and no id is used again.
- In every split or merge, the rooms have the same total air afterward as before, to the unit, and the largest keeps the id. In a split, each part's share is less than one unit from its exact share by the volumes in the event.
- An edit lowers `total_air()` by exactly what its `:breached` and `:filled` events report, and never raises it. A resized room keeps its air, and a `:sealed` one has none.
- `add_air` and `take_air` fail exactly as described above, with that error, and then change nothing. Otherwise they change that room's air and the total by the amount, and no other room or cell. They never panic, whatever the id and the amount.
- `set_vent` fails exactly as described above, and then changes nothing. Otherwise it sets that vent, and changes no other vent, cell or room. An edit takes the vents in its region off `all_vents()`, and no others.
- `set_normal_pressure` fails exactly for a number under 1, and then changes nothing. Otherwise `normal_pressure()` returns what it was given, and nothing else changes. No other call changes the normal pressure.
- A step lowers `total_air()` by exactly what it reports as going to space, and changes each room's air by exactly what its flows say. It changes no cell, vent, id or volume.
- Every flow passes some air. Just after one between two rooms, the giver's pressure is no lower than the receiver's, though later ducts in that step may change that.
- `ducts_of` and `way_to_space` fail exactly when the room is gone.

**These are proved of its parts,** for one chunk at a time:
- A flood finds just the cells that its start leads to, a face at a time.
- A mask's volume is its number of cells, and its face masks have just its cells on those sides. The same bit of two faces that meet stands for cells that touch.
- The packed blocks give back the mask that was stored, and changing one chunk leaves the others alone.
- When a block is placed without a flood, its open neighbors still lead to one another, even those in other chunks.

**The formula for what one duct passes is proved** to give just the amount described above, with or without a normal pressure, and never to overflow. For a duct to space, that's at least one unit if the room has any air.

**A leak path is checked on every call,** to see that it starts at the cell that you gave, moves a face at a time through open cells, and ends outside the box. A wrong path would panic, and never be returned. There's a path, or a panic, exactly where `place_at` says `:space`.

**The rest is only tested.** The proofs don't cover how pockets are joined into rooms, how vents are joined into ducts, or how a step applies the formula. So it's only tested that:
- a room is sealed exactly when no path reaches space
- an edit splits, merges or breaches the right rooms, and their volumes and cells are true
- a new ship has the blocks that you gave it
- a leak path is found whenever there is one, and is as short as is said above
- vents make the right ducts, with the right rates and ends, and both are listed in order
- a step moves air only through ducts, so a patched vent stops leaking and a room with no duct keeps its air
- every duct that should pass air does so, in order and by the formula's amount
- a ship that's left alone comes to rest, with no air in any room that has a duct to space, and no more than is said above in a room behind an empty one
- a ship that's saved and loaded passes the same amounts
- a way to space is found whenever there is one, is a real chain of ducts, and has the fewest

The tests work in these ways, and AGENTS.md says how to run them.
- Thousands of random edits are compared with a plain model that floods every cell (tests/model.tests), and the air and the events are checked after each. That includes boxes with an inner chunk, and with districts of up to 32 pockets. Ships of some 300 chunks get 260,000 more edits, each checked by the cells around it, with a full comparison now and then.
- Routes to a leak are compared with a plain search (support/route_model.stet), in hangars of many shapes, cabins and caves.
- Ducts, flows and ways to space are compared with a model that moves air a unit at a time, with and without a normal pressure (tests/vent_model.tests).
- The scripts in test/ try the largest and the longest boxes, a vast hangar and a round one, 10,000 ducts, a duct of a million vents, and the sample above in a new project. They also check that neither a first step nor one after edits takes much longer than any other, and that a large wall is as quick to rebuild each time. slow/largest_wall.stet does that for a wall in front of up to 522,753 crawlways, and has to be built and run by hand.
