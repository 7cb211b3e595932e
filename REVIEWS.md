# Reviews

## 2027-01-08, of commit 0809525
One minor bug was found. Every room, volume, amount of air and flow was right.

### What was tried
- 5,300 random ships got 175 million edits, in batches. After each batch, a model written for this review checked the room of every cell, which cells have a leak path, the vents, the flows (4 million, with and without a normal pressure) and the lengths of ways to space. The ships were caves, cabins, checkerboards and tubes. Some 300 were also saved and loaded, and passed the same amounts.
- Air, rates and normal pressures of 1 and of the largest Int, cells and ids at the ends of Int, a box of one cell, and the longest boxes in y and z.
- Times of edits and leak paths in caves, checkerboards, combs and mazes of 16 million cells, and bench/vents/.
- Leak paths in empty hangars of 19 shapes that had two holes, and of 8 of those with one, against a search of every cell.

### Bug: a leak path across an empty hangar can pass through twice the fewest chunks
This hangar has a sawtooth roof and nothing in it. Its box has 1,024 chunks.
```stet
inside = Region(Cell(1, 1, 1), Cell(498, 12, 498))
var ship = Ship.from_blocks(Cell(500, 14, 500), c => not (inside.has(c) and c.y <= 5 + c.x % 16 / 2))
for hole in [Cell(448, 0, 479), Cell(163, 0, 13)] { _ = ship.remove_block(hole) }
path = ship.leak_path(Cell(445, 2, 237))
```
- **The right answer** passes through 17 chunks, to the hole at (448, 0, 479). README.md says that a path "passes through the fewest chunks … across an empty hangar in a box of up to 65,536 chunks". With only that hole, or with a flat roof, the package returns such a path, of 249 cells.
- **The package returned** 510 cells through 32 chunks, to the hole at (163, 0, 13).

With two random holes, about 7% of the paths in this hangar had too many chunks. It also happens under a ribbed or gabled roof, in a low hangar that slopes, and in a round tube 30 cells wide and 2,000 long (40 chunks for 35). Every path was a true way out, and with one hole each had the fewest chunks. The owner has said that a long path needn't go to the nearest hole, so it's only README.md's promise that's broken.

### For the owner to decide
The package does each of these as README.md or NOTES.md says, but they could hurt a game.
1. **A large room that leaks through a small one never empties.** This bears on the open question in NOTES.md, where "less than a unit short of level" sounds smaller than it is. A hangar of 100 x 100 x 100 has a duct to a closet of one cell, which has a duct to space, both of rate 1,000. The hangar keeps 1,000,000 air for good, though `way_to_space` shows its leak. That's 1% of a normal pressure of 100. At a normal pressure of 1, a full hangar never loses any air. It stops at the same amount with no normal pressure.
2. **A negative amount of air is a panic, and not an `AirError`.** `add_air(id, n)` ended the program when n was -1 at run time. A bad rate or normal pressure is refused with an error, and README.md says only that an amount "can't be negative".
3. **A large edit can miss a frame,** though SPEC.md says that a huge station updates within one. Filling one deck took 25 ms among the cabins of a station of 901 x 201 x 901, and 180 ms in caves of 1024 x 16 x 1024. No edit of one cell took over 7 ms.
4. **`ducts_of` and `way_to_space` each take 1 to 11 ms** with 10,000 ducts, even for a room that has few. A map that shows the leaks of 100 rooms would take 0.1 to 1 s.

## 2027-01-08, a second review, of commit 749f56d
This looked where the first review didn't. It found two minor bugs, both of speed, in unusual ships. No wrong answer, lost air or panic was seen.

### What was tried
- 24 ships were built a block at a time, by 200 million edits, in boxes of up to 2048 x 1024 x 2048, at their corners and inside. A game that followed the events agreed with `all_rooms()`, and the rooms agreed with a fresh load of the same blocks.
- The same was done to a ship that had first made a billion rooms, so that its ids passed 2^30 on the way.
- 12 ships got the same edits, vents, steps and leak paths in a plain build, a development build, one without AVX-512 on one core, and one for JavaScript. All gave the same answers.
- 78,000 leak paths in furnished stations with 1 to 10 holes were compared with a search of every cell. None had a loop, and the worst was three times the shortest.
- Times of steps with 10,000 ducts in tunnels that run each way, with edits between steps, and of taking down and rebuilding one large wall.
- The demo, and a new project that imports the package, copies a ship and tries to save one.

### Bug 1: a step with 10,000 ducts can take more than a frame
Take the winding tunnels of bench/vents/ships.stet, and give them a quarter turn:
```stet
Ship.from_blocks(medium, cell => not is_in_tunnel(Cell(cell.z, cell.y, cell.x)))
```
- **The right answer** is a step that "fits well within a frame", as TICKET.md requires. README.md says that the first step in tunnels takes up to 10 ms, and it does before they're turned.
- **The package took** about 35 ms for the first step, and as long for each `ducts_of` and `way_to_space`.

While players build, it can be every step. Put the turned tunnels in a box of 96 x 32 x 96, with 10,000 random ducts of one vent, along y between two rooms. Before each step, call `place_block` at 70 random cells whose coordinates are multiples of 16. (README.md's game has 70 edits a frame.) The median step took 17 to 19 ms, though those cells were solid already. With no edits it took 1 ms. When 70 open cells were instead filled and opened again before each step, with ducts along every axis, it took 20 ms in those tunnels and 4 ms in caves.

### Bug 2: rebuilding a large wall takes up to ten times as long after the first time
A hall has a wall, and behind that are 523,000 narrow crawlways.
```stet
size = Cell(1100, 1024, 2048)
inside = Region(Cell(1, 1, 1), size.minus(Cell(2, 2, 2)))
var ship = Ship.from_blocks(size, c => not inside.has(c) or c.x <= 8 or c.y % 2 == 0 or c.z % 2 == 0)
_ = ship.clear(Region(Cell(1, 1, 1), Cell(7, 1022, 2046)))
wall = Region(Cell(8, 1, 1), Cell(8, 1022, 2046))
for _ in 0..2 {
  _ = ship.clear(wall)
  _ = ship.fill(wall)
}
```
- **The right answer** is about the same time in each round, since the blocks are the same. README.md allows a few hundred microseconds for each chunk in the region, and this wall has 8,192.
- **The package took** 2.1 s to clear and 2.5 s to fill in the first round. In each later one it took 12 s and 27 s, which is over 3 ms a chunk.

In a box of 1024 x 256 x 1024, the fill went from 0.3 s to 1.8 s. With corridors 2 cells wide it about doubled in the larger box, and with wider ones it barely changed.

### For the owner to decide
1. **A leak path doesn't say where the hole is, and can lead away from one that's a step off.** The path runs on to the edge of the box, and its cells are all `:space`, inside the hull or out. "Nearest" is measured to that edge too, even for a short path. In a box of 256 x 256 x 256, take a hull from (4, 100, 100) to (100, 150, 150), one cell thick, with holes at (4, 125, 125) and (100, 125, 125). From (99, 125, 125), which touches the second hole, the path crosses the ship to the first. That's as README.md says, but a game that points its crew to leaks has to find the hull for itself.
2. **A game can't save the package's `Vent`, `Room` or `Cell` as JSON.** README.md says to keep those, but `is json.Json` on a record that holds one doesn't compile, and the game can't add the line that the error asks for. It has to copy them into types of its own, or save them with `is Bytes`, which compiles.
