# Reviews

## 2027-01-08, of commit 0809525
One minor bug was found. Every room, volume, amount of air and flow was right.

### What was tried
- 5,300 random ships got 175 million edits, in batches. After each batch, a model written for this review checked the room of every cell, which cells have a leak path, the vents, the flows (4 million, with and without a normal pressure) and the lengths of ways to space. The ships were caves, cabins, checkerboards and tubes. Some 300 were also saved and loaded, and passed the same amounts.
- Air, rates and normal pressures of 1 and of the largest Int, cells and ids at the ends of Int, a box of one cell, and the longest boxes in y and z.
- Times of edits and leak paths in caves, checkerboards, combs and mazes of 16 million cells, and bench/vents/.
- Leak paths in empty hangars of 19 shapes that had two holes, and of 8 of those with one, against a search of every cell.

### Bug: a leak path across an empty hangar can pass through twice the fewest chunks
This hangar has a sawtooth roof and nothing in it. Its box has 1,024 chunks.
```stet
inside = Region(Cell(1, 1, 1), Cell(498, 12, 498))
var ship = Ship.from_blocks(Cell(500, 14, 500), c => not (inside.has(c) and c.y <= 5 + c.x % 16 / 2))
for hole in [Cell(448, 0, 479), Cell(163, 0, 13)] { _ = ship.remove_block(hole) }
path = ship.leak_path(Cell(445, 2, 237))
```
- **The right answer** passes through 17 chunks, to the hole at (448, 0, 479). README.md says that a path "passes through the fewest chunks … across an empty hangar in a box of up to 65,536 chunks". With only that hole, or with a flat roof, the package returns such a path, of 249 cells.
- **The package returned** 510 cells through 32 chunks, to the hole at (163, 0, 13).

With two random holes, about 7% of the paths in this hangar had too many chunks. It also happens under a ribbed or gabled roof, in a low hangar that slopes, and in a round tube 30 cells wide and 2,000 long (40 chunks for 35). Every path was a true way out, and with one hole each had the fewest chunks. The owner has said that a long path needn't go to the nearest hole, so it's only README.md's promise that's broken.

### For the owner to decide
The package does each of these as README.md or NOTES.md says, but they could hurt a game.
1. **A large room that leaks through a small one never empties.** This bears on the open question in NOTES.md, where "less than a unit short of level" sounds smaller than it is. A hangar of 100 x 100 x 100 has a duct to a closet of one cell, which has a duct to space, both of rate 1,000. The hangar keeps 1,000,000 air for good, though `way_to_space` shows its leak. That's 1% of a normal pressure of 100. At a normal pressure of 1, a full hangar never loses any air. It stops at the same amount with no normal pressure.
2. **A negative amount of air is a panic, and not an `AirError`.** `add_air(id, n)` ended the program when n was -1 at run time. A bad rate or normal pressure is refused with an error, and README.md says only that an amount "can't be negative".
3. **A large edit can miss a frame,** though SPEC.md says that a huge station updates within one. Filling one deck took 25 ms among the cabins of a station of 901 x 201 x 901, and 180 ms in caves of 1024 x 16 x 1024. No edit of one cell took over 7 ms.
4. **`ducts_of` and `way_to_space` each take 1 to 11 ms** with 10,000 ducts, even for a room that has few. A map that shows the leaks of 100 rooms would take 0.1 to 1 s.
