# Notes

## Open questions about the spec
SPEC.md is a brief, and leaves these open. Each has the answer that the package gives today.

- **Where does space begin?** A ship is built inside a box whose size is fixed when it's made, and everything outside the box is space.
- **How fast does a breached room empty?** At once. Its cells become part of space, so every room that's listed is sealed, and an event says how much air was lost.
- **Can a block be open on only some faces?** No. A cell is solid or open, and a face is open when the cells on both sides are. A door is a block that the game places and removes.
- **Does a leak path have to be the shortest?** No, since finding that one would take longer than a frame in a huge station. README.md says how close it comes. A long path may go to a hole that isn't the nearest. The worst seen were 623 cells instead of 444 among cabins, and 2,729 instead of 765 in a hangar that fills the largest box. Always searching for the fewest chunks would take 6 ms a path in a station of 1024 x 256 x 1024, and 140 ms in the largest, instead of 0.3 and 1.6.
- **What happens to the air when a room's last cell is filled?** It has nowhere to go, so it's lost, and an event says how much.

## Rules that must always hold
1. A room is sealed exactly when no path through open faces reaches space.
2. Splitting or merging sealed rooms preserves their total air to the unit. Air never appears, and never goes without an event that says so.
3. Every reported leak path passes only through open cells, a face at a time, and ends in space. Every open cell that isn't sealed has one.
4. A room's volume is its number of cells, and each part of a split room gets its fair share of the air, to within one unit.
5. A game that follows the events knows every room, with its volume and its air.
6. A call that's refused changes nothing.
7. An edit changes the cells of its region, and no others.

## Other rules
- A room's id is never used again once the room is gone. A patched room gets a new one.
- When the largest rooms of a merge are equal, the oldest keeps its id. When the largest parts of a split are equal, which keeps the id, and which gets an odd unit of air, is the same whenever the same edits are made from the same start. It may differ in a ship that was saved and loaded, and so may ids.
- An edit that changes no sealed room returns no events. No room is in more than one event of an edit.
- A room's `cell` may move when an edit changes that room.
- `take_air` takes all that was asked for, or none.
- `from_blocks` asks about each cell once, on the caller's thread. It goes a chunk at a time, and x changes fastest and z slowest, both among chunks and inside one.
