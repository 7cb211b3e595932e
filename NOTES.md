# Notes

## Open questions about the spec
None.

## Rules that must always hold
1. A room is sealed exactly when no path through open faces reaches space. A vent is a solid block, so it opens no face.
2. No edit or step makes air, or loses any but what it reports as lost. So splitting or merging sealed rooms preserves their total air to the unit.
3. Every open cell that isn't sealed has a leak path, which passes only through open cells, a face at a time, and ends in space. In a box of up to 2,048 chunks, it passes through the fewest chunks.
4. A room's volume is its number of cells, and each part of a split room gets its fair share of the air, to within one unit.
5. A game that follows the events and the steps' reports knows every room, with its volume and its air.
6. A call that's refused changes nothing, and no amount of air that a game passes ends the program.
7. An edit changes the cells of its region, and no others. It ends every vent there, and no others.
8. A step never fails, and changes no cell, id or volume. With 10,000 ducts it fits well within a frame, even while players build.
9. No duct passes air toward higher pressure, or past level. So a ship that's left alone comes to rest, and by then every room that has its own duct to space is empty.
10. A duct tries to pass its rate. Under a normal pressure, that's multiplied by the difference in pressure when the duct acts, and divided by the normal pressure, exactly, and then rounded up.
11. A normal pressure is at least 1, and changes only when the game sets it or takes it away. That moves no air, and changes no listed rate.
12. A ship that's saved and loaded with its vents and its normal pressure passes the same amounts through the same ducts.

## Other rules
- When the largest rooms of a merge are equal, the oldest keeps its id. When the largest parts of a split are equal, which keeps the id, and which gets an odd unit of air, is the same whenever the same edits are made from the same start. It may differ in a ship that was saved and loaded, and so may ids.
- An edit that changes no sealed room returns no events.
- A room's `cell` may move when an edit changes that room.
- `from_blocks` asks about each cell once, on the caller's thread. It goes a chunk at a time, and x changes fastest and z slowest, both among chunks and inside one.
- If a vent is refused for several reasons, the error is the first of these: outside the box, an open cell, a rate under 1.
