# Notes

## Open questions about the spec
None.

## Rules that must always hold
1. A room is sealed exactly when no path through open faces reaches space. A vent is a solid block, so it opens no face.
2. Splitting or merging sealed rooms preserves their total air to the unit. Air never appears, and never goes without an event or a step's report that says so.
3. Every reported leak path passes only through open cells, a face at a time, and ends in space. Every open cell that isn't sealed has one.
4. A room's volume is its number of cells, and each part of a split room gets its fair share of the air, to within one unit.
5. A game that follows the events and the steps' reports knows every room, with its volume and its air.
6. A call that's refused changes nothing.
7. An edit changes the cells of its region, and no others. It ends every vent there, and no others.
8. A step makes no air, and loses only what it reports as going to space. It never fails, and changes no cell, id or volume.
9. No duct passes air toward higher pressure, or past level, with or without a normal pressure. So a ship left alone comes to rest.
10. A ship that's saved and loaded with its vents and its normal pressure passes the same amounts through the same ducts.
11. Under a normal pressure, a duct tries to pass its rate times the difference in pressure when it acts, divided by the normal pressure. That's exact, and then rounded up. With none, it tries to pass its rate.
12. A room that has its own duct to space, and gets no more air, is empty in the end.
13. A normal pressure is at least 1, and changes only when the game sets it or takes it away. That moves no air, and changes no listed rate.
14. No amount of air that a game passes ends the program.
15. In a box of up to 2,048 chunks, a leak path passes through the fewest chunks.
16. A step with 10,000 ducts fits well within a frame, even while players build.

## Other rules
- A cell is solid or open, and a face is open when the cells on both sides are. No block is open on only some faces.
- A room's id is never used again once the room is gone. A patched room gets a new one.
- When the largest rooms of a merge are equal, the oldest keeps its id. When the largest parts of a split are equal, which keeps the id, and which gets an odd unit of air, is the same whenever the same edits are made from the same start. It may differ in a ship that was saved and loaded, and so may ids.
- An edit that changes no sealed room returns no events. No room is in more than one event of an edit.
- A room's `cell` may move when an edit changes that room.
- `take_air` takes all that was asked for, or none.
- `from_blocks` asks about each cell once, on the caller's thread. It goes a chunk at a time, and x changes fastest and z slowest, both among chunks and inside one.
- If a vent is refused for several reasons, the error is the first of these: outside the box, an open cell, a rate under 1.
- Asking for a way to space gives none for a room that has no way, and fails only for a room that's gone.
