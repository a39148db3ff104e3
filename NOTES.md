# Notes

## Open questions about the spec
- **What if someone else changes NAME-unsaved.json during the run?** The ticket says to keep to one name, and also that no drawing may be lost or destroyed. The changed file is left to them, and the copy moves to the next free name.

## Rules that must always hold
1. A route never passes from one branch of a switch directly into the other.
2. Routes that share a section are always listed as conflicting.
3. A signal applies only to trains traveling in the direction it faces.
4. Every route through the station is listed, with the position of every switch on it.
5. A route that runs through the work area is never shown as available.
6. My drawing is never lost or damaged, and saving it never destroys another.
7. Every route, switch position and section is in the briefing, within 76 columns.

## Other rules
- Work closes whole sections, and a route is lost if it uses any part of one. It isn't lost just because its train would wait on closed track.
- A route with no next signal runs to the track's end, and is listed with that end's name.
- Overlaps and flank protection don't count. Routes conflict only when they share a section.
- Every train runs east or west, so there are no reversing loops or triangles.
- A switch is normal for its level branch, and reverse for its sloping one. If two branches slope, they're left and right as a driver facing them sees them.
- Lines that meet at a point and all run straight on are a plain crossing, until they're made a slip, which counts as two switches.
- Two sloping rails that cross between tracks always share a section. A joint there parts the upper half from the lower.
- A signal stands on level track, and doesn't divide it. Without a joint it's drawn hollow, and the routes on both sides of it conflict.
- A route uses the sections from its first signal up to its last, and not the one where the train waits.
- Paint on a joint closes the sections on both sides.
- In the diagram, paint covers a crossing that has no joint, but never a switch or a track end. A painted joint or signal keeps its symbol, in the paint's color. The cells to its left and right show ▓, even beside a sloping rail, except where a switch or a track end stands. If one stands on both sides, paint covers the symbol.
- If a train from a track end can reach a closed section without passing a signal, the screen and the briefing warn of it.
- Signals, switches and track ends keep their names, which have to differ from each other, but may be the same as a section's or a route's. A new one gets the lowest free number.
- Where one edit removes exactly one track end and makes exactly one, the new end takes the old one's name.
- Sections (T1, T2 …) are numbered from the west, and routes (R1, R2 …) eastbound first. Drawing can renumber them, but painting can't.
- With more than 10,000 routes, none are listed and no briefing is printed. Each pair of switches between two signals can double the count.
- The warning and the selected route's details share at most 7 rows of the screen, and end in … if they're cut. The briefing has both in full.
- Whenever the table of conflicts has rows or columns out of sight, it says which are shown, as in "Rows 1-15 of 20, columns 1-20 of 20". Those are places in the table, and not the routes' numbers.
- The sheet has columns and rows from -999 to 999.
- Undo goes back 1,000 edits, or fewer in a station of over 2,000 rails.
- A change is saved within half a second of being made, even while more keys wait. If an edit is under way then, the save follows that edit. A hangup or another signal drops the keys that are still waiting at the next save.
- The plan is also saved at Ctrl-Z and at exit. If something else has changed the file, it isn't overwritten.
- A plan that can't be saved to its own file is saved just as promptly to NAME-unsaved.json in the working folder, or to the first free name of NAME-unsaved-2.json, NAME-unsaved-3.json and so on. The run keeps to that name, goes on trying the plan's own file, and never deletes the copy.
- The warning and the message at exit name the copy, and quitting with the plan unsaved exits with 1. The plan is printed as JSON at exit only if the copy can't be saved either.
- A file isn't opened if it has fields that this version doesn't know, or if its path goes through a link that leads out of the working folder. Its real path works.
- `p` writes NAME-briefing.txt in the working folder, and replaces an earlier one. A diagram wider than 76 columns is printed in parts that overlap, so that each name of up to 66 columns is whole in one of them. A name that has no room in it is listed below, with its column and row.
- In the briefing a wide letter counts as two columns. What doesn't fit goes on in indented lines, broken between names. Only a name of over 74 columns is itself broken.
- A table of routes that fits has a line for each route. In one that doesn't, each cell goes on under its own title, and the next starts where it ends, or below. A name that's wider than its column runs over it.
- A name that's cut by the edge of the screen or of a printed part has … there.
