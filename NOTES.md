# Notes
README.md explains the terms, and gives the main rules and the known limits.

## Rules that must always hold
1. A route never passes from one branch of a switch directly into the other.
2. Routes that share a section are always listed as conflicting.
3. A signal applies only to trains traveling in the direction it faces.
4. Every route through the station is listed, with the position of every switch on it.
5. A route that runs through the work area is never shown as available.
6. My drawing is never lost or damaged, whatever happens to its file while the editor is open, and saving it never destroys another. README.md's last limit is a known gap in this.
7. Every route, switch position and section is in the briefing, within 76 columns.
8. Every journey is listed, and it's cut just when all of its ways pass closed track.
9. A way that I'm offered never passes closed track.
10. A route is shown as next or before only if a train can run straight from the one into the other.
11. While I paint, every rail that the cursor passes is painted, whichever key moves it.
12. Closed straight track, level or sloping, never looks open on paper.

## Other rules

### Track and names
- Every train runs east or west, so there are no reversing loops or triangles.
- A switch is normal for its level branch, and reverse for its sloping one. If two branches slope, they're left and right as a driver facing them sees them.
- Lines that meet at a point and all run straight on are a plain crossing, until they're made a slip, which counts as two switches. Two sloping rails that cross between tracks always share a section, and a joint there parts the upper half from the lower.
- A signal stands on level track, and doesn't divide it. Without a joint it's drawn hollow, and the routes on both sides of it share a section.
- Signals, switches and track ends keep their names, which have to differ from each other, but may be the same as a section's or a route's. A new one gets the lowest free number, except that if an edit removes exactly one track end and makes exactly one, the new end takes the old one's name.
- Sections (T1, T2 …) are numbered from the west, and routes (R1, R2 …) eastbound first. Drawing can renumber them, but painting can't.

### Routes
- A route uses the sections from its first signal up to its last, and not the one where its train waits, so closing that one doesn't lose it.
- Overlaps and flank protection don't count as conflicts.
- Whether one route follows another doesn't depend on what's closed. It's shown in three places:
  - While Tab is in the routes, the list has a cyan `next` for each route that follows the selected one, and `before` for each that leads on to it, even if the selected one is lost. A route that's itself lost, or conflicts with the selected one, says that instead.
  - The selected route's details end like `Next: R9 R10`, or `Next: -`. That has the following routes that aren't lost, in order of number, even those that conflict with it.
  - In the table of conflicts, a cyan `>` says that the column's route follows the row's, and `<` the other way round. They take the place only of `o`, so never of `X` or in a lost route's row or column. On either, the line below reads like "R1 leads on to R8 at S4."
- An available route has "no way in" if no train from a track end can reach its first signal without passing a closed section. It has "no way on" if it ends at a signal from which no chain of available routes leads to a track end. It still counts as available. The list shows those words as its status, or only "no way in" if both apply. The briefing has a line for each kind after "Signals with no route left", with its routes in order of number, or "none", and a route can be on both.

### The work area
- Paint on a joint closes the sections on both sides.
- While painting, `-`, `/` and `\` paint the rail that they lay or run along, and any rail that the cursor lands on. One `u` takes back all that one such key did. `|`, `>` and `<` don't move the cursor, so they don't paint a rail that they lay on bare ground. A `-` that follows paints that rail, but any other move leaves it unpainted, as it does one that Space has cleared.
- Only straight track has symbols for a closed section: ═ takes the place of ─, and ░ of each ╱ and ╲, on the screen and on paper.
- Paint covers a crossing that has no joint, but never a switch or a track end. A painted joint or signal keeps its symbol, in the paint's color. The cells to its left and right show ▓, even beside a sloping rail, except where a switch or a track end stands. If one stands on both sides, paint covers the symbol.

### Journeys
- A way is one run of a train from a track end to another, without reversing, and signaled or not. It takes switches and crossings as a route does. It's open if it passes no closed section, counting the track before its first signal. A journey is an ordered pair of track ends with at least one way, open or not.
- A journey's usual way is its best, whatever is closed. The better of two ways has fewer switches that aren't normal. In a tie, it takes the upper rail where they first part.
- The table of journeys has Status, "From → to", "Ways open" and By. "Ways open" reads like `2 of 3`, and a count over 999 is `999+`. By gives the best open way in running order: the position of each switch before its first signal, and then its routes. It's `-` if that's empty, or the journey is cut. Cut journeys come first, then diverted, then open. Within each, eastbound ones come first, sorted by their first end and then their last, from top to bottom and then from west to east.
- From the diagram or the routes, `t` puts that table in the list's place, with its first row selected. The selected journey's best open way lights up green from end to end, or if it's cut, its usual way in red. The details give that way's switch positions and sections. Nothing can be drawn until `t` or Esc goes back to the diagram.
- If there are any journeys, the title of the routes has `Journeys: 6 of 12 cut (t)`, even with no routes. The briefing has the table before the lost routes, under a heading like `JOURNEYS: 6 of 12 cut, 0 diverted`, or only the heading if there are none.

### The screen
- Some of the selected route's or journey's track is always in view and lit. If all of it fits, all of it is shown, and otherwise its middle.
- The warning and the selected route's or journey's details share at most 7 rows, and the line below the table of conflicts takes at most 7 too. Each ends in … if it's cut. The briefing has the warning and the routes in full.
- Whenever the table of conflicts has rows or columns out of sight, it says which are shown, as in "Rows 1-15 of 20, columns 1-20 of 20". Those are places in the table, and not the routes' numbers. Its key explains its marks, and is whole at 80x24.
- A name that's cut by the edge of the screen, or of a printed part of the diagram, has … there.

### Saving
- A change is saved within half a second of being made, even while more keys wait. If an edit is under way then, the save follows that edit. A hangup or another signal drops the keys that are still waiting at the next save.
- At `t`, `p`, Ctrl-Z and exit, the file is checked, and written again if it has gone. One that something else has changed, or that can no longer be read, is left alone, and the plan counts as unsaved.
- An untouched file isn't written, and a plan that was piped in counts as untouched until it's edited. A new station that was never drawn in leaves no file and no copy, and exits with 0, even if something else has made its file.
- An unsaved plan goes just as promptly to a copy in the working folder, under the first free name of NAME-unsaved.json, NAME-unsaved-2.json and so on. The run goes on trying the plan's own file, and never deletes the copy. It keeps to one name, unless someone else changes that file, which is then left to them. The warning and the message at exit name the copy, and quitting with the plan unsaved exits with 1. The plan is printed as JSON at exit only if the copy can't be saved either.
- A file isn't opened if it has fields that this version doesn't know, or if its path goes through a link that leads out of the working folder. Its real path works.

### The briefing
- `p` writes NAME-briefing.txt in the working folder, and replaces an earlier one. While something else has changed the plan's file, it leaves that briefing alone, and prints one that's named and headed after the copy. If there's no copy, as for a station that was never drawn in, it shows the briefing, writes no file, and says so.
- A diagram wider than 76 columns is printed in parts that overlap, so that each name of up to 66 columns is whole in one of them. A name that has no room in it is listed below, with its column and row.
- Text that doesn't fit goes on in indented lines, broken between names, and a wide letter counts as two columns. Only a name of over 74 columns is itself broken. A table that fits has a line for each route or journey. In one that doesn't, each cell goes on under its own title, the next starts where it ends or below, and a name that's wider than its column runs over it.

### Sizes and speed
- The sheet has columns and rows from -999 to 999.
- With more than 10,000 routes, none are listed and no briefing is printed. Each pair of switches between two signals can double the count. With more than 10,000 journeys or routes, the screen says `Journeys: too many to list`. If only the journeys are too many, the briefing has `JOURNEYS: too many to list` in the table's place.
- Undo goes back 1,000 edits, or fewer in a station of over 2,000 rails.
- An edit in a station of 32,800 rails takes under a quarter of a second. It may take longer where there are thousands of very long routes.
