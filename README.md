# trackplan

trackplan tells a track crew what a railway station can still do while they work on part of it. You draw the station in the terminal, and paint the stretch that's to be closed. It works out which train movements are lost, and prints a briefing for the crew. It's a planning aid, and doesn't stand in for a railway's own protection rules.

## From a drawing to a briefing
Build the program, and open a new station:

    stet build
    tmp/main tmp/halt.json

Track is typed like text, from west to east, and switches appear where rails meet. Type these keys in turn, since pasting them may draw nothing:

1. `---|>-----|<------|>-----|<---` draws a line with four signals, each at a joint.
2. `HHh\--|<------|>---/` goes back and adds a passing loop. The list below the diagram now has 8 routes.
3. `jjH` goes to the loop, and Space paints one of its rails. The two routes into the loop are marked LOST.
4. `p` prints the briefing to halt-briefing.txt in the working folder, and `q` quits.

Now `cat halt-briefing.txt` shows this, with your own date and time:

```
WORK BRIEFING: halt
Printed 2027-01-09 12:11 UTC

Closed sections: T4
Switches in them: none
Signals with no route left: none
Routes with no way in: R4, R8
Routes with no way on: none

             ┌P1 ←S2┐                  ←S4┐
E1 ■───T1─►──●───T2─◄──────T3───►───T5─●──◄─T6─■ E2
          └S1→╲  ←S5┐           └S3→  ╱└P2
               ╰────◄═══▓══T4═══►────╯
                                └S6→

Key  ▓ work area    ═ ░ rest of a closed section    ╫ ╪ joint    ■ track end
     ● switch    ◉ two switches    ╳ crossing    ⊗ crossing with a joint
     ► ◄ ◆ signal at a joint    ▷ ◁ ◇ signal with no joint
     Switch positions: N normal (the level branch), R reverse

JOURNEYS: 0 of 2 cut, 0 diverted
Status  From → to  Ways open  By
open    E1 → E2    1 of 2     R1 R3
open    E2 → E1    1 of 2     R5 R7

LOST ROUTES: 2 of 8
Route  From → to  Switches  Sections
R2     S1 → S6    P1:R      T2 T4
R6     S4 → S5    P2:R      T5 T4

AVAILABLE ROUTES: 6 of 8
Route  From → to  Switches  Sections
R1     S1 → S3    P1:N      T2 T3
R3     S3 → E2    P2:N      T5 T6
R4     S6 → E2    P2:R      T5 T6
R5     S4 → S2    P2:N      T5 T3
R7     S2 → E1    P1:N      T2 T1
R8     S5 → E1    P1:R      T2 T1
```

`tmp/main tmp/halt.json --briefing` prints the same without opening the editor. To explore a larger station, run `cp examples/alby.json tmp/ && tmp/main tmp/alby.json`.

## Reading the briefing
- Joints divide the track into **sections** (T1, T2 …). The work closes every section that has a painted rail, which here is the loop, T4.
- A **route** (R1) runs from a signal (S1) to the next one that faces the same way, or else to a track end (E2). It needs each switch (P1) in a certain position. Two routes **conflict**, and can't be used together, if they share a section. One route **follows** another if it starts at the signal where the other ends.
- A route is **lost** if it uses any part of a closed section. R4 isn't lost, but it has **no way in**, since no train can reach its signal over open track. A route has **no way on** if a train that took it couldn't get on to a track end.
- A **journey** goes from one track end to another, and each run of track that a train could take for it is a **way**. The journey is open if its usual way, the one with the fewest switches that aren't normal, is clear of closed sections. It's DIVERTED if only another way is clear, and CUT if none is. By says what to set for the best way that's open.
- If a train from a track end can reach a closed section without passing a signal that faces it, the screen and the briefing **warn** of that.

## Keys
| Keys | What they do |
|-|-|
| arrows, `h` `j` `k` `l` | Move the cursor, or move it by 8 with Shift. |
| `-` `/` `\` | Lay a level, rising or falling rail. |
| `\|` | Add or remove a joint. |
| `>` `<` | Add or remove a signal for eastbound or westbound trains. |
| `s` | Turn the crossing left of the cursor into a slip, where trains can change lines, or back. |
| `n` | Name a signal, a switch or a track end. |
| `x`, `u`, `r` | Erase a rail, undo, or redo. |
| `w`, Space, `W` | Start or stop painting as you move, paint or clear one rail, or clear all the paint. |
| Tab | Go to the list of routes, or back. The selected route lights up, and the others are marked if they conflict with it, or come `next` or `before`. |
| `t` | Show the journeys, or go back to drawing. |
| `c` | Show the table of which routes can be used together. |
| `p`, `?`, `q` | Print the briefing, show the help, or quit. |

The drawing, or **plan**, is saved as you go. If its file can't take it, as when another editor has changed that, a warning names a copy in the working folder, such as halt-unsaved.json. A copy opens like any other plan.

## Limits
- Extending a line westward by two rails or more at once loses its end's name. Adding one rail at a time keeps it.
- A station that's drawn far from the origin, which is column 0 and row 0, opens with no track in view. Tab finds its routes.
- Two plans with one file name share a briefing, so printing south/halt.json replaces the briefing of north/halt.json.
- An unedited plan's file is checked only at `t`, `p`, Ctrl-Z and exit. If it's replaced, and the editor is killed before any of those, the drawing is lost.

NOTES.md has the finer rules, and what the program assumes about a railway.

## What's proved, and what's only tested
`stet prove` shows that these hold of the answers that the program works out from any drawing, unless it says that the routes or journeys are too many to list.
- **Track.** Wherever track forks there's a switch, unless the lines just cross. Only a joint parts two sections, and it does unless other track joins them or two sloping rails cross there.
- **Routes.** All the routes are found, and no false ones, each with just the switch positions and sections that it needs. None passes from one branch of a switch directly into the other, and a signal that faces the other way doesn't stop one.
- **Conflicts.** The screen marks two routes as conflicting just when they share a section. Routes that pass one point, or run on rails that cross, always share one.
- **The work.** The screen marks a route LOST just when it passes through a closed section, and never offers it for use with another. The warning misses no track end.
- **Following.** A route is marked as next or before only if the track lets a train run straight from the one into the other. None is missed, except where a loss or a conflict is shown instead.
- **Journeys.** All the journeys are found, and no false ones. A journey is CUT just when all of its ways pass closed track. For any other, the way and the routes that are offered pass none. That the search finds such a way is checked on every call.
- **Plans.** A plan reads back from its JSON unchanged.

Everything else is only tested, by `stet test --thorough --scripts`:
- **What's shown.** On random stations, the screen and the briefing are compared with a separate, simple model. That covers putting the proved answers on show, where each rail runs, the names, symbols and order, that nothing is listed twice, and sorting the briefing's routes into lost and available. It also covers the routes with no way in or on, that the warning names no extra end, and a journey's counts, best way, switch positions, full list of routes and whether it's DIVERTED.
- **Editing.** Tests cover the keys, undo, painting, scrolling, fitting the screen and the page, that only over 10,000 routes or journeys are too many, and that the drawing can't change while the journeys are shown.
- **Files.** Saving is tested against failing disks, power cuts, kills and other editors. A plan is checked whenever it's opened, and its file before every save.
- **Speed.** An edit of a station of 32,800 rails has to take under a quarter of a second, or longer in proportion on a slower build or machine.
