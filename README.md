# trackplan

Draw a station's tracks, switches, signals and joints in the terminal. It lists every route with its switch positions, and shows which routes can be used together. Paint a work area to see the routes that are lost, and print a briefing for the crew.

```
                           ←S8┐              ┌T10
                       ╭─T5───◄──────T6───►──╮
             ┌P1      ╱    ←S9┐           └S3→╲        P7┐ ←S6┐  ┌T13
West ■─T1─►──●─T3───╫●────────◄──────T7───►────●────╫────●────◄────■ East
          └S1→╪      └P3  ←S10┐      ┌T8  └S4→ └P4  T12┘╪  ←S7┐  ┌T14
Mill ■─T2─►────●─────●─T4─────◄═══▓▓▓▓▓═══►────────T11─●──────◄────■ Port
          └S2→ └P2 P5┘╲   ←S11┐           └S5→         └P6
                       ╰──────◄──────────T9────────■ Bay
```

## Running it
Build it with `stet build`, which writes tmp/main. Then:

    tmp/main halt.json                       # draws a new station, or carries on with one
    cp examples/alby.json tmp/ && tmp/main tmp/alby.json    # opens a copy of the station above
    tmp/main examples/alby.json --briefing   # prints its briefing, which you can pipe to a printer

The plan is saved as you go. Track is typed like text, from west to east, and switches appear where rails meet. In a new station, type these in turn:

1. `---|>-----|<------|>-----|<---` draws a line with four signals, each at a joint.
2. `HHh` goes back, and `\--|<------|>---/` adds a passing loop. There are now 8 routes.
3. `jjH` goes to the loop, and Space paints it. The two routes into it are lost.
4. `p` prints the briefing to halt-briefing.txt, and `q` quits.

| Keys | What they do |
|-|-|
| arrows, `h` `j` `k` `l` | move the cursor, or by 8 with Shift |
| `-` `/` `\` | lay a level, rising or falling rail |
| `\|` | add or remove a joint |
| `>` `<` | add or remove a signal for eastbound or westbound trains |
| `s` | turn the crossing left of the cursor into a slip, or back |
| `n` | name a signal, a switch or a track end |
| `x`, `u`, `r` | erase, undo, redo |
| `w`, Space, `W` | paint the work area as you move, paint or clear one rail, clear it all |
| Tab | go to the routes: the selected one lights up, and those that conflict with it are marked |
| `c`, `p`, `?`, `q` | table of conflicts, print the briefing, help, quit |

## What's proved
These are about the routes that are worked out. Putting them on the screen and in the briefing is only tested.

- A route never passes from one branch of a switch directly into the other.
- A route starts at a signal that faces its way, and ends at the next such signal or where the track gives out. Signals that face the other way don't stop it.
- Tracing finds every such route, unless it reports that there are too many. Telling a plain crossing from a pair of switches is only tested.
- A route lists the sections of just the track that it passes, and the table of conflicts marks two routes as conflicting just when they share a section.
- A rail with no joint has both ends in one section. That joints do divide the track, and that rails which cross between two tracks share a section, is only tested.
- A route that runs on a painted rail is lost.
- A plan reads back from its JSON unchanged.

## What's only tested
- Switch positions, sections, conflicts and lost routes are compared with a separate, plain model on random stations.
- Examples cover the editor, the rest of what the screen and the briefing show, the warning about unprotected work, and the refusal to list more than 10,000 routes.
- Saving is tested with a failing disk, a power cut, a kill, and two editors on one file. A plan is checked whenever it's opened, and a damaged file is left alone.
- A station of 32,800 rails is run through the built program.

It's a planning aid, and doesn't stand in for a railway's own protection rules. NOTES.md says what it assumes.
