# trackplan

Draw a station's tracks, switches, signals and joints in the terminal. It lists every route with its switch positions, and shows which routes can be used together and which come next. Paint a work area to see the routes that are lost, and which journeys between track ends are cut or diverted, and print a briefing for the crew.

```
                           ←S8┐              ┌T10
                       ╭─T5───◄──────T6───►──╮
             ┌P1      ╱    ←S9┐           └S3→╲        P7┐ ←S6┐  ┌T13
West ■─T1─►──●─T3───╫●────────◄──────T7───►────●────╫────●────◄────■ East
          └S1→╪      └P3  ←S10┐      ┌T8  └S4→ └P4  T12┘╪  ←S7┐  ┌T14
Mill ■─T2─►────●─────●─T4─────◄═══▓▓▓▓▓═══►────────T11─●──────◄────■ Port
          └S2→ └P2 P5┘╲   ←S11┐           └S5→         └P6
                       ╰──────◄──────────T9────────■ Bay
```

## Running it
Build it with `stet build`, which writes tmp/main. Then:

    tmp/main halt.json                       # draws a new station, or carries on with one
    cp examples/alby.json tmp/ && tmp/main tmp/alby.json    # opens a copy of the station above
    tmp/main examples/alby.json --briefing   # prints its briefing, which you can pipe to a printer

The plan is saved as you go. If its file can't take it, as when another editor has changed that, a warning names a copy in the working folder, such as halt-unsaved.json. A copy opens like any other plan. At `t`, `p`, Ctrl-Z and exit, the editor checks the file even if you haven't edited, and writes it again if it has gone. While something else has changed it, `p` prints to the copy's name, such as halt-unsaved-briefing.txt, so that an out-of-date editor doesn't replace the crew's briefing.

Track is typed like text, from west to east, and switches appear where rails meet. In a new station, type these in turn:

1. `---|>-----|<------|>-----|<---` draws a line with four signals, each at a joint.
2. `HHh` goes back, and `\--|<------|>---/` adds a passing loop. There are now 8 routes.
3. `jjH` goes to the loop, and Space paints it. The two routes into it are lost.
4. `t` shows the two journeys along the line, each with 1 of its 2 ways still open, and `t` goes back.
5. `p` prints the briefing to halt-briefing.txt, and `q` quits.

| Keys | What they do |
|-|-|
| arrows, `h` `j` `k` `l` | move the cursor, or by 8 with Shift |
| `-` `/` `\` | lay a level, rising or falling rail |
| `\|` | add or remove a joint |
| `>` `<` | add or remove a signal for eastbound or westbound trains |
| `s` | turn the crossing left of the cursor into a slip, or back |
| `n` | name a signal, a switch or a track end |
| `x`, `u`, `r` | erase, undo, redo |
| `w`, Space, `W` | paint the work area as you move or lay rails, paint or clear one rail, clear it all |
| Tab | go to the routes: the selected one lights up, and the others are marked if they conflict with it, or come `next` or `before` |
| `t` | show the journeys, or go back to drawing: the selected one's best open way lights up green, or if it's cut, its usual way red |
| `c`, `p`, `?`, `q` | table of conflicts, print the briefing, help, quit |

One route follows another if it starts at the signal where the other ends. The selected route's details end with those that follow it and aren't lost, as in `Next: R9 R10`. In the table of conflicts, `>` says that the row's route leads on to the column's, and `<` that it follows it. At a signal with no joint, the routes on both sides share a section, so the list and the table mark them as conflicting instead.

## What's proved
These rules are proved of the routes and journeys that the program works out from any drawing. For all of them, these parts are only tested:
- Showing the answers on the screen and in the briefing, with the right names, numbers, symbols and colors, and in the right order.
- Which two points each rail joins.
- That nothing is listed twice, and that "too many to list" is said only above 10,000 routes or journeys.

**Track**
- Lines make a plain crossing just where they all run straight on and there's no slip. Anywhere else that track forks, there's a switch.
- A rail with no joint has both ends in one section. A joint parts two sections, unless other track joins them. The exception is a joint where two sloping rails cross (⊗): both lines still share a section there.

**Routes**
- A route never passes from one branch of a switch directly into the other.
- A route starts at a signal that faces its way, and ends at the next such signal or where the track gives out. Signals that face the other way don't stop it.
- Every such route is found, unless there are too many to list.
- A route has the position that it needs of every switch that it runs through, and no other.
- A route lists the sections of just the track that it passes. Two routes that pass one point, or run on rails that cross, always share a section.
- Two routes conflict, in the list and in the table of conflicts, just when they share a section.

**The work area**
- A route is LOST in the list just when it passes through a section that has a painted rail, and always if it runs on such a rail. The table never lets it be used with another. Sorting the briefing's routes into lost and available is only tested.
- If a train from a track end can reach a closed section without passing a signal that faces it, that end is found for the warning. That no other end is found is only tested.

**What comes next**
- A route is marked as next or before, in the list, the table or `Next:`, only if the track lets a train run straight from the one route into the other. That doesn't say that the selected route is available, or that the train can get any further.
- No such route is missed, with these exceptions. None of the three marks a lost route. The list and the table show a conflict instead if the two share a section, and the table marks nothing as next or before a lost route.

**Journeys**
- There's a journey for any two track ends that a train can run between, and for no others, unless there are too many to list.
- A journey is CUT just when each of its ways passes through a section that has a painted rail, counting the track before its first signal.
- The way that's offered for any other journey runs from its first end to its last, and passes through no such section. No route under By is lost. That the search finds such a way is checked on every call.
- The rest of a journey is only tested: the switch positions in its details and under By, that By has all of its routes, that its way is the best, and whether it's open or DIVERTED. So is that the drawing can't change while the table of journeys is open.

**Saving**
- A plan reads back from its JSON unchanged. Writing and opening its file, or its copy, is only tested.

## What's only tested
- On random stations, the screen and the briefing are read back and compared with a separate, plain model: every row of the list, every mark in the table of conflicts and which part of it is said to be shown, the symbol and color of all the track, the route that lights up and its details, the warning, and the briefing's summary and tables. Each name has to point to what it names. A name that's cut by an edge has to show it, and be whole in another part of the briefing.
- So are the journeys, against a model that goes through every way one by one: each row on the screen and in the briefing, their order, the counts of ways, whether a journey is open or diverted, the way that lights up and its details, and the routes with no way in or no way on.
- No closed track is printed like open straight track, level or sloping.
- On lines of random shape, and screens that barely fit them, some of the selected route or journey is lit, and all of it is shown if it fits.
- With names of any length, in wide letters too, no line of the briefing is wider than 76 columns, and wrapping leaves nothing out.
- Random edits, undo and redo are compared with a plain model of the sheet, to check that an edit changes nothing else, and that a track end's name moves with it.
- While painting, each key that moves the cursor has to paint just the rails that it passes.
- Examples cover the other keys, scrolling, the colors of the list and the table, a briefing in several parts, and counts of over 999 ways, and the refusal to list more than 10,000 routes or journeys.
- At 80x24, no length of names pushes the diagram, the routes or a warning off the screen, or the table of conflicts or its key. Nor do hundreds of next routes push off the warning, or hundreds of sections the table.
- Saving is tested with a failing disk, a power cut half a second after a change, a kill, Ctrl-Z, a hangup, and another writer of the same file. So is the copy of a plan that can't be saved, with up to four editors drawing at once.
- The file is replaced, cut short or removed at random moments, to check that the drawing is in it or in the copy after each `t`, `p`, Ctrl-Z and exit, and that `p` prints under the right name.
- With keys that each take up to a second, no key is begun while a change of half a second ago is unsaved.
- A station of 32,800 rails is run through the built program, which has to save it while 200 keys wait. In that one and in one with no signals, an edit has to take under a quarter of a second. The briefing of a line with 70 loops has to take under a second. With 8,192 routes that follow one, 200 moves in the list and the table have to take under 5 seconds.

## What's checked as it runs
- A plan is checked whenever it's opened, and a damaged file is left alone.
- A save first checks that nothing else has changed the file, or the copy. So does `p`, before it replaces the plan's briefing.

It's a planning aid, and doesn't stand in for a railway's own protection rules. NOTES.md says what it assumes.
