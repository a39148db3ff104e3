# Reviews

## 2027-01-09, of b9848f7
All of this was seen in the built program, at 80x24 unless it says otherwise.

### Tried, with no fault
- The briefings of 3,000 random stations, half of them at a corner of the sheet, against a model written for this review: routes, switch positions, sections, losses, routes with no way in or on, the warning and the journeys.
- For 129 of those, on a large terminal, every status in the list with each route selected, `Next:`, and every cell of the table of conflicts.
- Names with wide, combining and right-to-left letters, emoji and command keys, a pasted name, and names like `R1` and `Next: -`.
- A plan that's behind a link, outside the working folder, in a missing folder, empty, cut short or piped in. A briefing's name that links to a plan. A file that's replaced before an edit, and a copy that's then deleted.
- Nine stations of 30,000 to 32,800 rails. An edit took under 0.25 s, except with two signals and a joint on every rail (0.34 s).

### Bugs, worst first
**1. A drawing is lost without a word if its file is replaced, cut short or removed after the last edit.**
- Input: run `tmp/main halt.json`, type `--|>--|>--`, and wait a second. In another terminal, run `cp examples/alby.json halt.json`. Back in the editor, press `p` and then `q`.
- Right: a warning, the drawing in halt-unsaved.json, and exit code 1. NOTES.md says that the drawing is never lost (rule 6), that the plan is also saved at `t`, `p` and exit, and that one that can't go in its own file goes to a copy. That's what happens if one more rail is laid before `q`.
- Seen: no warning, no copy and exit code 0. The drawing that was on the screen is in no plan file. It's the same after `rm halt.json`, which leaves no plan at all, and after `truncate -s 50 halt.json`, which leaves one that can't be opened.
- It can mislead a crew too. Open a copy of the example, with its work area cleared, in two editors. In the first, type `jj`, Space and `p`: the briefing closes T1 and loses 4 routes. Press `p` in the second. It gives no warning that the file has changed, and replaces that briefing with one that says "Closed sections: none" and "LOST ROUTES: 0 of 20".

**2. The selected route can be wholly out of sight in an ordinary yard.**
- Input: in a new station, type `--|>-`. Then six times, type 64 `-`, 8 `H` and one `\`. End with 64 `-`. That's a ladder of seven sidings. Press Tab, and select R7.
- Right: at least part of R7 is shown and lit, since README.md says that the selected route lights up. R6 does.
- Seen: the diagram shows five other sidings, and nothing is lit. It can't be scrolled while Tab is in the routes. In a ladder of 16 sidings, each over 60 rails long, that's so for R7 to R16. With `--|>-`, 12 `\`, 70 `-`, `|>--` and Tab, the diagram is blank.

**3. A route with some 300 sections or more pushes the table of conflicts off the screen.** Few stations will have one.
- Input: in a new station, type `|>-`, then `|-` 400 times, and press `c`.
- Right: the table, or which part of it is shown. NOTES.md says that it tells that whenever rows or columns are out of sight.
- Seen: "R1 uses T2 T3 …" fills the panel. There's no table, and no "Rows" line.

### For the owner to decide
Each of these follows NOTES.md or isn't covered by it, but could hurt a user.
- **`next` can lead a train up to the work.** Type `--|>--|>--|>--h` and Space. R2 has "no way on". With Tab in the routes and R1 selected, those words go: R2 is `next`, and the details say "Next: R2". Should a route with no way on still say so there?
- **Without joints, nothing is `next`.** With `-->-->-->--` and R1 selected, R2 `conflicts` and the table has `X`, while the details say "Next: R2". This is the open question in NOTES.md.
- **`Next:` is the first thing to be cut from the details.** It was gone for the last route of a ladder of 40 sidings, with a joint on each step and a warning showing. The briefing doesn't have it, so it takes a hunt through the list.
- **Long names can hide where a route goes.** Routes from "Down Main Home" to "Down Starter Platform 1" and to "Down Starter Platform 2" both read "Down Main Home → Down Starter P…" in the list, and are cut shorter in the table. The details don't name the ends.
- **Two plans with one file name share a briefing.** `p` in south/halt.json replaces the briefing of north/halt.json, and both are headed "WORK BRIEFING: halt".

## 2027-01-09, second review, of 14c23cf
This looked where the first didn't: keys, the terminal, damaged files and the limits. It found no new bug. The code hasn't changed since the first, whose three bugs are still open. All of this was seen in the built program, at 80x24 unless it says otherwise.

### Tried, with no fault
- 600 runs of 500 random keys on a real terminal, with pastes, naming, and resizing from 0x0 to 300x90. None panicked, and each saved plan opened again and gave the briefing that `p` had printed.
- 150 random moves, resizes and visits to the table of conflicts. The selected row of the list was always in sight.
- 4,000 copies of the example with one value changed, removed or repeated. Each gave a briefing or a message, and none a panic.
- 21 odd file names, for the briefing and the copy. The working folder renamed or removed during a run, and a folder in the briefing's place.
- A terminal that stops taking output, and then resumes or closes, or the program is stopped. Ctrl-C while naming, SIGINT and SIGQUIT. No terminal for input or output, a full disk for `--briefing`, and `NO_COLOR`.
- Exactly 10,000 routes and 10,001, 10,000 journeys and 10,002, and the 1,000th undo.
- Two ladders of 70 tracks, with 9,800 journeys. With 9,800 routes too, an edit took 0.5 s, which NOTES.md allows. With 1,600 rails between the ladders, `t` took 2 s, and the program used up to 1 GB.

### For the owner to decide
Each of these follows NOTES.md or isn't covered by it, but could hurt a user. The worst is first.
- **While painting, `-`, `/` and `\` pass over rails without painting them.** Type `--|>--|>--|>--Hlllw` and five `-`. The cursor reaches the track's end under the title "painting the work area", but 1 of 3 routes is lost. With five `l`, all 3 are. The help says that `w` paints "the rails that the cursor passes", and only `/` and `\` follow a sloping line.
- **On paper, closed sloping track looks open.** Type `--|>--h`, Space, `\\\--|>--` and `p`. The whole diagonal is in the closed T2, and is printed just like open track, though the key has "═ rest of a closed section". A ladder or a long crossover is such track.
- **Extending a line westward loses its end's name.** In a copy of the example, type `jjhh--`. West is now E1, in the briefing too, with no notice. Track is typed from the west, so this is the natural way to do it. One rail at a time, `jjh-hh-`, keeps the name.
- **A saved station can open as a blank sheet.** Type `J--|>--|>--q`, and open the plan again. The diagram has only dots, and nothing says which way the track is. Tab shows a route, but the cursor stays at column 0, row 0.
- **The briefing's key doesn't explain `left` and `right`.** Type `--|>--\--hhhkk/--` and `p`. The westbound journey from E3 has `P1:left`, which is as an eastbound driver sees it. The key gives only N and R.
- **Pasted track is dropped without a word.** Pasting the first line of README.md's walk-through draws nothing, in a terminal that marks pastes, as tmux does.
- **Two signals can have names that look the same.** Name one `Å` (U+00C5) and the next `A` with a combining ring (U+030A), as pasted text may have. Both are accepted, and the route reads "Å → Å".
- **In a narrow terminal, the briefing's page wraps the diagram.** At 60x24, `p` in the example puts the east end of each track on a line of its own, between the other tracks. The file is right.
