import ./grid { Rail }
import ./plan { Plan, Signal }
import ./typing { Editor, drawn, loop_station, maze, panel_rows, screen_after, table_rows }

test "level track is refused between the track rows" {
  var editor = Editor.new("j")
  expect editor.press("-").contains("Level track goes on every other row")
  expect editor.app.sheet.plan.rails.is_empty()
  expect not editor.press("j").contains("Level track")
}

test "x erases the rail under the cursor" {
  expect drawn("---hx") == drawn("--")
  expect screen_after("x").contains("There's no rail here")
}

test "the diagram scrolls to keep the cursor on the screen" (size: (u8, u8)) {
  var editor = Editor.new("")
  editor.session.resize((size.0 % 100 + 20, size.1 % 30 + 16))
  for keys in ["LLLLLLLLLL", "JJJJJJ", "HHHHHHHHHHHHHHH", "KKKKKKKKKK"] {
    _ = editor.press("{keys}-h")
    frame = editor.frame()
    (x, y) = frame.cursor else panic("the cursor is hidden")
    expect frame.text().lines()[y].char_list()[x - 1..x + 2] == ['■', '─', '■']
  }
}

test "the cursor stops at the edge of the sheet" {
  var editor = Editor.new("H".repeat(124) + "h".repeat(7))
  expect editor.press("h").contains("edge of the sheet") and editor.app.cursor.column == -999
}

test "Shift with an arrow moves by 8, and Delete erases" {
  (shift_right, shift_left, delete) = ("\x1b[1;2C", "\x1b[1;2D", "\x1b[3~")
  var editor = Editor.new("---")
  expect editor.press(shift_right).contains("Column 11, row 0")
  expect editor.press(shift_left).contains("Column 3, row 0")
  expect editor.press("h" + delete).contains("Column 2, row 0")
  expect editor.app.sheet.plan.rails == drawn("--").rails
}

test "the status line says what the cursor is on" {
  expect screen_after(`---hh\hkk`).contains("Column 1, row 0  Switch P1")
}

test "the status line names the sections on both sides of a joint" {
  expect screen_after("--|").contains("Section T1, Section T2")
}

test "a name that's refused can be corrected" {
  var editor = Editor.new("->nE1")
  expect editor.press("\r").contains("already has that name")
  expect editor.press("0\r").contains("E10→") and editor.app.naming is none
}

test "routes are listed as they're drawn" {
  expect screen_after("--").contains("There are no routes yet")
  expect screen_after(loop_station).contains("R2     S1 → S6")
}

test "a selected route lights up, and the others are marked against it" {
  var editor = Editor.new(loop_station)
  screen = editor.press("\tj")
  expect ui.highlighted_text(editor.frame()).contains("╰────◄")
  expect screen.contains("Switches: P1:R")
  rows = table_rows(screen).map(row => Text(row.words().list()[4]))
  expect rows[..5] == ["conflicts", "selected", "compatible", "next", "compatible"]
}

test "drawing keys do nothing while the routes have the focus" {
  expect drawn(loop_station + "\tx-|>") == drawn(loop_station)
}

test "the brush paints the rails that it passes, even on a long step" {
  expect drawn("------HwLwjjL").work_area == drawn("------h h h h h h ").work_area
  expect drawn("------HwLW") == drawn("------")
}

test "painting shows the lost routes at once" {
  var editor = Editor.new(loop_station)
  screen = editor.press("w")
  expect screen.contains("2 of 8 lost") and screen.contains("S1 → S6   LOST")
  expect not editor.press("W").contains("LOST")
}

test "the table of conflicts marks each pair of routes, and says why" {
  var editor = Editor.new(loop_station)
  expect editor.press("c").contains("R1 S1 → S3                · X > o X o X X")
  expect editor.press("l").contains("R1 and R2 conflict: both use T2.")
  expect editor.press("l").contains("R1 leads on to R3 at S3.")
  expect editor.press("l").contains("R1 and R4 can be used together.")
  expect editor.press("\x1b c").contains("R1 S1 → S3                X - · > o X X X")
  expect editor.press("lll").contains("R2 and R3 could be used together, but for the work.")
}

test "the table of conflicts can reach the last pair of a long list" {
  var editor = Editor.new("|>-".repeat(60) + "c" + "JL".repeat(8))
  expect editor.press("h").contains("R59 leads on to R60 at S60.")
  expect ui.highlighted_text(editor.frame()).contains("R60 S60 → E2")
}

test "the help opens and closes, and drawing goes on" {
  expect screen_after("?").contains("WORK AREA")
  expect drawn("-?x-?-") == drawn("--")
}

test "no keys at any size of screen make it panic" (size: (u8, u8), choices: List<u8>) {
  var editor = Editor.new(loop_station)
  editor.session.resize((size.0 % 100, size.1 % 40))
  for choice in choices.first_items(40) {
    _ = editor.frame()
    events = editor.session.active_events().filter(event => event is not :key(:char('q'), _))
    editor.session.send_event(events[choice % events.size])
  }

  _ = editor.frame()
}

test "a lost route comes to the top of a long list, and keeps its number" {
  var editor = Editor.new("|>---".repeat(20) + "\t" + "j".repeat(10) + "\t")
  expect editor.press("h ").contains("R20    S20 → E2  LOST")
}

test "a lost route is still listed as conflicting" {
  expect screen_after(loop_station + " \tjj").contains("S1 → S6   LOST conflicts")
}

test "the screen warns of unprotected work until a signal protects it" {
  warning = "Warning: no signal protects the closed track from trains at E1."
  var editor = Editor.new("-|---|<-hhh")
  expect not editor.press("").contains("Warning")
  expect editor.press(" ").contains(warning)
  expect editor.press("\t").contains(warning)
  expect not editor.press("\thh>").contains("Warning")
}

test "too many routes are never passed off as none, and drawing can go on" {
  var editor = Editor.open(maze(), 80, 24)
  expect editor.press("").contains("There are more than 10,000 routes")
  expect editor.press("c").contains("There are more than 10,000 routes")

  // A signal after the seventh loop leaves 128 routes to it, and 128 from it.
  expect editor.press("cLLllllll>").contains("Routes: 256")
}

test "the list shows a loss in red, a conflict in yellow, and only a usable route in green" {
  var editor = Editor.new(loop_station + " ")
  expect editor.colors_of("LOST") == [:red, :red]

  // This selects R3. Of the lost routes, R2 is clear of it and R6 is not.
  _ = editor.press("\tjjj")
  expect editor.colors_of("LOST") == [:red, :red]
  expect editor.colors_of("conflicts", beside: "R4") == [:yellow]
  expect editor.colors_of("before", beside: "R1") == [:cyan]

  _ = editor.press("j")
  expect editor.colors_of("compatible", beside: "R1") == [:green]
}

test "the table shows a lost route and its pairs in red" {
  var editor = Editor.new(loop_station + " c")
  expect editor.colors_of("R6", beside: "S4 → S5") == [:red]
  expect editor.colors_of("-", beside: "S4 → S5") == [:red, :red, :red]
  expect editor.colors_of("S3", beside: "R1 S1") == [:usual]
}

test "the table highlights the pair that it explains" {
  var editor = Editor.new(loop_station + "cll")
  expect ui.highlighted_text(editor.frame()).words().list().join(" ") == "R 3 R1 S1 → S3>"
}

test "a selected route scrolls into view, and its signals and switches light up" {
  var editor = Editor.new(loop_station + "L".repeat(20) + "\tj")
  lit = ui.highlighted_text(editor.frame())
  expect ["S1→", "P1", "S6→"].all(name => lit.contains(name)) and not lit.contains("S3→")

  // This one just fits, so both of its ends have to be brought into view.
  var long = Editor.new(">" + "-".repeat(30) + ">" + "H".repeat(20) + "\t")
  expect ui.highlighted_text(long.frame()).count("▷") == 2
}

test "a plan that isn't saved is warned of on every page" {
  var editor = Editor.new(loop_station)
  editor.save_warning = "Not saved: the disk is full"
  expect editor.press(each("", "\t", "t", "c", "?")).contains("Not saved: the disk is full")
}

test "the page of the briefing shows its lines in order" {
  var editor = Editor.new("")
  editor.app.page = :briefing(Frozen.of(["first", "second", "third"]))
  expect panel_rows(editor.press(""))[..3] == ["first", "second", "third"]
}

test "a warning that names many track ends leaves the diagram on the screen" {
  // The work is on a line with a signal at its far end, and 80 sidings that have none.
  var plan = drawn("- h ")
  for column in 1..=80 {
    plan.lay(Rail { spot: Spot { column, row: 0 }, slope: :level })
    plan.lay(Rail { spot: Spot { column, row: 1 }, slope: :falling })
    plan.rename(:end(Point { column: column + 1, row: 2 }), "Siding {column}")
  }

  plan.toggle_signal(Signal { spot: Spot { column: 80, row: 0 }, heading: :east })
  var editor = Editor.open(plan, 80, 24)
  screen = editor.press("")
  expect screen.contains("Warning") and screen.contains("■▓")
}

test "the reply to a key is shown once, on every page" {
  var editor = Editor.new(loop_station)
  editor.app.page =
    each(:diagram, :journeys(none), :conflicts, :help, :briefing(Frozen.of(["first"])))
  editor.app.notice = "That didn't work."
  expect editor.press("").count("That didn't work.") == 1
}

test "the table of conflicts says which rows it shows, unless that's all of them" {
  var editor = Editor.example("")
  expect editor.press("c").contains("Rows 1-15 of 20, columns 1-20 of 20")
  expect editor.press("JJJ").contains("Rows 16-20 of 20, columns 1-20 of 20")

  editor.session.resize((100, 40))
  expect not editor.press("").contains("Rows")
}

test "joints and signals show through the paint, on the screen and in the briefing" {
  track = "E1 ■▓▓▓▓▓▓►▓▓▓▓▓╫▓▓▓▓▓◁▓▓▓▓▓►▓"
  var editor = Editor.new("---|>---|---<---|>---")
  screen = editor.press("hhhwHHw")
  expect screen.contains(track) and screen.contains("3 of 3 lost")

  printed = editor.briefing()
  expect printed.contains(track) and printed.contains("LOST ROUTES: 3 of 3")
}

test "a route of 400 sections leaves the table of conflicts on the screen" {
  var editor = Editor.new("|>-" + "|-".repeat(400) + "|<-c")
  for (keys, start) in [("", "R1 uses T2 T3"), ("l", "R1 and R2 conflict")] {
    rows = panel_rows(editor.press(keys))
    expect rows[2].ends_with(" · X") and rows[3].ends_with(" X ·")

    // The line has the seven rows above the key.
    expect rows[rows.size - 8].starts_with(start) and rows[rows.size - 2].ends_with("…")
    expect rows[rows.size - 1]
      == "X conflict  o can be used together  - one is lost  > leads on to  < follows"
  }
}
