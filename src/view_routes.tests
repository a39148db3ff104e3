// Examples of the list of routes.
import extra/term_ui as ui
import ./typing { Editor, loop_station, maze, screen_after, table_rows }

test "routes are listed as they're drawn" {
  expect screen_after("--").contains("There are no routes yet")
  expect screen_after(loop_station).contains("R2     S1 → S6")
}

test "a selected route lights up, and the others are marked against it" {
  var editor = Editor.new(loop_station)
  screen = editor.press("\tj")
  expect ui.highlighted_text(editor.frame()).contains("╰────◄")
  expect screen.contains("Switches: P1:R")
  rows = table_rows(screen).map(row => Text(row.words().list()[4]))
  expect rows[..5] == ["conflicts", "selected", "compatible", "next", "compatible"]
}

test "painting shows the lost routes at once" {
  var editor = Editor.new(loop_station)
  screen = editor.press("w")
  expect screen.contains("2 of 8 lost") and screen.contains("S1 → S6   LOST")
  expect not editor.press("W").contains("LOST")
}

test "a lost route comes to the top of a long list, and keeps its number" {
  var editor = Editor.new("|>---".repeat(20) + "\t" + "j".repeat(10) + "\t")
  expect editor.press("h ").contains("R20    S20 → E2  LOST")
}

test "a lost route is still listed as conflicting" {
  expect screen_after(loop_station + " \tjj").contains("S1 → S6   LOST conflicts")
}

test "too many routes are never passed off as none, and drawing can go on" {
  var editor = Editor.open(maze(), 80, 24)
  expect editor.press("").contains("There are more than 10,000 routes")
  expect editor.press("c").contains("There are more than 10,000 routes")

  // A signal after the seventh loop leaves 128 routes to it, and 128 from it.
  expect editor.press("cLLllllll>").contains("Routes: 256")
}

test "the list shows a loss in red, a conflict in yellow, and only a usable route in green" {
  var editor = Editor.new(loop_station + " ")
  expect editor.colors_of("LOST") == [:red, :red]

  // This selects R3. Of the lost routes, R2 is clear of it and R6 is not.
  _ = editor.press("\tjjj")
  expect editor.colors_of("LOST") == [:red, :red]
  expect editor.colors_of("conflicts", beside: "R4") == [:yellow]
  expect editor.colors_of("before", beside: "R1") == [:cyan]

  _ = editor.press("j")
  expect editor.colors_of("compatible", beside: "R1") == [:green]
}
