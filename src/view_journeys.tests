// Examples of the table of journeys, and of the keys that open and close it.
import extra/term_ui as ui
import ./typing { Editor, comb, drawn, loop_station, maze, screen_after, table_rows }

test "with T7 closed, West to East is diverted through T6, in green" {
  var editor = Editor.example("WjjLLh ")
  screen = editor.press("t")
  expect table_rows(screen)[..2]
    == ["DIVERTED West → East 2 of 3 R2 R7", "DIVERTED East → West 2 of 3 R13 R15"]
  expect screen.contains("Switches: P1:N P3:R P4:R P7:N   Sections: T1 T3 T5 T6 T10 T12 T13\n")
  expect ["West", "╭─", "─╮", "S3→", "East"].all(part => editor.lit_in(:green).contains(part))
  expect editor.lit_in(:red) == "" and not screen.contains("Routes")
}

test "with T1 closed, West to East is cut, and its usual way through T7 is red" {
  var editor = Editor.example("Wjj ")
  screen = editor.press("t")
  expect table_rows(screen)[0] == "CUT West → East 0 of 3 -"
  expect screen.contains("Sections: T1 T3 T5 T7 T10 T12 T13\n")
  expect ["West", "S4→", "East"].all(part => editor.lit_in(:red).contains(part))
  expect editor.lit_in(:green) == ""
}

test "Up and Down select a journey, even one that was out of sight" {
  var editor = Editor.example("t" + "\x1b[B".repeat(20))
  expect ui.highlighted_text(editor.frame()).contains("Bay → Mill")
  _ = editor.press("\x1b[A")
  expect ui.highlighted_text(editor.frame()).contains("Bay → West")
}

test "t opens the table from the diagram or the routes, and t or Esc goes back to drawing" {
  var editor = Editor.new(loop_station + each("", "\t"))
  expect editor.press("t").contains("Ways open")
  expect editor.press(each("t", "\x1b", "c\x1b", "??")).contains("Routes: 8 (Tab)")
  expect editor.press(" ").contains("2 of 8 lost")
}

test "keys that come all at once open and close the table too" {
  expect drawn(loop_station + "\ttjt tt ") == drawn(loop_station + "  ")
  expect drawn(loop_station + "\ttj\x1b ") == drawn(loop_station + " ")
}

test "nothing can be drawn while the table is open, and it's new each time" {
  var editor = Editor.new(loop_station + "t x-u\t x-u")
  expect editor.app.sheet.plan == drawn(loop_station)
  expect table_rows(editor.press(""))[0] == "open E1 → E2 2 of 2 R1 R3"
  expect table_rows(editor.press("t t"))[0] == "open E1 → E2 1 of 2 R1 R3"
}

test "t is a letter in a name, and opens nothing from another page" {
  expect screen_after("->nt\r").contains("t→")
  expect not screen_after(loop_station + each("ct", "?t")).contains("Ways open")
}

test "a station with no routes has a table, and one with no track says that it has no journeys" {
  expect table_rows(screen_after(`---hhkk\\t`))[0] == "open E3 → E4 1 of 1 -"
  expect screen_after("t").contains("There are no journeys yet")
  expect drawn("tt-") == drawn("-")
}

test "too many journeys or routes are never passed off as none" {
  var editor = Editor.open(if each(true, false) { comb(70) } else { maze() }, 80, 24)
  screen = editor.press("t")
  expect screen.contains("Journeys: too many to list")
    and screen.contains("more than 10,000 journeys")
}

test "the help has t" {
  expect screen_after("?").contains("t                 show the journeys")
}
