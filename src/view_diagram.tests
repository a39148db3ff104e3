// The cursor, the keys that draw, and the status line below the diagram.
import ./typing { Editor, drawn, loop_station, screen_after }

test "level track is refused between the track rows" {
  var editor = Editor.new("j")
  expect editor.press("-").contains("Level track goes on every other row")
  expect editor.app.sheet.plan.rails.is_empty()
  expect not editor.press("j").contains("Level track")
}

test "x erases the rail under the cursor" {
  expect drawn("---hx") == drawn("--")
  expect screen_after("x").contains("There's no rail here")
}

test "the cursor stops at the edge of the sheet" {
  var editor = Editor.new("H".repeat(124) + "h".repeat(7))
  expect editor.press("h").contains("edge of the sheet") and editor.app.cursor.column == -999
}

test "Shift with an arrow moves by 8, and Delete erases" {
  (shift_right, shift_left, delete) = ("\x1b[1;2C", "\x1b[1;2D", "\x1b[3~")
  var editor = Editor.new("---")
  expect editor.press(shift_right).contains("Column 11, row 0")
  expect editor.press(shift_left).contains("Column 3, row 0")
  expect editor.press("h" + delete).contains("Column 2, row 0")
  expect editor.app.sheet.plan.rails == drawn("--").rails
}

test "the status line says what the cursor is on" {
  expect screen_after(`---hh\hkk`).contains("Column 1, row 0  Switch P1")
}

test "the status line names the sections on both sides of a joint" {
  expect screen_after("--|").contains("Section T1, Section T2")
}

test "drawing keys do nothing while the routes have the focus" {
  expect drawn(loop_station + "\tx-|>") == drawn(loop_station)
}
