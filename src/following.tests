// Examples of how the routes that follow each other are shown.
import ./typing { Editor }

const three_signals = "--|>--|>--|>--"

// Moves to the route with this number, in the list or in the rows of the table.
fn Editor.select(edit self, number: Size) -> Text {
  listing = copy @app.sheet.listing
  place = listing.find(number - 1) else panic("there's no route R{number}")
  @press("k".repeat(listing.size) + "j".repeat(place))
}

test "the route after the selected one is next, and the one that leads to it is before" {
  var editor = Editor.example("\t")
  expect editor.select(1).contains("Switches: P1:N P3:N   Sections: T3 T5 T7   Next: R8\n")
  expect editor.routes_with("next") == "R8" and editor.routes_with("before") == ""
  expect editor.routes_with("compatible").words().has("R7")
  expect editor.colors_of("next") == [:cyan]

  expect editor.select(8).contains("Next: -\n")
  expect editor.routes_with("before") == "R1" and editor.routes_with("next") == ""
  expect editor.colors_of("before") == [:cyan]
}

test "a lost route has routes next to it, but is never before one" {
  var editor = Editor.example("\t")
  expect editor.select(3).contains("Next: R9 R10\n")
  expect editor.routes_with("next") == "R9 R10"

  _ = editor.select(9)
  expect Set.of(editor.routes_with("LOST").words().list()).has_all(Set.of(["R3", "R5"]))
  expect editor.routes_with("before") == ""
}

test "several routes can be before one, or next" {
  var editor = Editor.example("W\t")
  _ = editor.select(9)
  expect editor.routes_with("before") == "R3 R5"

  _ = editor.select(12)
  expect editor.routes_with("next") == "R17 R18"
}

test "a lost route is never next" {
  var editor = Editor.example("Wjj \t")
  expect editor.select(11).contains("Next: -\n")
  expect editor.routes_with("LOST").words().has("R16") and editor.routes_with("next") == ""
}

test "only the nearest routes along a line are marked, and only while Tab is in the routes" {
  var editor = Editor.new(three_signals + "\t")
  expect editor.routes_with("next") == "R2" and editor.routes_with("compatible") == "R3"

  _ = editor.select(2)
  expect editor.routes_with("before") == "R1" and editor.routes_with("next") == "R3"

  _ = editor.press("\t")
  expect editor.routes_with("available") == "R1 R2 R3"
}

test "a route isn't followed by one from the signal that faces the other way at its joint" {
  var editor = Editor.new("--|>--|<>--|<--\t")
  expect editor.routes_with("S1 → S3") == "R1" and editor.routes_with("S4 → S2") == "R3"
  expect editor.routes_with("next") == "R2" and editor.routes_with("compatible") == "R3"
  expect editor.press("").contains("Next: R2\n")

  expect editor.select(3).contains("Next: R4\n")
  expect editor.routes_with("next") == "R4" and editor.routes_with("compatible") == "R1"
}

test "at a signal with no joint, the routes on both sides are still listed as conflicting" {
  var editor = Editor.new("--|>-->--\t")
  expect editor.routes_with("conflicts") == "R2" and editor.routes_with("next") == ""
  expect editor.press("").contains("Next: R2\n")

  _ = editor.select(2)
  expect editor.routes_with("conflicts") == "R1" and editor.routes_with("before") == ""
}

test "hundreds of next routes leave room for the warning, the diagram and the list" {
  // Nine loops follow the second signal, and the work is before the first.
  var editor = Editor.new("-|>-|>-" + `---hh\/`.repeat(9) + "HHHhhhhhh ")
  screen = editor.press("\t")
  expect screen.contains("Next: R2 R3 R4 ") and screen.contains("…\nWarning: no signal")
  expect screen.contains("S1→") and screen.contains("next")
}
