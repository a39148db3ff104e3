// Examples of how the routes that follow each other are shown.
import ./grid { Spot }
import ./plan { Signal }
import ./typing { Editor, drawn, three_routes }

// Moves to the route with this number, in the list or in the rows of the table.
fn Editor.select(edit self, number: Size) -> Text {
  listing = copy @app.sheet.listing
  place = listing.find(number - 1) else panic("there's no route R{number}")
  @press("k".repeat(listing.size) + "j".repeat(place))
}

test "the route after the selected one is next, and the one that leads to it is before" {
  var editor = Editor.example("\t")
  expect editor.select(1).contains("Switches: P1:N P3:N   Sections: T3 T5 T7   Next: R8\n")
  expect editor.routes_with("next") == "R8" and editor.routes_with("before") == ""
  expect editor.routes_with("compatible").words().has("R7")
  expect editor.colors_of("next") == [:cyan]

  expect editor.select(8).contains("Next: -\n")
  expect editor.routes_with("before") == "R1" and editor.routes_with("next") == ""
  expect editor.colors_of("before") == [:cyan]
}

test "a lost route has routes next to it, but is never before one" {
  var editor = Editor.example("\t")
  expect editor.select(3).contains("Next: R9 R10\n")
  expect editor.routes_with("next") == "R9 R10"

  _ = editor.select(9)
  expect Set.of(editor.routes_with("LOST").words().list()).has_all(Set.of(["R3", "R5"]))
  expect editor.routes_with("before") == ""
}

test "several routes can be before one, or next" {
  var editor = Editor.example("W\t")
  _ = editor.select(9)
  expect editor.routes_with("before") == "R3 R5"

  _ = editor.select(12)
  expect editor.routes_with("next") == "R17 R18"
}

test "a lost route is never next" {
  var editor = Editor.example("Wjj \t")
  expect editor.select(11).contains("Next: -\n")
  expect editor.routes_with("LOST").words().has("R16") and editor.routes_with("next") == ""
}

test "only the nearest routes along a line are marked, and only while Tab is in the routes" {
  var editor = Editor.new(three_routes + "\t")
  expect editor.routes_with("next") == "R2" and editor.routes_with("compatible") == "R3"

  _ = editor.select(2)
  expect editor.routes_with("before") == "R1" and editor.routes_with("next") == "R3"

  _ = editor.press("\t")
  expect editor.routes_with("available") == "R1 R2 R3"
}

test "a route isn't followed by one from the signal that faces the other way at its joint" {
  var editor = Editor.new("--|>--|<>--|<--\t")
  expect editor.routes_with("S1 → S3") == "R1" and editor.routes_with("S4 → S2") == "R3"
  expect editor.routes_with("next") == "R2" and editor.routes_with("compatible") == "R3"
  expect editor.press("").contains("Next: R2\n")

  expect editor.select(3).contains("Next: R4\n")
  expect editor.routes_with("next") == "R4" and editor.routes_with("compatible") == "R1"
}

test "at a signal with no joint, the routes on both sides are still listed as conflicting" {
  var editor = Editor.new("--|>-->--\t")
  expect editor.routes_with("conflicts") == "R2" and editor.routes_with("next") == ""
  expect editor.press("").contains("Next: R2\n")

  _ = editor.select(2)
  expect editor.routes_with("conflicts") == "R1" and editor.routes_with("before") == ""
}

test "hundreds of next routes leave room for the warning, the diagram and the list" {
  // Nine loops follow the second signal, and the work is before the first.
  var editor = Editor.new("-|>-|>-" + `---hh\/`.repeat(9) + "HHHhhhhhh ")
  screen = editor.press("\t")
  expect screen.contains("Next: R2 R3 R4 ") and screen.contains("…\nWarning: no signal")
  expect screen.contains("S1→") and screen.contains("next")
}

// Returns the marks in each row of the table, which follow the route's name and its ends.
fn Editor.marks(edit self) -> List<Text> {
  @whole_table().map(row => row.words().list()[4..].join(" "))
}

// Returns the row's route and the column's, for each cell that has this mark.
fn Editor.pairs_with(edit self, mark: Str) -> List<Text> {
  var pairs = List<Text>()
  for row, marks in @marks() {
    for column, found in marks.words().list() {
      if found == mark {
        pairs.push("{@app.sheet.listed(row).0} {@app.sheet.listed(column).0}")
      }
    }
  }

  pairs
}

test "the example's table marks four pairs of routes both ways round, and none that's lost" {
  var editor = Editor.example("c")
  expect editor.pairs_with(">") == ["R1 R8", "R2 R7", "R11 R16", "R13 R15"]
  expect editor.pairs_with("<") == ["R7 R2", "R8 R1", "R15 R13", "R16 R11"]
  expect editor.pairs_with("-").has("R3 R9")
}

test "the line below the table is the same on either mark" {
  var editor = Editor.example("c")
  (row, column) = each((1, 8), (8, 1))
  place = editor.app.sheet.listing.find(column - 1) else panic("it's listed")
  _ = editor.press("l".repeat(place))
  expect editor.select(row).contains("│R1 leads on to R8 at S4. ")
}

test "along a line, the marks are beside the table's diagonal, in cyan" {
  var editor = Editor.new(three_routes + "c")
  expect editor.marks() == ["· > o", "< · >", "o < ·"]
  expect editor.colors_of("<", beside: "S2 → S3") == [:cyan]
  expect editor.colors_of(">", beside: "S2 → S3") == [:cyan]
}

test "at a signal with no joint, the table still marks the conflict" {
  var editor = Editor.new("--|>-->--cl")
  expect editor.marks() == ["· X", "X ·"]
  expect editor.press("").contains("R1 and R2 conflict: both use T2.")
}

test "at 80x24 the table and its key are whole, however long the signal's name is" {
  var plan = drawn(three_routes)
  signal = Signal { spot: Spot { column: 4, row: 0 }, heading: :east }
  plan.rename(:signal(signal), "Home" + " x".repeat(each(0, 100, 1000)))

  var editor = Editor.open(plan, 80, 24)
  screen = editor.press("cl")
  expect screen.contains("R1 leads on to R2 at Home") and screen.contains("o < ·")
  expect screen.contains(
    "X conflict  o can be used together  - one is lost  > leads on to  < follows"
  )
}
