// The brush, which paints the work area as the cursor moves.
import ./grid { Spot }
import ./typing { Editor, drawn }

fn spots(places: [(grid.Coordinate, grid.Coordinate)]) -> Set<Spot> {
  Set.of(places.map(((column, row)) => Spot { column, row }))
}

const three_routes = "--|>--|>--|>--"

test "- paints the rails that it runs along, just as l does" {
  var editor = Editor.new(three_routes + "Hlllw" + each("-", "l").repeat(5))
  expect editor.app.sheet.plan.work_area == spots([(3, 0), (4, 0), (5, 0), (6, 0), (7, 0)])
  expect editor.routes_with("LOST") == "R1 R2 R3"
}

test "- paints the rail that the cursor lands on" {
  var editor = Editor.new(three_routes + "Hlllw-")
  expect editor.app.sheet.plan.work_area == spots([(3, 0), (4, 0)])
  expect editor.routes_with("LOST") == "R1 R2"
}

test "the brush follows a sloping line, and paints the level rail at its foot" {
  var editor = Editor.new(`--|>-\\\--|>--` + "k".repeat(6) + "h".repeat(7) + `w\\\`)
  expect editor.app.sheet.plan.work_area == spots([(3, 1), (4, 3), (5, 5), (6, 6)])
  expect editor.routes_with("LOST") == "R1" and editor.routes_with("no way in") == "R2"
}

test "a rail that's laid with the brush down is painted, and one u takes back both" {
  var editor = Editor.new(`--|>-w\\\`)
  expect editor.app.sheet.plan.work_area == spots([(3, 1), (4, 3), (5, 5)])
  expect editor.routes_with("LOST") == "R1"

  _ = editor.press("u")
  expect editor.app.sheet.plan.rails == drawn(`--|>-\\`).rails
  expect editor.app.sheet.plan.work_area == spots([(3, 1), (4, 3)])
}
