// The brush, which paints the work area as the cursor moves.
import random
import ./grid { Spot }
import ./random_plans { Shape, random_plan }
import ./typing { Editor, drawn, three_routes }

fn spots(places: [(grid.Coordinate, grid.Coordinate)]) -> Set<Spot> {
  Set.of(places.map(((column, row)) => Spot { column, row }))
}

test "the brush paints the rails that it passes, even on a long step" {
  expect drawn("------HwLwjjL").work_area == drawn("------h h h h h h ").work_area
  expect drawn("------HwLW") == drawn("------")
}

test "- paints the rails that it runs along, just as l does" {
  var editor = Editor.new(three_routes + "Hlllw" + each("-", "l").repeat(5))
  expect editor.app.sheet.plan.work_area == spots([(3, 0), (4, 0), (5, 0), (6, 0), (7, 0)])
  expect editor.routes_with("LOST") == "R1 R2 R3"
}

test "- paints the rail that the cursor lands on" {
  var editor = Editor.new(three_routes + "Hlllw-")
  expect editor.app.sheet.plan.work_area == spots([(3, 0), (4, 0)])
  expect editor.routes_with("LOST") == "R1 R2"
}

test "the brush follows a sloping line, and paints the level rail at its foot" {
  var editor = Editor.new(`--|>-\\\--|>--` + "k".repeat(6) + "h".repeat(7) + `w\\\`)
  expect editor.app.sheet.plan.work_area == spots([(3, 1), (4, 3), (5, 5), (6, 6)])
  expect editor.routes_with("LOST") == "R1" and editor.routes_with("no way in") == "R2"
}

test "a rail that's laid with the brush down is painted, and one u takes back both" {
  var editor = Editor.new(`--|>-w\\\`)
  expect editor.app.sheet.plan.work_area == spots([(3, 1), (4, 3), (5, 5)])
  expect editor.routes_with("LOST") == "R1"

  _ = editor.press("u")
  expect editor.app.sheet.plan.rails == drawn(`--|>-\\`).rails
  expect editor.app.sheet.plan.work_area == spots([(3, 1), (4, 3)])
}

test "a rail that a joint or a signal lays is painted only by a - that follows" {
  var editor = Editor.new("--w|>l")
  expect editor.app.sheet.plan.rails.size == 3 and editor.app.sheet.plan.work_area.is_empty()
  expect editor.routes_with("available") == "R1"

  editor = Editor.new("--w|>-")
  expect editor.app.sheet.plan.work_area == spots([(2, 0)])
  expect editor.routes_with("LOST") == "R1"
}

// Returns the spots that the cursor has passed between two places, with the last but not the first.
// It only changes both its column and its row along a sloping rail, which is in an odd row.
fn passed_between(from: Spot, to: Spot) -> List<Spot> {
  (columns, rows) = (to.column - from.column, to.row - from.row)
  if columns != 0 and rows != 0 { return [Spot { ..from, row: to.row - rows.sign() }, to] }

  List.filled_by(max(columns.abs(), rows.abs()), step => Spot {
    column: to.column - step * columns.sign(),
    row: to.row - step * rows.sign(),
  })
}

// This tries each key that the editor listens for, so a new one that moves the cursor is tried too.
test "whichever key moves the cursor, the brush paints just the rails that it passes" (seed: u64) {
  set_time_limit(120s)
  var start = Editor.open(random_plan(each(Shape.all), seed), 40, 12), rng = random.new(seed)
  for _ in 0..3 {
    _ = start.press("{"hjkl".char_list()[rng.below(4)]}".repeat(rng.below(3)))
  }

  // Space can leave the rail under the brush unpainted.
  _ = start.press(each("w", "w "))
  (before, from) = (start.app.sheet.plan, start.app.cursor)
  for event in start.session.active_events() {
    var editor = copy start
    editor.session.send_event(event)
    _ = editor.frame()
    if editor.app.cursor == from or not editor.app.is_painting { continue }

    var passed = passed_between(from, editor.app.cursor)
    if event is :key(:char('-'), _) { passed.push(from) }
    now = copy editor.app.sheet.plan
    on_rails = passed.filter(spot => now.rails.any(rail => rail.spot == spot))
    expect (event, now.work_area) == (event, before.work_area.union(Set.of(on_rails)))

    if now != before { editor.app.undo() }
    expect editor.app.sheet.plan == before
  }
}
