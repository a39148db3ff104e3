import ./typing { Editor, drawn, loop_station, screen_after }

test "Backspace takes back a rail, so that typing can go on from there" {
  expect drawn("--\\\x7f/-") == drawn("--/-")
}

test "undo brings back an erased signal with its name" {
  expect drawn("-|>nHome\rxu") == drawn("-|>nHome\r")
}

test "everything can be undone, and then redone" {
  expect drawn(loop_station + "u".repeat(60)) == Plan.new()
  expect drawn(loop_station + "u".repeat(60) + "r".repeat(60)) == drawn(loop_station)
}

test "a new edit leaves nothing to redo" {
  expect screen_after("--u/r").contains("nothing to redo")
}

test "the cursor stays on a rail in the last column, and laying it again isn't an edit" {
  last = Spot { column: 999, row: 0 }
  var editor = Editor.new("L".repeat(125))
  for _ in 0..2 {
    _ = editor.press("-")
    expect editor.app.sheet.plan.rails.map(rail => rail.spot) == [last]
    expect editor.app.cursor == last
  }

  _ = editor.press("u")
  expect editor.app.sheet.plan.rails.is_empty()
}

test "only the oldest steps are forgotten" {
  var app = App.new(Plan.new())
  app.lay(:level)
  for _ in 0..max_undo_steps { app.toggle_joint() }
  for _ in 0..=max_undo_steps { app.undo() }
  expect app.sheet.plan == drawn("-")
}

test "a station of 2,000 rails has 1,000 steps of undo" {
  expect max_undo_steps == 1000 and max_undo_rails == 1000 * 2000
}

test "undo and Esc each put the brush down" {
  expect drawn("-----hwhuhh") == drawn("-----h ")
  expect drawn("-----hwh\x1bhh") == drawn("-----h h ")
}

test "fewer steps are kept of a huge plan" {
  var versions = copy Editor.new("-----").app.earlier
  forget_oldest(edit versions, max_count: 10, max_rails: 7)
  expect versions.map(version => version.plan.rails.size) == [3, 4]
}
