import ./model
import ./network { Networks }
import ./random_plans { Shape, random_plan }
import ./sheet { Sheet }
import ./typing { Editor, drawn }

test "the count and the best way are the model's, with or without the closed track" (seed: u64) {
  sheet = Sheet.of(random_plan(each(Shape.all), seed))
  (plan, networks) = (sheet.plan, Networks.of(sheet.plan))
  closed = model.closed_places(plan)
  for (first, last), all in model.ways_by_ends(plan) {
    back = networks.toward(if first.x < last.x { :west } else { :east })
    open = all.filter(way => way.is_open(closed))
    for (avoided, expected) in [(Set<Point>(), all), (sheet.closure.points, open)] {
      found = Ways.to(plan, back, turns_in(plan, back), last.point(), avoided)
      expect found.count_from(first.point()) == min(expected.size, 1000)
      expect found.best_from(first.point())?.rails == expected.first()?.rails
    }
  }
}

// Returns the count of the ways along the line that the keys begin with, up to the cursor.
fn count_along(keys: Str) -> Text {
  editor = Editor.new(keys)
  plan = editor.app.sheet.plan
  back = Networks.of(plan).west
  found = Ways.to(plan, back, turns_in(plan, back), editor.app.cursor.point(), Set())
  count_text(found.count_from(Point { column: 0, row: 0 }))
}

test "each loop doubles the ways, until they're 999+" {
  expect count_along("-" + `---hh\/-`.repeat(9)) == "512"
  expect count_along("-" + `---hh\/-`.repeat(each(10, 70))) == "999+"
  expect count_text(999) == "999" and count_text(1000) == "999+"
}

test "in a tie, each direction takes the upper rail where its own ways first part" {
  // The two lines cross, so the one that's above in the west is below in the east.
  plan = drawn(`-/\\/-hhhhh\//\`)
  networks = Networks.of(plan)
  (west_end, east_end) = (Point { column: 0, row: 0 }, Point { column: 6, row: 0 })
  for (back, start, destination) in [
    (networks.west, west_end, east_end),
    (networks.east, east_end, west_end),
  ] {
    found = Ways.to(plan, back, turns_in(plan, back), destination, Set())
    expect found.best_from(start)?.rails.map(rail => rail.spot.row) == [0, -1, -1, 1, 1, 0]
  }
}
