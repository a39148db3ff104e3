import ./model
import ./random_plans { Shape, random_plan }
import ./sheet { Sheet }
import ./typing { Editor, comb, maze, screen_after }

test "the journeys are the ends of the model's ways, and are cut if those are all closed" (
  seed: u64,
) {
  sheet = Sheet.of(random_plan(each(Shape.all), seed))
  closed = model.closed_places(sheet.plan)
  expected = model.ways_by_ends(sheet.plan).map(((first, last), ways) => Journey {
    heading: if first.x < last.x { :east } else { :west },
    start: first.point(),
    destination: last.point(),
    is_cut: ways.all(way => not way.is_open(closed)),
  })

  all = sheet.journeys else panic("a small plan has few journeys")
  expect all.size == expected.size and Set.of(all) == Set.of(expected)
}

test "too many journeys is a failure, just when there are more than the limit" (seed: u64) {
  plan = random_plan(each(Shape.all), seed)
  networks = Networks.of(plan)
  all = find_all(plan, networks, Set())
  expect find_all(plan, networks, Set(), all.size) == all
  if not all.is_empty() {
    expect find_all(plan, networks, Set(), all.size - 1) fails TooManyJourneys {}
  }
}

test "the title of the routes counts the cut journeys, and keeps up with the paint" {
  var editor = Editor.example("")
  expect editor.press("").contains("Routes: 4 of 20 lost (Tab)   Journeys: 6 of 12 cut (t)")
  expect editor.press("WjjLLh ").contains("Journeys: 0 of 12 cut (t)")
  expect Editor.example("Wjj ").press("").contains("Journeys: 6 of 12 cut (t)")
}

test "the title keeps up with the drawing, and needs no routes" {
  var editor = Editor.new("")
  expect not editor.press("").contains("Journeys")
  expect editor.press("---").contains("Routes   Journeys: 0 of 2 cut (t)")
  expect editor.press(`hhkk\\`).contains("Journeys: 0 of 4 cut (t)")
  expect editor.press("kkhs").contains("Journeys: 0 of 8 cut (t)")
}

test "closed track before the first signal cuts a journey" {
  expect screen_after(`---|>---hhhhh\-|>--kkHllll `).contains("Journeys: 4 of 4 cut (t)")
}

test "with more than 10,000 journeys or routes, the title says that they're too many" {
  var editor = Editor.open(comb(69), 80, 24)
  expect editor.press("").contains("Journeys: 0 of 9940 cut (t)")
  expect Editor.open(comb(70), 80, 24).press("").contains("Journeys: too many to list")
  expect Editor.open(maze(), 80, 24).press("").contains("Journeys: too many to list")
}
