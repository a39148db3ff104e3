// Reads the table of journeys off the screen, and compares it with the model's, on random stations.
import ./model
import ./random_plans { Shape, random_plan }
import ./sheet { Sheet }
import ./typing { Editor, table_rows }

test "the table has every journey, and the details are the selected one's" (seed: u64, choice: u8) {
  plan = random_plan(each(Shape.all), seed)
  listed = model.expected_journeys(Sheet.of(plan))
  if listed.is_empty() { return }

  // This goes one too far, if there's room, and comes back.
  var editor = Editor.open(plan, 200, 3 * listed.size + 30)
  place = choice % listed.size
  screen = editor.press("t" + "j".repeat(place) + if place + 1 < listed.size { "jk" } else { "j" })
  expect table_rows(screen) == listed.map(journey => journey.row)
  expect screen.contains("\n{listed[place].details}\n")
  expect screen.contains(
    "Journeys: {listed.count(journey => journey.status == "CUT")} of {listed.size} cut (t)"
  )
}
