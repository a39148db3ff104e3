import ./model
import ./random_plans { Shape, random_plan }
import ./sheet { Sheet }
import ./typing { Editor, loop_station }

// Returns the lost routes, the signals that have none left, and the warning.
fn effects(keys: Str) -> (List<Text>, List<Text>, Text?) {
  sheet = Editor.new(keys).app.sheet
  all = sheet.routes else panic("there are too many routes")
  (
    all.filter(route => sheet.closure.loses(route)).map(route => route.ends_text(sheet.plan)),
    sheet.closure.signals_at_stop(all).map(signal => Text(sheet.plan.name_of(:signal(signal)))),
    sheet.closure.warning(sheet.plan)?.text(),
  )
}

test "nothing is lost without a work area" { expect effects(loop_station) == ([], [], none) }

test "work on the loop loses only the routes into it" {
  expect effects(loop_station + " ") == (["S1 → S6", "S4 → S5"], [], none)
}

test "work beside a switch loses every route through its section" {
  expect effects(loop_station + "hhhh ")
    == (["S1 → S3", "S1 → S6", "S2 → E1", "S5 → E1"], ["S1", "S2", "S5"], none)
}

test "work on a joint closes both of its sections" {
  expect effects("-|>--|>--|>--hhhh ").0 == ["S1 → S2", "S2 → S3"]
}

test "work on a crossover closes both lines" {
  expect effects(`>----jjhhhh>----kkhh\hk| `).0.size == 3
}

test "work before the first signal is warned of" {
  expect effects("---|>--hhhh ").2
    == "Warning: no signal protects the closed track from trains at E1, E2."
  expect effects("---|<>--hhhh ")
    == (["S1 → E1"], ["S1"], "Warning: no signal protects the closed track from trains at E1.")
}

test "a signal that faces away doesn't protect the work" {
  expect effects("-|<---|<-hhh ").2
    == "Warning: no signal protects the closed track from trains at E1."
  expect effects("-|>---|<-hhh ").2 is none
}

test "a train that reaches the work over a sloping rail is warned of" {
  // The work is on the branch, between two joints. A signal protects it from the east.
  branch = `-----hhh\-|--|<-hh `
  expect effects(branch).2 == "Warning: no signal protects the closed track from trains at E1."
  expect effects(branch + "h>").2 is none
}

test "a route is lost just when it shares a section with the work" (seed: u64) {
  sheet = Sheet.of(random_plan(each(Shape.all), seed))
  closed = model.closed_places(sheet.plan)
  for (route, run) in model.matched(sheet) {
    expect sheet.closure.loses(route) == run.places.any(place => closed.has(place))
  }
}

test "the warning names just the ends from which no signal protects the work" (seed: u64) {
  sheet = Sheet.of(random_plan(each(Shape.all), seed))
  expect sheet.closure.warning(sheet.plan)?.text() == model.expected_warning(sheet.plan)
}
