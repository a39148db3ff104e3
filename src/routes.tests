import ./model { Place }
import ./random_plans { Shape, random_plan }
import ./sheet { Sheet }
import ./typing { drawn, loop_station }

fn listed(keys: Str) -> List<Text> {
  plan = drawn(keys)
  find_all(plan, Sections.of(plan))
    .map(route => "{route.ends_text(plan)}, {route.settings_text(plan)}, {route.sections_text()}")
}

test "a passing loop has two routes in and two out, in each direction" {
  expect listed(loop_station) == [
    "S1 → S3, P1:N, T2 T3",
    "S1 → S6, P1:R, T2 T4",
    "S3 → E2, P2:N, T5 T6",
    "S6 → E2, P2:R, T5 T6",
    "S4 → S2, P2:N, T5 T3",
    "S4 → S5, P2:R, T5 T4",
    "S2 → E1, P1:N, T2 T1",
    "S5 → E1, P1:R, T2 T1",
  ]
}

test "a route runs past a signal that faces the other way" {
  expect listed("-|>--|<--|>--") == ["S1 → S3, -, T2 T3", "S3 → E2, -, T4", "S2 → E1, -, T2 T1"]
}

test "a train from one branch can't turn into the other" {
  // The signal is on the lower branch, and faces the switch.
  expect listed(`-----hhhh\-<`) == ["S1 → E1, P1:R, T1"]
}

test "a train goes straight over a crossing, and either way over a slip" {
  crossing = `>----hhhkk\\hkk`
  expect listed(crossing) == ["S1 → E2, -, T1"]
  expect listed(crossing + "s") == ["S1 → E2, P1:N P2:N, T1", "S1 → E4, P1:N P2:R, T1"]
}

test "a train can't change rails where two cross in a spot" {
  expect listed(`>-\-hhh-/-`) == ["S1 → E2, -, T1"]
}

test "the branches of a three-way switch are named as a driver sees them" {
  expect listed(`>--h/hjj\`)
    == ["S1 → E2, P1:N, T1", "S1 → E3, P1:left, T1", "S1 → E4, P1:right, T1"]

  // Westbound, the upper branch is on the right.
  expect listed(`\hjj/<hhjj`) == ["S1 → E3, P1:left, T1", "S1 → E1, P1:right, T1"]
}

test "two ways between the same signals are two routes" {
  expect listed(`>------>hhhhh\-/`)[..2] == ["S1 → S2, P1:N P2:N, T1", "S1 → S2, P1:R P2:R, T1"]
}

test "too many routes is a failure, and never a shorter list" {
  plan = drawn(">-" + `--hh\/`.repeat(3))
  expect find_all(plan, Sections.of(plan), 8).size == 8
  expect find_all(plan, Sections.of(plan), 7) fails paths.TooManyPaths { .. }
}

test "trains can enter a loop from both ends at once, but not onto one track" {
  plan = drawn(loop_station)
  all = find_all(plan, Sections.of(plan))
  expect all.filter(other => not all[0].conflicts_with(other)).map(route => route.ends_text(plan))
    == ["S3 → E2", "S6 → E2", "S4 → S5"]
}

test "routes that only cross each other conflict" (has_joint: Bool) {
  plan = drawn(`>-\-hhh>-/-hhj` + if has_joint { "|" } else { "" })
  [first, second] = find_all(plan, Sections.of(plan)) else panic("there aren't two routes")
  expect first.conflicts_with(second)
}

test "routes conflict just when they share a section" (seed: u64) {
  sheet = Sheet.of(random_plan(each(Shape.all), seed))
  pairs = model.matched(sheet)
  for (route, run) in pairs {
    occupied = model.whole_sections(sheet.plan, run.places)
    for (other, other_run) in pairs {
      expect route.conflicts_with(other) == other_run.places.any(place => occupied.has(place))
    }
  }
}

test "a route sets every switch that it passes for the rail that it takes" (seed: u64) {
  sheet = Sheet.of(random_plan(each(Shape.all), seed))
  for (route, run) in model.matched(sheet) {
    expect model.needed_along(sheet.plan, run) == route.settings.map(setting => {
      Point { column, row } = setting.switch.point
      (
        Place { x: 2 * column, y: row },
        setting.switch.heading is :east,
        Text(setting.position.name),
      )
    })

    // These look up the name of everything on the route.
    expect route.ends_text(sheet.plan).size > 0 and route.settings_text(sheet.plan).size > 0
  }
}

test "eastbound routes are numbered first, and painting renumbers nothing" (seed: u64) {
  painted = Sheet.of(random_plan(each(Shape.all), seed))
  var plan = copy painted.plan
  plan.clear_work()
  clear = Sheet.of(plan)
  expect clear.routes == painted.routes and clear.sections.points() == painted.sections.points()
  expect model.matched(clear).map(((route, _)) => route.path.heading is :west).is_sorted()
}
