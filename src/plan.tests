import ./random_plans { Shape, random_plan }
import ./typing { drawn }

fn names(keys: Str) -> List<Text> { drawn(keys).names.values().sorted() }

// Two lines that cross at a point, with the cursor there.
const crossing = `----hhhkk\\hkk`

test "a switch appears where a line divides, and goes when a branch is erased" {
  expect names(`---hh\`) == ["E1", "E2", "E3", "P1"]
  expect names(`---hh\hkx`) == ["E1", "E2"]
}

test "a switch keeps its name when another is drawn before it" {
  plan = drawn(`------hh\kkhhhh\`)
  expect plan.name_of(:switch(Switch { point: Point { column: 4, row: 0 }, heading: :east }))
    == "P1"
  expect plan.name_of(:switch(Switch { point: Point { column: 1, row: 0 }, heading: :east }))
    == "P2"
}

test "a crossing has no switches until it's made a slip" {
  expect names(crossing) == ["E1", "E2", "E3", "E4"]
  expect names(crossing + "s") == ["E1", "E2", "E3", "E4", "P1", "P2"]
  expect drawn(crossing + "ss") == drawn(crossing)
}

test "a slip needs a crossing" {
  expect drawn("--hs") == drawn("--")
  expect drawn(crossing + "sx").slips.is_empty()
}

test "a signal stands on level track, and goes with its rail" {
  expect drawn(`\hk>`) == drawn(`\`)
  expect drawn("--|<>x") == drawn("--")
  expect drawn("-->>") == drawn("---")
}

test "each feature at the cursor is named in turn" {
  expect names("<>nHome\r\r Alby \r") == ["Alby", "E2", "Home", "S1"]
}

test "two things can't have one name, and a name can't be blank" {
  expect names(">nE2\r\x1b") == ["E1", "E2", "S1"]
  expect names(">n  \r\x1b") == ["E1", "E2", "S1"]
}

test "a new feature isn't given a name that the planner has used" {
  expect names("->nS2\r-->->") == ["E1", "E2", "S1", "S2", "S3"]
}

test "a feature can be given the name that it already has" {
  expect not typing.screen_after(">nS1\r").contains("already has that name")
}

test "a track end keeps its name when the track is lengthened or shortened" {
  var editor = typing.Editor.new("---|>---nUp Main\r")
  for keys in ["--", "hx", "u", "r"] {
    screen = editor.press(keys)
    expect screen.contains("Routes: 1 ") and screen.contains("S1 → Up Main")
  }
}

fn example_ends(keys: Str) -> List<Text> {
  plan = typing.Editor.example(keys).app.sheet.plan
  plan.names.filter((feature, _) => feature is :end(_)).values().sorted()
}

test "a line that's extended westward keeps its end's name only if that's a rail at a time" {
  expect example_ends("jjhh--") == ["Bay", "E1", "East", "Mill", "Port"]
  expect example_ends("jjh-hh-") == ["Bay", "East", "Mill", "Port", "West"]
}

test "any plan that can be drawn can be saved and opened again" (seed: u64) {
  plan = random_plan(each(Shape.all), seed)
  expect plan.is_sound() and json.decode_saved<Plan>(json.encode(plan)) == plan
}
