import ./typing { drawn }

fn names(keys: Str) -> List<Text> { drawn(keys).names.values().sorted() }

// Two lines that cross at a point, with the cursor there.
const crossing = `----hhhkk\\hkk`

test "a switch appears where a line divides, and goes when a branch is erased" {
  expect names(`---hh\`) == ["E1", "E2", "E3", "P1"]
  expect names(`---hh\hkx`) == ["E1", "E2"]
}

test "a switch keeps its name when another is drawn before it" {
  plan = drawn(`------hh\kkhhhh\`)
  expect plan.name_of(:switch(Switch { point: Point { column: 4, row: 0 }, heading: :east }))
    == "P1"
  expect plan.name_of(:switch(Switch { point: Point { column: 1, row: 0 }, heading: :east }))
    == "P2"
}

test "a crossing has no switches until it's made a slip" {
  expect names(crossing) == ["E1", "E2", "E3", "E4"]
  expect names(crossing + "s") == ["E1", "E2", "E3", "E4", "P1", "P2"]
  expect drawn(crossing + "ss") == drawn(crossing)
}

test "a slip needs a crossing" {
  expect drawn("--hs") == drawn("--")
  expect drawn(crossing + "sx").slips.is_empty()
}
