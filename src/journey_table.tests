import ./typing { Editor, comb }

// Returns the lines of the briefing's table of journeys, with its heading.
fn printed(editor: Editor) -> List<Text> {
  text = editor.briefing()
  table = text.split_text("\n\n").first_where(part => part.starts_with("JOURNEYS"))
  (table else panic("the journeys aren't printed")).lines().map(line => Text(line))
}

fn rows(editor: Editor) -> List<Text> {
  printed(editor)[2..].map(line => line.words().list().join(" "))
}

test "with T8 closed, half of the example's journeys are cut" {
  expect printed(Editor.example("")).join("\n") == """
    JOURNEYS: 6 of 12 cut, 0 diverted
    Status  From → to    Ways open  By
    CUT     West → Port  0 of 1     -
    CUT     Mill → East  0 of 1     -
    CUT     Mill → Port  0 of 1     -
    CUT     East → Mill  0 of 1     -
    CUT     Port → West  0 of 1     -
    CUT     Port → Mill  0 of 1     -
    open    West → East  2 of 3     R1 R8
    open    West → Bay   1 of 1     R4
    open    Mill → Bay   1 of 1     R6
    open    East → West  2 of 3     R11 R16
    open    Bay → West   1 of 1     R20
    open    Bay → Mill   1 of 1     R19
    """
}

test "with T7 closed, the two journeys along the main line are diverted" {
  editor = Editor.example("WjjLLh ")
  expect printed(editor)[0] == "JOURNEYS: 0 of 12 cut, 2 diverted"
  expect rows(editor)[..2]
    == ["DIVERTED West → East 2 of 3 R2 R7", "DIVERTED East → West 2 of 3 R13 R15"]
  expect rows(editor).count(row => row.starts_with("open")) == 10
}

test "with T1 closed, the six journeys from and to West are cut" {
  all = rows(Editor.example("Wjj "))
  expect all.count(row => row.contains("West")) == 6
  expect all.all(row => row.starts_with("CUT") == row.contains("West"))
}

test "By has the switches before the first signal, and then the routes" {
  var editor = Editor.new(`---|>---hhhhh\-|>--`)
  expect rows(editor) == [
    "open E1 → E2 1 of 1 P1:N R1",
    "open E1 → E3 1 of 1 P1:R R2",
    "open E2 → E1 1 of 1 P1:N",
    "open E3 → E1 1 of 1 P1:R",
  ]

  _ = editor.press("kkHllll ")
  expect printed(editor)[0] == "JOURNEYS: 4 of 4 cut, 0 diverted"
}

test "a journey goes straight over a crossing, and either way over a slip" {
  var editor = Editor.new(`---hhkk\\`)
  expect rows(editor)
    == ["E3 → E4", "E1 → E2", "E2 → E1", "E4 → E3"].map(ends => "open {ends} 1 of 1 -")

  _ = editor.press("kkhs")
  expect rows(editor).size == 8 and rows(editor)[0] == "open E3 → E2 1 of 1 P1:R P2:N"
}

test "a switch at the track end itself has to be set too" {
  expect rows(Editor.new(`>-h\`)).first_items(2)
    == ["open E1 → E2 1 of 1 P1:N R1", "open E1 → E3 1 of 1 P1:R"]
}

fn line_with_loops(count: Size) -> Editor {
  Editor.new("--|>-" + `\-|-|-/hhhhh--|--|--|>-`.repeat(count))
}

test "with ten loops there are 999+ ways, and closing one track leaves 512" {
  var editor = line_with_loops(10)
  expect rows(editor)[0] == "open E1 → E2 999+ of 999+ R1 R3 R5 R7 R9 R11 R13 R15 R17 R19 R21"

  _ = editor.press("hhhh ")
  expect rows(editor)[0] == "DIVERTED E1 → E2 512 of 999+ R1 R3 R5 R7 R9 R11 R13 R15 R17 R20 R21"
}

test "with 70 loops there are more ways than a number holds, and the table fits the page" {
  set_time_limit(120s)
  var editor = line_with_loops(70)
  _ = editor.press("hhhh ")
  expect rows(editor)[0].starts_with("DIVERTED E1 → E2 999+ of 999+ R1 R3 ")
  expect editor.briefing().lines().all(line => line.char_count() <= 76)
}

test "9,940 journeys are printed, and with 10,082 the rest of the briefing still is" {
  expect printed(Editor.open(comb(69), 80, 24)).count(line => line.starts_with("open")) == 9940
  expect Editor.open(comb(70), 80, 24)
    .briefing()
    .contains("\n\nJOURNEYS: too many to list\n\nLOST ROUTES: 0 of 0\n")
}

test "with no journeys, there's only the heading" {
  expect printed(Editor.new("")) == ["JOURNEYS: 0 of 0 cut, 0 diverted"]
}
