// The diagram scrolls to the cursor, or to the selected route or journey.
import json
import random
import extra/term_ui as ui
import ./grid { Heading, Rail, Slope, Spot }
import ./model { Place, middle, tips }
import ./picture { Cell }
import ./plan { Plan, Signal }
import ./typing { Editor, drawn, loop_station, with_slashes }

// Returns the symbols of open track in some text, without any names.
fn track_in(text: Str) -> Text {
  letters = with_slashes(text).char_list().filter(letter => "─/`╭╮╰╯∧∨●■►▷◁".contains("{letter}"))
  letters.map(letter => "{letter}").join("")
}

test "the diagram scrolls to keep the cursor on the screen" (size: (u8, u8)) {
  var editor = Editor.new("")
  editor.session.resize((size.0 % 100 + 20, size.1 % 30 + 16))
  for keys in ["LLLLLLLLLL", "JJJJJJ", "HHHHHHHHHHHHHHH", "KKKKKKKKKK"] {
    _ = editor.press("{keys}-h")
    frame = editor.frame()
    (x, y) = frame.cursor else panic("the cursor is hidden")
    expect frame.text().lines()[y].char_list()[x - 1..x + 2] == ['■', '─', '■']
  }
}

test "a selected route scrolls into view, and its signals and switches light up" {
  var editor = Editor.new(loop_station + "L".repeat(20) + "\tj")
  lit = ui.highlighted_text(editor.frame())
  expect ["S1→", "P1", "S6→"].all(name => lit.contains(name)) and not lit.contains("S3→")

  // This one just fits, so both of its ends have to be brought into view.
  var long = Editor.new(">" + "-".repeat(30) + ">" + "H".repeat(20) + "\t")
  expect ui.highlighted_text(long.frame()).count("▷") == 2
}

test "in a ladder of seven long sidings, some of each route and each journey is lit" {
  siding = "-".repeat(64)
  var editor = Editor.new("--|>-" + (siding + "H".repeat(8) + `\`).repeat(6) + siding)
  (key, count) = each(("\t", 7), ("t", 14))
  expect editor.press(key).contains(if key == "t" { "0 of 14 cut" } else { "Routes: 7 " })
  for _ in 0..count {
    expect not track_in(editor.lit_in(:green)).is_empty()
    _ = editor.press("j")
  }
}

test "some of a route is lit, though the middle of a box around it is bare" {
  var editor = Editor.new("--|>-" + `\`.repeat(12) + "-".repeat(70) + "|>--\t")
  expect not track_in(editor.lit_in(:green)).is_empty()
}

test "some of a way is in sight, however long and bent it is" {
  var editor = Editor.new("-".repeat(150) + `\`.repeat(30) + "t")
  expect editor.lit_in(:green).count("─") >= 70
}

test "a station that's far from the origin opens out of view, and Tab finds its routes" {
  saved = json.encode(drawn("J--|>--|>--"))
  var editor = Editor.open(json.decode_saved<Plan>(saved), 80, 24)
  screen = editor.press("")
  expect screen.contains("Column 0, row 0") and screen.contains("Routes: 2 (Tab)")

  // The diagram has nothing but its dots.
  diagram = screen.cut_text("\n╰").0.lines()[1..].join("")
  expect Set.of(diagram.char_list()) == Set.of(['│', '·', ' '])

  _ = editor.press("\t")
  expect track_in(editor.lit_in(:green)) == "►───►"
}

// Returns a line of a few straight legs, from west to east. Only its first rail is always level.
fn random_line(edit rng: random.Rng) -> List<Rail> {
  var tip = Place { x: -2 * rng.below(60), y: 2 * rng.below(20) - 20 }
  var slopes: List<Slope> = [:level]
  for _ in 0..=rng.below(4) {
    slope = Slope.all[rng.below(3)]
    slopes.grow_by(1 + rng.below(if slope is :level { 50 } else { 8 }), slope)
  }

  slopes.map(slope => {
    rail = Rail { spot: Spot { column: tip.x / 2, row: tip.y + slope.fall }, slope }
    tip = tips(rail)[1]
    rail
  })
}

fn mirrored(rail: Rail) -> Rail {
  slope: Slope = match rail.slope {
    :rising => :falling
    :level => :level
    :falling => :rising
  }

  Rail { spot: Spot { ..rail.spot, column: -rail.spot.column }, slope }
}

// Returns how many columns and rows it takes to show these places.
fn extent(places: [Place]) -> (Int, Int) {
  (xs, ys) = (places.map(place => place.x).sorted(), places.map(place => place.y).sorted())
  (xs[xs.size - 1] - xs[0] + 1, ys[ys.size - 1] - ys[0] + 1)
}

// `lit` is the track that should light up, and `whole` also has the track end that it leads to.
fn check_in_view(edit editor: Editor, lit: [Place], whole: [Place]) {
  panel = editor.press("").lines()
  columns = panel[0].char_count() - 2
  rows = panel[1..].find_where(line => not line.starts_with("│")) else panic("it has a border")
  (cells, corner) = (editor.cells(), editor.app.corner)
  shown = whole.filter(at => 0 <= at.x - corner.x < columns and 0 <= at.y - corner.y < rows)
  expect shown.any(place => lit.has(place) and cells[place].1.reverse)

  for track in [lit, whole] {
    (width, height) = extent(track)
    if width <= columns and height <= rows { expect track.filter(at => not shown.has(at)) == [] }
  }
}

test "whatever its shape, some of the selected track is lit, and all of it is shown if it fits" (
  seed: u64,
) {
  set_time_limit(120s)
  var rng = random.new(seed), plan = Plan.new()
  heading = Heading.all[rng.below(2)]
  rails = random_line(edit rng).map(rail => if heading is :east { rail } else { mirrored(rail) })
  for rail in rails { plan.lay(rail) }
  plan.toggle_signal(Signal { spot: rails[0].spot, heading })

  // A journey lights up both of the line's ends, and its one route lights up neither.
  key = each("\t", "t")
  (behind, ahead) = if heading is :east { (0, 1) } else { (1, 0) }
  between = rails.map(middle) + rails[1..].map(rail => tips(rail)[behind])
  to_end = between + [tips(rails[rails.size - 1])[ahead]]
  both_ends = to_end + [tips(rails[0])[behind]]
  (lit, whole) = if key == "t" { (both_ends, both_ends) } else { (between, to_end) }

  var editor = Editor.open(plan, 80, 24)
  _ = editor.press(key)
  check_in_view(edit editor, lit, whole)

  // These screens are just about large enough, or else smaller, and were scrolled anywhere.
  (width, height) = extent(whole)
  for _ in 0..12 {
    columns = if rng.below(4) == 0 { rng.below(width) } else { width + rng.below(5) }
    rows = if rng.below(4) == 0 { rng.below(height) } else { height + 2 + rng.below(5) }
    editor.session.resize((max(columns, 24), max(rows * 5 / 3, 13)))
    editor.app.corner = Cell { x: rng.below(400) - 200, y: rng.below(100) - 50 }
    check_in_view(edit editor, lit, whole)
  }
}
