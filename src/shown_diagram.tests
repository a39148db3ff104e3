// Reads the track off the screen and off the printed diagram, and compares each cell with what the
// model puts there, on random stations.
import random
import extra/tui
import ./grid { Rail }
import ./model { Place, middle, tips }
import ./picture
import ./plan { Plan, Signal, Switch }
import ./random_plans { Shape, random_plan }
import ./sheet { Sheet }
import ./typing { Editor, briefing_of, drawn, with_slashes }

// The symbol at a place, and the state of the track there.
data Expected { symbol: Text, is_painted: Bool, is_closed: Bool }

// Returns the cells to the left and right of a painted joint or signal that should show paint.
fn painted_sides(plan: Plan, rail: Rail) -> List<Place> {
  has_symbol = plan.joints.has(rail.spot) or plan.signals.any(signal => signal.spot == rail.spot)
  if not has_symbol or not plan.work_area.has(rail.spot) { return [] }

  Place { x, y } = middle(rail)
  [Place { x: x - 1, y }, Place { x: x + 1, y }].filter(side => {
    model.switches_at(plan, side).is_empty() and not model.is_track_end(plan, side)
  })
}

fn rail_symbol(plan: Plan, rail: Rail, is_closed: Bool) -> Str {
  has_joint = plan.joints.has(rail.spot)
  for_eastbound = plan.signals.has(Signal { spot: rail.spot, heading: :east })
  for_westbound = plan.signals.has(Signal { spot: rail.spot, heading: :west })
  if plan.work_area.has(rail.spot) and painted_sides(plan, rail).is_empty() { return "▓" }
  if for_eastbound and for_westbound {
    return if has_joint { "◆" } else { "◇" }
  }

  if for_eastbound {
    return if has_joint { "►" } else { "▷" }
  }

  if for_westbound {
    return if has_joint { "◄" } else { "◁" }
  }

  if plan.rails.count(other => other.spot == rail.spot) == 2 {
    return if has_joint { "⊗" } else { "╳" }
  }

  match rail.slope {
    :level => if has_joint { "╫" } else if is_closed { "═" } else { "─" }
    :rising => if has_joint { "╪" } else if is_closed { "░" } else { "/" }
    :falling => if has_joint { "╪" } else if is_closed { "░" } else { "`" }
  }
}

// A bend is named by where its two rails lie: above the place, level with it or below it.
table bend_symbol(west: Int, east: Int) -> Str {
  -1 | -1 => "∨"
  -1 | 0  => "╰"
  -1 | 1  => "`"
  0  | -1 => "╯"
  0  | 1  => "╮"
  1  | -1 => "/"
  1  | 0  => "╭"
  1  | 1  => "∧"
  _  | _  => "─"
}

fn place_symbol(plan: Plan, place: Place, is_painted: Bool, is_closed: Bool) -> Str {
  middles = model.meeting_at(plan, place).map(middle)
  (west, east) = (middles.filter(at => at.x < place.x), middles.filter(at => at.x > place.x))
  if model.is_plain_crossing(plan, place) {
    return if is_painted { "▓" } else { "╳" }
  }

  if west.size > 1 and east.size > 1 { return "◉" }
  if west.size > 1 or east.size > 1 { return "●" }
  if middles.size == 1 { return "■" }
  if is_painted { return "▓" }
  bend = bend_symbol(west[0].y - place.y, east[0].y - place.y)
  match bend {
    "─" if is_closed => "═"
    "/" | "`" if is_closed => "░"
    else => bend
  }
}

fn expected_track(plan: Plan) -> Map<Place, Expected> {
  closed = model.closed_places(plan)
  var track = Map<Place, Expected>()
  for rail in plan.rails {
    is_closed =
      plan.rails.any(other => other.spot == rail.spot and tips(other).any(tip => closed.has(tip)))
    symbol = rail_symbol(plan, rail, is_closed)
    track[middle(rail)] = Expected { symbol, is_painted: plan.work_area.has(rail.spot), is_closed }
  }

  for place in model.all_places(plan) {
    is_painted = model.meeting_at(plan, place).all(rail => plan.work_area.has(rail.spot))
    symbol = place_symbol(plan, place, is_painted, closed.has(place))
    track[place] = Expected { symbol, is_painted, is_closed: closed.has(place) }
  }

  for side in plan.rails.keys().flat_map(rail => painted_sides(plan, rail)) {
    track[side] = Expected { symbol: "▓", is_painted: true, is_closed: true }
  }

  track
}

// A section's name may stand on plain track, and nothing else may hide any track.
fn Expected.is_hidden_by(self, letter: Char) -> Bool {
  (@symbol == "─" or @symbol == "═") and letter is 'T' | '0'..='9'
}

// Checks the symbol and the style of all the track, of which `lit` is the selected route's or
// journey's.
fn check_screen(edit editor: Editor, lit: [Place], is_cut: Bool = false) {
  (cells, track) = (editor.cells(), expected_track(editor.app.sheet.plan))
  expect cells.all((place, cell) => cell.0 != '▓' or track.has(place))
  for place, expected in track {
    (letter, style) = cells.get(place) else panic("nothing is drawn at {place}")
    if expected.is_hidden_by(letter) { continue }

    expected_style = if lit.has(place) {
      tui.Style { color: if expected.is_closed or is_cut { :red } else { :green }, reverse: true }
    } else if expected.is_painted {
      tui.Style { color: :yellow, bold: true }
    } else {
      tui.Style { color: if expected.is_closed { :red } else { :usual } }
    }

    expect (place, "{letter}", style) == (place, expected.symbol, expected_style)
  }
}

// Returns an editor that shows the whole of a small plan.
fn opened(plan: Plan) -> Editor {
  var editor = Editor.open(plan, 80, 60)
  editor.app.corner = picture.Cell { x: -30, y: -8 }
  editor
}

test "the screen shows each rail as open, closed or painted" (seed: u64) {
  var editor = opened(random_plan(each(Shape.all), seed))
  check_screen(edit editor, [])
}

test "just the selected route lights up, and never green on closed track" (seed: u64, choice: u8) {
  var editor = opened(random_plan(each(Shape.all), seed))
  listed = model.lost_first(model.expected_routes(editor.app.sheet.value))
  if listed.is_empty() { return }

  // The first is lost if any is.
  for place in [0, choice % listed.size] {
    _ = editor.press(
      if editor.session.focused_name() == "routes" { "j".repeat(place) } else { "\t" }
    )
    run = listed[place].run
    between = run.places.first_items(run.rails.size - 1)
    check_screen(edit editor, run.rails.map(middle) + between)
  }
}

test "just the selected journey's way lights up, in red if it's cut and else in green" (
  seed: u64,
  choice: u8,
) {
  var editor = opened(random_plan(each(Shape.all), seed))
  listed = model.expected_journeys(editor.app.sheet.value)
  if listed.is_empty() { return }

  // The first is cut or diverted if any is.
  for (keys, place) in [("t", 0), ("\x1b[B".repeat(choice % listed.size), choice % listed.size)] {
    _ = editor.press(keys)
    way = listed[place].way
    check_screen(edit editor, way.rails.map(middle) + way.places, listed[place].status == "CUT")
  }
}

// Returns what the briefing prints at each place of the track.
fn printed_track(plan: Plan) -> Map<Place, Char> {
  sheet = Sheet.of(plan)
  printed = briefing_of(sheet)
  corner = sheet.picture.bounds()?.first else return Map()

  // The diagram follows the summary. It has rulers if it's followed by names that didn't fit.
  lines = with_slashes(printed.split_text("\n\n").list()[2..].join("\n\n"))
    .lines()
    .map(line => line.char_list())
  (left, top) = if printed.contains("No room to label") { (5, 1) } else { (0, 0) }
  Map.of(
    expected_track(plan).keys(),
    place => (place, lines[top + place.y - corner.y][left + place.x - corner.x]),
  )
}

test "the briefing shows each rail as open, closed or painted" (seed: u64) {
  plan = random_plan(each(Shape.all), seed)
  printed = printed_track(plan)
  for place, expected in expected_track(plan) {
    letter = printed[place]
    expect expected.is_hidden_by(letter) or (place, "{letter}") == (place, expected.symbol)
  }
}

// This takes from the model only which track is closed, and none of its symbols.
test "on paper, no closed track looks like open straight track" (seed: u64) {
  open_looks = Set.of(["-", "/", `\`].flat_map(key => {
    printed_track(drawn(key.repeat(2))).values().filter(letter => letter != '■')
  }))

  plan = random_plan(each(Shape.all), seed)
  printed = printed_track(plan)
  closed = expected_track(plan).filter((_, expected) => expected.is_closed).keys()
  expect closed.filter(place => open_looks.has(printed[place])).is_empty()
}

// Returns each name as the diagram writes it, and the places that it may point to.
fn expected_names(plan: Plan) -> Map<Text, List<Place>> {
  var names = Map<Text, List<Place>>()
  for place, name in model.section_names(plan) { names.get_or_insert(name, []).push(place) }
  for feature, name in plan.names {
    match feature {
      :signal(signal) => {
        text = if signal.heading is :east { "{name}→" } else { "←{name}" }
        names[text] = [middle(signal.rail())]
      }
      :switch(Switch { point, .. }) | :end(point) => {
        names[name] = [Place { x: 2 * point.column, y: point.row }]
      }
    }
  }

  names
}

// Returns the places that a reader could take a name for: the track under it, a track end that's
// just beyond it, and whatever a hook beside it points to.
fn pointed_to(shown: Map<Place, Char>, start: Place, width: Size) -> List<Place> {
  var places = List.filled_by(width, offset => Place { ..start, x: start.x + offset })
  for (x, step, up, down) in [(start.x - 1, -1, "└┴", "┌┬"), (start.x + width, 1, "┘┴", "┐┬")] {
    if shown.get(Place { ..start, x }) is some(hook) {
      if up.contains("{hook}") { places.push(Place { x, y: start.y - 1 }) }
      if down.contains("{hook}") { places.push(Place { x, y: start.y + 1 }) }
    } else if shown.get(Place { ..start, x: x + step }) is some('■' | '●') {
      // Track that ends at the toe of a switch is drawn as the switch.
      places.push(Place { ..start, x: x + step })
    }
  }

  places
}

test "each name points to what it names, or else is printed with its place" (seed: u64) {
  sheet = Sheet.of(random_plan(each(Shape.all), seed))
  printed = briefing_of(sheet)
  var shown = Map<Place, Char>()
  for mark in sheet.picture.marks {
    shown[Place { x: mark.cell.x, y: mark.cell.y }] = mark.text.char_list()[0]
  }

  for name, places in expected_names(sheet.plan) {
    if sheet.picture.marks.first_where(mark => mark.text == name) is some(mark) {
      start = Place { x: mark.cell.x, y: mark.cell.y }
      expect pointed_to(shown, start, name.char_count()).any(place => places.has(place))
    } else {
      expect places.any(at => printed.contains(" {name} (column {at.x.floor_div(2)}, row {at.y})"))
    }
  }
}

// Returns a random station in which some of the names are longer, by up to 16 letters.
fn with_long_names(shape: Shape, seed: u64) -> Plan {
  var plan = random_plan(shape, seed), rng = random.new(seed)
  for feature, name in copy plan.names {
    if rng.below(4) == 0 { plan.rename(feature, "a".repeat(rng.below(16)) + "{name}z") }
  }

  plan
}

// Each word in these lines of a diagram has to be a whole name, or else show that it was cut.
fn check_words(lines: [List<Char>], plan: Plan) {
  names = expected_names(plan)
  for line in lines {
    for letters in line.split_where(letter => not is_part_of_name(letter)) {
      word = letters.map(letter => "{letter}").join("")
      expect word.is_empty() or names.has(word) or word.starts_with("…") or word.ends_with("…")
    }
  }
}

fn is_part_of_name(letter: Char) -> Bool {
  letter is 'a'..='z' | 'A'..='Z' | '0'..='9' | '←' | '→' | '…'
}

// Returns the lines of each printed part of the diagram, without any rulers.
fn printed_parts(sheet: Sheet, width: Size) -> List<List<List<Char>>> {
  (left, top) = if sheet.picture.left_out.is_empty() { (0, 0) } else { (5, 1) }
  sheet.picture.strips(width).map(strip => {
    lines = strip.lines().map(line => line.char_list())
    lines[min(top, lines.size)..].map(line => copy line[min(left, line.size)..])
  })
}

test "no edge of the screen makes a piece of a name look whole" (seed: u64, size: (u8, u8)) {
  var editor = Editor.open(with_long_names(each(Shape.all), seed), size.0 % 30 + 16, 60)
  editor.app.corner = picture.Cell { x: -Int(size.1 % 30), y: -8 }
  screen = editor.press("")
  panel = screen.cut_text("╯\n").0
  check_words(panel.lines()[1..].map(line => line.char_list()), editor.app.sheet.plan)
}

test "no edge of a printed part makes a piece of a name look whole" (seed: u64, width: u8) {
  sheet = Sheet.of(with_long_names(each(Shape.all), seed))
  for lines in printed_parts(sheet, width % 30 + 18) { check_words(lines, sheet.plan) }
}

// Returns whether a part has this name, and the hook or the track end that it belongs to.
fn is_pointed_from(lines: [List<Char>], name: Str) -> Bool {
  var shown = Map<Place, Char>()
  for y, line in lines {
    for x, letter in line {
      if letter != ' ' { shown[Place { x, y }] = letter }
    }
  }

  letters = name.char_list()
  shown.any((start, _) => {
    lines[start.y][start.x..].first_items(letters.size) == letters
      and pointed_to(shown, start, letters.size).size > letters.size
  })
}

test "each name is whole in some printed part, along with what it points to" (
  seed: u64,
  width: u8,
) {
  sheet = Sheet.of(with_long_names(each(Shape.all), seed))
  parts = printed_parts(sheet, width % 10 + 30)
  for mark in sheet.picture.marks {
    if mark.ink is :name(_) and mark.text.char_count() > 1 {
      expect parts.any(lines => is_pointed_from(lines, mark.text))
    }
  }
}
