// Reads the list of routes and the table of conflicts off the screen, and compares them with the
// model's, on random stations.
import random
import ./grid { Heading, Spot }
import ./model { ExpectedRoute }
import ./plan { Plan, Signal }
import ./random_plans { Shape, random_plan }
import ./sheet { Sheet }
import ./typing { Editor, table_rows }

// Returns an editor with room for every route, and the routes that it should list.
fn opened(shape: Shape, seed: u64) -> (Editor, List<ExpectedRoute>) {
  plan = random_plan(shape, seed)
  listed = model.lost_first(model.expected_routes(Sheet.of(plan)))
  (Editor.open(plan, 2 * listed.size + 200, 3 * listed.size + 30), listed)
}

fn list_row(route: ExpectedRoute, status: Str) -> Text {
  "{route.name} {route.start} → {route.destination} {status} {route.switches} {route.sections.join(" ")}"
}

test "the list has every route, and each is lost, stranded or available" (seed: u64) {
  var (editor, listed) = opened(each(Shape.all), seed)
  screen = editor.press("")
  plan = editor.app.sheet.plan
  (no_way_in, no_way_on) = (model.with_no_way_in(plan, listed), model.with_no_way_on(listed))
  expect table_rows(screen) == listed.map(route => {
    if route.is_lost { return list_row(route, "LOST") }
    if no_way_in.has(route.name) { return list_row(route, "no way in") }
    list_row(route, if no_way_on.has(route.name) { "no way on" } else { "available" })
  })

  title = if listed.is_empty() {
    "There are no routes yet"
  } else if plan.work_area.is_empty() {
    "Routes: {listed.size} (Tab)"
  } else {
    "Routes: {listed.count(route => route.is_lost)} of {listed.size} lost (Tab)"
  }

  expect screen.contains(title)
  expect screen.lines().filter(line => line.contains("Warning")).join("")
    == (model.expected_warning(plan) else "")
}

fn status_beside(chosen: ExpectedRoute, route: ExpectedRoute) -> Str {
  is_chosen = route.name == chosen.name
  conflicts = not is_chosen and not route.shares_with(chosen).is_empty()
  if route.is_lost {
    return if conflicts { "LOST conflicts" } else { "LOST" }
  }

  if is_chosen { return "selected" }
  if conflicts { return "conflicts" }
  if route.follows(chosen) {
    "next"
  } else if chosen.follows(route) {
    "before"
  } else {
    "compatible"
  }
}

test "whichever route is selected, the list marks each loss, conflict and neighbor" (
  seed: u64,
  choice: u8,
) {
  var (editor, listed) = opened(each(Shape.all), seed)
  if listed.is_empty() { return }

  // This goes one too far, if there's room, and comes back.
  place = choice % listed.size
  screen = editor.press("\t" + "j".repeat(place) + if place + 1 < listed.size { "jk" } else { "j" })
  chosen = listed[place]
  expect table_rows(screen) == listed.map(route => list_row(route, status_beside(chosen, route)))
  details = "Switches: {chosen.switches}   Sections: {chosen.sections.join(" ")}"
  expect screen.contains("{details}   Next: {model.next_in_words(chosen, listed)}\n")
}

fn pair_mark(first: ExpectedRoute, second: ExpectedRoute) -> Str {
  if first.name == second.name { return "·" }
  if not first.shares_with(second).is_empty() { return "X" }
  if first.is_lost or second.is_lost { return "-" }
  if second.follows(first) { ">" } else if first.follows(second) { "<" } else { "o" }
}

fn pair_sentence(first: ExpectedRoute, second: ExpectedRoute) -> Text {
  pair = "{first.name} and {second.name}"
  match pair_mark(first, second) {
    "·" => "{first.name} uses {first.sections.join(" ")}."
    "X" => "{pair} conflict: both use {first.shares_with(second).join(" ")}."
    "-" => "{pair} could be used together, but for the work."
    ">" => "{first.name} leads on to {second.name} at {first.destination}."
    "<" => "{second.name} leads on to {first.name} at {second.destination}."
    else => "{pair} can be used together."
  }
}

test "the table marks every pair, and explains the selected one" (seed: u64, choice: (u8, u8)) {
  var (editor, listed) = opened(each(Shape.all), seed)
  if listed.is_empty() {
    expect editor.press("c").contains("There are no routes yet")
    return
  }

  (row, column) = (choice.0 % listed.size, choice.1 % listed.size)
  screen = editor.press("c" + "j".repeat(row) + "l".repeat(column))
  expect table_rows(screen) == listed.map(first => {
    marks = listed.map(second => pair_mark(first, second)).join(" ")
    "{first.name} {first.start} → {first.destination} {marks}"
  })

  expect screen.contains(pair_sentence(listed[row], listed[column]))
}

fn route_named(listed: [ExpectedRoute], name: Str) -> ExpectedRoute {
  listed.first_where(route => route.name == name) else panic("there's no route {name}")
}

// Returns the routes of each pair that the table shows, row by row, and checks the pair's mark.
fn shown_pairs(screen: Str, listed: [ExpectedRoute]) -> List<(Text, Text)> {
  lines = screen.lines()
  name_height = "R{listed.size}".size
  headings = lines[1..1 + name_height].map(line => line.char_list())
  var shown = List<(Text, Text)>()
  for line in lines[1 + name_height..] {
    cells = line.char_list()
    if not line.starts_with("│R") or not cells[2].is_digit() { break }
    if [" and ", " uses ", " leads on to "].any(words => line.contains(words)) { break }
    first = route_named(listed, line.trim_prefix("│").words().list()[0])
    for x, foot in headings[name_height - 1] {
      if not foot.is_digit() { continue }
      second = route_named(listed, headings.map(heading => "{heading[x]}").join("").trim())
      expect "{cells[x]}" == pair_mark(first, second)
      shown.push((first.name, second.name))
    }
  }

  shown
}

test "on a small screen, each mark is under the right name" (seed: u64, choice: (u8, u8)) {
  var (editor, listed) = opened(each(Shape.all), seed)
  if listed.is_empty() { return }

  editor.session.resize((24, 16))
  (row, column) = (choice.0 % listed.size, choice.1 % listed.size)
  screen = editor.press("c" + "j".repeat(row) + "l".repeat(column))
  expect shown_pairs(screen, listed).has((listed[row].name, listed[column].name))
}

// Returns a line with a joint on every rail, some work, and a few signals that have long names.
fn wordy_line(edit rng: random.Rng) -> Plan {
  var plan = Plan.new()
  length = 1 + rng.below(80)
  for column in 0..length { plan.toggle_joint(Spot { column, row: 0 }) }
  for _ in 0..4 {
    spot = Spot { column: rng.below(length), row: 0 }
    plan.toggle_signal(Signal { spot, heading: Heading.all[rng.below(2)] })
  }

  plan.toggle_work(Spot { column: rng.below(length), row: 0 })
  for feature, name in copy plan.names { plan.rename(feature, name + " x".repeat(rng.below(150))) }
  plan
}

// The screen is narrow, so that fewer sections fill it.
test "whatever the line below the table says, it takes 7 rows at most, and shows if it's cut" (
  seed: u64,
) {
  set_time_limit(120s)
  var rng = random.new(seed), editor = Editor.open(wordy_line(edit rng), 26, 24)
  listed = model.lost_first(model.expected_routes(editor.app.sheet.value))
  _ = editor.press("c")
  for row, first in listed {
    for column, second in listed {
      (editor.app.selected, editor.app.compared) = (row, column)
      screen = editor.press("")
      expect shown_pairs(screen, listed).has((first.name, second.name))

      // A blank row follows the table, and the key is the last of the panel's.
      above_key = screen.replace("│", "").cut_text("\nX conflict").0
      rows = above_key.lines().split_where(line => line.is_blank()).last() else panic("it has rows")
      (line, sentence) = (rows.map(text => text.trim()).join(" "), pair_sentence(first, second))
      expect rows.size <= 7
      expect line == sentence
        or (rows.size == 7 and line.ends_with("…") and sentence.starts_with(line.first_bytes(100)))
    }
  }
}

fn check_part_shown(screen: Str, listed: [ExpectedRoute]) {
  shown = shown_pairs(screen, listed)
  if shown.size == listed.size * listed.size {
    expect not screen.contains("Rows")
    return
  }

  numbers = Map.of_pairs(List.filled_by(listed.size, place => (listed[place].name, place + 1)))
  (first, last) = (shown[0], shown[shown.size - 1])
  rows = "{numbers[first.0]}-{numbers[last.0]} of {listed.size}"
  columns = "{numbers[first.1]}-{numbers[last.1]} of {listed.size}"
  words = screen.replace("│", " ").words().list().join(" ")
  expect words.contains(" Rows {rows}, columns {columns} ")
}

test "at any size, the table is whole or says just which part it shows" (seed: u64) {
  var (editor, listed) = opened(each(Shape.all), seed)
  if listed.is_empty() { return }

  var rng = random.new(seed)
  _ = editor.press("c")
  for _ in 0..20 {
    editor.session.resize((24 + rng.below(4 * listed.size), 16 + rng.below(listed.size)))
    editor.app.selected = rng.below(listed.size)
    editor.app.compared = rng.below(listed.size)
    check_part_shown(editor.press(""), listed)
  }
}

test "however long its texts are, a screen of 80x24 still shows every part" (
  seed: u64,
  name_length: u8,
) {
  var plan = random_plan(each(Shape.all), seed)
  for feature, name in copy plan.names { plan.rename(feature, name + " x".repeat(name_length)) }

  var editor = Editor.open(plan, 80, 24)
  editor.save_warning = "Not saved: the disk is full"
  has_routes = not editor.app.sheet.listing.is_empty()
  for key in ["", "\t"] {
    screen = editor.press(key)
    diagram_rows = screen.cut_text("╯\n").0.lines().count(line => line.starts_with("│"))
    expect diagram_rows >= 4
    expect screen.contains(if has_routes and key == "\t" { "Switches: " } else { "Column 0" })
    expect screen.contains("Warning: no signal") == (model.expected_warning(plan) is not none)
    expect screen.contains("LOST")
      or screen.contains("selected")
      or screen.contains("available")
      or screen.contains("no routes yet")
    expect screen.contains("Not saved")
  }

  screen = editor.press("t")
  expect screen.cut_text("╯\n").0.lines().count(line => line.starts_with("│")) >= 4
  expect screen.contains("Warning: no signal") == (model.expected_warning(plan) is not none)
  expect plan.rails.is_empty() or (screen.contains("Switches: ") and screen.contains("Ways open"))
  expect screen.contains("Not saved")
}
