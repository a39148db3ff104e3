// Reads the words of the briefing back, and compares them with the model's, on random stations.
import random
import unicode
import ./model { ExpectedRoute }
import ./random_plans { Shape, random_plan }
import ./sheet { Sheet }
import ./typing { briefing_of }

// Returns the parts of the briefing that have blank lines between them.
fn paragraphs(sheet: Sheet, station: Str = "alby") -> List<Text> {
  briefing_of(sheet, station).trim_end().split_text("\n\n").map(part => Text(part))
}

// Returns each line that starts at the margin, together with the indented lines that go on with it.
fn whole_lines(paragraph: Str) -> List<Text> {
  var lines = List<Text>()
  for line in paragraph.lines() {
    if line.starts_with("  ") { lines[lines.size - 1].add("\n{line}") } else { lines.push(line) }
  }

  lines
}

fn unwrapped(paragraph: Str) -> List<Text> {
  whole_lines(paragraph).map(line => line.words().list().join(" "))
}

// Returns the items on a line such as "Closed sections: T1, T2".
fn items(line: Str, heading: Str) -> List<Text> {
  listed = line.strip_prefix("{heading}: ") else panic("{heading} isn't at the start of {line}")
  if listed == "none" { [] } else { listed.split_text(", ").map(item => Text(item)) }
}

test "the summary has just what is closed, the stopped signals and the stranded routes" (
  seed: u64,
) {
  sheet = Sheet.of(random_plan(each(Shape.all), seed))
  plan = sheet.plan
  lines = unwrapped(paragraphs(sheet)[1])
  closed = model.closed_places(plan)

  sections = Set.of(model.section_names(plan).filter((place, _) => closed.has(place)).values())
  expect items(lines[0], "Closed sections") == sections.keys()

  switches = closed.keys().flat_map(place => model.switches_at(plan, place))
  expect items(lines[1], "Switches in them").sorted() == switches.sorted()

  all = model.expected_routes(sheet)
  stopped = plan.signals
    .map(signal => Text(plan.name_of(:signal(signal))))
    .filter(name => all.all(route => route.start != name or route.is_lost))
  expect items(lines[2], "Signals with no route left").sorted() == stopped.sorted()

  expect items(lines[3], "Routes with no way in") == model.with_no_way_in(plan, all)
  expect items(lines[4], "Routes with no way on") == model.with_no_way_on(all)

  expect lines[5..].join("\n") == (model.expected_warning(plan) else "")
}

fn route_lines(title: Str, listed: [ExpectedRoute], total: Size) -> List<Text> {
  var lines: List<Text> = ["{title} ROUTES: {listed.size} of {total}"]
  if not listed.is_empty() { lines.push("Route From → to Switches Sections") }
  for route in listed {
    sections = route.sections.join(" ")
    lines.push("{route.name} {route.start} → {route.destination} {route.switches} {sections}")
  }

  lines
}

test "each route is printed once, as lost or as available" (seed: u64) {
  sheet = Sheet.of(random_plan(each(Shape.all), seed))
  all = model.expected_routes(sheet)
  tables = paragraphs(sheet).last_items(2).map(part => unwrapped(part))

  expect tables[0] == route_lines("LOST", all.filter(route => route.is_lost), all.size)
  expect tables[1] == route_lines("AVAILABLE", all.filter(route => not route.is_lost), all.size)
}

fn journey_lines(sheet: Sheet) -> List<Text> {
  all = model.expected_journeys(sheet)
  cut = all.count(journey => journey.status == "CUT")
  diverted = all.count(journey => journey.status == "DIVERTED")
  var lines: List<Text> = ["JOURNEYS: {cut} of {all.size} cut, {diverted} diverted"]
  if not all.is_empty() { lines.push("Status From → to Ways open By") }
  lines + all.map(journey => journey.row)
}

test "each journey is printed in its place, with its status and its best open way" (seed: u64) {
  sheet = Sheet.of(random_plan(each(Shape.all), seed))
  expect unwrapped(paragraphs(sheet).last_items(3)[0]) == journey_lines(sheet)
}

// This knows just the letters that `long_name` uses.
fn width_of(text: Str) -> Int {
  text.char_list()
    .sum(letter => if letter == '東' { 2 } else if letter == '\u{301}' { 0 } else { 1 })
}

// Returns the name with up to `limit` letters before it, which may be wide, accented or spaced.
fn long_name(name: Str, limit: Int, edit rng: random.Rng) -> Text {
  var letters = ""
  for _ in 0..rng.below(limit + 1) { letters.add(["a", "東", "e\u{301}", "b "][rng.below(4)]) }
  "{letters}{name}z"
}

// The longest names may be anything from short to twice the width of the page.
fn sheet_with_long_names(shape: Shape, seed: u64) -> Sheet {
  var plan = random_plan(shape, seed), rng = random.new(seed)
  limit = [4, 20, 55, 100][rng.below(4)]
  for feature, name in copy plan.names { plan.rename(feature, long_name(name, limit, edit rng)) }
  Sheet.of(plan)
}

test "no line is wider than 76 columns, whatever the names" (seed: u64) {
  var rng = random.new(seed)
  sheet = sheet_with_long_names(each(Shape.all), seed)
  for paragraph in paragraphs(sheet, long_name("alby", 100, edit rng)) {
    expect paragraph.lines().filter(line => width_of(line) > 76).is_empty()
  }
}

// Checks that the lines have all of `expected`, in order, and that the only names that they break
// are too wide for an indented line.
fn check_wrapped(printed: Str, expected: Str, names: [Text]) {
  expect printed.words().list().join("") == expected.words().list().join("")
  for name in names {
    expect width_of(name) > 74 or printed.count(name) == expected.count(name)
  }
}

test "wrapping keeps each row's words under its label, and breaks no name that fits" (seed: u64) {
  sheet = sheet_with_long_names(each(Shape.all), seed)
  all = model.expected_routes(sheet)
  names = sheet.plan.names.values() + Set.of(model.section_names(sheet.plan).values()).keys()
  printed = paragraphs(sheet).last_items(3).flat_map(part => whole_lines(part))
  expected = journey_lines(sheet)
    + route_lines("LOST", all.filter(route => route.is_lost), all.size)
    + route_lines("AVAILABLE", all.filter(route => not route.is_lost), all.size)
  expect printed.size == expected.size
  for index, row in printed { check_wrapped(row, expected[index], names) }
}

test "wrapping leaves nothing out of the title, the summary or the unlabeled names" (seed: u64) {
  var rng = random.new(seed)
  station = long_name("alby", 100, edit rng)
  shape = each(Shape.all)
  sheet = sheet_with_long_names(shape, seed)
  (parts, names) = (paragraphs(sheet, station), sheet.plan.names.values())
  check_wrapped(whole_lines(parts[0])[0], "WORK BRIEFING: {station}", [station])

  // The same station with short names says what the summary has, as the first test shows.
  short = Sheet.of(random_plan(shape, seed))
  for index, line in unwrapped(paragraphs(short)[1]) {
    expected = line.split(' ').map(word => {
      name = word.trim_chars(ascii_set(",."))
      if short.plan.names.filter((_, used) => used == name).keys() is [feature] {
        word.replace(name, sheet.plan.name_of(feature))
      } else {
        Text(word)
      }
    })

    check_wrapped(whole_lines(parts[1])[index], expected.join(" "), names)
  }

  if parts.first_where(part => part.starts_with("No room")) is some(part) {
    places = sheet.picture.left_out.map(
      mark => "{mark.text} (column {mark.cell.x.floor_div(2)}, row {mark.cell.y})"
    )
    check_wrapped(
      part,
      "No room to label: {places.join(", ")}",
      sheet.picture.left_out.map(mark => mark.text),
    )
  }
}

test "a table that fits has a line for each route, in plain columns" (seed: u64) {
  sheet = sheet_with_long_names(each(Shape.all), seed)
  header: List<Text> = ["Route", "From → to", "Switches", "Sections"]
  rows: List<List<Text>> = model.expected_routes(sheet)
    .filter(route => not route.is_lost)
    .map(route => {
      [route.name, "{route.start} → {route.destination}", route.switches, route.sections.join(" ")]
    })

  table = unicode.format_table([header] + rows, []).trim_end()
  if not rows.is_empty() and table.lines().all(line => width_of(line) <= 76) {
    expect paragraphs(sheet).last_items(1)[0].cut('\n').1 == table
  }
}
