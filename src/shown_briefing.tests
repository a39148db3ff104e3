// Reads the words of the briefing back, and compares them with the model's, on random stations.
import ./app { Sheet }
import ./briefing
import ./model { Entry, Shape, random_plan }

// Returns the parts of the briefing that have blank lines between them.
fn paragraphs(sheet: Sheet) -> List<Text> {
  printed = briefing.text(sheet, "alby", Moment.epoch()) else panic("a small plan has few routes")
  printed.trim_end().split_text("\n\n").map(part => Text(part))
}

// Returns the items on a line such as "Closed sections: T1, T2".
fn items(line: Str, heading: Str) -> List<Text> {
  listed = line.strip_prefix("{heading}: ") else panic("{heading} isn't at the start of {line}")
  if listed == "none" { [] } else { listed.split_text(", ").map(item => Text(item)) }
}

test "the summary has just the closed sections, their switches and the stopped signals" (
  seed: u64,
) {
  sheet = Sheet.of(random_plan(each(Shape.all), seed))
  plan = sheet.plan
  summary = paragraphs(sheet)[1].replace(",\n  ", ", ")
  lines = summary.lines()
  closed = model.closed_places(plan)

  sections = Set.of(model.section_names(plan).filter((place, _) => closed.has(place)).values())
  expect items(lines[0], "Closed sections") == sections.keys()

  switches = closed.keys().flat_map(place => model.switches_at(plan, place))
  expect items(lines[1], "Switches in them").sorted() == switches.sorted()

  all = model.entries(sheet)
  stopped = plan.signals
    .map(signal => Text(plan.name_of(:signal(signal))))
    .filter(name => all.all(entry => entry.start != name or entry.is_lost))
  expect items(lines[2], "Signals with no route left").sorted() == stopped.sorted()

  expect lines[3..].join("\n") == (model.expected_warning(plan) else "")
}

fn expected_table(title: Str, listed: [Entry], total: Size) -> List<Text> {
  var lines: List<Text> = ["{title} ROUTES: {listed.size} of {total}"]
  if not listed.is_empty() { lines.push("Route From → to Switches Sections") }
  for entry in listed {
    sections = entry.sections.join(" ")
    lines.push("{entry.name} {entry.start} → {entry.destination} {entry.switches} {sections}")
  }

  lines
}

test "each route is printed once, as lost or as available" (seed: u64) {
  sheet = Sheet.of(random_plan(each(Shape.all), seed))
  all = model.entries(sheet)
  tables = paragraphs(sheet)
    .last_items(2)
    .map(part => { part.lines().map(line => line.words().list().join(" ")) })

  expect tables[0] == expected_table("LOST", all.filter(entry => entry.is_lost), all.size)
  expect tables[1] == expected_table("AVAILABLE", all.filter(entry => not entry.is_lost), all.size)
}
