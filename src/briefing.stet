// The briefing for the work crew, as plain text for a printer.
import time
import ./closure
import ./journey_table { Entry }
import ./journeys
import ./plan { Feature, Plan }
import ./routes { Route }
import ./sections
import ./sheet { Sheet }
import ./wrapping { Item, Row, page_width }

const key = """
  Key  ▓ work area    ═ ░ rest of a closed section    ╫ ╪ joint    ■ track end
       ● switch    ◉ two switches    ╳ crossing    ⊗ crossing with a joint
       ► ◄ ◆ signal at a joint    ▷ ◁ ◇ signal with no joint
       Switch positions: N normal (the level branch), R reverse
  """

fn items_of(names: [Text]) -> List<Item> { names.map(name => Item { name }) }

// Puts a comma after each item but the last, which gets `ending`.
fn punctuated(take items: List<Item>, ending: Str = "") -> List<Item> {
  last = items.size - 1
  for index, edit item in items {
    item.suffix.add(if index < last { "," } else { ending })
  }

  items
}

fn listing(heading: Str, names: [Text]) -> Text {
  if names.is_empty() { return "{heading}: none" }
  wrapping.paragraph("{heading}:", punctuated(items_of(names)))
}

fn diagram(sheet: Sheet) -> List<Text> {
  strips = sheet.picture.strips(page_width)
  var parts = List<Text>()
  for index, strip in strips {
    if strips.size > 1 {
      parts.push("Part {index + 1} of {strips.size}, from west to east")
    }

    parts.push(strip)
  }

  unlabeled = sheet.picture.left_out.map(mark => Item {
    name: mark.text,
    suffix: " (column {mark.cell.x.floor_div(2)}, row {mark.cell.y})",
  })

  if not unlabeled.is_empty() {
    parts.push(wrapping.paragraph("No room to label:", punctuated(unlabeled)))
  }

  parts.push(key)
  parts
}

fn summary(sheet: Sheet, all: [Route]) -> Text {
  closed = sheet.closure.sections
  switches: List<Text> = sheet.plan.names.filter_map((feature, name) => {
    if feature is :switch(switch) and closed.has(sheet.sections.at(switch.point)) {
      name
    } else {
      none
    }
  })

  stopped =
    sheet.closure.signals_at_stop(all).map(signal => Text(sheet.plan.name_of(:signal(signal))))
  var lines: List<Text> = [
    listing("Closed sections", closed.keys().sorted().map(sections.name)),
    listing("Switches in them", switches),
    listing("Signals with no route left", stopped),
    listing("Routes with no way in", sheet.stranded.no_way_in.map(routes.name)),
    listing("Routes with no way on", sheet.stranded.no_way_on.map(routes.name)),
  ]
  ends = items_of(sheet.closure.unguarded_names(sheet.plan))
  if not ends.is_empty() {
    lines.push(wrapping.paragraph(closure.warning_start, punctuated(ends, ".")))
  }

  lines.join("\n")
}

fn ends_cell(plan: Plan, start: Feature, destination: Feature) -> List<Item> {
  [Item { name: plan.name_of(start), suffix: " →" }, Item { name: plan.name_of(destination) }]
}

fn journey_row(plan: Plan, entry: Entry) -> Row {
  ends = ends_cell(plan, :end(entry.journey.start), :end(entry.journey.destination))
  Row { label: entry.status.word, cells: [ends, items_of([entry.ways_text()]), entry.by(plan)] }
}

fn table_of_journeys(sheet: Sheet) -> Text {
  entries = sheet.journey_table() else return "JOURNEYS: {journeys.too_many_text}"
  cut = journeys.cut_text(entries.map(entry => entry.journey))
  heading = "JOURNEYS: {cut}, {entries.count(entry => entry.status is :diverted)} diverted"
  if entries.is_empty() { return heading }

  titles = ["From → to", "Ways open", "By"].map(title => items_of([title]))
  var rows: List<Row> = [Row { label: "Status", cells: titles }]
  for entry in entries { rows.push(journey_row(sheet.plan, entry)) }
  "{heading}\n{wrapping.table_of(rows)}"
}

fn route_row(plan: Plan, index: Size, route: Route) -> Row {
  ends = ends_cell(plan, :signal(route.start), route.destination)
  settings = route.settings.map(setting => setting.item(plan))
  switches = if settings.is_empty() { items_of(["-"]) } else { settings }
  Row {
    label: routes.name(index),
    cells: [ends, switches, items_of(route.sections.map(sections.name))],
  }
}

fn route_table(sheet: Sheet, all: [Route], are_lost: Bool) -> Text {
  titles = ["From → to", "Switches", "Sections"].map(title => items_of([title]))
  var rows: List<Row> = [Row { label: "Route", cells: titles }]
  for index, route in all {
    if sheet.closure.loses(route) == are_lost { rows.push(route_row(sheet.plan, index, route)) }
  }

  heading = "{if are_lost { "LOST" } else { "AVAILABLE" }} ROUTES: {rows.size - 1} of {all.size}"
  if rows.size == 1 { heading } else { "{heading}\n{wrapping.table_of(rows)}" }
}

// Returns none if there are too many routes, since a briefing that left some out would mislead.
pub fn text(sheet: Sheet, station: Str, now: Moment) -> Text? {
  all = try sheet.routes
  clock = time.time_of_day(now)
  printed = "{time.date(now)} {clock.hour.zero_pad(2)}:{clock.minute.zero_pad(2)} UTC"
  title = wrapping.paragraph("WORK BRIEFING:", [Item { name: station }])
  var parts: List<Text> = ["{title}\nPrinted {printed}", summary(sheet, all)]
  parts.append(diagram(sheet))
  parts.push(table_of_journeys(sheet))
  parts.push(route_table(sheet, all, are_lost: true))
  parts.push(route_table(sheet, all, are_lost: false))
  parts.join("\n\n") + "\n"
}
