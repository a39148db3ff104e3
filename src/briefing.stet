// The briefing for the work crew, as plain text for a printer.
import time
import ./journey_table { Entry }
import ./journeys
import ./plan { Plan }
import ./routes { Route }
import ./sections
import ./sheet { Sheet }
import ./wording { Item, Paragraph, items_of, punctuated }
import ./wrapping { Row, page_width }

const key = """
  Key  ▓ work area    ═ ░ rest of a closed section    ╫ ╪ joint    ■ track end
       ● switch    ◉ two switches    ╳ crossing    ⊗ crossing with a joint
       ► ◄ ◆ signal at a joint    ▷ ◁ ◇ signal with no joint
       Switch positions: N normal (the level branch), R reverse
  """

fn listing(heading: Str, names: [Text]) -> Text {
  if names.is_empty() { return "{heading}: none" }
  wrapping.wrapped(Paragraph { heading: "{heading}:", items: punctuated(items_of(names)) })
}

fn diagram(sheet: Sheet) -> List<Text> {
  strips = sheet.picture.strips(page_width)
  var parts = List<Text>()
  for index, strip in strips {
    if strips.size > 1 {
      parts.push("Part {index + 1} of {strips.size}, from west to east")
    }

    parts.push(strip)
  }

  unlabeled = sheet.picture.left_out.map(mark => Item {
    name: mark.text,
    suffix: " (column {mark.cell.x.floor_div(2)}, row {mark.cell.y})",
  })

  if not unlabeled.is_empty() {
    paragraph = Paragraph { heading: "No room to label:", items: punctuated(unlabeled) }
    parts.push(wrapping.wrapped(paragraph))
  }

  parts.push(key)
  parts
}

fn summary(sheet: Sheet, all: [Route]) -> Text {
  closed = sheet.closure.sections
  switches: List<Text> = sheet.plan.names.filter_map((feature, name) => {
    if feature is :switch(switch) and closed.has(sheet.sections.at(switch.point)) {
      name
    } else {
      none
    }
  })

  stopped =
    sheet.closure.signals_at_stop(all).map(signal => Text(sheet.plan.name_of(:signal(signal))))
  var lines: List<Text> = [
    listing("Closed sections", closed.keys().sorted().map(sections.name)),
    listing("Switches in them", switches),
    listing("Signals with no route left", stopped),
    listing("Routes with no way in", sheet.stranded.no_way_in.map(routes.name)),
    listing("Routes with no way on", sheet.stranded.no_way_on.map(routes.name)),
  ]
  if sheet.closure.warning(sheet.plan) is some(warning) { lines.push(wrapping.wrapped(warning)) }
  lines.join("\n")
}

fn journey_row(plan: Plan, entry: Entry) -> Row {
  Row {
    label: entry.status.word,
    cells: [entry.journey.ends(plan), items_of([entry.ways_text()]), entry.by(plan)],
  }
}

fn table_of_journeys(sheet: Sheet) -> Text {
  entries = sheet.journey_table() else return "JOURNEYS: {wording.too_many}"
  cut = journeys.cut_text(entries.map(entry => entry.journey))
  heading = "JOURNEYS: {cut}, {entries.count(entry => entry.status is :diverted)} diverted"
  if entries.is_empty() { return heading }

  titles = ["From → to", "Ways open", "By"].map(title => items_of([title]))
  var rows: List<Row> = [Row { label: "Status", cells: titles }]
  for entry in entries { rows.push(journey_row(sheet.plan, entry)) }
  "{heading}\n{wrapping.table_of(rows)}"
}

fn route_row(plan: Plan, index: Size, route: Route) -> Row {
  switches = routes.setting_items(plan, route.settings)
  Row {
    label: routes.name(index),
    cells: [route.ends(plan), switches, items_of(route.sections.map(sections.name))],
  }
}

fn route_table(sheet: Sheet, all: [Route], are_lost: Bool) -> Text {
  titles = ["From → to", "Switches", "Sections"].map(title => items_of([title]))
  var rows: List<Row> = [Row { label: "Route", cells: titles }]
  for index, route in all {
    if sheet.closure.loses(route) == are_lost { rows.push(route_row(sheet.plan, index, route)) }
  }

  heading = "{if are_lost { "LOST" } else { "AVAILABLE" }} ROUTES: {rows.size - 1} of {all.size}"
  if rows.size == 1 { heading } else { "{heading}\n{wrapping.table_of(rows)}" }
}

// Returns none if there are too many routes, since a briefing that left some out would mislead.
pub fn text(sheet: Sheet, station: Str, now: Moment) -> Text? {
  all = try sheet.routes
  clock = time.time_of_day(now)
  printed = "{time.date(now)} {clock.hour.zero_pad(2)}:{clock.minute.zero_pad(2)} UTC"
  title = wrapping.wrapped(Paragraph { heading: "WORK BRIEFING:", items: [Item { name: station }] })
  var parts: List<Text> = ["{title}\nPrinted {printed}", summary(sheet, all)]
  parts.append(diagram(sheet))
  parts.push(table_of_journeys(sheet))
  parts.push(route_table(sheet, all, are_lost: true))
  parts.push(route_table(sheet, all, are_lost: false))
  parts.join("\n\n") + "\n"
}
