// The briefing for the work crew, as plain text for a printer.
import time
import unicode
import ./app { Sheet }
import ./routes { Route }
import ./sections

// This fits a page or a terminal of 80 columns.
const page_width = 76

const key = """
  Key  ▓ work area    ═ rest of a closed section    ╫ ╪ joint    ■ track end
       ● switch    ◉ two switches    ╳ crossing    ⊗ crossing with a joint
       ► ◄ ◆ signal at a joint    ▷ ◁ ◇ signal with no joint
       Switch positions: N normal (the level branch), R reverse
  """

// Returns a heading and its items, in as many lines as they need.
fn listing(heading: Str, items: [Text]) -> Text {
  var lines: List<Text> = ["{heading}: {items.first() else "none"}"]
  for item in items[min(1, items.size)..] {
    edit line = lines[lines.size - 1]
    if line.char_count() + item.char_count() + 3 <= page_width {
      line.add(", {item}")
    } else {
      line.add(",")
      lines.push("  {item}")
    }
  }

  lines.join("\n")
}

fn diagram(sheet: Sheet) -> List<Text> {
  strips = sheet.picture.strips(page_width)
  var parts = List<Text>()
  for index, strip in strips {
    if strips.size > 1 {
      parts.push("Part {index + 1} of {strips.size}, from west to east")
    }

    parts.push(strip)
  }

  unlabeled = sheet.picture.left_out.map(
    mark => "{mark.text} (column {mark.cell.x.floor_div(2)}, row {mark.cell.y})"
  )
  if not unlabeled.is_empty() { parts.push(listing("No room to label", unlabeled)) }
  parts.push(key)
  parts
}

fn summary(sheet: Sheet, all: [Route]) -> Text {
  closed = sheet.closure.sections
  switches: List<Text> = sheet.plan.names.filter_map((feature, name) => {
    if feature is :switch(switch) and closed.has(sheet.sections.at(switch.point)) {
      name
    } else {
      none
    }
  })

  stopped =
    sheet.closure.signals_at_stop(all).map(signal => Text(sheet.plan.name_of(:signal(signal))))
  var lines: List<Text> = [
    listing("Closed sections", closed.keys().sorted().map(sections.name)),
    listing("Switches in them", switches),
    listing("Signals with no route left", stopped),
  ]
  if sheet.closure.warning(sheet.plan) is some(warning) { lines.push(warning) }
  lines.join("\n")
}

fn route_table(sheet: Sheet, all: [Route], are_lost: Bool) -> Text {
  var rows: List<List<Text>> = [["Route", "From → to", "Switches", "Sections"]]
  for index, route in all {
    if sheet.closure.loses(route) == are_lost {
      rows.push([
        routes.name(index),
        route.ends_text(sheet.plan),
        route.settings_text(sheet.plan),
        route.sections_text(),
      ])
    }
  }

  heading = "{if are_lost { "LOST" } else { "AVAILABLE" }} ROUTES: {rows.size - 1} of {all.size}"
  if rows.size == 1 { heading } else { "{heading}\n{unicode.format_table(rows, []).trim_end()}" }
}

// Returns none if there are too many routes, since a briefing that left some out would mislead.
pub fn text(sheet: Sheet, station: Str, now: Moment) -> Text? {
  all = try sheet.routes
  clock = time.time_of_day(now)
  printed = "{time.date(now)} {clock.hour.zero_pad(2)}:{clock.minute.zero_pad(2)} UTC"
  var parts: List<Text> = ["WORK BRIEFING: {station}\nPrinted {printed}", summary(sheet, all)]
  parts.append(diagram(sheet))
  parts.push(route_table(sheet, all, are_lost: true))
  parts.push(route_table(sheet, all, are_lost: false))
  parts.join("\n\n") + "\n"
}
