// What the screen shows, and what each key does.
part view_conflicts, view_diagram, view_journeys, view_routes

import extra/term_ui as ui
import extra/tui
import ./app { App, Page }
import ./journey_table { Entry }
import ./journeys
import ./paths { Path }
import ./picture { Cell, Ink, Mark }
import ./plan { Plan, Signal }
import ./routes { Route, Setting }
import ./scrolling { Window }
import ./sections { Section }
import ./sheet { Sheet }
import ./stranded { Lack }
import ./wording { Item }

const alarm = tui.Style { color: :red, bold: true }

// The columns and rows that a capital H, J, K or L moves by.
const long_step = 8

// The status and the warning grow with the station, and this leaves room for the diagram at 80x24.
const max_message_rows = 7

const moves: List<(tui.Key, Char, Int, Int)> = [
  (:left, 'h', -1, 0),
  (:down, 'j', 0, 1),
  (:up, 'k', 0, -1),
  (:right, 'l', 1, 0),
]

const help_text = """
  DRAWING             The plan is saved as you go, and q quits.
    arrows, h j k l   move the cursor, or by 8 with Shift
    - / \\             lay a level, rising or falling rail, and move to its end
                      Switches and crossings appear where rails meet.
    |                 add or remove a joint between sections
    > <               add or remove a signal for eastbound or westbound trains
    s                 turn the crossing left of the cursor into a slip, or back
    n                 name the signal here, or the switch or end on the left
    x, Delete         erase the rail here
    u, Backspace      undo, and then r to redo
  WORK AREA
    w                 start or stop painting the rails that the cursor passes
    Space, W          paint or clear one rail, clear the whole work area
  ROUTES
    Tab               go to the routes, to see each on the diagram, and back
    t                 show the journeys between track ends, and go back
    c                 show the table of conflicts
    p                 print the briefing to a file, and show it
  """

// Returns the direction of a move that was just asked for, in columns and rows, and its length.
fn pressed_move() -> (Int, Int, Size)? {
  var pressed: (Int, Int, Size)? = none
  for (arrow, letter, columns, rows) in moves {
    if ui.is_pressed(arrow) or ui.is_pressed(:char(letter)) { pressed = (columns, rows, 1) }
    if ui.is_pressed(arrow, mods: :shift) or ui.is_pressed(:char(letter.upper_ascii())) {
      pressed = (columns, rows, long_step)
    }
  }

  pressed
}

// Says what the cursor is on, which includes any name that didn't fit in the diagram.
fn cursor_text(app: App) -> Text {
  plan = app.sheet.plan
  var things =
    plan.features_in(app.cursor).map(feature => "{feature.kind()} {plan.name_of(feature)}")
  for section in app.sheet.sections.of_rails(plan.rails_in(app.cursor)) {
    things.push("Section {sections.name(section)}")
  }

  "Column {app.cursor.column}, row {app.cursor.row}  {things.join(", ")}"
}

fn show_notice(notice: Str) {
  ui.text(notice, style: tui.Style { color: :yellow, bold: true })
}

fn show_status(app: App) {
  if not app.notice.is_empty() and app.naming is none {
    show_notice(app.notice)
  } else if journey_in_focus(app) is some(entry) {
    show_journey_details(app, entry)
  } else if route_in_focus(app) is some(route) {
    show_route_details(app, route)
  } else {
    ui.label(cursor_text(app))
  }
}

fn show_naming(edit app: App) {
  edit naming = app.naming else return
  feature = naming.features[0]
  name = app.sheet.plan.name_of(feature)
  var is_accepted = false, is_canceled = false
  ui.dialog("naming {name}", "{feature.kind()} {name}", () => {
    is_accepted = ui.text_input("name", edit naming.typed, placeholder: "New name")
    is_canceled = ui.is_pressed(:escape)
    ui.label("Enter accepts, or keeps {name} if this is empty", style: ui.theme().muted)
    if not app.notice.is_empty() { show_notice(app.notice) }
  })

  if is_accepted { app.accept_name() }
  if is_canceled { app.naming = none }
}

// The key opens the page, and closes it again.
fn handle_page_key(edit app: App, key: Char, page: Page) {
  if ui.is_pressed(:char(key)) {
    app.page = if app.page == page { :diagram } else { page }
  }
}

fn show_main_page(edit app: App) {
  show_diagram(edit app)
  ui.column(height: :at_most(max_message_rows), () => {
    show_status(app)
    if app.sheet.closure.warning(app.sheet.plan) is some(warning) {
      ui.text(warning.text(), style: alarm)
    }
  })

  if app.page is :journeys(entries) {
    show_journeys(edit app, copy entries)
  } else {
    show_routes(edit app)
  }

  handle_journeys_keys(edit app)
}

fn show_briefing(lines: Frozen<List<Text>>) {
  ui.panel(
    "Briefing",
    () => ui.scroll_list("briefing", lines.size, row => ui.text(lines.value[row])),
  )
}

table key_hints(page: Page) -> Str {
  :diagram => `-/\ rail  | joint  <> signal  w work area  c conflicts  p print  ? help  q quit`
  :journeys(_) or :conflicts or :briefing(_) or :help => "arrows move  Esc back  q quit"
}

// Returns true if the planner has asked to print the briefing, which takes a clock and a disk.
pub fn show(edit app: App, save_warning: Text?) -> Bool {
  // A notice lasts until the next key.
  ui.intercept_keys(_ => {
    app.notice.clear()
    false
  })

  match app.page {
    :diagram | :journeys(_) => show_main_page(edit app)
    :conflicts => ui.panel("Conflicts", height: :fill, () => show_conflicts(edit app))
    :briefing(lines) => show_briefing(copy lines)
    :help => ui.panel("Help", () => ui.scroll("help", () => ui.text(help_text)))
  }

  // The pages with the diagram have the notice in their status line.
  if app.page is not :diagram | :journeys(_) and not app.notice.is_empty() {
    show_notice(app.notice)
  }

  if save_warning is some(warning) { ui.text(warning, style: alarm) }
  ui.label(key_hints(app.page), style: ui.theme().muted)
  handle_page_key(edit app, 'c', :conflicts)
  handle_page_key(edit app, '?', :help)
  if ui.is_pressed(:escape) { app.page = :diagram }
  if ui.is_pressed(:char('q')) { ui.quit() }
  show_naming(edit app)
  ui.is_pressed(:char('p'))
}
