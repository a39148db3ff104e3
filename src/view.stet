// What the screen shows, and what each key does.
part view_diagram, view_routes

import extra/term_ui as ui
import extra/tui
import ./app { App }
import ./grid { Point, Spot }
import ./picture { Cell, Ink, Mark }
import ./routes { Route }
import ./sections

const alarm = tui.Style { color: :red, bold: true }

// Says what the cursor is on, which includes any name that didn't fit in the diagram.
fn cursor_text(app: App) -> Text {
  plan = app.sheet.plan
  var things =
    plan.features_in(app.cursor).map(feature => "{feature.kind()} {plan.name_of(feature)}")
  for section in app.sheet.sections.of_rails(plan.rails_in(app.cursor)) {
    things.push("Section {sections.name(section)}")
  }

  "Column {app.cursor.column}, row {app.cursor.row}  {things.join(", ")}"
}

fn show_notice(notice: Str) {
  ui.text(notice, style: tui.Style { color: :yellow, bold: true })
}

fn show_status(app: App) {
  if not app.notice.is_empty() and app.naming is none {
    show_notice(app.notice)
  } else if route_in_focus(app) is some(route) {
    show_route_details(app, route)
  } else {
    ui.label(cursor_text(app))
  }
}

fn show_naming(edit app: App) {
  edit naming = app.naming else return
  feature = naming.features[0]
  name = app.sheet.plan.name_of(feature)
  var is_accepted = false, is_canceled = false
  ui.dialog("naming {name}", "{feature.kind()} {name}", () => {
    is_accepted = ui.text_input("name", edit naming.typed, placeholder: "New name")
    is_canceled = ui.is_pressed(:escape)
    ui.label("Enter accepts, or keeps {name} if this is empty", style: ui.theme().muted)
    if not app.notice.is_empty() { show_notice(app.notice) }
  })

  if is_accepted { app.accept_name() }
  if is_canceled { app.naming = none }
}

pub fn show(edit app: App) {
  // A notice lasts until the next key.
  ui.intercept_keys(_ => {
    app.notice.clear()
    false
  })

  show_diagram(edit app)
  show_status(app)
  if app.sheet.closure.warning(app.sheet.plan) is some(warning) { ui.text(warning, style: alarm) }
  show_routes(edit app)
  ui.label(
    `- / \ rail  | joint  < > signal  x erase  w work area  Tab routes  q quit`,
    style: ui.theme().muted,
  )
  if ui.is_pressed(:char('q')) { ui.quit() }
  show_naming(edit app)
}
