// The list of routes.
part of view

const no_routes_text = "There are no routes yet. Place a signal with > or <."

const route_columns = [
  ui.TableColumn { title: "Route", width: :fixed(6) },
  ui.TableColumn { title: "From → to", width: :at_most(32) },
  ui.TableColumn { title: "Status", width: :fixed(11) },
  ui.TableColumn { title: "Switches", width: :weighted(3) },
  ui.TableColumn { title: "Sections", width: :weighted(2) },
]

// Returns the selected route, while the keys go to the list.
fn route_in_focus(app: App) -> Route? {
  if not ui.has_focus("routes") or app.sheet.listing.is_empty() { return none }
  app.sheet.listed(app.selected).1
}

fn show_route_status(route: Route, is_lost: Bool, is_selected: Bool, focused: Route?) {
  if is_lost { return ui.label("LOST", style: alarm) }
  chosen = focused else return ui.label("available")
  if is_selected {
    ui.label("selected")
  } else if route.conflicts_with(chosen) {
    ui.label("conflicts", style: tui.Style { color: :yellow })
  } else {
    ui.label("compatible", style: tui.Style { color: :green })
  }
}

// Shows the selected route in full, since the list may have cut it short.
fn show_route_details(app: App, route: Route) {
  ui.text("Switches: {route.settings_text(app.sheet.plan)}   Sections: {route.sections_text()}")
}

fn show_route_list(edit app: App) {
  count = app.sheet.listing.size
  if ui.is_pressed(:char('j')) and app.selected + 1 < count { app.selected += 1 }
  if ui.is_pressed(:char('k')) and app.selected > 0 { app.selected -= 1 }

  focused = route_in_focus(app)
  app.selected = ui.table_list("routes", route_columns, count, app.selected, (row, column) => {
    (name, route) = app.sheet.listed(row)
    match column {
      0 => ui.label(name)
      1 => ui.label(route.ends_text(app.sheet.plan))
      2 => show_route_status(route, app.sheet.closure.loses(route), row == app.selected, focused)
      3 => ui.label(route.settings_text(app.sheet.plan))
      else => ui.label(route.sections_text())
    }
  })
}

fn show_routes(edit app: App) {
  sheet = copy app.sheet
  all = sheet.routes else return ui.panel("Routes", () => ui.text(routes.too_many_text()))
  if all.is_empty() { return ui.panel("Routes", () => ui.text(no_routes_text)) }

  lost = all.count(route => sheet.closure.loses(route))
  title = if sheet.plan.work_area.is_empty() {
    "Routes: {all.size}"
  } else {
    "Routes: {lost} of {all.size} lost"
  }

  ui.panel("{title} (Tab)", height: :percent(40), () => show_route_list(edit app))
}
