// The list of routes.
part of view

const no_routes_text = "There are no routes yet. Place a signal with > or <."

const route_columns = [
  ui.TableColumn { title: "Route", width: :fixed(6) },
  ui.TableColumn { title: "From → to", width: :at_most(32) },
  ui.TableColumn { title: "Status", width: :fixed(14) },
  ui.TableColumn { title: "Switches", width: :weighted(3) },
  ui.TableColumn { title: "Sections", width: :weighted(2) },
]

// Returns the selected route, while the keys go to the list.
fn route_in_focus(app: App) -> Route? {
  if not ui.has_focus("routes") or app.sheet.listing.is_empty() { return none }
  app.sheet.listed(app.selected).1
}

// How a route stands to the one in focus.
type Relation = no_focus | selected | conflicting | next | before | compatible

// A route that follows another can also share a section with it, and then the conflict is shown.
fn relation(sheet: Sheet, place: Size, focus: Size?) -> Relation {
  chosen = focus else return :no_focus
  if place == chosen {
    :selected
  } else if sheet.are_in_conflict(place, chosen) {
    :conflicting
  } else if sheet.leads_on_to(chosen, place) {
    :next
  } else if sheet.leads_on_to(place, chosen) {
    :before
  } else {
    :compatible
  }
}

// Being lost doesn't hide a conflict.
table route_status(is_lost: Bool, relation: Relation, lack: Lack) -> (Str, tui.Style) {
  true  | :conflicting | _        => ("LOST conflicts", alarm)
  true  | _            | _        => ("LOST", alarm)
  false | :no_focus    | :nothing => ("available", tui.Style {})
  false | :no_focus    | :way_in  => ("no way in", tui.Style { color: :yellow })
  false | :no_focus    | :way_on  => ("no way on", tui.Style { color: :yellow })
  false | :selected    | _        => ("selected", tui.Style {})
  false | :conflicting | _        => ("conflicts", tui.Style { color: :yellow })
  false | :next        | _        => ("next", tui.Style { color: :cyan })
  false | :before      | _        => ("before", tui.Style { color: :cyan })
  false | :compatible  | _        => ("compatible", tui.Style { color: :green })
}

// Returns the status of the route at `place` in the listing, while the one at `focus` is selected.
fn status_at(sheet: Sheet, place: Size, focus: Size?) -> (Str, tui.Style) {
  claim (result.0 == "LOST" or result.0 == "LOST conflicts") == sheet.meets_the_work(place)
  claim (result.0 == "conflicts" or result.0 == "LOST conflicts")
    == (focus is some(chosen) and chosen != place and sheet.share_a_section(place, chosen))

  // Nobody is told that they may send a train over a painted rail.
  claim if sheet.runs_on_paint(place) { result.0 == "LOST" or result.0 == "LOST conflicts" }

  // Any other route is next or before just when it follows the selected one, or leads on to it.
  claim (result.0 == "next")
    == (focus is some(chosen)
      and sheet.is_followed_by(chosen, place)
      and not sheet.share_a_section(place, chosen)
      and not sheet.meets_the_work(place))
  claim (result.0 == "before")
    == (focus is some(chosen)
      and sheet.is_followed_by(place, chosen)
      and not sheet.share_a_section(place, chosen)
      and not sheet.meets_the_work(place))

  // Nobody is told to send a train on by a route that it can't run straight into.
  claim if result.0 == "next" {
    focus is some(chosen) and sheet.runs_straight_into(chosen, place)
  }

  claim if result.0 == "before" {
    focus is some(chosen) and sheet.runs_straight_into(place, chosen)
  }

  lack = sheet.stranded.lack(sheet.listing[place])
  route_status(sheet.is_lost(place), relation(sheet, place, focus), lack)
}

fn details_text(switches: Str, section_names: Str) -> Text {
  "Switches: {switches}   Sections: {section_names}"
}

// Shows the selected route in full, since the list may have cut it short.
fn show_route_details(app: App, route: Route) {
  details = details_text(route.settings_text(app.sheet.plan), route.sections_text())
  next = app.sheet.next_places(app.selected).map(place => Item { name: app.sheet.listed(place).0 })
  ui.text("{details}   Next: {wording.one_line(wording.or_dash(next))}")
}

fn show_route_list(edit app: App) {
  count = app.sheet.listing.size
  if ui.is_pressed(:char('j')) and app.selected + 1 < count { app.selected += 1 }
  if ui.is_pressed(:char('k')) and app.selected > 0 { app.selected -= 1 }

  focus: Size? = if ui.has_focus("routes") { app.selected } else { none }
  app.selected = ui.table_list("routes", route_columns, count, app.selected, (row, column) => {
    (name, route) = app.sheet.listed(row)
    match column {
      0 => ui.label(name)
      1 => ui.label(route.ends_text(app.sheet.plan))
      2 => {
        (status, style) = status_at(app.sheet.value, row, focus)
        ui.label(status, style: style)
      }
      3 => ui.label(route.settings_text(app.sheet.plan))
      else => ui.label(route.sections_text())
    }
  })
}

fn show_routes(edit app: App) {
  sheet = copy app.sheet
  beside = journeys_title(sheet.value).map(title => "   {title}") else ""
  all = sheet.routes else return ui.panel("Routes{beside}", () => ui.text(routes.too_many_text))
  if all.is_empty() {
    return ui.panel("Routes{beside}", () => ui.text(no_routes_text))
  }

  lost = all.count(route => sheet.closure.loses(route))
  title = if sheet.plan.work_area.is_empty() {
    "Routes: {all.size}"
  } else {
    "Routes: {lost} of {all.size} lost"
  }

  ui.panel("{title} (Tab){beside}", height: :percent(40), () => show_route_list(edit app))
}
