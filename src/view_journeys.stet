// The table of journeys.
part of view

// Returns none if there are no journeys.
fn journeys_title(sheet: Sheet) -> Text? {
  all = sheet.journeys else return "Journeys: {wording.too_many}"
  if all.is_empty() { none } else { "Journeys: {journeys.cut_text(all)} (t)" }
}

const journey_columns = [
  ui.TableColumn { title: "Status", width: :fixed(8) },
  ui.TableColumn { title: "From → to", width: :at_most(32) },
  ui.TableColumn { title: "Ways open", width: :fixed(12) },
  ui.TableColumn { title: "By", width: :fill },
]

table journey_style(status: journey_table.Status) -> tui.Style {
  :cut      => alarm
  :diverted => tui.Style { color: :yellow }
  :open     => tui.Style {}
}

// Returns the selected journey, while the table is open.
fn journey_in_focus(app: App) -> Entry? {
  :journeys(some(entries)) = app.page else return none
  entries.value.get(app.selected_journey)
}

fn show_journey_details(app: App, entry: Entry) {
  switches = wording.one_line(routes.setting_items(app.sheet.plan, entry.settings(app.sheet.plan)))
  ui.text(details_text(switches, entry.sections(app.sheet.sections).map(sections.name).join(" ")))
}

fn show_journey_list(edit app: App, entries: [Entry]) {
  if ui.is_pressed(:char('j')) and app.selected_journey + 1 < entries.size {
    app.selected_journey += 1
  }

  if ui.is_pressed(:char('k')) and app.selected_journey > 0 { app.selected_journey -= 1 }

  sheet = copy app.sheet
  app.selected_journey = ui.table_list(
    "journeys",
    journey_columns,
    entries.size,
    app.selected_journey,
    (row, column) => {
      entry = entries[row]
      match column {
        0 => ui.label(entry.status.word, style: journey_style(entry.status))
        1 => ui.label(wording.one_line(entry.journey.ends(sheet.plan)))
        2 => ui.label(entry.ways_text())
        else => ui.label(wording.one_line(entry.by(sheet.plan)))
      }
    },
  )
}

fn show_journeys(edit app: App, entries: Frozen<List<Entry>>?) {
  title = journeys_title(app.sheet.value)
    else return ui.panel("Journeys", () => ui.text("There are no journeys yet. Lay a rail with -."))
  listed = entries else return ui.panel(title, () => ui.text(journeys.too_many_text))
  ui.panel(title, height: :percent(40), () => show_journey_list(edit app, listed.value))
}

// The table closes to the diagram, even if it was opened from the routes.
fn handle_journeys_keys(edit app: App) {
  if app.page is :diagram {
    if ui.is_pressed(:char('t')) { app.open_journeys() }
  } else if ui.is_pressed(:char('t')) or ui.is_pressed(:escape) {
    app.page = :diagram
    ui.focus("diagram")
  }
}
