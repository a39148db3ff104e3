// The table of which routes can be used together. Its rows and columns are places in the listing.
part of view

type Pairing = same | conflicting | lost | compatible

fn pairing(sheet: Sheet, row: Size, column: Size) -> Pairing {
  // The table marks two routes as conflicting just when they share a section, lost or not.
  claim (result is :conflicting)
    == (row != column and sheet.routes is some(all) and any section: Section {
      all[sheet.listing[row]].sections.has(section)
        and all[sheet.listing[column]].sections.has(section)
    })

  if row == column { return :same }

  (_, first) = sheet.listed(row)
  (_, second) = sheet.listed(column)
  if first.conflicts_with(second) { return :conflicting }
  if sheet.closure.loses(first) or sheet.closure.loses(second) { :lost } else { :compatible }
}

table Pairing.mark(self) -> (Str, tui.Color) {
  :same        => ("·", :usual)
  :conflicting => ("X", :yellow)
  :lost        => ("-", :red)
  :compatible  => ("o", :green)
}

fn pair_text(sheet: Sheet, row: Size, column: Size) -> Text {
  (first_name, first) = sheet.listed(row)
  (second_name, second) = sheet.listed(column)
  pair = "{first_name} and {second_name}"
  common = first.sections.filter(section => second.sections.has(section)).map(sections.name)
  match pairing(sheet, row, column) {
    :same => "{first_name} uses {first.sections_text()}."
    :conflicting => "{pair} conflict: both use {common.join(" ")}."
    :lost => "{pair} could be used together, but for the work."
    :compatible => "{pair} can be used together."
  }
}

// The table scrolls a page at a time, to the page that has the selected pair.
fn draw_conflicts(app: App, edit frame: tui.Frame) {
  count = app.sheet.listing.size
  top = routes.name(count - 1).size
  left = min(32, frame.columns / 3)
  (rows, columns) = (frame.rows - top, (frame.columns - left) / 2)
  if rows < 1 or columns < 1 or left < 1 { return }

  first_row = app.selected / rows * rows
  first_column = app.compared / columns * columns
  end_column = min(first_column + columns, count)

  // A column's name runs downward, so that the columns can be narrow.
  for column in first_column..end_column {
    style = tui.Style { reverse: column == app.compared }
    for y, letter in app.sheet.listed(column).0.pad_start(top).char_list() {
      frame.put(left + 2 * (column - first_column), y, "{letter}", style)
    }
  }

  for row in first_row..min(first_row + rows, count) {
    y = top + row - first_row
    (name, route) = app.sheet.listed(row)
    heading = tui.truncate("{name.pad_end(top)} {route.ends_text(app.sheet.plan)}", left - 1)
    heading_color: tui.Color = if app.sheet.closure.loses(route) { :red } else { :usual }
    frame.put(0, y, heading, tui.Style { color: heading_color, reverse: row == app.selected })
    for column in first_column..end_column {
      (symbol, color) = pairing(app.sheet.value, row, column).mark()
      style = tui.Style { color, reverse: row == app.selected and column == app.compared }
      frame.put(left + 2 * (column - first_column), y, symbol, style)
    }
  }
}

fn show_conflicts(edit app: App) {
  if app.sheet.routes is none { return ui.text(routes.too_many_text()) }
  if app.sheet.listing.is_empty() { return ui.text(no_routes_text) }

  if pressed_move() is some((columns, rows, count)) {
    last = app.sheet.listing.size - 1
    app.selected = (app.selected + rows * count).clamp(0, last)
    app.compared = (app.compared + columns * count).clamp(0, last)
  }

  ui.canvas((edit frame) => draw_conflicts(app, edit frame))
  ui.text(pair_text(app.sheet.value, app.selected, app.compared))
  key = "X conflict   o can be used together   - one is lost to the work"
  ui.label(key, style: ui.theme().muted)
}
