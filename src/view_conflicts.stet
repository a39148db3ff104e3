// The table of which routes can be used together.
part of view

// Draws a route's number downward over its column, so that the columns can be narrow.
fn draw_column_heading(edit frame: tui.Frame, x: Int, index: Size, height: Size, style: tui.Style) {
  for y, letter in routes.name(index).pad_start(height).char_list() {
    frame.put(x, y, "{letter}", style)
  }
}

fn pair_mark(sheet: Sheet, first: Route, second: Route) -> (Str, tui.Style) {
  if first.conflicts_with(second) { return ("X", tui.Style { color: :yellow }) }
  if sheet.closure.loses(first) or sheet.closure.loses(second) { return ("-", alarm) }
  ("o", tui.Style { color: :green })
}

// The table scrolls a page at a time, to the page that has the selected pair.
fn draw_conflicts(app: App, all: [Route], edit frame: tui.Frame) {
  top = routes.name(all.size - 1).size
  left = min(32, frame.columns / 3)
  (rows, columns) = (frame.rows - top, (frame.columns - left) / 2)
  if rows < 1 or columns < 1 or left < 1 { return }

  first_row = app.selected / rows * rows
  first_column = app.compared / columns * columns
  end_column = min(first_column + columns, all.size)
  for column in first_column..end_column {
    style = tui.Style { reverse: column == app.compared }
    draw_column_heading(edit frame, left + 2 * (column - first_column), column, top, style)
  }

  for row in first_row..min(first_row + rows, all.size) {
    y = top + row - first_row
    heading = "{routes.name(row).pad_end(top)} {all[row].ends_text(app.sheet.plan)}"
    color: tui.Color = if app.sheet.closure.loses(all[row]) { :red } else { :usual }
    frame.put(0, y, tui.truncate(heading, left - 1), tui.Style {
      color,
      reverse: row == app.selected,
    })

    for column in first_column..end_column {
      (symbol, style) = pair_mark(app.sheet.value, all[row], all[column])
      is_chosen = row == app.selected and column == app.compared
      x = left + 2 * (column - first_column)
      frame.put(x, y, if row == column { "·" } else { symbol }, tui.Style {
        ..style,
        reverse: is_chosen,
      })
    }
  }
}

fn pair_text(sheet: Sheet, all: [Route], row: Size, column: Size) -> Text {
  if row == column { return "{routes.name(row)} uses {all[row].sections_text()}." }

  pair = "{routes.name(row)} and {routes.name(column)}"
  if all[row].conflicts_with(all[column]) {
    common = all[row].sections.filter(section => all[column].sections.has(section))
    "{pair} conflict: both use {common.map(sections.name).join(" ")}."
  } else if sheet.closure.loses(all[row]) or sheet.closure.loses(all[column]) {
    "{pair} could be used together, but for the work."
  } else {
    "{pair} can be used together."
  }
}

fn show_conflicts(edit app: App) {
  sheet = copy app.sheet
  all = sheet.routes else return ui.text(routes.too_many_text())
  if all.is_empty() { return ui.text(no_routes_text) }

  // This runs even without a move, since an edit may have removed the routes that were selected.
  (columns, rows, count) = pressed_move() else (0, 0, 0)
  app.selected = (app.selected + rows * count).clamp(0, all.size - 1)
  app.compared = (app.compared + columns * count).clamp(0, all.size - 1)

  ui.canvas((edit frame) => draw_conflicts(app, all, edit frame))
  ui.text(pair_text(sheet.value, all, app.selected, app.compared))
  ui.label(
    "X conflict   o can be used together   - one is lost to the work",
    style: ui.theme().muted,
  )
}
