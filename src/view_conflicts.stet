// The table of which routes can be used together. Its rows and columns are places in the listing.
part of view

// How the column's route stands to the row's. One that's next or before is compatible too.
type Pairing = same | conflicting | lost | next | before | compatible

fn pairing(sheet: Sheet, row: Size, column: Size) -> Pairing {
  require row < sheet.listing.size and column < sheet.listing.size

  // The table marks two routes as conflicting just when they share a section, lost or not.
  claim (result is :conflicting) == (row != column and sheet.share_a_section(row, column))

  // It lets two routes be used together just when they're clear of each other and of the work.
  claim (result is :next | :before | :compatible)
    == (row != column
      and not sheet.share_a_section(row, column)
      and not sheet.meets_the_work(row)
      and not sheet.meets_the_work(column))
  claim if sheet.runs_on_paint(row) or sheet.runs_on_paint(column) {
    result is :same | :conflicting | :lost
  }

  // Of those pairs, it marks just the ones in which one route follows the other.
  claim if result is :next | :before | :compatible {
    (result is :next) == sheet.is_followed_by(row, column)
      and (result is :before) == sheet.is_followed_by(column, row)
  }

  claim if result is :next { sheet.runs_straight_into(row, column) }
  claim if result is :before { sheet.runs_straight_into(column, row) }

  if row == column { return :same }
  if sheet.are_in_conflict(row, column) { return :conflicting }
  if sheet.is_lost(row) or sheet.is_lost(column) { return :lost }
  if sheet.leads_on_to(row, column) { return :next }
  if sheet.leads_on_to(column, row) { :before } else { :compatible }
}

table Pairing.mark(self) -> (Str, tui.Color) {
  :same        => ("·", :usual)
  :conflicting => ("X", :yellow)
  :lost        => ("-", :red)
  :next        => (">", :cyan)
  :before      => ("<", :cyan)
  :compatible  => ("o", :green)
}

fn leads_on_text(sheet: Sheet, earlier: Size, later: Size) -> Text {
  (name, route) = sheet.listed(later)
  "{sheet.listed(earlier).0} leads on to {name} at {sheet.plan.name_of(:signal(route.start))}."
}

fn pair_text(sheet: Sheet, row: Size, column: Size) -> Text {
  (first_name, first) = sheet.listed(row)
  (second_name, second) = sheet.listed(column)
  pair = "{first_name} and {second_name}"
  common = first.sections.filter(section => second.sections.has(section)).map(sections.name)
  match pairing(sheet, row, column) {
    :same => "{first_name} uses {first.sections_text()}."
    :conflicting => "{pair} conflict: both use {common.join(" ")}."
    :lost => "{pair} could be used together, but for the work."
    :next => leads_on_text(sheet, row, column)
    :before => leads_on_text(sheet, column, row)
    :compatible => "{pair} can be used together."
  }
}

// Says which rows and columns are shown, in as many lines as that takes. Each range is the first
// place and the one after the last.
fn part_shown(
  rows: (Int, Int),
  columns: (Int, Int),
  count: Size,
  width: Size,
) -> List<List<tui.Run>> {
  text = "Rows {rows.0 + 1}-{rows.1} of {count}, columns {columns.0 + 1}-{columns.1} of {count}"
  tui.wrap([tui.Run { text }], width)
}

// The table scrolls a page at a time, to the page that has the selected pair.
fn draw_conflicts(app: App, edit frame: tui.Frame) {
  count = app.sheet.listing.size
  top = routes.name(count - 1).size
  left = min(32, frame.columns / 3)
  columns = (frame.columns - left) / 2
  is_whole = count <= frame.rows - top and count <= columns

  // This has room for the longest numbers, so that all the pages are the same size.
  last = (count - 1, count)
  bottom = if is_whole { 0 } else { part_shown(last, last, count, frame.columns).size }
  rows = frame.rows - top - bottom
  if rows < 1 or columns < 1 or left < 1 { return }

  first_row = app.selected / rows * rows
  first_column = app.compared / columns * columns
  (end_row, end_column) = (min(first_row + rows, count), min(first_column + columns, count))
  if not is_whole {
    lines = part_shown((first_row, end_row), (first_column, end_column), count, frame.columns)
    for index, line in lines { frame.put_row(0, top + rows + index, line) }
  }

  // A column's name runs downward, so that the columns can be narrow.
  for column in first_column..end_column {
    style = tui.Style { reverse: column == app.compared }
    for y, letter in app.sheet.listed(column).0.pad_start(top).char_list() {
      frame.put(left + 2 * (column - first_column), y, "{letter}", style)
    }
  }

  for row in first_row..end_row {
    y = top + row - first_row
    (name, route) = app.sheet.listed(row)
    heading = tui.truncate("{name.pad_end(top)} {route.ends_text(app.sheet.plan)}", left - 1)
    heading_color: tui.Color = if app.sheet.closure.loses(route) { :red } else { :usual }
    frame.put(0, y, heading, tui.Style { color: heading_color, reverse: row == app.selected })
    for column in first_column..end_column {
      (symbol, color) = pairing(app.sheet.value, row, column).mark()
      style = tui.Style { color, reverse: row == app.selected and column == app.compared }
      frame.put(left + 2 * (column - first_column), y, symbol, style)
    }
  }
}

fn show_conflicts(edit app: App) {
  if app.sheet.routes is none { return ui.text(routes.too_many_text) }
  if app.sheet.listing.is_empty() { return ui.text(no_routes_text) }

  if pressed_move() is some((columns, rows, count)) {
    last = app.sheet.listing.size - 1
    app.selected = (app.selected + rows * count).clamp(0, last)
    app.compared = (app.compared + columns * count).clamp(0, last)
  }

  ui.canvas((edit frame) => draw_conflicts(app, edit frame))

  // This can have any number of sections, or a long name, and mustn't push the table off the
  // screen.
  text = pair_text(app.sheet.value, app.selected, app.compared)
  ui.column(height: :at_most(max_message_rows), () => ui.text(text))
  key = "X conflict  o can be used together  - one is lost  > leads on to  < follows"
  ui.label(key, style: ui.theme().muted)
}
