// The diagram, and the keys that draw on it.
part of view

// How many cells are kept in view around the cursor.
const margin = Cell { x: 6, y: 1 }

// Returns where a window of `size` cells should start, to show `low..=high` with the least
// scrolling. If that doesn't fit, it shows the middle.
fn scrolled(start: Int, size: Int, low: Int, high: Int) -> Int {
  if high - low >= size { (low + high) / 2 - size / 2 } else { start.clamp(high - size + 1, low) }
}

// The route or the way that's being looked at.
data Highlight {
  inks: Set<Ink>,
  // What to keep in view.
  part: Path,
  // The way of a cut journey is red all along, and not just on closed track.
  is_cut: Bool = false,
}

// Scrolls a window of so many columns and rows to a box around the cells, with a gap on each side.
fn scroll_to(edit app: App, window: (Int, Int), cells: [Cell], gap: Cell = Cell { x: 0, y: 0 }) {
  (first, last) = picture.bounds_of(cells) else panic("a route has rails")
  app.corner = Cell {
    x: scrolled(app.corner.x, window.0, first.x - gap.x, last.x + gap.x),
    y: scrolled(app.corner.y, window.1, first.y - gap.y, last.y + gap.y),
  }
}

// Returns the cells of a path's track in running order, with the point at each end.
fn cells_along(path: Path) -> List<Cell> {
  var cells: List<Cell> = [picture.point_cell(path.rails[0].end(path.heading.opposite()))]
  for rail in path.rails {
    cells.extend([picture.spot_cell(rail.spot), picture.point_cell(rail.end(path.heading))])
  }

  cells
}

// Scrolls to what's being looked at, or else to the cursor.
fn keep_in_view(edit app: App, lit: Highlight?, window: (Int, Int)) {
  shown = lit else return scroll_to(edit app, window, [picture.spot_cell(app.cursor)], margin)

  // Each scroll moves as little as it can, so where room is short, the later ones win. The margin
  // is given up first, then the point behind, and then the one ahead.
  cells = cells_along(shown.part)
  scroll_to(edit app, window, shown.part.rails.map(rail => picture.spot_cell(rail.spot)), margin)
  scroll_to(edit app, window, cells)
  scroll_to(edit app, window, cells[1..])
  scroll_to(edit app, window, cells[1..cells.size - 1])
}

// Dots mark the rows that level track can go on. They keep clear of the names of track ends.
fn draw_guide_dots(edit frame: tui.Frame, corner: Cell, marks: [Mark]) {
  for y in corner.y.floor_mod(2)..frame.rows by 2 {
    for x in (-corner.x).floor_mod(4)..frame.columns by 4 {
      frame.put(x, y, "·", tui.Style { dim: true })
    }
  }

  for mark in marks {
    if mark.ink is :name(:end(_)) {
      frame.put(mark.cell.x - corner.x - 1, mark.cell.y - corner.y, " {mark.text} ", tui.Style {})
    }
  }
}

// Returns the marks that light up to show a route.
fn inks_of(route: Route) -> Set<Ink> {
  var inks = Set<Ink>()
  for index, rail in route.path.rails {
    inks.add(:rail(rail.spot))
    if index > 0 { inks.add(:point(rail.end(route.path.heading.opposite()))) }
  }

  for setting in route.settings { inks.add(:name(:switch(setting.switch))) }
  inks.add(:name(:signal(route.start)))
  inks.add(:name(route.destination))
  inks
}

// Returns the marks that light up to show a journey's way.
fn inks_of_way(plan: Plan, entry: Entry) -> Set<Ink> {
  var inks = Set<Ink>()
  for rail in entry.way.rails {
    inks.add(:rail(rail.spot))
    inks.add(:name(:signal(Signal { spot: rail.spot, heading: entry.way.heading })))
  }

  for point in entry.points() { inks.add(:point(point)) }
  for setting in entry.settings(plan) { inks.add(:name(:switch(setting.switch))) }
  inks.add(:name(:end(entry.journey.start)))
  inks.add(:name(:end(entry.journey.destination)))
  inks
}

// Returns the part of a path that fits in so many columns. The middle of a box around all of a long
// path may have none of it, but this part has track in each of its rows.
fn middle_of(path: Path, columns: Int) -> Path {
  excess = max(0, path.rails.size - max(1, columns.ceil_div(2)))
  Path { heading: path.heading, rails: path.rails[excess / 2..path.rails.size - (excess + 1) / 2] }
}

fn highlight(app: App, columns: Int) -> Highlight? {
  if journey_in_focus(app) is some(entry) {
    inks = inks_of_way(app.sheet.plan, entry)
    return Highlight { inks, part: middle_of(entry.way, columns), is_cut: entry.status is :cut }
  }

  route = try route_in_focus(app)
  Highlight { inks: inks_of(route), part: middle_of(route.path, columns) }
}

table track_style(use: picture.Use) -> tui.Style {
  :open    => tui.Style {}
  :closed  => tui.Style { color: :red }
  :painted => tui.Style { color: :yellow, bold: true }
}

fn style_of(mark: Mark, lit: Highlight?) -> tui.Style {
  if lit is some(shown) and shown.inks.has(mark.ink) {
    is_clear = mark.use is :open and not shown.is_cut
    return tui.Style { color: if is_clear { :green } else { :red }, reverse: true }
  }

  match mark.ink {
    :rail(_) | :point(_) => track_style(mark.use)
    :name(_) => tui.Style { color: :cyan }
    :section_name(_) => tui.Style { dim: true }
  }
}

fn draw_diagram(app: App, lit: Highlight?, edit frame: tui.Frame) {
  if lit is none {
    draw_guide_dots(edit frame, app.corner, app.sheet.picture.marks)
    cursor = picture.spot_cell(app.cursor)
    frame.cursor = (cursor.x - app.corner.x, cursor.y - app.corner.y)
  }

  app.sheet.picture.draw(edit frame, app.corner, mark => style_of(mark, lit))
}

fn handle_drawing_keys(edit app: App) {
  if pressed_move() is some((columns, rows, count)) { app.move(columns, rows, count) }
  if ui.is_pressed(:char('-')) { app.lay(:level) }
  if ui.is_pressed(:char('/')) { app.lay(:rising) }
  if ui.is_pressed(:char('\\')) { app.lay(:falling) }
  if ui.is_pressed(:char('x')) or ui.is_pressed(:delete) { app.erase() }
  if ui.is_pressed(:char('u')) or ui.is_pressed(:backspace) { app.undo() }
  if ui.is_pressed(:char('r')) { app.redo() }
  if ui.is_pressed(:char('|')) { app.toggle_joint() }
  if ui.is_pressed(:char('>')) { app.toggle_signal(:east) }
  if ui.is_pressed(:char('<')) { app.toggle_signal(:west) }
  if ui.is_pressed(:char('n')) { app.start_naming() }
  if ui.is_pressed(:char(' ')) { app.toggle_work() }
  if ui.is_pressed(:char('w')) or (app.is_painting and ui.is_pressed(:escape)) {
    app.toggle_brush()
  }

  if ui.is_pressed(:char('W')) { app.clear_work() }
  if ui.is_pressed(:char('s')) { app.toggle_slip() }
}

fn show_picture(edit app: App) {
  ui.with_size((columns, rows) => {
    lit = highlight(app, columns)
    keep_in_view(edit app, lit, (columns, rows))
    ui.canvas((edit frame) => draw_diagram(app, lit, edit frame))
  })
}

fn show_diagram(edit app: App) {
  title = if app.is_painting { "Diagram: painting the work area, until w" } else { "Diagram" }
  ui.panel(title, height: :fill, () => {
    if app.page is :journeys(_) { return show_picture(edit app) }

    ui.control("diagram", height: :fill, _ => {
      handle_drawing_keys(edit app)
      show_picture(edit app)
    })
  })
}
