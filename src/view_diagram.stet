// The diagram, and the keys that draw on it.
part of view

// How many cells are kept in view around the cursor.
const margin = Cell { x: 6, y: 1 }

// Returns where a window of `size` cells should start, to show `low..=high` with the least
// scrolling. If that doesn't fit, it shows the middle.
fn scrolled(start: Int, size: Int, low: Int, high: Int) -> Int {
  if high - low >= size { (low + high) / 2 - size / 2 } else { start.clamp(high - size + 1, low) }
}

// Scrolls to the route that's being looked at, or else to the cursor.
fn keep_in_view(edit app: App, route: Route?, columns: Int, rows: Int) {
  spots: List<Spot> = if route is some(shown) {
    shown.path.rails.map(rail => rail.spot)
  } else {
    [app.cursor]
  }

  (first, last) = picture.bounds_of(spots.map(picture.spot_cell)) else panic("a route has rails")
  app.corner = Cell {
    x: scrolled(app.corner.x, columns, first.x - margin.x, last.x + margin.x),
    y: scrolled(app.corner.y, rows, first.y - margin.y, last.y + margin.y),
  }
}

// Dots mark the rows that level track can go on. They keep clear of the names of track ends.
fn draw_guide_dots(edit frame: tui.Frame, corner: Cell, marks: [Mark]) {
  for y in corner.y.floor_mod(2)..frame.rows by 2 {
    for x in (-corner.x).floor_mod(4)..frame.columns by 4 {
      frame.put(x, y, "·", tui.Style { dim: true })
    }
  }

  for mark in marks {
    if mark.ink is :name(:end(_)) {
      frame.put(mark.cell.x - corner.x - 1, mark.cell.y - corner.y, " {mark.text} ", tui.Style {})
    }
  }
}

// Returns the marks that light up to show a route.
fn inks_of(route: Route) -> Set<Ink> {
  var inks = Set<Ink>()
  for index, rail in route.path.rails {
    inks.add(:rail(rail.spot))
    if index > 0 { inks.add(:point(rail.end(route.path.heading.opposite()))) }
  }

  for setting in route.settings { inks.add(:name(:switch(setting.switch))) }
  inks.add(:name(:signal(route.start)))
  inks.add(:name(route.destination))
  inks
}

table track_style(use: picture.Use) -> tui.Style {
  :open    => tui.Style {}
  :closed  => tui.Style { color: :red }
  :painted => tui.Style { color: :yellow, bold: true }
}

fn style_of(mark: Mark, lit: Set<Ink>) -> tui.Style {
  if lit.has(mark.ink) {
    return tui.Style { color: if mark.use is :open { :green } else { :red }, reverse: true }
  }

  match mark.ink {
    :rail(_) | :point(_) => track_style(mark.use)
    :name(_) => tui.Style { color: :cyan }
    :section_name(_) => tui.Style { dim: true }
  }
}

fn draw_diagram(app: App, route: Route?, edit frame: tui.Frame) {
  if route is none {
    draw_guide_dots(edit frame, app.corner, app.sheet.picture.marks)
    cursor = picture.spot_cell(app.cursor)
    frame.cursor = (cursor.x - app.corner.x, cursor.y - app.corner.y)
  }

  lit = route.map(shown => inks_of(shown)) else Set<Ink>()
  app.sheet.picture.draw(edit frame, app.corner, mark => style_of(mark, lit))
}

fn handle_drawing_keys(edit app: App) {
  if pressed_move() is some((columns, rows, count)) { app.move(columns, rows, count) }
  if ui.is_pressed(:char('-')) { app.lay(:level) }
  if ui.is_pressed(:char('/')) { app.lay(:rising) }
  if ui.is_pressed(:char('\\')) { app.lay(:falling) }
  if ui.is_pressed(:char('x')) or ui.is_pressed(:delete) { app.erase() }
  if ui.is_pressed(:char('u')) or ui.is_pressed(:backspace) { app.undo() }
  if ui.is_pressed(:char('r')) { app.redo() }
  if ui.is_pressed(:char('|')) { app.toggle_joint() }
  if ui.is_pressed(:char('>')) { app.toggle_signal(:east) }
  if ui.is_pressed(:char('<')) { app.toggle_signal(:west) }
  if ui.is_pressed(:char('n')) { app.start_naming() }
  if ui.is_pressed(:char(' ')) { app.toggle_work() }
  if ui.is_pressed(:char('w')) or (app.is_painting and ui.is_pressed(:escape)) {
    app.toggle_brush()
  }

  if ui.is_pressed(:char('W')) { app.clear_work() }
  if ui.is_pressed(:char('s')) { app.toggle_slip() }
}

fn show_diagram(edit app: App) {
  title = if app.is_painting { "Diagram: painting the work area, until w" } else { "Diagram" }
  ui.panel(title, height: :fill, () => {
    ui.control("diagram", height: :fill, _ => {
      handle_drawing_keys(edit app)
      ui.with_size((columns, rows) => {
        route = route_in_focus(app)
        keep_in_view(edit app, route, columns, rows)
        ui.canvas((edit frame) => draw_diagram(app, route, edit frame))
      })
    })
  })
}
