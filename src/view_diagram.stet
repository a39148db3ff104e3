// The diagram, and the keys that draw on it.
part of view

// The route or the way that's being looked at.
data Highlight {
  inks: Set<Ink>,
  path: Path,
  // The way of a cut journey is red all along, and not just on closed track.
  is_cut: Bool = false,
}

// Scrolls to what's being looked at, or else to the cursor.
fn keep_in_view(edit app: App, lit: Highlight?, window: Window) {
  app.corner = if lit is some(shown) {
    scrolling.to_path(app.corner, window, shown.path)
  } else {
    scrolling.to_cursor(app.corner, window, app.cursor)
  }
}

// Dots mark the rows that level track can go on. They keep clear of the names of track ends.
fn draw_guide_dots(edit frame: tui.Frame, corner: Cell, marks: [Mark]) {
  for y in corner.y.floor_mod(2)..frame.rows by 2 {
    for x in (-corner.x).floor_mod(4)..frame.columns by 4 {
      frame.put(x, y, "·", tui.Style { dim: true })
    }
  }

  for mark in marks {
    if mark.ink is :name(:end(_)) {
      frame.put(mark.cell.x - corner.x - 1, mark.cell.y - corner.y, " {mark.text} ", tui.Style {})
    }
  }
}

// Returns the marks that light up for a route and a way alike: its track and its switches' names.
fn inks_along(path: Path, settings: [Setting]) -> Set<Ink> {
  var inks = Set<Ink>()
  for rail in path.rails { inks.add(:rail(rail.spot)) }
  for point in path.points_between() { inks.add(:point(point)) }
  for setting in settings { inks.add(:name(:switch(setting.switch))) }
  inks
}

// A route starts in the middle of a rail, and usually stops in the middle of one, so the point at
// each end stays unlit. Only its first and last rails can have a signal that faces it.
fn route_highlight(route: Route) -> Highlight {
  var inks = inks_along(route.path, route.settings)
  inks.extend([:name(:signal(route.start)), :name(route.destination)])
  Highlight { inks, path: route.path }
}

// A way runs right from one track end to the other, past any number of signals that face it.
fn journey_highlight(plan: Plan, entry: Entry) -> Highlight {
  var inks = inks_along(entry.way, entry.settings(plan))
  for end in [entry.journey.start, entry.journey.destination] {
    inks.extend([:point(end), :name(:end(end))])
  }

  for rail in entry.way.rails {
    inks.add(:name(:signal(Signal { spot: rail.spot, heading: entry.way.heading })))
  }

  Highlight { inks, path: entry.way, is_cut: entry.status is :cut }
}

fn highlight(app: App) -> Highlight? {
  if journey_in_focus(app) is some(entry) { return journey_highlight(app.sheet.plan, entry) }
  route_highlight(try route_in_focus(app))
}

table track_style(use: picture.Use) -> tui.Style {
  :open    => tui.Style {}
  :closed  => tui.Style { color: :red }
  :painted => tui.Style { color: :yellow, bold: true }
}

fn style_of(mark: Mark, lit: Highlight?) -> tui.Style {
  if lit is some(shown) and shown.inks.has(mark.ink) {
    is_clear = mark.use is :open and not shown.is_cut
    return tui.Style { color: if is_clear { :green } else { :red }, reverse: true }
  }

  match mark.ink {
    :rail(_) | :point(_) => track_style(mark.use)
    :name(_) => tui.Style { color: :cyan }
    :section_name(_) => tui.Style { dim: true }
  }
}

fn draw_diagram(app: App, lit: Highlight?, edit frame: tui.Frame) {
  if lit is none {
    draw_guide_dots(edit frame, app.corner, app.sheet.picture.marks)
    cursor = picture.spot_cell(app.cursor)
    frame.cursor = (cursor.x - app.corner.x, cursor.y - app.corner.y)
  }

  app.sheet.picture.draw(edit frame, app.corner, mark => style_of(mark, lit))
}

fn handle_drawing_keys(edit app: App) {
  if pressed_move() is some((columns, rows, count)) { app.move(columns, rows, count) }
  if ui.is_pressed(:char('-')) { app.lay(:level) }
  if ui.is_pressed(:char('/')) { app.lay(:rising) }
  if ui.is_pressed(:char('\\')) { app.lay(:falling) }
  if ui.is_pressed(:char('x')) or ui.is_pressed(:delete) { app.erase() }
  if ui.is_pressed(:char('u')) or ui.is_pressed(:backspace) { app.undo() }
  if ui.is_pressed(:char('r')) { app.redo() }
  if ui.is_pressed(:char('|')) { app.toggle_joint() }
  if ui.is_pressed(:char('>')) { app.toggle_signal(:east) }
  if ui.is_pressed(:char('<')) { app.toggle_signal(:west) }
  if ui.is_pressed(:char('n')) { app.start_naming() }
  if ui.is_pressed(:char(' ')) { app.toggle_work() }
  if ui.is_pressed(:char('w')) or (app.is_painting and ui.is_pressed(:escape)) {
    app.toggle_brush()
  }

  if ui.is_pressed(:char('W')) { app.clear_work() }
  if ui.is_pressed(:char('s')) { app.toggle_slip() }
}

fn show_picture(edit app: App) {
  ui.with_size((columns, rows) => {
    lit = highlight(app)
    keep_in_view(edit app, lit, Window { columns, rows })
    ui.canvas((edit frame) => draw_diagram(app, lit, edit frame))
  })
}

fn show_diagram(edit app: App) {
  title = if app.is_painting { "Diagram: painting the work area, until w" } else { "Diagram" }
  ui.panel(title, height: :fill, () => {
    if app.page is :journeys(_) { return show_picture(edit app) }

    ui.control("diagram", height: :fill, _ => {
      handle_drawing_keys(edit app)
      show_picture(edit app)
    })
  })
}
