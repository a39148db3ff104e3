// What the screen shows, and what each key does.
import extra/term_ui as ui
import extra/tui
import ./app { App }
import ./picture { Cell, Ink }
import ./sections

// How many cells are kept in view around the cursor.
const margin = Cell { x: 6, y: 1 }

// The columns and rows that a capital H, J, K or L moves by.
const long_step = 8

const moves: List<(tui.Key, Char, Int, Int)> = [
  (:left, 'h', -1, 0),
  (:down, 'j', 0, 1),
  (:up, 'k', 0, -1),
  (:right, 'l', 1, 0),
]

// Returns where a window of `size` cells should start, to show `low..=high` with the least
// scrolling. If that doesn't fit, it shows the middle.
fn scrolled(start: Int, size: Int, low: Int, high: Int) -> Int {
  if high - low >= size { (low + high) / 2 - size / 2 } else { start.clamp(high - size + 1, low) }
}

fn keep_in_view(edit app: App, cell: Cell, columns: Int, rows: Int) {
  app.corner = Cell {
    x: scrolled(app.corner.x, columns, cell.x - margin.x, cell.x + margin.x),
    y: scrolled(app.corner.y, rows, cell.y - margin.y, cell.y + margin.y),
  }
}

// Dots mark the rows that level track can go on.
fn draw_guide_dots(edit frame: tui.Frame, corner: Cell) {
  for y in corner.y.floor_mod(2)..frame.rows by 2 {
    for x in (-corner.x).floor_mod(4)..frame.columns by 4 {
      frame.put(x, y, "·", tui.Style { dim: true })
    }
  }
}

fn style_of(ink: Ink) -> tui.Style {
  match ink {
    :rail(_) | :point(_) => tui.Style {}
    :name(_) => tui.Style { color: :cyan }
    :section_name(_) => tui.Style { dim: true }
  }
}

fn draw_diagram(app: App, edit frame: tui.Frame) {
  draw_guide_dots(edit frame, app.corner)
  app.sheet.picture.draw(edit frame, app.corner, ink => style_of(ink))
  cursor = picture.spot_cell(app.cursor)
  frame.cursor = (cursor.x - app.corner.x, cursor.y - app.corner.y)
}

fn handle_drawing_keys(edit app: App) {
  for (arrow, letter, columns, rows) in moves {
    if ui.is_pressed(arrow) or ui.is_pressed(:char(letter)) { app.move(columns, rows) }
    if ui.is_pressed(arrow, mods: :shift) or ui.is_pressed(:char(letter.upper_ascii())) {
      app.move(columns * long_step, rows * long_step)
    }
  }

  if ui.is_pressed(:char('-')) { app.lay(:level) }
  if ui.is_pressed(:char('/')) { app.lay(:rising) }
  if ui.is_pressed(:char('\\')) { app.lay(:falling) }
  if ui.is_pressed(:char('x')) or ui.is_pressed(:delete) { app.erase() }
  if ui.is_pressed(:char('|')) { app.toggle_joint() }
  if ui.is_pressed(:char('>')) { app.toggle_signal(:east) }
  if ui.is_pressed(:char('<')) { app.toggle_signal(:west) }
  if ui.is_pressed(:char('n')) { app.start_naming() }
  if ui.is_pressed(:char('s')) { app.toggle_slip() }
}

fn show_diagram(edit app: App) {
  ui.panel("Diagram", height: :fill, () => {
    ui.control("diagram", height: :fill, _ => {
      handle_drawing_keys(edit app)
      ui.with_size((columns, rows) => {
        keep_in_view(edit app, picture.spot_cell(app.cursor), columns, rows)
        ui.canvas((edit frame) => draw_diagram(app, edit frame))
      })
    })
  })
}

// Says what the cursor is on, which includes any name that didn't fit in the diagram.
fn cursor_text(app: App) -> Text {
  plan = app.sheet.plan
  var things =
    plan.features_in(app.cursor).map(feature => "{feature.kind()} {plan.name_of(feature)}")
  for section in app.sheet.sections.of_rails(plan.rails_in(app.cursor)) {
    things.push("Section {sections.name(section)}")
  }

  "Column {app.cursor.column}, row {app.cursor.row}  {things.join(", ")}"
}

fn show_status(app: App) {
  if app.notice.is_empty() {
    ui.label(cursor_text(app))
  } else {
    ui.label(app.notice, style: tui.Style { color: :yellow, bold: true })
  }
}

fn show_naming(edit app: App) {
  edit naming = app.naming else return
  feature = naming.features[0]
  name = app.sheet.plan.name_of(feature)
  var is_accepted = false, is_canceled = false
  ui.dialog("naming {name}", "{feature.kind()} {name}", () => {
    is_accepted = ui.text_input("name", edit naming.typed, placeholder: "New name")
    is_canceled = ui.is_pressed(:escape)
    ui.label("Enter accepts, or keeps {name} if this is empty", style: ui.theme().muted)
  })

  if is_accepted { app.accept_name() }
  if is_canceled { app.naming = none }
}

pub fn show(edit app: App) {
  // A notice lasts until the next key.
  ui.intercept_keys(_ => {
    app.notice.clear()
    false
  })

  show_diagram(edit app)
  show_status(app)
  ui.label(
    `- / \ rail  | joint  < > signal  n name  s slip  x erase  q quit`,
    style: ui.theme().muted,
  )
  if ui.is_pressed(:char('q')) { ui.quit() }
  show_naming(edit app)
}
