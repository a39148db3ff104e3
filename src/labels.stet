// Finds room in a picture for the names.
import extra/tui
import ./grid { Point }
import ./picture { Cell, Ink, Mark }
import ./plan { Feature, Plan, Switch }
import ./sections { Section, Sections }

// A name to place.
data Label {
  text: Text,
  ink: Ink,
  anchor: Cell,
  // The cells where it could start if they're free, the best first.
  choices: List<Cell>,
  // A start on the track itself, which is better than any of those.
  on_track: Cell? = none,
}

// Returns the choices in the rows next to `anchor`, trying the row at `side` (-1 or 1) first. Each
// of them touches the anchor, so that it's clear what the label belongs to.
fn beside(anchor: Cell, text: Str, side: Int) -> List<Cell> {
  width = tui.display_width(text)
  [side, -side].flat_map(rows => {
    [0, 1 - width, 1, -width].map(columns => Cell { x: anchor.x + columns, y: anchor.y + rows })
  })
}

// Returns the side of the track that a switch's branches leave free.
fn free_side(plan: Plan, switch: Switch) -> Int {
  branches = plan.rails_from(switch.point, switch.heading)
  if branches.any(rail => rail.spot.row < switch.point.row) { 1 } else { -1 }
}

fn feature_label(plan: Plan, feature: Feature) -> Label {
  name = plan.name_of(feature)
  match feature {
    // The name is on the driver's right.
    :signal(signal) => {
      anchor = picture.spot_cell(signal.spot)
      text = if signal.heading is :east { "{name}→" } else { "←{name}" }
      Label {
        text,
        ink: :name(feature),
        anchor,
        choices: beside(anchor, text, signal.heading.step),
      }
    }
    :switch(switch) => {
      anchor = picture.point_cell(switch.point)
      choices = beside(anchor, name, free_side(plan, switch))
      Label { text: name, ink: :name(feature), anchor, choices }
    }
    :end(point) => {
      anchor = picture.point_cell(point)
      is_west_end = plan.rails_from(point, :west).is_empty()
      x = if is_west_end { anchor.x - 1 - tui.display_width(name) } else { anchor.x + 2 }
      var choices = beside(anchor, name, -1)
      choices.insert(0, Cell { x, y: anchor.y })
      Label { text: name, ink: :name(feature), anchor, choices }
    }
  }
}

fn covered(start: Cell, text: Str) -> List<Cell> {
  List.filled_by(tui.display_width(text), offset => Cell { x: start.x + offset, y: start.y })
}

// Adds a cell on each side, so that a name never runs into another or hides a whole stretch.
fn with_gaps(start: Cell, text: Str) -> List<Cell> {
  covered(Cell { x: start.x - 1, y: start.y }, " {text} ")
}

// A section's name goes as near to its middle as there's room for.
fn section_label(section: Section, points: [Point], plain: Set<Cell>) -> Label {
  text = sections.name(section)
  middle = points[points.size / 2]
  cells = points.sorted_by(point => (point.column - middle.column).abs()).map(picture.point_cell)
  Label {
    text,
    ink: :section_name(section),
    anchor: picture.point_cell(middle),
    choices: cells.flat_map(cell => beside(cell, text, -1)),
    on_track: cells
      .flat_map(cell => [cell, Cell { x: cell.x - 1, y: cell.y }])
      .first_where(start => with_gaps(start, text).all(cell => plain.has(cell))),
  }
}

// Returns the marks of the labels that fit around `track`, and then those that don't, each with the
// cell that it belongs to.
pub fn place(plan: Plan, divided: Sections, track: [Mark]) -> (List<Mark>, List<Mark>) {
  plain = Set.of(track.filter(mark => mark.is_plain_track()).map(mark => mark.cell))
  features = plan.names.keys().sorted_by(feature => feature is not :signal(_))
  var labels = features.map(feature => feature_label(plan, feature))
  for section, points in divided.points() { labels.push(section_label(section, points, plain)) }

  var taken = Set.of(track.map(mark => mark.cell)), placed = List<Mark>(), left_out = List<Mark>()
  for label in labels {
    choice = label.on_track
      else label.choices.first_where(start => not covered(start, label.text).any(c => taken.has(c)))
    if choice is some(start) {
      taken.extend(with_gaps(start, label.text))
      placed.push(Mark { cell: start, text: label.text, ink: label.ink })
    } else {
      left_out.push(Mark { cell: label.anchor, text: label.text, ink: label.ink })
    }
  }

  (placed, left_out)
}
