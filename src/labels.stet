// Finds room in a picture for the names.
import extra/tui
import ./picture { Cell, Ink, Mark }
import ./plan { Feature, Plan, Switch }

// A name to place. `choices` are the cells where it could start, the best first.
data Label { text: Text, ink: Ink, anchor: Cell, choices: List<Cell> }

// Returns the choices in the rows next to `anchor`, trying the row at `side` (-1 or 1) first. Each
// of them touches the anchor, so that it's clear what the label belongs to.
fn beside(anchor: Cell, text: Str, side: Int) -> List<Cell> {
  width = tui.display_width(text)
  [side, -side].flat_map(rows => {
    [0, 1 - width, 1, -width].map(columns => Cell { x: anchor.x + columns, y: anchor.y + rows })
  })
}

// Returns the side of the track that a switch's branches leave free.
fn free_side(plan: Plan, switch: Switch) -> Int {
  branches = plan.rails_from(switch.point, switch.heading)
  if branches.any(rail => rail.spot.row < switch.point.row) { 1 } else { -1 }
}

fn feature_label(plan: Plan, feature: Feature) -> Label {
  name = plan.name_of(feature)
  match feature {
    :switch(switch) => {
      anchor = picture.point_cell(switch.point)
      choices = beside(anchor, name, free_side(plan, switch))
      Label { text: name, ink: :name(feature), anchor, choices }
    }
    :end(point) => {
      anchor = picture.point_cell(point)
      is_west_end = plan.rails_from(point, :west).is_empty()
      x = if is_west_end { anchor.x - 1 - tui.display_width(name) } else { anchor.x + 2 }
      var choices = beside(anchor, name, -1)
      choices.insert(0, Cell { x, y: anchor.y })
      Label { text: name, ink: :name(feature), anchor, choices }
    }
  }
}

fn cells_from(start: Cell, width: Size) -> List<Cell> {
  List.filled_by(width, offset => Cell { x: start.x + offset, y: start.y })
}

// Returns the marks of the labels that fit around `track`, and then those that don't, each with the
// cell that it belongs to.
pub fn place(plan: Plan, track: [Mark]) -> (List<Mark>, List<Mark>) {
  var taken = Set.of(track.map(mark => mark.cell)), placed = List<Mark>(), left_out = List<Mark>()
  for label in plan.names.map((feature, _) => feature_label(plan, feature)) {
    width = tui.display_width(label.text)
    choice = label.choices.first_where(start => not cells_from(start, width).any(c => taken.has(c)))
    if choice is some(start) {
      // A space is kept on each side, so that two names never run together.
      taken.extend(cells_from(Cell { x: start.x - 1, y: start.y }, width + 2))
      placed.push(Mark { cell: start, text: label.text, ink: label.ink })
    } else {
      left_out.push(Mark { cell: label.anchor, text: label.text, ink: label.ink })
    }
  }

  (placed, left_out)
}
