// Finds room in a picture for the names.
//
// A name in the row between two tracks could belong to either, so a hook joins it to its anchor,
// which is the cell that it names.
import extra/tui
import ./grid { Point }
import ./picture { Cell, Ink, Mark }
import ./plan { Feature, Plan, Switch }
import ./sections { Section, Sections }

// Where a name could go.
type Place =
  // Over plain track, starting at this cell.
  | on_track(Cell)
  // Beyond the end of a track, starting at this cell.
  | beyond(Cell)
  | hooked(Hook)

// A hook is in the row above its anchor if `rows` is -1, or below if it's 1. The name is on its
// left if `side` is -1, or on its right if it's 1.
data Hook { anchor: Cell, rows: Int, side: Int }

// `places` has the best first.
data Label { text: Text, ink: Ink, anchor: Cell, places: List<Place> }

fn Hook.cell(self) -> Cell { Cell { x: @anchor.x, y: @anchor.y + @rows } }

fn Hook.mirrored(self) -> Hook { Hook { ..self, side: -@side } }

table hook_symbol(is_above: Bool, has_left: Bool, has_right: Bool) -> Str {
  true  | true  | true  => "┬"
  true  | true  | false => "┐"
  true  | false | _     => "┌"
  false | true  | true  => "┴"
  false | true  | false => "┘"
  false | false | _     => "└"
}

// Returns the four hooks around an anchor, starting with this one.
fn hooks_around(anchor: Cell, rows: Int, side: Int) -> List<Place> {
  [(rows, side), (rows, -side), (-rows, side), (-rows, -side)].map(choice => Place.hooked(Hook {
    anchor,
    rows: choice.0,
    side: choice.1,
  }))
}

// Returns the row that a switch's branches leave free.
fn free_row(plan: Plan, switch: Switch) -> Int {
  branches = plan.rails_from(switch.point, switch.heading)
  if branches.any(rail => rail.spot.row < switch.point.row) { 1 } else { -1 }
}

fn feature_label(plan: Plan, feature: Feature) -> Label {
  name = plan.name_of(feature)
  match feature {
    // If there's room, the name is on the driver's right.
    :signal(signal) => {
      anchor = picture.spot_cell(signal.spot)
      text = if signal.heading is :east { "{name}→" } else { "←{name}" }
      places = hooks_around(anchor, signal.heading.step, signal.heading.step)
      Label { text, ink: :name(feature), anchor, places }
    }
    :switch(switch) => {
      anchor = picture.point_cell(switch.point)
      places = hooks_around(anchor, free_row(plan, switch), switch.heading.step)
      Label { text: name, ink: :name(feature), anchor, places }
    }
    :end(point) => {
      anchor = picture.point_cell(point)
      is_west_end = plan.rails_from(point, :west).is_empty()
      x = if is_west_end { anchor.x - 1 - tui.display_width(name) } else { anchor.x + 2 }
      var places = hooks_around(anchor, -1, 1)
      places.insert(0, :beyond(Cell { x, y: anchor.y }))
      Label { text: name, ink: :name(feature), anchor, places }
    }
  }
}

// A section's name goes as near to its middle as there's room for.
fn section_label(section: Section, points: [Point]) -> Label {
  middle = points[points.size / 2]
  cells = points.sorted_by(point => (point.column - middle.column).abs()).map(picture.point_cell)
  on_track =
    cells.flat_map(cell => [Place.on_track(cell), Place.on_track(Cell { ..cell, x: cell.x - 1 })])
  Label {
    text: sections.name(section),
    ink: :section_name(section),
    anchor: picture.point_cell(middle),
    places: on_track + cells.flat_map(cell => hooks_around(cell, -1, 1)),
  }
}

// What's in the picture so far.
type Layout {
  plain_track: Set<Cell>,
  taken: Set<Cell>,
  lettered: Set<Cell> = Set(),
  hooks: Map<Hook, Ink> = Map(),
}

fn Place.start(self, width: Size) -> Cell {
  match self {
    :on_track(cell) | :beyond(cell) => cell
    :hooked(hook) => Cell {
      ..hook.cell(),
      x: hook.anchor.x + if hook.side > 0 { 1 } else { -width },
    }
  }
}

fn cells_from(start: Cell, width: Size) -> List<Cell> {
  List.filled_by(width, offset => Cell { ..start, x: start.x + offset })
}

fn Layout.has_room(self, place: Place, width: Size) -> Bool {
  start = place.start(width)
  with_gaps = cells_from(Cell { ..start, x: start.x - 1 }, width + 2)
  match place {
    :on_track(_) => with_gaps.all(cell => @plain_track.has(cell))
    :beyond(_) => not with_gaps.any(cell => @taken.has(cell))
    // Two names of one anchor can share a hook.
    :hooked(hook) => (not @taken.has(hook.cell()) or @hooks.has(hook.mirrored()))
      and not cells_from(start, width).any(cell => @taken.has(cell))
      and not with_gaps.any(cell => @lettered.has(cell))
  }
}

// Returns none if there's no room for the label.
fn Layout.add(edit self, label: Label) -> Mark? {
  width = tui.display_width(label.text)
  place = try label.places.first_where(place => @has_room(place, width))
  cells = cells_from(place.start(width), width)
  @taken.extend(cells)
  @lettered.extend(cells)
  if place is :hooked(hook) {
    @taken.add(hook.cell())
    @hooks[hook] = label.ink
  }

  Mark { cell: place.start(width), text: label.text, ink: label.ink }
}

fn Layout.hook_marks(self) -> List<Mark> {
  @hooks.map((hook, ink) => {
    (has_left, has_right) =
      (@hooks.has(Hook { ..hook, side: -1 }), @hooks.has(Hook { ..hook, side: 1 }))
    Mark { cell: hook.cell(), text: hook_symbol(hook.rows < 0, has_left, has_right), ink }
  })
}

// Returns the marks of the names that fit around `track`, and then of those that don't, each at its
// anchor. Signals have the first choice, and sections the last.
pub fn place(plan: Plan, divided: Sections, track: [Mark]) -> (List<Mark>, List<Mark>) {
  features = plan.names.keys().sorted_by(feature => feature is not :signal(_))
  var labels = features.map(feature => feature_label(plan, feature))
  for section, points in divided.points() { labels.push(section_label(section, points)) }

  var layout = Layout {
    plain_track: Set.of(track.filter(mark => mark.is_plain_track()).map(mark => mark.cell)),
    taken: Set.of(track.map(mark => mark.cell)),
  }

  var placed = List<Mark>(), left_out = List<Mark>()
  for label in labels {
    if layout.add(label) is some(mark) {
      placed.push(mark)
    } else {
      left_out.push(Mark { cell: label.anchor, text: label.text, ink: label.ink })
    }
  }

  (placed + layout.hook_marks(), left_out)
}
