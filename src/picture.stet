// Turns a plan into characters. A spot is two columns wide: its point, and then its rail.
import extra/tui
import ./grid { Heading, Point, Rail, Slope, Spot }
import ./labels
import ./plan { Feature, Plan, Signal }
import ./sections { Section, Sections }

// A position in the picture, in characters.
pub data Cell { x: Int, y: Int }

// A rectangle, from its top left cell to its bottom right one.
pub data Area { first: Cell, last: Cell }

// What a mark shows, which decides its style.
pub type Ink = rail(Spot) | point(Point) | name(Feature) | section_name(Section)

// `painted` track is in the work area, and `closed` track shares a section with that.
pub type Use = open | closed | painted

pub data Mark { cell: Cell, text: Text, ink: Ink, use: Use = :open }

pub data Picture {
  marks: List<Mark>,
  // The names that there was no room for, each at the cell that it belongs to.
  left_out: List<Mark>,
}

const plain_track = "─"
const closed_track = "═"
const painted_track = "▓"

// The diagonals are escapes because source code can't hold look-alikes of a slash.
const rising_track = "\u{2571}"
const falling_track = "\u{2572}"
const closed_slope = "░"

pub fn spot_cell(spot: Spot) -> Cell { Cell { x: 2 * spot.column + 1, y: spot.row } }

pub fn point_cell(point: Point) -> Cell { Cell { x: 2 * point.column, y: point.row } }

table line_symbol(west: Slope, east: Slope) -> Str {
  :level   | :level   => plain_track
  :level   | :rising  => "╯"
  :level   | :falling => "╮"
  :rising  | :level   => "╭"
  :rising  | :rising  => rising_track
  :rising  | :falling => "∧"
  :falling | :level   => "╰"
  :falling | :rising  => "∨"
  :falling | :falling => falling_track
}

// A signal is solid if it stands at a joint, as signals usually do.
table signal_symbol(faces_east: Bool, faces_west: Bool, has_joint: Bool) -> Str? {
  false | false | _     => none
  true  | false | true  => "►"
  true  | false | false => "▷"
  false | true  | true  => "◄"
  false | true  | false => "◁"
  true  | true  | true  => "◆"
  true  | true  | false => "◇"
}

fn rail_symbol(plan: Plan, rail: Rail) -> Str {
  has_joint = plan.joints.has(rail.spot)
  faces_east = plan.signals.has(Signal { spot: rail.spot, heading: :east })
  faces_west = plan.signals.has(Signal { spot: rail.spot, heading: :west })
  if signal_symbol(faces_east, faces_west, has_joint) is some(symbol) { return symbol }
  if plan.rails_in(rail.spot).size > 1 {
    return if has_joint { "⊗" } else { "╳" }
  }

  if has_joint {
    return if rail.slope is :level { "╫" } else { "╪" }
  }

  line_symbol(rail.slope, rail.slope)
}

fn point_symbol(plan: Plan, point: Point) -> Str {
  (west, east) = (plan.rails_from(point, :west), plan.rails_from(point, :east))
  if plan.is_crossing(point) { return "╳" }
  if west.size > 1 and east.size > 1 { return "◉" }
  if west.size > 1 or east.size > 1 { return "●" }
  if west.is_empty() or east.is_empty() { return "■" }
  line_symbol(west[0].slope, east[0].slope)
}

// A painted joint or signal keeps its symbol, and the paint shows to its left and right instead.
// Returns those of the two places that have no switch or track end. Other rails have none.
fn paint_beside(plan: Plan, spot: Spot) -> List<Point> {
  has_signal = Heading.all.any(heading => plan.signals.has(Signal { spot, heading }))
  if not has_signal and not plan.joints.has(spot) { return [] }

  sides = [spot.point(), Point { column: spot.column + 1, row: spot.row }]
  sides.filter(side => plan.features_at(side).is_empty())
}

// The use is in the symbols as well as the colors, because a briefing is printed in black.
fn rail_mark(plan: Plan, rail: Rail, is_closed: Bool) -> Mark {
  mark = Mark { cell: spot_cell(rail.spot), text: rail_symbol(plan, rail), ink: :rail(rail.spot) }
  if plan.work_area.has(rail.spot) {
    is_covered = paint_beside(plan, rail.spot).is_empty()
    return Mark { ..mark, text: if is_covered { painted_track } else { mark.text }, use: :painted }
  }

  if is_closed { mark.closed() } else { mark }
}

fn paint_mark(point: Point) -> Mark {
  Mark { cell: point_cell(point), text: painted_track, ink: :point(point), use: :painted }
}

fn point_mark(plan: Plan, point: Point, is_closed: Bool) -> Mark {
  mark = Mark { cell: point_cell(point), text: point_symbol(plan, point), ink: :point(point) }
  rails = plan.rails_from(point, :west) + plan.rails_from(point, :east)
  if rails.all(rail => plan.work_area.has(rail.spot)) {
    is_plain = plan.features_at(point).is_empty()
    return Mark { ..mark, text: if is_plain { painted_track } else { mark.text }, use: :painted }
  }

  if is_closed { mark.closed() } else { mark }
}

// Only straight track has other symbols for when it's closed.
fn closed_symbol(symbol: Str) -> Str {
  if symbol == plain_track { return closed_track }
  if symbol == rising_track or symbol == falling_track { closed_slope } else { symbol }
}

fn Mark.closed(self) -> Mark { Mark { ..self, text: closed_symbol(@text), use: :closed } }

pub fn Picture.of(plan: Plan, sections: Sections, closed: Set<Section>) -> Picture {
  rails = plan.rails.map(rail => rail_mark(plan, rail, closed.has_any(sections.of_rails([rail]))))
  painted = Set.of(plan.work_area.keys().flat_map(spot => paint_beside(plan, spot)))
  points = plan.points()
    .filter(point => not painted.has(point))
    .map(point => point_mark(plan, point, closed.has(sections.at(point))))
  track = rails + points + painted.map(paint_mark)
  (names, left_out) = labels.place(plan, sections, track)
  Picture { marks: track + names, left_out }
}

pub fn Area.of(cell: Cell) -> Area { Area { first: cell, last: cell } }

// Returns the smallest area that has this one and the cells.
pub fn Area.including(self, cells: [Cell]) -> Area {
  var area = self
  for cell in cells {
    area.first = Cell { x: min(area.first.x, cell.x), y: min(area.first.y, cell.y) }
    area.last = Cell { x: max(area.last.x, cell.x), y: max(area.last.y, cell.y) }
  }

  area
}

pub fn Area.widened(self, margin: Cell) -> Area {
  Area {
    first: Cell { x: @first.x - margin.x, y: @first.y - margin.y },
    last: Cell { x: @last.x + margin.x, y: @last.y + margin.y },
  }
}

pub fn Mark.is_plain_track(self) -> Bool { @text == plain_track or @text == closed_track }

fn Mark.last_cell(self) -> Cell {
  Cell { x: @cell.x + tui.display_width(@text) - 1, y: @cell.y }
}

// Returns none if the picture is empty.
pub fn Picture.bounds(self) -> Area? {
  cells = @marks.map(mark => mark.cell) + @marks.map(mark => mark.last_cell())
  Area.of(try cells.first()).including(cells)
}

// Draws the part of the picture that has `corner` at its top left. A name that's cut by an edge has
// an ellipsis there, since what's left of T24 could be taken for T2.
pub fn Picture.draw(self, edit frame: tui.Frame, corner: Cell, style_of: fn(Mark) -> tui.Style) {
  for mark in @marks {
    (x, y) = (mark.cell.x - corner.x, mark.cell.y - corner.y)
    if x >= frame.columns or not 0 <= y < frame.rows { continue }

    (last_x, style) = (mark.last_cell().x - corner.x, style_of(mark))
    frame.put(x, y, mark.text, style)
    if x < 0 <= last_x { frame.put(0, y, "…", style) }
    if last_x >= frame.columns { frame.put(frame.columns - 1, y, "…", style) }
  }
}

// Each strip repeats at least this much of the one before.
const strip_overlap = 12

// A name's hook or track end is within this many cells of it.
const name_reach = 2

// Returns where each strip starts, to cover `first_x..=last_x`. One starts early if the strip
// before cuts a name, or parts it from what it names, so that it has both.
fn Picture.strip_starts(self, first_x: Int, last_x: Int, width: Size) -> List<Int> {
  require width > strip_overlap

  spans = @marks.map(mark => (mark.cell.x - name_reach, mark.last_cell().x + name_reach))
  var starts: List<Int> = [first_x], start = first_x
  while start + width <= last_x {
    end = start + width
    var next = end - strip_overlap
    for (left, right) in spans {
      if start < left and end <= right { next = min(next, left) }
    }

    start = next
    starts.push(start)
  }

  starts
}

const row_ruler_width = 5

// Adds the numbers of the columns and rows to a strip that starts at `corner`.
fn with_rulers(strip: tui.Frame, corner: Cell) -> tui.Frame {
  var ruled = tui.Frame.new((strip.columns + row_ruler_width, strip.rows + 1))
  ruled.put_frame(row_ruler_width, 1, strip)
  for x in (-corner.x).floor_mod(10)..strip.columns - 3 by 10 {
    ruled.put(row_ruler_width + x, 0, "{(corner.x + x) / 2}", tui.Style {})
  }

  for y in corner.y.floor_mod(2)..strip.rows by 2 {
    ruled.put(0, y + 1, "{corner.y + y}".pad_start(row_ruler_width - 1), tui.Style {})
  }

  ruled
}

// Returns the picture as plain text, cut into strips that are at most `max_width` wide. If a name
// was left out, they have rulers to find its place by.
pub fn Picture.strips(self, max_width: Size) -> List<Text> {
  require max_width > strip_overlap + row_ruler_width

  Area { first, last } = @bounds() else return []
  has_rulers = not @left_out.is_empty()
  width = if has_rulers { max_width - row_ruler_width } else { max_width }
  @strip_starts(first.x, last.x, width).map(x => {
    corner = Cell { x, y: first.y }
    var frame = tui.Frame.new((width, last.y - first.y + 1))
    @draw(edit frame, corner, _ => tui.Style {})
    if has_rulers { frame = with_rulers(frame, corner) }
    frame.text().trim_end()
  })
}
