// Chooses which part of the picture is on the screen. To scroll to something is to take the cell at
// the window's top left corner, and return the one that should be there.
import ./grid { Spot }
import ./paths { Path }
import ./picture { Area, Cell, point_cell, spot_cell }

pub data Window { columns: Int, rows: Int }

// How many cells are kept in view around the cursor or a path, if there's room.
const margin = Cell { x: 6, y: 1 }

// Returns where a window of `size` cells should start, to show `low..=high` with the least
// scrolling. If that doesn't fit, the window is centered on it.
fn start_showing(start: Int, size: Int, low: Int, high: Int) -> Int {
  if high - low >= size { (low + high) / 2 - size / 2 } else { start.clamp(high - size + 1, low) }
}

fn to_area(corner: Cell, window: Window, area: Area) -> Cell {
  Cell {
    x: start_showing(corner.x, window.columns, area.first.x, area.last.x),
    y: start_showing(corner.y, window.rows, area.first.y, area.last.y),
  }
}

pub fn to_cursor(corner: Cell, window: Window, cursor: Spot) -> Cell {
  to_area(corner, window, Area.of(spot_cell(cursor)).widened(margin))
}

// Drops rails evenly from both ends of a path, until the rest fit in so many columns. Centering the
// window wouldn't do instead, since the center of an area around a long, bent path can be bare.
// What is left has track in each of its rows, so some of it shows even if it's too tall.
fn trimmed(path: Path, columns: Int) -> Path {
  excess = max(0, path.rails.size - max(1, columns.ceil_div(2)))
  Path { heading: path.heading, rails: path.rails[excess / 2..path.rails.size - (excess + 1) / 2] }
}

// Returns what to show of a path, from what matters least to what matters most.
fn areas_to_show(path: Path) -> List<Area> {
  (first, last) = (path.rails[0], path.last_rail())
  rails = Area.of(spot_cell(first.spot)).including(path.rails.map(rail => spot_cell(rail.spot)))
  track = rails.including(path.points_between().map(point_cell))
  with_point_ahead = track.including([point_cell(last.end(path.heading))])
  with_both_ends = with_point_ahead.including([point_cell(first.end(path.heading.opposite()))])
  [rails.widened(margin), with_both_ends, with_point_ahead, track]
}

// Each scroll moves as little as it can, so where room is short, the later areas win.
pub fn to_path(corner: Cell, window: Window, path: Path) -> Cell {
  var scrolled = corner
  for area in areas_to_show(trimmed(path, window.columns)) {
    scrolled = to_area(scrolled, window, area)
  }

  scrolled
}
