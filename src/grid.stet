// The geometry of the sheet that a station is drawn on.
//
// A rail lies in a spot, and joins a point on its west to a point on its east. Level rails and
// points are on the even rows, and sloping rails are on the odd rows between them.

pub type Coordinate = Int where -999 <= it <= 999
type PointCoordinate = Int where -1000 <= it <= 1000

// The direction that a train travels in. `step` is the change in its column.
pub table Heading | step: Int {
  east            | 1
  west            | -1
}

// How a rail is drawn, from west to east. `fall` is the change in row from its middle to its east
// end.
pub table Slope | fall: Int {
  rising        | -1
  level         | 0
  falling       | 1
}

// A place for the cursor or a rail.
pub data Spot { column: Coordinate, row: Coordinate }

// A place where rails meet. It's on the west edge of the spot that has the same column and row.
pub data Point { column: PointCoordinate, row: PointCoordinate }

pub data Rail { spot: Spot, slope: Slope }

pub table Heading.opposite(self) -> Heading {
  :east => :west
  :west => :east
}

// Returns none if that's off the sheet.
pub fn Spot.at(column: Int, row: Int) -> Spot? {
  Spot { column: try Coordinate.of(column), row: try Coordinate.of(row) }
}

pub fn Spot.is_on_track_row(self) -> Bool { @row % 2 == 0 }

pub fn Spot.point(self) -> Point { Point { column: @column, row: @row } }

pub fn Point.spot(self) -> Spot? { Spot.at(@column, @row) }

// Returns the place for a rail that leaves this point, or none if that's off the sheet.
pub fn Point.rail_toward(self, heading: Heading, slope: Slope) -> Rail? {
  spot = match heading {
    :east => Spot.at(@column, @row + slope.fall)
    :west => Spot.at(@column - 1, @row - slope.fall)
  }

  Rail { spot: try spot, slope }
}

pub fn Rail.fits_its_row(self) -> Bool { (@slope is :level) == @spot.is_on_track_row() }

// Returns the point that a train reaches when it runs along this rail.
pub fn Rail.end(self, heading: Heading) -> Point {
  match heading {
    :east => Point { column: @spot.column + 1, row: @spot.row + @slope.fall }
    :west => Point { column: @spot.column, row: @spot.row - @slope.fall }
  }
}
