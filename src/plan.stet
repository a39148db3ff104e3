// What the planner has drawn.
import ./grid { Heading, Point, Rail, Slope, Spot }

pub type Plan { pub readonly rails: Set<Rail> = Set() }

// Why an edit can't be made.
pub table Refusal | message: Str {
  wrong_row       | "Level track goes on every other row. Move up or down by one."
  off_sheet       | "That's the edge of the sheet."
  no_rail         | "There's no rail here."
}

pub fn Plan.new() -> Plan { Plan {} }

// Returns the rails that leave a point on one side.
pub fn Plan.rails_from(self, point: Point, heading: Heading) -> List<Rail> {
  Slope.all.filter_map(slope => point.rail_toward(heading, slope)).filter(rail => @rails.has(rail))
}

// Returns the rails in a spot. There are two where a rising rail crosses a falling one.
pub fn Plan.rails_in(self, spot: Spot) -> List<Rail> {
  Slope.all.map(slope => Rail { spot, slope }).filter(rail => @rails.has(rail))
}

// Returns every point that has a rail, from west to east.
pub fn Plan.points(self) -> List<Point> {
  var points = Set<Point>()
  for rail in @rails { points.extend([rail.end(:west), rail.end(:east)]) }
  points.keys().sorted_by(point => (point.column, point.row))
}

pub fn Plan.lay(edit self, rail: Rail) {
  if not rail.fits_its_row() { fail Refusal.wrong_row }
  @rails.add(rail)
}

pub fn Plan.erase(edit self, spot: Spot) {
  if @rails_in(spot).is_empty() { fail Refusal.no_rail }
  @rails.retain(rail => rail.spot != spot)
}
