// What the planner has drawn. Switches and track ends aren't stored, since they follow from how the
// rails meet.
import json { Json }
import unicode
import extra/tui
import ./grid { Heading, Point, Rail, Slope, Spot }

// The branches of a switch are the rails that leave `point` toward `heading`.
pub data Switch { point: Point, heading: Heading }

// A signal stands at the middle of a level rail, and faces the trains that have this heading.
pub data Signal { spot: Spot, heading: Heading }

// Anything that has a name.
pub type Feature = signal(Signal) | switch(Switch) | end(Point)

pub type Plan {
  pub readonly rails: Set<Rail>,
  pub readonly joints: Set<Spot>,
  pub readonly signals: Set<Signal>,
  // The crossings where a train can also change lines.
  pub readonly slips: Set<Point>,
  pub readonly work_area: Set<Spot>,
  pub readonly names: Map<Feature, Text>,
}
  // So a signal in a rail's spot never stands on a sloping rail.
  claim every rail in @rails { rail.fits_its_row() }
  claim every signal in @signals { signal.spot.is_on_track_row() }

pub Plan is Json { is_saved = true }

// What's saved reads back as the same plan.
claim every plan: Plan { json.try_decode<Plan>(json.encode(plan)) == plan }

// Why an edit can't be made.
pub table Refusal | message: Str {
  wrong_row       | "Level track goes on every other row. Move up or down by one."
  off_sheet       | "That's the edge of the sheet."
  no_rail         | "There's no rail here."
  not_level       | "A signal stands on level track."
  no_crossing     | "A slip needs a crossing of two lines, just left of the cursor."
  nothing_to_name | "Put the cursor on a signal, or just right of a switch or a track end."
  bad_name        | "A name can't be blank or have control characters."
  name_taken      | "Something else already has that name."
}

pub table Feature.kind(self) -> Str {
  :signal(_) => "Signal"
  :switch(_) => "Switch"
  :end(_)    => "Track end"
}

table Feature.prefix(self) -> Str {
  :signal(_) => "S"
  :switch(_) => "P"
  :end(_)    => "E"
}

pub fn Signal.rail(self) -> Rail { Rail { spot: @spot, slope: :level } }

pub fn Plan.new() -> Plan {
  Plan { rails: Set(), joints: Set(), signals: Set(), slips: Set(), work_area: Set(), names: Map() }
}

// Returns the rails that leave a point on one side.
pub fn Plan.rails_from(self, point: Point, heading: Heading) -> List<Rail> {
  claim every rail: Rail {
    result.has(rail) == (@rails.has(rail) and rail.end(heading.opposite()) == point)
  }

  Slope.all.filter_map(slope => point.rail_toward(heading, slope)).filter(rail => @rails.has(rail))
}

// Returns the rails in a spot. There are two where a rising rail crosses a falling one.
pub fn Plan.rails_in(self, spot: Spot) -> List<Rail> {
  Slope.all.map(slope => Rail { spot, slope }).filter(rail => @rails.has(rail))
}

pub fn Plan.has_rail_in(self, spot: Spot) -> Bool { not @rails_in(spot).is_empty() }

// Returns every point that has a rail, from west to east.
pub fn Plan.points(self) -> List<Point> {
  claim every rail in @rails { result.has(rail.end(:west)) and result.has(rail.end(:east)) }

  var points = Set<Point>()
  for rail in @rails { points.extend([rail.end(:west), rail.end(:east)]) }
  points.keys().sorted_by(point => (point.column, point.row))
}

// A rail of this slope leaves the point toward `heading`.
pub spec fn Plan.has_leg(self, point: Point, heading: Heading, slope: Slope) -> Bool {
  any rail in @rails {
    rail.slope == slope and rail.end(heading.opposite()) == point
  }
}

pub spec fn Plan.forks(self, point: Point, heading: Heading) -> Bool {
  any a: Slope {
    any b: Slope {
      a != b and @has_leg(point, heading, a) and @has_leg(point, heading, b)
    }
  }
}

// Several lines meet here, and each has a rail of the same slope on both sides.
pub spec fn Plan.lines_cross(self, point: Point) -> Bool {
  @forks(point, :west) and every slope: Slope {
    @has_leg(point, :west, slope) == @has_leg(point, :east, slope)
  }
}

fn Plan.slopes_from(self, point: Point, heading: Heading) -> List<Slope> {
  claim every slope: Slope { result.has(slope) == @has_leg(point, heading, slope) }
  claim (result.size > 1) == @forks(point, heading)

  @rails_from(point, heading).map(rail => rail.slope)
}

// Returns whether several lines meet here, and all of them run straight on.
fn Plan.lines_cross_at(self, point: Point) -> Bool {
  claim result == @lines_cross(point)

  west = @slopes_from(point, :west)
  if west.size < 2 { return false }
  east = @slopes_from(point, :east)
  Slope.all.all(slope => west.has(slope) == east.has(slope))
}

// Returns whether this is a plain crossing, where a train can only go straight on.
pub fn Plan.is_crossing(self, point: Point) -> Bool {
  claim result == (@lines_cross(point) and not @slips.has(point))

  @lines_cross_at(point) and not @slips.has(point)
}

pub fn Plan.has_switch(self, switch: Switch) -> Bool {
  claim result == (@forks(switch.point, switch.heading) and not @is_crossing(switch.point))

  @rails_from(switch.point, switch.heading).size > 1 and not @is_crossing(switch.point)
}

pub fn Plan.is_end(self, point: Point) -> Bool {
  claim result
    == ((any rail in @rails { rail.end(:west) == point })
      != (any rail in @rails { rail.end(:east) == point }))

  @rails_from(point, :west).is_empty() != @rails_from(point, :east).is_empty()
}

// Returns the features that the cursor is on, which include those at the point on its left.
pub fn Plan.features_in(self, spot: Spot) -> List<Feature> {
  signals = [Heading.east, Heading.west].map(heading => Signal { spot, heading })
  signals.filter(signal => @signals.has(signal)).map(signal => Feature.signal(signal))
    + @features_at(spot.point())
}

pub fn Plan.features_at(self, point: Point) -> List<Feature> {
  var found = List<Feature>()
  for heading in [Heading.west, Heading.east] {
    if @has_switch(Switch { point, heading }) { found.push(:switch(Switch { point, heading })) }
  }

  if @is_end(point) { found.push(:end(point)) }
  found
}

fn Plan.features(self) -> List<Feature> {
  @signals.map(signal => Feature.signal(signal)) + @points().flat_map(point => @features_at(point))
}

pub fn Plan.name_of(self, feature: Feature) -> Str {
  @names.get(feature) else panic("every feature has a name")
}

// If one track end has gone and one has appeared, it's the same end, and has only moved.
fn Plan.carry_end_name(edit self, features: Set<Feature>) {
  gone = @names.keys().filter(feature => feature is :end(_) and not features.has(feature))
  made = features.filter(feature => feature is :end(_) and not @names.has(feature)).keys()
  if gone is [from] and made is [to] { @names[to] = Text(@name_of(from)) }
}

// Gives each new feature the lowest number that's free. The others keep their names.
fn Plan.name_features(edit self) {
  features = Set.of(@features())
  @carry_end_name(features)
  @names.retain((feature, _) => features.has(feature))
  var used = Set.of(@names.values())
  for feature in features {
    if @names.has(feature) { continue }

    var number = 1
    while used.has("{feature.prefix()}{number}") { number += 1 }
    name = "{feature.prefix()}{number}"
    used.add(name)
    @names[feature] = name
  }
}

// Drops whatever has lost its rails, and names whatever is new.
fn Plan.tidy(edit self) {
  @joints = @joints.filter(spot => @has_rail_in(spot))
  @work_area = @work_area.filter(spot => @has_rail_in(spot))
  @signals = @signals.filter(signal => @rails.has(signal.rail()))
  @slips = @slips.filter(point => @lines_cross_at(point))
  @name_features()
}

fn is_name(text: Str) -> Bool {
  tui.display_width(text) > 0 and not text.char_list().any(letter => letter.is_unsafe_to_print())
}

// Returns whether edits could have made this plan, which one from a file has to show.
pub fn Plan.is_sound(self) -> Bool {
  var tidied = copy self
  tidied.tidy()
  names = @names.values()
  @rails.all(rail => rail.fits_its_row())
    and tidied == self
    and names.all(name => is_name(name))
    and Set.of(names).size == names.size
}

fn toggle<K: Key + Copy>(edit set: Set<K>, key: K) {
  from key

  if not set.swap_remove(key) { set.add(key) }
}

pub fn Plan.lay(edit self, rail: Rail) {
  if not rail.fits_its_row() { fail Refusal.wrong_row }
  @rails.add(rail)
  @tidy()
}

pub fn Plan.erase(edit self, spot: Spot) {
  if not @has_rail_in(spot) { fail Refusal.no_rail }
  @rails.retain(rail => rail.spot != spot)
  @tidy()
}

// On a track row, this lays a rail for the joint if there's none.
pub fn Plan.toggle_joint(edit self, spot: Spot) {
  if spot.is_on_track_row() { @rails.add(Rail { spot, slope: :level }) }
  if not @has_rail_in(spot) { fail Refusal.no_rail }
  toggle(edit @joints, spot)
  @tidy()
}

// This lays a rail for the signal if there's none.
pub fn Plan.toggle_signal(edit self, signal: Signal) {
  if not signal.spot.is_on_track_row() { fail Refusal.not_level }
  @rails.add(signal.rail())
  toggle(edit @signals, signal)
  @tidy()
}

pub fn Plan.toggle_slip(edit self, point: Point) {
  if not @lines_cross_at(point) { fail Refusal.no_crossing }
  toggle(edit @slips, point)
  @tidy()
}

pub fn Plan.toggle_work(edit self, spot: Spot) {
  if not @has_rail_in(spot) { fail Refusal.no_rail }
  toggle(edit @work_area, spot)
}

// Adds the spots that have rails to the work area, so that a brush can cross bare ground.
pub fn Plan.paint(edit self, spots: [Spot]) {
  @work_area.extend(spots.filter(spot => @has_rail_in(spot)))
}

pub fn Plan.clear_work(edit self) { @work_area.clear() }

pub fn Plan.rename(edit self, feature: Feature, typed: Str) {
  require @names.has(feature)

  name = unicode.trim(typed)
  if not is_name(name) { fail Refusal.bad_name }
  if @names.any((other, used) => other != feature and used == name) { fail Refusal.name_taken }
  @names[feature] = name
}
