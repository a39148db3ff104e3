// Describes each path as a route: where it leads, how its switches lie and which sections it uses.
import ./grid { Heading, Point, Rail }
import ./paths { Path }
import ./plan { Feature, Plan, Signal, Switch }
import ./sections { Section, Sections }
import ./wording { Item }

pub const max_routes = 10_000

pub const too_many_text: Text = "There are more than {max_routes.with_commas()} routes, "
  + "which is {wording.too_many}. Add signals between the switches."

// The level branch is normal, and a sloping one is reverse. If two slope, they're told apart as a
// driver who faces them would see them.
pub table Position | letter: Str {
  normal           | "N"
  reverse          | "R"
  left             | "left"
  right            | "right"
}

pub data Setting { switch: Switch, position: Position }

pub data Route {
  path: Path,
  start: Signal,
  destination: Feature,
  // These two are in the order that a train meets them.
  settings: List<Setting>,
  sections: List<Section>,
}

// A train passes the far end of each rail, except the last if it stops at a signal there.
spec fn leaves(plan: Plan, path: Path, index: Int) -> Bool {
  index == 0
    or index < path.rails.size - 1
    or not paths.has_signal_for(plan, path.heading, path.last_rail())
}

pub spec fn passes(plan: Plan, path: Path, point: Point) -> Bool {
  any i in 0..path.rails.size {
    path.rails[i].end(path.heading) == point and leaves(plan, path, i)
  }
}

// The route lists the section of every point that it passes, and no other.
pub spec fn lists_its_sections(plan: Plan, divided: Sections, route: Route) -> Bool {
  (every point: Point {
    if passes(plan, route.path, point) {
      any section in route.sections { divided.holds(section, point) }
    }
  })
    and every section in route.sections {
      any point: Point {
        passes(plan, route.path, point) and divided.holds(section, point)
      }
    }
}

// The route's start is the signal on its first rail. Its destination is the signal on its last, or
// else the point where that ends.
pub spec fn knows_its_ends(plan: Plan, route: Route) -> Bool {
  (heading, last) = (route.path.heading, route.path.rails[route.path.rails.size - 1])
  route.start == Signal { spot: route.path.rails[0].spot, heading }
    and if route.path.rails.size > 1 and paths.has_signal_for(plan, heading, last) {
      route.destination == :signal(Signal { spot: last.spot, heading })
    } else {
      route.destination == :end(last.end(heading))
    }
}

// Trains on these two paths pass through one section.
pub spec fn share_a_section(plan: Plan, divided: Sections, a: Path, b: Path) -> Bool {
  any on_a: Point {
    any on_b: Point {
      passes(plan, a, on_a) and passes(plan, b, on_b) and divided.joins(on_a, on_b)
    }
  }
}

// Trains on these two paths pass one point, such as a switch, or run on rails that cross.
pub spec fn could_collide(plan: Plan, a: Path, b: Path) -> Bool {
  (any point: Point { passes(plan, a, point) and passes(plan, b, point) })
    or any i in 1..a.rails.size {
      any j in 1..b.rails.size { sections.cross(a.rails[i], b.rails[j]) }
    }
}

// A route neither starts nor stops on a sloping rail, since no signal stands there.
proof fn passes_both_ends(plan: Plan, path: Path, index: Size) {
  require paths.is_whole(plan, path) and 0 < index < path.rails.size
  require path.rails[index].slope is not :level
  claim plan.rails.has(path.rails[index])
  claim passes(plan, path, path.rails[index].end(:west))
    and passes(plan, path, path.rails[index].end(:east))
}

pub proof fn colliding_is_sharing(plan: Plan, divided: Sections, a: Path, b: Path) {
  require paths.is_whole(plan, a)
    and paths.is_whole(plan, b)
    and sections.joins_the_track(plan, divided)
  claim if could_collide(plan, a, b) { share_a_section(plan, divided, a, b) }

  prove every i in 1..a.rails.size {
    every j in 1..b.rails.size {
      if sections.cross(a.rails[i], b.rails[j]) { share_a_section(plan, divided, a, b) }
    }
  } by {
    if sections.cross(a.rails[i], b.rails[j]) {
      passes_both_ends(plan, a, i)
      passes_both_ends(plan, b, j)
      prove divided.joins(a.rails[i].end(:west), b.rails[j].end(:east))
    }
  }
}

// The switch has to lie this way for a train on `branch`.
spec fn is_set_for(plan: Plan, setting: Setting, branch: Rail) -> Bool {
  Switch { point, heading } = setting.switch
  both_slope = plan.has_leg(point, heading, :rising) and plan.has_leg(point, heading, :falling)
  is_north = branch.spot.row < point.row
  match setting.position {
    :normal => branch.spot.row == point.row
    :reverse => branch.spot.row != point.row and not both_slope
    :left => branch.spot.row != point.row and both_slope and is_north == (heading is :east)
    :right => branch.spot.row != point.row and both_slope and is_north != (heading is :east)
  }
}

// A train runs through this switch, onto or off the rail at `index`, and that needs this setting.
spec fn needs_at(plan: Plan, path: Path, index: Int, setting: Setting) -> Bool {
  0 <= index < path.rails.size
    and plan.has_switch(setting.switch)
    and paths.is_branch(setting.switch, path.rails[index])
    and (if setting.switch.heading == path.heading { index > 0 } else { leaves(plan, path, index) })
    and is_set_for(plan, setting, path.rails[index])
}

// The settings are just those that a train on this path needs.
pub spec fn sets_its_switches(plan: Plan, path: Path, settings: [Setting]) -> Bool {
  every setting: Setting {
    settings.has(setting)
      == any index in 0..path.rails.size { needs_at(plan, path, index, setting) }
  }
}

fn position_for(plan: Plan, switch: Switch, branch: Rail) -> Position {
  proved require plan.rails.has(branch) or branch.slope is :level
  proved require paths.is_branch(switch, branch)
  claim every position: Position {
    is_set_for(plan, Setting { switch, position }, branch) == (position == result)
  }

  if branch.slope is :level { return :normal }
  sloping = plan.rails_from(switch.point, switch.heading).count(rail => rail.slope is not :level)
  if sloping == 1 { :reverse } else if branch.slope is :rising { :left } else { :right }
}

// Returns how the switch at one end of a rail has to lie for it, or none if the rail isn't a branch
// there. That's the end from which the rail leads toward `heading`.
fn setting_for(plan: Plan, branch: Rail, heading: Heading) -> Setting? {
  proved require plan.rails.has(branch) or branch.slope is :level

  switch = Switch { point: branch.end(heading.opposite()), heading }
  if not plan.has_switch(switch) { return none }
  Setting { switch, position: position_for(plan, switch, branch) }
}

// Returns the settings that a train needs to run onto this rail and then off it. This suits a way,
// which runs the whole length of each of its rails.
pub fn rail_settings(plan: Plan, rail: Rail, heading: Heading) -> List<Setting> {
  require plan.rails.has(rail)

  var settings = List<Setting>()
  for side in [heading, heading.opposite()] {
    if setting_for(plan, rail, side) is some(setting) { settings.push(setting) }
  }

  settings
}

spec fn are_passed_in_turn(plan: Plan, path: Path, points: [Point]) -> Bool {
  points.size <= path.rails.size and every i in 0..path.rails.size {
    (i < points.size) == leaves(plan, path, i)
      and if i < points.size { points[i] == path.rails[i].end(path.heading) }
  }
}

// Returns the points that a train passes. One that stops at a signal doesn't reach the far end of
// the last rail.
fn points_passed(plan: Plan, path: Path) -> List<Point> {
  claim every point: Point { result.has(point) == passes(plan, path, point) }
  claim are_passed_in_turn(plan, path, result)

  count = if path.ends_at_signal(plan) { path.rails.size - 1 } else { path.rails.size }
  path.rails[..count].map(rail => rail.end(path.heading))
}

// A route starts in the middle of a rail, and may stop in the middle of one, so `rail_settings`
// would give it switches that it never reaches. This goes by the points that it passes instead.
fn route_settings(plan: Plan, path: Path, points: [Point]) -> List<Setting> {
  proved require paths.is_whole(plan, path) and are_passed_in_turn(plan, path, points)
  claim sets_its_switches(plan, path, result)

  var settings = List<Setting>()
  for index in 0..points.size {
    invariant every setting in settings {
      any i in 0..path.rails.size { needs_at(plan, path, i, setting) }
    }

    invariant every setting: Setting {
      every i in 0..path.rails.size {
        if needs_at(plan, path, i, setting)
            and (i < index or (i == index and setting.switch.heading == path.heading)) {
          settings.has(setting)
        }
      }
    }

    if setting_for(plan, path.rails[index], path.heading.opposite()) is some(trailing) {
      settings.push(trailing)
    }

    if index + 1 < path.rails.size
        and setting_for(plan, path.rails[index + 1], path.heading) is some(facing) {
      settings.push(facing)
    }
  }

  settings
}

fn Route.along(plan: Plan, divided: Sections, take path: Path) -> Route {
  proved require paths.is_whole(plan, path)
  claim result.path == path and lists_its_sections(plan, divided, result)
  claim sets_its_switches(plan, path, result.settings)
  claim knows_its_ends(plan, result)

  points = points_passed(plan, path)
  destination: Feature = if path.ends_at_signal(plan) {
    :signal(Signal { spot: path.last_rail().spot, heading: path.heading })
  } else {
    :end(path.last_rail().end(path.heading))
  }

  Route {
    start: Signal { spot: path.rails[0].spot, heading: path.heading },
    destination,
    settings: route_settings(plan, path, points),
    sections: Set.of(points.map(point => divided.at(point))).into_list(),
    path,
  }
}

// Eastbound routes come first, and then each kind is in the order that trains reach their signals.
// Of the routes from one signal, the straightest is first.
fn Route.rank(self) -> (Int, Int, Int, Int) {
  step = @path.heading.step
  turns = @path.rails.count(rail => rail.slope is not :level)
  (-step, step * @start.spot.column, @start.spot.row, turns)
}

// Each of the routes is one that a train could take, and none is missing.
pub spec fn are_all_routes(plan: Plan, divided: Sections, all: [Route]) -> Bool {
  (every route in all {
    paths.is_whole(plan, route.path)
      and knows_its_ends(plan, route)
      and lists_its_sections(plan, divided, route)
      and sets_its_switches(plan, route.path, route.settings)
  })
    and every path: Path {
      if paths.is_whole(plan, path) {
        any route in all { route.path == path }
      }
    }
}

// Returns every route, or fails if there are more than `limit`.
pub fn find_all(plan: Plan, divided: Sections, limit: Size = max_routes) -> List<Route> {
  claim if succeeds { are_all_routes(plan, divided, result) }

  var found = paths.trace_all(plan, limit).map(path => Route.along(plan, divided, path))
  found.sort_by(route => route.rank())
  found
}

// Routes are known by their place in the list.
pub fn name(index: Size) -> Text { "R{index + 1}" }

pub fn Route.ends(self, plan: Plan) -> List<Item> {
  wording.from_to(plan.name_of(:signal(@start)), plan.name_of(@destination))
}

pub fn Route.ends_text(self, plan: Plan) -> Text { wording.one_line(@ends(plan)) }

pub fn Setting.item(self, plan: Plan) -> Item {
  Item { name: plan.name_of(:switch(@switch)), suffix: ":{@position.letter}" }
}

pub fn setting_items(plan: Plan, settings: [Setting]) -> List<Item> {
  wording.or_dash(settings.map(setting => setting.item(plan)))
}

pub fn Route.settings_text(self, plan: Plan) -> Text {
  wording.one_line(setting_items(plan, @settings))
}

pub fn Route.sections_text(self) -> Text { @sections.map(sections.name).join(" ") }

// Two routes can be used together unless they share a section.
pub fn Route.conflicts_with(self, other: Route) -> Bool {
  claim result == any section: Section { @sections.has(section) and other.sections.has(section) }

  @sections.any(section => other.sections.has(section))
}

// Returns whether `next` follows this route, which it does if it starts where this one ends.
pub fn Route.leads_on_to(self, next: Route) -> Bool { @destination == :signal(next.start) }
