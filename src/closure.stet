// What the work area takes out of use.
import ./grid { Heading, Point, Rail }
import ./network { Network, Networks }
import ./paths { Path }
import ./plan { Plan, Signal }
import ./routes { Route }
import ./sections { Section, Sections }

pub data Closure {
  // Every section that has a painted rail. Paint on a joint closes both sides of it.
  sections: Set<Section>,
  // The points of those sections.
  points: Set<Point>,
  // The track ends from which a train can reach a closed section without passing a signal. No route
  // covers such a move, so losing routes doesn't stop it.
  unguarded_ends: List<Point>,
}

// The sections at both ends of each painted rail are closed, and no others.
pub spec fn closes_the_work(plan: Plan, divided: Sections, closed: Set<Section>) -> Bool {
  (every rail in plan.rails {
    if plan.work_area.has(rail.spot) {
      every heading: Heading {
        any section in closed { divided.holds(section, rail.end(heading)) }
      }
    }
  })
    and every section in closed {
      any rail in plan.rails {
        plan.work_area.has(rail.spot)
          and (divided.holds(section, rail.end(:west)) or divided.holds(section, rail.end(:east)))
      }
    }
}

// A train on this path passes through a section that has a painted rail.
pub spec fn meets_the_work(plan: Plan, divided: Sections, path: Path) -> Bool {
  any point: Point {
    routes.passes(plan, path, point) and any rail in plan.rails {
      plan.work_area.has(rail.spot)
        and (divided.joins(point, rail.end(:west)) or divided.joins(point, rail.end(:east)))
    }
  }
}

pub spec fn runs_on_paint(plan: Plan, path: Path) -> Bool {
  any rail in path.rails { plan.rails.has(rail) and plan.work_area.has(rail.spot) }
}

fn closed_sections(plan: Plan, divided: Sections) -> Set<Section> {
  claim closes_the_work(plan, divided, result)

  divided.of_rails(plan.rails.keys().filter(rail => plan.work_area.has(rail.spot)))
}

// Track leaves this point toward `heading`, and none comes to it from the other side.
pub spec fn is_way_in(plan: Plan, end: Point, heading: Heading) -> Bool {
  (any rail in plan.rails { rail.end(heading.opposite()) == end })
    and every rail in plan.rails { rail.end(heading) != end }
}

// A train comes in at a track end and runs along this path, and no signal on it faces that train.
pub spec fn is_unsignaled_entry(plan: Plan, end: Point, path: Path) -> Bool {
  is_way_in(plan, end, path.heading)
    and plan.rails.has(path.rails[0])
    and path.rails[0].end(path.heading.opposite()) == end
    and (every i in 1..path.rails.size {
      paths.can_follow(plan, path.heading, path.rails[i - 1], path.rails[i])
    })
    and every rail in path.rails { not paths.has_signal_for(plan, path.heading, rail) }
}

// Returns, for each rail, whether a train that comes to it can reach a closed point before it meets
// a signal.
fn exposed_rails(plan: Plan, network: Network, closed: Set<Point>) -> List<Bool> {
  var is_exposed = List<Bool>()
  for index, onward in network.onward {
    leads_in = closed.has(network.point_after(index)) or onward.any(next => is_exposed[next])
    is_exposed.push(
      leads_in and not paths.faces_signal(plan, network.rails.key_at(index), network.heading)
    )
  }

  is_exposed
}

// Returns the points from which a train of this network can set off, and reach a closed point
// before it meets a signal.
fn exposed_points(plan: Plan, network: Network, closed: Set<Point>) -> Set<Point> {
  var points = Set<Point>()
  for index, is_exposed in exposed_rails(plan, network, closed) {
    if is_exposed {
      points.add(network.rails.key_at(index).end(network.heading.opposite()))
    }
  }

  points
}

// A train from this track end can come to a closed section, with no signal to stop it.
pub spec fn is_unguarded(plan: Plan, divided: Sections, closed: Set<Section>, end: Point) -> Bool {
  any section in closed {
    (divided.holds(section, end) and any heading: Heading { is_way_in(plan, end, heading) })
      or any path: Path {
        is_unsignaled_entry(plan, end, path)
          and divided.holds(section, path.last_rail().end(path.heading))
      }
  }
}

pub fn Closure.of(plan: Plan, divided: Sections, networks: Networks) -> Closure {
  claim closes_the_work(plan, divided, result.sections)
  claim every end: Point {
    if is_unguarded(plan, divided, result.sections, end) { result.unguarded_ends.has(end) }
  }

  closed = closed_sections(plan, divided)
  points = plan.points()
  prove every end: Point {
    if is_unguarded(plan, divided, closed, end) { points.has(end) }
  }

  closed_points = Set.of(points.filter(point => closed.has(divided.at(point))))
  exposed = exposed_points(plan, networks.east, closed_points)
    .union(exposed_points(plan, networks.west, closed_points))
    .union(closed_points)
  unguarded_ends = points.filter(point => exposed.has(point) and plan.is_end(point))
  Closure { sections: closed, points: closed_points, unguarded_ends }
}

pub fn Closure.loses(self, route: Route) -> Bool {
  route.sections.any(section => @sections.has(section))
}

// No route that's still available runs on a painted rail, even up to a signal on it.
pub proof fn work_is_kept_clear(
  plan: Plan,
  divided: Sections,
  closure: Closure,
  route: Route,
  index: Size,
) {
  require paths.is_whole(plan, route.path) and routes.lists_its_sections(plan, divided, route)
  require index < route.path.rails.size and plan.rails.has(route.path.rails[index])
  require plan.work_area.has(route.path.rails[index].spot)
  require closes_the_work(plan, divided, closure.sections)
  claim closure.loses(route)

  // The train passes the end of the first rail that's ahead of it, and the near end of any other.
  heading = route.path.heading
  side = if index == 0 { heading } else { heading.opposite() }
  point = route.path.rails[index].end(side)
  prove any section in closure.sections { divided.holds(section, point) }
}

pub spec fn lists_each_once(indexes: [Size], count: Size) -> Bool {
  indexes.size == count
    and (every index in indexes { index < count })
    and every index in 0..count { indexes.has(index) }
}

// Returns the indexes of the routes, with the lost ones first.
pub fn Closure.lost_first(self, all: [Route]) -> List<Size> {
  claim lists_each_once(result, all.size)

  indexes: List<Size> = List.filled_by(all.size, index => index)
  indexes.filter(index => @loses(all[index])) + indexes.filter(index => not @loses(all[index]))
}

// Returns the signals that have no route left.
pub fn Closure.signals_at_stop(self, all: [Route]) -> List<Signal> {
  usable = Set.of(all.filter_map(route => if @loses(route) { none } else { route.start }))
  Set.of(all.map(route => route.start)).difference(usable).into_list()
}

pub const warning_start = "Warning: no signal protects the closed track from trains at"

pub fn Closure.unguarded_names(self, plan: Plan) -> List<Text> {
  @unguarded_ends.map(end => Text(plan.name_of(:end(end))))
}

pub fn Closure.warning(self, plan: Plan) -> Text? {
  claim (result is none) == @unguarded_ends.is_empty()

  if @unguarded_ends.is_empty() { return none }
  "{warning_start} {@unguarded_names(plan).join(", ")}."
}
