// What the work area takes out of use.
import ./grid { Heading, Point }
import ./network { Network, Networks }
import ./paths { Path }
import ./plan { Plan, Signal }
import ./routes { Route }
import ./sections { Section, Sections }
import ./wording { Item, Paragraph }

pub data Closure {
  // Every section that has a painted rail. Paint on a joint closes both sides of it.
  sections: Set<Section>,
  // The points of those sections.
  points: Set<Point>,
  // The track ends from which a train can reach a closed section without passing a signal. No route
  // covers such a move, so losing routes doesn't stop it.
  unguarded_ends: List<Point>,
}

// The sections at both ends of each painted rail are closed, and no others.
pub spec fn closes_the_work(plan: Plan, divided: Sections, closed: Set<Section>) -> Bool {
  (every rail in plan.rails {
    if plan.work_area.has(rail.spot) {
      every heading: Heading {
        any section in closed { divided.holds(section, rail.end(heading)) }
      }
    }
  })
    and every section in closed {
      any rail in plan.rails {
        plan.work_area.has(rail.spot)
          and (divided.holds(section, rail.end(:west)) or divided.holds(section, rail.end(:east)))
      }
    }
}

// A train on this path passes through a section that has a painted rail.
pub spec fn meets_the_work(plan: Plan, divided: Sections, path: Path) -> Bool {
  any point: Point {
    routes.passes(plan, path, point) and any rail in plan.rails {
      plan.work_area.has(rail.spot)
        and (divided.joins(point, rail.end(:west)) or divided.joins(point, rail.end(:east)))
    }
  }
}

// One of the way's rails has an end in a section that has a painted rail.
pub spec fn passes_closed_track(plan: Plan, divided: Sections, way: Path) -> Bool {
  any passed in way.rails {
    any heading: Heading {
      any rail in plan.rails {
        plan.work_area.has(rail.spot)
          and (divided.joins(passed.end(heading), rail.end(:west))
            or divided.joins(passed.end(heading), rail.end(:east)))
      }
    }
  }
}

pub spec fn runs_on_paint(plan: Plan, path: Path) -> Bool {
  any rail in path.rails { plan.rails.has(rail) and plan.work_area.has(rail.spot) }
}

fn closed_sections(plan: Plan, divided: Sections) -> Set<Section> {
  claim closes_the_work(plan, divided, result)

  divided.of_rails(plan.rails.keys().filter(rail => plan.work_area.has(rail.spot)))
}

// A train comes in at a track end and runs along this path, and no signal on it faces that train.
pub spec fn is_unsignaled_entry(plan: Plan, end: Point, path: Path) -> Bool {
  paths.is_way_in(plan, end, path.heading)
    and plan.rails.has(path.rails[0])
    and path.rails[0].end(path.heading.opposite()) == end
    and (every i in 1..path.rails.size {
      paths.can_follow(plan, path.heading, path.rails[i - 1], path.rails[i])
    })
    and every rail in path.rails { not paths.has_signal_for(plan, path.heading, rail) }
}

// A rail is exposed if no signal on it faces the train, and it leads to a closed point or to an
// exposed rail. This holds for the rails that `is_exposed` has so far.
spec fn marks_exposed(
  plan: Plan,
  network: Network,
  closed: Set<Point>,
  is_exposed: [Bool],
) -> Bool {
  is_exposed.size <= network.rails.size and every i in 0..is_exposed.size {
    is_exposed[i]
      == (not paths.has_signal_for(plan, network.heading, network.rails.key_at(i))
        and (closed.has(network.point_after(i)) or any j in network.onward[i] { is_exposed[j] }))
  }
}

// Each rail of an unsignaled run to a closed point is exposed, from the last back to the first.
proof fn is_exposed_from(
  plan: Plan,
  network: Network,
  closed: Set<Point>,
  is_exposed: [Bool],
  end: Point,
  path: Path,
  index: Size,
) {
  require network.matches(plan) and path.heading == network.heading
  require is_exposed.size == network.rails.size and marks_exposed(plan, network, closed, is_exposed)
  require is_unsignaled_entry(plan, end, path) and closed.has(path.last_rail().end(path.heading))
  require index < path.rails.size
  claim network.rails.position(path.rails[index]) is some(i) and is_exposed[i]
  decreases path.rails.size - index

  if index + 1 < path.rails.size {
    is_exposed_from(plan, network, closed, is_exposed, end, path, index + 1)
  }
}

// Returns, for each rail, whether a train that comes to it can reach a closed point before it meets
// a signal.
fn exposed_rails(plan: Plan, network: Network, closed: Set<Point>) -> List<Bool> {
  claim result.size == network.rails.size and marks_exposed(plan, network, closed, result)

  var is_exposed = List<Bool>()
  for index, onward in network.onward {
    invariant is_exposed.size == index and marks_exposed(plan, network, closed, is_exposed)

    leads_in = closed.has(network.point_after(index)) or onward.any(next => is_exposed[next])
    is_exposed.push(
      leads_in and not paths.faces_signal(plan, network.rails.key_at(index), network.heading)
    )
  }

  is_exposed
}

// Returns the points from which a train of this network can set off, and reach a closed point
// before it meets a signal.
fn exposed_points(plan: Plan, network: Network, closed: Set<Point>) -> Set<Point> {
  proved require network.matches(plan)
  claim every end: Point {
    every path: Path {
      if path.heading == network.heading
          and is_unsignaled_entry(plan, end, path)
          and closed.has(path.last_rail().end(path.heading)) {
        result.has(end)
      }
    }
  }

  is_exposed = exposed_rails(plan, network, closed)
  var points = Set<Point>()
  for index in 0..is_exposed.size {
    invariant every i in 0..index {
      if is_exposed[i] {
        points.has(network.rails.key_at(i).end(network.heading.opposite()))
      }
    }

    if is_exposed[index] {
      points.add(network.rails.key_at(index).end(network.heading.opposite()))
    }
  }

  prove every end: Point {
    every path: Path {
      if path.heading == network.heading
          and is_unsignaled_entry(plan, end, path)
          and closed.has(path.last_rail().end(path.heading)) {
        points.has(end)
      }
    }
  } by {
    is_exposed_from(plan, network, closed, is_exposed, end, path, 0)
  }

  points
}

// A train from this track end can come to a closed section, with no signal to stop it.
pub spec fn is_unguarded(plan: Plan, divided: Sections, closed: Set<Section>, end: Point) -> Bool {
  any section in closed {
    (divided.holds(section, end) and any heading: Heading { paths.is_way_in(plan, end, heading) })
      or any path: Path {
        is_unsignaled_entry(plan, end, path)
          and divided.holds(section, path.last_rail().end(path.heading))
      }
  }
}

// Of the points of the track, these are just those in a closed section.
pub spec fn are_closed_points(
  plan: Plan,
  divided: Sections,
  closed: Set<Section>,
  points: Set<Point>,
) -> Bool {
  every rail in plan.rails {
    every heading: Heading {
      points.has(rail.end(heading))
        == any section in closed { divided.holds(section, rail.end(heading)) }
    }
  }
}

fn points_in(divided: Sections, closed: Set<Section>, points: [Point]) -> Set<Point> {
  claim every point in points {
    result.has(point) == any section in closed { divided.holds(section, point) }
  }

  Set.of(points.filter(point => closed.has(divided.at(point))))
}

spec fn reaches_unsignaled(plan: Plan, closed: Set<Point>, end: Point) -> Bool {
  closed.has(end) or any path: Path {
    is_unsignaled_entry(plan, end, path) and closed.has(path.last_rail().end(path.heading))
  }
}

proof fn is_unguarded_point(
  plan: Plan,
  divided: Sections,
  closed: Set<Section>,
  points: Set<Point>,
  end: Point,
) {
  require are_closed_points(plan, divided, closed, points)
    and is_unguarded(plan, divided, closed, end)
  claim reaches_unsignaled(plan, points, end)

  prove every path: Path {
    if is_unsignaled_entry(plan, end, path) { plan.rails.has(path.last_rail()) }
  }
}

fn unprotected_points(plan: Plan, networks: Networks, closed: Set<Point>) -> Set<Point> {
  proved require networks.matches(plan)
  claim every end: Point {
    if reaches_unsignaled(plan, closed, end) { result.has(end) }
  }

  exposed_points(plan, networks.east, closed)
    .union(exposed_points(plan, networks.west, closed))
    .union(closed)
}

pub fn Closure.of(plan: Plan, divided: Sections, networks: Networks) -> Closure {
  proved require networks.matches(plan)
  claim closes_the_work(plan, divided, result.sections)
  claim are_closed_points(plan, divided, result.sections, result.points)
  claim every end: Point {
    if is_unguarded(plan, divided, result.sections, end) { result.unguarded_ends.has(end) }
  }

  closed = closed_sections(plan, divided)
  points = plan.points()
  prove every end: Point {
    if is_unguarded(plan, divided, closed, end) { points.has(end) }
  }

  closed_points = points_in(divided, closed, points)
  exposed = unprotected_points(plan, networks, closed_points)
  prove every end: Point {
    if is_unguarded(plan, divided, closed, end) { exposed.has(end) }
  } by {
    is_unguarded_point(plan, divided, closed, closed_points, end)
  }

  unguarded_ends = points.filter(point => exposed.has(point) and plan.is_end(point))
  Closure { sections: closed, points: closed_points, unguarded_ends }
}

pub proof fn avoiding_is_open(plan: Plan, divided: Sections, closure: Closure, way: Path) {
  require closes_the_work(plan, divided, closure.sections)
    and are_closed_points(plan, divided, closure.sections, closure.points)
  require paths.is_run(plan, way.heading, way.rails)
  claim paths.avoids(way.rails, closure.points) == not passes_closed_track(plan, divided, way)

  prove every i in 0..way.rails.size { plan.rails.has(way.rails[i]) }
}

pub fn Closure.loses(self, route: Route) -> Bool {
  route.sections.any(section => @sections.has(section))
}

// No route that's still available runs on a painted rail, even up to a signal on it.
pub proof fn work_is_kept_clear(
  plan: Plan,
  divided: Sections,
  closure: Closure,
  route: Route,
  index: Size,
) {
  require paths.is_whole(plan, route.path) and routes.lists_its_sections(plan, divided, route)
  require index < route.path.rails.size and plan.rails.has(route.path.rails[index])
  require plan.work_area.has(route.path.rails[index].spot)
  require closes_the_work(plan, divided, closure.sections)
  claim closure.loses(route)

  // The train passes the end of the first rail that's ahead of it, and the near end of any other.
  heading = route.path.heading
  side = if index == 0 { heading } else { heading.opposite() }
  point = route.path.rails[index].end(side)
  prove any section in closure.sections { divided.holds(section, point) }
}

pub spec fn lists_each_once(indexes: [Size], count: Size) -> Bool {
  indexes.size == count
    and (every index in indexes { index < count })
    and every index in 0..count { indexes.has(index) }
}

// Returns the indexes of the routes, with the lost ones first.
pub fn Closure.lost_first(self, all: [Route]) -> List<Size> {
  claim lists_each_once(result, all.size)

  indexes: List<Size> = List.filled_by(all.size, index => index)
  indexes.filter(index => @loses(all[index])) + indexes.filter(index => not @loses(all[index]))
}

// Returns the signals that have no route left.
pub fn Closure.signals_at_stop(self, all: [Route]) -> List<Signal> {
  usable = Set.of(all.filter_map(route => if @loses(route) { none } else { route.start }))
  Set.of(all.map(route => route.start)).difference(usable).into_list()
}

pub fn Closure.warning(self, plan: Plan) -> Paragraph? {
  claim (result is none) == @unguarded_ends.is_empty()

  if @unguarded_ends.is_empty() { return none }
  ends = @unguarded_ends.map(end => Item { name: plan.name_of(:end(end)) })
  Paragraph {
    heading: "Warning: no signal protects the closed track from trains at",
    items: wording.punctuated(ends, "."),
  }
}
