// What the work area takes out of use.
import ./grid { Heading, Point, Rail }
import ./paths { Path }
import ./plan { Plan, Signal }
import ./routes { Route }
import ./sections { Section, Sections }

pub data Closure {
  // Every section that has a painted rail. Paint on a joint closes both sides of it.
  sections: Set<Section>,
  // The points of those sections.
  points: Set<Point>,
  // The track ends from which a train can reach a closed section without passing a signal. No route
  // covers such a move, so losing routes doesn't stop it.
  unguarded_ends: List<Point>,
}

// The sections at both ends of each painted rail are closed, and no others.
pub spec fn closes_the_work(plan: Plan, divided: Sections, closed: Set<Section>) -> Bool {
  (every rail in plan.rails {
    if plan.work_area.has(rail.spot) {
      every heading: Heading {
        any section in closed { divided.holds(section, rail.end(heading)) }
      }
    }
  })
    and every section in closed {
      any rail in plan.rails {
        plan.work_area.has(rail.spot)
          and (divided.holds(section, rail.end(:west)) or divided.holds(section, rail.end(:east)))
      }
    }
}

// A train on this path passes through a section that has a painted rail.
pub spec fn meets_the_work(plan: Plan, divided: Sections, path: Path) -> Bool {
  any point: Point {
    routes.passes(plan, path, point) and any rail in plan.rails {
      plan.work_area.has(rail.spot)
        and (divided.joins(point, rail.end(:west)) or divided.joins(point, rail.end(:east)))
    }
  }
}

pub spec fn runs_on_paint(plan: Plan, path: Path) -> Bool {
  any rail in path.rails { plan.rails.has(rail) and plan.work_area.has(rail.spot) }
}

fn closed_sections(plan: Plan, divided: Sections) -> Set<Section> {
  claim closes_the_work(plan, divided, result)

  divided.of_rails(plan.rails.keys().filter(rail => plan.work_area.has(rail.spot)))
}

// Track leaves this point toward `heading`, and none comes to it from the other side.
pub spec fn is_way_in(plan: Plan, end: Point, heading: Heading) -> Bool {
  (any rail in plan.rails { rail.end(heading.opposite()) == end })
    and every rail in plan.rails { rail.end(heading) != end }
}

// A train comes in at a track end and runs along this path, and no signal on it faces that train.
pub spec fn is_unsignaled_entry(plan: Plan, end: Point, path: Path) -> Bool {
  is_way_in(plan, end, path.heading)
    and plan.rails.has(path.rails[0])
    and path.rails[0].end(path.heading.opposite()) == end
    and (every i in 1..path.rails.size {
      paths.can_follow(plan, path.heading, path.rails[i - 1], path.rails[i])
    })
    and every rail in path.rails { not paths.has_signal_for(plan, path.heading, rail) }
}

// The train has been followed along this rail, or will be, unless a signal stops it there.
spec fn is_covered(
  plan: Plan,
  heading: Heading,
  seen: Set<Rail>,
  waiting: [Rail],
  rail: Rail,
) -> Bool {
  seen.has(rail) or waiting.has(rail) or paths.has_signal_for(plan, heading, rail)
}

// A train can't leave a set of rails that has every rail onward, other than those with a signal.
proof fn stays_among(plan: Plan, path: Path, seen: Set<Rail>, index: Size) {
  require index < path.rails.size and seen.has(path.rails[0])
  require every i in 1..path.rails.size {
    paths.can_follow(plan, path.heading, path.rails[i - 1], path.rails[i])
  }

  require every rail in path.rails { not paths.has_signal_for(plan, path.heading, rail) }
  require every rail in seen {
    every next: Rail {
      if paths.can_follow(plan, path.heading, rail, next) {
        seen.has(next) or paths.has_signal_for(plan, path.heading, next)
      }
    }
  }

  claim seen.has(path.rails[index])

  if index > 0 { stays_among(plan, path, seen, index - 1) }
}

// Returns the points that a train from this end can reach before it meets a signal.
fn approach_from(plan: Plan, end: Point) -> List<Point> {
  claim result.has(end)
  claim every path: Path {
    if is_unsignaled_entry(plan, end, path) { result.has(path.last_rail().end(path.heading)) }
  }

  heading: Heading = if plan.rails_from(end, :east).is_empty() { :west } else { :east }
  var reached: List<Point> = [end], seen = Set<Rail>()
  var waiting = plan.rails_from(end, heading)
  while waiting.pop() is some(rail) {
    invariant reached.has(end) and every done in seen { reached.has(done.end(heading)) }
    invariant every first in plan.rails {
      if first.end(heading.opposite()) == end { is_covered(plan, heading, seen, waiting, first) }
    }

    invariant every done in seen {
      every next: Rail {
        if paths.can_follow(plan, heading, done, next) {
          is_covered(plan, heading, seen, waiting, next)
        }
      }
    }

    if paths.faces_signal(plan, rail, heading) or not seen.add(rail) { continue }
    reached.push(rail.end(heading))
    waiting.append(paths.onward(plan, rail, heading))
  }

  prove every path: Path {
    if is_unsignaled_entry(plan, end, path) {
      path.heading == heading and seen.has(path.last_rail())
    }
  } by {
    prove path.heading == heading
    stays_among(plan, path, seen, path.rails.size - 1)
  }

  reached
}

// A train from this track end can come to a closed section, with no signal to stop it.
pub spec fn is_unguarded(plan: Plan, divided: Sections, closed: Set<Section>, end: Point) -> Bool {
  any section in closed {
    (divided.holds(section, end) and any heading: Heading { is_way_in(plan, end, heading) })
      or any path: Path {
        is_unsignaled_entry(plan, end, path)
          and divided.holds(section, path.last_rail().end(path.heading))
      }
  }
}

fn lets_trains_in(plan: Plan, divided: Sections, closed: Set<Section>, point: Point) -> Bool {
  claim if is_unguarded(plan, divided, closed, point) { result }

  plan.is_end(point) and approach_from(plan, point).any(reached => closed.has(divided.at(reached)))
}

pub fn Closure.of(plan: Plan, divided: Sections) -> Closure {
  claim closes_the_work(plan, divided, result.sections)
  claim every end: Point {
    if is_unguarded(plan, divided, result.sections, end) { result.unguarded_ends.has(end) }
  }

  closed = closed_sections(plan, divided)
  points = plan.points()
  prove every end: Point {
    if is_unguarded(plan, divided, closed, end) { points.has(end) }
  }

  unguarded_ends = points.filter(point => lets_trains_in(plan, divided, closed, point))
  closed_points = Set.of(points.filter(point => closed.has(divided.at(point))))
  Closure { sections: closed, points: closed_points, unguarded_ends }
}

pub fn Closure.loses(self, route: Route) -> Bool {
  route.sections.any(section => @sections.has(section))
}

// No route that's still available runs on a painted rail, even up to a signal on it.
pub proof fn work_is_kept_clear(
  plan: Plan,
  divided: Sections,
  closure: Closure,
  route: Route,
  index: Size,
) {
  require paths.is_whole(plan, route.path) and routes.lists_its_sections(plan, divided, route)
  require index < route.path.rails.size and plan.rails.has(route.path.rails[index])
  require plan.work_area.has(route.path.rails[index].spot)
  require closes_the_work(plan, divided, closure.sections)
  claim closure.loses(route)

  // The train passes the end of the first rail that's ahead of it, and the near end of any other.
  heading = route.path.heading
  side = if index == 0 { heading } else { heading.opposite() }
  point = route.path.rails[index].end(side)
  prove any section in closure.sections { divided.holds(section, point) }
}

pub spec fn lists_each_once(indexes: [Size], count: Size) -> Bool {
  indexes.size == count
    and (every index in indexes { index < count })
    and every index in 0..count { indexes.has(index) }
}

// Returns the indexes of the routes, with the lost ones first.
pub fn Closure.lost_first(self, all: [Route]) -> List<Size> {
  claim lists_each_once(result, all.size)

  indexes: List<Size> = List.filled_by(all.size, index => index)
  indexes.filter(index => @loses(all[index])) + indexes.filter(index => not @loses(all[index]))
}

// Returns the signals that have no route left.
pub fn Closure.signals_at_stop(self, all: [Route]) -> List<Signal> {
  usable = Set.of(all.filter_map(route => if @loses(route) { none } else { route.start }))
  Set.of(all.map(route => route.start)).difference(usable).into_list()
}

pub const warning_start = "Warning: no signal protects the closed track from trains at"

pub fn Closure.unguarded_names(self, plan: Plan) -> List<Text> {
  @unguarded_ends.map(end => Text(plan.name_of(:end(end))))
}

pub fn Closure.warning(self, plan: Plan) -> Text? {
  claim (result is none) == @unguarded_ends.is_empty()

  if @unguarded_ends.is_empty() { return none }
  "{warning_start} {@unguarded_names(plan).join(", ")}."
}
