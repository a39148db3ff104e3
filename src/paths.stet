// Follows the rails from each signal to the next.
import ./grid { Heading, Point, Rail }
import ./plan { Plan, Signal, Switch }

// The rails that a train runs along, in order. In a route, the first has the signal that it starts
// from. The last has the next signal, or else leads to a track end.
pub data Path { heading: Heading, rails: List<Rail> } where rails.size > 0

// Each pair of switches between two signals can double the number of paths, so a sheet with few
// signals can have more than anyone could list.
pub type TooManyPaths { limit: Size }

// A train can run from `rail` onto `next` if that begins where `rail` ends, and doesn't turn off at
// a plain crossing.
pub spec fn can_follow(plan: Plan, heading: Heading, rail: Rail, next: Rail) -> Bool {
  plan.rails.has(next)
    and next.end(heading.opposite()) == rail.end(heading)
    and (next.slope == rail.slope or not plan.is_crossing(rail.end(heading)))
}

pub spec fn has_signal_for(plan: Plan, heading: Heading, rail: Rail) -> Bool {
  plan.signals.has(Signal { spot: rail.spot, heading })
}

// The path starts at a signal that faces its way, follows the rails, and passes no other such
// signal.
pub spec fn is_begun(plan: Plan, path: Path) -> Bool {
  path.rails[0].slope is :level
    and has_signal_for(plan, path.heading, path.rails[0])
    and every i in 1..path.rails.size {
      can_follow(plan, path.heading, path.rails[i - 1], path.rails[i])
    }
    and every i in 1..path.rails.size - 1 { not has_signal_for(plan, path.heading, path.rails[i]) }
}

// The path has also come to a signal that faces its way, or to where no rail follows.
pub spec fn is_whole(plan: Plan, path: Path) -> Bool {
  last = path.rails[path.rails.size - 1]
  is_begun(plan, path)
    and ((path.rails.size > 1 and has_signal_for(plan, path.heading, last))
      or every next in plan.rails { not can_follow(plan, path.heading, last, next) })
}

// `first` ends at a signal that faces its way, and `second` starts at that signal.
pub spec fn leads_on_to(plan: Plan, first: Path, second: Path) -> Bool {
  last = first.rails[first.rails.size - 1]
  first.rails.size > 1
    and has_signal_for(plan, first.heading, last)
    and second.heading == first.heading
    and second.rails[0].spot == last.spot
}

// A train that has run along `first` is on the rail where `second` begins, and can go on to the end
// of that without reversing.
pub spec fn runs_straight_into(plan: Plan, first: Path, second: Path) -> Bool {
  rails = first.rails + second.rails[1..]
  second.heading == first.heading
    and second.rails[0] == first.rails[first.rails.size - 1]
    and every i in 1..rails.size { can_follow(plan, first.heading, rails[i - 1], rails[i]) }
}

pub proof fn leading_on_is_running(plan: Plan, first: Path, second: Path) {
  require is_whole(plan, first) and is_whole(plan, second)
  claim if leads_on_to(plan, first, second) { runs_straight_into(plan, first, second) }
}

pub spec fn is_branch(switch: Switch, rail: Rail) -> Bool {
  rail.end(switch.heading.opposite()) == switch.point
}

// A path never passes from one branch of a switch directly into the other.
pub proof fn never_joins_branches(plan: Plan, path: Path, switch: Switch) {
  require is_whole(plan, path)
  claim every i in 1..path.rails.size {
    not (is_branch(switch, path.rails[i - 1]) and is_branch(switch, path.rails[i]))
  }
}

// Track leaves this point toward `heading`, and none comes to it from the other side.
pub spec fn is_way_in(plan: Plan, end: Point, heading: Heading) -> Bool {
  (any rail in plan.rails { rail.end(heading.opposite()) == end })
    and every rail in plan.rails { rail.end(heading) != end }
}

// A train can run along these rails, from each onto the next.
pub spec fn is_run(plan: Plan, heading: Heading, rails: [Rail]) -> Bool {
  rails.size > 0
    and plan.rails.has(rails[0])
    and every i in 1..rails.size { can_follow(plan, heading, rails[i - 1], rails[i]) }
}

// The path is a way: one run from the track end `start` to the track end `destination`.
pub spec fn is_way(plan: Plan, way: Path, start: Point, destination: Point) -> Bool {
  is_run(plan, way.heading, way.rails)
    and way.rails[0].end(way.heading.opposite()) == start
    and way.rails[way.rails.size - 1].end(way.heading) == destination
    and is_way_in(plan, start, way.heading)
    and is_way_in(plan, destination, way.heading.opposite())
}

// Neither end of any of the rails is among the points.
pub spec fn avoids(rails: [Rail], points: Set<Point>) -> Bool {
  every rail in rails {
    not points.has(rail.end(:west)) and not points.has(rail.end(:east))
  }
}

// The rails of `part` are the first rails of `whole`.
spec fn is_start_of(part: Path, whole: Path) -> Bool {
  part.heading == whole.heading
    and part.rails.size <= whole.rails.size
    and every i in 0..part.rails.size { part.rails[i] == whole.rails[i] }
}

pub fn faces_signal(plan: Plan, rail: Rail, heading: Heading) -> Bool {
  plan.signals.has(Signal { spot: rail.spot, heading })
}

// Returns the rails that a train can go on to from this one.
pub fn onward(plan: Plan, rail: Rail, heading: Heading) -> List<Rail> {
  claim every next: Rail { result.has(next) == can_follow(plan, heading, rail, next) }

  point = rail.end(heading)
  is_crossing = plan.is_crossing(point)
  plan.rails_from(point, heading).filter(next => not is_crossing or next.slope == rail.slope)
}

// No rail follows this one just where it comes to a track end, since a crossing leads straight on.
pub proof fn stops_at_an_end(plan: Plan, rail: Rail, heading: Heading) {
  require plan.rails.has(rail)
  claim is_way_in(plan, rail.end(heading), heading.opposite())
    == every next in plan.rails { not can_follow(plan, heading, rail, next) }
}

pub fn Path.last_rail(self) -> Rail { @rails[@rails.size - 1] }

// Returns the points at which one of its rails meets the next.
pub fn Path.points_between(self) -> List<Point> {
  @rails[1..].map(rail => rail.end(@heading.opposite()))
}

pub fn Path.ends_at_signal(self, plan: Plan) -> Bool {
  @rails.size > 1 and faces_signal(plan, @last_rail(), @heading)
}

// Returns every path in the plan, or fails if there are more than `limit`.
pub fn trace_all(plan: Plan, limit: Size) -> List<Path> {
  claim if succeeds {
    every path in result { is_whole(plan, path) }
  }

  claim if succeeds {
    every path: Path {
      if is_whole(plan, path) { result.has(path) }
    }
  }

  var unfinished =
    plan.signals.map(signal => Path { heading: signal.heading, rails: [signal.rail()] })
  var finished = List<Path>()
  while unfinished.pop() is some(path) {
    invariant every begun in unfinished { is_begun(plan, begun) }
    invariant every done in finished { is_whole(plan, done) }
    invariant every whole: Path {
      if is_whole(plan, whole) {
        finished.has(whole) or any begun in unfinished { is_start_of(begun, whole) }
      }
    }

    choices = path.choices(plan)
    if choices.is_empty() {
      if finished.size == limit { fail TooManyPaths { limit } }
      finished.push(path)
    } else {
      unfinished.append(path.continuations(choices))
    }
  }

  finished
}

// Returns the rails that could come next, which is none once the path is whole.
fn Path.choices(self, plan: Plan) -> List<Rail> {
  proved require is_begun(plan, self)
  claim result.is_empty() == is_whole(plan, self)
  claim every whole: Path {
    if is_whole(plan, whole) and is_start_of(self, whole) {
      if result.is_empty() {
        whole == self
      } else {
        @rails.size < whole.rails.size and result.has(whole.rails[@rails.size])
      }
    }
  }

  if @ends_at_signal(plan) { [] } else { onward(plan, @last_rail(), @heading) }
}

// Returns a longer path for each choice. The last takes over this one, so that plain track costs no
// copy.
fn Path.continuations(take self, choices: [Rail]) -> List<Path> {
  require choices.size > 0
  claim every path in result {
    path.heading == @heading and any next in choices { path.rails == @rails + [next] }
  }

  claim every whole: Path {
    if is_start_of(self, whole)
        and @rails.size < whole.rails.size
        and choices.has(whole.rails[@rails.size]) {
      any path in result { is_start_of(path, whole) }
    }
  }

  var longer = choices[1..].map(next => @followed_by(next))
  longer.push(@followed_by(choices[0]))
  longer
}

fn Path.followed_by(take self, next: Rail) -> Path {
  var longer = self
  longer.rails.push(next)
  longer
}
