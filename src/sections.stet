// Divides the track into sections. A joint is in the middle of a rail, so each point is in exactly
// one section, and a rail is in the sections of its two ends.
import ./grid { Heading, Point, Rail }
import ./plan { Plan }

// Sections are numbered from west to east, starting at 0.
pub type Section = Size

pub type Sections { numbers: Map<Point, Section>, pub readonly count: Size }

pub spec fn Sections.holds(self, section: Section, point: Point) -> Bool {
  @numbers.get(point) == section
}

pub spec fn Sections.joins(self, a: Point, b: Point) -> Bool { @numbers.get(a) == @numbers.get(b) }

pub fn name(section: Section) -> Text { "T{section + 1}" }

// A rising rail and a falling one cross if they're in one spot.
pub spec fn cross(a: Rail, b: Rail) -> Bool {
  a.spot == b.spot and a.slope != b.slope and a.slope is not :level and b.slope is not :level
}

// Returns the rail that would cross this one in the middle of its spot.
fn mirrored(rail: Rail) -> Rail? {
  match rail.slope {
    :rising => Rail { spot: rail.spot, slope: :falling }
    :falling => Rail { spot: rail.spot, slope: :rising }
    :level => none
  }
}

// Returns the pairs of points that have no joint between them. Where two rails cross, a joint only
// parts the upper half from the lower, so trains on the two always meet in a section.
fn links(plan: Plan) -> List<(Point, Point)> {
  claim every rail in plan.rails {
    plan.joints.has(rail.spot) or result.has((rail.end(:west), rail.end(:east)))
  }

  claim every rail in plan.rails {
    every other in plan.rails {
      if cross(rail, other) { result.has((rail.end(:west), other.end(:east))) }
    }
  }

  claim every link in result {
    any rail in plan.rails {
      link.0 == rail.end(:west)
        and ((link.1 == rail.end(:east) and not plan.joints.has(rail.spot))
          or any other in plan.rails { cross(rail, other) and link.1 == other.end(:east) })
    }
  }

  var found = List<(Point, Point)>()
  for rail in plan.rails {
    if not plan.joints.has(rail.spot) { found.push((rail.end(:west), rail.end(:east))) }
    if mirrored(rail) is some(other) and plan.rails.has(other) {
      found.push((rail.end(:west), other.end(:east)))
    }
  }

  found
}

// However the items are put on two sides with no pair between them, each item's number is that of
// one on its own side.
spec fn keeps_sides(pairs: [(Size, Size)], numbers: [Size]) -> Bool {
  every sides: List<Bool> {
    if every pair in pairs { sides.get(pair.0) == sides.get(pair.1) } {
      every item, number in numbers { sides.get(number) == sides.get(item) }
    }
  }
}

// Returns, for each of `count` items, the lowest item that it's linked to by any chain of pairs.
// Each round carries the numbers along the pairs and back, so sorted pairs need few rounds.
fn lowest_linked(count: Size, pairs: [(Size, Size)]) -> List<Size> {
  claim result.size == count
  claim every pair in pairs { result.get(pair.0) == result.get(pair.1) }
  claim keeps_sides(pairs, result)

  var lowest: List<Size> = List.filled_by(count, item => item)
  while pairs.any(((a, b)) => lowest[a] != lowest[b]) {
    for (a, b) in pairs { level_pair(edit lowest, a, b) }
    for (a, b) in reverse pairs { level_pair(edit lowest, a, b) }
  }

  lowest
}

fn level_pair(edit numbers: List<Size>, a: Size, b: Size) {
  lower = min(numbers[a], numbers[b])
  numbers[a] = lower
  numbers[b] = lower
}

// Only a joint can put the two ends of a rail in different sections. Two rails that cross share a
// section, whether or not they have one.
pub spec fn joins_the_track(plan: Plan, divided: Sections) -> Bool {
  every rail in plan.rails {
    (plan.joints.has(rail.spot) or divided.joins(rail.end(:west), rail.end(:east)))
      and every other in plan.rails {
        if cross(rail, other) { divided.joins(rail.end(:west), other.end(:east)) }
      }
  }
}

// All track that leaves this area does so through a joint.
spec fn is_behind_joints(plan: Plan, area: Set<Point>) -> Bool {
  every rail in plan.rails {
    (plan.joints.has(rail.spot) or area.has(rail.end(:west)) == area.has(rail.end(:east)))
      and every other in plan.rails {
        if cross(rail, other) { area.has(rail.end(:west)) == area.has(other.end(:east)) }
      }
  }
}

// No section is partly in this area and partly out of it.
spec fn Sections.stay_within(self, area: Set<Point>) -> Bool {
  every a, first in @numbers {
    every b, second in @numbers {
      if first == second { area.has(a) == area.has(b) }
    }
  }
}

// Track that can only be reached through joints shares no section with the rest.
pub spec fn parts_at_joints(plan: Plan, divided: Sections) -> Bool {
  every area: Set<Point> {
    if is_behind_joints(plan, area) { divided.stay_within(area) }
  }
}

pub fn Sections.of(plan: Plan) -> Sections {
  claim joins_the_track(plan, result)
  claim parts_at_joints(plan, result)

  Sections.joining(Set.of(plan.points()), links(plan))
}

fn Sections.joining(points: Set<Point>, linked: [(Point, Point)]) -> Sections {
  claim every link in linked { result.joins(link.0, link.1) }
  claim every area: Set<Point> {
    if every link in linked { area.has(link.0) == area.has(link.1) } { result.stay_within(area) }
  }

  pairs = linked.map(((a, b)) => (index_of(points, a), index_of(points, b)))
  spec unsorted = pairs
  lowest = lowest_linked(points.size, pairs.sorted())
  prove every i in 0..linked.size { lowest.get(unsorted[i].0) == lowest.get(unsorted[i].1) }
  prove every area: Set<Point> {
    if every link in linked { area.has(link.0) == area.has(link.1) } {
      every i in 0..points.size {
        lowest[i] < points.size and area.has(points.key_at(lowest[i])) == area.has(points.key_at(i))
      }
    }
  } by {
    spec sides = points.keys().map(point => area.has(point))
    prove every pair in unsorted { sides.get(pair.0) == sides.get(pair.1) }
    prove every item, number in lowest { sides.get(number) == sides.get(item) }
  }

  firsts = Set.of(lowest)
  var numbers = Map<Point, Section>()
  for index, first in lowest {
    invariant every i in 0..index { numbers.get(points.key_at(i)) == firsts.position(lowest[i]) }
    invariant every point, _ in numbers {
      any i in 0..index { points.key_at(i) == point }
    }

    numbers[points.key_at(index)] = index_of(firsts, first)
  }

  Sections { numbers, count: firsts.size }
}

fn index_of<K: Key>(set: Set<K>, key: K) -> Size {
  set.position(key) else panic("the key is in the set")
}

pub fn Sections.at(self, point: Point) -> Section {
  @numbers.get(point) else panic("every point of the plan is in a section")
}

// Returns the points of each section, from west to east.
pub fn Sections.points(self) -> List<List<Point>> {
  var points = List.filled(@count, List<Point>())
  for point, section in @numbers { points[section].push(point) }
  points
}

// Returns the sections that the rails are in, each once.
pub fn Sections.of_rails(self, rails: [Rail]) -> Set<Section> {
  claim every rail in rails {
    every heading: Heading {
      any section in result { @holds(section, rail.end(heading)) }
    }
  }

  claim every section in result {
    any rail in rails {
      @holds(section, rail.end(:west)) or @holds(section, rail.end(:east))
    }
  }

  Set.of(rails.flat_map(rail => [@at(rail.end(:west)), @at(rail.end(:east))]))
}
