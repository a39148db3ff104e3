// Finds which track ends a train can run between, and which of those journeys the work cuts. This
// follows every edit, so it leaves the ways themselves until they're asked for.
part journeys_lemmas

import bitset { BitSet }
import ./grid { Heading, Point, Rail }
import ./network { Network, Networks }
import ./paths { Path }
import ./plan { Plan }
import ./wording { Item }

pub const max_journeys = 10_000

pub const too_many_text: Text =
  "There are more than {max_journeys.with_commas()} journeys or routes."

pub data Journey { heading: Heading, start: Point, destination: Point, is_cut: Bool }

pub type TooManyJourneys {}

// Some way leads from one track end to the other, and comes to none of the avoided points.
pub spec fn connects(
  plan: Plan,
  heading: Heading,
  start: Point,
  destination: Point,
  avoided: Set<Point>,
) -> Bool {
  any way: Path {
    way.heading == heading
      and paths.is_way(plan, way, start, destination)
      and paths.avoids(way.rails, avoided)
  }
}

pub spec fn Journey.has_way(self, plan: Plan, way: Path) -> Bool {
  way.heading == @heading and paths.is_way(plan, way, @start, @destination)
}

// The journey has a way, and is cut just when all of its ways come to a closed point.
pub spec fn Journey.is_true(self, plan: Plan, closed: Set<Point>) -> Bool {
  (any way: Path { @has_way(plan, way) })
    and @is_cut == not connects(plan, @heading, @start, @destination, closed)
}

// Each way of this heading belongs to one of the journeys.
spec fn covers(plan: Plan, heading: Heading, all: [Journey]) -> Bool {
  every start: Point { covers_from(plan, heading, start, all) }
}

spec fn covers_from(plan: Plan, heading: Heading, start: Point, all: [Journey]) -> Bool {
  every destination: Point {
    every way: Path {
      if way.heading == heading and paths.is_way(plan, way, start, destination) {
        any journey in all {
          journey.heading == heading
            and journey.start == start
            and journey.destination == destination
        }
      }
    }
  }
}

// Each of the journeys is true, and none is missing.
pub spec fn are_all_journeys(plan: Plan, closed: Set<Point>, all: [Journey]) -> Bool {
  (every journey in all { journey.is_true(plan, closed) })
    and every heading: Heading { covers(plan, heading, all) }
}

spec fn are_destinations(plan: Plan, heading: Heading, ends: Set<Point>) -> Bool {
  every point: Point {
    ends.has(point) == paths.is_way_in(plan, point, heading.opposite())
  }
}

// Returns the track ends that a train can come to.
fn destinations(plan: Plan, network: Network) -> Set<Point> {
  proved require network.matches(plan)
  claim are_destinations(plan, network.heading, result)

  proof network.stops_at_ends(plan)
  var ends = Set<Point>()
  for index, onward in network.onward {
    invariant every i in 0..index {
      if network.onward[i].is_empty() { ends.has(network.point_after(i)) }
    }

    if onward.is_empty() { ends.add(network.point_after(index)) }
  }

  ends
}

fn union_of(sets: [BitSet], indexes: [Size]) -> BitSet {
  claim every end: Size {
    result.has(end) == any index in indexes { sets[index].has(end) }
  }

  var all = BitSet.new()
  for index in indexes { all.add_all(sets[index]) }
  all
}

// A train on the rail at `index` can get to this end, given the ends that the rails after it reach.
spec fn reaches_end(
  network: Network,
  ends: Set<Point>,
  avoided: Set<Point>,
  ahead: [BitSet],
  index: Int,
  end: Size,
) -> Bool {
  not avoided.has(network.point_after(index))
    and if network.onward[index].is_empty() {
      ends.position(network.point_after(index)) == end
    } else {
      any next in network.onward[index] { ahead[next].has(end) }
    }
}

spec fn marks_ends(
  network: Network,
  ends: Set<Point>,
  avoided: Set<Point>,
  ahead: [BitSet],
) -> Bool {
  ahead.size <= network.rails.size and every i in 0..ahead.size {
    every end: Size {
      ahead[i].has(end) == reaches_end(network, ends, avoided, ahead, i, end)
    }
  }
}

// Returns, for each rail, the places in `ends` of those that a train on it can go on to without
// coming to an avoided point. They're bits, since a rail can lead to thousands.
fn ends_ahead(network: Network, ends: Set<Point>, avoided: Set<Point>) -> List<BitSet> {
  claim result.size == network.rails.size and marks_ends(network, ends, avoided, result)

  var ahead = List<BitSet>()
  for index, onward in network.onward {
    point = network.point_after(index)
    found = if avoided.has(point) {
      BitSet.new()
    } else if onward.is_empty() {
      BitSet.of([ends.position(point) else panic("the track ends there")])
    } else {
      union_of(ahead, onward)
    }

    ahead.push(found)
  }

  ahead
}

// Returns the places in `ends` of those that a train from `start` can come to.
fn ends_from(
  plan: Plan,
  network: Network,
  ends: Set<Point>,
  avoided: Set<Point>,
  ahead: [BitSet],
  start: Point,
) -> BitSet {
  proved require network.matches(plan) and are_destinations(plan, network.heading, ends)
  proved require ahead.size == network.rails.size and marks_ends(network, ends, avoided, ahead)
  proved require paths.is_way_in(plan, start, network.heading)
  claim every end: Size {
    result.has(end)
      == (end < ends.size and connects(plan, network.heading, start, ends.key_at(end), avoided))
  }

  if avoided.has(start) { return BitSet.new() }
  firsts = network.leaving(plan, start)
  found = union_of(ahead, firsts)
  prove every end: Size {
    every index in firsts {
      if ahead[index].has(end) {
        end < ends.size and connects(plan, network.heading, start, ends.key_at(end), avoided)
      }
    }
  } by {
    mark_connects(plan, network, ends, avoided, ahead, start, index, end)
  }

  prove every end in 0..ends.size {
    every way: Path {
      if way.heading == network.heading
          and paths.is_way(plan, way, start, ends.key_at(end))
          and paths.avoids(way.rails, avoided) {
        found.has(end)
      }
    }
  } by {
    way_is_marked(plan, network, ends, avoided, ahead, way, start, end, 0)
    prove network.rails.position(way.rails[0]) is some(i) and firsts.has(i)
  }

  found
}

fn find_toward(
  plan: Plan,
  networks: Networks,
  heading: Heading,
  closed: Set<Point>,
  limit: Size,
) -> List<Journey> {
  proved require networks.matches(plan)
  claim if succeeds {
    every journey in result { journey.is_true(plan, closed) }
  }

  claim if succeeds { covers(plan, heading, result) }

  network = networks.toward(heading)
  ends = destinations(plan, network)

  // Each end has a journey to it, so this spares the memory for all their bits.
  if ends.size > limit { fail TooManyJourneys {} }

  nowhere = Set<Point>()
  (by_any, by_open) = (ends_ahead(network, ends, nowhere), ends_ahead(network, ends, closed))
  starts = destinations(plan, networks.toward(heading.opposite())).into_list()
  var found = List<Journey>()
  for at, start in starts {
    invariant every journey in found { journey.is_true(plan, closed) }
    invariant every i in 0..at { covers_from(plan, heading, starts[i], found) }

    reached = ends_from(plan, network, ends, nowhere, by_any, start)
    open = ends_from(plan, network, ends, closed, by_open, start)
    more = reached.list().map(end => Journey {
      heading,
      start,
      destination: ends.key_at(end),
      is_cut: not open.has(end),
    })

    prove every journey in more { journey.is_true(plan, closed) }
    prove covers_from(plan, heading, start, more)
    found.append(more)
    if found.size > limit { fail TooManyJourneys {} }
  }

  found
}

// Returns every journey, or fails if there are more than `limit`.
pub fn find_all(
  plan: Plan,
  networks: Networks,
  closed: Set<Point>,
  limit: Size = max_journeys,
) -> List<Journey> {
  proved require networks.matches(plan)
  claim if succeeds { are_all_journeys(plan, closed, result) }

  // Each can be run backward too, so half of them go each way.
  find_toward(plan, networks, :east, closed, limit / 2)
    + find_toward(plan, networks, :west, closed, limit / 2)
}

pub fn Journey.ends(self, plan: Plan) -> List<Item> {
  wording.from_to(plan.name_of(:end(@start)), plan.name_of(:end(@destination)))
}

pub fn cut_text(all: [Journey]) -> Text {
  "{all.count(journey => journey.is_cut)} of {all.size} cut"
}
