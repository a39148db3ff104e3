// Finds which track ends a train can run between, and which of those journeys the work cuts. This
// follows every edit, so it leaves the ways themselves until they're asked for.
import bitset { BitSet }
import ./grid { Heading, Point }
import ./network { Network, Networks }
import ./plan { Plan }

pub const max_journeys = 10_000

pub data Journey { heading: Heading, start: Point, destination: Point, is_cut: Bool }

pub type TooManyJourneys {}

// Returns the track ends that a train can come to.
fn destinations(network: Network) -> Set<Point> {
  var ends = Set<Point>()
  for index, onward in network.onward {
    if onward.is_empty() { ends.add(network.point_after(index)) }
  }

  ends
}

fn union_of(sets: [BitSet], indexes: [Size]) -> BitSet {
  var all = BitSet.new()
  for index in indexes { all.add_all(sets[index]) }
  all
}

// Returns, for each rail, the places in `ends` of those that a train on it can go on to without
// coming to an avoided point. They're bits, since a rail can lead to thousands.
fn ends_ahead(network: Network, ends: Set<Point>, avoided: Set<Point>) -> List<BitSet> {
  var ahead = List<BitSet>()
  for index, onward in network.onward {
    point = network.point_after(index)
    ahead.push(
      if avoided.has(point) {
        BitSet.new()
      } else if onward.is_empty() {
        BitSet.of([ends.position(point) else panic("the track ends there")])
      } else {
        union_of(ahead, onward)
      }
    )
  }

  ahead
}

fn find_toward(
  plan: Plan,
  networks: Networks,
  heading: Heading,
  closed: Set<Point>,
  limit: Size,
) -> List<Journey> {
  proved require networks.matches(plan)

  network = networks.toward(heading)
  ends = destinations(network)

  // Each end has a journey to it, so this spares the memory for all their bits.
  if ends.size > limit { fail TooManyJourneys {} }

  (by_any, by_open) = (ends_ahead(network, ends, Set()), ends_ahead(network, ends, closed))
  var found = List<Journey>()
  for start in destinations(networks.toward(heading.opposite())) {
    firsts = network.leaving(plan, start)
    open_ends = if closed.has(start) { BitSet.new() } else { union_of(by_open, firsts) }
    found.append(union_of(by_any, firsts).list().map(end => {
      Journey { heading, start, destination: ends.key_at(end), is_cut: not open_ends.has(end) }
    }))

    if found.size > limit { fail TooManyJourneys {} }
  }

  found
}

// Returns every journey, or fails if there are more than `limit`.
pub fn find_all(
  plan: Plan,
  networks: Networks,
  closed: Set<Point>,
  limit: Size = max_journeys,
) -> List<Journey> {
  proved require networks.matches(plan)

  // Each can be run backward too, so half of them go each way.
  find_toward(plan, networks, :east, closed, limit / 2)
    + find_toward(plan, networks, :west, closed, limit / 2)
}

pub fn Journey.ends_text(self, plan: Plan) -> Text {
  "{plan.name_of(:end(@start))} → {plan.name_of(:end(@destination))}"
}

pub const too_many_text = "too many to list"

pub fn cut_text(all: [Journey]) -> Text {
  "{all.count(journey => journey.is_cut)} of {all.size} cut"
}
