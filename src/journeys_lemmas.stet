// Why the marks that `ends_ahead` makes stand for just the ways that there are.
part of journeys

// Each rail of a way that comes to no avoided point is marked with its destination.
proof fn way_is_marked(
  plan: Plan,
  network: Network,
  ends: Set<Point>,
  avoided: Set<Point>,
  ahead: [BitSet],
  way: Path,
  start: Point,
  end: Size,
  index: Size,
) {
  require network.matches(plan) and way.heading == network.heading
  require ahead.size == network.rails.size and marks_ends(network, ends, avoided, ahead)
  require end < ends.size
    and paths.is_way(plan, way, start, ends.key_at(end))
    and paths.avoids(way.rails, avoided)
  require index < way.rails.size
  claim network.rails.position(way.rails[index]) is some(i) and ahead[i].has(end)
  decreases way.rails.size - index

  network.stops_at_ends(plan)
  if index + 1 < way.rails.size {
    way_is_marked(plan, network, ends, avoided, ahead, way, start, end, index + 1)
  }

  if network.rails.position(way.rails[index]) is some(i) {
    prove reaches_end(network, ends, avoided, ahead, i, end)
  }
}

// The rails that a train passes if it follows one end's marks.
spec fn marked_run(network: Network, ahead: [BitSet], index: Size, end: Size) -> [Rail] {
  require index < network.rails.size and ahead.size == network.rails.size
  decreases index

  rail = network.rails.key_at(index)
  at = network.onward[index].find_where(next => ahead[next].has(end)) else return [rail]
  [rail] + marked_run(network, ahead, network.onward[index][at], end)
}

// The marks lead to their end, past no avoided point.
proof fn marks_lead_there(
  plan: Plan,
  network: Network,
  ends: Set<Point>,
  avoided: Set<Point>,
  ahead: [BitSet],
  index: Size,
  end: Size,
) {
  require network.matches(plan)
    and ahead.size == network.rails.size
    and marks_ends(network, ends, avoided, ahead)
  require index < ahead.size and ahead[index].has(end)

  spec run = marked_run(network, ahead, index, end)
  claim paths.is_run(plan, network.heading, run) and run.size <= index + 1
  claim run[0] == network.rails.key_at(index)
  claim end < ends.size and run[run.size - 1].end(network.heading) == ends.key_at(end)
  claim every rail in run { not avoided.has(rail.end(network.heading)) }

  decreases index

  prove reaches_end(network, ends, avoided, ahead, index, end)
  if network.onward[index].find_where(next => ahead[next].has(end)) is some(at) {
    marks_lead_there(plan, network, ends, avoided, ahead, network.onward[index][at], end)
  }
}

proof fn mark_connects(
  plan: Plan,
  network: Network,
  ends: Set<Point>,
  avoided: Set<Point>,
  ahead: [BitSet],
  start: Point,
  index: Size,
  end: Size,
) {
  require network.matches(plan)
    and ahead.size == network.rails.size
    and marks_ends(network, ends, avoided, ahead)
  require are_destinations(plan, network.heading, ends)
  require paths.is_way_in(plan, start, network.heading) and not avoided.has(start)
  require index < ahead.size
    and ahead[index].has(end)
    and network.rails.key_at(index).end(network.heading.opposite()) == start
  claim end < ends.size and connects(plan, network.heading, start, ends.key_at(end), avoided)

  marks_lead_there(plan, network, ends, avoided, ahead, index, end)
  spec way = Path { heading: network.heading, rails: marked_run(network, ahead, index, end) }
  prove paths.is_way(plan, way, start, ends.key_at(end))
}
