// Counts the ways to a track end, and picks the best from each start. There can be too many to go
// through, so this works back from that end, and keeps just a count and the best for each rail.
import ./grid { Point, Rail }
import ./network { Network }
import ./paths { Path }
import ./plan { Plan }
import ./routes

// Any more than 999 ways count as this many.
const many = 1000

pub type Count = Int where 0 <= it <= many

pub fn count_text(count: Count) -> Text {
  if count == many { "{many - 1}+" } else { "{count}" }
}

// The ways on from some place. The best has `turns` switches that aren't normal, and takes the rail
// at `next`, unless the place is the destination.
data Choice { count: Count, turns: Int, next: Size? }

// The ways to a track end that come to no avoided point.
pub type Ways {
  pub readonly plan: ProofOnly<Plan>,
  // The track as a train would see it if it backed away from the destination.
  pub readonly back: read Network,
  pub readonly destination: ProofOnly<Point>,
  pub readonly avoided: ProofOnly<Set<Point>>,
  // The choice at the far end of each rail that leads to the destination.
  after_rail: Map<Size, Choice>,
  at_start: Map<Point, Choice>,
}
  claim @back.matches(@plan) and paths.is_way_in(@plan, @destination, @back.heading)
  claim rails_lead_on(@back, @destination, @avoided, @after_rail)
  claim starts_lead_on(@plan, @back, @avoided, @after_rail, @at_start)

// No rail leads to an avoided point, and each leads onto another of them or to the destination.
spec fn rails_lead_on(
  back: Network,
  destination: Point,
  avoided: Set<Point>,
  after_rail: Map<Size, Choice>,
) -> Bool {
  every index, choice in after_rail {
    index < back.rails.size
      and not avoided.has(back.rails.key_at(index).end(back.heading.opposite()))
      and if choice.next is some(next) {
        next < back.rails.size and after_rail.has(next) and back.onward[next].has(index)
      } else {
        back.rails.key_at(index).end(back.heading.opposite()) == destination
      }
  }
}

// Each start is a track end that isn't avoided, and leads onto one of the rails.
spec fn starts_lead_on(
  plan: Plan,
  back: Network,
  avoided: Set<Point>,
  after_rail: Map<Size, Choice>,
  at_start: Map<Point, Choice>,
) -> Bool {
  every start, choice in at_start {
    not avoided.has(start)
      and paths.is_way_in(plan, start, back.heading.opposite())
      and choice.next is some(next)
      and next < back.rails.size
      and after_rail.has(next)
      and back.point_after(next) == start
  }
}

// Returns, for each rail, how many switches aren't normal for a train on it.
pub fn turns_in(plan: Plan, network: Network) -> List<Int> {
  network.rails.map(rail => {
    routes.rail_settings(plan, rail, network.heading)
      .count(setting => setting.position is not :normal)
  })
}

// The better way has fewer turns, or else takes the upper rail.
fn Choice.rank(self, back: Network) -> (Int, Int) {
  next = @next else panic("ways don't part at their destination")
  (@turns, back.rails.key_at(next).spot.row)
}

fn offer<K: Key + Copy>(edit choices: Map<K, Choice>, place: K, offered: Choice, back: Network) {
  from place
  claim every key: K { choices.has(key) == (key == place or (old choices).has(key)) }
  claim every key, choice in choices {
    (key == place and choice.next == offered.next)
      or ((old choices).get(key) is some(before) and before.next == choice.next)
  }

  edit known = choices.get(place) else return choices.set(place, offered)
  count = min(known.count + offered.count, many)
  if offered.rank(back) < known.rank(back) { known = offered }
  known.count = count
}

// `turns` is `turns_in(plan, back)`.
pub fn Ways.to(
  plan: Plan,
  back: Network,
  turns: [Int],
  destination: Point,
  avoided: Set<Point>,
) -> Ways {
  proved require back.matches(plan) and paths.is_way_in(plan, destination, back.heading)
  claim identical(result.plan, plan) and identical(result.avoided, avoided)
  claim result.destination == destination and result.back.heading == back.heading

  proof back.stops_at_ends(plan)
  var after_rail = Map<Size, Choice>(), at_start = Map<Point, Choice>()
  if not avoided.has(destination) {
    for index in back.leaving(plan, destination) {
      invariant rails_lead_on(back, destination, avoided, after_rail)

      after_rail[index] = Choice { count: 1, turns: 0, next: none }
    }
  }

  // Rails are added a column at a time, so each has had all of its offers before its turn comes.
  var done = 0
  while done < after_rail.size {
    // Each start that has been found leads onto a rail that the search has reached.
    invariant starts_lead_on(plan, back, avoided, after_rail, at_start)

    (index, after) = (after_rail.key_at(done), after_rail.value_at(done))
    done += 1
    point = back.point_after(index)
    if avoided.has(point) { continue }

    offered = Choice { count: after.count, turns: after.turns + turns[index], next: index }
    if back.onward[index].is_empty() { offer(edit at_start, point, offered, back) }
    for earlier in back.onward[index] {
      invariant after_rail.has(index) and rails_lead_on(back, destination, avoided, after_rail)
      invariant starts_lead_on(plan, back, avoided, after_rail, at_start)

      prove paths.can_follow(
        plan,
        back.heading,
        back.rails.key_at(index),
        back.rails.key_at(earlier),
      )
      offer(edit after_rail, earlier, offered, back)
    }
  }

  Ways {
    plan: proof_only(plan),
    back,
    destination: proof_only(destination),
    avoided: proof_only(avoided),
    after_rail,
    at_start,
  }
}

pub fn Ways.count_from(self, start: Point) -> Count { @at_start.get(start)?.count else 0 }

// Returns none if there's no way from this track end.
pub fn Ways.best_from(self, start: Point) -> Path? {
  claim if result is some(way) {
    way.heading == @back.heading.opposite()
      and paths.is_way(@plan, way, start, @destination)
      and paths.avoids(way.rails, @avoided)
  }

  first = try (try @at_start.get(start)).next
  var rails: List<Rail> = [@back.rails.key_at(first)], last = first
  while @after_rail[last].next is some(next) {
    invariant @after_rail.has(last) and last < @back.rails.size
    invariant paths.is_run(@plan, @back.heading.opposite(), rails) and paths.avoids(rails, @avoided)
    invariant rails[0] == @back.rails.key_at(first)
      and rails[rails.size - 1] == @back.rails.key_at(last)

    prove paths.can_follow(@plan, @back.heading, @back.rails.key_at(next), @back.rails.key_at(last))
    rails.push(@back.rails.key_at(next))
    last = next
  }

  Path { heading: @back.heading.opposite(), rails }
}
