// Counts the ways to a track end, and picks the best from each start. There can be too many to go
// through, so this works back from that end, and keeps just a count and the best for each rail.
import ./grid { Point, Rail }
import ./network { Network }
import ./paths { Path }
import ./plan { Plan }
import ./routes

// Any more than 999 ways count as this many.
const many = 1000

pub type Count = Int where 0 <= it <= many

pub fn count_text(count: Count) -> Text {
  if count == many { "{many - 1}+" } else { "{count}" }
}

// The ways on from some place. The best has `turns` switches that aren't normal, and takes the rail
// at `next`, unless the place is the destination.
data Choice { count: Count, turns: Int, next: Size? }

pub type Ways {
  // The track as a train would see it if it backed away from the destination.
  back: read Network,
  // The choice at the far end of each rail that leads to the destination.
  after_rail: Map<Size, Choice>,
  at_start: Map<Point, Choice>,
}

// Returns, for each rail, how many switches aren't normal for a train on it.
pub fn turns_in(plan: Plan, network: Network) -> List<Int> {
  network.rails.map(rail => {
    routes.settings_on(plan, rail, network.heading)
      .count(setting => setting.position is not :normal)
  })
}

// The better way has fewer turns, or else takes the upper rail.
fn Choice.rank(self, back: Network) -> (Int, Int) {
  next = @next else panic("ways don't part at their destination")
  (@turns, back.rails.key_at(next).spot.row)
}

fn offer<K: Key + Copy>(edit choices: Map<K, Choice>, place: K, offered: Choice, back: Network) {
  from place

  edit known = choices.get(place) else return choices.set(place, offered)
  count = min(known.count + offered.count, many)
  if offered.rank(back) < known.rank(back) { known = offered }
  known.count = count
}

// Finds the ways to a track end that come to no avoided point. `turns` is `turns_in(plan, back)`.
pub fn Ways.to(
  plan: Plan,
  back: Network,
  turns: [Int],
  destination: Point,
  avoided: Set<Point>,
) -> Ways {
  proved require back.matches(plan)

  var after_rail = Map<Size, Choice>(), at_start = Map<Point, Choice>()
  if not avoided.has(destination) {
    for index in back.leaving(plan, destination) {
      after_rail[index] = Choice { count: 1, turns: 0, next: none }
    }
  }

  // Rails are added a column at a time, so each has had all of its offers before its turn comes.
  var done = 0
  while done < after_rail.size {
    (index, after) = (after_rail.key_at(done), after_rail.value_at(done))
    done += 1
    point = back.point_after(index)
    if avoided.has(point) { continue }

    offered = Choice { count: after.count, turns: after.turns + turns[index], next: index }
    if back.onward[index].is_empty() { offer(edit at_start, point, offered, back) }
    for earlier in back.onward[index] { offer(edit after_rail, earlier, offered, back) }
  }

  Ways { back, after_rail, at_start }
}

pub fn Ways.count_from(self, start: Point) -> Count { @at_start.get(start)?.count else 0 }

// Returns none if there's no way from this track end.
pub fn Ways.best_from(self, start: Point) -> Path? {
  first = try (try @at_start.get(start)).next
  var rails: List<Rail> = [@back.rails.key_at(first)], last = first
  while @after_rail[last].next is some(next) {
    rails.push(@back.rails.key_at(next))
    last = next
  }

  Path { heading: @back.heading.opposite(), rails }
}
