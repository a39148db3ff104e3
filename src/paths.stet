// Follows the rails from each signal to the next.
import ./grid { Heading, Rail }
import ./plan { Plan, Signal }

// The rails that a train runs along, in order. The first has the signal that it starts from. The
// last has the next signal, or else leads to a track end.
pub data Path { heading: Heading, rails: List<Rail> } where rails.size > 0

// Each pair of switches between two signals can double the number of paths, so a sheet with few
// signals can have more than anyone could list.
pub type TooManyPaths { limit: Size }

pub fn faces_signal(plan: Plan, rail: Rail, heading: Heading) -> Bool {
  plan.signals.has(Signal { spot: rail.spot, heading })
}

// Returns the rails that a train can go on to from this one.
pub fn onward(plan: Plan, rail: Rail, heading: Heading) -> List<Rail> {
  point = rail.end(heading)
  is_crossing = plan.is_crossing(point)
  plan.rails_from(point, heading).filter(next => not is_crossing or next.slope == rail.slope)
}

pub fn Path.last_rail(self) -> Rail { @rails[@rails.size - 1] }

pub fn Path.ends_at_signal(self, plan: Plan) -> Bool {
  @rails.size > 1 and faces_signal(plan, @last_rail(), @heading)
}

// Returns every path in the plan, or fails if there are more than `limit`.
pub fn trace_all(plan: Plan, limit: Size) -> List<Path> {
  var unfinished =
    plan.signals.map(signal => Path { heading: signal.heading, rails: [signal.rail()] })
  var finished = List<Path>()
  while unfinished.pop() is some(path) {
    choices = if path.ends_at_signal(plan) {
      []
    } else {
      onward(plan, path.last_rail(), path.heading)
    }

    if choices.is_empty() {
      if finished.size == limit { fail TooManyPaths { limit } }
      finished.push(path)
    } else {
      // The last choice takes over the path, so that plain track costs no copy.
      for next in choices[1..] { unfinished.push(path.followed_by(next)) }
      unfinished.push(path.followed_by(choices[0]))
    }
  }

  finished
}

fn Path.followed_by(take self, next: Rail) -> Path {
  var longer = self
  longer.rails.push(next)
  longer
}
