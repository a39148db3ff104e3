// The rails in an order that lets one pass answer a question about all the track ahead of each,
// however many ways lead through it.
import ./grid { Heading, Point, Rail }
import ./paths
import ./plan { Plan }

// The track as trains of one heading see it. The rails that are furthest along come first.
pub type Network {
  pub readonly heading: Heading,
  pub readonly rails: Set<Rail>,
  // For each rail, the indexes of those that a train can go on to.
  pub readonly onward: List<List<Size>>,
}

pub data Networks { east: Network, west: Network }

fn Network.of(plan: Plan, heading: Heading) -> Network {
  var sorted = plan.rails.keys()
  sorted.sort_by_int(rail => -heading.step * rail.spot.column)
  rails = Set.of(sorted)
  onward = rails.map(rail => paths.onward(plan, rail, heading).map(next => index_in(rails, next)))
  Network { heading, rails, onward }
}

fn index_in(rails: Set<Rail>, rail: Rail) -> Size {
  rails.position(rail) else panic("the network has every rail of the plan")
}

pub fn Network.index_of(self, rail: Rail) -> Size { index_in(@rails, rail) }

// Returns the point that a train reaches when it runs along the rail at this index.
pub fn Network.point_after(self, index: Size) -> Point { @rails.key_at(index).end(@heading) }

// Returns, for each rail, whether a train on it can go on to a track end over open track.
pub fn Network.ways_out(self, closed: Set<Point>) -> List<Bool> {
  var leads_out = List<Bool>()
  for index, onward in @onward {
    goes_on = onward.is_empty() or onward.any(next => leads_out[next])
    leads_out.push(goes_on and not closed.has(@point_after(index)))
  }

  leads_out
}

pub fn Networks.of(plan: Plan) -> Networks {
  Networks { east: Network.of(plan, :east), west: Network.of(plan, :west) }
}

pub fn Networks.toward(self, heading: Heading) -> read Network {
  if heading is :east { @east } else { @west }
}
