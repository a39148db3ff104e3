// Finds the routes that are still available, but that no train can get to or get away from.
import ./closure { Closure }
import ./grid { Heading }
import ./network { Networks }
import ./routes { Route }

// Each has the indexes of routes, in order. A route can be in both.
pub data Stranded { no_way_in: Set<Size> = Set(), no_way_on: Set<Size> = Set() }

pub fn Stranded.of(networks: Networks, closure: Closure, all: [Route]) -> Stranded {
  ways_out = Heading.all.map(heading => networks.toward(heading).ways_out(closure.points))
  var stranded = Stranded {}
  for index, route in all {
    if closure.loses(route) { continue }

    // A train can come to a signal wherever one could back away from it.
    (ahead, back) = (route.path.heading, route.path.heading.opposite())
    first = networks.toward(back).index_of(route.start.rail())
    last = networks.toward(ahead).index_of(route.path.last_rail())
    if not ways_out[Int(back)][first] { stranded.no_way_in.add(index) }
    if not ways_out[Int(ahead)][last] { stranded.no_way_on.add(index) }
  }

  stranded
}

// What a route lacks. If it lacks both, the way in counts.
pub type Lack = nothing | way_in | way_on

pub fn Stranded.lack(self, index: Size) -> Lack {
  if @no_way_in.has(index) { :way_in } else if @no_way_on.has(index) { :way_on } else { :nothing }
}
