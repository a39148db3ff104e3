// The rails in an order that lets one pass answer a question about all the track ahead of each,
// however many ways lead through it.
import ./grid { Heading, Point, Rail }
import ./paths
import ./plan { Plan }

// The track as trains of one heading see it. The rails that are furthest along come first.
pub type Network {
  pub readonly heading: Heading,
  pub readonly rails: Set<Rail>,
  // For each rail, the indexes of those that a train can go on to.
  pub readonly onward: List<List<Size>>,
} where onward.size == rails.size and every index, next in onward { next.all(j => j < index) }

// The network has the plan's rails, and joins them just where a train can go on.
pub spec fn Network.matches(self, plan: Plan) -> Bool {
  (every rail: Rail { @rails.has(rail) == plan.rails.has(rail) })
    and (every i in 0..@rails.size {
      every j in 0..@rails.size {
        @onward[i].has(j) == paths.can_follow(plan, @heading, @rails.key_at(i), @rails.key_at(j))
      }
    })
}

pub data Networks { east: Network, west: Network }
  where east.heading is :east and west.heading is :west

pub spec fn Networks.matches(self, plan: Plan) -> Bool {
  @east.matches(plan) and @west.matches(plan)
}

pub fn Network.of(plan: Plan, heading: Heading) -> Network {
  claim result.heading == heading and result.matches(plan)

  var sorted = plan.rails.keys()
  sorted.sort_by_int(rail => -heading.step * rail.spot.column)
  rails = Set.of(sorted)
  onward = rails.keys().map(rail => indexes_in(rails, paths.onward(plan, rail, heading)))
  Network { heading, rails, onward }
}

fn index_in(rails: Set<Rail>, rail: Rail) -> Size {
  rails.position(rail) else panic("the network has every rail of the plan")
}

fn indexes_in(rails: Set<Rail>, some_rails: [Rail]) -> List<Size> {
  claim every index: Size {
    result.has(index) == (index < rails.size and some_rails.has(rails.key_at(index)))
  }

  some_rails.map(rail => index_in(rails, rail))
}

// Returns the indexes of the rails that leave this point.
pub fn Network.leaving(self, plan: Plan, point: Point) -> List<Size> {
  proved require @matches(plan)
  claim every index: Size {
    result.has(index)
      == (index < @rails.size and @rails.key_at(index).end(@heading.opposite()) == point)
  }

  indexes_in(@rails, plan.rails_from(point, @heading))
}

pub fn Network.index_of(self, rail: Rail) -> Size { index_in(@rails, rail) }

// Returns the point that a train reaches when it runs along the rail at this index.
pub fn Network.point_after(self, index: Size) -> Point { @rails.key_at(index).end(@heading) }

pub proof fn Network.stops_at_ends(self, plan: Plan) {
  require @matches(plan)
  claim every i in 0..@rails.size {
    @onward[i].is_empty() == paths.is_way_in(plan, @point_after(i), @heading.opposite())
  } by {
    paths.stops_at_an_end(plan, @rails.key_at(i), @heading)
    prove every next in plan.rails {
      @rails.position(next) is some(j)
        and @onward[i].has(j) == paths.can_follow(plan, @heading, @rails.key_at(i), next)
    }

    prove if not @onward[i].is_empty() {
      paths.can_follow(plan, @heading, @rails.key_at(i), @rails.key_at(@onward[i][0]))
    }
  }
}

// Returns, for each rail, whether a train on it can go on to a track end over open track.
pub fn Network.ways_out(self, closed: Set<Point>) -> List<Bool> {
  var leads_out = List<Bool>()
  for index, onward in @onward {
    goes_on = onward.is_empty() or onward.any(next => leads_out[next])
    leads_out.push(goes_on and not closed.has(@point_after(index)))
  }

  leads_out
}

pub fn Networks.of(plan: Plan) -> Networks {
  claim result.matches(plan)

  Networks { east: Network.of(plan, :east), west: Network.of(plan, :west) }
}

pub fn Networks.toward(self, heading: Heading) -> read Network {
  if heading is :east { @east } else { @west }
}
