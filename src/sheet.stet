// A plan with its sections, routes, journeys and picture. The screen and the briefing ask it their
// questions, and its claims carry the railway's proofs through to those answers.
import ./closure { Closure }
import ./grid { Point }
import ./journey_table { Entry }
import ./journeys { Journey }
import ./network { Networks }
import ./paths { Path }
import ./picture { Picture }
import ./plan { Plan }
import ./routes { Route }
import ./sections { Sections }
import ./stranded { Stranded }

// A plan, and all that's worked out from it.
pub type Sheet {
  pub readonly plan: Plan,
  pub readonly sections: Sections,
  // None if there are too many to list.
  pub readonly routes: List<Route>?,
  pub readonly closure: Closure,
  // The index of each route, in the order that they're shown: the lost ones, and then the rest.
  pub readonly listing: List<Size>,
  pub readonly stranded: Stranded,
  // None if there are too many of them to list, or too many routes.
  pub readonly journeys: List<Journey>?,
  pub readonly picture: Picture,
}
  // All of it is about this plan, and never an earlier one.
  claim sections.joins_the_track(@plan, @sections)
  claim sections.parts_at_joints(@plan, @sections)
  claim closure.closes_the_work(@plan, @sections, @closure.sections)
  claim every end: Point {
    if closure.is_unguarded(@plan, @sections, @closure.sections, end) {
      @closure.unguarded_ends.has(end)
    }
  }
  claim closure.are_closed_points(@plan, @sections, @closure.sections, @closure.points)
  claim if @routes is some(all) { routes.are_all_routes(@plan, @sections, all) }
  claim if @journeys is some(all) { journeys.are_all_journeys(@plan, @closure.points, all) }

  // The listing has each route once.
  claim if @routes is some(all) {
    closure.lists_each_once(@listing, all.size)
  } else {
    @listing.is_empty()
  }

pub fn Sheet.of(plan: Plan) -> Sheet {
  sections = Sections.of(plan)
  found: List<Route>? = routes.find_all(plan, sections) catch _ { none }
  networks = Networks.of(plan)
  closure = Closure.of(plan, sections, networks)
  picture = Picture.of(plan, sections, closure.sections)
  listing: List<Size> = if found is some(all) { closure.lost_first(all) } else { [] }
  stranded = if found is some(all) { Stranded.of(networks, closure, all) } else { Stranded {} }
  journeys: List<Journey>? = if found is none {
    none
  } else {
    journeys.find_all(plan, networks, closure.points) catch _ { none }
  }

  Sheet { plan, sections, routes: found, closure, listing, stranded, journeys, picture }
}

// Returns the table of journeys, or none if there are too many. It takes longer than an edit may,
// so it isn't kept with the rest.
pub fn Sheet.journey_table(self) -> List<Entry>? {
  claim (result is none) == (@routes is none or @journeys is none)
  claim if result is some(listed) { @has_every_journey(listed) }
  claim if result is some(listed) {
    every entry in listed { @is_cut_rightly(entry) and @offers_open_track(entry) }
  }

  (all_routes, all) = (try @routes, try @journeys)
  listed = journey_table.entries(@plan, @closure.points, all_routes, all)
  prove every entry in listed { @is_cut_rightly(entry) and @offers_open_track(entry) } by {
    true_entry_is_right(self, all_routes, entry)
  }

  listed
}

// Each way between two track ends belongs to a journey that's listed.
pub spec fn Sheet.has_every_journey(self, listed: [Entry]) -> Bool {
  every start: Point {
    every destination: Point {
      every way: Path {
        if paths.is_way(@plan, way, start, destination) {
          any entry in listed { entry.journey.has_way(@plan, way) }
        }
      }
    }
  }
}

// The journey has the way that's shown, and is CUT just when all of its ways pass closed track.
pub spec fn Sheet.is_cut_rightly(self, entry: Entry) -> Bool {
  entry.journey.has_way(@plan, entry.way)
    and (entry.status is :cut) == every way: Path {
      if entry.journey.has_way(@plan, way) { closure.passes_closed_track(@plan, @sections, way) }
    }
}

// Unless the journey is cut, nobody is sent over closed track or paint, or by a route that's lost.
pub spec fn Sheet.offers_open_track(self, entry: Entry) -> Bool {
  entry.status is :cut
    or (not closure.passes_closed_track(@plan, @sections, entry.way)
      and not closure.runs_on_paint(@plan, entry.way)
      and @routes is some(all)
      and every index in entry.routes {
        index < all.size and not closure.meets_the_work(@plan, @sections, all[index].path)
      })
}

proof fn true_entry_is_right(sheet: Sheet, all: [Route], entry: Entry) {
  require sheet.routes is some(found) and identical(found, all)
  require entry.is_true(sheet.plan, sheet.closure.points, all)
  claim sheet.is_cut_rightly(entry)
  claim sheet.offers_open_track(entry)

  prove every way: Path {
    if entry.journey.has_way(sheet.plan, way) {
      paths.avoids(way.rails, sheet.closure.points)
        == not closure.passes_closed_track(sheet.plan, sheet.sections, way)
    }
  } by {
    closure.avoiding_is_open(sheet.plan, sheet.sections, sheet.closure, way)
  }
}

// Returns the name of the route at this place in the listing, and the route.
pub fn Sheet.listed(self, place: Size) -> (Text, read Route) {
  all = @routes else panic("only routes that were found are listed")
  (routes.name(@listing[place]), all[@listing[place]])
}

// Returns whether the work takes the route at this place in the listing out of use.
pub fn Sheet.is_lost(self, place: Size) -> Bool {
  claim result == @meets_the_work(place)
  claim if @runs_on_paint(place) { result }

  route = @listed(place).1

  // Without this step, the second claim takes a long search.
  prove every i, rail in route.path.rails {
    if @plan.rails.has(rail) and @plan.work_area.has(rail.spot) { @closure.loses(route) }
  } by {
    closure.work_is_kept_clear(@plan, @sections, @closure, route, i)
  }

  @closure.loses(route)
}

pub spec fn Sheet.meets_the_work(self, place: Size) -> Bool {
  @routes is some(all) and closure.meets_the_work(@plan, @sections, all[@listing[place]].path)
}

pub spec fn Sheet.runs_on_paint(self, place: Size) -> Bool {
  @routes is some(all) and closure.runs_on_paint(@plan, all[@listing[place]].path)
}

pub spec fn Sheet.share_a_section(self, first: Size, second: Size) -> Bool {
  @routes is some(all)
    and routes.share_a_section(
      @plan,
      @sections,
      all[@listing[first]].path,
      all[@listing[second]].path,
    )
}

// Returns whether the routes at two places in the listing can't be used together.
pub fn Sheet.are_in_conflict(self, first: Size, second: Size) -> Bool {
  claim result == @share_a_section(first, second)

  @listed(first).1.conflicts_with(@listed(second).1)
}

pub spec fn Sheet.is_followed_by(self, first: Size, second: Size) -> Bool {
  @routes is some(all)
    and paths.leads_on_to(@plan, all[@listing[first]].path, all[@listing[second]].path)
}

pub spec fn Sheet.runs_straight_into(self, first: Size, second: Size) -> Bool {
  @routes is some(all)
    and paths.runs_straight_into(@plan, all[@listing[first]].path, all[@listing[second]].path)
}

// Returns whether the route at the second place in the listing follows the one at the first.
pub fn Sheet.leads_on_to(self, first: Size, second: Size) -> Bool {
  claim result == @is_followed_by(first, second)
  claim if result { @runs_straight_into(first, second) }

  (earlier, later) = (@listed(first).1, @listed(second).1)
  proof paths.leading_on_is_running(@plan, earlier.path, later.path)
  earlier.leads_on_to(later)
}

// Returns the places of the routes that follow the one at `place` and aren't lost. The listing has
// those in order of number.
pub fn Sheet.next_places(self, place: Size) -> List<Size> {
  claim every next: Size {
    result.has(next)
      == (next < @listing.size and @is_followed_by(place, next) and not @meets_the_work(next))
  }

  claim every next in result { @runs_straight_into(place, next) }

  places: List<Size> = List.filled_by(@listing.size, next => next)
  places.filter(next => @leads_on_to(place, next) and not @is_lost(next))
}

// Two routes on which trains could collide always share a section, wherever the joints are.
pub proof fn trains_never_meet(sheet: Sheet, first: Size, second: Size) {
  require first < sheet.listing.size and second < sheet.listing.size
  claim if sheet.routes is some(all)
      and routes.could_collide(
        sheet.plan,
        all[sheet.listing[first]].path,
        all[sheet.listing[second]].path,
      ) {
    sheet.share_a_section(first, second)
  }

  if sheet.routes is some(all) {
    routes.colliding_is_sharing(
      sheet.plan,
      sheet.sections,
      all[sheet.listing[first]].path,
      all[sheet.listing[second]].path,
    )
  }
}
