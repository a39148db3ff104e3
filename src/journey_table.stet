// What the screen and the briefing say of each journey.
import ./grid { Heading, Point }
import ./journeys { Journey }
import ./network { Network }
import ./paths { Path }
import ./plan { Plan }
import ./routes { Route, Setting }
import ./sections { Section, Sections }
import ./ways { Count, Ways }
import ./wording { Item }

// These are in the order that they're listed.
pub table Status | word: Str {
  cut            | "CUT"
  diverted       | "DIVERTED"
  open           | "open"
}

pub data Entry {
  journey: Journey,
  status: Status,
  way_count: Count,
  open_count: Count,
  // The best open way, or the usual way if the journey is cut.
  way: Path,
  // The indexes of the routes on that way, in running order.
  routes: List<Size>,
}

// The entry says what's true of its journey, and the way that it offers comes to no closed point.
pub spec fn Entry.is_true(self, plan: Plan, closed: Set<Point>, all_routes: [Route]) -> Bool {
  @journey.is_true(plan, closed)
    and (@status is :cut) == @journey.is_cut
    and @journey.has_way(plan, @way)
    and (@status is :cut or paths.avoids(@way.rails, closed))
    and are_on(@way, @routes, all_routes)
}

// These routes run on no rails but the way's.
pub spec fn are_on(way: Path, indexes: [Size], all_routes: [Route]) -> Bool {
  every index in indexes {
    index < all_routes.size and every rail in all_routes[index].path.rails { way.rails.has(rail) }
  }
}

// The routes, and the index of each by its path.
type RouteFinder { all: [Route], indexes: Map<Path, Size> }
  claim every path, index in @indexes { index < @all.size and @all[index].path == path }

fn RouteFinder.new(all: [Route]) -> RouteFinder {
  claim identical(result.all, all)

  var indexes = Map<Path, Size>()
  for index, route in all { indexes[route.path] = index }
  RouteFinder { all, indexes }
}

// Returns the routes on a way. Each runs from one of its signals to the next, or to its end.
fn RouteFinder.routes_on(self, plan: Plan, way: Path) -> List<Size> {
  claim are_on(way, result, @all)

  var found = List<Size>(), end = way.rails.size
  for index, rail in reverse way.rails {
    if not paths.faces_signal(plan, rail, way.heading) { continue }
    path = Path { heading: way.heading, rails: copy way.rails[index..end] }
    found.push(@indexes.get(path) else panic("every route is listed"))
    end = index + 1
  }

  found.reversed()
}

spec fn serves(found: Ways, plan: Plan, journey: Journey) -> Bool {
  identical(found.plan, plan)
    and found.destination == journey.destination
    and found.back.heading != journey.heading
}

fn Entry.of(
  plan: Plan,
  journey: Journey,
  any_ways: Ways,
  open_ways: Ways,
  finder: RouteFinder,
) -> Entry {
  proved require serves(any_ways, plan, journey) and serves(open_ways, plan, journey)
  proved require journey.is_true(plan, open_ways.avoided)
  claim result.journey == journey and result.is_true(plan, open_ways.avoided, finder.all)

  usual = any_ways.best_from(journey.start) else panic("a journey has a way")
  (status, way) = if journey.is_cut {
    (Status.cut, usual)
  } else {
    best = open_ways.best_from(journey.start) else panic("a journey that isn't cut has an open way")

    // The usual way is the best of all, so if it's open, it's the best open way too.
    (if best == usual { Status.open } else { Status.diverted }, best)
  }

  Entry {
    journey,
    status,
    way_count: any_ways.count_from(journey.start),
    open_count: open_ways.count_from(journey.start),
    routes: finder.routes_on(plan, way),
    way,
  }
}

fn Entry.rank(self) -> (Int, Int, (Int, Int), (Int, Int)) {
  Journey { heading, start, destination, .. } = @journey
  (Int(@status), -heading.step, (start.row, start.column), (destination.row, destination.column))
}

// Each journey has an entry, and each entry is true.
pub spec fn are_entries_for(
  plan: Plan,
  closed: Set<Point>,
  all_routes: [Route],
  all: [Journey],
  listed: [Entry],
) -> Bool {
  (every entry in listed { entry.is_true(plan, closed, all_routes) }) and every journey in all {
    any entry in listed { entry.journey == journey }
  }
}

// One search from each destination serves all the journeys to it.
fn entries_toward(
  plan: Plan,
  closed: Set<Point>,
  finder: RouteFinder,
  heading: Heading,
  all: [Journey],
) -> List<Entry> {
  proved require every journey in all {
    journey.heading == heading and journey.is_true(plan, closed)
  }

  claim are_entries_for(plan, closed, finder.all, all, result)

  back = Network.of(plan, heading.opposite())
  turns = ways.turns_in(plan, back)
  nowhere = Set<Point>()
  destinations = Set.of(all.map(journey => journey.destination)).into_list()
  var found = List<Entry>()
  for at, destination in destinations {
    invariant every entry in found { entry.is_true(plan, closed, finder.all) }
    invariant every journey in all {
      if destinations[..at].has(journey.destination) {
        any entry in found { entry.journey == journey }
      }
    }

    any_ways = Ways.to(plan, back, turns, destination, nowhere)
    open_ways = Ways.to(plan, back, turns, destination, closed)
    arriving = all.filter(journey => journey.destination == destination)
    more = arriving.map(journey => Entry.of(plan, journey, any_ways, open_ways, finder))
    prove are_entries_for(plan, closed, finder.all, arriving, more)
    found.append(more)
  }

  found
}

// Returns an entry for each journey, in the order that they're listed.
pub fn entries(plan: Plan, closed: Set<Point>, all_routes: [Route], all: [Journey]) -> List<Entry> {
  proved require every journey in all { journey.is_true(plan, closed) }
  claim are_entries_for(plan, closed, all_routes, all, result)

  finder = RouteFinder(all_routes)
  eastbound = all.filter(journey => journey.heading is :east)
  westbound = all.filter(journey => journey.heading is :west)
  var found = entries_toward(plan, closed, finder, :east, eastbound)
    + entries_toward(plan, closed, finder, :west, westbound)
  prove are_entries_for(plan, closed, all_routes, all, found)
  found.sort_by(entry => entry.rank())
  found
}

pub fn Entry.ways_text(self) -> Text {
  "{ways.count_text(@open_count)} of {ways.count_text(@way_count)}"
}

// Returns the settings of the entry's way, in running order.
pub fn Entry.settings(self, plan: Plan) -> List<Setting> {
  @way.rails.flat_map(rail => routes.rail_settings(plan, rail, @way.heading))
}

// Returns the points of the entry's way, from end to end.
fn Entry.points(self) -> List<Point> {
  [@journey.start] + @way.rails.map(rail => rail.end(@way.heading))
}

// Returns the sections of the entry's way, in the order that a train meets them.
pub fn Entry.sections(self, divided: Sections) -> List<Section> {
  Set.of(@points().map(point => divided.at(point))).into_list()
}

// Returns the settings that a train needs before it comes to a signal, which no route has.
fn Entry.unsignaled_settings(self, plan: Plan) -> List<Setting> {
  heading = @way.heading
  var settings = List<Setting>()
  for rail in @way.rails {
    needed = routes.rail_settings(plan, rail, heading)
    if paths.faces_signal(plan, rail, heading) {
      return settings + needed.filter(setting => setting.switch.heading == heading)
    }

    settings.append(needed)
  }

  settings
}

// Returns what to set for the best open way, in running order.
pub fn Entry.by(self, plan: Plan) -> List<Item> {
  if @status is :cut { return wording.or_dash([]) }

  switches = @unsignaled_settings(plan).map(setting => setting.item(plan))
  wording.or_dash(switches + @routes.map(index => Item { name: routes.name(index) }))
}
