// What the screen and the briefing say of each journey.
import ./grid { Point }
import ./journeys { Journey }
import ./network { Networks }
import ./paths { Path }
import ./plan { Plan }
import ./routes { Route, Setting }
import ./sections { Section, Sections }
import ./ways { Count, Ways }
import ./wrapping { Item }

// These are in the order that they're listed.
pub table Status | word: Str {
  cut            | "CUT"
  diverted       | "DIVERTED"
  open           | "open"
}

pub data Entry {
  journey: Journey,
  status: Status,
  way_count: Count,
  open_count: Count,
  // The best open way, or the usual way if the journey is cut.
  way: Path,
  // The indexes of the routes on that way, in running order.
  routes: List<Size>,
}

// Returns the routes on a way. Each runs from one of its signals to the next, or to its end.
fn routes_on(plan: Plan, way: Path, route_indexes: Map<Path, Size>) -> List<Size> {
  var found = List<Size>(), end = way.rails.size
  for index, rail in reverse way.rails {
    if not paths.faces_signal(plan, rail, way.heading) { continue }
    path = Path { heading: way.heading, rails: copy way.rails[index..end] }
    found.push(route_indexes.get(path) else panic("every route is listed"))
    end = index + 1
  }

  found.reversed()
}

// `any_ways` and `open_ways` lead to the journey's destination.
fn Entry.of(
  plan: Plan,
  journey: Journey,
  any_ways: Ways,
  open_ways: Ways,
  route_indexes: Map<Path, Size>,
) -> Entry {
  usual = any_ways.best_from(journey.start) else panic("a journey has a way")
  (status, way) = if journey.is_cut {
    (Status.cut, usual)
  } else {
    best = open_ways.best_from(journey.start) else panic("a journey that isn't cut has an open way")

    // The usual way is the best of all, so if it's open, it's the best open way too.
    (if best == usual { Status.open } else { Status.diverted }, best)
  }

  Entry {
    journey,
    status,
    way_count: any_ways.count_from(journey.start),
    open_count: open_ways.count_from(journey.start),
    routes: routes_on(plan, way, route_indexes),
    way,
  }
}

fn Entry.rank(self) -> (Int, Int, (Int, Int), (Int, Int)) {
  Journey { heading, start, destination, .. } = @journey
  (Int(@status), -heading.step, (start.row, start.column), (destination.row, destination.column))
}

// Returns an entry for each journey, in the order that they're listed.
pub fn entries(plan: Plan, closed: Set<Point>, all_routes: [Route], all: [Journey]) -> List<Entry> {
  var route_indexes = Map<Path, Size>()
  for index, route in all_routes { route_indexes[route.path] = index }

  networks = Networks.of(plan)
  var found = List<Entry>()
  for back in [networks.west, networks.east] {
    turns = ways.turns_in(plan, back)
    arriving = all.filter(journey => journey.heading != back.heading)
    for destination, group in arriving.group_by(journey => journey.destination) {
      any_ways = Ways.to(plan, back, turns, destination, Set())
      open_ways = Ways.to(plan, back, turns, destination, closed)
      found.append(
        group.map(journey => Entry.of(plan, journey, any_ways, open_ways, route_indexes))
      )
    }
  }

  found.sort_by(entry => entry.rank())
  found
}

pub fn Entry.ways_text(self) -> Text {
  "{ways.count_text(@open_count)} of {ways.count_text(@way_count)}"
}

// Returns the settings of the entry's way, in running order.
pub fn Entry.settings(self, plan: Plan) -> List<Setting> {
  @way.rails.flat_map(rail => routes.settings_on(plan, rail, @way.heading))
}

// Returns the points of the entry's way, from end to end.
pub fn Entry.points(self) -> List<Point> {
  [@journey.start] + @way.rails.map(rail => rail.end(@way.heading))
}

// Returns the sections of the entry's way, in the order that a train meets them.
pub fn Entry.sections(self, divided: Sections) -> List<Section> {
  Set.of(@points().map(point => divided.at(point))).into_list()
}

// Returns the settings that a train needs before it comes to a signal, which no route has.
fn Entry.unsignaled_settings(self, plan: Plan) -> List<Setting> {
  heading = @way.heading
  var settings = List<Setting>()
  for rail in @way.rails {
    needed = routes.settings_on(plan, rail, heading)
    if paths.faces_signal(plan, rail, heading) {
      return settings + needed.filter(setting => setting.switch.heading == heading)
    }

    settings.append(needed)
  }

  settings
}

// Returns what to set for the best open way, in running order.
pub fn Entry.by(self, plan: Plan) -> List<Item> {
  none_needed: List<Item> = [Item { name: "-" }]
  if @status is :cut { return none_needed }

  items = @unsignaled_settings(plan).map(setting => setting.item(plan))
    + @routes.map(index => Item { name: routes.name(index) })
  if items.is_empty() { none_needed } else { items }
}
