// A slow, plain model of the railway that's written from the spec's words, for tests to compare
// with. It reads what was drawn, and calls none of the program's geometry or tracing.
import ./grid { Heading, Point, Rail }
import ./plan { Feature, Plan, Signal, Switch }
import ./routes { Route }
import ./sheet { Sheet }

// A place on the paper, in characters.
pub data Place { x: Int, y: Int }

pub fn middle(rail: Rail) -> Place { Place { x: 2 * rail.spot.column + 1, y: rail.spot.row } }

pub fn tips(rail: Rail) -> List<Place> {
  rise = match rail.slope {
    :rising => 1
    :level => 0
    :falling => -1
  }

  Place { x, y } = middle(rail)
  [Place { x: x - 1, y: y + rise }, Place { x: x + 1, y: y - rise }]
}

fn other_tip(rail: Rail, tip: Place) -> Place {
  tips(rail)[if tips(rail)[0] == tip { 1 } else { 0 }]
}

pub fn meeting_at(plan: Plan, place: Place) -> List<Rail> {
  plan.rails.keys().filter(rail => tips(rail).has(place))
}

pub fn lines_cross(plan: Plan, place: Place) -> Bool {
  rails = meeting_at(plan, place)
  rails.size >= 4
    and rails.all(rail => rails.any(other => other != rail and other.slope == rail.slope))
}

pub fn is_plain_crossing(plan: Plan, place: Place) -> Bool {
  lines_cross(plan, place)
    and not plan.slips.any(slip => 2 * slip.column == place.x and slip.row == place.y)
}

// Rails on the same side of a place are branches of one switch.
fn ways_on(plan: Plan, rail: Rail, place: Place) -> List<Rail> {
  meeting_at(plan, place).filter(next => {
    middle(next).x != middle(rail).x
      and (next.slope == rail.slope or not is_plain_crossing(plan, place))
  })
}

// A train's run, and the places that it has passed between the rails.
pub data Run { rails: List<Rail>, places: List<Place> }

fn drive(plan: Plan, so_far: Run, toward: Place) -> List<Run> {
  rail = so_far.rails[so_far.rails.size - 1]
  heading: Heading = if toward.x > middle(rail).x { :east } else { :west }
  if so_far.rails.size > 1 and plan.signals.has(Signal { spot: rail.spot, heading }) {
    return [so_far]
  }

  var further = copy so_far
  further.places.push(toward)
  ways = ways_on(plan, rail, toward)
  if ways.is_empty() { return [further] }
  ways.flat_map(next => {
    var longer = copy further
    longer.rails.push(next)
    drive(plan, longer, other_tip(next, toward))
  })
}

fn runs_from_signals(plan: Plan) -> List<Run> {
  plan.signals.keys().flat_map(signal => {
    rail = Rail { spot: signal.spot, slope: :level }
    drive(
      plan,
      Run { rails: [rail], places: [] },
      tips(rail)[if signal.heading is :east { 1 } else { 0 }],
    )
  })
}

// Follows a train from the last of its rails to each track end that it can come to, past any
// signal.
fn drive_through(plan: Plan, so_far: Run) -> List<Run> {
  (rail, place) = (so_far.rails[so_far.rails.size - 1], so_far.places[so_far.places.size - 1])
  choices = ways_on(plan, rail, place)
  if choices.is_empty() { return [so_far] }
  choices.flat_map(next => {
    places = so_far.places + [other_tip(next, place)]
    drive_through(plan, Run { rails: so_far.rails + [next], places })
  })
}

// Returns every way, one by one. Its places begin with the track end that it starts from.
fn all_ways(plan: Plan) -> List<Run> {
  track_ends(plan).keys().flat_map(end => meeting_at(plan, end).flat_map(rail => {
    drive_through(plan, Run { rails: [rail], places: [end, other_tip(rail, end)] })
  }))
}

// Returns every place that's connected to these without a joint. In a spot where two rails cross, a
// joint runs from side to side.
pub fn whole_sections(plan: Plan, places: [Place]) -> Set<Place> {
  var found = Set.of(places), done = 0
  while done < found.size {
    place = copy found.key_at(done)
    done += 1
    for rail in meeting_at(plan, place) {
      touching = plan.rails.keys().filter(other => other.spot == rail.spot).flat_map(tips)
      if not plan.joints.has(rail.spot) {
        found.extend(touching)
      } else if rail.slope is not :level {
        found.extend(touching.filter(tip => tip.y == place.y))
      }
    }
  }

  found
}

// Returns the plan's routes, each with the model's run along the same rails.
pub fn matched(sheet: Sheet) -> List<(Route, Run)> {
  all = sheet.routes else panic("a small plan has few routes")
  expected = runs_from_signals(sheet.plan)
  expect all.size == expected.size
  expect Set.of(all.map(route => route.path)).size == all.size
  all.map(route => {
    run = expected.first_where(each => {
      each.rails == route.path.rails
        and (each.places[0].x > middle(each.rails[0]).x) == (route.path.heading is :east)
    })

    (route, run else panic("the model has no such route"))
  })
}

pub fn closed_places(plan: Plan) -> Set<Place> {
  painted = plan.rails.keys().filter(rail => plan.work_area.has(rail.spot))
  whole_sections(plan, painted.flat_map(tips))
}

// Returns the tips of all the rails, from west to east.
pub fn all_places(plan: Plan) -> List<Place> {
  Set.of(plan.rails.keys().flat_map(tips)).keys().sorted_by(place => (place.x, place.y))
}

pub fn is_track_end(plan: Plan, place: Place) -> Bool {
  Set.of(meeting_at(plan, place).map(rail => middle(rail).x)).size == 1
}

pub fn track_ends(plan: Plan) -> Set<Place> {
  Set.of(all_places(plan).filter(place => is_track_end(plan, place)))
}

pub fn Place.point(self) -> Point { Point { column: @x / 2, row: @y } }

// Returns the places that a train from a track end can come to before a signal stops it.
fn entered_from(plan: Plan, end: Place) -> List<Place> {
  [end] + meeting_at(plan, end).flat_map(rail => {
    heading: Heading = if middle(rail).x > end.x { :east } else { :west }
    if plan.signals.has(Signal { spot: rail.spot, heading }) { return List<Place>() }
    drive(plan, Run { rails: [rail], places: [] }, other_tip(rail, end)).flat_map(run => run.places)
  })
}

pub fn expected_warning(plan: Plan) -> Text? {
  closed = closed_places(plan)
  names = all_places(plan)
    .filter(end => is_track_end(plan, end) and entered_from(plan, end).any(at => closed.has(at)))
    .map(end => plan.name_of(:end(end.point())))
  if names.is_empty() { return none }
  "Warning: no signal protects the closed track from trains at {names.join(", ")}."
}

// Returns how a switch at `place` has to lie for `rail`, or none if that isn't one of its branches.
fn needed(plan: Plan, place: Place, rail: Rail) -> (Place, Bool, Text)? {
  branches = meeting_at(plan, place).filter(other => middle(other).x == middle(rail).x)
  if branches.size < 2 or is_plain_crossing(plan, place) { return none }

  faces_east = middle(rail).x > place.x
  is_north = middle(rail).y < place.y
  position = if middle(rail).y == place.y {
    "normal"
  } else if branches.count(other => middle(other).y != place.y) == 1 {
    "reverse"
  } else if is_north == faces_east {
    "left"
  } else {
    "right"
  }

  (place, faces_east, position)
}

pub fn needed_along(plan: Plan, run: Run) -> List<(Place, Bool, Text)> {
  var all = List<(Place, Bool, Text)>()
  for index, place in run.places {
    all.append(run.rails[index..].first_items(2).filter_map(rail => needed(plan, place, rail)))
  }

  all
}

// Returns what a way needs of each switch, in running order.
fn needed_on_way(plan: Plan, way: Run) -> List<(Place, Bool, Text)> {
  var all = List<(Place, Bool, Text)>()
  for index, rail in way.rails {
    all.append(way.places[index..index + 2].filter_map(place => needed(plan, place, rail)))
  }

  all
}

// Returns the ways of each journey, by its first and last place, with the better ones first.
pub fn ways_by_ends(plan: Plan) -> Map<(Place, Place), List<Run>> {
  all_ways(plan)
    .sorted_by(way => {
      not_normal = needed_on_way(plan, way).count(setting => setting.2 != "normal")
      (not_normal, way.rails.map(rail => middle(rail).y))
    })
    .group_by(way => (way.places[0], way.places[way.places.size - 1]))
}

pub fn Run.is_open(self, closed: Set<Place>) -> Bool { not @places.any(place => closed.has(place)) }

// Returns the name of each place's section. They're numbered from the west.
pub fn section_names(plan: Plan) -> Map<Place, Text> {
  var names = Map<Place, Text>(), count = 0
  for first in all_places(plan) {
    if names.has(first) { continue }
    count += 1
    for place in whole_sections(plan, [first]) { names[place] = "T{count}" }
  }

  names
}

fn switch_name(plan: Plan, place: Place, faces_east: Bool) -> Text {
  switch = Switch { point: place.point(), heading: if faces_east { :east } else { :west } }
  plan.name_of(:switch(switch))
}

fn settings_in_words(plan: Plan, settings: [(Place, Bool, Text)]) -> List<Text> {
  settings.map(((place, faces_east, position)) => {
    letter = position.replace("normal", "N").replace("reverse", "R")
    "{switch_name(plan, place, faces_east)}:{letter}"
  })
}

fn cell_of(words: [Text]) -> Text {
  if words.is_empty() { "-" } else { words.join(" ") }
}

// Returns the names of the switches at a place.
pub fn switches_at(plan: Plan, place: Place) -> List<Text> {
  sides = Set.of(meeting_at(plan, place).filter_map(rail => needed(plan, place, rail)?.1))
  sides.map(faces_east => switch_name(plan, place, faces_east))
}

// What a planner should be told about a route.
pub data ExpectedRoute {
  name: Text,
  start: Text,
  destination: Text,
  switches: Text,
  sections: List<Text>,
  is_lost: Bool,
  run: Run,
}

// Only the order of the routes comes from the program.
pub fn expected_routes(sheet: Sheet) -> List<ExpectedRoute> {
  plan = sheet.plan
  (closed, names) = (closed_places(plan), section_names(plan))
  var found = List<ExpectedRoute>()
  for (_, run) in matched(sheet) {
    (rails, places) = (run.rails, run.places)
    heading: Heading = if places[0].x > middle(rails[0]).x { :east } else { :west }
    destination: Feature = if places.size < rails.size {
      :signal(Signal { spot: rails[rails.size - 1].spot, heading })
    } else {
      :end(places[places.size - 1].point())
    }

    found.push(ExpectedRoute {
      name: "R{found.size + 1}",
      start: plan.name_of(:signal(Signal { spot: rails[0].spot, heading })),
      destination: plan.name_of(destination),
      switches: cell_of(settings_in_words(plan, needed_along(plan, run))),
      sections: Set.of(places.map(place => names.get(place) else panic("it has a section"))).keys(),
      is_lost: places.any(place => closed.has(place)),
      run,
    })
  }

  found
}

// Returns the available routes whose first signal no train can come to over open track.
pub fn with_no_way_in(plan: Plan, all: [ExpectedRoute]) -> List<Text> {
  closed = closed_places(plan)

  // Each is a rail that a train can get onto, and the place that it's then heading for.
  var reached = Set<(Rail, Place)>()
  for way in all_ways(plan) {
    for index, rail in way.rails {
      if closed.has(way.places[index]) { break }
      reached.add((rail, way.places[index + 1]))
    }
  }

  all
    .filter(
      route => not route.is_lost and not reached.has((route.run.rails[0], route.run.places[0]))
    )
    .map(route => route.name)
}

fn ExpectedRoute.leads_out(self, all: [ExpectedRoute]) -> Bool {
  ends_at_signal = @run.places.size < @run.rails.size
  not ends_at_signal
    or all.any(next => next.start == @destination and not next.is_lost and next.leads_out(all))
}

// Returns the available routes from which no chain of available routes leads to a track end.
pub fn with_no_way_on(all: [ExpectedRoute]) -> List<Text> {
  all.filter(route => not route.is_lost and not route.leads_out(all)).map(route => route.name)
}

// What a planner should be told about a journey. The rest is about the way that lights up.
pub data ExpectedJourney { status: Text, row: Text, way: Run, details: Text }

// Returns the switches before a way's first signal, and then each route that's a part of it.
fn way_by(plan: Plan, way: Run, all: [ExpectedRoute]) -> Text {
  heading: Heading = if way.places[0].x < way.places[1].x { :east } else { :west }
  signal = way.rails.find_where(rail => plan.signals.has(Signal { spot: rail.spot, heading }))
  before = way.places[..=signal else way.rails.size]
  var words = settings_in_words(plan, needed_on_way(plan, way).filter(at => before.has(at.0)))
  for index, _ in way.rails {
    for route in all {
      is_part = way.rails[index..].first_items(route.run.rails.size) == route.run.rails
      if is_part and route.run.places[0] == way.places[index + 1] { words.push(route.name) }
    }
  }

  cell_of(words)
}

fn count_in_words(count: Size) -> Text {
  if count > 999 { "999+" } else { "{count}" }
}

// Returns the journeys in the order that they're listed.
pub fn expected_journeys(sheet: Sheet) -> List<ExpectedJourney> {
  plan = sheet.plan
  (closed, names, all_routes) = (closed_places(plan), section_names(plan), expected_routes(sheet))
  by_ends = ways_by_ends(plan)
    .into_list()
    .sorted_by((((first, last), _)) => { (first.x > last.x, first.y, first.x, last.y, last.x) })

  found = by_ends.map((((first, last), ways)) => {
    open = ways.filter(way => way.is_open(closed))
    status = if open.is_empty() {
      "CUT"
    } else if ways[0].is_open(closed) {
      "open"
    } else {
      "DIVERTED"
    }

    way = open.first() else ways[0]
    ends = "{plan.name_of(:end(first.point()))} → {plan.name_of(:end(last.point()))}"
    counts = "{count_in_words(open.size)} of {count_in_words(ways.size)}"
    by = if open.is_empty() { "-" } else { way_by(plan, way, all_routes) }
    switches = cell_of(settings_in_words(plan, needed_on_way(plan, way)))
    sections = Set.of(way.places.map(place => names[place])).keys().join(" ")
    details = "Switches: {switches}   Sections: {sections}"
    ExpectedJourney { status, row: "{status} {ends} {counts} {by}", way, details }
  })

  ["CUT", "DIVERTED", "open"].flat_map(status => found.filter(journey => journey.status == status))
}

pub fn ExpectedRoute.shares_with(self, other: ExpectedRoute) -> List<Text> {
  @sections.filter(section => other.sections.has(section))
}

// No two signals or track ends have the same name.
pub fn ExpectedRoute.follows(self, other: ExpectedRoute) -> Bool { @start == other.destination }

pub fn next_in_words(chosen: ExpectedRoute, all: [ExpectedRoute]) -> Text {
  names = all.filter(route => route.follows(chosen) and not route.is_lost).map(route => route.name)
  cell_of(names.sorted_by(name => (name.size, name[..])))
}

// Returns the routes in the order that the screen lists them.
pub fn lost_first(all: [ExpectedRoute]) -> List<ExpectedRoute> {
  all.sorted_by(route => not route.is_lost)
}
