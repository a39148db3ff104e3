// The random stations have to include each kind of thing that the tests on them look for.
import ./model
import ./random_plans { random_plan }
import ./sheet { Sheet }

test "the crowded plans have routes, slips, crossings and lost routes to check" {
  sheets = List.filled_by(50, seed => Sheet.of(random_plan(:crowded, u64(seed))))
  expect sheets.count(sheet => sheet.listing.size >= 10) >= 10
  expect sheets.any(sheet => not sheet.plan.slips.is_empty())
  expect sheets.any(sheet => sheet.plan.points().any(point => sheet.plan.is_crossing(point)))
  expect sheets.count(sheet => not sheet.closure.sections.is_empty()) >= 10
}

test "the open plans have work that only some track ends can reach, and only some routes" {
  worked = List
    .filled_by(50, seed => Sheet.of(random_plan(:open, u64(seed))))
    .filter(sheet => not sheet.plan.work_area.is_empty())
  expect worked.count(sheet => {
    ends = model.all_places(sheet.plan).count(place => model.is_track_end(sheet.plan, place))
    0 < sheet.closure.unguarded_ends.size < ends
  }) >= 10

  expect worked.count(sheet => {
    all = sheet.routes else panic("a small plan has few routes")
    0 < all.count(route => sheet.closure.loses(route)) < all.size
  }) >= 10
}

test "the open plans have routes with no way in, with no way on, and with neither" {
  found = List.filled_by(100, seed => {
    sheet = Sheet.of(random_plan(:open, u64(seed)))
    (
      Set.of(model.with_no_way_in(sheet.plan, model.expected_routes(sheet))),
      Set.of(model.with_no_way_on(model.expected_routes(sheet))),
    )
  })

  expect found.count(((no_way_in, no_way_on)) => not no_way_on.has_all(no_way_in)) >= 10
  expect found.count(((no_way_in, no_way_on)) => not no_way_in.has_all(no_way_on)) >= 10
  expect found.any(((no_way_in, no_way_on)) => no_way_in.has_any(no_way_on))
}

test "the random plans have journeys that are cut, diverted and open" {
  all = List.filled_by(
    100,
    seed => model.expected_journeys(Sheet.of(random_plan(:open, u64(seed)))),
  )
  for status in ["CUT", "DIVERTED", "open"] {
    expect all.count(listed => listed.any(journey => journey.status == status)) >= 5
  }
}

test "the open plans have routes that follow others, with and without a conflict or a loss" {
  kinds = List.filled_by(100, seed => {
    all = model.expected_routes(Sheet.of(random_plan(:open, u64(seed))))
    all.flat_map(first => all.filter(second => second.follows(first)).map(second => {
      (first.shares_with(second).is_empty(), first.is_lost or second.is_lost)
    }))
  })

  for kind in [(true, true), (true, false), (false, true), (false, false)] {
    expect kinds.count(found => found.has(kind)) >= 5
  }
}
