// Types random keys into the editor and into a plain model of the sheet, to check that an edit
// changes just what it's meant to, and that undo brings all of it back.
import json
import random
import ./grid { Point, Rail, Slope, Spot }
import ./model { Place }
import ./plan { Feature, Plan, Signal }
import ./random_plans { Shape, random_plan }
import ./typing { Editor }

// What's drawn, apart from the slips and the names, which depend on how the rails meet.
data Drawing { rails: Set<Rail>, joints: Set<Spot>, signals: Set<Signal>, work_area: Set<Spot> }

fn drawing_of(plan: Plan) -> Drawing {
  Drawing {
    rails: plan.rails,
    joints: plan.joints,
    signals: plan.signals,
    work_area: plan.work_area,
  }
}

fn toggled<K: Key + Copy>(set: Set<K>, key: K) -> Set<K> {
  if set.has(key) { set.difference(Set.of([key])) } else { set.union(Set.of([key])) }
}

// Returns the drawing after a key is pressed with the cursor at `spot`.
fn Drawing.after(self, key: Char, spot: Spot) -> Drawing {
  var next = copy self
  is_track_row = spot.row % 2 == 0
  if is_track_row and key is '-' | '|' | '>' | '<' { next.rails.add(Rail { spot, slope: :level }) }
  has_rail = next.rails.any(rail => rail.spot == spot)
  match key {
    '/' | '\\' => {
      (slope, fall): (Slope, Int) = if key == '/' { (:rising, -1) } else { (:falling, 1) }
      row = if is_track_row { spot.row + fall } else { spot.row }
      next.rails.add(Rail { spot: Spot { ..spot, row }, slope })
    }
    '|' if has_rail => next.joints = toggled(@joints, spot)
    '>' | '<' if is_track_row => {
      next.signals =
        toggled(@signals, Signal { spot, heading: if key == '>' { :east } else { :west } })
    }
    ' ' if has_rail => next.work_area = toggled(@work_area, spot)
    'W' => next.work_area.clear()
    'x' => {
      next.rails.retain(rail => rail.spot != spot)
      next.joints.retain(joint => joint != spot)
      next.signals.retain(signal => signal.spot != spot)
      next.work_area.retain(painted => painted != spot)
    }
    else => {}
  }

  next
}

// Returns the slips after a key. One lasts for as long as its lines cross.
fn slips_after(before: Plan, key: Char, spot: Spot, now: Plan) -> Set<Point> {
  here = Point { column: spot.column, row: spot.row }
  slips = if key == 's' { toggled(before.slips, here) } else { copy before.slips }
  slips.filter(slip => model.lines_cross(now, Place { x: 2 * slip.column, y: slip.row }))
}

// Returns the name that everything should have after an edit, other than what's new. A track end
// isn't new if it's the only one that the edit made, and the edit removed just one.
fn names_kept(before: Plan, now: Plan) -> Map<Feature, Text> {
  var kept = before.names.filter((feature, _) => now.names.has(feature))
  (old_ends, ends) = (model.track_ends(before), model.track_ends(now))
  if old_ends.difference(ends).keys() is [removed] and ends.difference(old_ends).keys() is [made] {
    kept[:end(made.point())] = before.name_of(:end(removed.point()))
  }

  kept
}

// With these names, one that's given afresh can't pass for one that was kept.
fn with_own_names(take plan: Plan) -> Plan {
  for feature, name in copy plan.names { plan.rename(feature, "My {name}") }
  plan
}

// Returns the keys that take the cursor to a random spot of a random plan.
fn keys_to_wander(edit rng: random.Rng, from: Spot) -> Text {
  (columns, rows) = (rng.below(6) - 3 - from.column, rng.below(5) - 2 - from.row)
  (if columns > 0 { "l" } else { "h" }).repeat(columns.abs())
    + (if rows > 0 { "j" } else { "k" }).repeat(rows.abs())
}

const editing_keys = `--//\\||><  ssxxWuuur`

test "an edit changes just its own spot, and undo and redo bring back whole plans" (seed: u64) {
  set_time_limit(120s)
  var editor = Editor.open(with_own_names(random_plan(each(Shape.all), seed)), 40, 12)
  var rng = random.new(seed)
  var history: List<Plan> = [editor.app.sheet.plan], position = 0
  for _ in 0..20 {
    _ = editor.press(keys_to_wander(edit rng, editor.app.cursor))
    (before, spot) = (copy history[position], editor.app.cursor)
    key = editing_keys.char_list()[rng.below(editing_keys.size)]
    _ = editor.press("{key}")
    now = copy editor.app.sheet.plan
    if key is 'u' | 'r' {
      position = (if key == 'u' { position - 1 } else { position + 1 }).clamp(0, history.size - 1)
      expect now == history[position]
      continue
    }

    expect drawing_of(now) == drawing_of(before).after(key, spot)
    expect now.slips == slips_after(before, key, spot, now)
    kept = names_kept(before, now)
    expect now.names.filter((feature, name) => kept.has(feature) or name.starts_with("My ")) == kept
    expect now.is_sound() and json.decode_saved<Plan>(json.encode(now)) == now
    if now != before {
      history.truncate(position + 1)
      history.push(now)
      position += 1
    }
  }
}

test "a rail can be drawn and saved in each corner of the sheet" {
  var editor = Editor.new(each("H", "L").repeat(125) + each("K", "J").repeat(125))
  corner = editor.app.cursor
  expect corner.column.abs() == 999 and corner.row.abs() == 999

  // One end of it is just off the sheet.
  _ = editor.press(each("/", "\\"))
  plan = editor.app.sheet.plan
  expect plan.rails.map(rail => rail.spot) == [corner] and plan.names.size == 2
  expect plan.is_sound() and json.decode_saved<Plan>(json.encode(plan)) == plan
}
