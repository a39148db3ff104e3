// Small random stations. src/variety.tests checks that they have enough in them to test.
import random
import ./grid { Heading, Rail, Slope, Spot }
import ./plan { Plan, Signal }

// Erasing is among the edits, so that anything it leaves behind would show.
fn crowded_plan(edit rng: random.Rng) -> Plan {
  var plan = Plan.new()
  for _ in 0..rng.below(160) {
    spot = Spot.at(rng.below(6) - 3, rng.below(5) - 2) else panic("it's on the sheet")
    {
      match rng.below(24) {
        0..=13 => plan.lay(Rail { spot, slope: Slope.all[rng.below(3)] })
        14..=16 => plan.toggle_joint(spot)
        17..=19 => plan.toggle_signal(Signal { spot, heading: Heading.all[rng.below(2)] })
        20..=21 => plan.toggle_slip(spot.point())
        22 => plan.erase(spot)
        else => plan.toggle_work(spot)
      }
    } catch _ {}  // A refused edit is just skipped, as it is for a planner.
  }

  // A random spot is seldom at a crossing, so slips get a turn of their own.
  for point in plan.points() {
    if plan.is_crossing(point) and rng.below(2) == 0 { plan.toggle_slip(point) }
  }

  plan
}

// Three lines with crossovers, and many joints. A crowded plan is mostly one section, whereas here
// the work closes only a part, and a train crosses others to reach it.
fn open_plan(edit rng: random.Rng) -> Plan {
  var plan = Plan.new()
  for column in -4..4 {
    for row in -2..=2 {
      spot = Spot { column, row }
      if spot.is_on_track_row() {
        if rng.below(10) > 0 { plan.lay(Rail { spot, slope: :level }) }
      } else {
        for slope in [Slope.rising, Slope.falling] {
          if rng.below(5) == 0 { plan.lay(Rail { spot, slope }) }
        }
      }

      if not plan.has_rail_in(spot) { continue }
      if rng.below(2) == 0 { plan.toggle_joint(spot) }
      if rng.below(16) == 0 { plan.toggle_work(spot) }
      for heading in Heading.all {
        if spot.is_on_track_row() and rng.below(5) == 0 {
          plan.toggle_signal(Signal { spot, heading })
        }
      }
    }
  }

  plan
}

pub type Shape = crowded | open

pub fn random_plan(shape: Shape, seed: u64) -> Plan {
  var rng = random.new(seed)
  match shape {
    :crowded => crowded_plan(edit rng)
    :open => open_plan(edit rng)
  }
}
