// Several editors draw at once on a simulated machine, where saves fail and terminals close. Each
// draws on a row of its own and never erases, so a plan that has all of its rails has its drawing.
import json
import random
import server/scenarios { HostProcess, main_host, start_command, write_file }
import ./grid { Rail, Slope, Spot }
import ./machine { deny, plan_on_disk }
import ./main
import ./plan { Plan }

// `rails` are those that it opened, and those that it has drawn since.
type Planner { process: HostProcess, cursor: Spot, rails: Set<Rail>, is_running: Bool = true }

fn rails_in(name: Str) -> Set<Rail> { plan_on_disk(name)?.rails else Set() }

fn plan_files() -> List<Text> {
  main_host().edit_disk(disk => disk.files.keys()).filter(name => name.ends_with(".json"))
}

fn Planner.new(name: Str, row: Size) -> Planner {
  rails = rails_in(name)
  process = start_command(name, has_terminal: true)
  scenarios.wait(100ms)
  process.type_text("j".repeat(row))
  Planner { process, cursor: Spot { column: 0, row }, rails }
}

fn Planner.draw(edit self) {
  @process.type_text("-")
  @rails.add(Rail { spot: @cursor, slope: Slope.level })
  @cursor.column += 1
  scenarios.wait(10ms)
}

fn Planner.leave(edit self, edit rng: random.Rng) {
  match rng.below(5) {
    0 => @process.type_text("q")
    1 => @process.close_input()
    2 => @process.signal(:hup)
    3 => @process.signal(:term)
    // Only a kill may lose the last half second.
    else => {
      scenarios.wait(500ms)
      @process.signal(:kill)
    }
  }

  expect @process.wait_for_exit(2s) is not none
  @is_running = false
}

test "whoever else draws, and however an editor is left, every drawing is in some file" (seed: u64)
    with scenarios {
  set_time_limit(120s)
  run_as_written()
  var rng = random.new(seed), planners = List<Planner>()
  scenarios.run(main.main, autostart: false, () => {
    write_file("alby.json", json.encode(Plan.new()))
    for _ in 0..4 {
      // A copy can be opened too, even while its own editor is running.
      names = plan_files()
      planners.push(Planner(names[rng.below(names.size)], 2 * planners.size))
      if rng.below(3) == 0 { deny(["alby.json"]) }

      for edit planner in planners {
        if planner.is_running and rng.below(3) > 0 { planner.draw() }
        if planner.is_running and rng.below(4) == 0 { planner.leave(edit rng) }
      }

      scenarios.wait(500ms)
      deny([])
      saved = plan_files().map(name => rails_in(name))
      for planner in planners { expect saved.any(rails => rails.has_all(planner.rails)) }
    }
  })
}
