// trackplan FILE
//
// Edits a station's track diagram on the terminal. The plan is saved in FILE as it changes. With
// --briefing, it prints the briefing for that plan instead.
import cli
import io
import json
import system
import extra/term_ui as ui
import ./event_loop { State }
import ./plan { Plan }
import ./printing
import ./storage { PlanFile }

// Draws a station's track diagram, and lists its routes. The plan is kept in FILE.
data Options {
  file: cli.File,
  briefing: Bool,  // print the briefing, without opening the editor
}

Options is cli.Cli { file as "FILE" }

type Failure { message: LogLine }

// Fails if the plan isn't in its own file, and says where it is. One that's in no file is printed.
fn report_unsaved(state: State) {
  match state.saver.outcome {
    :in_file(_) => {}
    :in_copy(problem, name) => fail Failure {
      message: "can't save the plan, so it's in {system.unquoted_line(name)}: {problem.message}",
    }
    :nowhere(problem, _) => {
      Console.print(json.encode(state.app.sheet.plan))
      fail Failure { message: "can't save the plan, so it's printed above: {problem.message}" }
    }
  }
}

fn edit_plan(take file: PlanFile, plan: Plan, station: Str) -> u8 {
  var state = State(file, plan, station)
  ending: ui.Ending? = event_loop.run(edit state) catch e {
    Log.line("trackplan: can't use the terminal: {e}")
    none
  }

  state.save(checks_file: true)
  report_unsaved(state)
  match ending {
    some(:quit) => 0
    some(:interrupted) => 130  // as a shell reports Ctrl-C
    none => 1
  }
}

fn run(options: Options) -> u8 {
  (file, plan) = storage.open(options.file.path()) catch e { fail Failure { message: e.message } }
  station = storage.station_name(options.file.text())
  if not options.briefing { return edit_plan(file, plan else Plan.new(), station) }

  found = plan else fail Failure { message: "there's no such plan" }
  printing.print_to_stdout(found, station) catch e { fail Failure { message: e.message } }
  0
}

fn main() -> u8 {
  options = cli.read<Options>("trackplan") catch e { return cli.report(e) }
  run(options) catch failure { io.report(1, "trackplan: {failure.message}") }
}
