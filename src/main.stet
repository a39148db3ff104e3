// trackplan FILE
//
// Edits a station's track diagram on the terminal. The plan is saved in FILE as it changes. With
// --briefing, it prints the briefing for that plan instead.
import cli
import io
import json
import screen_io { ScreenIo }
import system
import tasks
import terminal
import extra/term_ui as ui
import extra/tui
import ./app { App, Sheet }
import ./briefing
import ./plan { Plan }
import ./routes
import ./saver { Saver }
import ./storage { PlanFile }
import ./view

// Draws a station's track diagram, and lists its routes. The plan is kept in FILE.
data Options {
  file: cli.File,
  briefing: Bool,  // print the briefing, without opening the editor
}

Options is cli.Cli { file as "FILE" }

// How long the program has to finish after a signal such as SIGTERM.
const time_to_stop = 5s

type Failure { message: LogLine }

type State { app: App, saver: Saver }

fn State.new(take file: PlanFile, plan: Plan, station: Str) -> State {
  State { app: App.new(plan), saver: Saver(file, plan, station) }
}

fn State.save(edit self, checks_file: Bool = false) { @saver.save(@app.sheet.plan, checks_file) }

// The editor may be out of action for a long time after these keys, so each first makes sure that
// the plan is in a file. Ctrl-Z stops the program, and in a large station, t and p can take
// seconds.
fn is_checkpoint(event: tui.Event) -> Bool {
  event is :key(:char('z'), :ctrl) | :key(:char('t' | 'p'), _)
}

fn autosave(edit state: State) {
  if ui.every("save", saver.save_interval) { state.save() }

  // Keys that are waiting hold up that timer, so a save that's due goes before the next of them.
  ui.intercept_keys(event => {
    if state.saver.is_due() or is_checkpoint(event) {
      state.save(checks_file: is_checkpoint(event))

      // They would hold up a signal too, for longer than the program has to stop.
      if not tasks.yield_now() { ui.quit() }
    }

    false
  })
}

// Saves the briefing in the working folder, and shows it.
fn print_to_file(edit state: State, station: Str) {
  chosen = state.saver.briefing_name(state.app.sheet.plan)
  edit app = state.app
  text = briefing.text(app.sheet.value, chosen else station, Clock.now())
    else return app.notice.add("Not printed. {routes.too_many_text()}")
  app.page = :briefing(Frozen.of(text.lines().map(line => Text(line))))
  title = chosen else return app.notice.add(
    "Not printed: something else has changed the file, and there's no copy."
  )
  name = "{title}-briefing.txt"
  io.save("./{name}", text) catch e { return app.notice.add("Not printed: {e}") }
  app.notice = "Printed to {name}."
}

fn print_to_stdout(plan: Plan, station: Str) {
  text = briefing.text(Sheet.of(plan), station, Clock.now())
    else fail Failure { message: "{system.unquoted_line(routes.too_many_text())}" }
  io.write_stdout(text) catch e { fail Failure { message: "can't print the briefing: {e}" } }
}

// Takes over the terminal, runs the view until it ends, and then puts the terminal back.
fn run_on_screen(edit state: State, station: Str) -> ui.Ending {
  options = ui.Options { uses_mouse: false, uses_alt: false }
  (ending, received) = terminal.full_screen(time_to_stop, screen => with ScreenIo = screen.io() {
    ui.run(edit state, options, (edit draft, edit provider) => with ui.View = edit provider {
      if view.show(edit draft.app, draft.saver.warning()) { print_to_file(edit draft, station) }
      autosave(edit draft)
    })
  })

  // If a signal stopped the program, it exits by that signal once main has returned.
  if received is some(signal) { Signals.exit_with_signal(signal) }
  ending
}

fn edit_plan(take file: PlanFile, plan: Plan, station: Str) -> u8 {
  var state = State(file, plan, station)
  ending: ui.Ending? = run_on_screen(edit state, station) catch e {
    Log.line("trackplan: can't use the terminal: {e}")
    none
  }

  state.save(checks_file: true)
  match state.saver.outcome {
    :in_file(_) => {}
    :in_copy(problem, name) => fail Failure {
      message: "can't save the plan, so it's in {system.unquoted_line(name)}: {problem.message}",
    }
    :nowhere(problem, _) => {
      Console.print(json.encode(state.app.sheet.plan))
      fail Failure { message: "can't save the plan, so it's printed above: {problem.message}" }
    }
  }

  match ending {
    some(:quit) => 0
    some(:interrupted) => 130  // as a shell reports Ctrl-C
    none => 1
  }
}

fn run(options: Options) -> u8 {
  (file, plan) = storage.open(options.file.path()) catch e { fail Failure { message: e.message } }
  station = storage.station_name(options.file.text())
  if not options.briefing { return edit_plan(file, plan else Plan.new(), station) }

  print_to_stdout(plan else fail Failure { message: "there's no such plan" }, station)
  0
}

fn main() -> u8 {
  options = cli.read<Options>("trackplan") catch e { return cli.report(e) }
  run(options) catch failure { io.report(1, "trackplan: {failure.message}") }
}
