// trackplan FILE
//
// Edits a station's track diagram on the terminal. The plan is saved in FILE as it changes. With
// --briefing, it prints the briefing for that plan instead.
import cli
import io
import json
import printf
import screen_io { ScreenIo }
import system
import tasks
import terminal
import extra/term_ui as ui
import ./app { App, Sheet }
import ./briefing
import ./plan { Plan }
import ./routes
import ./storage { PlanFile, SpareFile }
import ./view

// Draws a station's track diagram, and lists its routes. The plan is kept in FILE.
data Options {
  file: cli.File,
  briefing: Bool,  // print the briefing, without opening the editor
}

Options is cli.Cli { file as "FILE" }

// How long the program has to finish after a signal such as SIGTERM.
const time_to_stop = 5s

// A change has to be saved within half a second, and this leaves time to write it, or its copy.
const save_interval = 400ms

type Failure { message: LogLine }

type State {
  app: App,
  file: PlanFile,
  spare: SpareFile,
  // The plan that this run last read or saved, or none after a failed save.
  saved: Frozen<Plan>?,
  // The name of the copy that has the plan, for as long as its own file doesn't.
  copy_name: Text? = none,
  next_save: MonotonicTime,
}

fn State.new(take file: PlanFile, plan: Plan, station: Str) -> State {
  State {
    app: App.new(plan),
    file,
    spare: SpareFile(station),
    saved: Frozen.of(plan),
    next_save: Clock.monotonic() + save_interval,
  }
}

fn State.has_changes(self) -> Bool {
  if @saved is some(saved) { saved.value != @app.sheet.plan } else { true }
}

// Makes sure that the file has the plan, which something else may have removed or overwritten.
fn State.save(edit self) {
  if not @has_changes() and not @file.has_lost_plan() { return }
  @saved = none
  @file.save(@app.sheet.plan)
  @saved = Frozen.of(@app.sheet.plan)
  @app.save_problem = none
}

// After a failure the plan goes to a copy, with a warning, and its own file is tried again.
fn State.save_or_warn(edit self) {
  @copy_name = none
  @save() catch e {
    outcome = {
      name = @spare.save(@app.sheet.plan)
      @copy_name = name
      "A copy is in {name}."
    } catch problem {
      "No copy either: {problem}"
    }

    @app.save_problem = "Not saved: {e.message}. {outcome}"
  }

  @next_save = Clock.monotonic() + save_interval
}

// This is called at every interval, so it doesn't read the file unless there's something to save.
fn State.save_changes(edit self) {
  if @has_changes() { @save_or_warn() } else { @next_save = Clock.monotonic() + save_interval }
}

fn autosave(edit state: State) {
  if ui.every("save", save_interval) { state.save_changes() }

  ui.intercept_keys(event => {
    // Keys that are waiting hold up the timer, and Ctrl-Z goes on to stop it with the program. In a
    // large station, t and p can take seconds to work out the table of journeys.
    // Each of the three also checks that the plan is still in its file.
    holds_up_timer = event is :key(:char('z'), :ctrl) | :key(:char('t' | 'p'), _)
    if Clock.monotonic() >= state.next_save or holds_up_timer {
      if holds_up_timer { state.save_or_warn() } else { state.save_changes() }

      // They would hold up a signal too, for longer than the program has to stop.
      if not tasks.yield_now() { ui.quit() }
    }

    false
  })
}

// The station is known by its file's name, without the folder or ".json".
fn station_name(file: Str) -> Text {
  (folder, name) = file.cut_last('/')
  printf.replace_control_chars((name else folder).trim_suffix(".json"))
}

// Returns the name to print the briefing under, or none if it has none. Once something else has
// changed the file, the plan's own briefing may be of a later plan than this one.
fn State.briefing_name(self, station: Str) -> Text? {
  if @file.is_changed_elsewhere() { station_name(try @copy_name) } else { station }
}

// Saves the briefing in the working folder, and shows it. The plan has just been saved or copied.
fn print_to_file(edit state: State, station: Str) {
  chosen = state.briefing_name(station)
  edit app = state.app
  text = briefing.text(app.sheet.value, chosen else station, Clock.now())
    else return app.notice.add("Not printed. {routes.too_many_text()}")
  app.page = :briefing(Frozen.of(text.lines().map(line => Text(line))))
  title = chosen else return app.notice.add(
    "Not printed: something else has changed the file, and there's no copy."
  )
  name = "{title}-briefing.txt"
  io.save("./{name}", text) catch e { return app.notice.add("Not printed: {e}") }
  app.notice = "Printed to {name}."
}

fn print_to_stdout(plan: Plan, station: Str) {
  text = briefing.text(Sheet.of(plan), station, Clock.now())
    else fail Failure { message: "{system.unquoted_line(routes.too_many_text())}" }
  io.write_stdout(text) catch e { fail Failure { message: "can't print the briefing: {e}" } }
}

// Takes over the terminal, runs the view until it ends, and then puts the terminal back.
fn run_on_screen(edit state: State, station: Str) -> ui.Ending {
  options = ui.Options { uses_mouse: false, uses_alt: false }
  (ending, received) = terminal.full_screen(time_to_stop, screen => with ScreenIo = screen.io() {
    ui.run(edit state, options, (edit draft, edit provider) => with ui.View = edit provider {
      if view.show(edit draft.app) { print_to_file(edit draft, station) }
      autosave(edit draft)
    })
  })

  // If a signal stopped the program, it exits by that signal once main has returned.
  if received is some(signal) { Signals.exit_with_signal(signal) }
  ending
}

fn edit_plan(take file: PlanFile, plan: Plan, station: Str) -> u8 {
  var state = State(file, plan, station)
  ending: ui.Ending? = run_on_screen(edit state, station) catch e {
    Log.line("trackplan: can't use the terminal: {e}")
    none
  }

  state.save() catch e {
    name = state.spare.save(state.app.sheet.plan) catch _ {
      Console.print(json.encode(state.app.sheet.plan))
      fail Failure { message: "can't save the plan, so it's printed above: {e.message}" }
    }

    fail Failure {
      message: "can't save the plan, so it's in {system.unquoted_line(name)}: {e.message}",
    }
  }

  match ending {
    some(:quit) => 0
    some(:interrupted) => 130  // as a shell reports Ctrl-C
    none => 1
  }
}

fn run(options: Options) -> u8 {
  (file, plan) = storage.open(options.file.path()) catch e { fail Failure { message: e.message } }
  station = station_name(options.file.text())
  if not options.briefing { return edit_plan(file, plan else Plan.new(), station) }

  print_to_stdout(plan else fail Failure { message: "there's no such plan" }, station)
  0
}

fn main() -> u8 {
  options = cli.read<Options>("trackplan") catch e { return cli.report(e) }
  run(options) catch failure { io.report(1, "trackplan: {failure.message}") }
}
