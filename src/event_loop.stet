// Runs the editor on the terminal, and saves the plan between its keys.
import screen_io { ScreenIo }
import tasks
import terminal
import extra/term_ui as ui
import extra/tui
import ./app { App }
import ./plan { Plan }
import ./printing
import ./saver { Saver }
import ./storage { PlanFile }
import ./view

// How long the program has to finish after a signal such as SIGTERM.
const time_to_stop = 5s

pub data State { app: App, saver: Saver }

pub fn State.new(take file: PlanFile, plan: Plan, station: Str) -> State {
  State { app: App.new(plan), saver: Saver(file, plan, station) }
}

pub fn State.save(edit self, checks_file: Bool = false) {
  @saver.save(@app.sheet.plan, checks_file)
}

// The editor may be out of action for a long time after these keys, so the file is checked first.
// Ctrl-Z stops the program, and in a large station, t and p can take seconds.
fn is_checkpoint(event: tui.Event) -> Bool {
  event is :key(:char('z'), :ctrl) | :key(:char('t' | 'p'), _)
}

fn autosave(edit state: State) {
  if ui.every("save", saver.save_interval) { state.save() }

  // Keys that are waiting hold up that timer, so a save that's due goes before the next of them.
  ui.intercept_keys(event => {
    if state.saver.is_due() or is_checkpoint(event) {
      state.save(checks_file: is_checkpoint(event))

      // They would hold up a signal too, for longer than the program has to stop.
      if not tasks.yield_now() { ui.quit() }
    }

    false
  })
}

// Takes over the terminal, runs the view until it ends, and then puts the terminal back.
pub fn run(edit state: State) -> ui.Ending {
  options = ui.Options { uses_mouse: false, uses_alt: false }
  (ending, received) = terminal.full_screen(time_to_stop, screen => with ScreenIo = screen.io() {
    ui.run(edit state, options, (edit draft, edit provider) => with ui.View = edit provider {
      if view.show(edit draft.app, draft.saver.warning()) {
        printing.print_to_file(edit draft.app, edit draft.saver)
      }

      autosave(edit draft)
    })
  })

  // If a signal stopped the program, it exits by that signal once main has returned.
  if received is some(signal) { Signals.exit_with_signal(signal) }
  ending
}
