// Helpers for the tests that run the real main on a simulated machine, inside `scenarios.run`.
import json
import extra/tui
import server/scenarios { HostProcess, main_host, read_file, start_command }
import ./plan { Plan }

pub fn start_editor(name: Str = "alby.json") -> HostProcess {
  editor = start_command(name, has_terminal: true)
  scenarios.wait(1s)
  editor
}

// Types the keys, and waits for as long as a save may take to come.
pub fn press(editor: HostProcess, keys: Str) {
  editor.type_text(keys)
  scenarios.wait(510ms)
}

pub fn screen(editor: HostProcess) -> Text {
  var pane = tui.Pane.new(80, 24, 0)
  _ = pane.push(editor.terminal_output().bytes)
  pane.frame(0).text()
}

pub fn plan_on_disk(name: Str = "alby.json") -> Plan? {
  json.decode_saved<Plan>(try read_file(name))
}

// From now on, just these files can't be read or written.
pub fn deny(names: List<Text>) {
  main_host().edit_disk((edit disk) => { disk.denied = names })
}
