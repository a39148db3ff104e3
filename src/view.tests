// What the pages have in common: their keys, notices and warnings, and the dialog for names.
import ./grid { Point, Rail, Spot }
import ./plan { Signal }
import ./typing { Editor, drawn, loop_station, panel_rows, screen_after }

test "a name that's refused can be corrected" {
  var editor = Editor.new("->nE1")
  expect editor.press("\r").contains("already has that name")
  expect editor.press("0\r").contains("E10→") and editor.app.naming is none
}

test "the help opens and closes, and drawing goes on" {
  expect screen_after("?").contains("WORK AREA")
  expect drawn("-?x-?-") == drawn("--")
}

test "no keys at any size of screen make it panic" (size: (u8, u8), choices: List<u8>) {
  var editor = Editor.new(loop_station)
  editor.session.resize((size.0 % 100, size.1 % 40))
  for choice in choices.first_items(40) {
    _ = editor.frame()
    events = editor.session.active_events().filter(event => event is not :key(:char('q'), _))
    editor.session.send_event(events[choice % events.size])
  }

  _ = editor.frame()
}

test "the screen warns of unprotected work until a signal protects it" {
  warning = "Warning: no signal protects the closed track from trains at E1."
  var editor = Editor.new("-|---|<-hhh")
  expect not editor.press("").contains("Warning")
  expect editor.press(" ").contains(warning)
  expect editor.press("\t").contains(warning)
  expect not editor.press("\thh>").contains("Warning")
}

test "a plan that isn't saved is warned of on every page" {
  var editor = Editor.new(loop_station)
  editor.save_warning = "Not saved: the disk is full"
  expect editor.press(each("", "\t", "t", "c", "?")).contains("Not saved: the disk is full")
}

test "the page of the briefing shows its lines in order" {
  var editor = Editor.new("")
  editor.app.page = :briefing(Frozen.of(["first", "second", "third"]))
  expect panel_rows(editor.press(""))[..3] == ["first", "second", "third"]
}

test "a warning that names many track ends leaves the diagram on the screen" {
  // The work is on a line with a signal at its far end, and 80 sidings that have none.
  var plan = drawn("- h ")
  for column in 1..=80 {
    plan.lay(Rail { spot: Spot { column, row: 0 }, slope: :level })
    plan.lay(Rail { spot: Spot { column, row: 1 }, slope: :falling })
    plan.rename(:end(Point { column: column + 1, row: 2 }), "Siding {column}")
  }

  plan.toggle_signal(Signal { spot: Spot { column: 80, row: 0 }, heading: :east })
  var editor = Editor.open(plan, 80, 24)
  screen = editor.press("")
  expect screen.contains("Warning") and screen.contains("■▓")
}

test "the reply to a key is shown once, on every page" {
  var editor = Editor.new(loop_station)
  editor.app.page =
    each(:diagram, :journeys(none), :conflicts, :help, :briefing(Frozen.of(["first"])))
  editor.app.notice = "That didn't work."
  expect editor.press("").count("That didn't work.") == 1
}
