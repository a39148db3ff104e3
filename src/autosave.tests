// Runs the real main on a simulated machine, and looks at its file and its screen while it runs.
import json
import unix { SignalKind }
import server/scenarios { HostProcess, main_host, read_file, write_file }
import ./machine { deny, plan_on_disk, press, screen, start_editor }
import ./main
import ./plan { Plan }
import ./typing { Editor, drawn, example_station, loop_station }

test "a change survives a power cut half a second later, whatever is on the screen" with scenarios {
  run_as_written()
  (delay, next_key) = (each(1ms, 201ms, 499ms), each("", "\t", "n", "t", "c", "p", "?"))
  scenarios.run(main.main, autostart: false, () => {
    editor = start_editor()
    scenarios.wait(delay)
    press(editor, "->" + next_key)
    scenarios.power_loss()
    expect plan_on_disk() == drawn("->")
  })
}

test "every kind of change is saved" with scenarios {
  run_as_written()
  scenarios.run(main.main, autostart: false, () => {
    editor = start_editor()
    var typed = ""
    for keys in [`----hhhkk\\hkk`, "s", "|", ">", "nHome\r\r\r", " ", "W", "u", "r", "x"] {
      press(editor, keys)
      typed.add(keys)
      expect plan_on_disk() == drawn(typed)
    }

    press(editor, "u".repeat(20))
    expect plan_on_disk() == Plan.new()
  })
}

test "a save that failed is tried again, and then the warning goes" with scenarios {
  run_as_written()
  scenarios.run(main.main, autostart: false, () => {
    editor = start_editor()
    main_host().edit_disk((edit disk) => { disk.free_bytes = 0 })
    press(editor, "--")
    expect plan_on_disk() is none and screen(editor).contains("Not saved")

    main_host().edit_disk((edit disk) => { disk.free_bytes = 1_000_000 })
    press(editor, "")
    expect plan_on_disk() == drawn("--") and not screen(editor).contains("Not saved")
  })
}

test "an undone change leaves the file, even if its save seemed to fail" with scenarios {
  run_as_written()
  scenarios.run(main.main, autostart: false, () => {
    editor = start_editor()
    press(editor, "-")

    // The new file is synced and takes its place, but then its folder can't be synced.
    main_host().edit_disk((edit disk) => { disk.syncs_before_failure = 1 })
    press(editor, "-")
    expect plan_on_disk() == drawn("--") and screen(editor).contains("Not saved")

    main_host().edit_disk((edit disk) => { disk.syncs_before_failure = none })
    press(editor, "u")
    expect plan_on_disk() == drawn("-") and not screen(editor).contains("Not saved")
  })
}

test "if someone else saves the file, both their plan and mine survive" with scenarios {
  run_as_written()

  // Theirs may be one that I saved earlier.
  theirs = json.encode(drawn(each(">", "-")))
  scenarios.run(main.main, autostart: false, () => {
    editor = start_editor()
    press(editor, "-")
    press(editor, "-")
    write_file("alby.json", theirs)
    press(editor, "-")
    expect screen(editor).contains("Not saved: something else has changed the file")

    editor.type_text("q")
    expect editor.wait_for_exit(2s) == 1 and read_file("alby.json") == theirs
    expect plan_on_disk("alby-unsaved.json") == drawn("---")
  })
}

test "looking at a plan doesn't write its file" with scenarios {
  run_as_written()
  spaced = " {json.encode(drawn(loop_station))}\n"
  scenarios.run(main.main, autostart: false, () => {
    write_file("alby.json", spaced)
    editor = start_editor()
    press(editor, "jl\tjc?p")
    editor.type_text("q")
    expect editor.wait_for_exit(2s) == 0 and read_file("alby.json") == spaced
  })
}

test "work that's painted just before Ctrl-Z is in the file while the editor is stopped"
    with scenarios {
  run_as_written()
  scenarios.run(main.main, autostart: false, () => {
    editor = start_editor()
    press(editor, loop_station)
    press(editor, " \x1a")
    expect plan_on_disk() == drawn(loop_station + " ")
  })
}

type Departure = keys(Text) | signal(SignalKind) | closed_input

test "however the editor is left, from any page, the last change is in the file or its copy"
    with scenarios {
  run_as_written()
  is_denied = each(false, true)
  page_key = each("", "\t", "n", "t", "c", "p", "?")
  departure: Departure = each(
    :keys("\x1bq"),
    :keys("\x03"),
    :keys("\x1a"),
    :signal(:term),
    :signal(:int),
    :signal(:hup),
    :closed_input,
  )
  scenarios.run(main.main, autostart: false, () => {
    editor = start_editor()
    if is_denied { deny(["alby.json"]) }
    scenarios.wait(10ms)
    editor.type_text("->" + page_key)
    scenarios.wait(10ms)
    match departure {
      :keys(keys) => editor.type_text(keys)
      :signal(kind) => editor.signal(kind)
      :closed_input => editor.close_input()
    }

    scenarios.wait(490ms)
    scenarios.power_loss()
    expect plan_on_disk(if is_denied { "alby-unsaved.json" } else { "alby.json" }) == drawn("->")
  })
}

// Opens one plan in two editors. The second draws and quits, and then the first draws, which is
// the one that's returned.
fn start_overtaken_editor() -> HostProcess {
  write_file("alby.json", json.encode(drawn(loop_station)))
  (first, second) = (start_editor(), start_editor())
  second.type_text("JJ---q")
  expect second.wait_for_exit(2s) == 0
  press(first, "KK---")
  first
}

fn station_after(keys: Str) -> Plan {
  var editor = Editor.open(drawn(loop_station), 80, 24)
  _ = editor.press(keys)
  editor.app.sheet.plan
}

test "a drawing that can't go in its own file outlives its terminal" with scenarios {
  run_as_written()
  scenarios.run(main.main, autostart: false, () => {
    editor = start_overtaken_editor()
    expect screen(editor).contains("Not saved") and screen(editor).contains("alby-unsaved.json")

    editor.signal(:hup)
    expect editor.wait_for_exit(2s) is not none
    expect plan_on_disk() == station_after("JJ---")
    expect plan_on_disk("alby-unsaved.json") == station_after("KK---")
    expect scenarios.run_command("alby-unsaved.json --briefing").stdout.contains("ROUTES: 8 of 8")
  })
}

test "an earlier copy is left alone, and the message at exit names the new one" with scenarios {
  run_as_written()

  // Even a copy of the same drawing isn't this run's to replace.
  earlier = json.encode(each(drawn(">"), station_after("KK---")))
  scenarios.run(main.main, autostart: false, () => {
    write_file("alby-unsaved.json", earlier)
    editor = start_overtaken_editor()
    editor.type_text("-q")
    expect editor.wait_for_exit(2s) == 1 and read_file("alby-unsaved.json") == earlier
    expect plan_on_disk("alby-unsaved-2.json") == station_after("KK----")
    expect editor.stderr().contains("alby-unsaved-2.json") and not editor.stdout().contains("rails")
  })
}

test "the plan's own file is tried again, and one copy serves for the whole run" with scenarios {
  run_as_written()
  scenarios.run(main.main, autostart: false, () => {
    write_file("alby-unsaved.json", "earlier")
    editor = start_editor()
    deny(["alby.json"])
    press(editor, "-")
    deny([])
    press(editor, "-")
    expect plan_on_disk() == drawn("--") and not screen(editor).contains("Not saved")
    expect plan_on_disk("alby-unsaved-2.json") == drawn("-")

    scenarios.remove_file("alby-unsaved.json")
    deny(["alby.json"])
    press(editor, "-")
    expect plan_on_disk("alby-unsaved-2.json") == drawn("---")

    deny([])
    editor.type_text("q")
    expect editor.wait_for_exit(2s) == 0 and plan_on_disk() == drawn("---")
    expect plan_on_disk("alby-unsaved-2.json") == drawn("---")
    expect read_file("alby-unsaved.json") is none
  })
}

test "a copy that someone else has changed is left to them" with scenarios {
  run_as_written()
  scenarios.run(main.main, autostart: false, () => {
    editor = start_overtaken_editor()
    write_file("alby-unsaved.json", "theirs")
    press(editor, "")
    expect screen(editor).contains("alby-unsaved-2.json")
    expect read_file("alby-unsaved.json") == "theirs"
    expect plan_on_disk("alby-unsaved-2.json") == station_after("KK---")
  })
}

test "the warning has the copy's name in one piece, wherever its line ends" with scenarios {
  run_as_written()
  station = "up-{"x".repeat(each(0..30))}"
  scenarios.run(main.main, autostart: false, () => {
    editor = start_editor("{station}.json")
    write_file("{station}.json", "theirs")
    press(editor, "-")
    expect screen(editor).contains("{station}-unsaved.json")
  })
}

const two_routes = "--|>--|>--"

fn start_halt() -> HostProcess {
  editor = start_editor("halt.json")
  press(editor, two_routes)
  editor
}

test "a drawing whose file is replaced after the last edit is warned of at t, and copied"
    with scenarios {
  run_as_written()
  scenarios.run(main.main, autostart: false, () => {
    editor = start_halt()
    write_file("halt.json", example_station)
    press(editor, "t")
    expect screen(editor).contains("Not saved") and screen(editor).contains("halt-unsaved.json")
    expect plan_on_disk("halt-unsaved.json") == drawn(two_routes)

    editor.type_text("q")
    expect editor.wait_for_exit(2s) == 1 and read_file("halt.json") == example_station.utf8()
  })
}

test "once the file is put back, the warning goes by itself, and the copy stays" with scenarios {
  run_as_written()
  scenarios.run(main.main, autostart: false, () => {
    editor = start_editor("halt.json")
    press(editor, "--|>--")
    saved = read_file("halt.json") else panic("it wasn't saved")
    write_file("halt.json", example_station)
    press(editor, "tt")
    expect screen(editor).contains("Not saved") and screen(editor).contains("halt-unsaved.json")

    write_file("halt.json", saved)
    scenarios.wait(1s)
    expect not screen(editor).contains("Not saved")

    press(editor, "p")
    expect screen(editor).contains("Printed to halt-briefing.txt")
    expect has_lines("halt-briefing.txt", ["WORK BRIEFING: halt"])

    editor.type_text("q")
    expect editor.wait_for_exit(2s) == 0 and plan_on_disk("halt-unsaved.json") == drawn("--|>--")
  })
}

test "a drawing whose file is cut short after the last edit is copied at exit" with scenarios {
  run_as_written()
  scenarios.run(main.main, autostart: false, () => {
    editor = start_halt()
    stump = json.encode(drawn(two_routes)).first_bytes(50)
    write_file("halt.json", stump)
    editor.type_text("q")
    expect editor.wait_for_exit(2s) == 1 and editor.stderr().contains("halt-unsaved.json")
    expect read_file("halt.json") == stump
    expect plan_on_disk("halt-unsaved.json") == drawn(two_routes)
  })
}

test "a file that's removed after the last edit is written again at exit" with scenarios {
  run_as_written()
  scenarios.run(main.main, autostart: false, () => {
    editor = start_halt()
    scenarios.remove_file("halt.json")
    editor.type_text("q")
    expect editor.wait_for_exit(2s) == 0 and plan_on_disk("halt.json") == drawn(two_routes)
    expect read_file("halt-unsaved.json") is none
  })
}

fn has_lines(name: Str, lines: [Str]) -> Bool {
  read_file(name) is some(text) and lines.all(line => text.lines().has(line))
}

test "an editor that's out of date leaves the crew's briefing alone, and prints its copy's"
    with scenarios {
  run_as_written()
  scenarios.run(main.main, autostart: false, () => {
    write_file("alby.json", json.encode(Editor.example("W").app.sheet.plan))
    (first, second) = (start_editor(), start_editor())
    press(first, "jj p")
    press(second, "p")
    expect has_lines("alby-briefing.txt", ["Closed sections: T1", "LOST ROUTES: 4 of 20"])
    expect screen(second).contains("Not saved") and screen(second).contains("alby-unsaved.json")
    expect screen(second).contains("Printed to alby-unsaved-briefing.txt")
    expect has_lines("alby-unsaved-briefing.txt", [
      "WORK BRIEFING: alby-unsaved",
      "Closed sections: none",
    ])

    first.type_text("q")
    second.type_text("q")
    expect first.wait_for_exit(2s) == 0 and second.wait_for_exit(2s) == 1
  })
}

test "the briefing is named after the copy, whatever that's called and whyever the save fails"
    with scenarios {
  run_as_written()
  is_denied = each(false, true)
  scenarios.run(main.main, autostart: false, () => {
    write_file("halt-unsaved.json", "earlier")
    editor = start_halt()
    write_file("halt.json", example_station)
    if is_denied { deny(["halt.json"]) }
    press(editor, "p")
    expect has_lines("halt-unsaved-2-briefing.txt", ["WORK BRIEFING: halt-unsaved-2"])
    expect read_file("halt-briefing.txt") is none
  })
}

test "an editor that's out of date and can't save its copy prints no file, and says so"
    with scenarios {
  run_as_written()
  earlier_keys = each("", "tt")
  scenarios.run(main.main, autostart: false, () => {
    editor = start_halt()
    write_file("halt.json", example_station)
    press(editor, earlier_keys)
    deny(["halt-unsaved.json"])
    press(editor, "p")
    expect screen(editor).contains("Not printed") and screen(editor).contains("No copy either")
    expect main_host().edit_disk(disk => disk.files.keys()).all(name => not name.ends_with(".txt"))
  })
}
