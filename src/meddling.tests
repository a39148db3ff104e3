// Something else meddles with the plan's file at random moments, between a planner's keys.
import json
import server/scenarios { HostProcess, read_file, remove_file, write_file }
import ./machine { plan_on_disk, press, screen, start_editor }
import ./main
import ./typing { drawn }

type Step = draw | show_journeys | print | replace | cut_short | remove

type Exit = quit | interrupt | suspend | hang_up | close_input

// `keys` would draw what's on the screen, and `theirs` is what something else has left in the file.
type Desk { editor: HostProcess, keys: Text, theirs: Text? = none }

fn Desk.needs_copy(self) -> Bool { @theirs is not none and not @keys.is_empty() }

fn Desk.check_files(self) {
  if @theirs is not none { expect read_file("alby.json") == @theirs }
  if @keys.is_empty() {
    expect read_file("alby.json") == @theirs and read_file("alby-unsaved.json") is none
  } else {
    expect plan_on_disk(if @needs_copy() { "alby-unsaved.json" } else { "alby.json" })
      == drawn(@keys)
  }
}

fn Desk.press_and_check(self, keys: Str) {
  press(@editor, keys)
  @check_files()
  expect screen(@editor).contains("Not saved") == @needs_copy()
}

fn Desk.print(self) {
  write_file("alby-briefing.txt", "the crew's")
  write_file("alby-unsaved-briefing.txt", "an earlier one")
  @press_and_check("p")
  expect (read_file("alby-briefing.txt") == "the crew's") == (@theirs is not none)
  expect (read_file("alby-unsaved-briefing.txt") != "an earlier one") == @needs_copy()
  expect screen(@editor).contains("Not printed") == (@theirs is not none and not @needs_copy())
  press(@editor, "\x1b")
}

fn Desk.overwrite(edit self, contents: Str) {
  write_file("alby.json", contents)
  @theirs = Text(contents)
}

fn Desk.take_step(edit self, step: Step) {
  match step {
    :draw => {
      @keys.add("-")
      @press_and_check("-")
    }
    :show_journeys => @press_and_check("tt")
    :print => @print()
    :replace => @overwrite(json.encode(drawn(">")))
    :cut_short => if read_file("alby.json") is some(text) {
      @overwrite(text.first_bytes(text.size / 2))
    }
    :remove => if read_file("alby.json") is not none {
      remove_file("alby.json")
      @theirs = none
    }
  }
}

fn Desk.leave(self, exit: Exit) {
  match exit {
    :quit => @editor.type_text("q")
    :interrupt => @editor.type_text("\x03")
    :suspend => @editor.type_text("\x1a")
    :hang_up => @editor.signal(:hup)
    :close_input => @editor.close_input()
  }

  code = @editor.wait_for_exit(2s)
  if exit is :quit {
    expect code == if @needs_copy() { 1 } else { 0 }
  }

  @check_files()
}

test "whatever happens to the file, no drawing is lost and no briefing is wrongly replaced" (
  is_new: Bool,
  steps: List<Step>,
  exit: Exit,
) with scenarios {
  set_time_limit(120s)
  run_as_written()
  scenarios.run(main.main, autostart: false, () => {
    keys = if is_new { "" } else { "jj-hkk" }
    if not is_new { write_file("alby.json", json.encode(drawn(keys))) }
    var desk = Desk { editor: start_editor(), keys }
    for step in steps.first_items(12) { desk.take_step(step) }
    desk.leave(exit)
  })
}
