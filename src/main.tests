// These tests run the real main on a fake terminal. Time is simulated, so waiting takes no time.
import file_details
import sockets { FakeSignals }
import system { FakeDisk, FakeEnv, FakeLog, FakeStdin, FakeStdout }
import unix { FakeTerminal }
import ./typing { drawn, example_station, loop_station, maze }

with Env = FakeEnv { vars: Map(), arguments: ["alby.json"] },
  Fs, Disk, FileInfo, FileControl = FakeDisk.new(),
  Log = FakeLog.new(),
  Signals = FakeSignals.new(),
  Stdin = FakeStdin { input: [], stays_open: true },
  Stdout, Console = FakeStdout.new(),
  Terminal = FakeTerminal.new()

fn saved_plan() -> Plan? { storage.open("alby.json").1 }

test "q quits, the terminal is put back, and the next run carries on with the plan" {
  // If the q were lost, the program would rightly keep running.
  run_as_written()
  Stdin.after(1s, loop_station + " q")
  expect main() == 0 and Terminal.mode is :normal
  expect saved_plan() == drawn(loop_station + " ")

  Stdin.after(1s, "W")
  Stdin.after(2s, "q")
  expect main() == 0 and Stdout.out.contains("2 of 8 lost")
  expect saved_plan() == drawn(loop_station)
}

test "Ctrl-C isn't a success, but it keeps the drawing" {
  run_as_written()
  Stdin.after(1s, "--\x03")
  expect main() == 130 and saved_plan() == drawn("--")
}

test "after SIGTERM, the terminal is put back and the drawing is kept" {
  run_as_written()  // If the signal were lost, the program would rightly keep running.
  Stdin.after(1100ms, "--")
  Signals.after(1200ms, :term)
  _ = main()
  expect Terminal.mode is :normal and Signals.exit_signal == :term
  expect saved_plan() == drawn("--")
}

test "it says so if there's no terminal" {
  Terminal.attached = false
  expect main() == 1 and Log.lines.any(line => line.contains("can't use the terminal"))
}

test "a plan that can't be saved or copied is warned of, and printed at the end" {
  run_as_written()
  Fs.free_bytes = 0
  Stdin.after(1s, "--")
  Stdin.after(3s, "q")
  expect main() == 1
  expect Stdout.out.contains("Not saved") and Stdout.out.contains(json.encode(drawn("--")))
  expect Stdout.out.contains("No copy either")
}

test "the copy is in the working folder, wherever the plan is" {
  run_as_written()
  Env.arguments = ["missing/alby.json"]
  Stdin.after(1s, "--q")
  expect main() == 1 and storage.open("alby-unsaved.json").1 == drawn("--")
}

test "a file that isn't a sound plan is left alone" {
  run_as_written()
  sound = json.encode(drawn("-|>"))
  contents = each(
    Text("shopping list"),
    Text("\{}"),
    sound.replace("level", "rising"),
    sound.replace("E2", "E1"),
    sound.replace("S1", ""),
    sound.replace(`"joints":[{"column":1`, `"joints":[{"column":7`),
    sound.replace(`"row":0},"heading"`, `"row":1},"heading"`),
    sound.replace(`"work_area":[]`, `"work_area":[{"column":7,"row":0}]`),
    sound.replace(`"slips":[]`, `"slips":[{"column":1,"row":0}]`),
    sound.replace("S1", `S\u001b[2J`),
    // A later version may have saved this, and saving the plan again would drop it.
    sound.replace(`"slips":[]`, `"slips":[],"platforms":[1]`),
  )
  Fs.files["alby.json"] = copy contents.bytes
  Stdin.after(1s, "-q")
  expect main() == 1 and Fs.files["alby.json"] == contents
}

test "p prints the briefing to a file, and --briefing prints it to the output" {
  run_as_written()
  Stdin.after(1s, loop_station + " p")
  Stdin.after(2s, "q")
  expect main() == 0 and Stdout.out.contains("Printed to alby-briefing.txt")
  printed = io.read_text("alby-briefing.txt")
  expect printed.starts_with("WORK BRIEFING: alby\n") and printed.contains("LOST ROUTES: 2 of 8")

  Env.arguments.push("--briefing")
  expect main() == 0 and Stdout.out.ends_with(printed)
}

const readme: [u8] = embed "../README.md"

fn without_date(briefing: Str) -> List<Text> {
  briefing.lines().filter(line => not line.starts_with("Printed ")).map(line => Text(line))
}

test "README.md's example prints the briefing that it shows" {
  run_as_written()
  page = readme.utf8() else panic("it's text")
  steps = [`---|>-----|<------|>-----|<---`, `HHh\--|<------|>---/`, "jjH"]
  expect steps.all(keys => page.contains("`{keys}`"))

  io.make_folders("tmp")
  Env.arguments = ["tmp/halt.json"]
  Stdin.after(1s, steps.join("") + " pq")
  expect main() == 0
  shown = page.split_text("```\n").list()[1]
  expect without_date(io.read_text("halt-briefing.txt")) == without_date(shown)
}

test "a briefing that can't be written says so" {
  run_as_written()
  Fs.free_bytes = 0
  Stdin.after(1s, "p")
  Stdin.after(2s, "q")
  expect main() == 0 and Stdout.out.contains("Not printed")
}

test "an untouched file isn't written or warned of, even if it or its folder is read-only" {
  run_as_written()
  Env.arguments = ["plans/alby.json"]
  Fs.write_file("plans/alby.json", example_station)
  file_details.chmod("plans/alby.json", each(0o644, 0o444))
  file_details.chmod("plans", each(0o755, 0o555))
  before = io.stat("plans/alby.json")
  Stdin.after(1s, "ttpq")
  expect main() == 0 and not Stdout.out.contains("Not saved")
  expect io.stat("plans/alby.json") == before
  expect io.list_names(".") == ["alby-briefing.txt", "plans"]
}

test "a plan that can't be saved, but that nothing else has changed, has its usual briefing" {
  run_as_written()
  Fs.write_file("alby.json", example_station)
  file_details.chmod("alby.json", 0o444)
  Stdin.after(1s, "Wpq")
  expect main() == 1 and io.read_text("alby-briefing.txt").contains("Closed sections: none")
  expect io.list_names(".") == ["alby-briefing.txt", "alby-unsaved.json", "alby.json"]
}

test "there's no briefing for a plan that doesn't exist" {
  Env.arguments.push("--briefing")
  expect main() == 1 and Stdout.out.is_empty()
}

test "a file that can't be read isn't taken for a new plan" {
  run_as_written()
  io.save("alby.json", json.encode(drawn("--")))
  Fs.denied = ["alby.json"]
  Stdin.after(1s, "q")
  expect main() == 1 and Log.lines.any(line => line.contains("can't read the plan"))
}

test "with too many routes to list, no briefing is printed" {
  run_as_written()
  io.save("alby.json", json.encode(maze()))
  Stdin.after(1s, "p")
  Stdin.after(2s, "q")
  expect main() == 0 and Stdout.out.contains("Not printed.") and not io.exists("alby-briefing.txt")

  Env.arguments.push("--briefing")
  expect main() == 1 and not Stdout.out.contains("WORK BRIEFING")
  expect Log.lines.any(line => line.contains("more than 10,000 routes"))
}

test "a briefing has the latest work area, and replaces the one in the working folder" {
  run_as_written()
  Env.arguments = ["plans/alby.json"]
  io.make_folders("plans")
  Stdin.after(1s, loop_station + "p\x1b")
  Stdin.after(2s, " p")
  Stdin.after(3s, "q")
  expect main() == 0 and io.read_text("alby-briefing.txt").contains("LOST ROUTES: 2 of 8")
}

test "two plans with one file name share a briefing" {
  run_as_written()
  for (folder, keys) in [("north", "--|>--pq"), ("south", "--|>--|>--pq")] {
    io.make_folders("./{folder}")
    Env.arguments = ["{folder}/halt.json"]
    Stdin.after(1s, keys)
    expect main() == 0 and io.list_names("./{folder}") == ["halt.json"]
  }

  expect io.list_names(".") == ["halt-briefing.txt", "north", "south"]
  printed = io.read_text("halt-briefing.txt").lines()
  expect printed.has("WORK BRIEFING: halt") and printed.has("AVAILABLE ROUTES: 2 of 2")
}

test "p on the help page says so if it prints nothing" {
  run_as_written()
  io.save("alby.json", json.encode(maze()))
  Stdin.after(1s, "?p")
  Stdin.after(2s, "q")
  expect main() == 0 and Stdout.out.contains("Not printed.")
}
