import file_details
import sim
import system { FakeDisk, FakeLog }
import tasks
import ./grid { Coordinate, Rail, Spot }

with Fs, Disk, FileInfo, FileControl = FakeDisk.new(), Log = FakeLog.new()

fn line_of(length: Coordinate) -> Plan {
  var plan = Plan.new()
  for column in 0..length {
    plan.lay(Rail { spot: Spot { column, row: 0 }, slope: :level })
  }

  plan
}

test "of two editors that save at once, one is refused and the other's plan is kept" {
  plans = [line_of(1), line_of(2)]
  files = [open("alby.json").0, open("alby.json").0]
  results = tasks.map([0, 1], editor => {
    var file = copy files[editor]
    file.save(plans[editor]) catch _ { return false }
    true
  })

  expect results.count(is_saved => is_saved) == 1
  expect open("alby.json").1 == plans[if results[0] { 0 } else { 1 }]
}

test "whatever fails during a save, the file has the old plan or the new one" {
  (before, after) = (line_of(1), line_of(2))
  var first = open("alby.json").0
  first.save(before)
  simulate(() => sim.with_crashes(() => {
    var file = (open("alby.json") catch _ { return }).0
    file.save(after) catch _ { return }
    Log.line("saved")
  }))

  Disk.restart(Sim.below(9))
  found = open("alby.json").1
  expect found == after or (found == before and not Log.lines.has("saved"))
}

test "a plan that was refused doesn't make the file mine when someone else saves the same" {
  var mine = open("alby.json").0, theirs = open("alby.json").0
  theirs.save(line_of(1))
  expect mine.save(line_of(2)) fails StorageError { .. }

  theirs.save(line_of(2))
  expect mine.save(line_of(3)) fails StorageError { .. }
}

test "two editors that save copies at once each get a name of their own" {
  plans = [line_of(1), line_of(each(1, 2))]
  names = tasks.map([0, 1], editor => {
    var spare = SpareFile("alby")
    spare.save(plans[editor])
  })

  expect names.sorted() == ["alby-unsaved-2.json", "alby-unsaved.json"]
  for editor, name in names { expect open("./{name}").1 == plans[editor] }
}

test "a name that a folder or a link has isn't free" {
  io.make_folders("alby-unsaved.json")
  file_details.make_symlink(each("missing.json", "/tmp/elsewhere.json"), "alby-unsaved-2.json")
  var spare = SpareFile("alby")
  expect spare.save(line_of(1)) == "alby-unsaved-3.json"
}

test "whichever step of making the copy fails, the next save keeps to its name" {
  io.save("alby-unsaved.json", "earlier")
  Fs.failing_changes = [each(0..8)]
  var spare = SpareFile("alby")
  _ = spare.save(line_of(1)) catch _ { "" }

  Fs.failing_changes = []
  expect spare.save(line_of(2)) == "alby-unsaved-2.json"
  expect open("alby-unsaved-2.json").1 == line_of(2)
  expect io.read_text("alby-unsaved.json") == "earlier"
}
