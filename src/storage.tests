import sim
import system { FakeDisk, FakeLog }
import tasks
import ./grid { Coordinate, Rail, Spot }

with Fs, Disk, FileInfo, FileControl = FakeDisk.new(), Log = FakeLog.new()

fn line_of(length: Coordinate) -> Plan {
  var plan = Plan.new()
  for column in 0..length {
    plan.lay(Rail { spot: Spot { column, row: 0 }, slope: :level })
  }

  plan
}

test "of two editors that save at once, one is refused and the other's plan is kept" {
  plans = [line_of(1), line_of(2)]
  files = [open("alby.json").0, open("alby.json").0]
  results = tasks.map([0, 1], editor => {
    var file = copy files[editor]
    file.save(plans[editor]) catch _ { return false }
    true
  })

  expect results.count(is_saved => is_saved) == 1
  expect open("alby.json").1 == plans[if results[0] { 0 } else { 1 }]
}

test "whatever fails during a save, the file has the old plan or the new one" {
  (before, after) = (line_of(1), line_of(2))
  var first = open("alby.json").0
  first.save(before)
  simulate(() => sim.with_crashes(() => {
    var file = (open("alby.json") catch _ { return }).0
    file.save(after) catch _ { return }
    Log.line("saved")
  }))

  Disk.restart(Sim.below(9))
  found = open("alby.json").1
  expect found == after or (found == before and not Log.lines.has("saved"))
}
