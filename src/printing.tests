import json
import system { FakeDisk, FakeLog }
import ./storage
import ./typing { drawn }

with Fs, Disk, FileInfo, FileControl = FakeDisk.new(), Log = FakeLog.new()

test "printing makes the copy itself, if no save has met the change to the file" {
  run_as_written()
  io.save("alby.json", json.encode(drawn("--")))
  var app = App.new(drawn("--")), saver = Saver(storage.open("alby.json").0, drawn("--"), "alby")
  io.save("alby.json", "theirs")
  print_to_file(edit app, edit saver)
  expect io.list_names(".") == ["alby-unsaved-briefing.txt", "alby-unsaved.json", "alby.json"]
  expect storage.open("alby-unsaved.json").1 == drawn("--")
}
