// When the plan is saved while keys are waiting. Time is simulated, so a key can take any time.
import io
import system { FakeDisk, FakeLog }

with Fs, Disk, FileInfo, FileControl = FakeDisk.new(), Log = FakeLog.new()

fn rails_on_disk(name: Path) -> Size { storage.open(name).1?.rails.size else 0 }

// Runs the editor's view and its saving on keys that are all waiting, and calls `on_key` as each is
// begun. A session takes all of its keys before any timer, as the real event loop does.
fn take_waiting_keys(edit state: State, keys: Str, on_key: fn(Plan)) {
  var session = ui.Session.new((80, 24))
  session.send_keys(keys)
  _ = session.render((edit provider) => with ui.View = edit provider {
    _ = view.show(edit state.app, state.saver.warning())
    autosave(edit state)
    ui.intercept_keys(_ => {
      on_key(state.app.sheet.plan)
      false
    })
  })
}

// Each step is how long a key takes, and whether it lays a rail. If the editor is overtaken,
// something else has made its file, so the changes have to be in the copy.
fn check_saved_in_time(steps: [(Duration, Bool)], is_overtaken: Bool) {
  var state = State(storage.open("alby.json").0, Plan.new(), "alby")
  if is_overtaken { io.save("alby.json", "theirs") }

  var history = List<(MonotonicTime, Size)>()
  keys = steps.map(((_, lays_rail)) => if lays_rail { "-" } else { "?" }).join("")
  take_waiting_keys(edit state, keys, plan => {
    saved = rails_on_disk(if is_overtaken { "alby-unsaved.json" } else { "alby.json" }) catch _ {
      -1
    }

    for (time, rails) in history { expect saved >= rails or Clock.monotonic() - time < 500ms }
    delay = steps[history.size].0
    history.push((Clock.monotonic(), plan.rails.size))
    _ = tasks.sleep(delay)
  })

  expect history.size == steps.size
}

// Each key takes up to a second here, as it might in a large station.
test "no key is begun while a change of half a second ago is unsaved" (steps: List<(u8, Bool)>) {
  run_as_written()
  timed = steps.first_items(30).map(((length, lays_rail)) => (4ms * length, lays_rail))
  check_saved_in_time(timed, is_overtaken: each(false, true))
}

test "forty quick rails are each saved in time, before the first save and after every other" {
  run_as_written()
  check_saved_in_time(List.filled(40, (50ms, true)), is_overtaken: each(false, true))
}

test "a change is saved before the table of journeys is begun, however long that takes" {
  run_as_written()
  var state = State(storage.open("alby.json").0, Plan.new(), "alby")
  var saved_at_each_key = List<Size>()
  take_waiting_keys(edit state, "-" + each("t", "p"), _ => {
    saved_at_each_key.push(rails_on_disk("alby.json") catch _ { 0 })
  })

  expect saved_at_each_key == [0, 1]
}
