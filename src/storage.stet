// Keeps a plan in its file.
import io
import json
import ./plan { Plan }

pub type StorageError { pub message: LogLine }

pub type PlanFile {
  path: Path,
  // What the file holds, if nobody else has changed it. A save that fails may still have happened,
  // so there can be several.
  own_contents: List<List<u8>>,
}

// Returns the file and its plan, which is none if the file doesn't exist yet.
pub fn open(take path: Path) -> (PlanFile, Plan?) {
  bytes = io.read(path) catch e {
    if e.reason is :missing { return (PlanFile { path, own_contents: [] }, none) }
    fail StorageError { message: "can't read the plan: {e}" }
  }

  plan = json.decode_saved<Plan>(bytes) catch e {
    fail StorageError { message: "that file doesn't hold a plan: {e}" }
  }

  if not plan.is_sound() {
    fail StorageError { message: "that plan is damaged: its parts don't fit its rails" }
  }

  (PlanFile { path, own_contents: [bytes] }, plan)
}

type ChangedElsewhere {}

// Replaces the whole file at once, unless that would erase what someone else has saved in it.
pub fn PlanFile.save(edit self, plan: Plan) {
  bytes = json.encode(plan).into_bytes()
  @own_contents.push_unique(bytes)
  io.update(@path, wait: 1s, found => {
    if found is some(contents) and not @own_contents.any(own => own == contents) {
      fail ChangedElsewhere {}
    }

    bytes
  }) catch e {
    fail match e {
      ChangedElsewhere(_) => StorageError { message: "something else has changed the file" }
      io.Error(problem) => StorageError { message: "{problem}" }
    }
  }

  @own_contents = [bytes]
}
