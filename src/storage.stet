// Keeps a plan in its file, or else in a copy.
import io
import json
import printf
import ./plan { Plan }

pub type StorageError { pub message: LogLine }

pub type PlanFile {
  path: Path,
  // What the file holds, if nobody else has changed it. A save that fails may still have happened,
  // so there can be several.
  own_contents: List<List<u8>>,
  // A plan that was piped in has no file that could lose it.
  is_piped: Bool = false,
}

// The station is known by its file's name, without the folder or ".json".
pub fn station_name(file: Str) -> Text {
  (folder, name) = file.cut_last('/')
  printf.replace_control_chars((name else folder).trim_suffix(".json"))
}

// Returns whether the path leads to a pipe, a folder or anything else that isn't a plain file.
fn is_special(path: Path) -> Bool { io.stat(path) is some(stat) and stat.kind is not :file }

// Returns the file and its plan, which is none if the file doesn't exist yet.
pub fn open(take path: Path) -> (PlanFile, Plan?) {
  (is_piped, bytes) = (is_special(path), io.read(path)) catch e {
    if e.reason is :missing { return (PlanFile { path, own_contents: [] }, none) }
    fail StorageError { message: "can't read the plan: {e}" }
  }

  plan = json.decode_saved<Plan>(bytes) catch e {
    fail StorageError { message: "that file doesn't hold a plan: {e}" }
  }

  if not plan.is_sound() {
    fail StorageError { message: "that plan is damaged: its parts don't fit its rails" }
  }

  (PlanFile { path, own_contents: [bytes], is_piped }, plan)
}

// Whose the file is, as far as this run can tell.
type Owner = this_run | nobody | someone_else

// `found` is what the file holds, or none if it's missing.
fn PlanFile.owner_of(self, found: [u8]?) -> Owner {
  contents = found else return :nobody
  if @own_contents.has(contents) { :this_run } else { :someone_else }
}

// This only reads, so it also works where a save would fail before it had looked. A file that can't
// be read counts as someone else's, since it can't be shown to be this run's.
fn PlanFile.current_owner(self) -> Owner {
  if @is_piped { return :this_run }

  {
    // Reading a pipe that has taken the file's place would wait forever.
    if is_special(@path) { :someone_else } else { @owner_of(io.read(@path)) }
  } catch e {
    if e.reason is :missing { :nobody } else { :someone_else }
  }
}

// Returns whether a plan that was read from the file, or saved in it, is no longer there.
pub fn PlanFile.has_lost_plan(self) -> Bool {
  not @own_contents.is_empty() and @current_owner() is not :this_run
}

pub fn PlanFile.is_changed_elsewhere(self) -> Bool { @current_owner() is :someone_else }

type ChangedElsewhere {}

// This is short, since a file that's locked mustn't hold up the copy.
const lock_wait = 50ms

// Replaces the whole file at once, unless that would erase what someone else has saved in it.
fn PlanFile.replace(edit self, bytes: List<u8>) {
  io.update(copy @path, wait: lock_wait, found => {
    if @owner_of(found) is :someone_else and found != bytes { fail ChangedElsewhere {} }
    @own_contents = if found is some(contents) { [contents, bytes] } else { [bytes] }
    bytes
  })

  @own_contents = [bytes]
}

pub fn PlanFile.save(edit self, plan: Plan) {
  @replace(json.encode(plan).into_bytes()) catch e {
    fail match e {
      ChangedElsewhere(_) => StorageError { message: "something else has changed the file" }
      io.Error(problem) => StorageError { message: "{problem}" }
    }
  }
}

type NamedFile { name: Text, file: PlanFile }

// Where a plan goes when its own file can't take it. It has no name until it's first needed.
pub type SpareFile { station: Text, chosen: NamedFile? = none }

pub fn SpareFile.new(station: Str) -> SpareFile { SpareFile { station } }

// Saves a copy of the plan in the working folder, and returns its name.
pub fn SpareFile.save(edit self, plan: Plan) -> Text fails io.Error {
  bytes = json.encode(plan).into_bytes()
  edit chosen = @chosen else return @save_under_free_name(bytes)

  // Once someone else has changed the copy, it holds their drawing.
  chosen.file.replace(bytes) catch ChangedElsewhere { .. } { return @save_under_free_name(bytes) }
  chosen.name
}

fn SpareFile.save_under_free_name(edit self, bytes: List<u8>) -> Text {
  var number = 0
  loop {
    number += 1
    name = if number == 1 { "{@station}-unsaved.json" } else { "{@station}-unsaved-{number}.json" }
    path: Path = "./{name}"
    if io.exists(path) { continue }

    // A save that fails may still have made the file, so the next one has to come back to it.
    @chosen = NamedFile { name, file: PlanFile { path, own_contents: [bytes] } }
    io.save_new(path, bytes, wait: lock_wait) catch io.Error { reason: :exists, .. } {
      @chosen = none
      continue
    }

    return name
  }
}
