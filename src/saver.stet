// Decides when the plan is saved, and knows where it is: in its own file, in a copy or in neither.
import io
import ./plan { Plan }
import ./storage { PlanFile, SpareFile, StorageError }

// A change has to be saved within half a second, and this leaves time to write it, or its copy.
pub const save_interval = 400ms

// Where the latest save left the plan. `problem` is why its own file didn't take it.
pub type Outcome =
  // This is the plan that was saved, or that was opened if there's been no save.
  | in_file(Frozen<Plan>)
  | in_copy(problem: StorageError, name: Text)
  | nowhere(problem: StorageError, copy_problem: io.Error)

pub type Saver {
  pub readonly station: Text,
  file: PlanFile,
  spare: SpareFile,
  pub readonly outcome: Outcome,
  // When `save` last returned, whether or not it had anything to write.
  last_save: MonotonicTime,
}

// `plan` is the one that was opened.
pub fn Saver.new(take file: PlanFile, plan: Plan, station: Str) -> Saver {
  Saver {
    station,
    file,
    spare: SpareFile(station),
    outcome: :in_file(Frozen.of(plan)),
    last_save: Clock.monotonic(),
  }
}

pub fn Saver.is_due(self) -> Bool { Clock.monotonic() >= @last_save + save_interval }

// Writes the plan if it has changed, or if its own file didn't take it last time. Otherwise the
// file isn't even read, unless `checks_file` asks whether something else has removed or overwritten
// it.
pub fn Saver.save(edit self, plan: Plan, checks_file: Bool = false) {
  was_saved = @outcome is :in_file(saved) and saved.value == plan
  if not was_saved or (checks_file and @file.has_lost_plan()) { @outcome = @write(plan) }
  @last_save = Clock.monotonic()
}

fn Saver.write(edit self, plan: Plan) -> Outcome {
  @file.save(plan) catch problem {
    name = @spare.save(plan) catch copy_problem { return :nowhere(problem, copy_problem) }
    return :in_copy(problem, name)
  }

  :in_file(Frozen.of(plan))
}

// Returns what the screen says for as long as the plan isn't in its own file.
pub fn Saver.warning(self) -> Text? {
  match @outcome {
    :in_file(_) => none
    :in_copy(problem, name) => "Not saved: {problem.message}. A copy is in {name}."
    :nowhere(problem, copy_problem) =>
      "Not saved: {problem.message}. No copy either: {copy_problem}"
  }
}

// Returns the name to print the briefing under, or none if it has none. Once something else has
// changed the file, the station's own briefing may be of a later plan, so this is the copy's name.
pub fn Saver.briefing_name(edit self, plan: Plan) -> Text? {
  if not @file.is_changed_elsewhere() { return @station }

  // If no save has met that change yet, the copy is still to be made.
  if @outcome is :in_file(_) { @save(plan, checks_file: true) }
  if @outcome is :in_copy(_, name) { storage.station_name(name) } else { none }
}
