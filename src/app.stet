// The state of the editor, and what the planner can do to it. It uses no ports.
import ./grid { Heading, Rail, Slope, Spot }
import ./journey_table { Entry }
import ./picture { Cell }
import ./plan { Feature, Plan, Refusal, Signal }
import ./sheet { Sheet }

// The features that are still to be named, and what's been typed for the first of them.
pub data Naming { features: List<Feature>, typed: Text = "" }

// A plan to go back or forward to, and where the cursor was.
data Version { plan: Frozen<Plan>, cursor: Spot }

// Each version holds a whole plan, so these bound the memory that a long session takes.
const max_undo_steps = 1000
const max_undo_rails = 2_000_000

pub type Page =
  | diagram
  // The diagram, with the table of journeys below it. That's none if there are too many to list.
  | journeys(Frozen<List<Entry>>?)
  | conflicts
  | briefing(Frozen<List<Text>>)
  | help

pub type App {
  // Frozen, because the event loop copies the App for every key.
  pub readonly sheet: Frozen<Sheet>,
  pub readonly cursor: Spot = Spot { column: 0, row: 0 },
  // While this is true, the cursor paints the work area as it moves.
  pub readonly is_painting: Bool = false,
  // The top left of the part of the picture that's on the screen.
  pub corner: Cell = Cell { x: -6, y: -4 },
  // The reply to the last key, if it needed one.
  pub notice: Text = "",
  // The place in `sheet.listing` of the route that's being looked at.
  pub selected: Size = 0,
  // The place of the one that it's compared with in the table of conflicts.
  pub compared: Size = 0,
  // The row of the table of journeys that's being looked at.
  pub selected_journey: Size = 0,
  pub page: Page = :diagram,
  pub naming: Naming? = none,
  earlier: List<Version> = [],
  later: List<Version> = [],
}

pub fn App.new(plan: Plan) -> App { App { sheet: Frozen.of(Sheet.of(plan)) } }

// The routes may have changed, so the lists go back to the top, where the lost ones are.
fn App.replace_plan(edit self, plan: Plan) {
  @sheet = Frozen.of(Sheet.of(plan))
  @selected = 0
  @compared = 0
}

// The plan can't be edited while the table is open, so it's never out of date.
pub fn App.open_journeys(edit self) {
  @page = :journeys(@sheet.journey_table().map(entries => Frozen.of(entries)))
  @selected_journey = 0
}

fn App.refuse(edit self, refusal: Refusal) { @notice = refusal.message }

// Makes an edit and returns true, or says why it can't be made.
fn App.change(edit self, apply: fn(edit Plan) fails Refusal) -> Bool {
  var changed = copy @sheet.plan
  apply(edit changed) catch refusal {
    @refuse(refusal)
    return false
  }

  if changed == @sheet.plan { return true }

  forget_oldest(edit @earlier, max_undo_steps, max_undo_rails)
  @earlier.push(@version())
  @later.clear()
  @replace_plan(changed)
  true
}

// Makes room for one more version.
fn forget_oldest(edit versions: List<Version>, max_count: Size, max_rails: Size) {
  while versions.size >= max_count or versions.sum(version => version.plan.rails.size) > max_rails {
    _ = versions.remove(0)
  }
}

fn App.version(self) -> Version { Version { plan: Frozen.of(@sheet.plan), cursor: @cursor } }

fn App.restore(edit self, version: Version) {
  @replace_plan(version.plan.value)
  @cursor = version.cursor
  @is_painting = false
}

pub fn App.undo(edit self) {
  version = @earlier.pop() else return @notice.add("There's nothing to undo.")
  @later.push(@version())
  @restore(version)
}

pub fn App.redo(edit self) {
  version = @later.pop() else return @notice.add("There's nothing to redo.")
  @earlier.push(@version())
  @restore(version)
}

fn App.paint(edit self, spots: [Spot]) { _ = @change((edit plan) => plan.paint(spots)) }

// Takes `count` steps, each of so many columns and rows, or as many as the sheet has room for.
pub fn App.move(edit self, columns: Int, rows: Int, count: Size = 1) {
  var passed = List<Spot>()
  for _ in 0..count {
    @cursor = Spot.at(@cursor.column + columns, @cursor.row + rows) else {
      @refuse(:off_sheet)
      break
    }

    passed.push(@cursor)
  }

  if @is_painting { @paint(passed) }
}

// Lays a rail eastward from the cursor, and moves to its far end, so that track can be typed like
// text. The brush paints that rail, and any that the cursor lands on, in the same edit.
pub fn App.lay(edit self, slope: Slope) {
  place: Rail? = if @cursor.is_on_track_row() {
    @cursor.point().rail_toward(:east, slope)
  } else {
    Rail { spot: @cursor, slope }
  }

  rail = place else return @refuse(:off_sheet)
  next = rail.end(:east).spot() else @cursor
  painted: List<Spot> = if @is_painting { [rail.spot, next] } else { [] }
  is_laid = @change((edit plan) => {
    plan.lay(rail)
    plan.paint(painted)
  })

  if is_laid { @cursor = next }
}

pub fn App.erase(edit self) {
  spot = @cursor
  _ = @change((edit plan) => plan.erase(spot))
}

pub fn App.toggle_joint(edit self) {
  spot = @cursor
  _ = @change((edit plan) => plan.toggle_joint(spot))
}

pub fn App.toggle_signal(edit self, heading: Heading) {
  signal = Signal { spot: @cursor, heading }
  _ = @change((edit plan) => plan.toggle_signal(signal))
}

pub fn App.toggle_slip(edit self) {
  point = @cursor.point()
  _ = @change((edit plan) => plan.toggle_slip(point))
}

pub fn App.toggle_brush(edit self) {
  @is_painting = not @is_painting
  if @is_painting { @paint([@cursor]) }
}

pub fn App.toggle_work(edit self) {
  spot = @cursor
  _ = @change((edit plan) => plan.toggle_work(spot))
}

pub fn App.clear_work(edit self) {
  @is_painting = false
  _ = @change((edit plan) => plan.clear_work())
}

pub fn App.start_naming(edit self) {
  features = @sheet.plan.features_in(@cursor)
  if features.is_empty() { return @refuse(:nothing_to_name) }
  @naming = Naming { features }
}

// Applies the name that was typed, if any, and goes on to the next feature at the cursor.
pub fn App.accept_name(edit self) {
  Naming { features, typed } = copy @naming else return
  if not typed.is_empty() and not @change((edit plan) => plan.rename(features[0], typed)) { return }
  @naming = if features.size > 1 { Naming { features: features[1..] } } else { none }
}
