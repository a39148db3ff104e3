// The state of the editor, and what the planner can do to it. It uses no ports.
import ./grid { Rail, Slope, Spot }
import ./picture { Cell, Picture }
import ./plan { Plan, Refusal }
import ./sections { Sections }

// A plan, and all that's worked out from it.
pub data Sheet { plan: Plan, sections: Sections, picture: Picture }

pub type App {
  // Frozen, because the event loop copies the App for every key.
  pub readonly sheet: Frozen<Sheet>,
  pub readonly cursor: Spot = Spot { column: 0, row: 0 },
  // The top left of the part of the picture that's on the screen.
  pub corner: Cell = Cell { x: -6, y: -4 },
  // The reply to the last key, if it needed one.
  pub notice: Text = "",
}

fn Sheet.of(plan: Plan) -> Sheet {
  sections = Sections.of(plan)
  Sheet { plan, sections, picture: Picture.of(plan, sections) }
}

pub fn App.new(plan: Plan) -> App { App { sheet: Frozen.of(Sheet.of(plan)) } }

fn App.refuse(edit self, refusal: Refusal) { @notice = refusal.message }

// Makes an edit and returns true, or says why it can't be made.
fn App.change(edit self, apply: fn(edit Plan) fails Refusal) -> Bool {
  var changed = copy @sheet.plan
  apply(edit changed) catch refusal {
    @refuse(refusal)
    return false
  }

  if changed != @sheet.plan { @sheet = Frozen.of(Sheet.of(changed)) }
  true
}

pub fn App.move(edit self, columns: Int, rows: Int) {
  @cursor = Spot.at(@cursor.column + columns, @cursor.row + rows) else return @refuse(:off_sheet)
}

// Lays a rail eastward from the cursor, and moves to its far end, so that track can be typed like
// text.
pub fn App.lay(edit self, slope: Slope) {
  place: Rail? = if @cursor.is_on_track_row() {
    @cursor.point().rail_toward(:east, slope)
  } else {
    Rail { spot: @cursor, slope }
  }

  rail = place else return @refuse(:off_sheet)
  if @change((edit plan) => plan.lay(rail)) and rail.end(:east).spot() is some(next) {
    @cursor = next
  }
}

pub fn App.erase(edit self) {
  spot = @cursor
  _ = @change((edit plan) => plan.erase(spot))
}

pub fn App.toggle_joint(edit self) {
  spot = @cursor
  _ = @change((edit plan) => plan.toggle_joint(spot))
}

pub fn App.toggle_slip(edit self) {
  point = @cursor.point()
  _ = @change((edit plan) => plan.toggle_slip(point))
}
