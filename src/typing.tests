// Helpers that let a test draw a station as a planner would, by typing, and read what's shown.
import json
import extra/term_ui as ui
import extra/tui
import ./app { App }
import ./briefing
import ./model { Place }
import ./plan { Plan }
import ./sheet { Sheet }
import ./view

pub type Editor { pub app: App, pub session: ui.Session, pub save_warning: Text? = none }

pub fn Editor.open(plan: Plan, columns: Int, rows: Int) -> Editor {
  Editor { app: App.new(plan), session: ui.Session.new((columns, rows)) }
}

pub fn Editor.new(keys: Str) -> Editor {
  var editor = Editor.open(Plan.new(), 80, 24)
  _ = editor.press(keys)
  editor
}

pub const example_station: [u8] = embed "../examples/alby.json"

// Opens the example, in which T8 is closed, and types the keys.
pub fn Editor.example(keys: Str) -> Editor {
  var editor = Editor.open(json.decode_saved<Plan>(example_station), 80, 24)
  _ = editor.press(keys)
  editor
}

// Returns the briefing as it would be printed at 01:30 on 1970-01-01.
pub fn briefing_of(sheet: Sheet, station: Str = "alby") -> Text {
  briefing.text(sheet, station, Moment.epoch() + 90m) else panic("there are too many routes")
}

pub fn Editor.briefing(self) -> Text { briefing_of(@app.sheet.value) }

pub fn Editor.frame(edit self) -> tui.Frame {
  @session.render((edit provider) => with ui.View = edit provider {
    _ = view.show(edit @app, @save_warning)
  })
}

// Types the keys, and returns the text on the screen.
pub fn Editor.press(edit self, keys: Str) -> Text {
  @session.send_keys(keys, uses_alt: false)
  @frame().text()
}

// Returns what the screen shows at each place of the diagram.
pub fn Editor.cells(edit self) -> Map<Place, (Char, tui.Style)> {
  var cells = Map<Place, (Char, tui.Style)>()
  for row, runs in @frame().runs() {
    letters =
      runs.flat_map(run => with_slashes(run.text).char_list().map(letter => (letter, run.style)))
    for column, cell in letters {
      // The panel's border takes a row and a column.
      cells[Place { x: @app.corner.x + column - 1, y: @app.corner.y + row - 1 }] = cell
    }
  }

  cells
}

// Returns the colors that a word has on the screen, in lines that have `beside`.
pub fn Editor.colors_of(edit self, word: Str, beside: Str = "") -> List<tui.Color> {
  lines = @frame().runs().filter(runs => runs.map(run => run.text).join("").contains(beside))
  runs = lines.flat_map(runs => runs.filter(run => run.text.words().has(word)))
  runs.map(run => run.style.color)
}

// Returns the track and the names that light up in this color, from top to bottom.
pub fn Editor.lit_in(edit self, color: tui.Color) -> Text {
  lit = tui.Style { color, reverse: true }
  runs = @frame().runs().flat_map(runs => runs.filter(run => run.style == lit))
  runs.map(run => run.text).join(" ")
}

// Returns the rows inside the screen's panels, without borders, scroll bars or trailing spaces.
pub fn panel_rows(screen: Str) -> List<Text> {
  rows = screen.lines().filter(line => line.starts_with("│"))
  rows.map(row => Text(row.replace("│", "").replace("┃", "").trim_end()))
}

// Returns the row of each route or journey in whichever table is shown, with single spaces.
pub fn table_rows(screen: Str) -> List<Text> {
  panel_rows(screen)
    .filter(row => row.contains(" → ") and not row.starts_with(" ") and not row.contains("From"))
    .map(row => row.words().list().join(" "))
}

// Makes the screen tall enough for the whole table, and returns its rows.
pub fn Editor.whole_table(edit self) -> List<Text> {
  @session.resize((80, 70))
  table_rows(@press(""))
}

// Returns the names of the routes that have this status in the list.
pub fn Editor.routes_with(edit self, status: Str) -> Text {
  @whole_table().filter(row => row.contains(status)).map(row => row.cut(' ').0).join(" ")
}

pub fn screen_after(keys: Str) -> Text {
  var editor = Editor.new(keys)
  editor.frame().text()
}

pub fn drawn(keys: Str) -> Plan { Editor.new(keys).app.sheet.plan }

// Source code can't hold the diagonals, so tests write / for a rising one and ` for a falling one.
pub fn with_slashes(text: Str) -> Text { text.replace("\u{2571}", "/").replace("\u{2572}", "`") }

pub fn picture_of(keys: Str) -> Text {
  with_slashes(Editor.new(keys).app.sheet.picture.strips(200).join("\n"))
}

// A line with three eastbound signals, each at a joint. The cursor ends just past its east end.
pub const three_routes = "--|>--|>--|>--"

// A single line with a passing loop below it, and signals both ways. The cursor ends on the loop.
pub const loop_station = `---|>-----|<------|>-----|<---HHh\--|<------|>---/jjhhhhhhh`

// One signal before 14 loops, which makes 16,384 routes. The signal is placed last, since each key
// after it would trace them all.
pub fn maze() -> Plan { drawn("-" + `---hh\/`.repeat(14) + "H".repeat(5) + "hhh>") }

// 70 sidings that join a line, and then `exits` that leave it. Each pair of ends has a journey.
pub fn comb(exits: Size) -> Plan { drawn(`--kkh\`.repeat(70) + "/jjh--".repeat(exits)) }
