// Examples of the table of conflicts.
import extra/term_ui as ui
import ./typing { Editor, loop_station, panel_rows }

test "the table of conflicts marks each pair of routes, and says why" {
  var editor = Editor.new(loop_station)
  expect editor.press("c").contains("R1 S1 → S3                · X > o X o X X")
  expect editor.press("l").contains("R1 and R2 conflict: both use T2.")
  expect editor.press("l").contains("R1 leads on to R3 at S3.")
  expect editor.press("l").contains("R1 and R4 can be used together.")
  expect editor.press("\x1b c").contains("R1 S1 → S3                X - · > o X X X")
  expect editor.press("lll").contains("R2 and R3 could be used together, but for the work.")
}

test "the table of conflicts can reach the last pair of a long list" {
  var editor = Editor.new("|>-".repeat(60) + "c" + "JL".repeat(8))
  expect editor.press("h").contains("R59 leads on to R60 at S60.")
  expect ui.highlighted_text(editor.frame()).contains("R60 S60 → E2")
}

test "the table shows a lost route and its pairs in red" {
  var editor = Editor.new(loop_station + " c")
  expect editor.colors_of("R6", beside: "S4 → S5") == [:red]
  expect editor.colors_of("-", beside: "S4 → S5") == [:red, :red, :red]
  expect editor.colors_of("S3", beside: "R1 S1") == [:usual]
}

test "the table highlights the pair that it explains" {
  var editor = Editor.new(loop_station + "cll")
  expect ui.highlighted_text(editor.frame()).words().list().join(" ") == "R 3 R1 S1 → S3>"
}

test "the table of conflicts says which rows it shows, unless that's all of them" {
  var editor = Editor.example("")
  expect editor.press("c").contains("Rows 1-15 of 20, columns 1-20 of 20")
  expect editor.press("JJJ").contains("Rows 16-20 of 20, columns 1-20 of 20")

  editor.session.resize((100, 40))
  expect not editor.press("").contains("Rows")
}

test "a route of 400 sections leaves the table of conflicts on the screen" {
  var editor = Editor.new("|>-" + "|-".repeat(400) + "|<-c")
  for (keys, start) in [("", "R1 uses T2 T3"), ("l", "R1 and R2 conflict")] {
    rows = panel_rows(editor.press(keys))
    expect rows[2].ends_with(" · X") and rows[3].ends_with(" X ·")

    // The line has the seven rows above the key.
    expect rows[rows.size - 8].starts_with(start) and rows[rows.size - 2].ends_with("…")
    expect rows[rows.size - 1]
      == "X conflict  o can be used together  - one is lost  > leads on to  < follows"
  }
}
