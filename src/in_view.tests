// The diagram scrolls to the selected route or journey.
import ./typing { Editor, with_slashes }

// Returns the track that's lit in the diagram, from top to bottom, without any names.
fn Editor.lit_track(edit self) -> Text {
  runs = @frame().runs().flat_map(runs => runs.filter(run => run.style.reverse))
  lit = runs.filter(run => run.style.color is :green | :red).map(run => run.text).join("")
  letters = with_slashes(lit).char_list().filter(letter => "─/`╭╮╰╯∧∨●■►▷◁".contains("{letter}"))
  letters.map(letter => "{letter}").join("")
}

test "in a ladder of seven long sidings, some of each route and each journey is lit" {
  siding = "-".repeat(64)
  var editor = Editor.new("--|>-" + (siding + "H".repeat(8) + `\`).repeat(6) + siding)
  (key, count) = each(("\t", 7), ("t", 14))
  expect editor.press(key).contains(if key == "t" { "0 of 14 cut" } else { "Routes: 7 " })
  for _ in 0..count {
    expect not editor.lit_track().is_empty()
    _ = editor.press("j")
  }
}

test "some of a route is lit, though the middle of a box around it is bare" {
  var editor = Editor.new("--|>-" + `\`.repeat(12) + "-".repeat(70) + "|>--\t")
  expect not editor.lit_track().is_empty()
}
