import ./model { Place }
import ./random_plans { Shape, random_plan }
import ./sheet { Sheet }
import ./typing { Editor, picture_of, with_slashes }

test "typed rails join up into a line" {
  expect picture_of(`--\--//-`) == """
                     ╭─■ E2
                    /
    E1 ■───╮       /
            `  ┌T1/
             ╰───╯
    """
}

test "a switch is named on the side that its branch leaves free" {
  expect picture_of(`------hhhhh\--/`) == """
         ┌P1   P2┐
    E1 ■─●───T1──●─■ E2
          `     /
           ╰───╯
    """
}

test "two sloping rails can cross in one spot" {
  expect picture_of(`\h/`) == """
         ┌T1
    E1 ■ ■ E4
        ╳
    E3 ■ ■ E2
    """
}

test "an empty plan has no picture" { expect picture_of("") == "" }

test "a section is named on its track, or beside it if it's short" {
  expect picture_of("------|-|-") == """
                     ┌T2
    E1 ■─────T1─────╫─╫■ E2
                       └T3
    """
}

test "a signal points the way it faces, and is solid at a joint" {
  expect picture_of("-|>---|<---|<>--->-") == """
         ┌T1 ←S2┐  ←S3┐
    E1 ■──►──T2─◄──T3─◆──T4─▷■ E2
          └S1→        └S4→  └S5→
    """
}

test "the work area and the rest of its section have symbols of their own" {
  expect picture_of("-|--------|-hhhwhw").contains("■──╫══════T2═▓▓▓═══╫■")
}

test "paint shows on a sloping rail" {
  expect picture_of(`-\-hhk `) == """
    E1 ■═╮
          ▓┌T1
           ╰═■ E2
    """
}

test "a painted joint has paint on both sides, and closes both sections" {
  expect Editor.new("---|---hhh ").app.sheet.closure.sections == Set.of([0, 1])
  expect picture_of("---|---hhh ") == """
                 ┌T2
    E1 ■══T1═▓╫▓═══■ E2
    """
}

test "a painted joint on a sloping rail has paint on both sides too" {
  expect picture_of(`-\-hhk| `) == """
         ┌T1
    E1 ■═╮
         ▓╪▓ ┌T2
           ╰═■ E2
    """
}

test "paint never hides a switch or a track end, and covers a signal that's between two" {
  expect picture_of(">--hh ").contains("■▷▓═")
  expect picture_of("> ").contains("■▓■")
  expect picture_of(`>--h\hkkh `).contains("■▓●")
}

test "a name in wide letters shows that it's cut, even if the edge is inside a letter" {
  sheet = Editor.new(">n東京駅\r\r").app.sheet
  var frame = tui.Frame.new((each(3, 4), 1))
  sheet.picture.draw(edit frame, Cell { x: each(3, 4), y: 1 }, _ => tui.Style {})
  expect frame.text().starts_with("…") and frame.text().trim_end().ends_with("…")
}

test "closed sloping track is shaded, on the screen and in the briefing" {
  var editor = Editor.new(`--|>--h \\\--|>--`)
  for shown in [editor.press(""), editor.briefing().cut_text("Key").0] {
    expect shown.count("░") == 5 and not with_slashes(shown).contains("`") and shown.contains("╰═")
  }

  expect editor.briefing().contains("═ ░ rest of a closed section")
}

test "sloping track is only shaded in a closed section" {
  var editor = Editor.example("Wjj" + "l".repeat(8) + " ")
  expect editor.briefing().contains("Closed sections: T5\n")

  diagram = with_slashes(editor.app.sheet.picture.strips(200)[0])
  expect diagram.count("░") == 1 and diagram.count("/") == 0 and diagram.count("`") == 2
}

test "names never hide each other, or any track that isn't plain" (seed: u64) {
  sheet = Sheet.of(random_plan(each(Shape.all), seed))
  var shown = Map<Place, Char>()
  for mark in sheet.picture.marks {
    for offset, letter in mark.text.char_list() {
      place = Place { x: mark.cell.x + offset, y: mark.cell.y }
      if shown.get(place) is some(under) { expect under is '─' | '═' or under == letter }
      shown[place] = letter
    }
  }
}

test "joints and signals show through the paint, on the screen and in the briefing" {
  track = "E1 ■▓▓▓▓▓▓►▓▓▓▓▓╫▓▓▓▓▓◁▓▓▓▓▓►▓"
  var editor = Editor.new("---|>---|---<---|>---")
  screen = editor.press("hhhwHHw")
  expect screen.contains(track) and screen.contains("3 of 3 lost")

  printed = editor.briefing()
  expect printed.contains(track) and printed.contains("LOST ROUTES: 3 of 3")
}
