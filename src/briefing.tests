import ./typing { Editor, loop_station, with_slashes }

fn briefing_after(keys: Str) -> Text { with_slashes(Editor.new(keys).briefing()) }

test "the briefing has the closure, the diagram, the journeys and both lists of routes" {
  expect briefing_after(loop_station + "whhw") == """
    WORK BRIEFING: alby
    Printed 1970-01-01 01:30 UTC

    Closed sections: T4
    Switches in them: none
    Signals with no route left: none
    Routes with no way in: R4, R8
    Routes with no way on: none

                 ┌P1 ←S2┐                  ←S4┐
    E1 ■───T1─►──●───T2─◄──────T3───►───T5─●──◄─T6─■ E2
              └S1→`  ←S5┐           └S3→  /└P2
                   ╰────◄═▓▓▓▓▓══T4═►────╯
                                    └S6→

    {key}

    JOURNEYS: 0 of 2 cut, 0 diverted
    Status  From → to  Ways open  By
    open    E1 → E2    1 of 2     R1 R3
    open    E2 → E1    1 of 2     R5 R7

    LOST ROUTES: 2 of 8
    Route  From → to  Switches  Sections
    R2     S1 → S6    P1:R      T2 T4
    R6     S4 → S5    P2:R      T5 T4

    AVAILABLE ROUTES: 6 of 8
    Route  From → to  Switches  Sections
    R1     S1 → S3    P1:N      T2 T3
    R3     S3 → E2    P2:N      T5 T6
    R4     S6 → E2    P2:R      T5 T6
    R5     S4 → S2    P2:N      T5 T3
    R7     S2 → E1    P1:N      T2 T1
    R8     S5 → E1    P1:R      T2 T1

    """
}

test "a wide station is printed in parts, and no name is cut in two" {
  printed = briefing_after("|>---".repeat(40))
  expect printed.contains("Part 4 of 4")
  for number in 1..=40 { expect printed.contains("S{number}→") }
}

test "unprotected work is warned of, though it loses no route" {
  printed = briefing_after("--- h ")
  expect printed.contains("LOST ROUTES: 0 of 0") and printed.contains("Warning: no signal")
}

test "a name that has no room in the diagram is listed below it" {
  printed = briefing_after("<>l<>l<>l<>l<>")
  expect printed.contains("No room to label: ") and printed.contains("S4→ (column 1, row 0)")

  // The rulers let a reader find it.
  expect printed.contains("\n        0         5  ")
    and printed.contains("\n   0 E1 ■◇─◇─◇─◇─◇■ E2\n")
}

test "a long list is wrapped" {
  lines = listing("Closed", List.filled_by(40, number => "T{number}")).lines()
  expect lines.size == 3 and lines.all(line => line.size <= page_width)
  expect lines.join("").count("T") == 40
}

test "the summary names the closed switches and the signals that can't be cleared" {
  expect briefing_after(loop_station + "hhhh ")
    .contains("Closed sections: T2\nSwitches in them: P1\nSignals with no route left: S1, S2, S5\n")
}

test "the summary names every closed section, and switches that face either way" {
  expect briefing_after(loop_station + "hhhh Ll ")
    .contains("Closed sections: T2, T5\nSwitches in them: P1, P2\n")
}

test "T24 isn't printed as T2 where a part ends in the middle of it" {
  expect briefing_after("|>---".repeat(40)).contains("─T23─►─T…\n")
}

test "a name that's longer than the overlap of two parts is whole in one of them" {
  printed = briefing_after("|>---".repeat(9) + "|>nPlatform 2 Up Starter\r" + "-".repeat(20))
  expect printed.contains("└Platform 2 Up Starter→")
}

const ladder = "--|>--" + `-|---hhhh\-|-`.repeat(8) + "-|---"

test "a ladder of nine tracks fits the page, with all of its last route" {
  printed = briefing_after(ladder)
  expect printed.lines().filter(line => line.char_count() > 76).is_empty()

  last_route = printed.cut_text("\nR9 ").1 else panic("R9 isn't printed")
  expect last_route.words().list()[3..].join(" ")
    == "P1:R P2:R P3:R P4:R P5:R P6:R P7:R P8:R T2 T4 T6 T8 T10 T12 T14 T16 T18 T19"
}

test "what doesn't fit its column goes on below, under the same title" {
  expect briefing_after(ladder).cut_text("\nR8 ").1 == """
        S1 → E9    P1:R P2:R P3:R P4:R P5:R P6:R P7:R P8:N  T2 T4 T6 T8 T10
                                                               T12 T14 T16 T17
    R9     S1 → E10   P1:R P2:R P3:R P4:R P5:R P6:R P7:R P8:R  T2 T4 T6 T8 T10
                                                               T12 T14 T16 T18
                                                               T19

    """
}

test "a name of 74 columns is whole, and a wider one is broken between letters" {
  fitting = "東".repeat(37)
  expect briefing_after("->n{fitting}\r-").contains("\nR1\n  {fitting}\n")
  expect briefing_after("->n{fitting}京\r-").contains("\nR1\n  {fitting}\n       京 → E2 ")
}
