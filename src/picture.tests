import ./typing { picture_of }

test "typed rails join up into a line" {
  expect picture_of(`--\--//-`) == """
                     ╭─■ E2
                    /
    E1 ■───╮       /
            `     /
             ╰───╯
    """
}

test "a switch is named on the side that its branch leaves free" {
  expect picture_of(`------hhhhh\--/`) == """
         P1      P2
    E1 ■─●───────●─■ E2
          `     /
           ╰───╯
    """
}

test "two sloping rails can cross in one spot" {
  expect picture_of(`\h/`) == """
    E1 ■ ■ E4
        ╳
    E3 ■ ■ E2
    """
}

test "an empty plan has no picture" { expect picture_of("") == "" }
