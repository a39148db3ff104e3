import ./typing { picture_of }

test "typed rails join up into a line" {
  expect picture_of(`--\--//-`) == """
                  ╭─■
                 /
    ■───╮       /
         `     /
          ╰───╯
    """
}

test "two sloping rails can cross in one spot" { expect picture_of(`\h/`) == "■ ■\n ╳\n■ ■" }

test "an empty plan has no picture" { expect picture_of("") == "" }
