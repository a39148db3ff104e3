import ./typing { Editor }

test "with T8 closed, four of the example's available routes have no way in" {
  printed = Editor.example("").briefing()
  expect printed.contains("""
    Signals with no route left: S7
    Routes with no way in: R9, R10, R17, R18
    Routes with no way on: none

    """)
  expect printed.contains("AVAILABLE ROUTES: 16 of 20")
}

test "with T7 closed, the routes out of it have no way in" {
  var editor = Editor.example("WjjLLh ")
  expect editor.routes_with("no way in") == "R8 R16"
}

test "with T1 closed, no eastbound route is lost, but those from West have no way in" {
  var editor = Editor.example("Wjj ")
  expect editor.routes_with("LOST") == "R15 R16 R18 R20"
  expect editor.routes_with("no way in") == "R1 R2 R3 R4 R7 R8"
  expect editor.routes_with("no way on") == "R11 R13"
}

test "work before the only signal strands its routes, and loses none" {
  var editor = Editor.new(`---|>---hhhhh\-|>--kkHllll `)
  expect editor.routes_with("no way in") == "R1 R2"
  expect editor.briefing().contains("AVAILABLE ROUTES: 2 of 2")
}

test "a route that lacks both is listed as having no way in, and printed on both lines" {
  var editor = Editor.new("--|>--|>--h Hlll ")
  expect editor.routes_with("no way in") == "R1" and editor.routes_with("no way on") == ""
  expect editor.briefing().contains("no way in: R1\nRoutes with no way on: R1\n")
}

test "a stranded route can still be used with another, in the list and in the table" {
  var editor = Editor.example("\t" + "j".repeat(4))
  expect editor.routes_with("compatible").contains("R9 R10")
  expect editor.press("c" + "l".repeat(10)).contains("R1 and R9 can be used together.")
}
