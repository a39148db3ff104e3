import ./grid { Coordinate }
import ./typing { drawn }

fn count(keys: Str) -> Size { Sections.of(drawn(keys)).count }

fn section_at(keys: Str, column: Coordinate, row: Coordinate) -> Section {
  Sections.of(drawn(keys)).at(Point { column, row })
}

test "each joint on a line adds a section" {
  expect count("") == 0
  expect count("-----") == 1
  expect count("--|--|--") == 3
  expect count("--||--") == 1
}

test "sections are numbered from the west, whatever order they're drawn in" {
  keys = "LL--HH--|--"
  expect [2, 5, 16].map(column => section_at(keys, Coordinate(column), 0)) == [0, 1, 2]
}

test "a crossover makes two lines one section until it has a joint" {
  crossover = `----jjhhhh----kkhh\hk`
  expect count(crossover) == 1
  expect count(crossover + "|") == 2
}

test "one joint on a loop doesn't divide it" { expect count(`------hhhhh\-|-/`) == 1 }

test "rails that cross in a spot share a section, even at a joint" {
  expect count(`\h/`) == 1
  keys = `\h/hj|`
  expect count(keys) == 2
  expect section_at(keys, 0, 0) == section_at(keys, 1, 0)
  expect section_at(keys, 0, 2) == section_at(keys, 1, 2)
}
