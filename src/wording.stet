// The phrases that the screen and the briefing share. Each is a list of items, which the screen
// puts on one line, and the briefing wraps.

// A name, which may have spaces, and what belongs right after it, such as a comma.
pub data Item { name: Text, suffix: Text = "" }

pub fn Item.text(self) -> Text { @name + @suffix }

pub fn items_of(names: [Text]) -> List<Item> { names.map(name => Item { name }) }

pub fn one_line(items: [Item]) -> Text {
  var line = ""
  for index, item in items {
    if index > 0 { line.push(' ') }
    line.add(item.name)
    line.add(item.suffix)
  }

  line
}

// Puts a comma after each item but the last, which gets `ending`.
pub fn punctuated(take items: List<Item>, ending: Str = "") -> List<Item> {
  last = items.size - 1
  for index, edit item in items {
    item.suffix.add(if index < last { "," } else { ending })
  }

  items
}

pub fn from_to(start: Str, destination: Str) -> List<Item> {
  [Item { name: start, suffix: " →" }, Item { name: destination }]
}

// A dash stands for nothing, so that a cell or a detail is never blank.
pub fn or_dash(take items: List<Item>) -> List<Item> {
  if items.is_empty() { [Item { name: "-" }] } else { items }
}

// A few words, and then the items that they introduce.
pub data Paragraph { heading: Text, items: List<Item> }

pub fn Paragraph.text(self) -> Text { "{@heading} {one_line(@items)}" }

pub const too_many = "too many to list"
