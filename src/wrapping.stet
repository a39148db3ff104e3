// Fits lists and tables of names to the printed page. What doesn't fit goes on in indented lines.
import unicode
import ./wording { Item, Paragraph }

// This fits a page or a terminal of 80 columns.
pub const page_width = 76

const indent = 2

// Returns the item whole, or in pieces if it's too wide for an indented line.
fn pieces_of(item: Item) -> List<Text> {
  if fits_a_line(item.text()) { return [item.text()] }

  var pieces: List<Text> = [""]
  for next in item.name.char_list().map(letter => "{letter}") + [item.suffix] {
    edit piece = pieces[pieces.size - 1]
    if fits_a_line(piece + next) { piece.add(next) } else { pieces.push(next) }
  }

  pieces
}

fn fits_a_line(text: Str) -> Bool { indent + unicode.display_width(text) <= page_width }

// `column` is the width of the last line.
type Lines { text: Text, column: Int }

fn Lines.new(first: Str) -> Lines { Lines { text: first, column: unicode.display_width(first) } }

fn Lines.break_line(edit self) {
  @text.add("\n")
  @column = 0
}

// Adds the items between two columns of the page. One that's too wide for that runs over on the
// right, and if need be on the left.
fn Lines.fill(edit self, items: [Item], start: Int, end: Int) {
  for piece in items.flat_map(pieces_of) {
    width = unicode.display_width(piece)
    var at = max(start, @column + 1)
    if at + width > (if at == start { page_width } else { end }) {
      if @column > 0 { @break_line() }
      at = min(start, page_width - width)
    }

    @text.add(" ".repeat(at - @column) + piece)
    @column = at + width
  }
}

// Returns the paragraph in as many lines as it needs. Its heading has to fit on the first.
pub fn wrapped(paragraph: Paragraph) -> Text {
  var lines = Lines(paragraph.heading)
  lines.fill(paragraph.items, indent, page_width)
  lines.text
}

// A row of a table. Only its label starts at the margin.
pub data Row { label: Text, cells: List<List<Item>> }

fn Row.texts(self) -> List<Text> { [@label] + @cells.map(cell => wording.one_line(cell)) }

const column_gap = 2

// A column isn't made narrower than this. The page has room for three, and the labels.
const narrow_column = 16

// Returns the widths of a table's columns. Those on the right are the first to be narrowed.
fn column_widths(rows: [List<Text>]) -> List<Int> {
  var widths: List<Int> = List.filled(rows[0].size, 0)
  for row in rows {
    for index, text in row {
      widths[index] = max(widths[index], unicode.display_width(text))
    }
  }

  for index in reverse 0..widths.size {
    excess = widths.sum() + column_gap * (widths.size - 1) - page_width
    widths[index] -= max(0, min(excess, widths[index] - narrow_column))
  }

  widths
}

// A cell starts on the line where the one before it ends, or below, so a row still reads in order.
fn Row.wrapped(self, widths: [Int]) -> Text {
  var lines = Lines(@label), start = widths[0] + column_gap
  for index, cell in @cells {
    if lines.column + column_gap > start { lines.break_line() }
    end = start + widths[index + 1]
    lines.fill(cell, start, end)
    start = end + column_gap
  }

  lines.text
}

pub fn table_of(rows: [Row]) -> Text {
  texts = rows.map(row => row.texts())
  plain = unicode.format_table(texts, []).trim_end()
  if plain.lines().all(line => unicode.display_width(line) <= page_width) { return plain }

  widths = column_widths(texts)
  rows.map(row => row.wrapped(widths)).join("\n")
}
