// Breaks the line being edited into the rows that it takes on the screen.
import unicode
import ./line { Line }
import ./tail { Columns, Spot }

pub data Window { columns: Columns, rows: Int }

// Every row but the last reaches the right edge, so the terminal wraps them by itself and knows
// that they're one line. The cursor's row is an index into `rows`.
pub data Layout { rows: List<Text>, cursor: Spot }

// A row beneath the line.
pub data Hint { items: List<Text>, chosen: Size? = none }

const dim = "\u{1b}[0;2m"
const highlighted = "\u{1b}[0;7m"
const gap = "  "

// Shows as many items as fit, always with the chosen one. The last column is left free, so that the
// row can't wrap.
pub fn Hint.row(self, columns: Columns) -> Text {
  var row = "", room = columns - 1
  for index, item in @items {
    if unicode.display_width(item) > room and not row.is_empty() {
      if @chosen is not some(chosen) or chosen < index { break }
      row.clear()
      room = columns - 1
    }

    text = unicode.truncate(item.replace("\t", " "), room)
    if not row.is_empty() { row.add(dim + gap) }
    row.add(if @chosen == index { highlighted } else { dim })
    row.add(text)
    room -= unicode.display_width(text) + gap.size
  }

  row
}

type Typesetter { columns: Columns, column: Int, done: List<Text> = [], row: Text = "" }

// Lays out a line that starts at this column.
pub fn wrap(line: Line, column: Int, columns: Columns) -> Layout {
  var setter = Typesetter { columns, column }
  setter.add(line.before)
  setter.make_room(max(unicode.display_width(unicode.first_graphemes(line.after, 1)), 1))
  cursor = Spot { row: setter.done.size, column: setter.column }
  setter.add(line.after)
  Layout { rows: setter.done + [setter.row], cursor }
}

fn Typesetter.add(edit self, text: Str) {
  for grapheme in unicode.graphemes(text) {
    if grapheme == "\t" {
      @make_room(1)
      @pad_to(min(@column + 8 - @column % 8, @columns))
    } else {
      // An accent with no letter gets a blank of its own. On the prompt, it couldn't be erased.
      width = unicode.display_width(grapheme)
      @make_room(max(width, 1))
      if width == 0 { @row.push(' ') }
      @row.add(grapheme)
      @column += max(width, 1)
    }
  }
}

fn Typesetter.pad_to(edit self, column: Int) {
  while @column < column {
    @row.push(' ')
    @column += 1
  }
}

fn Typesetter.make_room(edit self, width: Int) {
  if @column + width <= @columns { return }
  @pad_to(@columns)
  @done.push(replace(edit @row, ""))
  @column = 0
}

// Cuts the layout down to the rows around the cursor, since a row that has scrolled off the screen
// can't be erased. The first row keeps its place beside the prompt, and says if rows are left out.
pub fn Layout.fit(take self, height: Int, first_row_width: Int) -> Layout {
  require height >= 2

  if @cursor.row < height {
    return Layout { rows: copy @rows.first_items(height), cursor: @cursor }
  }

  marker: List<Text> = ["...".first_bytes(first_row_width).pad_end(first_row_width)]
  Layout {
    rows: marker + @rows[@cursor.row + 2 - height..@cursor.row + 1],
    cursor: Spot { row: height - 1, column: @cursor.column },
  }
}
