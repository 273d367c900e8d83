// Follows the unfinished last line of the child's output: where it ends, and whether it's a prompt.
import unicode
import ./keys { escape }
import ./output { Piece }

// A longer line is taken for output and not a prompt, so that it needn't be kept.
const max_prompt_bytes = 4096
const max_pen_bytes = 256

pub const plain_style = "\u{1b}[0m"

pub type Columns = Int where it >= 1

// A place on the screen. Rows count from the one where the tail starts. When a row has just been
// filled, `column` is one past its end, since a terminal doesn't wrap until it gets more text.
pub data Spot { row: Int = 0, column: Int = 0 }

pub fn Spot.after(self, text: Str, columns: Columns) -> Spot {
  var spot = self
  if text.bytes.is_ascii() {
    end = @column + text.size
    wraps = max(end - 1, 0) / columns
    return Spot { row: @row + wraps, column: end - wraps * columns }
  }

  for grapheme in unicode.graphemes(text) {
    width = unicode.display_width(grapheme)
    if spot.column + width > columns { spot = Spot { row: spot.row + 1 } }
    spot.column += width
  }

  spot
}

pub fn Spot.tab_width(self, columns: Columns) -> Int { min(8 - @column % 8, columns - @column) }

// `styled` is `plain` with its colors. It has no other sequence, so it's safe to print again.
pub data Prompt { plain: Text = "", styled: Text = "" }

// The columns of a row outside which it's blank.
pub data Ink { from: Int = 0, to: Int = 0 }

fn Ink.add(edit self, from: Int, to: Int) {
  if from >= to { return }
  self = if @to == 0 { Ink { from, to } } else { Ink { from: min(@from, from), to: max(@to, to) } }
}

fn Ink.erase(edit self, from: Int, to: Int) {
  if from <= @from { @from = max(@from, to) } else if to >= @to { @to = min(@to, from) }
  if @from >= @to { self = Ink {} }
}

pub data Tail {
  end: Spot = Spot {},
  line: Prompt? = Prompt {},  // none once it's not known in full, or has been answered
  starts_row: Bool = true,    // otherwise `line` is only the end of what's on the row
  ink: Ink = Ink {},          // of the cursor's row
  pen: Text = "",             // the sequences that have set the current colors
}

// A prompt ends in a space or a symbol. A full stop is a sentence or a sign of progress, except
// in the prompt for a line that's continued.
pub fn Tail.prompt(self) -> Prompt? {
  line = try @line
  if line.plain == "... " { return line }
  var rest = line.plain.trim_end()
  last = try rest.next_back()
  if last is '.' | '…' { return none }
  if line.plain.ends_with(" ") or unicode.is_punctuation_or_symbol(last) { line } else { none }
}

// Whether the cursor has gone back over text that's still on the screen.
pub fn Tail.is_over_text(self) -> Bool { @end.column < @ink.to }

pub fn Tail.is_blank(self) -> Bool { @end.column == 0 and not @is_over_text() }

pub fn Tail.add(edit self, piece: Piece, columns: Columns) {
  column = min(@end.column, columns - 1)
  match piece {
    :text(text) => @add_text(text, columns)
    :control('\t') => @pass(" ".repeat(max(min(8 - column % 8, columns - 1 - column), 0)), columns)
    :control('\r') => @move_along(0)
    :control('\n' | 0x0b | 0x0c) => @jump(column)
    :control(0x08) => @back_up()
    :command(parameters, 'm') => @set_style(parameters)
    :command("" | "0", 'J' | 'K') => @ink.erase(column, columns)
    :command("1", 'J' | 'K') => @ink.erase(0, column + 1)
    :command("2", 'J' | 'K') => @ink = Ink {}
    :command(_, 'A' | 'B' | 'd') => @jump(column)
    :command(_, 'E' | 'F') | :short_command('c' | 'E') => @jump(0)
    :command(count, 'C') => @move_along(min(column + distance(count), columns - 1))
    :command(count, 'D') => @move_along(max(column - distance(count), 0))
    :command(place, 'G') => @move_along(min(distance(place), columns) - 1)
    :command(place, 'H' | 'f') => @jump(min(distance(place.cut(';').1 else ""), columns) - 1)
    :control(_) | :command(_, _) | :short_command(_) | :other => {}
  }
}

// As on a terminal, a number that's missing or 0 means 1.
fn distance(parameter: Str) -> Int { max(Int(u16.of(parameter.to_int() else 1) else 0xffff), 1) }

// Starts a new tail at this column of a row that's taken to be blank.
pub fn Tail.jump(edit self, column: Int) {
  @move_along(column)
  @ink = Ink {}
}

fn Tail.move_along(edit self, column: Int) {
  @end = Spot { column }
  if column == 0 { @restart() } else { @line = none }
}

// Starts a new line at the cursor, whatever is before it on the row.
pub fn Tail.restart(edit self) {
  @line = Prompt { styled: @pen }
  @starts_row = @end == Spot {}
}

fn Tail.add_text(edit self, text: Str, columns: Columns) {
  start = @end
  @pass(text, columns)
  if @end.row > start.row { @ink = Ink {} }
  from = if @end.row > start.row { 0 } else { start.column }
  @ink.erase(from, @end.column)
  @ink.add(from, @end.column - (text.size - text.trim_end().size))
}

fn Tail.pass(edit self, text: Str, columns: Columns) {
  @end = @end.after(text, columns)
  @keep(text, text)
}

fn Tail.keep(edit self, plain: Str, styled: Str) {
  edit line = @line else return
  if line.styled.size + styled.size > max_prompt_bytes {
    @line = none
  } else {
    line.plain.add(plain)
    line.styled.add(styled)
  }
}

fn Tail.back_up(edit self) {
  if @end.column == 0 { return }
  @end.column -= 1
  edit line = @line else return
  if line.plain.is_empty() { return }
  if line.plain.pop() is not some(last)
      or line.styled.pop() != last
      or unicode.char_width(last) != 1 {
    @line = none
  }
}

fn Tail.set_style(edit self, parameters: Str) {
  if not parameters.bytes.all(byte => byte.is_digit() or byte is ';' | ':') { return }
  sequence = "\u{1b}[{parameters}m"
  @keep("", sequence)
  if parameters.cut(';').0 is "" | "0" | "00" { @pen.clear() }
  @pen.add(sequence)

  // Later sequences override earlier ones, so the oldest matter least.
  while @pen.size > max_pen_bytes { @pen = copy @pen[1 + @pen.bytes[1..].find_or_end(escape)..] }
}

// Terminals wrap their lines again when their width changes.
pub fn Tail.resize(edit self, columns: Columns) {
  was_over_text = @is_over_text()
  @end = if @line is some(line) and @starts_row {
    Spot {}.after(line.plain, columns)
  } else {
    Spot { column: min(@end.column, columns) }
  }

  @ink = Ink { to: if was_over_text { columns } else { @end.column } }
}
