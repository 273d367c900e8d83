// Shares the user's screen between the child's output and the line being edited. The line is drawn
// after the output, and is erased again before any more output is shown.
import ./layout { Layout, Window }
import ./line { Line }
import ./output
import ./tail { Prompt, Spot, Tail }

const erase_row = "\u{1b}[K"
const erase_below = "\u{1b}[J"

// What the wrapper has added to the screen.
type Drawing { line: Line, cursor: Spot, has_more_rows: Bool }

pub type Screen {
  window: Window,
  tail: Tail = Tail {},
  saved_tail: Tail = Tail {},  // where the child last told the terminal to save its cursor
  drawing: Drawing? = none,
  // The start of a character or a sequence. Drawing in the middle of one would break it, so while
  // lines are edited it's held back until the rest comes.
  unfinished: List<u8> = [],
  unfinished_shown: Size = 0,
  unwritten: List<u8> = [],
}

pub fn Screen.new(window: Window) -> Screen { Screen { window } }

// Returns what has to be written to the terminal since the last call.
pub fn Screen.take_unwritten(edit self) -> List<u8> { replace(edit @unwritten, []) }

pub fn Screen.prompt(self) -> Prompt? { @tail.prompt() }

// Shows the child's output.
pub fn Screen.print(edit self, bytes: [u8]) {
  @erase()
  @unfinished.extend(bytes)
  var at = 0
  while output.scan(@unfinished[at..]) is some((piece, size)) {
    match piece {
      :short_command('7') | :command("", 's') | :command("?1049", 'h') => @saved_tail = @tail
      :short_command('8') | :command("", 'u') | :command("?1049", 'l') => @tail = @saved_tail
      else => @tail.add(piece, @window.columns)
    }

    at += size
  }

  @unwritten.extend(@unfinished[min(@unfinished_shown, at)..at])
  @unfinished.remove_range(0, at)
  @unfinished_shown = max(@unfinished_shown - at, 0)
}

// Leaves the screen as the child alone would have made it.
pub fn Screen.step_aside(edit self) {
  @erase()
  @unwritten.extend(@unfinished[@unfinished_shown..])
  @unfinished_shown = @unfinished.size
}

pub fn Screen.ring_bell(edit self) { @unwritten.push(0x07) }

// Shows the line, in place of the one that was shown before.
pub fn Screen.draw(edit self, line: Line) {
  if @drawing is some(drawing) and drawing.line == line { return }
  @erase()

  // The cursor can't be moved back to just past the end of a row, so start the next one.
  if @tail.end.column >= @window.columns {
    @unwritten.extend(" \r")
    @tail.end = Spot { row: @tail.end.row + 1 }
  }

  start = @line_start()
  if start.row > @tail.end.row { @unwritten.extend("\r\n") }
  shown = @lay_out(line, start)
  @unwritten.extend(shown.rows.join(""))

  // An empty last row only holds the cursor, and takes a character to get the terminal there.
  if shown.rows.size > 1 and shown.rows.last() == "" { @unwritten.push(' ') }
  last_row = start.row + shown.rows.size - 1
  cursor = Spot { row: start.row + shown.cursor.row, column: shown.cursor.column }
  @move_up(last_row - cursor.row, cursor.column)
  @drawing = Drawing { line, cursor, has_more_rows: last_row > @tail.end.row }
}

fn Screen.line_start(self) -> Spot {
  if @tail.is_over_text and @tail.prompt() is none {
    Spot { row: @tail.end.row + 1 }
  } else {
    @tail.end
  }
}

fn Screen.lay_out(self, line: Line, start: Spot) -> Layout {
  height = max(@window.rows - start.row, 2)
  layout.wrap(line, start.column, @window.columns).fit(height, @window.columns - start.column)
}

// Erases the line, and puts the cursor back where the child left it.
pub fn Screen.erase(edit self) {
  drawing = @drawing.take() else return
  rows_down = drawing.cursor.row - @tail.end.row
  if @line_start().row > @tail.end.row {
    @move_up(rows_down - 1, 0)
    @unwritten.extend(erase_below)
    @move_up(1, @tail.end.column)
  } else {
    @move_up(rows_down, @tail.end.column)
    @unwritten.extend(if drawing.has_more_rows { erase_below } else { erase_row })
  }
}

fn Screen.move_up(edit self, rows: Int, column: Int) {
  @unwritten.push('\r')
  if rows > 0 { @unwritten.extend("\u{1b}[{rows}A") }
  if column > 0 { @unwritten.extend("\u{1b}[{column}C") }
}

// Erases the line, which the child's terminal is about to echo in the same place.
pub fn Screen.hand_over(edit self) {
  @erase()
  @tail.line = none
}

// Assumes that the terminal has wrapped its lines again for the new width, as most do.
pub fn Screen.resize(edit self, window: Window) {
  if window == @window { return }
  @window = window
  @tail.resize(window.columns)
  drawing = @drawing.take() else return
  start = @line_start()
  cursor = @lay_out(drawing.line, start).cursor
  @drawing = Drawing {
    ..drawing,
    cursor: Spot { row: start.row + cursor.row, column: cursor.column },
    has_more_rows: true,
  }

  @erase()
}
