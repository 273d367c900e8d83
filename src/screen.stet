// Shares the user's screen between the child's output and the line being edited. The line is drawn
// after the output, and is erased again before any more output is shown. Which prompt it's drawn at
// is up to prompt_watch.stet.
import ./hold { OutputEnd }
import ./layout { Hint, Layout, Window }
import ./line { Line }
import ./output
import ./prompt_watch { PromptWatch }
import ./prompts { PromptId }
import ./tail { Ink, Prompt, Spot, Tail, plain_style }

const erase_row = "\u{1b}[K"
const erase_below = "\u{1b}[J"

// What the wrapper has added to the screen.
type Drawing { line: Line, hint: Hint?, cursor: Spot, has_more_rows: Bool }

pub type Screen {
  window: Window,
  tail: Tail = Tail {},
  saved_tail: Tail = Tail {},  // where the child last told the terminal to save its cursor
  watch: PromptWatch = PromptWatch.new(),
  drawing: Drawing? = none,
  // The start of a character or a sequence. Drawing in the middle of one would break it, so while
  // lines are edited it's held back until the rest comes.
  unfinished: List<u8> = [],
  unfinished_shown: Size = 0,
  marks_pastes: Bool = false,  // the terminal is in bracketed paste mode
  child_wants_marks: Bool = false,
  unwritten: List<u8> = [],
}

pub fn Screen.new(window: Window) -> Screen { Screen { window } }

// Returns what has to be written to the terminal since the last call.
pub fn Screen.take_unwritten(edit self) -> List<u8> { replace(edit @unwritten, []) }

// The waiting prompt. PromptWatch has the rules, and these only give it the tail.

fn Screen.prompt(self) -> Prompt? { @watch.waiting(@tail) }

pub fn Screen.prompt_id(self) -> PromptId { prompts.id(@prompt()?.plain else "") }

pub fn Screen.may_be_at_prompt(self) -> Bool { @watch.may_be_at_prompt(@tail) }

pub fn Screen.output_end(self) -> OutputEnd { @watch.output_end(@tail) }

pub fn Screen.is_watching_for_pause(self) -> Bool { @watch.is_watching_for_pause(@tail) }

pub fn Screen.note_pause(edit self) {
  claim @output_end() == (old self).output_end()

  @watch.note_pause(@tail)
}

pub fn Screen.note_editing(edit self) { @watch.note_editing(@tail) }

// Output

// Shows the child's output.
pub fn Screen.print(edit self, bytes: [u8]) {
  was_editing = @drawing is not none
  @erase()

  // Output that starts its own line has allowed for the prompt already.
  if was_editing and @watch.is_paused and bytes.first() is not some('\r' | '\n') { @lift_prompt() }
  @watch.note_output()
  @unfinished.extend(bytes)
  at = @follow(copy @unfinished)
  @unwritten.extend(@unfinished[min(@unfinished_shown, at)..at])
  @unfinished.remove_range(0, at)
  @unfinished_shown = max(@unfinished_shown - at, 0)
  if output.abridge(@unfinished) is some(start) {
    @show_unfinished()
    @unfinished_shown = start.size
    @unfinished = start
  }
}

// Shows the terminal's echo of a key such as Ctrl-C, which is no part of any prompt.
pub fn Screen.print_echo(edit self, bytes: [u8]) {
  prompt = @prompt()
  @print(bytes)
  @watch.note_signal()
  @stay_at(prompt)
}

fn Screen.show_unfinished(edit self) {
  @unwritten.extend(@unfinished[@unfinished_shown..])
  @unfinished_shown = @unfinished.size
}

// Moves the tail past these bytes, and returns how many of them made whole pieces.
fn Screen.follow(edit self, bytes: [u8]) -> Size {
  var at = 0
  while output.scan(bytes[at..]) is some((piece, size)) {
    if piece.paste_mode() is some(is_on) {
      @child_wants_marks = is_on
      @marks_pastes = is_on
    }

    if piece is :text(text) { @watch.note_text(@tail, text) }
    if piece is :control('\n') { @watch.note_line_feed() }
    match piece {
      :short_command('7') | :command("", 's') | :command("?1049", 'h') => @saved_tail = @tail
      :short_command('8') | :command("", 'u') | :command("?1049", 'l') => @tail = @saved_tail
      else => @tail.add(piece, @window.columns)
    }

    at += size
  }

  at
}

// Erases the prompt, so that output can take its place. One that has never been answered may be the
// start of a line of output, however it looks, so it stays where it is.
fn Screen.lift_prompt(edit self) {
  if @tail.is_over_text() or not @tail.starts_row { return }
  if @watch.at_end(@tail) is not some(prompt) or not @watch.is_answered(prompt) { return }
  @move_up(@tail.end.row, 0)
  @unwritten.extend(if @tail.end.row > 0 { erase_below } else { erase_row })
  @tail.jump(0)
}

// Leaves the screen as the child alone would have made it.
pub fn Screen.step_aside(edit self) {
  @erase()
  @show_unfinished()
  @watch.step_aside()
}

// The marks on a paste

// Has the terminal mark pastes for as long as either the wrapper or the child wants that. Call this
// in every round, since the switch has to wait while the terminal has half of a piece of output.
pub fn Screen.mark_pastes(edit self, is_wanted: Bool) {
  claim @output_end() == (old self).output_end()

  if @unfinished_shown == 0 { @switch_marks(is_wanted) }
}

fn Screen.switch_marks(edit self, is_wanted: Bool) {
  if @marks_pastes == (is_wanted or @child_wants_marks) { return }
  @marks_pastes = not @marks_pastes
  @unwritten.extend(if @marks_pastes { "\u{1b}[?2004h" } else { "\u{1b}[?2004l" })
}

// Whether a paste would come with marks that the child didn't ask for.
pub fn Screen.has_own_marks(self) -> Bool { @marks_pastes and not @child_wants_marks }

// Drawing the line

pub fn Screen.ring_bell(edit self) { @unwritten.push(0x07) }

// Whether this is the line that was drawn last, and it hasn't been erased since.
pub spec fn Screen.shows(self, line: Line) -> Bool {
  @drawing is some(drawing) and drawing.line == line
}

// Shows the line, in place of the one that was shown before.
pub fn Screen.draw(edit self, line: Line, hint: Hint? = none) {
  claim @shows(line)

  if @drawing is some(drawing) and drawing.line == line and drawing.hint == hint { return }
  @erase()

  // The cursor can't be moved back to just past the end of a row, so start the next one.
  if @tail.end.column >= @window.columns {
    @unwritten.extend(" \r")
    @tail.end = Spot { row: @tail.end.row + 1 }
    @tail.ink = Ink {}
  }

  start = @line_start()
  shown = @lay_out(line, hint, start)
  @unwritten.extend(@lead_in())
  @unwritten.extend(shown.rows.join(""))

  // An empty last row only holds the cursor, and takes a character to get the terminal there.
  if shown.rows.size > 1 and shown.rows.last() == "" { @unwritten.push(' ') }
  var last_row = start.row + shown.rows.size - 1
  if hint is some(beneath) {
    @unwritten.extend("\r\n{beneath.row(@window.columns)}")
    last_row += 1
  }

  if hint is not none or @displaced_prompt() is not none {
    @unwritten.extend(plain_style + @tail.pen)
  }

  cursor = Spot { row: start.row + shown.cursor.row, column: shown.cursor.column }
  @move_up(last_row - cursor.row, cursor.column)
  @drawing = Drawing { line, hint, cursor, has_more_rows: last_row > @tail.end.row }
}

// The prompt that has to be drawn again, because there's output after it.
fn Screen.displaced_prompt(self) -> Prompt? {
  if @watch.at_end(@tail) is none or @tail.is_over_text() { @prompt() } else { none }
}

// Whether the tail's row has no place for the line.
fn Screen.starts_below(self) -> Bool {
  @tail.is_over_text() or @displaced_prompt() is not none and not @tail.is_blank()
}

// What's drawn between the tail and the line.
fn Screen.lead_in(self) -> Text {
  prompt = @displaced_prompt().map(prompt => plain_style + prompt.styled) else ""
  if @starts_below() { "\r\n{prompt}" } else { prompt }
}

fn Screen.line_start(self) -> Spot {
  start = if @starts_below() { Spot { row: @tail.end.row + 1 } } else { @tail.end }
  if @displaced_prompt() is some(prompt) {
    start.after(prompt.plain, @window.columns)
  } else {
    start
  }
}

fn Screen.lay_out(self, line: Line, hint: Hint?, start: Spot) -> Layout {
  height = max(@window.rows - start.row - if hint is none { 0 } else { 1 }, 2)
  layout.wrap(line, start.column, @window.columns).fit(height, @window.columns - start.column)
}

// Erases the line, and puts the cursor back where the child left it.
pub fn Screen.erase(edit self) {
  drawing = @drawing.take() else return
  rows_down = drawing.cursor.row - @tail.end.row
  if @starts_below() {
    @move_up(rows_down - 1, 0)
    @unwritten.extend(erase_below)
    @move_up(1, @tail.end.column)
  } else {
    @move_up(rows_down, @tail.end.column)
    @unwritten.extend(if drawing.has_more_rows { erase_below } else { erase_row })
  }
}

fn Screen.move_up(edit self, rows: Int, column: Int) {
  @unwritten.push('\r')
  if rows > 0 { @unwritten.extend("\u{1b}[{rows}A") }
  if column > 0 { @unwritten.extend("\u{1b}[{column}C") }
}

// Leaving a line

// Erases the line and leaves its prompt, after which the child's terminal is about to echo. Returns
// that prompt.
fn Screen.hand_over(edit self) -> Prompt? {
  prompt = @prompt()
  @erase()
  lead_in = @lead_in()
  @unwritten.extend(lead_in)
  _ = @follow(lead_in)
  @tail.line = none
  prompt
}

// Call this when a line is sent.
pub fn Screen.answer(edit self) {
  prompt = @hand_over()
  @watch.note_answer(prompt)
}

// Call this when a key such as Ctrl-C is sent.
pub fn Screen.interrupt(edit self) {
  prompt = @hand_over()
  @stay_at(prompt)
}

// Keeps a prompt that has been interrupted, unless the child prints another.
fn Screen.stay_at(edit self, take prompt: Prompt?) {
  @watch.note_interruption(prompt)
  @restart()
}

// What the child prints next may be a prompt by itself, even on this row.
pub fn Screen.restart(edit self) { @tail.restart() }

// Takes what looked like a prompt for output, so that the next line doesn't answer it.
pub fn Screen.forget_prompt(edit self) {
  @erase()
  @watch.forget_prompt()
  @restart()
}

// The whole screen

pub fn Screen.clear(edit self) {
  @unwritten.extend("\u{1b}[H\u{1b}[2J")
  @start_again()
}

// Leaves the terminal fit for the shell, before the wrapper stops or ends.
pub fn Screen.leave(edit self) {
  @erase()
  @switch_marks(false)
}

// The shell has had the terminal, and has left the cursor on a new row.
pub fn Screen.resume(edit self) {
  @unwritten.extend("\r{erase_row}")
  @marks_pastes = false
  @start_again()
}

// The prompt and the line have gone from the screen, so the next draw has to bring back both.
fn Screen.start_again(edit self) {
  @watch.keep_prompt(@tail)
  @drawing = none
  @tail.jump(0)
}

// Assumes that the terminal has wrapped its lines again for the new width, as most do.
pub fn Screen.resize(edit self, window: Window) {
  if window == @window { return }
  @window = window
  @tail.resize(window.columns)
  drawing = @drawing.take() else return
  start = @line_start()
  cursor = @lay_out(drawing.line, drawing.hint, start).cursor
  @drawing = Drawing {
    ..drawing,
    cursor: Spot { row: start.row + cursor.row, column: cursor.column },
    has_more_rows: true,
  }

  @erase()
}
