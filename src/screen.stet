// Shares the user's screen between the child's output and the line being edited. The line is drawn
// after the output, and is erased again before any more output is shown.
import ./hold { OutputEnd }
import ./layout { Hint, Layout, Window }
import ./line { Line }
import ./output
import ./prompts { PromptId }
import ./tail { Ink, Prompt, Spot, Tail }

const erase_row = "\u{1b}[K"
const erase_below = "\u{1b}[J"
const plain_style = "\u{1b}[0m"

// What the wrapper has added to the screen.
type Drawing { line: Line, hint: Hint?, cursor: Spot, has_more_rows: Bool }

// Why the open prompt is taken to be waiting.
type Footing =
  | seen     // the child stopped there
  | guessed  // a row of output has begun with it, or it was `left` and then typed at again
  | left     // a key such as Ctrl-C was pressed there, and no other prompt has come

pub type Screen {
  window: Window,
  tail: Tail = Tail {},
  saved_tail: Tail = Tail {},   // where the child last told the terminal to save its cursor
  is_paused: Bool = false,      // the child has been seen to stop where the tail ends
  open_prompt: Prompt? = none,  // not answered yet, though output may have come since
  footing: Footing = :seen,
  answered: Set<PromptId> = Set(),  // the prompts at which a line has been entered
  last_answered: Text? = none,
  unechoed_lines: Size = 0,  // entered, and not yet ended on the screen
  drawing: Drawing? = none,
  // The start of a character or a sequence. Drawing in the middle of one would break it, so while
  // lines are edited it's held back until the rest comes.
  unfinished: List<u8> = [],
  unfinished_shown: Size = 0,
  marks_pastes: Bool = false,  // the terminal is in bracketed paste mode
  child_wants_marks: Bool = false,
  unwritten: List<u8> = [],
}

pub fn Screen.new(window: Window) -> Screen { Screen { window } }

// Returns what has to be written to the terminal since the last call.
pub fn Screen.take_unwritten(edit self) -> List<u8> { replace(edit @unwritten, []) }

// The prompt that a line would be typed at now.
fn Screen.prompt(self) -> Prompt? { @tail_prompt() else @open_prompt }

// The prompt that the output ends in.
fn Screen.tail_prompt(self) -> Prompt? {
  prompt = try @tail.prompt()
  if @is_progress_line(prompt) { none } else { prompt }
}

// Whether this is only a progress line, over an answered prompt that's waiting. Some prompts end in
// the same way, so the less sure that is, the more of them count.
fn Screen.is_progress_line(self, row: Prompt) -> Bool {
  open = @open_prompt else return false
  if row.plain.bytes.last() is not some('%' | ']') { return false }
  if prompts.are_one(row.plain, open.plain) or not @is_answered(open) { return false }
  match @footing {
    :seen => true
    :guessed => not @is_answered(row)
    :left => false
  }
}

pub fn Screen.prompt_id(self) -> PromptId { prompts.id(@prompt()?.plain else "") }

// Whether a line would answer a prompt. One that has been answered may be at the end of a row that
// couldn't be followed, because it's too long or the cursor has moved along it.
pub fn Screen.may_be_at_prompt(self) -> Bool {
  @prompt() is not none
    or @tail.line is none and @unechoed_lines == 0 and @last_answered is not none
}

pub fn Screen.output_end(self) -> OutputEnd {
  prompt = @tail_prompt() else return :no_prompt
  if @may_be_output_after_prompt(prompt) { return :no_prompt }
  if @is_answered(prompt) { :answered_prompt } else { :new_prompt }
}

// The prompt that has to be drawn again, because there's output after it.
fn Screen.displaced_prompt(self) -> Prompt? {
  if @tail_prompt() is none or @tail.is_over_text() { @prompt() } else { none }
}

fn Screen.is_answered(self, prompt: Prompt) -> Bool { @answered.has(prompts.id(prompt.plain)) }

fn Screen.is_sure_of(self, prompt: Prompt) -> Bool {
  prompts.is_unmistakable(prompt.plain) or @is_answered(prompt)
}

// As in "$ copying: ", though "app> users> " is a prompt of its own.
fn Screen.may_be_output_after_prompt(self, row: Prompt) -> Bool {
  @last_answered is some(last)
    and prompts.match_start(row.plain, last) is :ends_at(_)
    and not @is_sure_of(row)
}

pub fn Screen.is_watching_for_pause(self) -> Bool { not @is_paused and @tail_prompt() is not none }

// Until the child stops printing, what looks like a prompt may be just where a read ended.
pub fn Screen.notice_pause(edit self) {
  claim @output_end() == (old self).output_end()

  prompt = @tail_prompt() else return
  @is_paused = true
  is_sure = @footing == :seen and @open_prompt is some(open) and @is_sure_of(open)
  if is_sure and not @is_sure_of(prompt) or @may_be_output_after_prompt(prompt) { return }
  @open(prompt, :seen)
}

fn Screen.open(edit self, take prompt: Prompt?, footing: Footing) {
  @open_prompt = prompt
  @footing = footing
}

// Shows the child's output.
pub fn Screen.print(edit self, bytes: [u8]) {
  was_editing = @drawing is not none
  @erase()

  // Output that starts its own line has allowed for the prompt already.
  if was_editing and @is_paused and bytes.first() is not some('\r' | '\n') { @lift_prompt() }
  @is_paused = false
  @unfinished.extend(bytes)
  at = @follow(copy @unfinished)
  @unwritten.extend(@unfinished[min(@unfinished_shown, at)..at])
  @unfinished.remove_range(0, at)
  @unfinished_shown = max(@unfinished_shown - at, 0)
  if output.abridge(@unfinished) is some(start) {
    @show_unfinished()
    @unfinished_shown = start.size
    @unfinished = start
  }
}

// Shows the terminal's echo of a key such as Ctrl-C, which is no part of any prompt.
pub fn Screen.print_echo(edit self, bytes: [u8]) {
  prompt = @prompt()
  @print(bytes)
  @unechoed_lines = 0  // A signal drops the echo that came before it.
  @open(prompt, :left)
  @restart()
}

fn Screen.show_unfinished(edit self) {
  @unwritten.extend(@unfinished[@unfinished_shown..])
  @unfinished_shown = @unfinished.size
}

// Moves the tail past these bytes, and returns how many of them made whole pieces.
fn Screen.follow(edit self, bytes: [u8]) -> Size {
  var at = 0
  while output.scan(bytes[at..]) is some((piece, size)) {
    if piece.paste_mode() is some(is_on) {
      @child_wants_marks = is_on
      @marks_pastes = is_on
    }

    if piece is :text(text) { @guess_prompt(text) }
    if piece is :control('\n') and @unechoed_lines > 0 { @unechoed_lines -= 1 }
    match piece {
      :short_command('7') | :command("", 's') | :command("?1049", 'h') => @saved_tail = @tail
      :short_command('8') | :command("", 'u') | :command("?1049", 'l') => @tail = @saved_tail
      else => @tail.add(piece, @window.columns)
    }

    at += size
  }

  at
}

// Call this before adding text to the tail. If that makes the row begin with the prompt that was
// last answered, it's waiting, though more output may follow before the child is seen to stop.
fn Screen.guess_prompt(edit self, text: Str) {
  (some(last), some(line)) = (@last_answered, @tail.line) else return
  if @unechoed_lines > 0 or prompts.match_start(line.plain, last) != :too_short { return }
  :ends_at(size) = prompts.match_start(line.plain + text, last) else return
  rest = text[..size - line.plain.size]
  prompt = Prompt { plain: line.plain + rest, styled: line.styled + rest + plain_style }
  is_seen = @footing == :seen and @open_prompt is some(open) and prompts.are_one(open.plain, last)
  if not is_seen { @open(prompt, :guessed) }
}

// Erases the prompt, so that output can take its place. One that has never been answered may be the
// start of a line of output, however it looks, so it stays where it is.
fn Screen.lift_prompt(edit self) {
  if @tail.is_over_text() or not @tail.starts_row { return }
  if @tail_prompt() is not some(prompt) or not @is_answered(prompt) { return }
  @move_up(@tail.end.row, 0)
  @unwritten.extend(if @tail.end.row > 0 { erase_below } else { erase_row })
  @tail.jump(0)
}

// Leaves the screen as the child alone would have made it.
pub fn Screen.step_aside(edit self) {
  @erase()
  @show_unfinished()
  @open_prompt = none
  @unechoed_lines = 0
}

// Has the terminal mark pastes for as long as either the wrapper or the child wants that. Call this
// in every round, since the switch has to wait while the terminal has half of a piece of output.
pub fn Screen.mark_pastes(edit self, is_wanted: Bool) {
  claim @output_end() == (old self).output_end()

  if @unfinished_shown == 0 { @switch_marks(is_wanted) }
}

fn Screen.switch_marks(edit self, is_wanted: Bool) {
  if @marks_pastes == (is_wanted or @child_wants_marks) { return }
  @marks_pastes = not @marks_pastes
  @unwritten.extend(if @marks_pastes { "\u{1b}[?2004h" } else { "\u{1b}[?2004l" })
}

// Whether a paste would come with marks that the child didn't ask for.
pub fn Screen.has_own_marks(self) -> Bool { @marks_pastes and not @child_wants_marks }

pub fn Screen.ring_bell(edit self) { @unwritten.push(0x07) }

// Whether this is the line that was drawn last, and it hasn't been erased since.
pub spec fn Screen.shows(self, line: Line) -> Bool {
  @drawing is some(drawing) and drawing.line == line
}

// Shows the line, in place of the one that was shown before.
pub fn Screen.draw(edit self, line: Line, hint: Hint? = none) {
  claim @shows(line)

  if @footing == :left and @tail_prompt() is none { @footing = :guessed }
  if @drawing is some(drawing) and drawing.line == line and drawing.hint == hint { return }
  @erase()

  // The cursor can't be moved back to just past the end of a row, so start the next one.
  if @tail.end.column >= @window.columns {
    @unwritten.extend(" \r")
    @tail.end = Spot { row: @tail.end.row + 1 }
    @tail.ink = Ink {}
  }

  start = @line_start()
  shown = @lay_out(line, hint, start)
  @unwritten.extend(@lead_in())
  @unwritten.extend(shown.rows.join(""))

  // An empty last row only holds the cursor, and takes a character to get the terminal there.
  if shown.rows.size > 1 and shown.rows.last() == "" { @unwritten.push(' ') }
  var last_row = start.row + shown.rows.size - 1
  if hint is some(beneath) {
    @unwritten.extend("\r\n{beneath.row(@window.columns)}")
    last_row += 1
  }

  if hint is not none or @displaced_prompt() is not none {
    @unwritten.extend(plain_style + @tail.pen)
  }

  cursor = Spot { row: start.row + shown.cursor.row, column: shown.cursor.column }
  @move_up(last_row - cursor.row, cursor.column)
  @drawing = Drawing { line, hint, cursor, has_more_rows: last_row > @tail.end.row }
}

// Whether the tail's row has no place for the line.
fn Screen.starts_below(self) -> Bool {
  @tail.is_over_text() or @displaced_prompt() is not none and not @tail.is_blank()
}

// What's drawn between the tail and the line.
fn Screen.lead_in(self) -> Text {
  prompt = @displaced_prompt().map(prompt => plain_style + prompt.styled) else ""
  if @starts_below() { "\r\n{prompt}" } else { prompt }
}

fn Screen.line_start(self) -> Spot {
  start = if @starts_below() { Spot { row: @tail.end.row + 1 } } else { @tail.end }
  if @displaced_prompt() is some(prompt) {
    start.after(prompt.plain, @window.columns)
  } else {
    start
  }
}

fn Screen.lay_out(self, line: Line, hint: Hint?, start: Spot) -> Layout {
  height = max(@window.rows - start.row - if hint is none { 0 } else { 1 }, 2)
  layout.wrap(line, start.column, @window.columns).fit(height, @window.columns - start.column)
}

// Erases the line, and puts the cursor back where the child left it.
pub fn Screen.erase(edit self) {
  drawing = @drawing.take() else return
  rows_down = drawing.cursor.row - @tail.end.row
  if @starts_below() {
    @move_up(rows_down - 1, 0)
    @unwritten.extend(erase_below)
    @move_up(1, @tail.end.column)
  } else {
    @move_up(rows_down, @tail.end.column)
    @unwritten.extend(if drawing.has_more_rows { erase_below } else { erase_row })
  }
}

fn Screen.move_up(edit self, rows: Int, column: Int) {
  @unwritten.push('\r')
  if rows > 0 { @unwritten.extend("\u{1b}[{rows}A") }
  if column > 0 { @unwritten.extend("\u{1b}[{column}C") }
}

// Erases the line and leaves its prompt, after which the child's terminal is about to echo.
fn Screen.hand_over(edit self) {
  @erase()
  lead_in = @lead_in()
  @unwritten.extend(lead_in)
  _ = @follow(lead_in)
  @tail.line = none
}

// Like `hand_over`, for a line that answers the prompt.
pub fn Screen.answer(edit self) {
  prompt = @prompt()
  @hand_over()
  if prompt is some(answered) {
    @answered.add(prompts.id(answered.plain))
    @last_answered = answered.plain
  }

  @open_prompt = none
  @unechoed_lines += 1
}

// Like `hand_over`, for a key such as Ctrl-C. The prompt stays unless the child prints another.
pub fn Screen.interrupt(edit self) {
  prompt = @prompt()
  @hand_over()
  @open(prompt, :left)
  @restart()
}

// What the child prints next may be a prompt by itself, even on this row.
pub fn Screen.restart(edit self) { @tail.restart() }

// Takes what looked like a prompt for output, so that the next line doesn't answer it.
pub fn Screen.forget_prompt(edit self) {
  @erase()
  @open_prompt = none
  @restart()
}

pub fn Screen.clear(edit self) {
  @unwritten.extend("\u{1b}[H\u{1b}[2J")
  @start_again()
}

// Leaves the terminal fit for the shell, before the wrapper stops or ends.
pub fn Screen.leave(edit self) {
  @erase()
  @switch_marks(false)
}

// The shell has had the terminal, and has left the cursor on a new row.
pub fn Screen.resume(edit self) {
  @unwritten.extend("\r{erase_row}")
  @marks_pastes = false
  @start_again()
}

// The prompt and the line have gone from the screen, so the next draw has to bring back both.
fn Screen.start_again(edit self) {
  if @tail_prompt() is some(prompt) { @open(prompt, :seen) }
  @drawing = none
  @tail.jump(0)
}

// Assumes that the terminal has wrapped its lines again for the new width, as most do.
pub fn Screen.resize(edit self, window: Window) {
  if window == @window { return }
  @window = window
  @tail.resize(window.columns)
  drawing = @drawing.take() else return
  start = @line_start()
  cursor = @lay_out(drawing.line, drawing.hint, start).cursor
  @drawing = Drawing {
    ..drawing,
    cursor: Spot { row: start.row + cursor.row, column: cursor.column },
    has_more_rows: true,
  }

  @erase()
}
