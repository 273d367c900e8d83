// Decides which prompt is waiting. That's the one that the output ends in, or else the open one,
// which later output has hidden. The screen says what happens, and passes in the output's tail.
// What looks like a prompt is up to `Tail.prompt`, and prompts.stet tells two of them apart.
import ./hold { OutputEnd }
import ./prompts { PromptId }
import ./tail { Prompt, Tail, plain_style }

// Why the open prompt is taken to be waiting.
type Footing =
  | seen     // the child stopped there
  | guessed  // a row of output has begun with it, or it was `left` and then typed at again
  | left     // a key such as Ctrl-C was pressed there, and no other prompt has come

pub type PromptWatch {
  pub readonly is_paused: Bool = false,  // the child has been seen to stop where the tail ends
  open_prompt: Prompt? = none,           // not answered yet, though output may have come since
  footing: Footing = :seen,
  answered: Set<PromptId> = Set(),  // the prompts at which a line has been entered
  last_answered: Text? = none,
  unechoed_lines: Size = 0,  // entered, and not yet ended on the screen
}

pub fn PromptWatch.new() -> PromptWatch { PromptWatch {} }

// Which prompt is waiting

// The prompt that a line would be typed at now.
pub fn PromptWatch.waiting(self, tail: Tail) -> Prompt? { @at_end(tail) else @open_prompt }

// The prompt that the output ends in.
pub fn PromptWatch.at_end(self, tail: Tail) -> Prompt? {
  prompt = try tail.prompt()
  if @is_progress_line(prompt) { none } else { prompt }
}

// Whether this is only a progress line, over an answered prompt that's waiting. Some prompts end in
// the same way, so the less sure that is, the more of them count.
fn PromptWatch.is_progress_line(self, row: Prompt) -> Bool {
  open = @open_prompt else return false
  if row.plain.bytes.last() is not some('%' | ']') { return false }
  if prompts.are_one(row.plain, open.plain) or not @is_answered(open) { return false }
  match @footing {
    :seen => true
    :guessed => not @is_answered(row)
    :left => false
  }
}

// Whether a line would answer a prompt. One that has been answered may be at the end of a row that
// couldn't be followed, because it's too long or the cursor has moved along it.
pub fn PromptWatch.may_be_at_prompt(self, tail: Tail) -> Bool {
  @waiting(tail) is not none
    or tail.line is none and @unechoed_lines == 0 and @last_answered is not none
}

pub fn PromptWatch.output_end(self, tail: Tail) -> OutputEnd {
  prompt = @at_end(tail) else return :no_prompt
  if @may_be_output_after_prompt(prompt) { return :no_prompt }
  if @is_answered(prompt) { :answered_prompt } else { :new_prompt }
}

pub fn PromptWatch.is_answered(self, prompt: Prompt) -> Bool {
  @answered.has(prompts.id(prompt.plain))
}

fn PromptWatch.is_sure_of(self, prompt: Prompt) -> Bool {
  prompts.is_unmistakable(prompt.plain) or @is_answered(prompt)
}

// As in "$ copying: ", though "app> users> " is a prompt of its own.
fn PromptWatch.may_be_output_after_prompt(self, row: Prompt) -> Bool {
  @last_answered is some(last)
    and prompts.match_start(row.plain, last) is :ends_at(_)
    and not @is_sure_of(row)
}

fn PromptWatch.open(edit self, take prompt: Prompt?, footing: Footing) {
  @open_prompt = prompt
  @footing = footing
}

// What the child does

pub fn PromptWatch.note_output(edit self) { @is_paused = false }

// Call this before adding text to the tail. If that makes the row begin with the prompt that was
// last answered, it's waiting, though more output may follow before the child is seen to stop.
pub fn PromptWatch.note_text(edit self, tail: Tail, text: Str) {
  (some(last), some(line)) = (@last_answered, tail.line) else return
  if @unechoed_lines > 0 or prompts.match_start(line.plain, last) != :too_short { return }
  :ends_at(size) = prompts.match_start(line.plain + text, last) else return
  rest = text[..size - line.plain.size]
  prompt = Prompt { plain: line.plain + rest, styled: line.styled + rest + plain_style }
  is_seen = @footing == :seen and @open_prompt is some(open) and prompts.are_one(open.plain, last)
  if not is_seen { @open(prompt, :guessed) }
}

pub fn PromptWatch.note_line_feed(edit self) {
  if @unechoed_lines > 0 { @unechoed_lines -= 1 }
}

// A signal drops the echo of the lines that came before it.
pub fn PromptWatch.note_signal(edit self) { @unechoed_lines = 0 }

pub fn PromptWatch.is_watching_for_pause(self, tail: Tail) -> Bool {
  not @is_paused and @at_end(tail) is not none
}

// Until the child stops printing, what looks like a prompt may be just where a read ended.
pub fn PromptWatch.note_pause(edit self, tail: Tail) {
  claim @output_end(tail) == (old self).output_end(tail)

  prompt = @at_end(tail) else return
  @is_paused = true
  is_sure = @footing == :seen and @open_prompt is some(open) and @is_sure_of(open)
  if is_sure and not @is_sure_of(prompt) or @may_be_output_after_prompt(prompt) { return }
  @open(prompt, :seen)
}

// The child no longer reads lines with echo on.
pub fn PromptWatch.step_aside(edit self) {
  @forget_prompt()
  @unechoed_lines = 0
}

// What the user does

// A line is being edited. If no prompt has come since a key such as Ctrl-C, the old one has stayed.
pub fn PromptWatch.note_editing(edit self, tail: Tail) {
  if @footing == :left and @at_end(tail) is none { @footing = :guessed }
}

// A line has been entered, at this prompt if there was one.
pub fn PromptWatch.note_answer(edit self, prompt: Prompt?) {
  if prompt is some(answered) {
    @answered.add(prompts.id(answered.plain))
    @last_answered = answered.plain
  }

  @forget_prompt()
  @unechoed_lines += 1
}

// A key such as Ctrl-C was pressed at this prompt, which stays unless the child prints another.
pub fn PromptWatch.note_interruption(edit self, take prompt: Prompt?) { @open(prompt, :left) }

// The tail is about to go from the screen, and the prompt that it ends in is still waiting.
pub fn PromptWatch.keep_prompt(edit self, tail: Tail) {
  if @at_end(tail) is some(prompt) { @open(prompt, :seen) }
}

pub fn PromptWatch.forget_prompt(edit self) { @open_prompt = none }
