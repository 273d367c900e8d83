// Decides which line Ctrl-X means, and what another straight after it does. The session takes the
// line out of memory, and `Store.forget` takes it out of the file and chooses the outcome.
import ./history { History }

// What a run knows of a line's copies as it's asked to forget it.
pub type Copies =
  | in_memory    // its own history has one
  | left_behind  // the try just before took it from there, and not from the file
  | unknown      // only the file can tell

pub data Request { line: Text, copies: Copies }

// What came of a request. If it has a `retry`, the next Ctrl-X asks for the same line with that.
pub table Outcome | message: Str                  | has_found_copy: Bool | retry: Copies? {
  everywhere      | "forgotten"                   | true                 | none
  this_run_only   | "forgotten for this run only" | true                 | :left_behind
  no_copy         | "nothing to forget"           | false                | none
  unreadable      | "can't read the history file" | false                | :unknown
}

// How far the last key has got, if it was Ctrl-X.
type Stage = idle | asked(Request) | answered(Outcome, retry: Request?)

pub type Forgetter {
  last_entered: Text? = none,  // the last line that wasn't blank, even if it wasn't recorded
  stage: Stage = :idle,
}

pub fn Forgetter.new() -> Forgetter { Forgetter {} }

pub fn Forgetter.note_entered(edit self, line: Str) {
  if not line.is_blank() { @last_entered = line }
}

// Call this for any other key, after which a Ctrl-X is a new one.
pub fn Forgetter.reset(edit self) { @stage = :idle }

// Call this for Ctrl-X, with the line that's shown.
pub fn Forgetter.ask(edit self, shown: Str, history: History) {
  meant = if @stage is :answered(_, retry) { retry } else { @first_try(shown, history) }
  @stage = if meant is some(request) { :asked(request) } else { :answered(:no_copy, retry: none) }
}

fn Forgetter.first_try(self, shown: Str, history: History) -> Request? {
  line: Text = if shown.is_empty() { try @last_entered } else { shown }
  Request { line, copies: if history.count(line) > 0 { :in_memory } else { :unknown } }
}

// The request that's waiting for an answer.
pub fn Forgetter.request(self) -> Request? {
  if @stage is :asked(request) { request } else { none }
}

pub fn Forgetter.answer(edit self, line: Str, outcome: Outcome) {
  @stage = :answered(outcome, retry: outcome.retry.map(copies => Request { line, copies }))
}

// What to show beneath the line.
pub fn Forgetter.message(self) -> Str? {
  if @stage is :answered(outcome, _) { outcome.message } else { none }
}
