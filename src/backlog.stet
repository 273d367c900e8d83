// The keys that have been read and not yet acted on, and the paste that may be among them. This is
// where it's decided which keys were pasted, what they then mean, and when the rest has to wait.
// hold.stet says how long that wait lasts.
//
// A paste is what the terminal marks as one, or a read that has an Enter among other keys. Its
// lines were typed before the child could answer them, so each waits for a prompt. That gives a
// pasted line the right history, and a pasted password none.
//
// CR LF in a paste is one line break:
// - If the halves come together, `keypress_at` takes them for one Enter and `secret_size` for one
//   end of a secret, from which `pass_secret` drops the LF.
// - If they come apart, the CR is acted on at once and kept in `last_return`. `receive` then
//   recognizes the late LF, which `join_halves` or `drop_late_feed` takes out.
// - A child that wants single keys gets both.
import exec { TerminalModes }
import ./handover
import ./hold { Child, Hold }
import ./keys { Key }
import ./rounds { Round }

// A CR that has been acted on, and may be half of a CR LF. It's `prompted` if it answered a prompt.
pub type Return = prompted | unprompted

pub type Backlog {
  pub readonly bytes: List<u8> = [],
  pub readonly is_in_marks: Bool = false,   // a start mark has been taken out, and its end hasn't
  pub readonly typed_since_paste: Int = 0,  // how many bytes have come since the last pasted one
  pub readonly hold: Hold? = none,          // the bytes are waiting for a prompt
  pub readonly has_given_up: Bool = false,  // a wait has run out, and some of that paste is left
  last_return: Return? = none,              // nothing has been read since
}

pub fn Backlog.new() -> Backlog { Backlog {} }

// Call this as each round begins. If its keys start with the LF of a pasted CR LF whose CR has been
// acted on, returns that CR.
pub fn Backlog.receive(edit self, round: Round) -> Return? {
  if edit @hold is some(waiting) {
    if not round.printed.is_empty() { waiting.has_output = true }
    waiting.note_echo(round.modes.has(:echo), round.now)
  }

  typed = round.typed
  first = try typed.first()
  follows_paste = @typed_since_paste == 0
  @bytes.extend(typed)
  @typed_since_paste = match find_end_of_pasted(typed) {
    some(end) => typed.size - end
    none => @typed_since_paste + typed.size
  }

  last_return = @last_return.take()
  if first == '\n' and (follows_paste or @has_paste_left()) { last_return } else { none }
}

// Where the last sign of a paste in one read ends. That's a mark, or an Enter among other keys.
fn find_end_of_pasted(read: [u8]) -> Size? {
  claim if result is some(end) { 1 <= end <= read.size }

  end = max(end_of_last(read, keys.paste_start), end_of_last(read, keys.paste_end))
  if read.size - end > 1 and keys.has_enter(read[end..]) { return read.size }
  if end > 0 { end } else { none }
}

fn end_of_last(read: [u8], mark: Str) -> Size {
  if read.find_last_bytes(mark) is some(at) { at + mark.size } else { 0 }
}

pub fn Backlog.drop_late_feed(edit self) { _ = @bytes.remove(0) }

// In a paste with no marks, a late LF is the first sign that more was to come and has to wait.
pub fn Backlog.join_halves(edit self, first_half: Return, now: Duration) {
  @drop_late_feed()
  if first_half == :prompted and not @is_in_marks { @hold = Hold { since: now, has_output: true } }
}

// Whether any of a paste is in the backlog from here on, or has yet to arrive.
pub fn Backlog.has_paste_left(self, at: Size = 0) -> Bool {
  pasted_size = @bytes.size - @typed_since_paste - at
  if @bytes[at..].starts_with(keys.paste_end) { return pasted_size > keys.paste_end.size }
  @is_in_marks or pasted_size > 0
}

// Whether there's a key to act on without waiting for anything.
pub fn Backlog.is_ready(self) -> Bool { @hold is none and keys.decode(@bytes) is not none }

// Call this as each round ends.
pub fn Backlog.end_round(edit self) {
  if not @has_paste_left() { @has_given_up = false }
}

// Waiting for a prompt

// As on a bare terminal, Ctrl-C among the keys just typed drops whatever was waiting ahead of it.
pub fn Backlog.drop_at_signal(edit self, round: Round) {
  if @hold is none { return }
  at = handover.find_signal(round.modes, round.typed) else return
  @bytes = copy round.typed[at..]
  @is_in_marks = false
  @hold = none
}

// At a line prompt, ends the wait if it's over. Returns true if it has run out.
pub fn Backlog.wait_for_prompt(edit self, child: Child, now: Duration) -> Bool {
  if not @has_paste_left() { @hold = none }
  waiting = @hold else return false
  outcome = waiting.outcome(child, now)
  if outcome != :waiting { @hold = none }
  if outcome == :run_out { @has_given_up = true }
  outcome == :run_out
}

// Keys for the editor

// A key as it was meant. `control` is its byte, if the child's terminal might give that a meaning.
pub data Keypress { key: Key, size: Size, control: u8? }

type Source = typed | unmarked_paste | marked_paste

// A marked paste is text, and never a command. An unmarked one may only be fast typing, so it just
// loses the keys that would do harm.
table meaning(key: Key, source: Source) -> Key {
  _                                | :typed          => key
  :next_offer                      | _               => :text("\t")
  :forget                          | _               => :unbound
  :text(_) or :enter or :end_paste | _               => key
  _                                | :marked_paste   => :unbound
  _                                | :unmarked_paste => key
}

fn Backlog.source_at(self, at: Size) -> Source {
  if @is_in_marks { :marked_paste } else if @has_paste_left(at) { :unmarked_paste } else { :typed }
}

// Returns the key that starts here, unless it has to wait or its last byte hasn't arrived.
pub fn Backlog.keypress_at(self, at: Size) -> Keypress? {
  claim if result is some(keypress) {
    1 <= keypress.size <= @bytes.size - at
      and (keypress.key != :enter or @bytes[at] is '\r' | '\n')
      and (keypress.control is none or keypress.control == @bytes[at])
  }

  if @hold is not none { return none }
  (key, size) = try keys.decode(@bytes[at..])
  source = @source_at(at)
  Keypress {
    key: meaning(key, source),
    size: if key == :enter and source != :typed { break_size(@bytes[at..]) } else { size },
    control: if key is not :text(_) and size == 1 { @bytes[at] } else { none },
  }
}

// Call this for a paste's start or end mark. A signal counts as an end, should that be lost.
pub fn Backlog.note_mark(edit self, is_start: Bool) { @is_in_marks = is_start }

// Moves past a key that has been acted on, and returns where the next one starts. If it has
// answered a prompt, the rest of its paste waits for the next.
pub fn Backlog.pass(
  edit self,
  keypress: Keypress,
  at: Size,
  has_answered: Bool,
  round: Round,
) -> Size {
  if @bytes[at..] == "\r".bytes {
    @last_return = if has_answered { :prompted } else { :unprompted }
  }

  next = at + keypress.size
  has_more = @has_paste_left(next)
  if keypress.key == :enter and not has_more { @has_given_up = false }
  if not (has_answered and has_more) { return next }

  // A signal that has just come never waits, and drops the keys that would have.
  from = max(next, @bytes.size - round.typed.size)
  if handover.find_signal(round.modes, @bytes[from..]) is some(offset) { return from + offset }
  @hold = Hold { since: round.now }
  next
}

// Takes out the keys that have been passed.
pub fn Backlog.drop_before(edit self, at: Size) { @bytes.remove_range(0, at) }

// Keys for a child that wants a secret

// An Esc from before echo went off isn't part of the secret. `begun` is what the secret has so far,
// and `typed` is the first read since then, which ends the backlog.
pub fn Backlog.drop_half_keys(edit self, begun: [u8], typed: [u8]) {
  earlier = concat([begun, @bytes[..@bytes.size - typed.size]])
  @bytes = concat([keys.without_half_keys(earlier, next: typed), typed])
}

// Keys that come while echo is off mustn't wait for the editor, so neither can those ahead of them.
pub fn Backlog.take_typed_secret(edit self, round: Round) -> List<u8> {
  @drop_at_signal(round)
  replace(edit @bytes, [])
}

// One line of a paste answers a password's prompt, and the rest waits for the prompt after that. If
// none comes and echo stays off, the secret has several lines. Returns none while it's waiting.
pub fn Backlog.take_pasted_secret(edit self, child: Child, round: Round) -> List<u8>? {
  waiting = try @hold
  outcome = waiting.outcome(child, round.now)
  if outcome == :waiting { return none }
  if outcome == :run_out { @has_given_up = true }
  takes_all = waiting.follows_secret and outcome == :run_out
  size = if takes_all { @bytes.size } else { @secret_size(round.modes) }
  secret = copy @bytes[..size]
  @bytes.remove_range(0, size)
  secret
}

// The size of the first line, along with an end mark that's all that follows it.
fn Backlog.secret_size(self, modes: TerminalModes) -> Size {
  at = @bytes.find_where(byte => handover.ends_line(modes, byte)) else return @bytes.size
  end = at + break_size(@bytes[at..])
  if keys.without_paste_marks(@bytes[end..]).is_empty() { @bytes.size } else { end }
}

// Moves past a secret that has been taken, and returns what to send. What follows it in a paste
// waits for the next prompt, even if that has yet to arrive.
pub fn Backlog.pass_secret(edit self, secret: [u8], round: Round) -> List<u8> {
  @is_in_marks = keys.is_pasting_after(secret, @is_in_marks)
  @hold = if not @bytes.is_empty() or @is_in_marks {
    Hold { since: round.now, follows_secret: true, echo: :still_off }
  } else {
    none
  }

  // The LF of a CR LF stays if the child's terminal needs it to end the line.
  if not handover.ends_line_at_return(round.modes) { return copy secret }
  if secret.last() == '\r' and @bytes.is_empty() { @last_return = :prompted }
  secret.replace("\r\n", "\r")
}

// How many bytes a paste's line break takes, or another byte that ends a line.
fn break_size(pasted: [u8]) -> Size {
  if pasted.starts_with("\r\n") { 2 } else { 1 }
}

// Keys for a child that wants single keys

// Nothing waits for such a child. The marks on a paste are taken out if they're the wrapper's own.
pub fn Backlog.take_single_keys(edit self, has_own_marks: Bool) -> List<u8> {
  @hold = none
  typed = replace(edit @bytes, [])
  if typed.last() == '\r' { @last_return = :unprompted }
  if not (has_own_marks or @is_in_marks) { return typed }
  @is_in_marks = keys.is_pasting_after(typed, @is_in_marks)
  keys.without_paste_marks(typed)
}
