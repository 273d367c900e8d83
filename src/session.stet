// Decides what each key and each piece of output leads to. It uses no port: the wrapper tells it
// what has happened, and then writes what it has queued for the screen and for the child.
import exec { TerminalModes }
import ./backlog { Backlog, Keypress, Return }
import ./editor { Editor }
import ./forgetting { Forgetter }
import ./handover
import ./history { Entry, Filter, History }
import ./hold { pause }
import ./kernel_model
import ./key_echoes { KeyEchoes }
import ./keys { Key }
import ./layout { Hint, Window }
import ./line { Line }
import ./prompts { PromptId }
import ./rounds { Round }
import ./screen { Screen }
import ./secrets { Secrets }
import ./vocabulary { Vocabulary }

// Nothing announces a change of modes, so they're read this often while a line is unfinished.
const poll_interval = 50ms

// Bytes that were queued at a line prompt, and the editor's line if they were queued by Enter.
spec data Handed { bytes: List<u8>, line: List<u8>? = none }

// Each piece is a line that the child reads exactly, or a key such as Ctrl-C that the user typed.
spec fn is_faithful(handed: Handed, modes: TerminalModes, typed: [u8]) -> Bool {
  match handed.line {
    some(line) => kernel_model.reads_exactly(modes, handed.bytes, line + ['\n'])
    none => handed.bytes is [byte] and typed.has(byte) and kernel_model.is_command(modes, byte)
  }
}

spec fn sends_only(handed: [Handed], line: Line) -> Bool {
  every piece in handed {
    piece.line is none or piece.line == line.before.bytes + line.after.bytes
  }
}

spec fn bytes_of(handed: [Handed]) -> [u8] { handed.flat_map(piece => piece.bytes) }

spec fn line_count(handed: [Handed]) -> Int { handed.count(piece => piece.line is not none) }

spec fn enter_count(typed: [u8]) -> Int { typed.count(byte => byte is '\r' | '\n') }

pub type Session {
  screen: Screen,
  history: History = History.new(),
  // uses of each line that weren't recorded, being immediate repeats
  repeats: Map<Text, Int> = Map(),
  filter: Filter,
  forgetter: Forgetter = Forgetter.new(),
  editor: Editor = Editor.new(),
  is_editing: Bool = false,    // a key has been pressed since the last line was handed over
  is_set_aside: Bool = false,  // the line was taken off the screen, and isn't back yet
  last_printed: Duration = 0s,
  backlog: Backlog = Backlog.new(),
  secret_line: List<u8> = [],      // typed while echo was off, and not yet ended
  has_begun_secret: Bool = false,  // with a key that was read since echo went off
  secrets: Secrets = Secrets.new(),
  has_typed_unseen: Bool = false,  // a key has been pressed since echo went off
  key_echoes: KeyEchoes = KeyEchoes.new(),
  vocabulary: Vocabulary = Vocabulary.new(),
  offered_at: PromptId? = none,  // the prompt that an open completion's words are for
  pub readonly for_child: List<u8> = [],
  suspend_key: u8? = none,
  for_history_file: List<Entry> = [],
  handed: ProofOnly<List<Handed>> = proof_only([]),  // in the last round at a line prompt
}
  claim @is_editing or @editor.line.is_empty()

  // A line that's kept out is never on its way to the disk.
  claim every entry in @for_history_file { not @filter.keeps_out(entry.line) }

pub fn Session.new(window: Window, saved: [Entry] = [], filter: Filter = Filter {}) -> Session {
  var session = Session { screen: Screen.new(window), filter }
  session.screen.mark_pastes(true)
  for entry in saved {
    if not session.history.add(entry.prompt, entry.line) { session.repeats.increment(entry.line) }
    session.vocabulary.note_use(entry.line)
  }

  session
}

pub fn Session.take_for_history_file(edit self) -> List<Entry> {
  replace(edit @for_history_file, [])
}

// Returns the line that Ctrl-X was pressed for. Only the file knows if another run has saved a
// copy, so the round ends at that key. Call `finish_forgetting` before the next one.
pub fn Session.line_to_forget(self) -> forgetting.Request? { @forgetter.request() }

pub fn Session.finish_forgetting(edit self, line: Str, outcome: forgetting.Outcome) {
  // The child gets nothing, and the line that's left is on the screen.
  claim @for_child == old @for_child and @screen.shows(@editor.line)

  // Every copy goes and nothing else does, and the editor has nothing left to undo.
  claim if outcome is :no_copy | :unreadable {
    identical(@history, old @history) and identical(@editor, old @editor)
  } else {
    identical(@editor, Editor.new()) and every prompt: PromptId {
      @history.at(prompt) == (old @history).at(prompt).filter(other => other != line)
    }
  }

  if outcome.has_found_copy {
    @vocabulary.forget_uses(line, @history.count(line) + (@repeats.swap_remove(line) else 0))
    @history.forget(line)
    @editor = Editor.new()
  }

  @forgetter.answer(line, outcome)
  @screen.draw(@editor.line, @hint())
}

fn Session.hint(self) -> Hint? {
  if @forgetter.message() is some(message) { Hint { items: [message] } } else { @editor.hint() }
}

pub fn Session.take_for_child(edit self) -> List<u8> { replace(edit @for_child, []) }

// Returns the key, usually Ctrl-Z, with which the user has asked to suspend the child.
pub fn Session.take_suspend_key(edit self) -> u8? { @suspend_key.take() }

pub fn Session.take_for_screen(edit self) -> List<u8> { @screen.take_unwritten() }

// How long the wrapper may wait for something to happen before it starts a round anyway.
pub fn Session.patience(self) -> Duration {
  if @backlog.is_ready() { return 0s }  // It came behind a Ctrl-X.
  if not @editor.line.is_empty() or @backlog.hold is not none { return poll_interval }
  if @screen.is_watching_for_pause() { pause } else { forever }
}

pub fn Session.resize(edit self, window: Window) { @screen.resize(window) }

pub fn Session.suspend(edit self) {
  @screen.leave()
  @key_echoes = KeyEchoes.new()  // The key that stopped the child never reached its terminal.
}

pub fn Session.resume(edit self) {
  @screen.resume()
  @is_editing = true
}

// Shows output that came after the child ended.
pub fn Session.finish(edit self, printed: [u8]) {
  @screen.print(printed)
  @screen.step_aside()
  @screen.leave()
}

pub fn Session.advance(edit self, round: Round) {
  // At a line prompt, nothing is queued but whole lines, one at most for each Enter, and keys that
  // the terminal acts on. What's left of the line is on the screen when the round ends.
  claim if handover.demand(round.modes) == :lines {
    @for_child == old @for_child + bytes_of(@handed)
      and every piece in @handed {
        is_faithful(piece, round.modes, old @backlog.bytes + round.typed)
      }
      and line_count(@handed) <= enter_count(old @backlog.bytes + round.typed)
      and (@editor.line.is_empty() or @screen.shows(@editor.line))
  }

  // So an Enter on its own sends the line that the round before it showed, or else nothing.
  claim if handover.demand(round.modes) == :lines and old @backlog.bytes + round.typed == ['\r'] {
    sends_only(@handed, (old @editor).line)
  }

  // With the usual control keys it isn't refused, unless it has to wait or the line was put away.
  claim if handover.demand(round.modes) == :lines
      and handover.has_usual_keys(round.modes)
      and old @backlog.bytes + round.typed == ['\r'] {
    old @backlog.hold is not none or old @is_set_aside or line_count(@handed) == 1
  }

  // While a paste waits at a child that has printed no prompt, none of it is sent for 10 seconds,
  // and none of it is recorded even then.
  claim if old @backlog.hold is some(waiting)
      and (old @screen).output_end() == :no_prompt
      and round.printed.is_empty()
      and round.typed.is_empty()
      and old @backlog.typed_since_paste == 0
      and (old @backlog).has_paste_left()
      and handover.demand(round.modes) == :lines {
    (round.now >= waiting.since + 10s or @for_child == old @for_child)
      and identical(@history, old @history)
      and @for_history_file == old @for_history_file
  }

  // What's typed while echo is off isn't edited or recorded, and isn't left for a round that does.
  // Only the rest of an earlier paste may go on waiting.
  claim if not round.modes.has(:echo) {
    identical(@editor, old @editor)
      and identical(@history, old @history)
      and @for_history_file == old @for_history_file
      and (old @backlog.bytes).ends_with(@backlog.bytes)
      and (@backlog.bytes.is_empty() or round.typed.is_empty() and old @backlog.hold is not none)
  }

  // It's all remembered, in order and for good, and no completion is a part of what's remembered.
  claim @secrets.typed.starts_with(old @secrets.typed)
  claim if not round.modes.has(:echo) {
    @secrets.typed
      == old @secrets.typed
        + (old @backlog.bytes)[..(old @backlog.bytes).size - @backlog.bytes.size]
        + round.typed
  }

  claim before Vocabulary.offers(_, _, _, secrets) { secrets.typed == old @secrets.typed }

  // Half of a secret never reaches a terminal that would show it.
  claim if round.modes.has(:echo) { @secret_line.is_empty() }

  // A child that wants single keys gets all that has been typed, at once and unchanged, apart from
  // the marks on a paste if it was the wrapper that asked for them.
  claim if not round.modes.has(:icanon) {
    if not (old @backlog.is_in_marks or old @screen.has_own_marks())
        or not keys.has_paste_mark(old @backlog.bytes + round.typed) {
      unended = if round.modes.has(:echo) { [] } else { old @secret_line }
      @for_child == old @for_child + unended + old @backlog.bytes + round.typed
    }
  }

  had_own_marks = @screen.has_own_marks()  // The keys came before this round's output is shown.
  first_half = @backlog.receive(round)
  if round.modes.has(:echo) { @end_secret() }
  @follow_output(round)
  match handover.demand(round.modes) {
    :lines => @serve_lines(round, first_half)
    :secret => @serve_secret(round, first_half)
    :keys => @serve_single_keys(round, had_own_marks)
  }

  @backlog.end_round()
}

// Output

fn Session.follow_output(edit self, round: Round) {
  if not round.printed.is_empty() {
    @print(round.printed)
    @last_printed = round.now
  } else if not round.typed.is_empty() or round.now - @last_printed >= pause {
    @screen.note_pause()
  }
}

fn Session.print(edit self, printed: [u8]) {
  var rest = printed
  while @key_echoes.next_in(rest) is some((start, end)) {
    @print_own(rest[..start])
    @screen.print_echo(rest[start..end])
    @vocabulary.end_word()
    rest = rest[end..]
  }

  @print_own(rest)
}

// Shows output that isn't the echo of a key.
fn Session.print_own(edit self, printed: [u8]) {
  if printed.is_empty() { return }
  @screen.print(printed)

  // A child that has turned echo off may be echoing the keys itself, in any form.
  if @has_typed_unseen { @vocabulary.skip(printed) } else { @vocabulary.read(printed) }
}

// What a waiting paste goes by.
fn Session.child(self, round: Round) -> hold.Child {
  hold.Child {
    output_end: @screen.output_end(),
    echoes: round.modes.has(:echo),
    last_printed: @last_printed,
  }
}

// A child that wants single keys or a secret

fn Session.serve_single_keys(edit self, round: Round, had_own_marks: Bool) {
  @step_aside()
  if not round.modes.has(:echo) { @note_unseen(@backlog.bytes, round.modes) }
  @key_echoes.note_keys(@backlog.bytes, round.modes)
  if handover.may_interrupt(round.modes, @backlog.bytes) { @screen.restart() }
  @for_child.append(replace(edit @secret_line, []))
  @for_child.append(@backlog.take_single_keys(had_own_marks))

  // The marks stay on until a paste has ended, or a terminal such as tmux would never end it.
  @screen.mark_pastes(@backlog.is_in_marks)
}

fn Session.serve_secret(edit self, round: Round, first_half: Return?) {
  @step_aside()
  if @backlog.hold is not none and round.typed.is_empty() {
    @pass_on_pasted_secret(round)
  } else {
    @pass_on_typed_secret(round, first_half)
  }

  if @backlog.hold is none { @screen.mark_pastes(@backlog.is_in_marks) }
}

// An unfinished line wasn't meant for whatever the child wants now, so it's kept for later.
fn Session.step_aside(edit self) {
  @screen.step_aside()
  if not @backlog.bytes.is_empty() { @forgetter.reset() }
  @is_set_aside = not @editor.line.is_empty()
  @is_editing = @is_set_aside
}

fn Session.note_unseen(edit self, typed: [u8], modes: TerminalModes) {
  if typed.is_empty() { return }
  @secrets.add(typed, modes)
  @has_typed_unseen = true
}

fn Session.pass_on_typed_secret(edit self, round: Round, first_half: Return?) {
  @note_unseen(@backlog.bytes, round.modes)

  // Half of a key is kept until now, since the child might have been on its way to single keys.
  if not @has_begun_secret and not round.typed.is_empty() {
    @backlog.drop_half_keys(replace(edit @secret_line, []), round.typed)
    @has_begun_secret = true
  }

  if first_half is not none { @backlog.drop_late_feed() }
  @pass_on_secret(@backlog.take_typed_secret(round), round)
}

fn Session.pass_on_pasted_secret(edit self, round: Round) {
  secret = @backlog.take_pasted_secret(@child(round), round) else return
  @note_unseen(secret, round.modes)
  @pass_on_secret(keys.without_half_keys(secret), round)
}

// The child can't read a line until it ends, so it waits here and not in the kernel. If the child
// gives up on it, half of a secret would otherwise go in front of the next line that's edited.
fn Session.pass_on_secret(edit self, secret: [u8], round: Round) {
  if handover.may_interrupt(round.modes, secret) { @screen.restart() }
  for byte in @backlog.pass_secret(secret, round) {
    if handover.is_flow_control(round.modes, byte) {
      @for_child.push(byte)
      continue
    }

    @secret_line.push(byte)
    if handover.ends_line(round.modes, byte) {
      @for_child.append(keys.without_paste_marks(replace(edit @secret_line, [])))
    }
  }

  @secret_line = keys.without_paste_marks(replace(edit @secret_line, []))
}

// Call this in each round that has echo on.
fn Session.end_secret(edit self) {
  if @has_typed_unseen { @editor.drop_offers() }  // They were chosen before the secret was known.
  @has_typed_unseen = false
  @has_begun_secret = false
  @secret_line.clear()
  if @backlog.bytes.is_empty() { @secrets.pause() } else { @secrets.finish() }
}

// A child that reads lines

fn Session.serve_lines(edit self, round: Round, first_half: Return?) {
  @screen.mark_pastes(true)
  if first_half is some(half) { @backlog.join_halves(half, round.now) }
  @backlog.drop_at_signal(round)
  if @backlog.hold is not none { @wait_for_prompt(round) }
  @renew_offers()
  @edit_lines(round)
}

// Lines that have given up on a prompt don't answer whatever looked like one.
fn Session.wait_for_prompt(edit self, round: Round) {
  has_run_out = @backlog.wait_for_prompt(@child(round), round.now)
  if has_run_out and keys.has_enter(@backlog.bytes) { @screen.forget_prompt() }
}

// Acts on keys until the rest have to wait, for a prompt or for the answer to a Ctrl-X.
fn Session.edit_lines(edit self, round: Round) {
  claim @for_child == old @for_child + bytes_of(@handed)
  claim every piece in @handed { is_faithful(piece, round.modes, old @backlog.bytes) }
  claim line_count(@handed) <= enter_count(old @backlog.bytes)
  claim @editor.line.is_empty() or @screen.shows(@editor.line)
  claim if old @backlog.bytes == ['\r'] and old @backlog.hold is none {
    sends_only(@handed, (old @editor).line)
      and (not handover.has_usual_keys(round.modes)
        or old @is_set_aside
        or line_count(@handed) == 1)
  }

  claim if old @backlog.hold is not none { @handed.is_empty() }
  claim if old @backlog.hold is not none
      or old @backlog.has_given_up and old @backlog.typed_since_paste == 0 {
    identical(@history, old @history) and @for_history_file == old @for_history_file
  }

  @handed = proof_only([])
  var at = 0
  while @backlog.keypress_at(at) is some(keypress) {
    // The claims hold of the keys so far.
    invariant @for_child == old @for_child + bytes_of(@handed)
    invariant line_count(@handed) <= enter_count(@backlog.bytes[..at])
    invariant if at == 0 {
      @handed.is_empty()
        and @editor.line == (old @editor).line
        and @is_set_aside == old @is_set_aside
        and @backlog.hold == old @backlog.hold
    } else {
      old @backlog.hold is none
    }

    invariant if @backlog.bytes == ['\r'] and at > 0 {
      sends_only(@handed, (old @editor).line)
        and (not handover.has_usual_keys(round.modes)
          or old @is_set_aside
          or line_count(@handed) == 1)
    }

    invariant if old @backlog.hold is not none
        or old @backlog.has_given_up and old @backlog.typed_since_paste == 0 {
      identical(@history, old @history)
        and @for_history_file == old @for_history_file
        and (old @backlog.hold is not none
          or @backlog.has_given_up
          or enter_count(@backlog.bytes[at..]) == 0)
    }

    has_answered = @act_on(keypress, round.modes)
    at = @backlog.pass(keypress, at, has_answered, round)
    if @line_to_forget() is not none { break }
  }

  @backlog.drop_before(at)
  @is_set_aside = false
  if @is_editing {
    @screen.note_editing()
    @screen.draw(@editor.line, @hint())
  }
}

// Gives a key to the child's terminal or to the editor, and returns whether it answered a prompt.
fn Session.act_on(edit self, keypress: Keypress, modes: TerminalModes) -> Bool {
  // At most one piece is queued: the editor's line for Enter, or else the key's own byte.
  claim @for_child == old @for_child and @handed == old @handed
    or @handed.last() is some(piece)
      and @handed == old @handed + [piece]
      and @for_child == old @for_child + piece.bytes
      and match piece.line {
        some(line) => keypress.key == :enter
          and line == (old @editor).line.before.bytes + (old @editor).line.after.bytes
          and kernel_model.reads_exactly(modes, piece.bytes, line + ['\n'])
        none => keypress.control is some(byte)
          and piece.bytes == [byte]
          and kernel_model.is_command(modes, byte)
      }

  expects_prompt = keypress.key == :enter and @screen.may_be_at_prompt()
  is_passed_on = keypress.control is some(byte) and @pass_on_control(byte, modes)
  if not is_passed_on { @press(keypress.key, modes) }
  if keypress.key == :forget and not is_passed_on { @ask_to_forget() } else { @forgetter.reset() }
  expects_prompt and not @is_editing
}

// Passes on a byte that the child's terminal gives a meaning to, and returns whether it is one.
fn Session.pass_on_control(edit self, byte: u8, modes: TerminalModes) -> Bool {
  // Either the byte alone is queued, or nothing is. It never takes any of the line with it.
  claim @for_child == old @for_child and @handed == old @handed
    or result
      and kernel_model.is_command(modes, byte)
      and @for_child == old @for_child + [byte]
      and @handed == old @handed + [Handed { bytes: [byte] }]

  claim if not result { identical(self, old self) }
  claim if handover.has_usual_keys(modes) and byte == '\r' { not result }

  // Only a signal loses what has been typed.
  claim @editor.line == (old @editor).line or handover.is_signal(modes, byte)

  is_signal = handover.is_signal(modes, byte)
  if is_signal {
    @backlog.note_mark(is_start: false)
    @key_echoes.note_keys([byte], modes)
  }

  if is_signal and handover.is_one_of(modes, byte, [:susp]) {
    @suspend_key = byte
    return true
  }

  is_end = @editor.line.is_empty() and handover.push_byte(modes) == byte
  if not (is_signal or is_end or handover.is_flow_control(modes, byte)) { return false }
  if is_signal or is_end {
    @screen.interrupt()
    @end_line()
  }

  @for_child.push(byte)
  @handed = proof_only(@handed + [Handed { bytes: [byte] }])
  true
}

fn Session.press(edit self, key: Key, modes: TerminalModes) {
  claim if key != :enter { @for_child == old @for_child and @handed == old @handed }

  // The editor is only given the history of the prompt that it's at.
  claim before Editor.press(_, _, lines, _) {
    lines == (old @history).at((old @screen).prompt_id())
  }

  claim before Vocabulary.offers(_, _, recorded, _) {
    identical(recorded, (old @history).words_at((old @screen).prompt_id()))
  }

  if key is :start_paste | :end_paste { return @backlog.note_mark(is_start: key == :start_paste) }
  @is_editing = true
  if key == :enter { return @enter(modes) }
  if key == :clear_screen { return @screen.clear() }
  prompt = @screen.prompt_id()
  @offered_at = prompt
  @editor.press(
    key,
    @history.at(prompt),
    stem => @vocabulary.offers(stem, @history.words_at(prompt), @secrets),
  )
}

// A completion that's open as the prompt changes mustn't go on showing the earlier one's history.
fn Session.renew_offers(edit self) {
  claim before Vocabulary.offers(_, _, recorded, _) {
    identical(recorded, (old @history).words_at((old @screen).prompt_id()))
  }

  claim before Vocabulary.offers(_, _, _, secrets) { secrets.typed == old @secrets.typed }

  if not @editor.is_completing() { return }
  prompt = @screen.prompt_id()
  if @offered_at == prompt { return }
  @offered_at = prompt
  @editor.renew_offers(stem => @vocabulary.offers(stem, @history.words_at(prompt), @secrets))
}

fn Session.ask_to_forget(edit self) {
  if @is_set_aside {
    // The screen shows an empty line and the editor has another, so either might be meant.
    @screen.ring_bell()
    @forgetter.reset()
  } else {
    @forgetter.ask(@editor.line.text(), @history)
  }
}

fn Session.enter(edit self, modes: TerminalModes) {
  // The child reads exactly the editor's line, or else gets nothing while the line stays.
  claim @for_child.starts_with(old @for_child)
  claim if @for_child == old @for_child {
    identical(@editor, old @editor) and @handed == old @handed
  } else {
    bytes = @for_child[(old @for_child).size..]
    line = (old @editor).line.text().bytes
    kernel_model.reads_exactly(modes, bytes, line + ['\n'])
      and @handed == old @handed + [Handed { bytes, line }]
  }

  claim if handover.has_usual_keys(modes) and not old @is_set_aside { @for_child != old @for_child }

  claim if old @backlog.has_given_up or @filter.keeps_out((old @editor).line.text()) {
    identical(@history, old @history) and @for_history_file == old @for_history_file
  }

  // The line is recorded, if at all, under the prompt that it answered.
  claim every other: PromptId {
    if other != (old @screen).prompt_id() { @history.at(other) == (old @history).at(other) }
  }

  claim @for_history_file == old @for_history_file
    or @for_history_file
      == old @for_history_file
        + [Entry { prompt: (old @screen).prompt_id(), line: (old @editor).line.text() }]

  // The user can't have meant to send a line that they couldn't see.
  if @is_set_aside { return @screen.ring_bell() }
  line = @editor.line.text()
  bytes = handover.encode(line, modes) else return @screen.ring_bell()
  @handed = proof_only(@handed + [Handed { bytes, line: line.bytes }])
  @for_child.append(bytes)

  @forgetter.note_entered(line)
  @record(line)
  @vocabulary.expect_echo(line)
  @key_echoes.note_line()
  @screen.answer()
  @end_line()
}

fn Session.record(edit self, line: Str) {
  if @filter.keeps_out(line) { return }
  @vocabulary.note_use(line)

  // A line that gave up on its prompt may have been meant for a password's.
  if @backlog.has_given_up { return }
  prompt = @screen.prompt_id()
  if @history.add(prompt, line) {
    @for_history_file.push(Entry { prompt, line })
  } else {
    @repeats.increment(line)
  }
}

fn Session.end_line(edit self) {
  @editor = Editor.new()
  @is_editing = false
  @is_set_aside = false
}
