// The rig that the session's tests share. They're in src/session/, a file for each subject.
import io
import extra/tui
import ./history_file
import ./keyboard { Keyboard }
import ./terminals
import ./typing { ctrl_backslash, ctrl_c, ctrl_u, ctrl_x, ctrl_z, down, paste_end, paste_start, up }
import ./wrapper

pub type SmallSize = Int where 1 <= it <= 12

// A session between a user's terminal and a child's, which echoes as the kernel would.
pub data Rig {
  session: Session,
  pane: tui.Pane,
  store: history_file.Store = :unwanted,
  keyboard: Keyboard = Keyboard.new(),
  modes: TerminalModes = TerminalModes {},
  received: Text = "",
  is_echo_by_hand: Bool = false,  // the test prints it, to choose where the reads end
  now: Duration = 0s,
}

pub fn Rig.new(
  printed: Str = "> ",
  rows: Int = 12,
  saved: [Entry] = [],
  kept_out: [Text] = [],
) -> Rig {
  filter = Filter { texts: kept_out.map(text => copy text.bytes) }
  var rig = Rig {
    session: Session.new(Window { columns: 40, rows }, saved, filter),
    pane: terminals.new_pane(40, rows),
  }

  rig.print(printed)
  rig
}

// Starts at a prompt that has been answered before, on a screen that has nothing else.
pub fn Rig.at_answered(prompt: Str) -> Rig {
  var rig = Rig(prompt)
  rig.enter("", "\u{1b}[H\u{1b}[2J{prompt}")
  rig
}

// Starts at "db> ", with these lines entered there and saved.
pub fn Rig.after_entering(lines: [Text]) -> Rig {
  var rig = Rig("db> ")
  rig.open_file()
  for line in lines { rig.enter(line, "db> ") }
  expect rig.saved() == lines
  rig
}

pub fn Rig.round(edit self, printed: [u8], read: [u8]) {
  typed = @keyboard.push(read, @now)
  @session.advance(Round { now: @now, printed, typed, modes: @modes })
  if @session.line_to_forget() is not none { wrapper.update_history(edit @session, edit @store) }
  _ = @pane.push(@session.take_for_screen())
  sent = @session.take_for_child().utf8_lossy()
  @received.add(sent)
  if @modes.has(:echo) and not sent.is_empty() and not @is_echo_by_hand { @print(@echo_of(sent)) }
  if @session.patience() == 0s { @round([], []) }
}

pub fn Rig.echo_of(self, sent: Str) -> Text {
  if not @modes.has(:echoctl) { return sent }
  sent.replace(ctrl_c, "^C").replace(ctrl_z, "^Z").replace(ctrl_backslash, "^\\")
}

// What the child does

pub fn Rig.print(edit self, text: Str) { @round(text.replace("\n", "\r\n"), []) }

pub fn Rig.print_in_pieces(edit self, text: Str, size: SmallSize) {
  for piece in text.replace("\n", "\r\n").bytes.chunks(size) { @round(piece, []) }
}

// Has the child want this, without printing anything.
pub fn Rig.want(edit self, demand: handover.Demand) {
  @modes.set([:icanon], demand != :keys)
  @modes.set([:echo], demand == :lines)
}

// Has the child turn echo on or off, print this and wait.
pub fn Rig.ask(edit self, prompt: Str, echoes: Bool) {
  @modes.set([:echo], echoes)
  @print(prompt)
  @wait(pause)
}

pub fn Rig.wait(edit self, time: Duration = 1s) {
  @now += time
  @round([], [])
}

// Has the child work for this long without prompting.
pub fn Rig.work(edit self, time: Duration, shows_progress: Bool) {
  end = @now + time
  while @now < end {
    if shows_progress { @print("#") }
    @wait(min(end - @now, 400ms))
  }
}

// What the user does

pub fn Rig.press(edit self, typed: Str) { @round([], typed) }

pub fn Rig.type_slowly(edit self, typed: Str) {
  for byte in typed.bytes { @round([], [byte]) }
}

// Pastes in one read. A terminal that `has_marks` only uses them if it has been asked to.
pub fn Rig.paste(edit self, text: Str, has_marks: Bool = true) {
  is_marked = has_marks and terminals.marks_pastes(@pane)
  @press(if is_marked { "{paste_start}{text}{paste_end}" } else { "{text}" })
}

// Enters a line, after which the child prints this.
pub fn Rig.enter(edit self, line: Str, answer: Str) {
  @press("{line}\r")
  @print(answer)
}

// What Up gives, each time until it goes no further.
pub fn Rig.recallable(edit self) -> List<Text> {
  var lines = List<Text>()
  loop {
    @press(up)
    if @line() == (lines.last() else "") { break }
    lines.push(@line())
  }

  @press(down.repeat(lines.size))
  lines
}

// Presses Ctrl-X, and returns what's shown beneath the line.
pub fn Rig.forget(edit self) -> Text {
  @press(ctrl_x)
  @picture().cut_last('\n').1 else panic("nothing is shown")
}

// Types the stem and Tab on an empty line, and returns what's listed beneath it.
pub fn Rig.complete(edit self, stem: Str) -> List<Text> {
  @press("{ctrl_u}{stem}\t")
  @listed() else panic("nothing is listed")
}

// What the line is after each of this many Tabs.
pub fn Rig.tab_through(edit self, stem: Str, count: Size) -> List<Text> {
  @press("{ctrl_u}{stem}")
  List.filled_by(count, _ => {
    @press("\t")
    @line()
  })
}

// What there is to see

pub fn Rig.picture(self) -> Text { terminals.picture(@pane) }

pub fn Rig.line(self) -> Text { @session.editor.line.text() }

pub fn Rig.line_and_cursor(self) -> Line { @session.editor.line }

// What's listed beneath the line.
pub fn Rig.listed(self) -> List<Text>? { @session.hint()?.items }

pub fn Rig.history_at(self, prompt: Str) -> List<Text> {
  copy @session.history.at(prompts.id(prompt))
}

// The lines that are on their way to the history file.
pub fn Rig.recorded(self) -> List<Text> { @session.for_history_file.map(entry => entry.line) }

// Whether those lines, under their prompts, are just what the history has.
pub fn Rig.has_recorded_its_history(self) -> Bool {
  var history = History.new()
  for entry in @session.for_history_file { _ = history.add(entry.prompt, entry.line) }
  @session.history == history
}

// The history file

pub const history_path: Path = "/home/.local/state/bareline/console.history"

pub fn Rig.open_file(edit self) { @store = :open(history_file.open("console").0) }

// Saves what has been recorded, and returns the lines in the file.
pub fn Rig.saved(edit self) -> List<Text> {
  wrapper.update_history(edit @session, edit @store)
  history_file.open("console").1.map(entry => entry.line)
}

// Puts a folder in the history file's place, or puts the file back.
pub fn set_file_broken(is_broken: Bool) {
  if is_broken {
    io.rename(history_path, "/home/moved")
    io.make_folders(history_path)
  } else {
    io.remove(history_path)
    io.rename("/home/moved", history_path)
  }
}
