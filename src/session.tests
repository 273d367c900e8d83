import io
import system { FakeDisk, FakeEnv }
import unicode
import extra/tui
import ./history_file
import ./keyboard { Keyboard }
import ./prompts
import ./terminals
import ./typing {
  alt_b, backspace, ctrl_a, ctrl_backslash, ctrl_c, ctrl_d, ctrl_f, ctrl_g, ctrl_l, ctrl_q, ctrl_r,
  ctrl_s, ctrl_space, ctrl_u, ctrl_underscore, ctrl_w, ctrl_x, ctrl_z, delete, down, esc, left,
  paste_end, paste_start, right, shift_tab, up,
}
import ./wrapper

with Fs, Disk, FileInfo, FileControl = FakeDisk.new(),
  Env = FakeEnv { vars: Map.of_pairs([("HOME", "/home")]) }

// A session between a user's terminal and a child's, which echoes as the kernel would.
type Rig {
  session: Session,
  pane: tui.Pane,
  store: history_file.Store = :unwanted,
  keyboard: Keyboard = Keyboard.new(),
  modes: TerminalModes = TerminalModes {},
  received: Text = "",
  is_echo_by_hand: Bool = false,  // the test prints it, to choose where the reads end
  now: Duration = 0s,
}

fn Rig.new(printed: Str = "> ", rows: Int = 12, saved: [Entry] = [], kept_out: [Text] = []) -> Rig {
  filter = Filter { texts: kept_out.map(text => copy text.bytes) }
  var rig = Rig {
    session: Session.new(Window { columns: 40, rows }, saved, filter),
    pane: terminals.new_pane(40, rows),
  }

  rig.print(printed)
  rig
}

// Starts at a prompt that has been answered before, on a screen that has nothing else.
fn Rig.at_answered(prompt: Str) -> Rig {
  var rig = Rig(prompt)
  rig.enter("", "\u{1b}[H\u{1b}[2J{prompt}")
  rig
}

// Starts at "db> ", with these lines entered there and saved.
fn Rig.after_entering(lines: [Text]) -> Rig {
  var rig = Rig("db> ")
  rig.open_file()
  for line in lines { rig.enter(line, "db> ") }
  expect rig.saved() == lines
  rig
}

fn Rig.round(edit self, printed: [u8], read: [u8]) {
  typed = @keyboard.push(read, @now)
  @session.advance(Round { now: @now, printed, typed, modes: @modes })
  if @session.line_to_forget() is not none { wrapper.update_history(edit @session, edit @store) }
  _ = @pane.push(@session.take_for_screen())
  sent = @session.take_for_child().utf8_lossy()
  @received.add(sent)
  if @modes.has(:echo) and not sent.is_empty() and not @is_echo_by_hand { @print(@echo_of(sent)) }
  if @session.patience() == 0s { @round([], []) }
}

fn Rig.echo_of(self, sent: Str) -> Text {
  if not @modes.has(:echoctl) { return sent }
  sent.replace(ctrl_c, "^C").replace(ctrl_z, "^Z").replace(ctrl_backslash, "^\\")
}

// What the child does

fn Rig.print(edit self, text: Str) { @round(text.replace("\n", "\r\n"), []) }

fn Rig.print_in_pieces(edit self, text: Str, size: SmallSize) {
  for piece in text.replace("\n", "\r\n").bytes.chunks(size) { @round(piece, []) }
}

// Has the child want this, without printing anything.
fn Rig.want(edit self, demand: handover.Demand) {
  @modes.set([:icanon], demand != :keys)
  @modes.set([:echo], demand == :lines)
}

// Has the child turn echo on or off, print this and wait.
fn Rig.ask(edit self, prompt: Str, echoes: Bool) {
  @modes.set([:echo], echoes)
  @print(prompt)
  @wait(pause)
}

fn Rig.wait(edit self, time: Duration = 1s) {
  @now += time
  @round([], [])
}

// Has the child work for this long without prompting.
fn Rig.work(edit self, time: Duration, shows_progress: Bool) {
  end = @now + time
  while @now < end {
    if shows_progress { @print("#") }
    @wait(min(end - @now, 400ms))
  }
}

// What the user does

fn Rig.press(edit self, typed: Str) { @round([], typed) }

fn Rig.type_slowly(edit self, typed: Str) {
  for byte in typed.bytes { @round([], [byte]) }
}

// Pastes in one read. A terminal that `has_marks` only uses them if it has been asked to.
fn Rig.paste(edit self, text: Str, has_marks: Bool = true) {
  is_marked = has_marks and terminals.marks_pastes(@pane)
  @press(if is_marked { "{paste_start}{text}{paste_end}" } else { "{text}" })
}

// Enters a line, after which the child prints this.
fn Rig.enter(edit self, line: Str, answer: Str) {
  @press("{line}\r")
  @print(answer)
}

// What Up gives, each time until it goes no further.
fn Rig.recallable(edit self) -> List<Text> {
  var lines = List<Text>()
  loop {
    @press(up)
    if @line() == (lines.last() else "") { break }
    lines.push(@line())
  }

  @press(down.repeat(lines.size))
  lines
}

// Presses Ctrl-X, and returns what's shown beneath the line.
fn Rig.forget(edit self) -> Text {
  @press(ctrl_x)
  @picture().cut_last('\n').1 else panic("nothing is shown")
}

// Types the stem and Tab on an empty line, and returns what's listed beneath it.
fn Rig.complete(edit self, stem: Str) -> List<Text> {
  @press("{ctrl_u}{stem}\t")
  @listed() else panic("nothing is listed")
}

// What the line is after each of this many Tabs.
fn Rig.tab_through(edit self, stem: Str, count: Size) -> List<Text> {
  @press("{ctrl_u}{stem}")
  List.filled_by(count, _ => {
    @press("\t")
    @line()
  })
}

// What there is to see

fn Rig.picture(self) -> Text { terminals.picture(@pane) }

fn Rig.line(self) -> Text { @session.editor.line.text() }

fn Rig.line_and_cursor(self) -> Line { @session.editor.line }

// What's listed beneath the line.
fn Rig.listed(self) -> List<Text>? { @session.hint()?.items }

fn Rig.history_at(self, prompt: Str) -> List<Text> { copy @session.history.at(prompts.id(prompt)) }

// The lines that are on their way to the history file.
fn Rig.recorded(self) -> List<Text> { @session.for_history_file.map(entry => entry.line) }

// Whether those lines, under their prompts, are just what the history has.
fn Rig.has_recorded_its_history(self) -> Bool {
  var history = History.new()
  for entry in @session.for_history_file { _ = history.add(entry.prompt, entry.line) }
  @session.history == history
}

// The history file

const history_path: Path = "/home/.local/state/bareline/console.history"

fn Rig.open_file(edit self) { @store = :open(history_file.open("console").0) }

// Saves what has been recorded, and returns the lines in the file.
fn Rig.saved(edit self) -> List<Text> {
  wrapper.update_history(edit @session, edit @store)
  history_file.open("console").1.map(entry => entry.line)
}

// Puts a folder in the history file's place, or puts the file back.
fn set_file_broken(is_broken: Bool) {
  if is_broken {
    io.rename(history_path, "/home/moved")
    io.make_folders(history_path)
  } else {
    io.remove(history_path)
    io.rename("/home/moved", history_path)
  }
}

test "the child gets nothing until Enter, and then the edited line" {
  var rig = Rig()
  rig.press("slect 語x{left}{left}{ctrl_d}{ctrl_a}{ctrl_f}e")
  expect rig.picture() == "> se|lect x"
  expect rig.received == ""
  rig.press("\r")
  expect rig.received == "select x\n"
  expect rig.picture() == "> select x\n|"
}

test "keys may arrive a byte at a time" {
  var rig = Rig()
  rig.type_slowly("é😀{left}語{backspace}x\r")
  expect rig.received == "éx😀\n"
}

test "Ctrl-C drops the line, and Ctrl-D ends the input only if the line is empty" {
  var rig = Rig()
  rig.press("abc{ctrl_d}{ctrl_c}{ctrl_d}")
  expect rig.received == "{ctrl_c}{ctrl_d}"
}

test "Ctrl-S and Ctrl-Q go at once, Ctrl-Z is left to the wrapper, and none of them sends the line" {
  var rig = Rig()
  rig.press("a{ctrl_s}b{ctrl_q}{ctrl_z}c")
  expect (rig.received, rig.line()) == ("{ctrl_s}{ctrl_q}", "abc")
  expect rig.session.take_suspend_key() == ctrl_z[0]
}

test "Ctrl-D isn't passed on if the terminal would take it to quote the next line" {
  var rig = Rig()
  rig.modes.set_character(:lnext, 4)
  rig.press(ctrl_d)
  expect rig.received == ""
}

test "an unfinished line is kept while the child wants single keys or a secret" {
  var rig = Rig()
  rig.press("abc")
  rig.modes.set([each(:icanon, :echo)], false)
  rig.print("")
  expect rig.picture() == "> |"
  rig.press("q\r")
  expect rig.received == "q\r"
  rig.want(:lines)
  rig.print("\n> ")
  expect rig.picture().ends_with("\n> abc|")
}

test "Enter doesn't send a line that isn't back on the screen yet" {
  var rig = Rig()
  rig.press("drop all")
  rig.want(:secret)
  rig.print("")
  rig.want(:lines)
  rig.press("\r")
  expect (rig.received, rig.picture()) == ("", "> drop all|")
}

test "a line that can't be handed over exactly stays in the editor" {
  var rig = Rig()
  rig.modes.set_character(:kill, '@')
  rig.modes.set([:iexten], false)
  rig.press("a@b\r")
  expect (rig.received, rig.picture()) == ("", "> a@b|")
}

test "output in the middle of editing goes above the prompt and the line" {
  var rig = Rig.at_answered("\u{1b}[1mdb>\u{1b}[0m ")
  rig.press("select{left}")
  rig.print("disk is full\n")
  expect rig.picture() == "disk is full\ndb> selec|t"
  expect rig.pane.row(1)[0] == tui.Run { text: "db>", style: tui.Style { bold: true } }
  rig.print("again")
  expect rig.picture() == "disk is full\nagain\ndb> selec|t"
  rig.print(": ")
  rig.wait()
  rig.print("and again\n")
  rig.press("\r")
  expect rig.picture() == "disk is full\nagain: and again\ndb> select\n|"
}

test "a prompt that the child prints again isn't doubled" {
  var rig = Rig.at_answered("db> ")
  rig.press("sel")
  rig.print("one\ndb> ")
  rig.wait()
  rig.print("\ntwo\ndb> ")
  expect rig.picture() == "one\ndb>\ntwo\ndb> sel|"
}

test "what only might be a prompt is never erased" {
  var rig = Rig("Total: ")
  rig.press("x")
  rig.print("42\n")
  expect rig.picture() == "Total: 42\nTotal: x|"
  rig.print("db> ")
  expect rig.picture() == "Total: 42\ndb> x|"
}

test "typing doesn't erase a progress bar" {
  var rig = Rig("db> ")
  rig.enter("copy", "Copying ")
  for count in 1..=8 {
    rig.wait(250ms)
    rig.print("#")
    if count == 3 { rig.press("ab") }
  }

  rig.print(" done\n")
  rig.print("db> ")
  expect rig.picture() == "db> copy\nCopying ######## done\ndb> ab|"
}

test "typing doesn't erase the frame of a bar that's being filled in" {
  var rig = Rig("[    ] 2 GB\r[#")
  rig.press("ab")
  rig.print("###\ndb> ")
  expect rig.picture() == "[####] 2 GB\ndb> ab|"
}

test "any prompt makes way for output once it has been answered" {
  var rig = Rig("Name: ")
  rig.press("a\r")
  rig.print("Name: ")
  rig.press("b")
  rig.print("hello\n")
  expect rig.picture() == "Name: a\nhello\nName: b|"
}

test "output is left alone until a key is pressed, and then the prompt comes back" {
  var rig = Rig("db> ")
  rig.wait()
  rig.print("alert\n")
  expect rig.picture() == "db> alert\n|"
  rig.press("x")
  expect rig.picture() == "db> alert\ndb> x|"
}

type Length = Int where 0 <= it <= 90

test "however output is split, it's all shown above the line" (
  steps: List<(Length, Length, Bool)>,
  is_answered: Bool,
) {
  output = "né: 語 \u{1b}[32mok\u{1b}[0m\r\n".repeat(8)
  var rig = if is_answered { Rig.at_answered("db> ") } else { Rig("db> ") }, at = 0, line = "x"
  rig.press(line)
  for (size, length, waits) in steps.first_items(6) {
    piece = output.bytes[at..].first_items(size % 30)
    rig.round(piece, [])
    at += piece.size
    if waits { rig.wait() }
    line = "y".repeat(length) + "x"
    rig.press("{ctrl_u}{line}")
  }

  rig.round(output.bytes[at..], [])
  kept = if is_answered { "" } else { "db> " }
  expect rig.picture().replace("\n", "") == "{kept}{"né: 語 ok".repeat(8)}db> {line}|"
  expect rig.picture().starts_with("{kept}{"né: 語 ok\n".repeat(8)}db> ")
}

table OutputBit | text: Str {
  word          | "Copying"
  blank         | " "
  hash          | "#"
  angle         | ">"
  dollar        | "$"
  chevron       | "❯"
  quote         | "»"
  colon         | ": "
  dots          | "..."
  new_line      | "\r\n"
  to_start      | "\r"
  back          | "\u{8}"
  tab           | "\t"
  left          | "\u{1b}[3D"
  right         | "\u{1b}[2C"
  to_column     | "\u{1b}[3G"
  erase_right   | "\u{1b}[K"
  erase_left    | "\u{1b}[1K"
}

type OutputBits = List<(OutputBit, Bool)> where it.size <= 12

test "typing leaves output as on a bare terminal, wherever the child pauses" (bits: OutputBits) {
  var rig = Rig("db> ", rows: 20), bare = terminals.new_pane(40, 20)
  rig.press("go\r")
  _ = bare.push("db> go\r\n")
  for index, (bit, is_typed_at) in bits {
    // No row is filled, which is the one case where drawing shows.
    printed = if index is 4 | 8 { "\r\n{bit.text}" } else { bit.text }
    rig.round(printed, [])
    _ = bare.push(printed)
    if is_typed_at { rig.press("x") } else { rig.wait() }
  }

  rig.want(:keys)
  rig.wait()
  expect rig.picture() == terminals.picture(bare)
}

test "my prompt is drawn again beneath a progress bar, and only moves if I've answered it" {
  is_answered = each(true, false)
  bar = each("Copying ### ", "### ", "[==>", "Total: $")
  var rig = Rig("db> ")
  if is_answered { rig.enter("go", "db> ") }
  rig.press("ab")
  for character in bar.chars {
    rig.print("{character}")
    rig.wait()
  }

  rig.print("5\n")
  expect rig.picture() == "db> {if is_answered { "go\n" } else { "" }}{bar}5\ndb> ab|"
}

test "each prompt has its own history" {
  var rig = Rig("db[1]> ")
  rig.enter("add user", "Name: ")
  rig.press(up)
  expect rig.line() == ""
  rig.enter("ann", "db[2]> ")
  rig.press("{up}{up}")
  expect rig.line() == "add user"
  rig.enter("", "Name: ")
  rig.press(up)
  expect rig.line() == "ann"
}

table SamplePrompt | prompt: Str {
  user             | "db> "
  root             | "db# "
  name             | "Name: "
  node             | "node1> "
  other_node       | "node2> "
  python           | ">>> "
  continued        | "... "
}

type PromptVisits = List<(SamplePrompt, Bool, Bool)> where it.size <= 16

test "each prompt recalls just its own lines, in this run and the next" (visits: PromptVisits) {
  var rig = Rig(""), saved = List<Entry>()
  for index, (sample, is_interrupted, restarts) in visits {
    if restarts {
      saved.append(rig.session.take_for_history_file())
      rig = Rig("", saved: saved)
    }

    rig.print(sample.prompt)
    rig.wait()
    if is_interrupted { rig.print("alert\n") }
    var recalled = ""
    for earlier in reverse 0..index {
      if visits[earlier].0 != sample { continue }
      rig.press(up)
      recalled = "line {earlier}"
      expect rig.line() == recalled
    }

    rig.press(up)
    expect rig.line() == recalled
    rig.press("{ctrl_u}line {index}\r")
  }
}

test "every prompt gets its pasted line, and is drawn again after output" {
  first = each(SamplePrompt.all).prompt
  second = each(SamplePrompt.all).prompt
  var rig = Rig(first)
  rig.paste("one\rtwo\r")
  expect rig.received == "one\n"
  rig.print(second)
  rig.wait(500ms)
  rig.print(second)
  rig.press("x")
  rig.print("alert\n")
  expect rig.picture() == "{first}one\n{second}two\nalert\n{second}x|"
}

test "a prompt keeps its history when output comes after it" {
  var rig = Rig("db> ")
  rig.enter("one", "db> ")
  rig.wait()
  rig.print("alert\n")
  rig.enter("two", "db> ")
  expect rig.picture() == "db> one\ndb> alert\ndb> two\ndb> |"
  expect rig.history_at("db> ") == ["one", "two"]
}

test "a child with no prompt has a history too, without blank lines or repeats" {
  var rig = Rig("")
  rig.press("one\rtwo\r \rtwo\r{up}{up}")
  expect rig.line() == "one"
}

test "a search is shown beneath the line that it has found, and Enter sends that line" {
  var rig = Rig()
  rig.enter("show users", "> ")
  rig.enter("quit", "> ")
  rig.press("{ctrl_r}use")
  rig.print("alert\n")
  expect rig.picture() == "> show users\n> quit\nalert\n> show |users\nsearch: use"
  rig.press("z")
  expect rig.picture().ends_with("> show |users\nno match: usez")
  rig.press("\r")
  expect rig.picture().ends_with("alert\n> show users\n|")
  expect rig.received == "show users\nquit\nshow users\n"
}

test "a secret isn't shown or remembered" {
  var rig = Rig("Password: ")
  rig.want(each(:secret, :keys))
  rig.press("hunx{backspace}ter2\r")
  expect rig.received == "hunx{backspace}ter2\r"
  rig.want(:lines)
  rig.print("\nPassword: ")
  rig.press("{up}{ctrl_underscore}{ctrl_r}h")
  expect rig.picture() == "Password:\nPassword: |\nno match: h"
  expect rig.recorded() == []
}

test "a secret that the child gave up on doesn't join the next line" {
  var rig = Rig("Password: ")
  rig.want(:secret)
  rig.press("hunt")
  rig.want(:lines)
  rig.print("too slow\n> ")
  rig.press("help\r")
  expect rig.received == "help\n"
}

test "a secret that the child gave up on isn't shown when it wants single keys with echo" {
  var rig = Rig("Password: ")
  rig.want(:secret)
  rig.press("hunt")
  rig.modes.set([:echo], true)
  rig.modes.set([:icanon], false)
  rig.print("\nAgain? ")
  rig.press("y")
  expect (rig.received, rig.picture()) == ("y", "Password:\nAgain? y|")
}

test "an Esc from before a password's prompt isn't part of the password" {
  var rig = Rig("db> ")
  rig.press("login 1 0\r")
  rig.press(esc)
  rig.ask("Password: ", echoes: false)
  rig.type_slowly("hunter22\r")
  expect rig.received == "login 1 0\nhunter22\r"
}

const half_keys: List<Text> = [esc, "{esc}[", "{esc}O", "{esc}[1;"]

test "a typed password is read exactly, whatever half of a key came before its prompt" {
  password = each("hunter22", "[Abc", "Open", "[200", "é語", "{esc}x", "")
  var rig = Rig()
  pasted = each("login\r", "login\rold\r", "login\rbegun")
  rig.paste(pasted)
  rig.type_slowly(each(half_keys).repeat(each(1, 2)))
  rig.want(:secret)
  if each(true, false) { rig.ask("Password: ", echoes: false) }
  typed = each("{password}\r", "{paste_start}{password}\r{paste_end}")
  if each(true, false) { rig.type_slowly(typed) } else { rig.press(typed) }
  expect rig.received.replace("\r", "\n") == "{pasted}{password}\r".replace("\r", "\n")
}

test "a pasted password is read exactly if Esc is pressed while it waits" {
  var rig = Rig()
  rig.paste("login\rhunter22")
  rig.type_slowly("{esc}\r")
  rig.ask("Password: ", echoes: false)
  expect rig.received == "login\nhunter22\r"
}

test "a character or a paste's mark isn't split by echo going off" {
  (first, rest) = each(("語", "\r"), (paste_start, "語\r{paste_end}"))
  typed = first + rest
  at = each(1..first.size)
  var rig = Rig("")
  rig.round([], typed.bytes[..at])
  rig.ask("Password: ", echoes: false)
  rig.round([], typed.bytes[at..])
  expect rig.received == "語\r"
}

test "a child that wants single keys still gets half of a key from before" {
  half = each(half_keys)
  var rig = Rig()
  rig.press(half)
  if each(true, false) { rig.ask("", echoes: false) }
  rig.want(:keys)
  rig.press("q")
  expect rig.received == "{half}q"
}

test "Tab offers the child's words and mine, with the most used first" {
  var rig = Rig("commands: start status stop\n> ")
  rig.enter("stop stpo", "> ")
  rig.press("st\t")
  expect rig.picture().ends_with("> stop|\nstop  stpo  start  status")
  rig.type_slowly("\t\t\r")
  expect rig.picture().ends_with("> start\n|")
  expect rig.received == "stop stpo\nstart\n"
}

test "the chosen offer is always in view" {
  var rig = Rig("word_number_one word_number_three word_number_two\n> ")
  rig.press("w\t\t")
  expect rig.picture().ends_with("three|\nword_number_one  word_number_three")
  rig.press("\t")
  expect rig.picture().ends_with("two|\nword_number_two")
}

test "a secret that the child prints back isn't offered" {
  var rig = Rig("hungry\nPassword: ")
  rig.want(each(:secret, :keys))
  rig.press("hunter2\r")
  if each(true, false) { rig.print("hun\u{1b}[1mTER2 hunter2\n") }
  rig.want(:lines)
  rig.print("hunter2 is wrong, and so is hunter2-x. hunk\n> ")
  rig.press("hu\t")
  expect rig.picture().ends_with("> hungry|\nhungry  hunk")
}

test "a secret isn't offered if the child shows it in capitals as it turns echo on" {
  var rig = Rig("HUNGRY\nLicense key: ")
  rig.want(:keys)
  rig.press("hunter2\r")
  rig.want(:lines)
  rig.print("HUNTER2\n> ")
  rig.press("HU\t")
  expect rig.picture().ends_with("> HUNGRY|\nHUNGRY")
}

test "a secret isn't offered if echo came on between its keys, as in a loop of bash's read -sn1" {
  var rig = Rig("hungry\nPassword: ")
  for byte in "hunter2\r".bytes {
    rig.want(:keys)
    rig.round([], [byte])
    rig.want(:lines)
    rig.print("*")
  }

  rig.print("\nhunter2 is wrong\n> ")
  rig.press("hu\t")
  expect rig.picture().ends_with("> hungry|\nhungry")
}

test "a secret isn't offered by a completion that was open before it was typed" {
  var rig = Rig("hungry hunter2\n> ")
  rig.press("hu\t")
  rig.ask("\nPassword: ", echoes: false)
  rig.press("hunter2\r")
  rig.ask("\n> ", echoes: true)
  expect rig.picture().ends_with("> hungry|")
  rig.press("\t")
  expect rig.line() == "hungry"
}

test "pasted lines wait for their prompts, so a pasted password stays out of history" {
  var rig = Rig()
  rig.paste("one\rlogin\rhunter2\r", has_marks: false)
  expect rig.received == "one\n"
  rig.print("> ")
  expect rig.received == "one\nlogin\n"
  rig.print("Password: ")
  rig.want(:secret)
  rig.wait(pause)
  expect rig.received == "one\nlogin\nhunter2\r"
  expect rig.recorded() == ["one", "login"]
}

test "pasted lines go on if no prompt comes" {
  var rig = Rig()
  rig.paste("one\rtwo\rthree\r", has_marks: false)
  rig.wait(10s)
  expect rig.received == "one\ntwo\nthree\n"
}

test "Ctrl-C drops pasted lines that are waiting" {
  var rig = Rig()
  rig.paste("one\rtwo\r", has_marks: false)
  rig.press(ctrl_c)
  rig.wait()
  expect rig.received == "one\n{ctrl_c}"
}

test "Ctrl-C drops pasted lines that arrive along with it" {
  var rig = Rig()
  rig.press("one\rtwo\r{ctrl_c}")
  expect rig.received == "one\n{ctrl_c}"
}

test "a signal stops the rest of a paste at once, wherever the reads end" {
  key = each(InterruptingKey.interrupt, InterruptingKey.quit, InterruptingKey.suspend)
  typed = "{paste_start}one\rtwo\rthree\r{paste_end}{key.bytes}"
  at = each(0..typed.size)
  var rig = Rig()
  rig.press(typed[..at])
  rig.press(typed[at..])
  expected = if key == :suspend { "one\n" } else { "one\n{key.bytes}" }
  expect (rig.received, rig.session.take_suspend_key() is not none) == (expected, key == :suspend)
  rig.wait(10s)
  expect rig.received == expected
}

// A paste whose first line has led to a password, and whose second line has answered that.
fn logged_in_by_paste(rest: Str) -> Rig {
  var rig = Rig()
  rig.paste("login\rhunter2\r{rest}")
  rig.ask("Password: ", echoes: false)
  expect replace(edit rig.received, "") == "login\nhunter2\r"
  rig
}

test "a pasted password stays out of history if it comes in a read of its own" {
  var rig = Rig()
  rig.press("{paste_start}login\r")
  rig.press("hunter2\r{paste_end}")
  rig.ask("Password: ", echoes: false)
  expect (rig.received, rig.recorded()) == ("login\nhunter2\r", ["login"])
}

test "the rest of a paste waits for the prompt after a password" {
  var rig = logged_in_by_paste("list\tusers\r")
  rig.modes.set([:echo], each(true, false))
  rig.wait(3s)
  expect rig.received == ""
  rig.ask("\n> ", echoes: true)
  expect (rig.received, rig.recorded()) == ("list\tusers\n", ["login", "list\tusers"])
  expect rig.picture() == "> login\nPassword:\n> list  users\n|"
}

test "after a password, a prompt that's new has half a second to turn echo off" {
  var rig = logged_in_by_paste("next\r")
  rig.wait(3s)
  rig.ask("\nNew: ", echoes: true)
  expect rig.received == ""
  echoes = each(true, false)
  rig.modes.set([:echo], echoes)
  rig.wait(500ms)
  expect (rig.received, rig.recorded())
    == if echoes { ("next\n", ["login", "next"]) } else { ("next\r", ["login"]) }
}

test "the rest of a paste goes on if no prompt comes after a password" {
  var rig = logged_in_by_paste("a\rb\r")
  echoes = each(true, false)
  rig.modes.set([:echo], echoes)
  rig.print("\n")
  rig.wait(10s)
  expect rig.received == if echoes { "a\nb\n" } else { "a\rb\r" }
  expect rig.recorded() == ["login"]
}

test "Ctrl-C drops the rest of a paste while a password is checked" {
  var rig = logged_in_by_paste("drop all\r")
  rig.press(ctrl_c)
  rig.ask("\n> ", echoes: true)
  expect rig.received == ctrl_c
}

test "keys that are typed with echo off don't wait behind a paste for the editor" {
  var rig = logged_in_by_paste("one\r")
  rig.press("hunter3\r")
  rig.ask("\n> ", echoes: true)
  expect (rig.received, rig.recorded()) == ("one\rhunter3\r", ["login"])
}

test "the rest of a paste goes at once, without its mark, to a child that wants single keys" {
  var rig = logged_in_by_paste("one\r")
  rig.want(:keys)
  rig.print("")
  expect rig.received == "one\r"
}

test "keys are commands again after a paste that ended inside a password" {
  var rig = Rig()
  rig.paste("login\rhunter2")
  rig.press("\rab{left}c\r")
  rig.ask("Password: ", echoes: false)
  rig.ask("\n> ", echoes: true)
  expect rig.received == "login\nhunter2\racb\n"
}

test "keys are commands again after Ctrl-Z has dropped the rest of a paste" {
  var rig = Rig()
  rig.paste("slow\rdropped\r")
  rig.press(ctrl_z)
  rig.press("abx{backspace}c\r")
  expect rig.received == "slow\nabc\n"
}

table InterruptingKey | bytes: Str {
  nothing             | ""
  interrupt           | ctrl_c
  suspend             | ctrl_z
  quit                | ctrl_backslash
  end_of_input        | ctrl_d
  enter               | "\r"
}

test "whatever comes between a paste and its prompts, keys are commands afterward" {
  var rig = Rig()
  rig.paste("line\r".repeat(each(1..=4)))
  rig.modes.set([:icanon], each(true, false))
  rig.ask(each("", "\n> "), echoes: each(true, false))
  rig.press(each(InterruptingKey.all).bytes)
  rig.want(:lines)
  for _ in 0..4 { rig.wait(10s) }  // Each line may wait for a prompt.
  rig.press("abx{backspace}c")
  expect rig.line() == "abc"
}

type Delay = Int where 0 <= it <= 8  // in twentieths of a second
data Question { is_secret: Bool, is_familiar: Bool, prompts_first: Bool, delay: Delay }
type Questions = List<Question> where it.size <= 10

test "each pasted line answers its own prompt, and only those with echo on are recorded" (
  questions: Questions,
  has_marks: Bool,
) {
  var rig = Rig(), recorded: List<Text> = ["start"]
  lines = List.filled_by(questions.size, index => "line {index}")
  rig.paste((recorded + lines).join("\r") + "\r", has_marks)
  expect replace(edit rig.received, "") == "start\n"
  for index, question in questions {
    for _ in 0..question.delay { rig.wait(50ms) }
    if not rig.modes.has(:echo) { rig.print("\n") }
    rig.modes.set([:echo], not question.is_secret or question.prompts_first)
    rig.print("")

    // The child may throw away whatever has come before it has finished asking.
    expect rig.received == ""
    if question.is_secret {
      rig.print("[sudo] ")
      rig.want(:secret)
      rig.print("password: ")
      expect rig.received == ""
    } else {
      rig.print(if question.is_familiar { "> " } else { "step{index}: " })
      recorded.push(lines[index])
    }

    for _ in 0..10 {
      if rig.received == "" { rig.wait(50ms) }
    }

    expect replace(edit rig.received, "")
      == lines[index] + if question.is_secret { "\r" } else { "\n" }
  }

  expect rig.recorded() == recorded
}

// When a line of a paste arrives, if it didn't come along with the one before it.
type Arrival = with_last | before_prompt | after_prompt
type Answers = List<(Bool, Arrival)> where it.size <= 8

test "however a paste is split into reads, no line that answers a secret is shown or recorded" (
  answers: Answers,
) {
  // Lines that come together while echo is off all go at once, as one secret.
  for index in 1..answers.size {
    if answers[index - 1] == (true, :after_prompt) and answers[index].1 == :with_last { return }
  }

  var reads: List<Text> = ["{paste_start}start\r"]
  for index, (is_secret, arrival) in answers {
    if arrival != :with_last { reads.push("") }
    reads[reads.size - 1].add(if is_secret { "hunter{index}\r" } else { "line{index}\r" })
  }

  reads[reads.size - 1].add(paste_end)
  var rig = Rig()
  rig.press(reads.remove(0))
  for (is_secret, arrival) in answers {
    rig.want(:lines)
    rig.print("\n")
    if arrival == :before_prompt { rig.press(reads.remove(0)) }
    rig.ask(if is_secret { "Password: " } else { "> " }, echoes: not is_secret)
    if arrival == :after_prompt { rig.press(reads.remove(0)) }
  }

  expect rig.received.replace("\r", "\n").lines().size == 1 + answers.size
  expect not rig.picture().contains("hunter")
  expect rig.recorded().all(line => not line.contains("hunter"))
}

test "a pasted password waits for a slow command, and for its own slow prompt" {
  var rig = Rig("db> ")
  rig.paste("slow 1\rlogin 2 0\rhunter22\rtwo\r", has_marks: each(true, false))
  rig.wait(1s)
  rig.print("db> ")
  rig.wait(2s)
  rig.ask("Password: ", echoes: false)
  rig.ask("\ndb> ", echoes: true)
  expect rig.received == "slow 1\nlogin 2 0\nhunter22\rtwo\n"
  expect rig.picture() == "db> slow 1\ndb> login 2 0\nPassword:\ndb> two\n|"
  expect rig.recorded() == ["slow 1", "login 2 0", "two"]
  expect rig.history_at("db> ") == rig.recorded()
}

test "a pasted password waits while an earlier one is slowly checked" {
  var rig = Rig("db> ")
  rig.paste("login 0 6\rhunter22\rlogin 0 0\rswordfish\rtwo\r", has_marks: each(true, false))
  for check in [6s, 0s] {
    rig.ask("Password: ", echoes: false)
    rig.ask("\n", echoes: true)
    rig.wait(check)
    rig.print("db> ")
  }

  expect rig.received == "login 0 6\nhunter22\rlogin 0 0\nswordfish\rtwo\n"
  expect rig.picture() == "db> login 0 6\nPassword:\ndb> login 0 0\nPassword:\ndb> two\n|"
  expect rig.recorded() == ["login 0 6", "login 0 0", "two"]
}

test "pasted lines that give up after 10 seconds are sent, and not recorded" {
  var rig = Rig("db> ")
  rig.paste("slow 12\rtwo\rthree\r", has_marks: each(true, false))
  rig.wait(9999ms)
  expect (rig.received, rig.picture()) == ("slow 12\n", "db> slow 12\n|")
  rig.wait(1ms)
  expect rig.received == "slow 12\ntwo\nthree\n"
  rig.press(up)
  expect rig.line() == ""
  rig.wait(2s)
  rig.print("db> db> db> ")
  rig.press("four\r")
  expect rig.recorded() == ["slow 12", "four"]
}

test "keys show at once when nothing of a paste is left" {
  var rig = Rig("db> ")
  rig.paste("slow 5\r", has_marks: each(true, false))
  rig.wait(each(0s, 1s))
  rig.press("ab")
  expect rig.picture() == "db> slow 5\nab|"
  rig.wait(4s)
  rig.print("db> ")
  expect rig.picture() == "db> slow 5\ndb> ab|"
}

test "a paste that gave up while echo was off goes on by prompts, and isn't recorded" {
  var rig = Rig()
  rig.paste("login\rhunter2\rsu\rhunter3\rtwo\r", has_marks: each(true, false))
  rig.want(:secret)
  rig.wait(10s)
  rig.ask("\n> ", echoes: true)
  rig.ask("Password: ", echoes: false)
  rig.ask("\n> ", echoes: true)
  expect (rig.received, rig.recorded()) == ("login\nhunter2\rsu\nhunter3\rtwo\n", ["login"])
}

test "a pasted PIN needs no prompt, and the lines after it are recorded" {
  var rig = Rig("db> ")
  rig.paste("pin\r4711\rtwo\r", has_marks: each(true, false))
  rig.want(:secret)
  rig.print(each("Enter your PIN\n", "PIN", ""))
  rig.wait(499ms)
  expect rig.received == "pin\n"
  rig.wait(1ms)
  expect rig.received == "pin\n4711\r"
  rig.ask("\ndb> ", echoes: true)
  expect (rig.received, rig.recorded()) == ("pin\n4711\rtwo\n", ["pin", "two"])
  expect not rig.picture().contains("4711")
}

test "output, or echo coming back on, starts a PIN's half second again" {
  var rig = Rig()
  rig.paste("pin\r4711\r")
  rig.wait(3s)
  rig.ask("", echoes: false)
  rig.wait(400ms)
  if each(true, false) {
    rig.print("wait\n")
  } else {
    rig.ask("", echoes: true)
    rig.want(:secret)
    rig.print("")
  }

  rig.wait(499ms)
  expect rig.received == "pin\n"
  rig.wait(1ms)
  expect rig.received == "pin\n4711\r"
}

test "after a password, a PIN only goes once echo has been turned off anew" {
  var rig = logged_in_by_paste("4711\rtwo\r")
  rig.print("\nchecking\n")
  rig.work(3s, shows_progress: false)
  expect rig.received == ""
  rig.ask("Enter your PIN\n", echoes: true)
  rig.want(:secret)
  rig.work(3s, shows_progress: false)
  expect rig.received == "4711\r"
}

test "a pasted line that gave up isn't recorded if its Enter was typed while it waited" {
  var rig = Rig()
  rig.paste("login\rhunter2", has_marks: each(true, false))
  rig.press("\r")
  rig.wait(10s)
  expect (rig.received, rig.recorded()) == ("login\nhunter2\n", ["login"])
}

test "pasted lines wait their turn at a continuation prompt, which has its own history" {
  var rig = Rig(">>> ")
  rig.paste("if x:\ra\rb\r\rgo\r", has_marks: each(true, false))
  rig.print("... ")
  rig.wait(500ms)
  for prompt in ["... ", "... ", ">>> ", ">>> "] { rig.print(prompt) }
  expect rig.picture() == ">>> if x:\n... a\n... b\n...\n>>> go\n>>> |"
  rig.press(up)
  expect rig.line() == "go"
  rig.press(up)
  expect rig.line() == "if x:"
  rig.enter("", "... ")
  rig.press(up)
  expect rig.line() == "b"
}

table Lag  | time: Duration {
  instant  | 0s
  brief    | 450ms
  slow     | 2s
  slower   | 6s
  just_in  | 9999ms
  too_late | 11s
}

data SlowQuestion { lag: Lag, shows_progress: Bool, is_secret: Bool, is_familiar: Bool }
type SlowQuestions = List<SlowQuestion> where it.size <= 6

test "however slow the child, a pasted line answers its own prompt or is in no history" (
  questions: SlowQuestions,
  has_marks: Bool,
  types_behind: Bool,
) {
  var rig = Rig(rows: 40), recorded: List<Text> = ["start"]
  lines = List.filled_by(questions.size, index => "line {index}")
  rig.paste((recorded + lines).join("\r") + "\r", has_marks)
  expect replace(edit rig.received, "") == "start\n"
  if types_behind { rig.type_slowly("typed\r") }
  typed = if types_behind { "typed\n" } else { "" }
  for index, question in questions {
    rig.want(:lines)
    rig.work(question.lag.time, question.shows_progress)
    if question.lag == :too_late {
      expect rig.received == lines[index..].join("\n") + "\n" + typed
      break
    }

    expect rig.received == "" and not rig.picture().contains(lines[index])
    rig.modes.set([:echo], not question.is_secret)
    if question.is_secret {
      rig.print("\nPassword: ")
      rig.wait(50ms)
      expect replace(edit rig.received, "") == "{lines[index]}\r"
      expect not rig.picture().contains(lines[index])
    } else {
      rig.print(if question.is_familiar { "\n> " } else { "\nstep{index}: " })
      if not question.is_familiar { rig.wait(500ms) }
      behind = if index == questions.size - 1 { typed } else { "" }
      expect replace(edit rig.received, "") == "{lines[index]}\n{behind}"
      recorded.push(lines[index])
    }
  }

  // Nothing of the paste is left, so keys neither wait nor stay out of the history.
  rig.want(:lines)
  rig.type_slowly("after")
  expect rig.picture().ends_with("after|")
  rig.press("\r")
  if types_behind { recorded.push("typed") }
  expect rig.recorded() == recorded + ["after"]
  expect rig.has_recorded_its_history()
}

test "no whole line of a paste that gave up is recorded, however late it arrives" {
  rest = "two\rthree\rfo{paste_end}"
  at = each(0..=rest.size)
  var rig = Rig()
  rig.press("{paste_start}one\r{rest[..at]}")

  // Only half a second is allowed for the rest of a mark.
  is_in_mark = rest[..at].contains(esc)
  if is_in_mark { rig.press(rest[at..]) }
  rig.wait(10s)
  rig.print(each("", "> "))
  if not is_in_mark { rig.press(rest[at..]) }
  for _ in 0..2 { rig.print("\n> ") }
  rig.press("ur\r")
  expect (rig.received, rig.recorded()) == ("one\ntwo\nthree\nfour\n", ["one", "four"])
}

test "a pasted tab isn't a request to complete" {
  var rig = Rig("alpha\n> ")
  rig.paste("a\tb")
  rig.type_slowly(" a\t\r")
  expect rig.received == "a\tb alpha\n"
}

test "a pasted tab is still a tab after the child has reset the terminal" {
  var rig = Rig("")
  rig.print("\u{1b}calpha\n> ")
  rig.paste("a\tb\r")
  expect rig.received == "a\tb\n"
}

table MarkSwitch | text: Str {
  on             | "\u{1b}[?2004h"
  off            | "\u{1b}[?2004l"
  on_with        | "\u{1b}[?25;2004h"
  off_with       | "\u{1b}[?2004;1000l"
  other          | "\u{1b}[?20040h"
  reset          | "\u{1b}c"
}

type MarkSwitches = List<(MarkSwitch, Bool)> where it.size <= 8

test "pastes are marked at a line prompt, and otherwise as on a bare terminal" (
  switches: MarkSwitches,
) {
  var rig = Rig(), bare = terminals.new_pane(40, 12)
  for (switch, wants_lines) in switches {
    rig.want(if wants_lines { :lines } else { :keys })
    rig.print(switch.text)
    _ = bare.push(switch.text)
    expect terminals.marks_pastes(rig.pane) == (wants_lines or terminals.marks_pastes(bare))
  }
}

test "a child that didn't ask for marks on a paste never gets them" {
  var rig = Rig("Password: ")
  rig.modes.set([each(:echo, :icanon)], false)
  if each(true, false) { rig.print("") }
  rig.paste("hunter2")
  rig.press("\r")
  expect rig.received == "hunter2\r"
}

test "the mark after a pasted password doesn't reach a child that then wants single keys" {
  var rig = Rig("Password: ")
  rig.want(:secret)
  rig.paste("hunter2\r")
  rig.want(:keys)
  rig.print("")
  expect rig.received == "hunter2\r"
}

type Reads = List<(SmallSize, handover.Demand)> where it.size <= 8

test "no part of a mark is taken for text, however a paste is split and the modes change" (
  first: handover.Demand,
  reads: Reads,
  last: handover.Demand,
) {
  var rig = Rig()
  rig.want(first)
  rig.press("{paste_start}x")
  rest = "xxxxxxxx{paste_end}"
  var at = 0
  for (size, demand) in reads {
    piece = rest.bytes[at..].first_items(size)
    rig.want(demand)
    rig.round([], piece)
    at += piece.size
  }

  rig.want(last)
  rig.press(rest[at..])
  rig.want(:keys)
  rig.wait()
  expect not terminals.marks_pastes(rig.pane)
  rig.want(:lines)
  rig.press("y{backspace}")

  // Half of a secret may be dropped.
  text = rig.received + rig.line()
  may_drop = first == :secret or last == :secret or reads.any(((_, demand)) => demand == :secret)
  expect text == "x".repeat(if may_drop { min(text.size, 9) } else { 9 })
}

test "a child that asked for marks gets them" {
  var rig = Rig("\u{1b}[?2004h")
  rig.want(:keys)
  rig.print("")
  rig.paste("a")
  expect rig.received == "{paste_start}a{paste_end}"
}

test "a character isn't split when the child goes to single keys" {
  var rig = Rig("")
  rig.want(:keys)
  rig.round("a─b".bytes[..2], [])
  rig.round("a─b".bytes[2..], [])
  expect rig.picture() == "a─b|"
}

type OutputKind = letters | box | color | title | image | new_line
type OutputKinds = List<OutputKind> where it.size <= 12

fn OutputKind.text(self) -> Text {
  match self {
    :letters => "abc"
    :box => "─語"
    :color => "\u{1b}[32m"
    :title => "\u{1b}]0;title\u{7}"
    :image => "\u{1b}Pq{"~".repeat(9000)}\u{1b}\\"
    :new_line => "\r\n"
  }
}

test "with no key pressed, output looks as on a bare terminal, whatever the modes do" (
  kinds: OutputKinds,
  reads: List<(Length, Bool, Bool, Bool)>,
) {
  printed = kinds.map(kind => kind.text()).join("")
  var rig = Rig(""), at = 0
  for (size, is_large, is_canonical, echoes) in reads {
    piece = printed.bytes[at..].first_items(if is_large { 4096 - size } else { size % 8 })
    rig.modes.set([:icanon], is_canonical)
    rig.modes.set([:echo], echoes)
    rig.round(piece, [])
    at += piece.size
  }

  rig.round(printed.bytes[at..], [])
  var bare = terminals.new_pane(40, 12)
  _ = bare.push(printed)
  expect rig.picture() == terminals.picture(bare)
}

test "the terminal stops marking pastes at the end" {
  var rig = Rig()
  rig.session.finish("")
  _ = rig.pane.push(rig.session.take_for_screen())
  expect not terminals.marks_pastes(rig.pane)
}

test "Ctrl-L clears the screen, and keeps the prompt and the line" {
  var rig = Rig("hello\ndb> ")
  rig.press("sel{ctrl_l}")
  expect rig.picture() == "db> sel|"
  rig.press("\r")
  expect rig.picture() == "db> sel\n|"
}

table EditingKey | bytes: Str {
  letter         | "s"
  accented       | "é"
  wide           | "語"
  combining      | "o\u{301}"
  space          | " "
  phrase         | "a phrase that's long enough to wrap"
  left           | left
  right          | right
  word_left      | alt_b
  home           | ctrl_a
  backspace      | backspace
  delete         | delete
  erase_word     | ctrl_w
  undo           | ctrl_underscore
  up             | up
  down           | down
  search         | ctrl_r
  cancel         | ctrl_g
  tab            | "\t"
  back_tab       | shift_tab
  clear          | ctrl_l
  forget         | ctrl_x
}

table PastedText | text: Str {
  blanks         | "  two  blanks "
  tabs           | "\ta\tb\t"
  wide           | "é\t語語語語語語語語語語語語語語語語語"
  accent         | "\u{301}"
}

type Action = press(EditingKey) | paste(PastedText) | alert | enter
type Actions = List<Action> where it.size <= 48

// The emulator, like a real terminal, only has room for so many accents on one letter.
const cell_bytes = 32

// How the prompt and a line ought to look, with a bar at the cursor.
fn picture_of(before: Str, after: Str) -> Text {
  shown = unicode.graphemes(before).list()
  var rows: List<Text> = ["db> "], column = 4
  for index, grapheme in shown + unicode.graphemes(after).list() + [" "] {
    cell = match grapheme {
      "\t" => " "
      else => if unicode.display_width(grapheme) == 0 { " {grapheme}" } else { grapheme }
    }

    if column + unicode.display_width(cell) > 40 {
      rows.push("")
      column = 0
    }

    drawn = cell.first_bytes(cell_bytes).repeat(if grapheme == "\t" { 8 - column % 8 } else { 1 })
    rows[rows.size - 1].add(if index == shown.size { "|{drawn}" } else { drawn })
    column += unicode.display_width(drawn)
  }

  rows.map(row => row.trim_end()).join("\n").trim_end()
}

// The screen from the last prompt on, without the hint's row.
fn Rig.line_on_screen(self) -> Text {
  var rows = @picture().cut_last_text("db>").1?.lines() else panic("no prompt is shown")
  if @listed() is not none { _ = rows.pop() }
  "db>{rows.join("\n")}".trim_end()
}

test "the child gets the line that was on the screen" (actions: Actions) {
  // No action adds more than a row and a bit, so the whole line always fits.
  var rig = Rig("status stop\ndb> ", rows: 4 + actions.size * 5 / 4)
  rig.wait()
  for action in actions + [:enter] {
    match action {
      :press(key) => rig.press(key.bytes)
      :paste(pasted) => rig.paste(pasted.text)
      :alert => {
        rig.print("alert\n")
        rig.press(ctrl_space)
      }
      :enter => {
        shown = rig.line()
        rig.enter("", "db> ")
        rig.wait()
        expect replace(edit rig.received, "") == "{shown}\n"
      }
    }

    line = rig.line_and_cursor()
    expect rig.line_on_screen() == picture_of(line.before, line.after)
    expect rig.received == ""
  }
}

type SmallSize = Int where 1 <= it <= 12

type AnyEvent =
  | print(List<u8>)
  | print_prompt
  | type_bytes(List<u8>)
  | press(EditingKey)
  | resize(SmallSize, SmallSize)
  | set_modes(Bool, Bool)
  | resume

test "no output, keys or window can crash a session" (first: SmallSize, events: List<AnyEvent>) {
  var session = Session.new(Window { columns: first, rows: first }), modes = TerminalModes {}
  for index, event in events {
    var round = Round { now: 30ms * index, modes }
    match event {
      :print(bytes) => round.printed = bytes
      :print_prompt => round.printed = copy "\r\n>\t語❯".bytes
      :type_bytes(bytes) => round.typed = bytes
      :press(key) => round.typed = copy key.bytes.bytes
      :resize(columns, rows) => session.resize(Window { columns, rows })
      :set_modes(is_canonical, echoes) => {
        modes.set([:icanon], is_canonical)
        modes.set([:echo], echoes)
      }
      :resume => session.resume()
    }

    session.advance(round)
  }
}

test "a window of one column can't crash a session" {
  var session = Session.new(Window { columns: 1, rows: 1 }), modes = TerminalModes {}
  session.advance(Round { now: 0s, printed: copy "語＞".bytes, modes })
  session.advance(Round { now: 0s, typed: copy "語{ctrl_l}{ctrl_r}".bytes, modes })
  session.advance(Round { now: 0s, printed: copy "語\t\u{8}x".bytes, modes })
  session.advance(Round { now: 0s, typed: ['\r'], modes })
  expect session.take_for_child() == "語\n".bytes
}

// Nothing but a secret has these letters, so any of them in a completion is a leak.
table SecretCharacter | text: Str | is_letter: Bool {
  letter              | "q"       | true
  other               | "z"       | true
  capital             | "Q"       | true
  digit               | "7"       | true
  accented            | "é"       | true
  wide                | "語"      | true
  hyphen              | "-"       | false
  full_stop           | "."       | false
  bang                | "!"       | false
  space               | " "       | false
}

// Who reads a secret, and so who applies its corrections.
type SecretReader = terminal | own_editor | key_by_key

type Correction = direct | typo | extra_word | arrow | start_again | pasted | paused

data TypedSecret {
  parts: List<(SecretCharacter, Correction)>,
  reader: SecretReader,
  read_size: SmallSize,
  has_enter: Bool,
  has_unfinished_line: Bool,
  // the child prints it back before it turns echo on, as well as after
  is_repeated_unseen: Bool,
} where parts.size <= 10

// The keys that leave the reader with the attempt's characters, whatever corrections they take.
fn TypedSecret.keys(self) -> Text {
  var typed = "", secret = ""
  for (character, correction) in @parts {
    secret.add(character.text)
    typed.add(match correction {
      :direct => character.text
      :typo => "語{backspace}{character.text}"
      :extra_word => " zz{ctrl_w}{backspace}{character.text}"
      :arrow if @reader == :terminal => "{left}{backspace}{backspace}{backspace}{character.text}"
      :arrow => "7{left}{character.text}{delete}"
      :start_again => "q{ctrl_u}{secret}"
      :pasted => "{paste_start}{character.text}{paste_end}"
      :paused => "{ctrl_s}{ctrl_q}{character.text}"
    })
  }

  if @has_enter { typed + "\r" } else { typed }
}

fn Rig.type_secret(edit self, attempt: TypedSecret) {
  for piece in attempt.keys().bytes.chunks(attempt.read_size) {
    @want(if attempt.reader == :terminal { :secret } else { :keys })
    @round([], piece)
    if attempt.reader == :key_by_key {
      @want(:lines)
      @print("*")
    }
  }
}

// Prints the secret in each case, alone and inside a longer word if it's long enough to be withheld
// there too.
fn Rig.print_back(edit self, attempt: TypedSecret) {
  secret = attempt.parts.map(((character, _)) => character.text).join("")
  is_long_word = secret.size >= 3 and attempt.parts.all(((character, _)) => character.is_letter)
  as_typed = "\n[{secret}] {if is_long_word { "key-{secret}" } else { "" }}\n"
  printed = as_typed + unicode.upper(as_typed) + unicode.lower(as_typed)
  @print_in_pieces(printed, attempt.read_size)
}

type TypedSecrets = List<TypedSecret> where it.size <= 4

test "a secret that's printed back is in no history, file or completion" (attempts: TypedSecrets) {
  var rig = Rig(), entered = List<Text>()
  var file = history_file.open("console").0
  for index, attempt in attempts {
    entered.push("login{"s".repeat(index)}")
    rig.enter(entered[index], "Password: ")
    if attempt.has_unfinished_line { rig.press("draft") }
    rig.type_secret(attempt)
    if attempt.is_repeated_unseen { rig.print_back(attempt) }
    rig.want(:lines)
    rig.print_back(attempt)
    rig.print("denied\n> ")

    rig.press("{ctrl_u}{shift_tab}")
    offers = rig.listed() else panic("nothing was offered")
    expect offers.has("denied")
    for character in SecretCharacter.all.filter(character => character.is_letter) {
      expect offers.all(offer => not unicode.upper(offer).contains(unicode.upper(character.text)))
    }

    // Undo only goes back through what was typed with echo on.
    for _ in 0..3 {
      rig.press(ctrl_underscore)
      expect rig.line() is "" | "draft"
    }

    rig.press(ctrl_c)
    rig.print("\n> ")
    file.save(rig.session.take_for_history_file())
  }

  expect rig.history_at("> ") == entered
  expect rig.history_at("Password: ").is_empty()
  id = Text(prompts.id("> "))
  saved = io.read_text(history_path) catch io.Error { reason: :missing, .. } { "" }
  expect saved == entered.map(line => "{id} {line}\n").join("")
}

test "lines that are kept out are sent, and not recorded" {
  var rig = Rig("db> ", kept_out: ["password", "token "])
  rig.open_file()
  rig.paste("one\rSET PASSWORD x\rtokens\rtoken abc\r", has_marks: each(true, false))
  for _ in 0..4 { rig.print("db> ") }
  expect rig.received == "one\nSET PASSWORD x\ntokens\ntoken abc\n"
  expect rig.forget() == "nothing to forget"
  expect rig.recallable() == ["tokens", "one"]
  expect rig.saved() == ["one", "tokens"]
}

test "only the case of ASCII letters is ignored in keeping lines out" {
  var rig = Rig(kept_out: ["CLé"])
  for line in ["la clé", "LA CLÉ"] { rig.enter(line, "> ") }
  expect rig.recorded() == ["LA CLÉ"]
}

test "the words of a line that's kept out are neither used nor printed" {
  var rig = Rig("start stop\n> ", kept_out: ["token"])
  rig.enter("stop token stuff", "> ")
  rig.press("st\t")
  expect rig.picture().ends_with("> start|\nstart  stop")
}

test "a line that was saved before it was kept out stays" {
  var rig = Rig(saved: [Entry { prompt: prompts.id("> "), line: "token a" }], kept_out: ["token"])
  rig.enter("token b", "> ")
  expect rig.recallable() == ["token a"]
}

test "Ctrl-X forgets the line that's shown, under every prompt" {
  var rig = Rig("db> ")
  rig.open_file()
  for line in ["token abc", "one", "token abc"] { rig.enter(line, "db> ") }
  for line in ["use cfg", "token abc", "token abcd"] { rig.enter(line, "cfg> ") }
  rig.received = ""
  rig.press(each("{up}{up}", "{ctrl_r}abc{ctrl_r}", "token abc{left}"))
  rig.press(ctrl_x)
  expect rig.picture().ends_with("abcd\ncfg> |\nforgotten") and rig.received == ""
  expect rig.saved() == ["one", "use cfg", "token abcd"]
  rig.press(each(ctrl_underscore, ctrl_g, down))
  expect rig.picture().ends_with("abcd\ncfg> |")
  expect rig.recallable() == ["token abcd"]
  rig.enter("", "db> ")
  expect rig.recallable() == ["use cfg", "one"]
}

test "on an empty line, Ctrl-X forgets the last one that was entered, and no other" {
  var rig = Rig("db> ")
  rig.open_file()
  expect rig.forget() == "nothing to forget"
  rig.enter("one", "db> ")
  rig.enter("slow 2", "")
  rig.enter("hunter22", "db> ")
  if each(true, false) { rig.enter(" ", "db> ") }
  shown = rig.picture()
  rig.press(ctrl_x)
  expect rig.picture() == "{shown}\nforgotten"
  expect rig.forget() == "nothing to forget"
  rig.press(left)
  expect rig.forget() == "nothing to forget"
  rig.press("on")
  expect (rig.forget(), rig.line()) == ("nothing to forget", "on")
  expect rig.saved() == ["one", "slow 2"]
}

test "Ctrl-X finds a copy that only another run has, but not straight after Ctrl-X" {
  var rig = Rig(), other = Rig()
  rig.open_file()
  other.open_file()
  rig.enter("oops", "> ")
  expect rig.forget() == "forgotten"
  other.enter("oops", "> ")
  expect other.saved() == ["oops"]
  expect rig.forget() == "nothing to forget"
  rig.press(each("oops", ctrl_q))
  expect (rig.forget(), rig.saved()) == ("forgotten", [])
}

test "with no file, Ctrl-X says whether there might be one" {
  var rig = Rig()
  is_wanted = each(true, false)
  if is_wanted { rig.store = :unusable("console") }
  rig.enter("oops", "> ")
  expect rig.forget() == if is_wanted { "forgotten for this run only" } else { "forgotten" }
  expect rig.recallable() == [] and Fs.files.is_empty()
}

test "Ctrl-X says when it can't read the file, and the line stays" {
  var rig = Rig.after_entering(["one", "token abc"])
  set_file_broken(true)
  expect rig.forget() == "forgotten for this run only"
  rig.press("token abc")
  expect (rig.forget(), rig.line()) == ("can't read the history file", "token abc")
  io.remove(history_path)
  rig.press(left)
  expect (rig.forget(), rig.line()) == ("nothing to forget", "token abc")
  set_file_broken(false)
  rig.press(left)
  expect (rig.forget(), rig.line(), rig.saved()) == ("forgotten", "", ["one"])
}

test "what Ctrl-X said stays beneath the line when output arrives" {
  var rig = Rig()
  rig.enter("oops", "> ")
  rig.press(ctrl_x)
  rig.print("alert\n")
  expect rig.picture() == "> oops\nalert\n> |\nforgotten"
}

test "keys that come along with Ctrl-X act on the line that it leaves" {
  var rig = Rig()
  rig.enter("oops", "> ")
  rig.press("{up}{ctrl_x}a{ctrl_x}b")
  expect rig.picture() == "> oops\n> ab|"
}

test "Ctrl-X is ignored in a paste, and waits behind one" {
  var rig = Rig()
  rig.paste("one\r{ctrl_x}one{ctrl_x}s\roops\r", has_marks: each(true, false))
  rig.press(ctrl_x)
  for _ in 0..3 { rig.print("> ") }
  expect (rig.recallable(), rig.received) == (["ones", "one"], "one\nones\noops\n")
}

test "Ctrl-X goes to a child that wants single keys or a secret" {
  var rig = Rig()
  rig.enter("one", "> ")
  rig.want(each(:keys, :secret))
  rig.type_slowly("{ctrl_x}\r")
  expect (rig.received, rig.recorded()) == ("one\n{ctrl_x}\r", ["one"])
}

test "Ctrl-X forgets nothing while the line isn't back on the screen" {
  var rig = Rig()
  rig.enter("one", "> ")
  rig.press(up)
  rig.ask("", echoes: false)
  rig.want(:lines)
  rig.press(ctrl_x)
  expect (rig.picture(), rig.recorded()) == ("> one\n> one|", ["one"])
}

test "a forgotten line's words are no longer used, however often it was repeated" {
  saved = List.filled(each(0..3), Entry { prompt: prompts.id("> "), line: "stop stop stay" })
  var rig = Rig("start stay stop\n> ", saved: saved)
  for _ in 0..each(1..=3) { rig.enter("stop stop stay", "> ") }
  rig.enter("stay", "> ")
  rig.press("{up}{up}{ctrl_x}st\t")
  expect rig.picture().ends_with("> stay|\nstay  start  stop")
}

test "Tab offers a word that I've entered, in this run or an earlier one" {
  var rig = Rig.after_entering(["select customer_id from t"])
  expect rig.tab_through("cu", 1) == ["customer_id"]

  rig = Rig("db> ", saved: history_file.open("console").1)
  rig.type_slowly("select cu\t\r")
  expect rig.received == "select customer_id\n"

  rig = Rig("db> ")
  expect rig.complete("cu") == ["no completions"]
  rig.enter("{ctrl_u}cursor", "db> ")
  expect rig.tab_through("cu", 1) == ["cursor"]
}

test "my words and the printed ones are ranked together" {
  var rig = Rig("db> ")
  rig.enter("tables", "orders order_items users\ndb> ")
  for line in ["show orbit", "count orbit", "show oracle", "show orders"] {
    rig.enter(line, "db> ")
  }

  expect rig.tab_through("or", 5) == ["orbit", "orders", "oracle", "order_items", "or"]
}

test "my words are split and matched as printed ones are" {
  var rig = Rig.after_entering(["load /var/log/app.log, café."])
  expect rig.tab_through("/v", 1) == ["/var/log/app.log"]
  expect rig.tab_through("ca", 1) == ["café"]
  rig.press(ctrl_underscore)
  expect rig.line() == "ca"
  expect rig.complete("CA") == ["no completions"]
}

test "a forgotten line's typo is no longer offered" {
  var rig = Rig.after_entering(["show custmer_id", "show customer_id"])
  rig.press("{up}{up}{ctrl_x}")
  expect rig.tab_through("cu", 2) == ["customer_id", "cu"]
  expect rig.tab_through("sh", 1) == ["show"]
}

test "a forgotten line's typo is still offered if the child has printed it" {
  var rig = Rig("db> ")
  rig.enter("show custmer_id", "no custmer_id\ndb> ")
  expect rig.forget() == "forgotten"
  expect rig.complete("cu") == ["custmer_id"]
}

test "a trimmed line's words aren't offered" {
  _ = Rig.after_entering(["alpha", "alps", "albedo"])
  var rig = Rig("db> ", saved: history_file.open("console").0.trim(2))
  expect rig.tab_through("al", 3) == ["albedo", "alps", "al"]
}

test "my words are offered up to 256 bytes" {
  var rig = Rig.after_entering(["{"x".repeat(256)} {"y".repeat(257)}", "é".repeat(129)])
  expect rig.tab_through("x", 1) == ["x".repeat(256)]
  expect rig.complete(each("y", "é")) == ["no completions"]
}

test "the words of a pasted line that gave up are used, but not offered" {
  var rig = Rig("hum hut\n> ")
  rig.paste("login\rhunter2 hut\r", has_marks: each(true, false))
  rig.wait(10s)
  rig.print(each("> ", ""))
  expect rig.complete("hu") == ["hut", "hum"]
}

test "a word of my history is withheld once it has been typed as a secret" {
  var rig = Rig.after_entering(["hunter2 hungry hunter2-x"])
  rig.ask("\nPassword: ", echoes: false)
  rig.press("hunter2\r")
  rig.ask("\ndb> ", echoes: true)
  expect rig.complete("hu") == ["hungry"]
}

test "the words of another prompt's history are used, but not offered" {
  var rig = Rig("start stop\ndb> ")
  rig.enter("stop stuff", "cfg> ")
  expect rig.complete("st") == ["stop", "start"]
  rig.enter(ctrl_u, "db> ")
  expect rig.complete("st") == ["stop", "stuff", "start"]
}

test "a completion that's open as the prompt changes offers the new prompt's words" {
  var rig = Rig("start\ncfg> ")
  rig.enter("style", "db> ")
  rig.enter("stop stuff", "db> ")
  expect rig.complete("st") == ["stop", "stuff", "start"]
  rig.print("\ncfg> ")
  expect rig.picture().ends_with("cfg> stop|\nstyle  start")
  rig.press("\t")
  expect rig.line() == "style"
  rig.press("\t")
  rig.round("\r\ndb> ", shift_tab)
  expect rig.picture().ends_with("db> stuff|\nstop  stuff  start")
}

test "output leaves an open completion as it is, if the prompt is the same" {
  var rig = Rig.after_entering(["stop stuff"])
  rig.press("st\t")
  rig.print("stalled\n{each("", "db> ")}")
  rig.press("\t")
  expect rig.picture().ends_with("db> stuff|\nstop  stuff")
}

type Word = one | ones | two | token
type HistoryStep = enter(Word) | forget(Word) | forget_last | switch_prompt
type HistorySteps = List<(Bool, HistoryStep)> where it.size <= 24

// What one run ought to know.
data RunModel { prompt: Text = "db> ", entries: List<Entry> = [], last: Text = "" }

fn RunModel.lines(self) -> List<Text> {
  @entries.filter(entry => entry.prompt == prompts.id(@prompt)).map(entry => entry.line)
}

test "two runs that enter, keep out and forget lines match a plain model" (steps: HistorySteps) {
  var rigs = List.filled_by(2, _ => Rig("db> ", kept_out: ["OKE"]))
  var models = List.filled(2, RunModel {}), file = List<Entry>()
  for edit rig in rigs { rig.open_file() }
  for (is_first, step) in steps {
    run = if is_first { 0 } else { 1 }
    edit rig = rigs[run]
    edit model = models[run]
    match step {
      :enter(word) => {
        rig.enter(word.name, model.prompt)
        model.last = "{word.name}"
        if word != :token and model.lines().last() != model.last {
          entry = Entry { prompt: prompts.id(model.prompt), line: model.last }
          model.entries.push(entry)
          file.push(entry)
        }
      }
      :forget(_) | :forget_last => {
        line = if step is :forget(word) { "{word.name}" } else { model.last }
        if step is :forget(_) { rig.press(line) }
        has_copy = (model.entries + file).any(entry => entry.line == line)
        expect rig.forget() == if has_copy { "forgotten" } else { "nothing to forget" }
        rig.press(ctrl_u)
        model.entries.retain(entry => entry.line != line)
        file.retain(entry => entry.line != line)
      }
      :switch_prompt => {
        model.prompt = if model.prompt == "db> " { "cfg> " } else { "db> " }
        rig.enter("", model.prompt)
      }
    }

    wrapper.update_history(edit rig.session, edit rig.store)
    expect history_file.open("console").1 == file
    expect rig.history_at(model.prompt) == model.lines()

    // Each line is one word, and the child prints only its prompts.
    expect Set.of(rig.complete("x ").filter(word => word is not "db" | "cfg"))
      == Set.of(model.lines())
    rig.press(ctrl_u)
  }
}

type Phrase = List<Word> where 1 <= it.size <= 3

type WordStep =
  | enter(Phrase)
  | give_up(Phrase)
  | print(Phrase)
  | forget(SmallSize)
  | switch_prompt
  | restart

type WordSteps = List<WordStep> where it.size <= 20

fn line_of(phrase: Phrase) -> Text { phrase.map(word => word.name).join(" ") }

fn count_in(lines: [Text], word: Str) -> Int {
  lines.sum(line => line.split(' ').list().count(other => other == word))
}

test "Tab's offers match a plain model" (steps: WordSteps) {
  var rig = Rig("> ", kept_out: ["token"]), model = RunModel { prompt: "> " }
  var printed = List<Text>(), repeated = List<Text>(), given_up = List<Text>()
  for step in steps {
    match step {
      :enter(phrase) => {
        line = line_of(phrase)
        rig.enter(line, model.prompt)
        if model.lines().last() == line {
          repeated.push(line)
        } else if not phrase.has(:token) {
          model.entries.push(Entry { prompt: prompts.id(model.prompt), line })
        }
      }
      :give_up(phrase) => {
        rig.paste("\r{line_of(phrase)}\r")
        rig.wait(10s)
        rig.print(model.prompt)
        if not phrase.has(:token) { given_up.push(line_of(phrase)) }
      }
      :print(phrase) => {
        rig.enter("", "{line_of(phrase)}\n{model.prompt}")
        printed.push(line_of(phrase))
      }
      :forget(number) => if not model.entries.is_empty() {
        line = model.entries[number % model.entries.size].line
        rig.press("{line}{ctrl_x}")
        model.entries.retain(entry => entry.line != line)
        repeated.retain(other => other != line)
      }
      :switch_prompt => {
        model.prompt = if model.prompt == "> " { "$ " } else { "> " }
        rig.enter("", model.prompt)
      }
      :restart => {
        rig = Rig(model.prompt, saved: model.entries, kept_out: ["token"])
        (printed, repeated, given_up) = ([], [], [])
      }
    }

    used = model.entries.map(entry => entry.line) + repeated + given_up
    expected = Word.all
      .map(word => "{word.name}")
      .filter(word => count_in(printed + model.lines(), word) > 0)
      .sorted_by(word => (-count_in(used, word), -count_in(printed, word), word[..]))
    expect rig.complete("x ") == if expected.is_empty() { ["no completions"] } else { expected }
    rig.press(ctrl_u)
  }
}

test "the echo of Ctrl-C isn't part of a word, but a ^C that the child prints is" {
  var rig = Rig("db> ")
  rig.press(ctrl_c)
  rig.print("Interrupted\ndb> ")
  expect rig.tab_through("In", 1) == ["Interrupted"]
  expect rig.complete("C") == ["no completions"]
  rig.enter("{ctrl_u}go", "^Cat\ndb> ")
  expect rig.tab_through("Ca", 1) == ["Cat"]
}

table TextAfterEcho | text: Str     | word: Str? {
  nothing           | ""            | none
  plain             | "Interrupted" | "Interrupted"
  capital           | "Closed"      | "Closed"
  like_echo         | "^Cat"        | "Cat"
  like_stop         | "^Zoo"        | "Zoo"
}

data EchoedKey {
  key: InterruptingKey,
  is_repeated: Bool,  // at once, so that the terminal drops the first echo
  wants_keys: Bool,
  shows_controls: Bool,
  is_busy: Bool,  // a word is on its way as the key is pressed
  text_after: TextAfterEcho,
  read_size: SmallSize,
}

type EchoedKeys = List<EchoedKey> where it.size <= 4

test "whatever keys the terminal echoes, Tab offers just the printed words" (
  echoed_keys: EchoedKeys,
) {
  var rig = Rig("ready\n> "), printed = Set<Text>()
  printed.add("ready")
  rig.is_echo_by_hand = true
  for echoed in echoed_keys {
    rig.modes.set([:icanon], not echoed.wants_keys)
    rig.modes.set([:echoctl], echoed.shows_controls)
    rig.press(echoed.key.bytes.repeat(if echoed.is_repeated { 2 } else { 1 }))
    if echoed.is_busy and echoed.key != :nothing {
      rig.print("busy")
      printed.add("busy")
    }

    // Until a line is entered, nothing says that a second echo won't come.
    text_after = echoed.text_after.text
    (at_once, later) = if echoed.is_repeated { ("", text_after) } else { (text_after, "") }
    rig.print_in_pieces("{rig.echo_of(echoed.key.bytes)}{at_once}\n> ", echoed.read_size)
    rig.modes = TerminalModes {}
    rig.enter("", "\n{later}\n> ")
    if echoed.text_after.word is some(word) { printed.add(word) }
  }

  expect Set.of(rig.complete("x ")) == printed
}

// Pastes a command and the password that it asks for, and expects that to stay a secret.
fn Rig.paste_login(edit self, has_marks: Bool = true, printed_first: Str = "") {
  @received = ""
  @paste("ask\rhunter2\r", has_marks)
  @print(printed_first)
  @work(2s, shows_progress: false)
  expect @received == "ask\n"
  @ask("Password:", echoes: false)

  // On a row that begins with my prompt, it's only being quiet with echo off that lets it go.
  if printed_first != "" and not printed_first.ends_with("\n") { @wait(450ms) }
  expect @received == "ask\nhunter2\r"
  expect not @picture().contains("hunter2") and not @recorded().has("hunter2")
}

test "a pasted password waits after Ctrl-D has ended a command's input" {
  var rig = Rig("$ ")
  rig.enter("cat", "")
  rig.enter("note", "")
  rig.press(ctrl_d)
  rig.print("$ ")
  expect rig.recallable() == ["cat"]
  rig.paste_login()
  expect rig.history_at("$ ") == ["cat", "ask"]
}

fn at_inner_prompt() -> Rig {
  var rig = Rig("db> ")
  rig.enter("select one", "db> ")
  rig.enter("admin", "admin> ")
  rig.enter("grant root", "admin> ")
  rig
}

test "the prompt that's printed after Ctrl-D or Ctrl-C counts, even on the old one's row" {
  (key, echo) = each((ctrl_d, ""), (ctrl_c, "^C"))
  var rig = at_inner_prompt()
  rig.press(key)
  rig.print("db> ")
  rig.press(up)
  expect rig.picture().ends_with("\nadmin> {echo}db> admin|")
  expect rig.tab_through("se", 1) == ["select"]
  rig.enter("{ctrl_u}select two", "db> ")
  rig.enter("admin", "admin> ")
  expect rig.recallable() == ["grant root"]
  expect rig.history_at("db> ") == ["select one", "admin", "select two", "admin"]
}

test "a prompt stays if none is printed after Ctrl-D or Ctrl-C" {
  (key, echo) = each((ctrl_d, ""), (ctrl_c, "^C"), (ctrl_backslash, "^\\"))
  var rig = at_inner_prompt()
  rig.press(key)
  rig.wait()
  rig.press(up)
  expect rig.picture().ends_with("\n{"admin> {echo}".trim_end()}\nadmin> grant root|")
}

data CommandEnd {
  demand: handover.Demand,
  asks: Bool,  // the command has a prompt of its own
  key: InterruptingKey,
  is_long: Bool,  // it prints more than a prompt could be, with no line break
  bits: OutputBits,
  has_marks: Bool,
}

test "a pasted password waits at my prompt, whatever ended the command before" (end: CommandEnd) {
  var rig = Rig("$ ")
  rig.enter("run", if end.asks { "in: " } else { "" })
  rig.want(end.demand)
  rig.press(end.key.bytes)
  if end.is_long { rig.print("x".repeat(4095)) }
  rig.round(end.bits.map(((bit, _)) => bit.text).join(""), [])
  rig.want(:lines)
  rig.print("$ ")
  rig.paste_login(end.has_marks)
}

data PromptChange {
  to: SamplePrompt,
  key: InterruptingKey,  // leaves the prompt before, or is ignored there if no prompt is printed
  prompts: Bool,
  passes_through: handover.Demand,  // a question that the key is pressed at, unless that's `lines`
  starts_row: Bool,
  read_size: SmallSize,
}

type PromptChanges = List<PromptChange> where it.size <= 8

test "whatever key leaves a prompt, the next has its own history and no other" (
  changes: PromptChanges,
) {
  var rig = Rig("db> "), prompt = "db> ", entered = List<(Text, Text)>()
  for index, change in changes {
    rig.enter("line {index}", prompt)
    entered.push((prompt, "line {index}"))
    if change.key is :nothing | :enter { continue }
    if change.prompts and change.passes_through != :lines {
      rig.enter("", "Code: ")
      rig.want(change.passes_through)
    }

    rig.is_echo_by_hand = true
    rig.press(change.key.bytes)
    rig.is_echo_by_hand = false
    var printed = if rig.modes.has(:echo) { rig.echo_of(change.key.bytes) } else { "" }
    if change.starts_row { printed.add("\n") }
    if change.prompts {
      prompt = "{change.to.prompt}"
      printed.add(prompt)
    }

    rig.want(:lines)
    rig.print_in_pieces(printed, change.read_size)
    rig.wait()
    if index % 2 == 1 { rig.print("alert\n") }
    lines = entered.filter(((at, _)) => at == prompt).map(((_, line)) => line)
    expect rig.recallable() == lines.reversed()
    expect rig.picture().ends_with("{prompt}|")
  }
}

test "output doesn't take the place of a prompt that shares its row" {
  var rig = at_inner_prompt()
  rig.press(ctrl_c)
  rig.print("db> ")
  rig.press("x")
  rig.print("alert\n")
  expect rig.picture().ends_with("\nadmin> ^Cdb> alert\ndb> x|")
}

test "a child may rub out the echo of Ctrl-C before it prompts" {
  var rig = at_inner_prompt()
  rig.press(ctrl_c)
  rig.print("\u{8}\u{8}db> ")
  rig.press(up)
  expect rig.picture().ends_with("\nadmin> db> admin|")
}

test "lines that are pasted into a command with no prompt all go at once" {
  var rig = Rig("$ ")
  rig.enter("cat", "")
  rig.paste("one\rtwo\rthree\r", has_marks: each(true, false))
  expect (rig.received, rig.history_at("")) == ("cat\none\ntwo\nthree\n", ["one", "two", "three"])
}

test "a prompt is still waiting when output comes straight after it" {
  var rig = Rig("$ ")
  rig.enter("job &", "$ done\n")
  rig.wait()
  rig.press(up)
  expect rig.picture() == "$ job &\n$ done\n$ job &|"
  rig.press(ctrl_u)
  rig.paste_login(each(true, false), printed_first: each("", "$ make\n", "$ make", "$ make: "))
  expect rig.history_at("$ ") == ["job &", "ask"]
}

test "a prompt that goes on from the last one is a prompt of its own" {
  var rig = Rig("app> ")
  rig.paste("users\rlist\r")
  rig.print("app> users> ")
  rig.wait(500ms)
  rig.print("app> users> ")
  rig.wait()
  rig.print("alert\n")
  expect rig.recallable() == ["list"]
}

test "the echo of a line that begins with my prompt isn't a prompt" {
  var rig = Rig("$ ")
  rig.enter("cat", "")
  for _ in 0..2 { rig.paste("$ one\r$ two\r") }
  expect rig.history_at("") == ["$ one", "$ two", "$ one", "$ two"]
}

table RacingOutput | text: Str {
  row              | "done\n"
  rows             | "one\ntwo\n"
  unended          | "done"
  colored          | "\u{1b}[32mdone\u{1b}[0m\n"
  long_row         | "a row that is long enough to be wrapped by the terminal\n"
}

// `count` is a number in the prompt, which may have more digits the next time.
data RacedPrompt {
  sample: SamplePrompt,
  count: SmallSize?,
  is_bold: Bool,
  output: RacingOutput,
  read_size: SmallSize?,
}

fn RacedPrompt.prompt(self, step: Int) -> Text {
  // With anything before it, "... " isn't a prompt.
  if @count is some(count) and @sample != :continued { return "[{count + step}] {@sample.prompt}" }
  "{@sample.prompt}"
}

test "however soon output follows my prompt, it stays and the prompt is still mine" (
  race: RacedPrompt,
) {
  var rig = Rig(race.prompt(0)), bare = terminals.new_pane(40, 12)
  prompt = if race.is_bold { "\u{1b}[1m{race.prompt(1)}\u{1b}[0m" } else { race.prompt(1) }
  printed = prompt + race.output.text
  rig.press("job\r")
  if race.read_size is some(size) { rig.print_in_pieces(printed, size) } else { rig.print(printed) }
  _ = bare.push("{race.prompt(0)}job\n{printed}".replace("\n", "\r\n"))
  expect rig.recallable() == ["job"]
  expect rig.picture() == "{terminals.picture(bare).trim_suffix("|").trim_end()}\n{race.prompt(1)}|"

  // The same output doesn't let the rest of a paste go.
  rig.paste_login(printed_first: printed)
  expect rig.history_at(race.prompt(0)) == ["job", "ask"]
}

test "a prompt that's only known from a row of output gives way to any other, or to a line" {
  var rig = Rig("$ ")
  rig.enter("run", "$ make\n")
  if each(true, false) {
    rig.print("Name: ")
    rig.wait()
    rig.print("alert\n")
    rig.press(up)
    expect rig.picture().ends_with("alert\nName: |")
  } else {
    rig.enter("", "")
    rig.press(up)
    expect rig.picture().ends_with("$ make\n$\n|")
  }
}

test "output that pauses on my prompt's row doesn't take its place for good" {
  var rig = Rig("$ ")
  rig.enter("job &", "$ copying: ")
  rig.wait()
  rig.print("{"x".repeat(each(1, 5000))}\n")
  expect rig.recallable() == ["job &"]
}

test "a prompt is still waiting when a very long row comes straight after it" {
  var rig = Rig("$ ")
  rig.enter("job &", "$ {"x".repeat(5000)}\n")
  expect rig.recallable() == ["job &"]
}

test "a progress line doesn't take the place of a prompt that I've answered" {
  var rig = Rig("$ ")
  rig.enter("job &", "$ ")
  rig.press("echo two")
  progress = each("backup: 45%", "[####   ]")
  rig.print(each("\r", "") + progress)
  rig.wait()
  expect rig.picture() == "$ job &\n{progress}\n$ echo two|"
  rig.enter("", "two\n$ ")
  expect rig.picture() == "$ job &\n{progress}\n$ echo two\ntwo\n$ |"
  expect rig.recallable() == ["echo two", "job &"]
}

test "a question does take its place, and so does a progress line if I haven't answered it" {
  (is_answered, printed) = each((true, "Sure? "), (true, "45% "), (false, "45%"))
  var rig = if is_answered { Rig.at_answered("$ ") } else { Rig("$ ") }
  rig.press("echo two")
  rig.print("\r{printed}")
  expect rig.picture() == "{printed}echo two|"
}

table ProgressLine | text: Str {
  percent          | "backup: 45%"
  bar              | "[####   ]"
  colored          | "\u{1b}[32m100%\u{1b}[0m"
  counted          | "copying [3/10]"
}

// How the prompt came to be waiting.
type WayToWait = paused | raced | ignored_interrupt

// What comes before each update of a progress line.
table BeforeUpdate | text: Str {
  nothing          | ""
  same_row         | "\r"
  wiped_row        | "\r\u{1b}[K"
  next_row         | "\n"
}

type Updates = List<(BeforeUpdate, ProgressLine, Bool)> where it.size <= 5

test "whatever progress is shown, my prompt, line and history are beneath it" (
  sample: SamplePrompt?,
  way: WayToWait,
  updates: Updates,
) {
  prompt = sample?.prompt else "[db]"
  var rig = Rig(prompt, rows: 24)
  rig.enter("job", if way == :raced { "{prompt}done\n" } else { prompt })
  rig.wait()
  if way == :ignored_interrupt { rig.press(ctrl_c) }
  rig.press("two")
  for (before, progress, pauses) in updates {
    rig.print(before.text + progress.text)
    if pauses { rig.wait() }
    expect rig.picture().ends_with("\n{prompt}two|")
  }

  rig.enter("", prompt)
  expect rig.recallable() == ["two", "job"]
}

test "a prompt that ends as a progress line does still counts after Enter, Ctrl-C or Ctrl-D" {
  outer = each("host%", "[db]")
  (is_answered, is_typed_at) = each((true, true), (true, false), (false, false))
  var rig = Rig(if is_answered { outer } else { "" })
  rig.enter("admin", "admin> ")
  rig.enter("grant root", "admin> ")
  rig.press(each("\r", ctrl_c, ctrl_d))
  if is_typed_at { rig.press("x{ctrl_u}") }
  rig.print(outer)
  rig.press(up)
  expect rig.picture().ends_with(if is_answered { "{outer}admin|" } else { "{outer}|" })
}

test "CR LF in a paste is one line break, so its password isn't saved" {
  var rig = Rig("db> ")
  rig.enter("one", "db> ")
  rig.paste("login\r\nhunter2\r\ntwo\r\n", has_marks: each(true, false))
  rig.ask("Password: ", echoes: false)
  rig.ask("\ndb> ", echoes: true)
  rig.print("db> ")
  rig.wait(10s)
  expect rig.received == "one\nlogin\nhunter2\rtwo\n"
  expect rig.recorded() == ["one", "login", "two"]
}

test "an empty line in a paste is still a line" {
  var rig = Rig()
  rig.paste(each("a\r\n\r\nb\r\n", "a\r\rb\r", "a\n\rb\n"), has_marks: each(true, false))
  for _ in 0..6 { rig.print("> ") }
  expect rig.received == "a\n\nb\n"
}

test "a typed Enter and Ctrl-J are two lines, even behind a paste" {
  var rig = Rig()
  rig.paste(each("", "one\r", "one\rtwo\r"))
  rig.type_slowly("\r\n")
  for _ in 0..4 { rig.print("> ") }
  expect rig.received.replace("one\n", "").replace("two\n", "") == "\n\n"
}

test "a child that wants single keys gets both bytes of CR LF" {
  var rig = Rig()
  rig.paste("edit\r\na\r\nb\r\n", has_marks: each(true, false))
  rig.want(:keys)
  rig.wait()
  rig.press("c\r")
  rig.press("\nd\r\n")
  expect rig.received == "edit\na\r\nb\r\nc\r\nd\r\n"
}

test "a secret keeps the LF of a CR LF if the terminal needs that to end it" {
  var rig = Rig("Password: ")
  rig.want(:secret)
  if each(true, false) { rig.modes.set([:igncr], true) } else { rig.modes.set([:icrnl], false) }
  if each(true, false) {
    rig.press("hunter2\r\n")
  } else {
    rig.press("hunter2\r")
    rig.press("\n")
  }

  expect rig.received == "hunter2\r\n"
}

table LineBreak | bytes: Str {
  cr            | "\r"
  lf            | "\n"
  cr_lf         | "\r\n"
}

table LineContent | text: Str {
  word            | "word"
  words           | "two words"
  empty           | ""
  columns         | "1\tAnn\t30"
  stem            | "wo\t"
  indented        | "\t\tword"
}

// `arrival` is when the LF of a CR LF comes, along with what follows it.
data PastedLine { content: LineContent, is_secret: Bool, ending: LineBreak, arrival: Arrival }
type PastedLines = List<PastedLine> where 1 <= it.size <= 6

fn PastedLine.line(self, index: Int) -> Text {
  if @is_secret { "hunter{index}" } else { "{@content.text}" }
}

// Whether the lines are one paste by the rules in NOTES.md, and none is meant to go early.
fn is_one_paste(lines: [PastedLine], reads: [Text]) -> Bool {
  for index in 1..lines.size {
    before = lines[index - 1]
    line = lines[index]

    // These would be one CR LF.
    if before.ending == :cr and line.line(index) == "" and line.ending == :lf { return false }

    // Lines that come while echo is off all go at once.
    comes_unseen = before.ending == :cr_lf and before.arrival == :after_prompt and line.is_secret
    is_split = line.ending == :cr_lf and line.arrival != :with_last
    if comes_unseen and not is_split and index < lines.size - 1 { return false }
  }

  reads[0].size > 1
}

test "each pasted line reaches the child once and as it was, however it ends" (
  lines: PastedLines,
  has_marks: Bool,
) {
  var reads: List<Text> = [""]
  if has_marks { reads[0].add(paste_start) }
  for index, line in lines {
    reads[reads.size - 1].add(line.line(index) + line.ending.bytes)
    if line.ending == :cr_lf and line.arrival != :with_last {
      _ = reads[reads.size - 1].pop()
      reads.push("\n")
    }
  }

  if has_marks { reads[reads.size - 1].add(paste_end) }
  if lines[0].is_secret or not is_one_paste(lines, reads) { return }
  var rig = Rig("words to complete\n> ", rows: 20), expected = ""
  rig.press(reads.remove(0))
  for index, line in lines {
    expected.add("{line.line(index)}\n")
    expect rig.received.replace("\r", "\n") == expected
    rig.want(:lines)
    rig.print("\n")
    if line.ending == :cr_lf and line.arrival == :before_prompt { rig.press(reads.remove(0)) }
    expect rig.received.replace("\r", "\n") == expected
    asks_secret = lines.get(index + 1)?.is_secret else false
    rig.ask(if asks_secret { "Password: " } else { "> " }, echoes: not asks_secret)
    if line.ending == :cr_lf and line.arrival == :after_prompt { rig.press(reads.remove(0)) }
  }

  rig.wait(10s)
  expect rig.received.replace("\r", "\n") == expected
  expect not rig.picture().contains("hunter")
  expect rig.recorded().all(line => not line.contains("hunter"))
}

test "a paste without marks keeps its tabs, and a typed Tab still completes" {
  var rig = Rig("$ ")
  rig.enter("cat", "")
  rig.paste("1\tAnn\t30\r2\tBob\t41\r", has_marks: false)
  rig.press(ctrl_d)
  rig.print("order1\n$ ")
  rig.press("echo \"a\tb or\tc\"\r")
  expect rig.received == "cat\n1\tAnn\t30\n2\tBob\t41\n{ctrl_d}echo \"a\tb or\tc\"\n"
  rig.print("$ ")
  expect rig.tab_through("ord", 1) == ["order1"]
}

test "a tab after a paste's last line break is a tab, and one that's typed behind it completes" {
  var rig = Rig("alpha\n> ")
  rig.paste("one\ral\tx", has_marks: each(true, false))
  rig.type_slowly(" al\t")
  rig.print("> ")
  expect rig.line() == "al\tx alpha"
}

test "Ctrl-X straight after one that failed tries the same line again" {
  var rig = Rig.after_entering(["one", "token abc"])
  set_file_broken(true)
  expect rig.forget() == "forgotten for this run only"
  if each(true, false) {
    expect rig.forget() == "forgotten for this run only"
  } else {
    rig.press("token abc")
    for _ in 0..2 { expect rig.forget() == "can't read the history file" }
  }

  set_file_broken(false)
  expect (rig.forget(), rig.line(), rig.saved()) == ("forgotten", "", ["one"])
  expect (rig.forget(), rig.saved()) == ("nothing to forget", ["one"])
}

type ForgettingStep = forget | type_line(Word) | break_or_mend_file
type ForgettingSteps = List<ForgettingStep> where it.size <= 16

test "Ctrl-X says what became of the line, however often it's tried and the file comes and goes" (
  steps: ForgettingSteps,
  began_without_file: Bool,
) {
  var file: List<Text> = ["one", "two", "token"]
  var rig = Rig.after_entering(file), remembered = copy file
  if began_without_file { rig.store = :unusable("console") }
  var is_broken = false, meant = "token", said = ""
  for step in steps {
    match step {
      :type_line(word) => {
        rig.press("{ctrl_u}{word.name}")
        (meant, said) = ("{word.name}", "")
      }
      :break_or_mend_file => {
        is_broken = not is_broken
        set_file_broken(is_broken)
      }
      :forget => {
        said = if said is "forgotten" | "nothing to forget" {
          "nothing to forget"
        } else if remembered.has(meant) and began_without_file {
          "forgotten for this run only"
        } else if remembered.has(meant) or said == "forgotten for this run only" {
          if is_broken { "forgotten for this run only" } else { "forgotten" }
        } else if is_broken {
          "can't read the history file"
        } else {
          if file.has(meant) { "forgotten" } else { "nothing to forget" }
        }

        expect rig.forget() == said
        if said.starts_with("forgotten") { remembered.retain(line => line != meant) }
        if said == "forgotten" { file.retain(line => line != meant) }
        if said == "nothing to forget" { expect not file.has(meant) }
      }
    }

    expect rig.history_at("db> ") == remembered
    if not is_broken { expect rig.saved() == file }
  }
}
