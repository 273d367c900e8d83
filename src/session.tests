import extra/tui
import ./terminals

// A session between a user's terminal and a child's, which echoes as the kernel would.
type Rig {
  session: Session,
  pane: tui.Pane,
  modes: TerminalModes = TerminalModes {},
  received: Text = "",
}

fn Rig.new(printed: Str = "> ") -> Rig {
  var rig = Rig {
    session: Session.new(Window { columns: 40, rows: 12 }),
    pane: terminals.new_pane(40, 12),
  }

  rig.print(printed)
  rig
}

fn Rig.round(edit self, printed: [u8], typed: [u8]) {
  @session.advance(Round { printed, typed, modes: @modes })
  _ = @pane.push(@session.take_for_screen())
  sent = @session.take_for_child().utf8_lossy()
  @received.add(sent)
  if @modes.has(:echo) and not sent.is_empty() { @print(sent.replace("\u{3}", "^C")) }
}

fn Rig.print(edit self, text: Str) { @round(text.replace("\n", "\r\n"), []) }

fn Rig.press(edit self, typed: Str) { @round([], typed) }

fn Rig.picture(self) -> Text { terminals.picture(@pane) }

const left = "\u{1b}[D"

test "the child gets nothing until Enter, and then the edited line" {
  var rig = Rig()
  rig.press("slect 語x{left}{left}\u{4}\u{1}\u{6}e")
  expect rig.picture() == "> se|lect x"
  expect rig.received == ""
  rig.press("\r")
  expect rig.received == "select x\n"
  expect rig.picture() == "> select x\n|"
}

test "keys may arrive a byte at a time" {
  var rig = Rig()
  for byte in "é😀{left}語\u{7f}x\r".bytes { rig.round([], [byte]) }
  expect rig.received == "éx😀\n"
}

test "Ctrl-C drops the line, and Ctrl-D ends the input only if the line is empty" {
  var rig = Rig()
  rig.press("abc\u{4}\u{3}\u{4}")
  expect rig.received == "\u{3}\u{4}"
}

test "an unfinished line is kept while the child wants single keys or a secret" {
  var rig = Rig()
  rig.press("abc")
  rig.modes.set([each(:icanon, :echo)], false)
  rig.print("")
  expect rig.picture() == "> |"
  rig.press("q\r")
  expect rig.received == "q\r"
  rig.modes = TerminalModes {}
  rig.print("\n> ")
  expect rig.picture().ends_with("\n> abc|")
}

test "Enter doesn't send a line that isn't back on the screen yet" {
  var rig = Rig()
  rig.press("drop all")
  rig.modes.set([:echo], false)
  rig.print("")
  rig.modes = TerminalModes {}
  rig.press("\r")
  expect (rig.received, rig.picture()) == ("", "> drop all|")
}

test "a line that can't be handed over exactly stays in the editor" {
  var rig = Rig()
  rig.modes.set_character(:kill, '@')
  rig.modes.set([:iexten], false)
  rig.press("a@b\r")
  expect (rig.received, rig.picture()) == ("", "> a@b|")
}
