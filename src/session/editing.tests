// Editing a line, and handing it to the child.
import exec { TerminalModes }
import unicode
import ../layout { Window }
import ../rounds { Round }
import ../session { Rig, Session, SmallSize }
import ../typing {
  alt_b, alt_d, alt_f, backspace, ctrl_a, ctrl_c, ctrl_d, ctrl_e, ctrl_f, ctrl_g, ctrl_k, ctrl_l,
  ctrl_left, ctrl_n, ctrl_p, ctrl_q, ctrl_r, ctrl_s, ctrl_space, ctrl_underscore, ctrl_w, ctrl_x,
  ctrl_z, delete, down, left, right, shift_tab, up,
}

with session

test "the child gets nothing until Enter, and then the edited line" {
  var rig = Rig()
  rig.press("slect 語x{left}{left}{ctrl_d}{ctrl_a}{ctrl_f}e")
  expect rig.picture() == "> se|lect x"
  expect rig.received == ""
  rig.press("\r")
  expect rig.received == "select x\n"
  expect rig.picture() == "> select x\n|"
}

test "there are keys that move and erase by words, and that stand in for Up and Down" {
  var rig = Rig("db> ")
  rig.press("one two three{ctrl_a}{alt_f}{alt_d}")
  expect rig.picture() == "db> one| three"
  rig.enter("{ctrl_e}{ctrl_left}{ctrl_k}four", "db> ")
  rig.enter("five", "db> ")
  expect rig.received == "one four\nfive\n"
  rig.press(ctrl_p.repeat(2))
  expect rig.line() == "one four"
  rig.press(ctrl_n)
  expect rig.line() == "five"
}

test "keys may arrive a byte at a time" {
  var rig = Rig()
  rig.type_slowly("é😀{left}語{backspace}x\r")
  expect rig.received == "éx😀\n"
}

test "Ctrl-C drops the line, and Ctrl-D ends the input only if the line is empty" {
  var rig = Rig()
  rig.press("abc{ctrl_d}{ctrl_c}{ctrl_d}")
  expect rig.received == "{ctrl_c}{ctrl_d}"
}

test "Ctrl-S and Ctrl-Q go at once, Ctrl-Z is left to the wrapper, and none of them sends the line" {
  var rig = Rig()
  rig.press("a{ctrl_s}b{ctrl_q}{ctrl_z}c")
  expect (rig.received, rig.line()) == ("{ctrl_s}{ctrl_q}", "abc")
  expect rig.session.take_suspend_key() == ctrl_z[0]
}

test "Ctrl-D isn't passed on if the terminal would take it to quote the next line" {
  var rig = Rig()
  rig.modes.set_character(:lnext, 4)
  rig.press(ctrl_d)
  expect rig.received == ""
}

test "an unfinished line is kept while the child wants single keys or a secret" {
  var rig = Rig()
  rig.press("abc")
  rig.modes.set([each(:icanon, :echo)], false)
  rig.print("")
  expect rig.picture() == "> |"
  rig.press("q\r")
  expect rig.received == "q\r"
  rig.want(:lines)
  rig.print("\n> ")
  expect rig.picture().ends_with("\n> abc|")
}

test "Enter doesn't send a line that isn't back on the screen yet" {
  var rig = Rig()
  rig.press("drop all")
  rig.want(:secret)
  rig.print("")
  rig.want(:lines)
  rig.press("\r")
  expect (rig.received, rig.picture()) == ("", "> drop all|")
}

test "a line that can't be handed over exactly stays in the editor" {
  var rig = Rig()
  rig.modes.set_character(:kill, '@')
  rig.modes.set([:iexten], false)
  rig.press("a@b\r")
  expect (rig.received, rig.picture()) == ("", "> a@b|")
}

test "a search is shown beneath the line that it has found, and Enter sends that line" {
  var rig = Rig()
  rig.enter("show users", "> ")
  rig.enter("quit", "> ")
  rig.press("{ctrl_r}use")
  rig.print("alert\n")
  expect rig.picture() == "> show users\n> quit\nalert\n> show |users\nsearch: use"
  rig.press("z")
  expect rig.picture().ends_with("> show |users\nno match: usez")
  rig.press("\r")
  expect rig.picture().ends_with("alert\n> show users\n|")
  expect rig.received == "show users\nquit\nshow users\n"
}

test "search is case-sensitive, and keeps the last line that it found" {
  var rig = Rig("db> ")
  for line in ["Show x", "show y"] { rig.enter(line, "db> ") }
  rig.press("{ctrl_r}S")
  expect rig.picture().ends_with("\ndb> |Show x\nsearch: S")
  rig.press("H")
  expect rig.picture().ends_with("\ndb> |Show x\nno match: SH")
}

test "Ctrl-L clears the screen, and keeps the prompt and the line" {
  var rig = Rig("hello\ndb> ")
  rig.press("sel{ctrl_l}")
  expect rig.picture() == "db> sel|"
  rig.press("\r")
  expect rig.picture() == "db> sel\n|"
}

table EditingKey | bytes: Str {
  letter         | "s"
  accented       | "é"
  wide           | "語"
  combining      | "o\u{301}"
  space          | " "
  phrase         | "a phrase that's long enough to wrap"
  left           | left
  right          | right
  word_left      | alt_b
  home           | ctrl_a
  backspace      | backspace
  delete         | delete
  erase_word     | ctrl_w
  undo           | ctrl_underscore
  up             | up
  down           | down
  search         | ctrl_r
  cancel         | ctrl_g
  tab            | "\t"
  back_tab       | shift_tab
  clear          | ctrl_l
  forget         | ctrl_x
}

table PastedText | text: Str {
  blanks         | "  two  blanks "
  tabs           | "\ta\tb\t"
  wide           | "é\t語語語語語語語語語語語語語語語語語"
  accent         | "\u{301}"
}

type Action = press(EditingKey) | paste(PastedText) | alert | enter
type Actions = List<Action> where it.size <= 48

// The emulator, like a real terminal, only has room for so many accents on one letter.
const cell_bytes = 32

// How the prompt and a line ought to look, with a bar at the cursor.
fn picture_of(before: Str, after: Str) -> Text {
  shown = unicode.graphemes(before).list()
  var rows: List<Text> = ["db> "], column = 4
  for index, grapheme in shown + unicode.graphemes(after).list() + [" "] {
    cell = match grapheme {
      "\t" => " "
      else => if unicode.display_width(grapheme) == 0 { " {grapheme}" } else { grapheme }
    }

    if column + unicode.display_width(cell) > 40 {
      rows.push("")
      column = 0
    }

    drawn = cell.first_bytes(cell_bytes).repeat(if grapheme == "\t" { 8 - column % 8 } else { 1 })
    rows[rows.size - 1].add(if index == shown.size { "|{drawn}" } else { drawn })
    column += unicode.display_width(drawn)
  }

  rows.map(row => row.trim_end()).join("\n").trim_end()
}

// The screen from the last prompt on, without the hint's row.
fn Rig.line_on_screen(self) -> Text {
  var rows = @picture().cut_last_text("db>").1?.lines() else panic("no prompt is shown")
  if @listed() is not none { _ = rows.pop() }
  "db>{rows.join("\n")}".trim_end()
}

test "the child gets the line that was on the screen" (actions: Actions) {
  // No action adds more than a row and a bit, so the whole line always fits.
  var rig = Rig("status stop\ndb> ", rows: 4 + actions.size * 5 / 4)
  rig.wait()
  for action in actions + [:enter] {
    match action {
      :press(key) => rig.press(key.bytes)
      :paste(pasted) => rig.paste(pasted.text)
      :alert => {
        rig.print("alert\n")
        rig.press(ctrl_space)
      }
      :enter => {
        shown = rig.line()
        rig.enter("", "db> ")
        rig.wait()
        expect replace(edit rig.received, "") == "{shown}\n"
      }
    }

    line = rig.line_and_cursor()
    expect rig.line_on_screen() == picture_of(line.before, line.after)
    expect rig.received == ""
  }
}

type AnyEvent =
  | print(List<u8>)
  | print_prompt
  | type_bytes(List<u8>)
  | press(EditingKey)
  | resize(SmallSize, SmallSize)
  | set_modes(Bool, Bool)
  | resume

test "no output, keys or window can crash a session" (first: SmallSize, events: List<AnyEvent>) {
  var session = Session.new(Window { columns: first, rows: first }), modes = TerminalModes {}
  for index, event in events {
    var round = Round { now: 30ms * index, modes }
    match event {
      :print(bytes) => round.printed = bytes
      :print_prompt => round.printed = copy "\r\n>\t語❯".bytes
      :type_bytes(bytes) => round.typed = bytes
      :press(key) => round.typed = copy key.bytes.bytes
      :resize(columns, rows) => session.resize(Window { columns, rows })
      :set_modes(is_canonical, echoes) => {
        modes.set([:icanon], is_canonical)
        modes.set([:echo], echoes)
      }
      :resume => session.resume()
    }

    session.advance(round)
  }
}

test "a window of one column can't crash a session" {
  var session = Session.new(Window { columns: 1, rows: 1 }), modes = TerminalModes {}
  session.advance(Round { now: 0s, printed: copy "語＞".bytes, modes })
  session.advance(Round { now: 0s, typed: copy "語{ctrl_l}{ctrl_r}".bytes, modes })
  session.advance(Round { now: 0s, printed: copy "語\t\u{8}x".bytes, modes })
  session.advance(Round { now: 0s, typed: ['\r'], modes })
  expect session.take_for_child() == "語\n".bytes
}
