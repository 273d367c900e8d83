// What the child gets of a paste: its tabs, its line breaks and the marks around it.
import ../handover
import ../session { Rig, SmallSize }
import ../terminals
import ../typing { backspace, ctrl_d, paste_end, paste_start }
import ./samples { Arrival }

with session

// Tabs

test "a pasted tab isn't a request to complete" {
  var rig = Rig("alpha\n> ")
  rig.paste("a\tb")
  rig.type_slowly(" a\t\r")
  expect rig.received == "a\tb alpha\n"
}

test "a pasted tab is still a tab after the child has reset the terminal" {
  var rig = Rig("")
  rig.print("\u{1b}calpha\n> ")
  rig.paste("a\tb\r")
  expect rig.received == "a\tb\n"
}

test "a paste without marks keeps its tabs, and a typed Tab still completes" {
  var rig = Rig("$ ")
  rig.enter("cat", "")
  rig.paste("1\tAnn\t30\r2\tBob\t41\r", has_marks: false)
  rig.press(ctrl_d)
  rig.print("order1\n$ ")
  rig.press("echo \"a\tb or\tc\"\r")
  expect rig.received == "cat\n1\tAnn\t30\n2\tBob\t41\n{ctrl_d}echo \"a\tb or\tc\"\n"
  rig.print("$ ")
  expect rig.tab_through("ord", 1) == ["order1"]
}

test "a tab after a paste's last line break is a tab, and one that's typed behind it completes" {
  var rig = Rig("alpha\n> ")
  rig.paste("one\ral\tx", has_marks: each(true, false))
  rig.type_slowly(" al\t")
  rig.print("> ")
  expect rig.line() == "al\tx alpha"
}

// Marks

table MarkSwitch | text: Str {
  on             | "\u{1b}[?2004h"
  off            | "\u{1b}[?2004l"
  on_with        | "\u{1b}[?25;2004h"
  off_with       | "\u{1b}[?2004;1000l"
  other          | "\u{1b}[?20040h"
  reset          | "\u{1b}c"
}

type MarkSwitches = List<(MarkSwitch, Bool)> where it.size <= 8

test "pastes are marked at a line prompt, and otherwise as on a bare terminal" (
  switches: MarkSwitches,
) {
  var rig = Rig(), bare = terminals.new_pane(40, 12)
  for (switch, wants_lines) in switches {
    rig.want(if wants_lines { :lines } else { :keys })
    rig.print(switch.text)
    _ = bare.push(switch.text)
    expect terminals.marks_pastes(rig.pane) == (wants_lines or terminals.marks_pastes(bare))
  }
}

test "a child that didn't ask for marks on a paste never gets them" {
  var rig = Rig("Password: ")
  rig.modes.set([each(:echo, :icanon)], false)
  if each(true, false) { rig.print("") }
  rig.paste("hunter2")
  rig.press("\r")
  expect rig.received == "hunter2\r"
}

test "the mark after a pasted password doesn't reach a child that then wants single keys" {
  var rig = Rig("Password: ")
  rig.want(:secret)
  rig.paste("hunter2\r")
  rig.want(:keys)
  rig.print("")
  expect rig.received == "hunter2\r"
}

type Reads = List<(SmallSize, handover.Demand)> where it.size <= 8

test "no part of a mark is taken for text, however a paste is split and the modes change" (
  first: handover.Demand,
  reads: Reads,
  last: handover.Demand,
) {
  var rig = Rig()
  rig.want(first)
  rig.press("{paste_start}x")
  rest = "xxxxxxxx{paste_end}"
  var at = 0
  for (size, demand) in reads {
    piece = rest.bytes[at..].first_items(size)
    rig.want(demand)
    rig.round([], piece)
    at += piece.size
  }

  rig.want(last)
  rig.press(rest[at..])
  rig.want(:keys)
  rig.wait()
  expect not terminals.marks_pastes(rig.pane)
  rig.want(:lines)
  rig.press("y{backspace}")

  // Half of a secret may be dropped.
  text = rig.received + rig.line()
  may_drop = first == :secret or last == :secret or reads.any(((_, demand)) => demand == :secret)
  expect text == "x".repeat(if may_drop { min(text.size, 9) } else { 9 })
}

test "a child that asked for marks gets them" {
  var rig = Rig("\u{1b}[?2004h")
  rig.want(:keys)
  rig.print("")
  rig.paste("a")
  expect rig.received == "{paste_start}a{paste_end}"
}

test "the terminal stops marking pastes at the end" {
  var rig = Rig()
  rig.session.finish("")
  _ = rig.pane.push(rig.session.take_for_screen())
  expect not terminals.marks_pastes(rig.pane)
}

// Line breaks

test "CR LF in a paste is one line break, so its password isn't saved" {
  var rig = Rig("db> ")
  rig.enter("one", "db> ")
  rig.paste("login\r\nhunter2\r\ntwo\r\n", has_marks: each(true, false))
  rig.ask("Password: ", echoes: false)
  rig.ask("\ndb> ", echoes: true)
  rig.print("db> ")
  rig.wait(10s)
  expect rig.received == "one\nlogin\nhunter2\rtwo\n"
  expect rig.recorded() == ["one", "login", "two"]
}

test "an empty line in a paste is still a line" {
  var rig = Rig()
  rig.paste(each("a\r\n\r\nb\r\n", "a\r\rb\r", "a\n\rb\n"), has_marks: each(true, false))
  for _ in 0..6 { rig.print("> ") }
  expect rig.received == "a\n\nb\n"
}

test "a typed Enter and Ctrl-J are two lines, even behind a paste" {
  var rig = Rig()
  rig.paste(each("", "one\r", "one\rtwo\r"))
  rig.type_slowly("\r\n")
  for _ in 0..4 { rig.print("> ") }
  expect rig.received.replace("one\n", "").replace("two\n", "") == "\n\n"
}

test "a child that wants single keys gets both bytes of CR LF" {
  var rig = Rig()
  rig.paste("edit\r\na\r\nb\r\n", has_marks: each(true, false))
  rig.want(:keys)
  rig.wait()
  rig.press("c\r")
  rig.press("\nd\r\n")
  expect rig.received == "edit\na\r\nb\r\nc\r\nd\r\n"
}

test "a secret keeps the LF of a CR LF if the terminal needs that to end it" {
  var rig = Rig("Password: ")
  rig.want(:secret)
  if each(true, false) { rig.modes.set([:igncr], true) } else { rig.modes.set([:icrnl], false) }
  if each(true, false) {
    rig.press("hunter2\r\n")
  } else {
    rig.press("hunter2\r")
    rig.press("\n")
  }

  expect rig.received == "hunter2\r\n"
}

table LineBreak | bytes: Str {
  cr            | "\r"
  lf            | "\n"
  cr_lf         | "\r\n"
}

table LineContent | text: Str {
  word            | "word"
  words           | "two words"
  empty           | ""
  columns         | "1\tAnn\t30"
  stem            | "wo\t"
  indented        | "\t\tword"
}

// `arrival` is when the LF of a CR LF comes, along with what follows it.
data PastedLine { content: LineContent, is_secret: Bool, ending: LineBreak, arrival: Arrival }
type PastedLines = List<PastedLine> where 1 <= it.size <= 6

fn PastedLine.line(self, index: Int) -> Text {
  if @is_secret { "hunter{index}" } else { "{@content.text}" }
}

// Whether the lines are one paste by the rules in NOTES.md, and none is meant to go early.
fn is_one_paste(lines: [PastedLine], reads: [Text]) -> Bool {
  for index in 1..lines.size {
    before = lines[index - 1]
    line = lines[index]

    // These would be one CR LF.
    if before.ending == :cr and line.line(index) == "" and line.ending == :lf { return false }

    // Lines that come while echo is off all go at once.
    comes_unseen = before.ending == :cr_lf and before.arrival == :after_prompt and line.is_secret
    is_split = line.ending == :cr_lf and line.arrival != :with_last
    if comes_unseen and not is_split and index < lines.size - 1 { return false }
  }

  reads[0].size > 1
}

test "each pasted line reaches the child once and as it was, however it ends" (
  lines: PastedLines,
  has_marks: Bool,
) {
  var reads: List<Text> = [""]
  if has_marks { reads[0].add(paste_start) }
  for index, line in lines {
    reads[reads.size - 1].add(line.line(index) + line.ending.bytes)
    if line.ending == :cr_lf and line.arrival != :with_last {
      _ = reads[reads.size - 1].pop()
      reads.push("\n")
    }
  }

  if has_marks { reads[reads.size - 1].add(paste_end) }
  if lines[0].is_secret or not is_one_paste(lines, reads) { return }
  var rig = Rig("words to complete\n> ", rows: 20), expected = ""
  rig.press(reads.remove(0))
  for index, line in lines {
    expected.add("{line.line(index)}\n")
    expect rig.received.replace("\r", "\n") == expected
    rig.want(:lines)
    rig.print("\n")
    if line.ending == :cr_lf and line.arrival == :before_prompt { rig.press(reads.remove(0)) }
    expect rig.received.replace("\r", "\n") == expected
    asks_secret = lines.get(index + 1)?.is_secret else false
    rig.ask(if asks_secret { "Password: " } else { "> " }, echoes: not asks_secret)
    if line.ending == :cr_lf and line.arrival == :after_prompt { rig.press(reads.remove(0)) }
  }

  rig.wait(10s)
  expect rig.received.replace("\r", "\n") == expected
  expect not rig.picture().contains("hunter")
  expect rig.recorded().all(line => not line.contains("hunter"))
}
