// Output that arrives while a line is being edited, or while none is.
import extra/tui
import ../session { Rig }
import ../terminals
import ../typing { ctrl_u, left }
import ./samples { OutputBits }

with session

test "output in the middle of editing goes above the prompt and the line" {
  var rig = Rig.at_answered("\u{1b}[1mdb>\u{1b}[0m ")
  rig.press("select{left}")
  rig.print("disk is full\n")
  expect rig.picture() == "disk is full\ndb> selec|t"
  expect rig.pane.row(1)[0] == tui.Run { text: "db>", style: tui.Style { bold: true } }
  rig.print("again")
  expect rig.picture() == "disk is full\nagain\ndb> selec|t"
  rig.print(": ")
  rig.wait()
  rig.print("and again\n")
  rig.press("\r")
  expect rig.picture() == "disk is full\nagain: and again\ndb> select\n|"
}

test "a prompt that the child prints again isn't doubled" {
  var rig = Rig.at_answered("db> ")
  rig.press("sel")
  rig.print("one\ndb> ")
  rig.wait()
  rig.print("\ntwo\ndb> ")
  expect rig.picture() == "one\ndb>\ntwo\ndb> sel|"
}

test "what only might be a prompt is never erased" {
  var rig = Rig("Total: ")
  rig.press("x")
  rig.print("42\n")
  expect rig.picture() == "Total: 42\nTotal: x|"
  rig.print("db> ")
  expect rig.picture() == "Total: 42\ndb> x|"
}

test "typing doesn't erase a progress bar" {
  var rig = Rig("db> ")
  rig.enter("copy", "Copying ")
  for count in 1..=8 {
    rig.wait(250ms)
    rig.print("#")
    if count == 3 { rig.press("ab") }
  }

  rig.print(" done\n")
  rig.print("db> ")
  expect rig.picture() == "db> copy\nCopying ######## done\ndb> ab|"
}

test "typing doesn't erase the frame of a bar that's being filled in" {
  var rig = Rig("[    ] 2 GB\r[#")
  rig.press("ab")
  rig.print("###\ndb> ")
  expect rig.picture() == "[####] 2 GB\ndb> ab|"
}

test "any prompt makes way for output once it has been answered" {
  var rig = Rig("Name: ")
  rig.press("a\r")
  rig.print("Name: ")
  rig.press("b")
  rig.print("hello\n")
  expect rig.picture() == "Name: a\nhello\nName: b|"
}

test "output is left alone until a key is pressed, and then the prompt comes back" {
  var rig = Rig("db> ")
  rig.wait()
  rig.print("alert\n")
  expect rig.picture() == "db> alert\n|"
  rig.press("x")
  expect rig.picture() == "db> alert\ndb> x|"
}

type Length = Int where 0 <= it <= 90

test "however output is split, it's all shown above the line" (
  steps: List<(Length, Length, Bool)>,
  is_answered: Bool,
) {
  output = "né: 語 \u{1b}[32mok\u{1b}[0m\r\n".repeat(8)
  var rig = if is_answered { Rig.at_answered("db> ") } else { Rig("db> ") }, at = 0, line = "x"
  rig.press(line)
  for (size, length, waits) in steps.first_items(6) {
    piece = output.bytes[at..].first_items(size % 30)
    rig.round(piece, [])
    at += piece.size
    if waits { rig.wait() }
    line = "y".repeat(length) + "x"
    rig.press("{ctrl_u}{line}")
  }

  rig.round(output.bytes[at..], [])
  kept = if is_answered { "" } else { "db> " }
  expect rig.picture().replace("\n", "") == "{kept}{"né: 語 ok".repeat(8)}db> {line}|"
  expect rig.picture().starts_with("{kept}{"né: 語 ok\n".repeat(8)}db> ")
}

test "typing leaves output as on a bare terminal, wherever the child pauses" (bits: OutputBits) {
  var rig = Rig("db> ", rows: 20), bare = terminals.new_pane(40, 20)
  rig.press("go\r")
  _ = bare.push("db> go\r\n")
  for index, (bit, is_typed_at) in bits {
    // No row is filled, which is the one case where drawing shows.
    printed = if index is 4 | 8 { "\r\n{bit.text}" } else { bit.text }
    rig.round(printed, [])
    _ = bare.push(printed)
    if is_typed_at { rig.press("x") } else { rig.wait() }
  }

  rig.want(:keys)
  rig.wait()
  expect rig.picture() == terminals.picture(bare)
}

test "my prompt is drawn again beneath a progress bar, and only moves if I've answered it" {
  is_answered = each(true, false)
  bar = each("Copying ### ", "### ", "[==>", "Total: $")
  var rig = Rig("db> ")
  if is_answered { rig.enter("go", "db> ") }
  rig.press("ab")
  for character in bar.chars {
    rig.print("{character}")
    rig.wait()
  }

  rig.print("5\n")
  expect rig.picture() == "db> {if is_answered { "go\n" } else { "" }}{bar}5\ndb> ab|"
}

test "a character isn't split when the child goes to single keys" {
  var rig = Rig("")
  rig.want(:keys)
  rig.round("a─b".bytes[..2], [])
  rig.round("a─b".bytes[2..], [])
  expect rig.picture() == "a─b|"
}

type OutputKind = letters | box | color | title | image | new_line
type OutputKinds = List<OutputKind> where it.size <= 12

fn OutputKind.text(self) -> Text {
  match self {
    :letters => "abc"
    :box => "─語"
    :color => "\u{1b}[32m"
    :title => "\u{1b}]0;title\u{7}"
    :image => "\u{1b}Pq{"~".repeat(9000)}\u{1b}\\"
    :new_line => "\r\n"
  }
}

test "with no key pressed, output looks as on a bare terminal, whatever the modes do" (
  kinds: OutputKinds,
  reads: List<(Length, Bool, Bool, Bool)>,
) {
  printed = kinds.map(kind => kind.text()).join("")
  var rig = Rig(""), at = 0
  for (size, is_large, is_canonical, echoes) in reads {
    piece = printed.bytes[at..].first_items(if is_large { 4096 - size } else { size % 8 })
    rig.modes.set([:icanon], is_canonical)
    rig.modes.set([:echo], echoes)
    rig.round(piece, [])
    at += piece.size
  }

  rig.round(printed.bytes[at..], [])
  var bare = terminals.new_pane(40, 12)
  _ = bare.push(printed)
  expect rig.picture() == terminals.picture(bare)
}
