const left = "\u{1b}[D"
const up = "\u{1b}[A"
const down = "\u{1b}[B"
const search = "\u{12}"
const cancel = "\u{7}"
const history: List<Text> = ["show users", "drop é", "show jobs"]
const undo = "\u{1f}"

fn offers(stem: Str) -> List<Text> {
  known: List<Text> = ["status", "stop", "über"]
  known.filter(word => word.starts_with(stem))
}

// Returns the line after these keys, with a bar at the cursor.
fn after(typed: Str) -> Text {
  var editor = Editor.new(), at = 0
  while keys.decode(typed.bytes[at..]) is some((key, size)) {
    editor.press(key, history, offers)
    at += size
  }

  "{editor.line.before}|{editor.line.after}"
}

expect after(undo) == "|"
expect after("abc{left}x{undo}") == "ab|c"
expect after("abc{left}x{undo}{undo}") == "|"
expect after("abcd\u{7f}\u{7f}{undo}") == "abcd|"
expect after("a b c\u{17}\u{17}{undo}") == "a b |"
expect after("a b{left}\u{15}{undo}") == "a |b"
expect after("ab\u{b}{undo}") == "|"

expect after(up) == "show jobs|"
expect after(up.repeat(9)) == "show users|"
expect after("{up}{up}{down}") == "show jobs|"
expect after("ab{left}{up}{up}{down.repeat(9)}") == "a|b"
expect after("ab{up}{up}{undo}") == "ab|"
expect after("ab{up}{up}{undo}{up}") == "show jobs|"

expect after("{search}show") == "|show jobs"
expect after("{search}show{search}") == "|show users"
expect after("{search}show{search}{search}") == "|show users"
expect after("{search}é") == "drop |é"
expect after("{search}é\u{7f}job") == "show |jobs"
expect after("{search}users{left}x") == "showx| users"
expect after("{search}drop{up}") == "show users|"
expect after("ab{search}show{search}{cancel}") == "ab|"
expect after("ab{search}show{search}{undo}") == "ab|"
expect after("ab{search}zzz") == "ab|"

expect after("do st\t") == "do status|"
expect after("st\t\t") == "stop|"
expect after("st\t\t\t") == "st|"
expect after("st\u{1b}[Z") == "stop|"
expect after("f(ü){left}\t") == "f(über|)"
expect after("st\t \t") == "status status|"
expect after("st\t\t{undo}") == "st|"
expect after("{search}show\tx") == "x|show jobs"
expect after("x\t") == "x|"
expect after("\t\tx") == "\t\tx|"

test "undo only goes back through lines that there were, and ends at the first" (
  pressed: List<Key>,
) {
  var editor = Editor.new(), seen: List<Line> = [Line {}]
  for key in pressed {
    editor.press(key, history, offers)
    seen.push(editor.line)
  }

  for _ in pressed {
    editor.press(:undo, history, offers)
    expect seen.has(editor.line)
  }

  expect editor.line.is_empty()
}
