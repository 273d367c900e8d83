import extra/tui

fn tail_of(printed: Str, columns: Columns = 10) -> Tail {
  var tail = Tail {}, at = 0
  while output.scan(printed.bytes[at..]) is some((piece, size)) {
    tail.add(piece, columns)
    at += size
  }

  tail
}

fn prompt_of(printed: Str) -> Text? { tail_of(printed).prompt().map(prompt => prompt.plain) }

test "prompts are recognized" {
  prompt = each("db> ", ">", "Name: ", "(gdb) ", "ok ", "λ❯", "Go on? [y/n]", "... ")
  expect prompt_of("hello\r\n{prompt}") == prompt
}

test "other output isn't taken for a prompt" {
  expect prompt_of(each("", "  ", "db> \r\n", "Loading... ", "Compiling x", "> ".repeat(9999)))
    is none
}

test "only three full stops and a space continue a line" {
  expect prompt_of(each("...", ".. ", ".... ", " ... ", "...  ", "… ")) is none
}

expect prompt_of("50%\r\u{1b}[K> ") == "> "
expect prompt_of("|\u{8}/\u{8}db> ") == "db> "

test "a row that has been wiped has room for the line" {
  wipe = each("\r\u{1b}[K", "\u{1b}[2K\r", "\r   \u{1b}[m    \r", "\u{8} \u{8}".repeat(7))
  expect not tail_of("Loading{wipe}> ").is_over_text()
}

test "a prompt keeps its colors, and nothing else" {
  expect tail_of("\u{1b}[1mhi\r\n\u{1b}]0;title\u{7}db\u{1b}[0m\u{1b}[6n> ").prompt()
    == Prompt { plain: "db> ", styled: "\u{1b}[1mdb\u{1b}[0m> " }
}

expect tail_of("\u{1b}[31m".repeat(999)).pen.size <= max_pen_bytes

table Fragment    | text: Str {
  letter          | "a"
  word            | "abcdefg"
  wide            | "語"
  combined        | "e\u{301}"
  tab             | "\t"
  carriage_return | "\r"
  line_feed       | "\n"
  color           | "\u{1b}[32m"
  right           | "\u{1b}[3C"
  left            | "\u{1b}[2D"
  to_column       | "\u{1b}[4G"
  to_place        | "\u{1b}[2;99H"
  home            | "\u{1b}[H"
}

test "the tail ends where a terminal's cursor is" (fragments: List<Fragment>) {
  printed = fragments.map(fragment => fragment.text).join("")
  var pane = tui.Pane.new(10, 5, 0)
  _ = pane.push(printed)
  expect pane.frame(0).cursor is some((column, _)) and column == min(tail_of(printed).end.column, 9)
}
