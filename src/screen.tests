import extra/tui
import ./terminals

type Bench { screen: Screen, pane: tui.Pane }

fn Bench.new(printed: Str) -> Bench {
  var screen = Screen.new(Window { columns: 10, rows: 5 })
  screen.print(printed)
  Bench { screen, pane: terminals.new_pane(10, 5) }
}

fn Bench.look(edit self) -> Text {
  _ = @pane.push(@screen.take_unwritten())
  terminals.picture(@pane)
}

fn Bench.draw(edit self, before: Str, after: Str = "") -> Text {
  @screen.draw(Line { before, after })
  @look()
}

test "a line wraps, and shrinks again" {
  var bench = Bench("hi\r\n> ")
  expect bench.draw("ab", "cd") == "hi\n> ab|cd"
  expect bench.draw("12345678") == "hi\n> 12345678\n|"
  expect bench.draw("1", "23456789") == "hi\n> 1|2345678\n9"
  expect bench.draw("1234567", "語") == "hi\n> 1234567\n|語"
  expect bench.draw("a\tb") == "hi\n> a     b|"
  expect bench.draw("") == "hi\n> |"
}

test "an accent with no letter leaves no mark on the prompt" {
  var bench = Bench("> ")
  expect bench.draw("\u{301}") == ">  \u{301}|"
  expect bench.draw("a") == "> a|"
}

test "a prompt may fill its row" {
  var bench = Bench("12345678> ")
  expect bench.draw("a") == "12345678>\na|"
  expect bench.draw("") == "12345678>\n|"
}

test "a line that's taller than the screen is shown around its cursor" {
  var bench = Bench("> ")
  long = "12345678{"abcdefg".char_list().map(letter => "{letter}".repeat(10)).join("")}"
  expect bench.draw(long, "z").starts_with("> ...\n")
  expect bench.look().ends_with("gggggggggg\n|z")
  expect bench.draw("", long).starts_with("> |12345678\naaaaaaaaaa\n")
  expect bench.draw("x") == "> x|"
  expect bench.pane.lines_scrolled == 0
}

test "text that the cursor has gone back over isn't erased" {
  var bench = Bench("50 of 60\r")
  expect bench.draw("a") == "50 of 60\na|"
  bench.screen.print("\n")
  expect bench.draw("a") == "50 of 60\na|"
}

test "a resized line is drawn once" {
  var bench = Bench("hi\r\n> ")
  _ = bench.draw("abcdefghijk")
  columns = each(6, 20)
  bench.pane.resize(columns, 5)
  bench.screen.resize(Window { columns, rows: 5 })
  expect bench.draw("ab") == "hi\n> ab|"
}

test "a sequence that's too long to keep doesn't hold up output" {
  var screen = Screen.new(Window { columns: 10, rows: 5 })
  printed = "\u{1b}]{"x".repeat(5000)}"
  screen.print(printed)
  expect screen.take_unwritten() == printed.bytes
}

table Fragment | text: Str {
  word         | "abc"
  wide         | "語"
  new_line     | "\r\n"
  color        | "\u{1b}[32m"
  title        | "\u{1b}]0;title\u{7}"
}

type Count = Int where 0 <= it <= 9

test "drawing leaves no trace in the output" (
  fragments: List<Fragment>,
  steps: List<(Count, Count)>,
) {
  // Each fragment ends its row if it might fill it, which is the one case where drawing shows.
  printed = fragments.map(fragment => fragment.text).chunks(3).map(row => row.join("")).join("\r\n")
  var screen = Screen.new(Window { columns: 10, rows: 200 }), at = 0
  for (size, length) in steps {
    piece = printed.bytes[at..].first_items(size)
    screen.print(piece)
    at += piece.size
    screen.draw(Line { before: "é語".repeat(length), after: "x".repeat(size) })
  }

  screen.print(printed.bytes[at..])
  var wrapped = terminals.new_pane(10, 200), bare = terminals.new_pane(10, 200)
  _ = wrapped.push(screen.take_unwritten())
  _ = bare.push(printed)
  expect terminals.picture(wrapped) == terminals.picture(bare)
}
