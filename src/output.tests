expect scan("é>\r\n") == (:text("é>"), 3)
expect scan("\r\n") == (:control('\r'), 1)
expect scan("\u{1b}[1;31mx") == (:command("1;31", 'm'), 7)
expect scan("\u{1b}7x") == (:short_command('7'), 2)
expect scan([0xff, 'a']) == (:other, 1)

test "a sequence or a character is one piece, and waits for its last byte" {
  piece = each("\u{1b}[?25h", "\u{1b}]0;é\u{7}", "\u{1b}]8;;url\u{1b}\\", "\u{1b}(B", "語")
  for size in 0..piece.size { expect scan(piece.bytes[..size]) is none }
  expect scan("{piece}\n") is some((_, size)) and size == piece.size
}

test "a sequence that never ends doesn't hold up what follows" {
  expect scan("\u{1b}]0;title\r\n") == (:other, 9)
  expect abridge("\u{1b}]{"x".repeat(5000)}") == "\u{1b}]".bytes
  expect abridge("\u{1b}]{"x".repeat(5000)}\u{1b}") == "\u{1b}]\u{1b}".bytes
}
