expect decode("né\r") == (:text("né"), 3)
expect decode("\rx") == (:enter, 1)
expect decode("\u{1b}[Dx") == (:move(:left), 3)
expect decode("\u{1b}OC") == (:move(:right), 3)
expect decode("\u{1b}b") == (:move(:word_left), 2)

test "a key that isn't bound is consumed whole" {
  key = each("\u{1b}[15;2~", "\u{1b}OP", "\u{1b}[[A", "\u{1b}[24;80R", "\u{1b}x", "\u{0}")
  expect decode("{key}a") == (:unbound, key.size)
}

test "Esc doesn't swallow Enter" {
  prefix = each("\u{1b}", "\u{1b}[", "\u{1b}[1;")
  expect decode("{prefix}\r") == (:unbound, prefix.size)
}

test "a key that arrives in pieces waits for its last byte" {
  key = each("\u{1b}[1;5D", "\u{1b}OD", "é", "語", "😀")
  for size in 0..key.size { expect decode(key.bytes[..size]) is none }
}

test "bytes that aren't UTF-8 are dropped" {
  expect decode([0xff, 'a']) == (:unbound, 1)
  expect decode([0xe2, 0x82, 'a']) == (:unbound, 1)
  expect decode(['a', 0xe2, 0x82]) == (:text("a"), 1)
}

test "text is the bytes that were typed, and has no control characters" (bytes: List<u8>) {
  if decode(bytes) is some((:text(text), size)) {
    expect text.bytes == bytes[..size]
    expect not text.has_controls()
  }
}

test "Enter ends any unfinished key" (bytes: List<u8>) {
  expect decode(concat([bytes, "\r"])) is not none
}
