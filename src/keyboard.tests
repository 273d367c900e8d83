test "an end mark comes whole, however the paste is split" {
  pasted = "\u{1b}[200~ab{paste_end}"
  var keyboard = Keyboard.new(), pieces = List<List<u8>>()
  for piece in pasted.bytes.chunks(each(1..=pasted.size)) { pieces.push(keyboard.push(piece, 0s)) }
  expect pieces.join([]) == pasted.bytes
  expect pieces.any(piece => piece.ends_with(paste_end))
}

test "Esc doesn't wait outside a paste" {
  var keyboard = Keyboard.new()
  _ = keyboard.push(each("", "a", "\u{1b}[200~a{paste_end}"), 0s)
  expect keyboard.push("\u{1b}", 0s) == "\u{1b}".bytes
  expect keyboard.patience() == forever
}

test "after a paste that has lost its end, Esc only waits once" {
  var keyboard = Keyboard.new()
  _ = keyboard.push("\u{1b}[200~a", 0s)
  expect keyboard.push("\u{1b}", 1s).is_empty()
  expect keyboard.push([], 1s + keyboard.patience()) == "\u{1b}".bytes
  expect keyboard.push("\u{1b}", 2s) == "\u{1b}".bytes
}
