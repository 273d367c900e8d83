fn after_typing(typed: Str) -> Secrets {
  var secrets = Secrets.new()
  for byte in typed.bytes { secrets.add([byte], TerminalModes {}) }
  secrets.finish()
  secrets
}

test "a secret is withheld however it was typed" {
  typed = each("hünter2\r", "hünter2", "hünx\u{7f}ter2\r", "oops\u{15}hünter2\r", "my hünter2!\r")
  expect after_typing(typed).withhold(each("hünter2", "ter2", "token-hünter2"))
}

test "a secret is withheld whoever corrects it" {
  typed = each(
    "hunter3 x\u{17}\u{7f}\u{7f}2\r",
    "huntex\u{1b}[D\u{7f}\u{7f}\u{7f}\u{7f}r2\r",
    "hu\u{13}nt\u{11}er\u{16}2\r",
    "huner2\u{2}\u{2}\u{2}t\r",
    "hu\u{2}nt\u{2}er\u{2}2\r",
  )
  expect after_typing(typed).withhold(each("hunter2", "token-hunter2"))
}

expect after_typing("hunter2{"\u{7f}".repeat(7)}x\r").withhold("hunter2")
expect after_typing("straße\r").withhold("STRASSE")
expect after_typing("ışık\r").withhold("IŞIK")
expect not after_typing("hunter2\r").withhold("hungry")
expect not after_typing("q").withhold("quit")
expect after_typing("\u{1b}[123456\r").withhold("123456")
