fn without(flags: [exec.TerminalFlag]) -> TerminalModes {
  var modes = TerminalModes {}
  modes.set(flags, false)
  modes
}

expect demand(TerminalModes {}) == :lines
expect demand(without([:echo])) == :secret
expect demand(without([:icanon])) == :keys
expect demand(without([:icanon, :echo])) == :keys

test "a terminal that rewrites its input gets no editing" {
  var modes = TerminalModes {}
  modes.set([each(:istrip, :inlcr, :parmrk)], true)
  expect demand(modes) == :keys
}

expect demand(TerminalModes { local: TerminalModes {}.local | 0x10000 }) == :keys  // extproc

expect encode("é\tx", TerminalModes {}) == "é\tx\n".bytes

test "a character that the terminal would act on is quoted, or else the line is refused" {
  var modes = TerminalModes {}
  modes.set_character(:erase, '#')
  expect encode("a#b", modes) == "a\u{16}#b\n".bytes
  modes.set([:iexten], false)
  expect encode("a#b", modes) is none
  expect encode("ab", modes) == "ab\n".bytes
}

test "a long line goes in pieces, or else is refused" {
  var modes = TerminalModes {}
  full = "x".repeat(4095)
  expect encode(full, modes) == "{full}\n".bytes
  expect encode("{full}y", modes) == "{full}\u{4}y\n".bytes
  modes.set_character(:eof, 0)
  expect encode("{full}y", modes) is none
}

test "output is started again after a stop character in a line" {
  var modes = TerminalModes {}
  modes.set_character(:stop, '#')
  expect encode("a#b", modes) == "a\u{16}#\u{11}b\n".bytes
  modes.set_character(:start, 0)
  expect encode("a#b", modes) is none
}
