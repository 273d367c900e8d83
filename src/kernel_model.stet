// What Linux does with the bytes that are typed at a terminal that reads lines, from termios(3).
// Only claims use this. It takes each control character to be active whatever the flags say, and
// leaves out the modes that rewrite input, in which the wrapper doesn't edit.
import exec { ControlCharacter, TerminalModes }

pub spec data Terminal {
  stored: List<u8> = [],  // all that the child has been given or will be
  waiting: Int = 0,       // how much of that it can't read until the line ends
  is_quoting: Bool = false,
  has_acted: Bool = false,  // a byte was lost, or made an edit, a signal or an end of file
}

spec fn means(modes: TerminalModes, byte: u8, which: ControlCharacter) -> Bool {
  byte != 0 and modes.character(which) == byte
}

spec fn store(terminal: Terminal, byte: u8) -> Terminal {
  Terminal {
    stored: terminal.stored + [byte],
    waiting: terminal.waiting + 1,
    has_acted: terminal.has_acted or terminal.waiting >= 4095,
  }
}

spec fn receive(modes: TerminalModes, terminal: Terminal, byte: u8) -> Terminal {
  acted = Terminal { ..terminal, has_acted: true }
  if terminal.is_quoting { return store(terminal, byte) }
  if means(modes, byte, :start) or means(modes, byte, :stop) { return acted }
  if means(modes, byte, :intr) or means(modes, byte, :quit) or means(modes, byte, :susp) {
    return acted
  }

  if byte == '\r' { return acted }
  if means(modes, byte, :erase) or means(modes, byte, :kill) or means(modes, byte, :werase) {
    return acted
  }

  if means(modes, byte, :lnext) {
    return if modes.has(:iexten) { Terminal { ..terminal, is_quoting: true } } else { acted }
  }

  if means(modes, byte, :rprnt) { return acted }
  if byte == '\n' {
    return Terminal { ..terminal, stored: terminal.stored + [byte], waiting: 0 }
  }

  if means(modes, byte, :eof) {
    return if terminal.waiting > 0 { Terminal { ..terminal, waiting: 0 } } else { acted }
  }

  if means(modes, byte, :eol) or means(modes, byte, :eol2) { return acted }
  store(terminal, byte)
}

pub spec fn after(modes: TerminalModes, typed: [u8]) -> Terminal {
  last = typed.last() else return Terminal {}
  receive(modes, after(modes, typed[..typed.size - 1]), last)
}

// Whether typing these bytes lets the child read all of `wanted`, and does nothing else.
pub spec fn reads_exactly(modes: TerminalModes, typed: [u8], wanted: [u8]) -> Bool {
  after(modes, typed) == Terminal { stored: wanted }
}
