// What Linux does with the bytes that are typed at a terminal that reads lines, from termios(3).
// Only claims and test/kernel.stet use this, and that script sets it beside the real kernel. Where
// the flags might turn a control character off, it assumes the worst.
import exec { ControlCharacter, TerminalModes }

const max_waiting = 4095

type Waiting = Int where 0 <= it <= max_waiting

pub data Terminal {
  waiting: Waiting = 0,  // how many stored bytes the child can't read until the line ends
  is_quoting: Bool = false,
  may_have_stopped: Bool = false,  // the child's output
  has_acted: Bool = false,         // a byte was lost, or made an edit, a signal or an end of file
}

// The model leaves out the modes that rewrite input, and extproc, in which no byte is special.
pub spec fn covers(modes: TerminalModes) -> Bool {
  modes.has(:icanon)
    and not (modes.has(:istrip) or modes.has(:inlcr) or modes.has(:parmrk))
    and (modes.input & 0x200) == 0    // iuclc
    and (modes.local & 0x10000) == 0  // extproc
}

fn means(modes: TerminalModes, byte: u8, which: ControlCharacter) -> Bool {
  byte != 0 and modes.character(which) == byte
}

fn store(terminal: Terminal) -> (Terminal, Bool) {
  if terminal.waiting == max_waiting { return (Terminal { ..terminal, has_acted: true }, false) }
  (Terminal { ..terminal, waiting: terminal.waiting + 1, is_quoting: false }, true)
}

// Returns the terminal after this byte, and whether the byte is stored for the child to read.
fn receive(modes: TerminalModes, before: Terminal, byte: u8) -> (Terminal, Bool) {
  // A terminal that's full looks ahead for the stop character, even if it's quoted or set to 0.
  may_stop = modes.has(:ixon) and modes.character(:stop) == byte
  terminal = Terminal { ..before, may_have_stopped: before.may_have_stopped or may_stop }
  acted = (Terminal { ..terminal, has_acted: true }, false)
  if terminal.is_quoting { return store(terminal) }
  if modes.has(:ixon) and means(modes, byte, :start) {
    return (Terminal { ..terminal, may_have_stopped: false }, false)
  }

  if means(modes, byte, :start) or means(modes, byte, :stop) { return acted }
  if means(modes, byte, :intr) or means(modes, byte, :quit) or means(modes, byte, :susp) {
    return acted
  }

  if byte == '\r' { return acted }
  if means(modes, byte, :erase) or means(modes, byte, :kill) or means(modes, byte, :werase) {
    return acted
  }

  if means(modes, byte, :lnext) {
    return if modes.has(:iexten) {
      (Terminal { ..terminal, is_quoting: true }, false)
    } else {
      acted
    }
  }

  if means(modes, byte, :rprnt) { return acted }
  if byte == '\n' { return (Terminal { ..terminal, waiting: 0 }, true) }
  if means(modes, byte, :eof) {
    return if terminal.waiting > 0 { (Terminal { ..terminal, waiting: 0 }, false) } else { acted }
  }

  if means(modes, byte, :eol) or means(modes, byte, :eol2) { return acted }
  store(terminal)
}

// `stored` is all that the child has been given or will be.
pub spec data Outcome { stored: List<u8> = [], terminal: Terminal = Terminal {} }

pub spec fn after(modes: TerminalModes, typed: [u8]) -> Outcome {
  last = typed.last() else return Outcome {}
  before = after(modes, typed[..typed.size - 1])
  (terminal, is_stored) = receive(modes, before.terminal, last)
  Outcome { stored: if is_stored { before.stored + [last] } else { before.stored }, terminal }
}

// Whether typing these bytes lets the child read all of `wanted`, and does nothing else.
pub spec fn reads_exactly(modes: TerminalModes, typed: [u8], wanted: [u8]) -> Bool {
  after(modes, typed) == Outcome { stored: wanted }
}

// Whether this byte, typed between lines, is a signal, flow control or the end of the input, and
// leaves nothing behind that could become part of the next line.
pub spec fn is_command(modes: TerminalModes, byte: u8) -> Bool {
  (terminal, is_stored) = receive(modes, Terminal {}, byte)
  is_signal = modes.has(:isig) and (means(modes, byte, :intr) or means(modes, byte, :quit))
  is_flow_control = modes.has(:ixon) and (means(modes, byte, :start) or means(modes, byte, :stop))
  (is_signal or is_flow_control or means(modes, byte, :eof))
    and not is_stored
    and not terminal.is_quoting
}

// Works out `after` for a test, which can't call a spec function.
pub fn predict(modes: TerminalModes, typed: [u8]) -> (List<u8>, Terminal) {
  claim after(modes, typed) == Outcome { stored: result.0, terminal: result.1 }

  var stored = List<u8>(), terminal = Terminal {}
  for at, byte in typed {
    invariant after(modes, typed[..at]) == Outcome { stored, terminal }

    (next, is_stored) = receive(modes, terminal, byte)
    if is_stored { stored.push(byte) }
    terminal = next
  }

  (stored, terminal)
}
