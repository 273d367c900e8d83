// Works out what the child wants from its terminal's modes, and how to get a finished line through
// that terminal unchanged. The wrapper only reads the modes. Changing them, even for a moment,
// would race with the child's own changes.
import exec { ControlCharacter, TerminalModes }
import ./kernel_model

// Linux drops whatever is typed beyond this on one line.
const max_piece_bytes = 4095

// The kernel acts on these before it looks for a quote or the end of a line.
const editing_characters: List<ControlCharacter> = [
  :start,
  :stop,
  :intr,
  :quit,
  :susp,
  :erase,
  :kill,
  :werase,
]

const line_characters: List<ControlCharacter> = [:lnext, :rprnt, :eof, :eol, :eol2]

pub type Demand = lines | secret | keys

pub fn demand(modes: TerminalModes) -> Demand {
  claim (result == :lines) == (modes.has(:echo) and kernel_model.covers(modes))
  claim (result == :secret) == (modes.has(:icanon) and not modes.has(:echo))

  if not modes.has(:icanon) { return :keys }
  if not modes.has(:echo) { return :secret }
  if rewrites_input(modes) { :keys } else { :lines }
}

// No line can be sure to get through a terminal that's set up like this.
fn rewrites_input(modes: TerminalModes) -> Bool {
  lowers_case = (modes.input & 0x200) != 0     // iuclc, which has no TerminalFlag
  keeps_quotes = (modes.local & 0x10000) != 0  // extproc, which has none either
  modes.has(:istrip) or modes.has(:inlcr) or modes.has(:parmrk) or lowers_case or keeps_quotes
}

// The control characters are the usual ones, and Ctrl-V works. The other flags may be anything.
pub spec fn has_usual_keys(modes: TerminalModes) -> Bool {
  modes.characters == (TerminalModes {}).characters and modes.has(:iexten)
}

// A control character of 0 is turned off.
pub fn is_one_of(modes: TerminalModes, byte: u8, characters: [ControlCharacter]) -> Bool {
  byte != 0 and characters.any(which => modes.character(which) == byte)
}

pub fn is_signal(modes: TerminalModes, byte: u8) -> Bool {
  modes.has(:isig) and is_one_of(modes, byte, [:intr, :quit, :susp])
}

pub fn find_signal(modes: TerminalModes, typed: [u8]) -> Size? {
  typed.find_where(byte => is_signal(modes, byte))
}

// Whether one of these keys may make a child leave its prompt, even if it reads them for itself.
pub fn may_interrupt(modes: TerminalModes, typed: [u8]) -> Bool {
  typed.any(byte => is_one_of(modes, byte, [:intr, :quit, :susp, :eof]))
}

pub fn is_flow_control(modes: TerminalModes, byte: u8) -> Bool {
  modes.has(:ixon) and is_one_of(modes, byte, [:start, :stop])
}

pub fn ends_line(modes: TerminalModes, byte: u8) -> Bool {
  byte is '\r' | '\n' or is_one_of(modes, byte, [:eof, :eol, :eol2]) or is_signal(modes, byte)
}

// Otherwise the child can't read a line until it gets an LF.
pub fn ends_line_at_return(modes: TerminalModes) -> Bool {
  modes.has(:icrnl) and not modes.has(:igncr)
}

fn is_taken_first(modes: TerminalModes, byte: u8) -> Bool {
  byte == '\r' or is_one_of(modes, byte, editing_characters)
}

fn needs_quote(modes: TerminalModes, byte: u8) -> Bool {
  byte == '\n' or is_taken_first(modes, byte) or is_one_of(modes, byte, line_characters)
}

// The byte, usually Ctrl-V, after which the next one stands for itself.
fn quote_byte(modes: TerminalModes) -> u8? {
  byte = modes.character(:lnext)
  if byte != 0 and modes.has(:iexten) and not is_taken_first(modes, byte) { byte } else { none }
}

fn is_free(modes: TerminalModes, byte: u8) -> Bool {
  not is_taken_first(modes, byte) and not is_one_of(modes, byte, [:lnext, :rprnt])
}

// The byte, usually Ctrl-D, that passes an unfinished line to the reader without adding to it. With
// no such line, it ends the input.
pub fn push_byte(modes: TerminalModes) -> u8? {
  byte = modes.character(:eof)
  if byte != 0 and byte != '\n' and is_free(modes, byte) { byte } else { none }
}

// The byte, usually Ctrl-Q, that lets output go on.
fn start_byte(modes: TerminalModes) -> u8? {
  byte = modes.character(:start)
  if byte != 0 { byte } else { none }
}

// Returns what to write to the terminal so that the child reads this line and a line feed. Returns
// none if the child has turned off a control character that this line would need.
pub fn encode(line: [u8], modes: TerminalModes) -> List<u8>? {
  claim if result is some(bytes) { kernel_model.reads_exactly(modes, bytes, line + ['\n']) }
  claim if has_usual_keys(modes) { result is not none }

  if not is_free(modes, '\n') { return none }
  var bytes = List<u8>(), piece_size = 0
  for at, byte in line {
    invariant kernel_model.after(modes, bytes) == kernel_model.Outcome {
      stored: line[..at],
      terminal: kernel_model.Terminal { waiting: piece_size },
    }

    if piece_size == max_piece_bytes {
      bytes.push(try push_byte(modes))
      piece_size = 0
    }

    if needs_quote(modes, byte) { bytes.push(try quote_byte(modes)) }
    bytes.push(byte)
    piece_size += 1

    // A terminal that's full looks ahead for the stop character, and doesn't notice its quote.
    if modes.has(:ixon) and modes.character(:stop) == byte { bytes.push(try start_byte(modes)) }
  }

  bytes.push('\n')
  bytes
}
