// Finds the terminal's echo of a signal key, such as ^C, among what the child has printed.
import exec { TerminalModes }
import ./handover

pub type KeyEchoes {
  letters: List<u8> = [],    // what follows the caret in each echo that has yet to come
  has_output: Bool = false,  // since the last of those keys
  follows_caret: Bool = false,
}

pub fn KeyEchoes.new() -> KeyEchoes { KeyEchoes {} }

// Call this for keys that go to the child's terminal as they are.
pub fn KeyEchoes.note_keys(edit self, sent: [u8], modes: TerminalModes) {
  if not (modes.has(:echo) and modes.has(:echoctl)) { return }
  for byte in sent {
    if byte is 0..0x20 | 0x7f and handover.is_one_of(modes, byte, [:intr, :quit, :susp]) {
      @letters.push(byte ^ 0x40)
      @has_output = false
    }
  }
}

// A signal drops the echo of one just before it, so by the next line some may never have come.
pub fn KeyEchoes.note_line(edit self) {
  if @has_output { self = KeyEchoes {} }
}

// Returns where the next echo starts and ends. A caret at the very end is taken for half of one.
pub fn KeyEchoes.next_in(edit self, printed: [u8]) -> (Size, Size)? {
  claim if result is some((start, end)) { start < end <= printed.size }

  if @letters.is_empty() or printed.is_empty() { return none }
  @has_output = true
  for at, byte in printed {
    if replace(edit @follows_caret, byte == '^') and @letters.find(byte) is some(index) {
      _ = @letters.remove(index)
      return (max(at - 1, 0), at + 1)
    }
  }

  if @follows_caret { (printed.size - 1, printed.size) } else { none }
}
