// Works out what a child may have made of the keys that were typed while echo was off.
import exec { TerminalModes }
import ./handover
import ./keys
import ./line { Line }

// There's no telling who applies a correction, if anyone does. So this returns the text as the
// terminal and as a child's own editor would have it, both before and after each run of erasing.
pub fn versions(typed: [u8], modes: TerminalModes) -> List<Text> {
  unmarked = keys.without_paste_marks(typed)
  by_terminal(unmarked, modes)
    + by_editor(unmarked, has_cursor: true)
    + by_editor(unmarked, has_cursor: false)
}

// The terminal knows no arrow keys, and takes their bytes for text.
pub fn by_terminal(typed: [u8], modes: TerminalModes) -> List<Text> {
  var found = List<Text>(), line = List<u8>(), is_quoting = false, was_erasing = false
  for byte in typed {
    if replace(edit is_quoting, false) {
      line.push(byte)
    } else if handover.is_flow_control(modes, byte) {
      continue
    } else if size_after_erasing(line, byte, modes) is some(size) {
      if not replace(edit was_erasing, true) { found.push(line.utf8_lossy()) }
      line.truncate(size)
      continue
    } else if modes.has(:iexten) and handover.is_one_of(modes, byte, [:lnext]) {
      is_quoting = true
    } else if handover.ends_line(modes, byte) {
      found.push(replace(edit line, []).utf8_lossy())
    } else {
      line.push(byte)
    }

    was_erasing = false
  }

  found + [line.utf8_lossy()]
}

// Returns none if the byte doesn't erase.
fn size_after_erasing(line: [u8], byte: u8, modes: TerminalModes) -> Size? {
  if handover.is_one_of(modes, byte, [:erase]) { return last_start(line, modes) }
  if handover.is_one_of(modes, byte, [:kill]) { return 0 }
  if not (modes.has(:iexten) and handover.is_one_of(modes, byte, [:werase])) { return none }
  var size = line.size, has_entered_word = false
  while size > 0 {
    start = last_start(line[..size], modes)
    if is_in_word(line[start]) { has_entered_word = true } else if has_entered_word { break }
    size = start
  }

  size
}

// Where the last character starts. Without iutf8, each byte is one.
fn last_start(line: [u8], modes: TerminalModes) -> Size {
  var start = max(line.size - 1, 0)
  while start > 0 and modes.has(:iutf8) and line[start] is 0x80..=0xbf { start -= 1 }
  start
}

// Linux reads a character's first byte as Latin-1.
fn is_in_word(byte: u8) -> Bool {
  byte.is_letter() or byte.is_digit() or byte is '_' | 0xc0..=0xd6 | 0xd8..=0xf6 | 0xf8..=0xff
}

fn by_editor(typed: [u8], has_cursor: Bool) -> List<Text> {
  var found = List<Text>(), line = Line {}, was_erasing = false, at = 0
  while keys.decode(typed[at..]) is some((key, size)) {
    match key {
      :text(text) => {
        found.push(text)
        line.insert(text)
      }
      :erase(motion) => {
        if not was_erasing { found.push(line.text()) }
        _ = line.erase(motion)
      }
      :move(motion) if has_cursor => line.move(motion)
      :enter => found.push(replace(edit line, Line {}).text())
      else => {}
    }

    was_erasing = key is :erase(_)
    at += size
  }

  found + [line.text()]
}
