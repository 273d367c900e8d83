// Splits the child's output into text, control characters and escape sequences.
import ./keys { escape, is_control }

// A sequence that's still unfinished at this size, such as an image, isn't kept whole.
const max_unfinished_bytes = 4096

pub type Piece =
  | text(Str)
  | control(u8)
  | command(parameters: Str, name: u8)  // ESC [ parameters name
  | short_command(u8)                   // ESC name
  | other

// Whether a terminal marks pastes after this piece, if it has a say in that.
pub fn Piece.paste_mode(self) -> Bool? {
  match self {
    :short_command('c') => false  // a reset
    :command(parameters, 'h' | 'l') => {
      modes = try parameters.strip_prefix("?")
      if modes.split(';').has("2004") { self is :command(_, 'h') } else { none }
    }
    else => none
  }
}

// Returns the first piece and how many bytes it takes, or none if its last byte hasn't arrived.
pub fn scan(bytes: [u8]) -> (Piece, Size)? {
  claim if result is some((_, size)) { 1 <= size <= bytes.size }

  first = try bytes.first()
  if first == escape { return scan_sequence(bytes) }
  if first < 0x20 or first == 0x7f { return (:control(first), 1) }
  var size = 0
  while bytes.decode_char(size) is some((character, width)) and not is_control(character) {
    size += width
  }

  if size > 0 {
    return (:text(bytes[..size].utf8() else panic("it was just decoded")), size)
  }

  if bytes.trim_partial_char().is_empty() { none } else { (:other, 1) }
}

// If an unfinished sequence is too long to keep, returns a short one that will end where it does.
pub fn abridge(unfinished: [u8]) -> List<u8>? {
  if unfinished.size < max_unfinished_bytes { return none }
  var start = copy unfinished[..2]
  if unfinished.last() == escape { start.push(escape) }
  start
}

fn scan_sequence(bytes: [u8]) -> (Piece, Size)? {
  claim if result is some((_, size)) { 1 <= size <= bytes.size }

  var at = 2
  match try bytes.get(1) {
    '[' => {
      while (try bytes.get(at)) is 0x20..=0x3f { at += 1 }
      if bytes[at] is not 0x40..=0x7e { return (:other, at) }
      (:command(bytes[2..at].utf8() else panic("it's ASCII"), bytes[at]), at + 1)
    }

    // A string, such as a window title.
    ']' | 'P' | 'X' | '^' | '_' => {
      while (try bytes.get(at)) >= 0x20 { at += 1 }
      if bytes[at] == 0x07 { return (:other, at + 1) }
      if bytes[at] == escape and (try bytes.get(at + 1)) == '\\' {
        (:other, at + 2)
      } else {
        (:other, at)
      }
    }
    0x20..=0x2f => {
      while (try bytes.get(at)) is 0x20..=0x2f { at += 1 }
      (:other, if bytes[at] is 0x30..=0x7e { at + 1 } else { at })
    }
    0x30..=0x7e => (:short_command(bytes[1]), 2)
    else => (:other, 1)
  }
}
