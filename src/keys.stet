// Turns the bytes that a terminal sends into editing keys.

pub const escape: u8 = 0x1b

// A terminal that has been asked to puts these around a paste.
pub const paste_start = "\u{1b}[200~"
pub const paste_end = "\u{1b}[201~"

pub type Motion = left | right | word_left | word_right | start | end

pub type Key =
  | text(Text)
  | move(Motion)
  | erase(Motion)
  | undo
  | older
  | newer
  | search
  | cancel
  | forget
  | next_offer
  | previous_offer
  | clear_screen
  | start_paste
  | end_paste
  | enter
  | unbound

// Returns the first key and how many bytes it takes, or none if its last byte hasn't arrived. There
// is no timeout, so a slow link can't turn an arrow key into garbage. Esc is only a prefix.
pub fn decode(bytes: [u8]) -> (Key, Size)? {
  claim if result is some((_, size)) { 1 <= size <= bytes.size }
  claim if result is some((:enter, size)) { size == 1 and bytes[0] is '\r' | '\n' }
  claim if bytes.first() == '\r' { result == (:enter, 1) }

  first = try bytes.first()
  if first is '\r' | '\n' { return (:enter, 1) }
  if first == escape or is_control(Char(first)) and first < 0x80 {
    size = if first == escape { try sequence_size(bytes) } else { 1 }
    return (binding(bytes[..size].utf8_lossy()), size)
  }

  var text = "", size = 0
  while bytes.decode_char(size) is some((character, width)) and not is_control(character) {
    text.push_char(character)
    size += width
  }

  if size > 0 { return (:text(text), size) }
  if bytes.trim_partial_char().is_empty() { none } else { (:unbound, 1) }
}

pub fn is_control(character: Char) -> Bool { character is '\u{0}'..='\u{1f}' | '\u{7f}'..='\u{9f}' }

pub fn has_paste_mark(bytes: [u8]) -> Bool {
  bytes.contains(paste_start) or bytes.contains(paste_end)
}

// Whether a paste is still going on after these keys.
pub fn is_pasting_after(bytes: [u8], was_pasting: Bool) -> Bool {
  var is_pasting = was_pasting, at = 0
  while decode(bytes[at..]) is some((key, size)) {
    if key is :start_paste | :end_paste { is_pasting = key == :start_paste }
    at += size
  }

  is_pasting
}

pub fn has_enter(bytes: [u8]) -> Bool { bytes.any(byte => byte is '\r' | '\n') }

pub fn without_paste_marks(take bytes: List<u8>) -> List<u8> {
  claim if not has_paste_mark(bytes) { result == bytes }

  if has_paste_mark(bytes) { bytes.replace(paste_start, "").replace(paste_end, "") } else { bytes }
}

// Takes out each Esc, or longer start of a sequence, that never became a key. One at the end stays
// if nothing has come `next` yet, or if that makes it a paste's start mark.
pub fn without_half_keys(bytes: [u8], next: [u8] = []) -> List<u8> {
  var kept = List<u8>(), at = 0
  while decode(bytes[at..]) is some((_, size)) {
    key = bytes[at..at + size]
    if key[0] != escape or sequence_size(key) is not none { kept.extend(key) }
    at += size
  }

  end = bytes[at..]
  if end.first() != escape or next.is_empty() or concat([end, next]).starts_with(paste_start) {
    kept.extend(end)
  }

  kept
}

fn sequence_size(bytes: [u8]) -> Size? {
  claim if result is some(size) { 1 <= size <= bytes.size }

  second = try bytes.get(1)
  if second is not '[' | 'O' {
    return if second is 0x08 | 0x20..=0x7f { 2 } else { 1 }
  }

  // The Linux console's function keys have a second bracket.
  var at = if bytes.get(2) == '[' { 3 } else { 2 }
  while (try bytes.get(at)) is 0x20..=0x3f { at += 1 }
  if bytes[at] is 0x40..=0x7e { at + 1 } else { at }
}

fn binding(sequence: Str) -> Key {
  if sequence == paste_start { return :start_paste }
  if sequence == paste_end { return :end_paste }
  match sequence {
    "\u{2}" | "\u{1b}[D" | "\u{1b}OD" => :move(:left)   // Ctrl-B
    "\u{6}" | "\u{1b}[C" | "\u{1b}OC" => :move(:right)  // Ctrl-F
    "\u{1b}b" | "\u{1b}[1;5D" | "\u{1b}[1;3D" => :move(:word_left)
    "\u{1b}f" | "\u{1b}[1;5C" | "\u{1b}[1;3C" => :move(:word_right)
    "\u{1}" | "\u{1b}[H" | "\u{1b}OH" | "\u{1b}[1~" | "\u{1b}[7~" => :move(:start)  // Ctrl-A
    "\u{5}" | "\u{1b}[F" | "\u{1b}OF" | "\u{1b}[4~" | "\u{1b}[8~" => :move(:end)    // Ctrl-E
    "\u{7f}" | "\u{8}" => :erase(:left)                                             // Backspace
    "\u{4}" | "\u{1b}[3~" => :erase(:right)                                         // Ctrl-D
    "\u{17}" | "\u{1b}\u{7f}" | "\u{1b}\u{8}" => :erase(:word_left)                 // Ctrl-W
    "\u{1b}d" | "\u{1b}[3;5~" => :erase(:word_right)
    "\u{15}" => :erase(:start)                    // Ctrl-U
    "\u{b}" => :erase(:end)                       // Ctrl-K
    "\u{1f}" => :undo                             // Ctrl-_ or Ctrl-/
    "\u{10}" | "\u{1b}[A" | "\u{1b}OA" => :older  // Ctrl-P
    "\u{e}" | "\u{1b}[B" | "\u{1b}OB" => :newer   // Ctrl-N
    "\u{12}" => :search                           // Ctrl-R
    "\u{7}" => :cancel                            // Ctrl-G
    "\u{18}" => :forget                           // Ctrl-X
    "\u{c}" => :clear_screen                      // Ctrl-L
    "\t" => :next_offer
    "\u{1b}[Z" => :previous_offer  // Shift-Tab
    else => :unbound
  }
}
