// Keeps a paste's end mark in one piece, wherever the reads end. Half of one couldn't be told from
// keys that have to go to the child at once.
import ./keys { paste_end }

// If the rest of a mark hasn't come by then, the paste has lost its end and this was the Esc key.
const mark_wait = 500ms

pub type Keyboard {
  is_pasting: Bool = false,
  recent: List<u8> = [],  // the last bytes that were read, which may be the start of a mark
  held: List<u8> = [],
  last_read: Duration = 0s,
}

pub fn Keyboard.new() -> Keyboard { Keyboard {} }

// How long until `push` may return more, even if nothing is read.
pub fn Keyboard.patience(self) -> Duration {
  if @held.is_empty() { forever } else { mark_wait }
}

// Returns the keys that can be acted on. Call this in every round, even if nothing was read.
pub fn Keyboard.push(edit self, read: [u8], now: Duration) -> List<u8> {
  // No key is lost or changed. Only the start of an end mark waits, in a paste, and not for long.
  claim result + @held == old @held + read
  claim @held.is_empty()
    or @is_pasting and paste_end.bytes.starts_with(@held) and now - @last_read < mark_wait

  if not read.is_empty() {
    seen = concat([@recent, read])
    @is_pasting = keys.is_pasting_after(seen, @is_pasting)
    @recent = copy seen.last_items(paste_end.size - 1)
    @last_read = now
  } else if not @held.is_empty() and now - @last_read >= mark_wait {
    @is_pasting = false
  }

  var ready = replace(edit @held, [])
  ready.extend(read)
  if @is_pasting
      and ready.find_last(keys.escape) is some(at)
      and paste_end.bytes.starts_with(ready[at..]) {
    @held = ready.split_off(at)
  }

  ready
}
