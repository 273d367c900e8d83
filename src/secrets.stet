// Remembers the words that were typed while echo was off. They never reach the editor, but the
// child may print one back, and it mustn't become a completion that way. They're only in memory.
import ./keys
import ./words

// Hiding every word that contains something shorter would let a pager's "q" hide half of them.
const min_contained_bytes = 3

pub type Secrets {
  pub readonly typed: List<u8> = [],  // every byte, as it came
  pub readonly known: Set<Text> = Set(),
  line: Text = "",
  is_erasing: Bool = false,
  unfinished_key: List<u8> = [],
}

pub fn Secrets.new() -> Secrets { Secrets {} }

pub fn Secrets.withhold(self, word: Str) -> Bool {
  claim if @known.has(word) or @typed.contains(word) { result }

  @known.has(word)
    or @typed.contains(word)
    or @known.any(
      secret => secret.contains(word)
        or secret.size >= min_contained_bytes and word.contains(secret)
    )
}

// A correction may or may not be applied by the child, so the text counts both before and after it.
pub fn Secrets.add(edit self, typed: [u8]) {
  claim @typed == old @typed + typed
  claim every secret in old @known { @known.has(secret) }

  @typed.extend(typed)
  @unfinished_key.extend(typed)
  var at = 0
  while keys.decode(@unfinished_key[at..]) is some((key, size)) {
    match key {
      :text(text) => @line.add(text)
      :erase(:left) => {
        if not @is_erasing { @note_line() }
        _ = @line.pop()
      }
      else => {
        @note_line()
        @line.clear()
      }
    }

    @is_erasing = key == :erase(:left)
    at += size
  }

  @unfinished_key.remove_range(0, at)
}

// Call this when echo is back on, to count what was typed without an Enter.
pub fn Secrets.finish(edit self) {
  claim @typed == old @typed
  claim every secret in old @known { @known.has(secret) }

  @note_line()
  @line.clear()
  @unfinished_key.clear()
}

fn Secrets.note_line(edit self) {
  for word in words.split(@line) { @known.add(word) }
}
