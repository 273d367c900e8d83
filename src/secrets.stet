// Remembers the words that were typed while echo was off. They never reach the editor, but the
// child may print one back, and it mustn't become a completion that way. They're only in memory.
import exec { TerminalModes }
import unicode
import ./corrections
import ./words

// Hiding every word that contains something shorter would let a pager's "q" hide half of them.
const min_contained_bytes = 3

pub type Secrets {
  pub readonly typed: List<u8> = [],      // every byte, as it came
  pub readonly known: Set<Text> = Set(),  // each word, as `without_case` has it
  modes: TerminalModes = TerminalModes {},
  paused_at: Size = 0,
  finished_at: Size = 0,
}
  claim @finished_at <= @paused_at <= @typed.size

pub fn Secrets.new() -> Secrets { Secrets {} }

// A child may show a secret in capitals. Going through them also pairs ß with SS, and ı with I.
pub fn without_case(word: Str) -> Text { unicode.fold_full(unicode.upper(word)) }

pub fn Secrets.withhold(self, word: Str) -> Bool {
  claim if @known.has(without_case(word)) or @typed.contains(word) { result }

  folded = without_case(word)
  @known.has(folded)
    or @typed.contains(word)
    or @known.any(
      secret => secret.contains(folded)
        or secret.size >= min_contained_bytes and folded.contains(secret)
    )
}

pub fn Secrets.add(edit self, typed: [u8], modes: TerminalModes) {
  claim @typed == old @typed + typed
  claim every secret in old @known { @known.has(secret) }

  if modes != @modes { @pause() }
  @modes = modes
  @typed.extend(typed)
}

// Call this when echo is back on. The secret may have ended without an Enter, or it may go on,
// since some children turn echo off anew for each key.
pub fn Secrets.pause(edit self) {
  claim @typed == old @typed
  claim every secret in old @known { @known.has(secret) }

  @note_words_from(@paused_at)
  @paused_at = @typed.size
}

// Call this before acting on a key that was typed with echo on, which ends any secret.
pub fn Secrets.finish(edit self) {
  claim @typed == old @typed
  claim every secret in old @known { @known.has(secret) }

  @pause()
  @note_words_from(@finished_at)
  @finished_at = @typed.size
}

fn Secrets.note_words_from(edit self, start: Size) {
  if start == @typed.size { return }
  for version in corrections.versions(@typed[start..], @modes) {
    for word in words.split(version) { @known.add(without_case(word)) }
  }
}
