// What counts as a word, for completion.
import unicode

// These are inside names, paths, options and addresses.
const joiners = ascii_set("_-./@")

// These are punctuation when they come last.
const closers = ascii_set("-.")

pub fn is_part(character: Char) -> Bool {
  if Int(character) < 0x80 {
    byte = u8(Int(character))
    return byte.is_letter() or byte.is_digit() or joiners.has(byte)
  }

  unicode.category(character).label[0] is 'L' | 'M' | 'N'
}

// Returns the word in a run of characters that can be part of one.
pub fn in_run(run: Str) -> Str? {
  word = run.trim_end_chars(closers)
  if word.trim_chars(joiners).is_empty() { none } else { word }
}

pub fn split(text: Str) -> List<Str> {
  unicode.split_where(text, character => not is_part(character)).filter_map(run => in_run(run))
}

// The unfinished word at the end of the text.
pub fn stem(text: Str) -> Str { unicode.split_suffix_where(text, is_part).1 }
