// Tells prompts apart.
import codec
import sha256
import unicode

const max_unmistakable_width = 40
const digits = ascii_set("0123456789")

// A hash of a prompt's name, since a prompt's own text may have something private in it.
pub type PromptId = distinct Text

// Lines that are entered where there's no prompt have the id of "".
pub fn id(prompt: Str) -> PromptId { PromptId(codec.hex(sha256.sha256(name(prompt))[..8])) }

// Prompts with the same name are one prompt. A number that stands alone is usually a counter or a
// time, as in "In [7]: ", while one that follows a letter is part of a name, as in "node7> ".
fn name(prompt: Str) -> Text {
  var name = "", is_in_name = false, is_in_number = false
  for character in prompt.trim().chars {
    is_counter = character.is_digit() and not is_in_name
    if not is_counter { name.push_char(character) } else if not is_in_number { name.push('0') }
    is_in_number = is_counter
    is_in_name = unicode.is_letter(character) or character.is_digit() and is_in_name
  }

  name
}

pub fn are_one(prompt: Str, other: Str) -> Bool { name(prompt) == name(other) }

pub type Match = ends_at(Size) | too_short | differs

// Whether a row begins with this prompt, or with the same one at another count or time.
pub fn match_start(row: Str, prompt: Str) -> Match {
  var at = 0
  for byte in prompt.bytes {
    if byte.is_digit() {
      at = row.bytes.skip(at, digits)
      continue
    }

    if (row.get(at) else return :too_short) != byte { return :differs }
    at += 1
  }

  if are_one(row[..at], prompt) { :ends_at(at) } else { :differs }
}

// Whether this looks so much like a prompt that, even before anyone has answered it, it's the one
// to draw again beneath later output.
pub fn is_unmistakable(prompt: Str) -> Bool {
  var rest = prompt.trim_end()
  rest.next_back() is some('>' | '$' | '#' | '❯' | '»')
    and not prompt.has('<')
    and not has_stray_sign(prompt)
    and unicode.display_width(prompt) <= max_unmistakable_width
}

// A prompt's sign has a space after it or a name before it, unlike those of "Copying #" and "[==>".
fn has_stray_sign(prompt: Str) -> Bool {
  if prompt.contains("##") { return true }
  var rest = prompt
  if rest.next_back() == ' ' { return false }
  before = rest.next_back() else return prompt == "#"
  not (unicode.is_letter(before) or before.is_digit() or before is ')' | ']')
}
