// Tells prompts apart.
import unicode

const max_unmistakable_width = 40

// Prompts with the same name are one prompt. A number that stands alone is usually a counter or a
// time, as in "In [7]: ", while one that follows a letter is part of a name, as in "node7> ".
pub fn name(prompt: Str) -> Text {
  var name = "", is_in_name = false, is_in_number = false
  for character in prompt.trim().chars {
    is_counter = character.is_digit() and not is_in_name
    if not is_counter { name.push_char(character) } else if not is_in_number { name.push('0') }
    is_in_number = is_counter
    is_in_name = unicode.is_letter(character) or character.is_digit() and is_in_name
  }

  name
}

// Whether this looks so much like a prompt that it's safe to move before anyone has answered it.
pub fn is_unmistakable(prompt: Str) -> Bool {
  var rest = prompt.trim_end()
  rest.next_back() is some('>' | '$' | '#' | '❯' | '»')
    and not prompt.has('<')
    and unicode.display_width(prompt) <= max_unmistakable_width
}
