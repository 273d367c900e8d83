// A line of text with a cursor in it.
must only panic explicitly

import unicode
import ./keys { Motion }

// Each side of the cursor is a Text, which is always whole UTF-8. So the cursor can't be inside a
// character, and the `must` line above proves that no edit tries to put it there.
pub data Line { before: Text = "", after: Text = "" }

pub fn Line.text(self) -> Text { @before + @after }

pub fn Line.is_empty(self) -> Bool { @before.is_empty() and @after.is_empty() }

pub fn Line.insert(edit self, text: Str) {
  claim @before == old @before + text and @after == old @after

  @before.add(text)
}

pub fn Line.move(edit self, motion: Motion) {
  claim @before.bytes + @after.bytes == old @before.bytes + old @after.bytes

  passed = @erase(motion)
  if is_backward(motion) { @after = passed + @after } else { @before.add(passed) }
}

// Removes the text that the motion would pass over, and returns it.
pub fn Line.erase(edit self, motion: Motion) -> Text {
  claim @before.bytes + result.bytes + @after.bytes == old @before.bytes + old @after.bytes
  claim if is_backward(motion) { @after == old @after } else { @before == old @before }

  at = match motion {
    :left => unicode.grapheme_start(@before, @before.size - 1)
    :word_left => last_word_start(@before)
    :start => 0
    :right => unicode.first_graphemes(@after, 1).size
    :word_right => first_word_end(@after)
    :end => @after.size
  }

  if is_backward(motion) {
    removed: Text = @before[at..]
    @before.truncate(at)
    removed
  } else {
    removed: Text = @after[..at]
    @after = copy @after[at..]
    removed
  }
}

fn is_backward(motion: Motion) -> Bool { motion is :left | :word_left | :start }

// Words are made of whole graphemes, so that a letter is never parted from its accent.
fn is_in_word(grapheme: Str) -> Bool {
  var rest = grapheme
  rest.next_char() is some(first)
    and (first == '_' or unicode.is_letter(first) or unicode.is_digit(first))
}

fn last_word_start(text: Str) -> Size {
  claim result <= text.size and text.is_boundary(result)

  var at = text.size, has_entered_word = false
  while at > 0 {
    start = unicode.grapheme_start(text, at - 1)
    if is_in_word(text[start..]) { has_entered_word = true } else if has_entered_word { break }
    at = start
  }

  at
}

fn first_word_end(text: Str) -> Size {
  claim result <= text.size and text.is_boundary(result)

  var at = 0, has_entered_word = false
  while at < text.size {
    grapheme = unicode.first_graphemes(text[at..], 1)
    if is_in_word(grapheme) { has_entered_word = true } else if has_entered_word { break }
    at += grapheme.size
  }

  at
}
