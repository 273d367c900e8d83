// The lines that have been entered, kept apart by the prompt that they were entered at.
import ./prompts { PromptId }

pub data Entry { prompt: PromptId, line: Text }

// A line that contains any of these texts isn't recorded.
pub data Filter { texts: List<List<u8>> = [] }

pub fn Filter.keeps_out(self, line: Str) -> Bool {
  @texts.any(text => line.bytes.lower_ascii().contains(text.lower_ascii()))
}

pub type History { lines: Map<PromptId, List<Text>> = Map() }

pub fn History.new() -> History { History {} }

// Oldest first.
pub fn History.at(self, prompt: PromptId) -> [Text] {
  if @lines.get(prompt) is some(lines) { lines } else { [] }
}

// Adds a line unless it's blank or repeats the last one, and returns whether it did.
pub fn History.add(edit self, prompt: PromptId, line: Str) -> Bool {
  claim result == (not line.is_blank() and (old self).at(prompt).last() != line)
  claim @at(prompt) == if result { (old self).at(prompt) + [line] } else { (old self).at(prompt) }
  claim every other: PromptId {
    if other != prompt { @at(other) == (old self).at(other) }
  }

  if line.is_blank() or @at(prompt).last() == line { return false }
  @lines.get_or_insert(prompt, []).push(line)
  true
}
