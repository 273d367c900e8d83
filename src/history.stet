// The lines that have been entered, kept apart by the prompt that they were entered at.
import ./prompts { PromptId }
import ./tally { Tally }

const no_words = Tally.new()

pub data Entry { prompt: PromptId, line: Text }

pub type Limit = Int where 1 <= it <= 1_000_000

// Returns each prompt's newest lines, in the order that they came.
pub fn newest(entries: [Entry], limit: Limit) -> List<Entry> {
  var counts = Map<PromptId, Int>(), kept = List<Entry>()
  for entry in reverse entries {
    counts.increment(entry.prompt)
    if counts[entry.prompt] <= limit { kept.push(entry) }
  }

  kept.reverse()
  kept
}

pub fn without(entries: [Entry], line: Str) -> List<Entry> {
  claim every entry in result { entry.line != line }
  claim every entry in entries { entry.line == line or result.has(entry) }

  entries.filter(entry => entry.line != line)
}

// A line that contains any of these texts isn't recorded.
pub data Filter { texts: List<List<u8>> = [] }

pub fn Filter.keeps_out(self, line: Str) -> Bool {
  @texts.any(text => line.bytes.lower_ascii().contains(text.lower_ascii()))
}

// One prompt's history. Its words are counted as they come, so that Tab needn't split every line.
type Log { lines: List<Text> = [], words: Tally = Tally.new() }
  claim every word: Text {
    @words.count(word) == @lines.sum(line => tally.count_in(line, word))
  }

fn Log.add(edit self, line: Str) {
  @lines.push(line)
  @words.add(line)
}

fn Log.count(self, line: Str) -> Int { @lines.count(other => other == line) }

fn Log.forget(edit self, line: Str) {
  proof count_without(@lines, line)
  @words.remove(line, @count(line))
  @lines.retain(other => other != line)
}

proof fn count_without(lines: [Text], line: Str) {
  claim every word: Text {
    lines.filter(other => other != line).sum(other => tally.count_in(other, word))
      == lines.sum(other => tally.count_in(other, word))
        - lines.count(other => other == line) * tally.count_in(line, word)
  }

  if not lines.is_empty() { count_without(lines[..lines.size - 1], line) }
}

pub type History { logs: Map<PromptId, Log> = Map() }

pub fn History.new() -> History { History {} }

// Oldest first.
pub fn History.at(self, prompt: PromptId) -> [Text] {
  if @logs.get(prompt) is some(log) { log.lines } else { [] }
}

pub fn History.words_at(self, prompt: PromptId) -> read Tally {
  // They're the words of the lines that this prompt has now, and no others.
  claim every word: Text {
    result.counts.has(word) == any line in @at(prompt) { tally.count_in(line, word) > 0 }
  }

  if @logs.get(prompt) is some(log) { log.words } else { no_words }
}

// Adds a line unless it's blank or repeats the last one, and returns whether it did.
pub fn History.add(edit self, prompt: PromptId, line: Str) -> Bool {
  claim result == (not line.is_blank() and (old self).at(prompt).last() != line)
  claim @at(prompt) == if result { (old self).at(prompt) + [line] } else { (old self).at(prompt) }
  claim every other: PromptId {
    if other != prompt { @at(other) == (old self).at(other) }
  }

  if line.is_blank() or @at(prompt).last() == line { return false }
  @logs.get_or_insert(prompt, Log {}).add(line)
  true
}

// How many copies of the line there are, under all prompts.
pub fn History.count(self, line: Str) -> Int { @logs.map((_, log) => log.count(line)).sum() }

pub fn History.forget(edit self, line: Str) {
  claim every prompt: PromptId {
    @at(prompt) == (old self).at(prompt).filter(other => other != line)
  }

  for _, edit log in @logs { log.forget(line) }
}
