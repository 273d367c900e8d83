// Counts the words of some lines.
import ./words

pub type Count = Int where it >= 1
pub type Tally { pub readonly counts: Map<Text, Count> = Map() }

pub spec fn count_in(line: Str, word: Str) -> Int {
  words.split(line).count(other => other == word)
}

pub fn Tally.new() -> Tally { Tally {} }

pub fn Tally.count(self, word: Str) -> Int { @counts.get(word) else 0 }

pub fn Tally.add(edit self, line: Str) {
  claim every word: Text {
    @count(word) == (old self).count(word) + count_in(line, word)
  }

  for word in words.split(line) {
    if edit @counts.get(word) is some(count) { count += 1 } else { @counts[word] = 1 }
  }
}

// Takes back this many of the times that the line was added.
pub fn Tally.remove(edit self, line: Str, times: Int) {
  claim every word: Text {
    @count(word) == (old self).count(word) - times * count_in(line, word)
  }

  if times == 0 { return }
  for word in words.split(line) {
    edit count = @counts.get(word) else panic("the line was added")
    if count == times { _ = @counts.swap_remove(word) } else { count -= times }
  }
}
