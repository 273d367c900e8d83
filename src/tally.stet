// Counts the words of some lines.
import ./words

pub type Tally { pub readonly counts: Map<Text, Int> = Map() }

pub fn Tally.new() -> Tally { Tally {} }

pub fn Tally.count(self, word: Str) -> Int { @counts.get(word) else 0 }

pub fn Tally.add(edit self, line: Str) {
  for word in words.split(line) { @counts.increment(word) }
}

// Takes back this many of the times that the line was added.
pub fn Tally.remove(edit self, line: Str, times: Int) {
  if times == 0 { return }
  for word in words.split(line) {
    edit count = @counts.get(word) else panic("the line was added")
    count -= times
    if count == 0 { _ = @counts.swap_remove(word) }
  }
}
