// The words that the child has printed, and how much each has been used.
import unicode
import ./output
import ./secrets { Secrets, without_case }
import ./words

// These keep a child that prints without end from using up memory.
const max_words = 200_000
const max_word_bytes = 256

// Nobody would press Tab more often than this.
const max_offers = 100

data Sightings { count: Int = 0, last: Int = 0 }

pub type Vocabulary {
  printed: Map<Text, Sightings> = Map(),
  uses: Map<Text, Int> = Map(),    // how often the user has entered each word
  echoes: Map<Text, Int> = Map(),  // entered words that the terminal has yet to echo
  words_read: Int = 0,
  capacity: Size = max_words,
  unfinished_piece: List<u8> = [],
  unfinished_word: Text? = "",  // none in a word that isn't being kept
}

pub fn Vocabulary.new() -> Vocabulary { Vocabulary {} }

pub fn Vocabulary.read(edit self, printed: [u8]) {
  bytes = concat([@unfinished_piece, printed])
  var at = 0
  while output.scan(bytes[at..]) is some((piece, size)) {
    match piece {
      :text(text) => @read_text(text)
      :command(_, 'm') => {}  // A word may change color halfway.
      else => @end_word()
    }

    at += size
  }

  @unfinished_piece = output.abridge(bytes[at..]) else copy bytes[at..]
}

// Call this in place of `read` for output that mustn't be learned from.
pub fn Vocabulary.skip(edit self, printed: [u8]) {
  @unfinished_piece.clear()
  @unfinished_word = if printed.ends_with("\n") { "" } else { none }
}

fn Vocabulary.read_text(edit self, text: Str) {
  for index, run in unicode.split_where(text, character => not words.is_part(character)) {
    if index > 0 { @end_word() }
    edit word = @unfinished_word else continue
    if word.size + run.size > max_word_bytes { @unfinished_word = none } else { word.add(run) }
  }
}

fn Vocabulary.end_word(edit self) {
  run = replace(edit @unfinished_word, "") else return
  word = words.in_run(run) else return
  if edit @echoes.get(word) is some(count) {
    count -= 1
    if count == 0 { _ = @echoes.swap_remove(word) }
    return
  }

  @words_read += 1
  edit sightings = @printed.get_or_insert(word, Sightings {})
  sightings = Sightings { count: sightings.count + 1, last: @words_read }
  if @printed.size > @capacity + @uses.size { @forget_stale_words() }
}

// Keeps the words that were printed last, and any that has been used.
fn Vocabulary.forget_stale_words(edit self) {
  times = @printed.map((_, sightings) => sightings.last).sorted()
  cutoff = times[times.size - 1 - @capacity / 2]
  @printed.retain((word, sightings) => sightings.last > cutoff or @uses.has(word))
}

pub fn Vocabulary.note_use(edit self, line: Str) {
  for word in words.split(line) { @uses.increment(word) }
}

// Takes back this many of the line's uses.
pub fn Vocabulary.forget_uses(edit self, line: Str, times: Int) {
  if times == 0 { return }
  for word in words.split(line) {
    edit count = @uses.get(word) else panic("each use was noted")
    count -= times
    if count == 0 { _ = @uses.swap_remove(word) }
  }
}

// The line will come back as output. It wasn't the child that printed it, and it may have typos.
pub fn Vocabulary.expect_echo(edit self, line: Str) {
  @end_word()
  for word in words.split(line) { @echoes.increment(word) }
}

fn Vocabulary.use_count(self, word: Str) -> Int { @uses.get(word) else 0 }

// Returns the words that could finish the stem, best first.
pub fn Vocabulary.offers(self, stem: Str, secrets: Secrets) -> List<Text> {
  claim every word in result { @printed.has(word) and word.starts_with(stem) }
  claim every word in result {
    not secrets.known.has(without_case(word)) and not secrets.typed.contains(word)
  }

  var candidates = List<(Int, Int, Text)>()
  for word, sightings in @printed {
    if word.size > stem.size and word.starts_with(stem) {
      candidates.push((-@use_count(word), -sightings.count, word))
    }
  }

  candidates.sort()
  var offers = List<Text>()
  for (_, _, word) in candidates {
    if offers.size == max_offers { break }
    if not secrets.withhold(word) { offers.push(word) }
  }

  offers
}
