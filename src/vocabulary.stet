// The words that the child has printed, how much each word has been used, and which to offer.
import unicode
import ./output
import ./secrets { Secrets, without_case }
import ./tally { Tally }
import ./words

// These keep a child that prints without end from using up memory.
const max_words = 200_000
const max_word_bytes = 256

// Nobody would press Tab more often than this.
const max_offers = 100

data Sightings { count: Int = 0, last: Int = 0 }

pub type Vocabulary {
  printed: Map<Text, Sightings> = Map(),
  uses: Tally = Tally.new(),       // how often the user has entered each word
  echoes: Map<Text, Int> = Map(),  // entered words that the terminal has yet to echo
  words_read: Int = 0,
  capacity: Size = max_words,
  unfinished_piece: List<u8> = [],
  unfinished_word: Text? = "",  // none in a word that isn't being kept
}

pub fn Vocabulary.new() -> Vocabulary { Vocabulary {} }

pub fn Vocabulary.read(edit self, printed: [u8]) {
  bytes = concat([@unfinished_piece, printed])
  var at = 0
  while output.scan(bytes[at..]) is some((piece, size)) {
    match piece {
      :text(text) => @read_text(text)
      :command(_, 'm') => {}  // A word may change color halfway.
      else => @end_word()
    }

    at += size
  }

  @unfinished_piece = output.abridge(bytes[at..]) else copy bytes[at..]
}

// Call this in place of `read` for output that mustn't be learned from.
pub fn Vocabulary.skip(edit self, printed: [u8]) {
  @unfinished_piece.clear()
  @unfinished_word = if printed.ends_with("\n") { "" } else { none }
}

fn Vocabulary.read_text(edit self, text: Str) {
  for index, run in unicode.split_where(text, character => not words.is_part(character)) {
    if index > 0 { @end_word() }
    edit word = @unfinished_word else continue
    if word.size + run.size > max_word_bytes { @unfinished_word = none } else { word.add(run) }
  }
}

pub fn Vocabulary.end_word(edit self) {
  run = replace(edit @unfinished_word, "") else return
  word = words.in_run(run) else return
  if edit @echoes.get(word) is some(count) {
    count -= 1
    if count == 0 { _ = @echoes.swap_remove(word) }
    return
  }

  @words_read += 1
  edit sightings = @printed.get_or_insert(word, Sightings {})
  sightings = Sightings { count: sightings.count + 1, last: @words_read }
  if @printed.size > @capacity + @uses.counts.size { @forget_stale_words() }
}

// Keeps the words that were printed last, and any that has been used.
fn Vocabulary.forget_stale_words(edit self) {
  times = @printed.map((_, sightings) => sightings.last).sorted()
  cutoff = times[times.size - 1 - @capacity / 2]
  @printed.retain((word, sightings) => sightings.last > cutoff or @uses.counts.has(word))
}

pub fn Vocabulary.note_use(edit self, line: Str) { @uses.add(line) }

// Takes back this many of the line's uses.
pub fn Vocabulary.forget_uses(edit self, line: Str, times: Int) { @uses.remove(line, times) }

// The line will come back as output. It wasn't the child that printed it, and it may have typos.
pub fn Vocabulary.expect_echo(edit self, line: Str) {
  @end_word()
  for word in words.split(line) { @echoes.increment(word) }
}

fn finishes(word: Str, stem: Str) -> Bool {
  stem.size < word.size <= max_word_bytes and word.starts_with(stem)
}

spec fn Vocabulary.may_offer(
  self,
  word: Str,
  stem: Str,
  recorded: Tally,
  secrets: Secrets,
) -> Bool {
  (@printed.has(word) or recorded.counts.has(word))
    and word.starts_with(stem)
    and not secrets.known.has(without_case(word))
    and not secrets.typed.contains(word)
}

// Returns the printed and the recorded words that could finish the stem, best first. Use alone
// doesn't put a word on offer, since its line may be another prompt's, or in no history at all.
pub fn Vocabulary.offers(self, stem: Str, recorded: Tally, secrets: Secrets) -> List<Text> {
  claim every word in result {
    (@printed.has(word) or recorded.counts.has(word)) and word.starts_with(stem)
  }

  claim every word in result {
    not secrets.known.has(without_case(word)) and not secrets.typed.contains(word)
  }

  // A long history has too many words to sort for each Tab, so only the best so far are kept.
  var best = List<Candidate>()
  for word, sightings in @printed {
    if not finishes(word, stem) { continue }
    candidate: Candidate = (-@uses.count(word), -sightings.count, word)
    if has_place(best, candidate) and not secrets.withhold(word) { place(edit best, candidate) }
  }

  // Each recorded word has been used. Going by use rules most of them out without a lookup.
  for word, use_count in @uses.counts {
    invariant every kept in best { @may_offer(kept.2, stem, recorded, secrets) }

    candidate: Candidate = (-use_count, 0, word)
    if not (finishes(word, stem) and has_place(best, candidate)) { continue }
    if recorded.counts.has(word) and not @printed.has(word) and not secrets.withhold(word) {
      place(edit best, candidate)
    }
  }

  best.map(((_, _, word)) => "{word}")
}

// A word's uses and sightings, negated so that the best sorts first, and then the word.
type Candidate = (Int, Int, Str)

fn has_place(best: [Candidate], candidate: Candidate) -> Bool {
  best.size < max_offers or candidate < best[max_offers - 1]
}

fn place(edit best: List<Candidate>, candidate: Candidate) {
  from candidate

  claim every kept in best { kept == candidate or (old best).has(kept) }

  best.insert(best.partition_point(other => other < candidate), candidate)
  best.truncate(max_offers)
}
