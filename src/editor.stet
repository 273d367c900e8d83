// Applies editing keys to one line.
import unicode
import ./keys { Key }
import ./layout { Hint }
import ./line { Line }
import ./words

// Changes of one kind in a row are undone together.
type Change = typing | erasing | recalling | completing | single

type Search { query: Text = "", is_failing: Bool = false, first_line: Line, first_depth: Size }

// `chosen` is none when the line has none of the offers, as when they've gone round.
type Completion { head: Text, stem: Text, offers: List<Text>, chosen: Size? = none }

pub type Editor {
  pub readonly line: Line = Line {},
  undo_steps: List<Line> = [],
  last_change: Change = :single,
  depth: Size = 0,        // how many lines back in the history the editor is
  draft: Line = Line {},  // what was being typed before it went there
  search: Search? = none,
  completion: Completion? = none,
}

pub fn Editor.new() -> Editor { Editor {} }

// What to show beneath the line.
pub fn Editor.hint(self) -> Hint? {
  if @completion is some(completion) {
    if completion.offers.is_empty() { return Hint { items: ["no completions"] } }
    return Hint { items: completion.offers, chosen: completion.chosen }
  }

  search = try @search
  Hint {
    items: [if search.is_failing { "no match: {search.query}" } else { "search: {search.query}" }],
  }
}

pub fn Editor.is_completing(self) -> Bool { @completion is not none }

pub fn Editor.drop_offers(edit self) { @completion = none }

// Looks up an open completion's stem again. The line stays, even if its word is no longer offered.
pub fn Editor.renew_offers(edit self, offers: fn(Str) -> List<Text>) {
  edit completion = @completion else return
  completion.offers = offers(completion.stem)
  completion.chosen = completion.offers.find(@line.before.trim_prefix(completion.head))
}

// `history` has the lines that were entered at this prompt, oldest first, and `offers` gives the
// words that could finish a stem, best first.
pub fn Editor.press(edit self, key: Key, history: [Text], offers: fn(Str) -> List<Text>) {
  before = copy @line
  if @search.take() is some(search) and @continue_search(search, key, history) {
    return @note_change(before, :recalling)
  }

  completion = @completion.take()
  var change = Change.single
  match key {
    :text(text) => {
      @line.insert(text)
      change = :typing
    }
    :erase(motion) => {
      _ = @line.erase(motion)
      if motion is :left | :right { change = :erasing }
    }
    :move(motion) => @line.move(motion)
    :older | :newer => {
      @recall(if key == :older { @depth + 1 } else { min(@depth - 1, history.size) }, history)
      change = :recalling
    }
    :search => @search = Search { first_line: @line, first_depth: @depth }
    // There's nothing to complete at the start of a line, where a tab indents.
    :next_offer if completion is none and @line.before.is_blank() => @line.insert("\t")
    :next_offer | :previous_offer => {
      @step_through(completion else @start_completion(offers), is_forward: key == :next_offer)
      change = :completing
    }
    :undo => return @undo()
    :cancel | :forget | :clear_screen | :enter | :start_paste | :end_paste | :unbound => {}
  }

  @note_change(before, change)
}

fn Editor.recall(edit self, depth: Int, history: [Text]) {
  if depth < 0 or depth > history.size { return }
  if @depth == 0 { @draft = @line }
  @line = if depth == 0 { @draft } else { Line { before: history[history.size - depth] } }
  @depth = depth
}

fn Editor.start_completion(self, offers: fn(Str) -> List<Text>) -> Completion {
  stem = words.stem(@line.before)
  Completion { head: @line.before.trim_suffix(stem), stem, offers: offers(stem) }
}

fn Editor.step_through(edit self, take completion: Completion, is_forward: Bool) {
  count = completion.offers.size
  next = ((completion.chosen else count) + if is_forward { 1 } else { -1 }).floor_mod(count + 1)
  completion.chosen = if next < count { next } else { none }
  @line.before = completion.head + (completion.offers.get(next) else completion.stem)
  @completion = completion
}

// Returns false for a key that ends the search, and is then applied to the line that was found.
fn Editor.continue_search(edit self, take search: Search, key: Key, history: [Text]) -> Bool {
  var from_depth = @depth
  match key {
    :text(text) => search.query.add(text)
    :erase(:left) => {
      search.query.truncate(unicode.grapheme_start(search.query, search.query.size - 1))
      from_depth = search.first_depth
    }
    :search => {
      from_depth += 1
      while history.get(history.size - from_depth) == @line.text() { from_depth += 1 }
    }
    :cancel => {
      @line = search.first_line
      @depth = search.first_depth
      return true
    }
    :next_offer => return true  // Tab only keeps what was found.
    else => return false
  }

  search.is_failing = not @find(search.query, from_depth, history)
  @search = search
  true
}

// Recalls the newest line that has the query and is at least this far back, if there is one.
fn Editor.find(edit self, query: Str, from_depth: Int, history: [Text]) -> Bool {
  for depth in max(from_depth, 1)..=history.size {
    entry = history[history.size - depth]
    found = entry.bytes.find_bytes(query) else continue
    @recall(depth, history)
    at = unicode.grapheme_start(entry, found)
    @line = Line { before: entry[..at], after: entry[at..] }
    return true
  }

  false
}

fn Editor.note_change(edit self, take before: Line, change: Change) {
  if before.text() == @line.text() {
    if change != @last_change { @last_change = :single }
    return
  }

  if change == :single or change != @last_change { @undo_steps.push(before) }
  @last_change = change
}

fn Editor.undo(edit self) {
  if @undo_steps.pop() is some(line) { @line = line }
  if @line == @draft { @depth = 0 }
  @last_change = :single
}
