// Applies editing keys to one line.
import ./keys { Key }
import ./line { Line }

// Changes of one kind in a row are undone together.
type Change = typing | erasing | recalling | single

pub type Editor {
  pub readonly line: Line = Line {},
  undo_steps: List<Line> = [],
  last_change: Change = :single,
  depth: Size = 0,        // how many lines back in the history the editor is
  draft: Line = Line {},  // what was being typed before it went there
}

pub fn Editor.new() -> Editor { Editor {} }

// `history` has the lines that were entered at this prompt, oldest first.
pub fn Editor.press(edit self, key: Key, history: [Text]) {
  before = copy @line
  var change = Change.single
  match key {
    :text(text) => {
      @line.insert(text)
      change = :typing
    }
    :erase(motion) => {
      _ = @line.erase(motion)
      if motion is :left | :right { change = :erasing }
    }
    :move(motion) => @line.move(motion)
    :older | :newer => {
      @recall(if key == :older { @depth + 1 } else { min(@depth - 1, history.size) }, history)
      change = :recalling
    }
    :undo => return @undo()
    :enter | :unbound => {}
  }

  @note_change(before, change)
}

fn Editor.recall(edit self, depth: Int, history: [Text]) {
  if depth < 0 or depth > history.size { return }
  if @depth == 0 { @draft = @line }
  @line = if depth == 0 { @draft } else { Line { before: history[history.size - depth] } }
  @depth = depth
}

fn Editor.note_change(edit self, take before: Line, change: Change) {
  if before.text() == @line.text() {
    @last_change = :single
    return
  }

  if change == :single or change != @last_change { @undo_steps.push(before) }
  @last_change = change
}

fn Editor.undo(edit self) {
  if @undo_steps.pop() is some(line) { @line = line }
  if @line == @draft { @depth = 0 }
  @last_change = :single
}
