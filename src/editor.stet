// Applies editing keys to one line.
import ./keys { Key }
import ./line { Line }

// Changes of one kind in a row are undone together.
type Change = typing | erasing | single

pub type Editor {
  pub readonly line: Line = Line {},
  undo_steps: List<Line> = [],
  last_change: Change = :single,
}

pub fn Editor.new() -> Editor { Editor {} }

pub fn Editor.press(edit self, key: Key) {
  before = copy @line
  var change = Change.single
  match key {
    :text(text) => {
      @line.insert(text)
      change = :typing
    }
    :erase(motion) => {
      _ = @line.erase(motion)
      if motion is :left | :right { change = :erasing }
    }
    :move(motion) => @line.move(motion)
    :undo => return @undo()
    :enter | :unbound => {}
  }

  @note_change(before, change)
}

fn Editor.note_change(edit self, take before: Line, change: Change) {
  if before.text() == @line.text() {
    @last_change = :single
    return
  }

  if change == :single or change != @last_change { @undo_steps.push(before) }
  @last_change = change
}

fn Editor.undo(edit self) {
  if @undo_steps.pop() is some(line) { @line = line }
  @last_change = :single
}
