// A terminal for tests to look at.
import unicode
import extra/tui

pub fn new_pane(columns: Int, rows: Int) -> tui.Pane { tui.Pane.new(columns, rows, 1000) }

pub fn marks_pastes(pane: tui.Pane) -> Bool { pane.encode_event(:paste("a"), 0, 0) != "a".bytes }

// Returns the rows that can be seen, with a bar at the cursor and without trailing blanks.
pub fn picture(pane: tui.Pane) -> Text {
  (column, row) = pane.frame(0).cursor else panic("the cursor is hidden")
  var rows = List<Text>()
  for index, text in pane.frame(0).text().lines() {
    if index == row {
      left = unicode.truncate(unicode.pad_end(text, column), column, "")
      rows.push("{left}|{text.strip_prefix(left) else ""}".trim_end())
    } else {
      rows.push(text.trim_end())
    }
  }

  rows.join("\n").trim_end()
}
