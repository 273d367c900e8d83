// What tests of more than one subject draw from.
import ../history { Entry }
import ../prompts
import ../typing { ctrl_backslash, ctrl_c, ctrl_d, ctrl_z }

pub table InterruptingKey | bytes: Str {
  nothing                 | ""
  interrupt               | ctrl_c
  suspend                 | ctrl_z
  quit                    | ctrl_backslash
  end_of_input            | ctrl_d
  enter                   | "\r"
}

pub table SamplePrompt | prompt: Str {
  user                 | "db> "
  root                 | "db# "
  name                 | "Name: "
  node                 | "node1> "
  other_node           | "node2> "
  python               | ">>> "
  continued            | "... "
}

pub table OutputBit | text: Str {
  word              | "Copying"
  blank             | " "
  hash              | "#"
  angle             | ">"
  dollar            | "$"
  chevron           | "❯"
  quote             | "»"
  colon             | ": "
  dots              | "..."
  new_line          | "\r\n"
  to_start          | "\r"
  back              | "\u{8}"
  tab               | "\t"
  left              | "\u{1b}[3D"
  right             | "\u{1b}[2C"
  to_column         | "\u{1b}[3G"
  erase_right       | "\u{1b}[K"
  erase_left        | "\u{1b}[1K"
}

pub type OutputBits = List<(OutputBit, Bool)> where it.size <= 12

// When a line of a paste arrives, if it didn't come along with the one before it.
pub type Arrival = with_last | before_prompt | after_prompt

pub type Word = one | ones | two | token

// What one run ought to know.
pub data RunModel { prompt: Text = "db> ", entries: List<Entry> = [], last: Text = "" }

pub fn RunModel.lines(self) -> List<Text> {
  @entries.filter(entry => entry.prompt == prompts.id(@prompt)).map(entry => entry.line)
}
