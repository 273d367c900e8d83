// Saves a program's history between runs. Each line of the file is a prompt's id, a space and a
// line that was entered. Runs only append, so several can share the file.
import io
import settings
import ./history { Entry }
import ./prompts { PromptId }

// Keys aren't handled while another run has the file, so give up soon, and try with the next line.
const lock_wait = 250ms

// Ends a line that was cut short. `parse` refuses it for the control character, which is Cancel.
const cut_mark = "\u{18}\n"

// What the user may call a history.
pub type Name = Text
  where is_name(it),
    "has to be 1 to 64 ASCII letters, digits, -, _ and ., beginning with a letter or digit"

fn is_name(text: Str) -> Bool {
  1 <= text.size <= 64
    and (text[0].is_letter() or text[0].is_digit())
    and text.bytes.all(byte => byte.is_letter() or byte.is_digit() or byte is '-' | '_' | '.')
}

pub type HistoryFile { path: Path, unsaved: Text = "", pub readonly failure: io.Error? = none }

// Returns the file of the history with this name, or of the program at this path, and what's in it.
pub fn open(name_or_path: Str) -> (HistoryFile, List<Entry>) {
  folder = settings.path("XDG_STATE_HOME/bareline")
    else settings.path("HOME/.local/state/bareline")
    else fail settings.invalid("HOME", "it isn't set")
  io.make_private_folders(folder)
  name = name_or_path.cut_last('/').1 else name_or_path
  path: Path = "{folder}/{name}.history"
  contents = io.read(path) catch io.Error { reason: :missing, .. } { [] }
  whole_lines = contents[..contents.find_last('\n') else 0]
  (HistoryFile { path }, whole_lines.split('\n').filter_map(parse))
}

// Returns none for a damaged line, which stays in the file. The editor can't have made one with a
// control character, and drawing that would send it to the terminal.
fn parse(saved: [u8]) -> Entry? {
  (prompt, rest) = (try saved.utf8()).cut(' ')
  line = try rest
  if line.split('\t').any(part => part.has_controls()) { return none }
  Entry { prompt: PromptId(prompt), line }
}

// A failure doesn't stop the session. It's kept in `failure` until a later call catches up.
pub fn HistoryFile.save(edit self, entries: [Entry]) {
  for entry in entries { @unsaved.add("{Text(entry.prompt)} {entry.line}\n") }
  if @unsaved.is_empty() { return }
  append(@path, @unsaved) catch e {
    @failure = e
    return
  }

  @unsaved.clear()
  @failure = none
}

// A line break alone, as `io.append_lines` would add, makes a line that was cut short look whole.
fn append(path: Path, lines: Str) {
  var log = io.open_appender(path, wait: lock_wait)
  is_cut = log.size > 0 and log.file.read_exact(log.size - 1, 1) is not some(['\n'])
  if is_cut { log.add(cut_mark) }
  log.add(lines)
  log.sync()
}
