// Saves a program's history between runs. Each line of the file is a prompt's id, a space and a
// line that was entered. Runs only append, so several can share the file.
import io
import settings
import ./history { Entry }
import ./prompts { PromptId }

// Keys aren't handled while another run has the file, so give up soon, and try with the next line.
const lock_wait = 250ms

pub type HistoryFile { path: Path, unsaved: Text = "", pub readonly failure: io.Error? = none }

// Returns the file for the program with this name or path, and what's in it.
pub fn open(program: Str) -> (HistoryFile, List<Entry>) {
  folder = settings.path("XDG_STATE_HOME/bareline")
    else settings.path("HOME/.local/state/bareline")
    else fail settings.invalid("HOME", "it isn't set")
  io.make_private_folders(folder)
  name = program.cut_last('/').1 else program
  path: Path = "{folder}/{name}.history"
  contents = io.read(path) catch io.Error { reason: :missing, .. } { [] }
  (HistoryFile { path }, contents.split('\n').filter_map(parse))
}

// Returns none for a damaged line, which stays in the file. The editor can't have made one with a
// control character, and drawing that would send it to the terminal.
fn parse(saved: [u8]) -> Entry? {
  (prompt, rest) = (try saved.utf8()).cut(' ')
  line = try rest
  if line.split('\t').any(part => part.has_controls()) { return none }
  Entry { prompt: PromptId(prompt), line }
}

// A failure doesn't stop the session. It's kept in `failure` until a later call catches up.
pub fn HistoryFile.save(edit self, entries: [Entry]) {
  for entry in entries { @unsaved.add("{Text(entry.prompt)} {entry.line}\n") }
  if @unsaved.is_empty() { return }
  io.append_lines(@path, @unsaved, wait: lock_wait) catch e {
    @failure = e
    return
  }

  @unsaved.clear()
  @failure = none
}
