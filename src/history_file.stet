// Saves a program's history between runs. Each line of the file is a prompt's id, a space and a
// line that was entered. Several runs can share the file, since they take turns to append to it
// or to replace it.
import file_changes
import io
import settings
import ./forgetting { Copies, Outcome }
import ./history { Entry, Limit }
import ./prompts { PromptId }

// Keys aren't handled while another run has the file, so give up soon, and try again later.
const lock_wait = 250ms
const retry_interval = 250ms

// Removing lines is only tried once, so it waits long enough for another run to rewrite the file.
const rewrite_wait = 2s

// Nothing is left to try again once a run has ended.
const last_wait = 10s

// Ends a line that was cut short. `parse` refuses it for the control character, which is Cancel.
const cut_mark = "\u{18}\n"

// What the user may call a history.
pub type Name = Text
  where is_name(it),
    "has to be 1 to 64 ASCII letters, digits, -, _ and ., beginning with a letter or digit"

fn is_name(text: Str) -> Bool {
  1 <= text.size <= 64
    and (text[0].is_letter() or text[0].is_digit())
    and text.bytes.all(byte => byte.is_letter() or byte.is_digit() or byte is '-' | '_' | '.')
}

pub type HistoryFile {
  folder: Path,
  path: Path,
  unsaved: List<Entry> = [],
  retry_at: MonotonicTime? = none,
  behind: io.Lock? = none,  // a shared lock on the folder, which tells other runs of unsaved lines
  pub readonly failure: io.Error? = none,
}

// Where a run's history is saved. A file that was `unusable` as the run began may still have lines.
pub type Store = open(HistoryFile) | unwanted | unusable(name_or_path: Text)

// How long until `save` should be called, even with no new lines.
pub fn Store.patience(self) -> Duration {
  if self is :open(file) and not file.unsaved.is_empty() { retry_interval } else { forever }
}

// Takes a line out of the file, if this run has one, and returns what to tell the user.
pub fn Store.forget(edit self, line: Str, copies: Copies) -> Outcome {
  match edit self {
    :open(file) => file.forget(line, copies)
    :unwanted => if copies == :in_memory { :everywhere } else { :no_copy }

    // A run that began without its file only goes there for a line that it doesn't have itself.
    :unusable(_) if copies == :in_memory => :this_run_only
    :unusable(name_or_path) => {
      var file = locate(name_or_path) catch _ {
        return if copies == :unknown { :unreadable } else { :this_run_only }
      }

      file.forget(line, copies)
    }
  }
}

// Returns the file of the history with this name, or of the program at this path, and what's in it.
pub fn open(name_or_path: Str) -> (HistoryFile, List<Entry>) {
  file = locate(name_or_path)
  io.make_private_folders(file.folder)
  (file, read(file.path))
}

fn locate(name_or_path: Str) -> HistoryFile {
  folder = settings.path("XDG_STATE_HOME/bareline")
    else settings.path("HOME/.local/state/bareline")
    else fail settings.invalid("HOME", "it isn't set")
  name = name_or_path.cut_last('/').1 else name_or_path
  HistoryFile { folder, path: "{folder}/{name}.history" }
}

fn read(path: Path) -> List<Entry> {
  entries_in(io.read(path) catch io.Error { reason: :missing, .. } { [] })
}

fn entries_in(contents: [u8]) -> List<Entry> {
  whole_lines = contents[..contents.find_last('\n') else 0]
  whole_lines.split('\n').filter_map(parse)
}

fn text_of(entries: [Entry]) -> Text {
  var text = ""
  for entry in entries { text.add("{Text(entry.prompt)} {entry.line}\n") }
  text
}

// Returns none for a damaged line. The editor can't have made one with a control character, and
// drawing that would send it to the terminal.
fn parse(saved: [u8]) -> Entry? {
  text = try saved.utf8()
  if text.split('\t').any(part => part.has_controls()) { return none }
  (prompt, line) = text.cut(' ')
  Entry { prompt: PromptId(prompt), line: try line }
}

// A failure doesn't stop the session. It's kept in `failure` until a later call catches up.
pub fn HistoryFile.save(edit self, entries: [Entry]) {
  @unsaved.extend(entries)
  if not entries.is_empty() {
    @catch_up(lock_wait)
  } else if @retry_at is some(due) and Clock.monotonic() >= due {
    @catch_up(0s)
  }
}

pub fn HistoryFile.close(edit self) { @catch_up(last_wait) }

fn HistoryFile.catch_up(edit self, wait: Duration) {
  append(@path, text_of(@unsaved), wait) catch e {
    @failure = e
    @retry_at = Clock.monotonic() + retry_interval

    // If this fails too, it's tried again along with the lines.
    if @behind is none {
      @behind = io.lock("{@folder}/", wait, shared: true) catch _ { return }
    }

    return
  }

  @unsaved.clear()
  @failure = none
  @retry_at = none
  @behind = none
}

// A line break alone, as `io.append_lines` would add, makes a line that was cut short look whole.
fn append(path: Path, lines: Str, wait: Duration) {
  if lines.is_empty() { return }
  var log = io.open_appender(path, wait: wait)
  is_cut = log.size > 0 and log.file.read_exact(log.size - 1, 1) is not some(['\n'])
  if is_cut { log.add(cut_mark) }
  log.add(lines)
  log.sync()
}

// Cuts each prompt's saved lines to its newest, and returns those that are left.
pub fn HistoryFile.trim(self, limit: Limit) -> List<Entry> {
  @rewrite(entries => history.newest(entries, limit))
}

// Removes every copy of the line, whichever run saved it. If this run knows of one, the file is
// rewritten even if it has none, since a damaged line or a leftover file may have the text.
fn HistoryFile.forget(edit self, line: Str, copies: Copies) -> Outcome {
  // A line is only said to be gone once the file has been replaced, and it isn't saved afterward.
  claim if result == :everywhere {
    file_changes.remove_temps returned _ and io.save_private returned _
  }

  claim result is :no_copy | :unreadable and copies == :unknown
    or every entry in @unsaved { entry.line != line }

  // It's never said that there's no copy in a file that couldn't be read, or that has one.
  claim if result == :no_copy {
    any read(_) returned entries {
      every entry in entries { entry.line != line }
    }
  }

  if copies == :unknown {
    saved = read(@path) catch _ { return :unreadable }
    if saved.all(entry => entry.line != line) { return :no_copy }
  }

  @unsaved = history.without(@unsaved, line)
  is_all_saved = @wait_for_unsaved_lines()
  _ = @rewrite(entries => history.without(entries, line)) catch _ { return :this_run_only }
  if is_all_saved { :everywhere } else { :this_run_only }
}

// Returns false if some run still has lines to save, since it might bring a forgotten one back.
fn HistoryFile.wait_for_unsaved_lines(edit self) -> Bool {
  @catch_up(rewrite_wait)
  if @behind is not none { return false }  // This run's lock would hide another's.
  _lock = io.lock("{@folder}/", rewrite_wait) catch _ { return false }
  true
}

// Replaces the file in one step, so that a kill leaves the old one or the new. A run that's waiting
// for its turn then gets it at the new one.
fn HistoryFile.rewrite(self, choose: fn([Entry]) -> List<Entry>) -> List<Entry> {
  turn = io.open_appender(@path, wait: rewrite_wait)
  kept = choose(entries_in(turn.file.read_all()))

  // A run that was killed here has left a copy of the lines. The save makes its removal durable.
  _ = file_changes.remove_temps(@folder)
  io.save_private(@path, text_of(kept))
  _ = take turn
  kept
}
