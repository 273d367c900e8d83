import cli
import exec
import io
import system
import unix
import ./history { Entry, Filter, Limit }
import ./history_file { HistoryFile, Store }
import ./wrapper

// Runs a program, and adds line editing to its prompts.
data Options {
  no_save: Bool,                // don't read or save history files
  name: history_file.Name?,     // use the history NAME, in place of the one named after the program
  kept_out: List<cli.AnyText>,  // don't record lines that contain TEXT, ignoring ASCII case
  keep: Limit?,                 // first cut each prompt's saved history to its newest N lines
  program: cli.Setting,
  arguments: cli.Rest,
} where kept_out.all(text => not text.text().is_empty()), "--never can't be empty"

Options is cli.Cli {
  name as "--name NAME",
  kept_out as "--never TEXT",
  keep as "--keep N",
  program as "PROGRAM",
  arguments as "ARGUMENT"
}

// Whether someone is typing at a terminal on which a line can be redrawn.
fn is_interactive() -> Bool {
  is_dumb = Env.get("TERM") is some(name) and name == "dumb"
  Terminal.is_terminal(:input) and Terminal.is_terminal(:output) and not is_dumb
}

fn main() -> u8 {
  // With --no-save, no history file is opened.
  claim before history_file.open(_) {
    any cli.read<Options>(_, _, _, _, _) returned given { not given.no_save }
  }

  system.private_file_modes()
  options = cli.read<Options>("bareline") catch e { return cli.report(e) }
  command = exec.any_program(options.program.setting(), options.arguments.texts())
  name = options.program.text()
  if not is_interactive() {
    return report_not_started(name, exec.replace(command, exec.Start {
      passes_inherited_fds: true,
    }))
  }

  (opened, saved) = if options.no_save {
    (Store.unwanted, [])
  } else {
    open_history(options.name else name, options.keep)
  }

  var store = opened
  filter = Filter { texts: options.kept_out.map(text => system.raw_name_bytes(text.text())) }
  exit = wrapper.run(command, saved, filter, edit store) catch e {
    return match e {
      wrapper.NotStarted(failure) => report_not_started(name, failure.reason)
      else => io.report(125, "bareline: {e}")
    }
  }

  if edit store is :open(file) { close_history(edit file) }
  match exit {
    :exited(code) => u8(code)
    :killed(signal) => u8(128 + signal)
  }
}

// The console is still worth running without its history.
fn open_history(name: Str, keep: Limit?) -> (Store, List<Entry>) {
  (file, saved) = history_file.open(name) catch e {
    Log.line("bareline: history won't be saved: {e}")
    return (:unusable(name), [])
  }

  limit = keep else return (:open(file), saved)
  if history.newest(saved, limit).size == saved.size { return (:open(file), saved) }
  kept = file.trim(limit) catch e {
    Log.line("bareline: history wasn't trimmed: {e}")
    saved
  }

  (:open(file), kept)
}

fn close_history(edit file: HistoryFile) {
  file.close()
  if file.failure is some(failure) { Log.line("bareline: some history wasn't saved: {failure}") }
}

// The exit codes are a shell's.
fn report_not_started(program: Str, reason: system.FsError) -> u8 {
  if reason == :missing { return io.report(127, "bareline: {program} wasn't found") }
  io.report(126, "bareline: {program} can't be run: {reason}")
}
