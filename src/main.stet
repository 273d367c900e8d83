import cli
import exec
import io
import system
import unix
import ./wrapper

// Runs a program, and adds line editing to its prompts.
data Options { program: cli.Setting, arguments: cli.Rest }

Options is cli.Cli { program as "PROGRAM", arguments as "ARGUMENT" }

// Whether someone is typing at a terminal on which a line can be redrawn.
fn is_interactive() -> Bool {
  is_dumb = Env.get("TERM") is some(name) and name == "dumb"
  Terminal.is_terminal(:input) and Terminal.is_terminal(:output) and not is_dumb
}

fn main() -> u8 {
  options = cli.read<Options>("bareline") catch e { return cli.report(e) }
  command = exec.any_program(options.program.setting(), options.arguments.texts())
  name = options.program.text()
  if not is_interactive() {
    return report_not_started(name, exec.replace(command, exec.Start {
      passes_inherited_fds: true,
    }))
  }

  ending = wrapper.run(command) catch e {
    return match e {
      wrapper.NotStarted(failure) => report_not_started(name, failure.reason)
      else => io.report(125, "bareline: {e}")
    }
  }

  match ending {
    :exited(code) => u8(code)
    :killed(signal) => u8(128 + signal)
  }
}

// The exit codes are a shell's.
fn report_not_started(program: Str, reason: system.FsError) -> u8 {
  if reason == :missing { return io.report(127, "bareline: {program} wasn't found") }
  io.report(126, "bareline: {program} can't be run: {reason}")
}
