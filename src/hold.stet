// Decides how long the rest of a paste waits, after one of its lines has gone to the child.

// The child counts as waiting once it has printed nothing for this long.
pub const pause = 50ms

// How long the child has to show its next prompt.
const prompt_wait = 10s

// How long it then has to turn echo off, if the prompt is new.
const echo_off_wait = 500ms

// How long it has to be quiet after turning echo off, to be given a secret with no prompt.
const unprompted_wait = 500ms

// What has been seen of echo since the last line went.
pub type Echo = on | still_off | turned_off(Duration)

pub data Hold {
  since: Duration,
  follows_secret: Bool = false,
  has_output: Bool = false,
  echo: Echo = :on,
}

// What the child's output ends in.
pub type OutputEnd = no_prompt | new_prompt | answered_prompt

pub data Child { output_end: OutputEnd, echoes: Bool, last_printed: Duration }

pub type Outcome = waiting | prompted | run_out

pub fn Hold.note_echo(edit self, echoes: Bool, now: Duration) {
  if echoes { @echo = :on } else if @echo == :on { @echo = :turned_off(now) }
}

pub fn Hold.outcome(self, child: Child, now: Duration) -> Outcome {
  // Turning echo off and being quiet for half a second is as good as a prompt.
  spec asks_quietly = not child.echoes
    and @echo is :turned_off(off_at)
    and now - off_at >= 500ms
    and now - child.last_printed >= 500ms
  claim if asks_quietly { result == :prompted }

  // Otherwise the child has its full 10 seconds, and with no prompt it has no more.
  claim if result == :run_out { now >= @since + 10s }
  claim if not asks_quietly and (child.output_end == :no_prompt or not @has_output) {
    result == if now >= @since + 10s { :run_out } else { :waiting }
  }

  if not child.echoes
      and @echo is :turned_off(at)
      and now - max(at, child.last_printed) >= unprompted_wait {
    return :prompted
  }

  deadline = @since + prompt_wait
  if @has_output and child.output_end == :answered_prompt and child.echoes { return :prompted }
  if not @has_output or child.output_end == :no_prompt or child.last_printed >= deadline {
    return if now >= deadline { :run_out } else { :waiting }
  }

  // A password's prompt may come in pieces, and before or after echo goes off.
  needed = if child.echoes { echo_off_wait } else { pause }
  if now - child.last_printed >= needed { :prompted } else { :waiting }
}
