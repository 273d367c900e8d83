// Decides how long the rest of a paste waits, after one of its lines has gone to the child.

// The child counts as waiting once it has printed nothing for this long.
pub const pause = 50ms

// How long the child has to show its next prompt, or to turn echo off at one that's new.
const prompt_wait = 500ms

// Checking a password is slow on purpose, and the next line may be another password.
const check_wait = 5s

pub data Hold { since: Duration, follows_secret: Bool = false, has_output: Bool = false }

// What the child's output ends in.
pub type Ending = no_prompt | new_prompt | answered_prompt

pub data Child { ending: Ending, echoes: Bool, last_printed: Duration }

pub fn Hold.has_run_out(self, now: Duration) -> Bool {
  now - @since >= if @follows_secret { check_wait } else { prompt_wait }
}

// Whether the next line may go.
pub fn Hold.is_over(self, child: Child, now: Duration) -> Bool {
  if @has_run_out(now) { return true }
  if not @has_output or child.ending == :no_prompt { return false }

  // A password's prompt may come in pieces, and before or after echo goes off.
  quiet = now - child.last_printed
  if not child.echoes { return quiet >= pause }
  child.ending == :answered_prompt or quiet >= prompt_wait
}
