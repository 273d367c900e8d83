// Input that's waiting to be written to the child's terminal. Waiting for room there would deadlock
// with a child that is itself waiting for its output to be read.
//
// While the terminal echoes lines, only a little is written ahead of its echo. The kernel puts off
// echo that it has no room for, and would later mix it into the child's answer.

const max_unechoed_bytes = 4096

// Some input is never echoed, as when the child discards it.
const echo_wait = 250ms

pub type Outbox {
  pub readonly unsent: List<u8> = [],
  expects_echo: Bool = true,
  unechoed: Int = 0,
  last_sent: Duration = 0s,
}
  claim 0 <= @unechoed <= max_unechoed_bytes
  claim @expects_echo or @unechoed == 0

pub fn Outbox.new() -> Outbox { Outbox {} }

pub fn Outbox.add(edit self, bytes: [u8]) {
  claim @unsent == old @unsent + bytes

  @unsent.extend(bytes)
}

pub fn Outbox.clear(edit self) { @unsent.clear() }

// What may be written now.
pub fn Outbox.ready(self) -> [u8] {
  claim result.is_prefix_of(@unsent)

  @unsent.first_items(max_unechoed_bytes - @unechoed)
}

// How long until `ready` may have more, even if nothing is printed.
pub fn Outbox.patience(self) -> Duration {
  claim if not @unsent.is_empty() { not @ready().is_empty() or result <= echo_wait }

  if @ready().is_empty() and not @unsent.is_empty() { echo_wait } else { forever }
}

pub fn Outbox.note_sent(edit self, count: Size, now: Duration) {
  require count <= @ready().size
  claim @unsent == (old @unsent)[count..]

  @unsent.remove_range(0, count)
  if @expects_echo { @unechoed += count }
  if count > 0 { @last_sent = now }
}

// Call this in every round, even if nothing was printed.
pub fn Outbox.note_printed(edit self, count: Size, expects_echo: Bool, now: Duration) {
  claim @unsent == old @unsent

  // An echo that never comes can't hold input up for good.
  claim if now - @last_sent >= echo_wait and not @unsent.is_empty() { not @ready().is_empty() }

  is_waiting = expects_echo and now - @last_sent < echo_wait
  @unechoed = if is_waiting { max(@unechoed - count, 0) } else { 0 }
  @expects_echo = expects_echo
}
