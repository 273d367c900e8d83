// The proof of the exact line is only as good as the model of the kernel. This types at real
// pseudo-terminals, and compares what can be read from them with what the model says.
import codec
import exec { ControlCharacter, TerminalModes }
import net
import random
import /src/corrections
import /src/handover
import /src/kernel_model

const draws = 5000

// There are few of these, so that a line's bytes and the control characters often overlap.
const odd_bytes: [u8] = [
  'a', 'A', '#', ' ', '\t', '\n', '\r', 0, 3, 4, 0x13, 0x16, 0x7f, 0xc3, 0xff,
]

const secret_keys: List<Text> = [
  "ab",
  "_7",
  " ",
  "-",
  "#",
  "é",
  "語",
  "א",
  "\u{1b}[D",
  "\u{7f}",
  "\u{8}",
  "\u{11}",
  "\u{12}",
  "\u{15}",
  "\u{16}",
  "\u{17}",
]

// Flags go by number, so that those with no name are tried too.
const flag_bits = 18

data Observed {
  read: List<u8> = [],
  waiting: List<u8> = [],   // can't be read until the line ends
  has_ended: Bool = false,  // a read gave an end of file
  is_stopped: Bool = false,
}

// Linux deals with all that has been written before it says that there's nothing to read. Returns
// false at an end of file.
fn read_all(terminal: net.Conn, edit into: List<u8>) -> Bool {
  loop {
    :ok(count) = Net.read_some(terminal, edit into, 1 << 16) else return false
    if count == 0 { return true }
  }
}

fn set_modes(terminal: net.Conn, modes: TerminalModes) {
  if Exec.set_modes(terminal, modes) is :failed(reason) { panic("no modes: {reason}") }
}

// Reads as late as it can, since a terminal that's full behaves differently.
fn type_at_real_terminal(modes: TerminalModes, typed: [u8]) -> Observed {
  :ok(master, slave) = Exec.open_terminal(24, 80) else panic("no pseudo-terminal")
  set_modes(slave, modes)
  var observed = Observed {}, echo = List<u8>(), at = 0
  while at < typed.size and not observed.has_ended {
    :sent(count) = Net.write_some(master, typed[at..]) else panic("the terminal has closed")
    at += count
    observed.has_ended = not read_all(slave, edit observed.read)
    _ = read_all(master, edit echo)
  }

  observed.is_stopped = Net.write_some(slave, "x") == :sent(0)
  set_modes(slave, TerminalModes { local: 0 })
  _ = read_all(slave, edit observed.waiting)
  observed
}

fn brief(bytes: [u8]) -> Text {
  "{bytes.size} bytes that end in {codec.hex(bytes.last_items(30))}"
}

fn Observed.describe(self) -> Text {
  "read {brief(@read)}, waiting {brief(@waiting)}, ended {@has_ended}, stopped {@is_stopped}"
}

fn report_mismatch(modes: TerminalModes, typed: [u8], expected: Observed, observed: Observed) {
  Console.print("typed {brief(typed)}")
  Console.print("expected {expected.describe()}\nobserved {observed.describe()}")
  panic("the kernel did something else with {modes}")
}

// Returns false if the model makes no promise about these bytes.
fn compare(modes: TerminalModes, typed: [u8]) -> Bool {
  (stored, terminal) = kernel_model.predict(modes, typed)
  if handover.demand(modes) != :lines or terminal.has_acted { return false }
  observed = type_at_real_terminal(modes, typed)
  expected = Observed {
    read: stored[..stored.size - terminal.waiting],
    waiting: stored.last_items(terminal.waiting),
    is_stopped: observed.is_stopped and terminal.may_have_stopped,
  }

  if observed != expected { report_mismatch(modes, typed, expected, observed) }
  true
}

// Returns false if the wrapper wouldn't send this line.
fn send(modes: TerminalModes, line: [u8]) -> Bool {
  if handover.demand(modes) != :lines { return false }
  typed = handover.encode(line, modes) else return false
  observed = type_at_real_terminal(modes, typed)
  expected = Observed { read: concat([line, "\n"]) }
  if observed != expected { report_mismatch(modes, typed, expected, observed) }
  true
}

fn draw_byte(edit rng: random.Rng) -> u8 { odd_bytes[rng.below(odd_bytes.size)] }

fn draw_character(edit rng: random.Rng) -> ControlCharacter {
  ControlCharacter.all[rng.below(ControlCharacter.all.size)]
}

fn draw_modes(edit rng: random.Rng) -> TerminalModes {
  var modes = TerminalModes {}
  for _ in 0..rng.below(8) {
    match rng.below(4) {
      0 => modes.input ^= 1 << rng.below(flag_bits)
      1 => modes.local ^= 1 << rng.below(flag_bits)
      else => modes.set_character(draw_character(edit rng), draw_byte(edit rng))
    }
  }

  modes
}

// Half of these fill a line to about the most that the kernel holds.
fn draw_padding(edit rng: random.Rng) -> List<u8> {
  List.filled(if rng.chance(0.5) { 0 } else { rng.between(4085, 4096) }, 'x')
}

fn compare_drawn_keys(edit rng: random.Rng) -> Bool {
  modes = draw_modes(edit rng)
  var typed = draw_padding(edit rng)
  for _ in 0..rng.between(1, 6) {
    match rng.below(3) {
      0 => typed.push(draw_byte(edit rng))
      1 => typed.extend([modes.character(:lnext), draw_byte(edit rng)])
      else => typed.push(modes.character(draw_character(edit rng)))
    }
  }

  compare(modes, typed)
}

fn send_drawn_line(edit rng: random.Rng) -> Bool {
  var line = draw_padding(edit rng)
  for _ in 0..rng.below(20) { line.push(draw_byte(edit rng)) }
  send(draw_modes(edit rng), line)
}

// What a child reads with echo off has to be a version of the secret that completion withholds.
fn correct_drawn_secret(edit rng: random.Rng) -> Bool {
  var modes = TerminalModes {}, typed = List<u8>()
  modes.set([:echo], false)
  for flag in [exec.TerminalFlag.iutf8, :iexten, :ixon] { modes.set([flag], rng.chance(0.7)) }
  if rng.chance(0.3) { modes.set_character(:erase, '#') }
  for _ in 0..rng.below(16) { typed.extend(secret_keys[rng.below(secret_keys.size)]) }
  typed.extend("z\r")
  observed = type_at_real_terminal(modes, typed)
  line = observed.read.utf8_lossy().trim_suffix("\n")
  if not corrections.by_terminal(typed, modes).has(line) {
    report_mismatch(modes, typed, Observed {}, observed)
  }

  true
}

// A check that skips its cases would pass too, so each has to have tried enough of them.
fn report(what: Str, outcomes: [Bool], at_least: Int) {
  tried = outcomes.count(was_tried => was_tried)
  if tried < at_least { panic("only {tried} cases of {what} were tried") }
  Console.print("ok {what} ({tried} of {outcomes.size} tried)")
}

fn main() {
  usual = TerminalModes {}
  every_byte = List.filled_by(256, index => u8(index))
  report("plain bytes", every_byte.map(byte => compare(usual, ['a', byte, 'b', '\n', 'c'])), 247)
  report("quoted bytes", every_byte.map(byte => compare(usual, [0x16, byte, '\n'])), 256)

  long_line = List.filled_by(10_000, index => u8(index % 256))
  var flipped = List<TerminalModes>()
  for bit in 0..flag_bits {
    flipped.push(TerminalModes { input: usual.input ^ (1 << bit) })
    flipped.push(TerminalModes { local: usual.local ^ (1 << bit) })
  }

  report("one flag changed", flipped.map(modes => send(modes, long_line)), 28)

  var rng = random.new(1)
  report("drawn keys", List.filled_by(draws, _ => compare_drawn_keys(edit rng)), draws / 10)
  report("drawn lines", List.filled_by(draws, _ => send_drawn_line(edit rng)), draws / 2)
  report("drawn secrets", List.filled_by(draws, _ => correct_drawn_secret(edit rng)), draws)
}
