// Which prompt is taken to be waiting.
import ../handover
import ../session { Rig, SmallSize }
import ../terminals
import ../typing { ctrl_backslash, ctrl_c, ctrl_d, ctrl_u, up }
import ./samples { InterruptingKey, OutputBits, SamplePrompt }

with session

// A prompt after Ctrl-C or Ctrl-D

// Pastes a command and the password that it asks for, and expects that to stay a secret.
fn Rig.paste_login(edit self, has_marks: Bool = true, printed_first: Str = "") {
  @received = ""
  @paste("ask\rhunter2\r", has_marks)
  @print(printed_first)
  @work(2s, shows_progress: false)
  expect @received == "ask\n"
  @ask("Password:", echoes: false)

  // On a row that begins with my prompt, it's only being quiet with echo off that lets it go.
  if printed_first != "" and not printed_first.ends_with("\n") { @wait(450ms) }
  expect @received == "ask\nhunter2\r"
  expect not @picture().contains("hunter2") and not @recorded().has("hunter2")
}

test "a pasted password waits after Ctrl-D has ended a command's input" {
  var rig = Rig("$ ")
  rig.enter("cat", "")
  rig.enter("note", "")
  rig.press(ctrl_d)
  rig.print("$ ")
  expect rig.recallable() == ["cat"]
  rig.paste_login()
  expect rig.history_at("$ ") == ["cat", "ask"]
}

fn at_inner_prompt() -> Rig {
  var rig = Rig("db> ")
  rig.enter("select one", "db> ")
  rig.enter("admin", "admin> ")
  rig.enter("grant root", "admin> ")
  rig
}

test "the prompt that's printed after Ctrl-D or Ctrl-C counts, even on the old one's row" {
  (key, echo) = each((ctrl_d, ""), (ctrl_c, "^C"))
  var rig = at_inner_prompt()
  rig.press(key)
  rig.print("db> ")
  rig.press(up)
  expect rig.picture().ends_with("\nadmin> {echo}db> admin|")
  expect rig.tab_through("se", 1) == ["select"]
  rig.enter("{ctrl_u}select two", "db> ")
  rig.enter("admin", "admin> ")
  expect rig.recallable() == ["grant root"]
  expect rig.history_at("db> ") == ["select one", "admin", "select two", "admin"]
}

test "a prompt stays if none is printed after Ctrl-D or Ctrl-C" {
  (key, echo) = each((ctrl_d, ""), (ctrl_c, "^C"), (ctrl_backslash, "^\\"))
  var rig = at_inner_prompt()
  rig.press(key)
  rig.wait()
  rig.press(up)
  expect rig.picture().ends_with("\n{"admin> {echo}".trim_end()}\nadmin> grant root|")
}

data CommandEnd {
  demand: handover.Demand,
  asks: Bool,  // the command has a prompt of its own
  key: InterruptingKey,
  is_long: Bool,  // it prints more than a prompt could be, with no line break
  bits: OutputBits,
  has_marks: Bool,
}

test "a pasted password waits at my prompt, whatever ended the command before" (end: CommandEnd) {
  var rig = Rig("$ ")
  rig.enter("run", if end.asks { "in: " } else { "" })
  rig.want(end.demand)
  rig.press(end.key.bytes)
  if end.is_long { rig.print("x".repeat(4095)) }
  rig.round(end.bits.map(((bit, _)) => bit.text).join(""), [])
  rig.want(:lines)
  rig.print("$ ")
  rig.paste_login(end.has_marks)
}

data PromptChange {
  to: SamplePrompt,
  key: InterruptingKey,  // leaves the prompt before, or is ignored there if no prompt is printed
  prompts: Bool,
  passes_through: handover.Demand,  // a question that the key is pressed at, unless that's `lines`
  starts_row: Bool,
  read_size: SmallSize,
}

type PromptChanges = List<PromptChange> where it.size <= 8

test "whatever key leaves a prompt, the next has its own history and no other" (
  changes: PromptChanges,
) {
  var rig = Rig("db> "), prompt = "db> ", entered = List<(Text, Text)>()
  for index, change in changes {
    rig.enter("line {index}", prompt)
    entered.push((prompt, "line {index}"))
    if change.key is :nothing | :enter { continue }
    if change.prompts and change.passes_through != :lines {
      rig.enter("", "Code: ")
      rig.want(change.passes_through)
    }

    rig.is_echo_by_hand = true
    rig.press(change.key.bytes)
    rig.is_echo_by_hand = false
    var printed = if rig.modes.has(:echo) { rig.echo_of(change.key.bytes) } else { "" }
    if change.starts_row { printed.add("\n") }
    if change.prompts {
      prompt = "{change.to.prompt}"
      printed.add(prompt)
    }

    rig.want(:lines)
    rig.print_in_pieces(printed, change.read_size)
    rig.wait()
    if index % 2 == 1 { rig.print("alert\n") }
    lines = entered.filter(((at, _)) => at == prompt).map(((_, line)) => line)
    expect rig.recallable() == lines.reversed()
    expect rig.picture().ends_with("{prompt}|")
  }
}

test "output doesn't take the place of a prompt that shares its row" {
  var rig = at_inner_prompt()
  rig.press(ctrl_c)
  rig.print("db> ")
  rig.press("x")
  rig.print("alert\n")
  expect rig.picture().ends_with("\nadmin> ^Cdb> alert\ndb> x|")
}

test "a child may rub out the echo of Ctrl-C before it prompts" {
  var rig = at_inner_prompt()
  rig.press(ctrl_c)
  rig.print("\u{8}\u{8}db> ")
  rig.press(up)
  expect rig.picture().ends_with("\nadmin> db> admin|")
}

// Output straight after a prompt

test "a prompt is still waiting when output comes straight after it" {
  var rig = Rig("$ ")
  rig.enter("job &", "$ done\n")
  rig.wait()
  rig.press(up)
  expect rig.picture() == "$ job &\n$ done\n$ job &|"
  rig.press(ctrl_u)
  rig.paste_login(each(true, false), printed_first: each("", "$ make\n", "$ make", "$ make: "))
  expect rig.history_at("$ ") == ["job &", "ask"]
}

test "a prompt that goes on from the last one is a prompt of its own" {
  var rig = Rig("app> ")
  rig.paste("users\rlist\r")
  rig.print("app> users> ")
  rig.wait(500ms)
  rig.print("app> users> ")
  rig.wait()
  rig.print("alert\n")
  expect rig.recallable() == ["list"]
}

test "the echo of a line that begins with my prompt isn't a prompt" {
  var rig = Rig("$ ")
  rig.enter("cat", "")
  for _ in 0..2 { rig.paste("$ one\r$ two\r") }
  expect rig.history_at("") == ["$ one", "$ two", "$ one", "$ two"]
}

table RacingOutput | text: Str {
  row              | "done\n"
  rows             | "one\ntwo\n"
  unended          | "done"
  colored          | "\u{1b}[32mdone\u{1b}[0m\n"
  long_row         | "a row that is long enough to be wrapped by the terminal\n"
}

// `count` is a number in the prompt, which may have more digits the next time.
data RacedPrompt {
  sample: SamplePrompt,
  count: SmallSize?,
  is_bold: Bool,
  output: RacingOutput,
  read_size: SmallSize?,
}

fn RacedPrompt.prompt(self, step: Int) -> Text {
  // With anything before it, "... " isn't a prompt.
  if @count is some(count) and @sample != :continued { return "[{count + step}] {@sample.prompt}" }
  "{@sample.prompt}"
}

test "however soon output follows my prompt, it stays and the prompt is still mine" (
  race: RacedPrompt,
) {
  var rig = Rig(race.prompt(0)), bare = terminals.new_pane(40, 12)
  prompt = if race.is_bold { "\u{1b}[1m{race.prompt(1)}\u{1b}[0m" } else { race.prompt(1) }
  printed = prompt + race.output.text
  rig.press("job\r")
  if race.read_size is some(size) { rig.print_in_pieces(printed, size) } else { rig.print(printed) }
  _ = bare.push("{race.prompt(0)}job\n{printed}".replace("\n", "\r\n"))
  expect rig.recallable() == ["job"]
  expect rig.picture() == "{terminals.picture(bare).trim_suffix("|").trim_end()}\n{race.prompt(1)}|"

  // The same output doesn't let the rest of a paste go.
  rig.paste_login(printed_first: printed)
  expect rig.history_at(race.prompt(0)) == ["job", "ask"]
}

test "a prompt that's only known from a row of output gives way to any other, or to a line" {
  var rig = Rig("$ ")
  rig.enter("run", "$ make\n")
  if each(true, false) {
    rig.print("Name: ")
    rig.wait()
    rig.print("alert\n")
    rig.press(up)
    expect rig.picture().ends_with("alert\nName: |")
  } else {
    rig.enter("", "")
    rig.press(up)
    expect rig.picture().ends_with("$ make\n$\n|")
  }
}

test "output that pauses on my prompt's row doesn't take its place for good" {
  var rig = Rig("$ ")
  rig.enter("job &", "$ copying: ")
  rig.wait()
  rig.print("{"x".repeat(each(1, 5000))}\n")
  expect rig.recallable() == ["job &"]
}

test "a prompt is still waiting when a very long row comes straight after it" {
  var rig = Rig("$ ")
  rig.enter("job &", "$ {"x".repeat(5000)}\n")
  expect rig.recallable() == ["job &"]
}

// Progress lines

test "a progress line doesn't take the place of a prompt that I've answered" {
  var rig = Rig("$ ")
  rig.enter("job &", "$ ")
  rig.press("echo two")
  progress = each("backup: 45%", "[####   ]")
  rig.print(each("\r", "") + progress)
  rig.wait()
  expect rig.picture() == "$ job &\n{progress}\n$ echo two|"
  rig.enter("", "two\n$ ")
  expect rig.picture() == "$ job &\n{progress}\n$ echo two\ntwo\n$ |"
  expect rig.recallable() == ["echo two", "job &"]
}

test "a question does take its place, and so does a progress line if I haven't answered it" {
  (is_answered, printed) = each((true, "Sure? "), (true, "45% "), (false, "45%"))
  var rig = if is_answered { Rig.at_answered("$ ") } else { Rig("$ ") }
  rig.press("echo two")
  rig.print("\r{printed}")
  expect rig.picture() == "{printed}echo two|"
}

table ProgressLine | text: Str {
  percent          | "backup: 45%"
  bar              | "[####   ]"
  colored          | "\u{1b}[32m100%\u{1b}[0m"
  counted          | "copying [3/10]"
}

// How the prompt came to be waiting.
type WayToWait = paused | raced | ignored_interrupt

// What comes before each update of a progress line.
table BeforeUpdate | text: Str {
  nothing          | ""
  same_row         | "\r"
  wiped_row        | "\r\u{1b}[K"
  next_row         | "\n"
}

type Updates = List<(BeforeUpdate, ProgressLine, Bool)> where it.size <= 5

test "whatever progress is shown, my prompt, line and history are beneath it" (
  sample: SamplePrompt?,
  way: WayToWait,
  updates: Updates,
) {
  prompt = sample?.prompt else "[db]"
  var rig = Rig(prompt, rows: 24)
  rig.enter("job", if way == :raced { "{prompt}done\n" } else { prompt })
  rig.wait()
  if way == :ignored_interrupt { rig.press(ctrl_c) }
  rig.press("two")
  for (before, progress, pauses) in updates {
    rig.print(before.text + progress.text)
    if pauses { rig.wait() }
    expect rig.picture().ends_with("\n{prompt}two|")
  }

  rig.enter("", prompt)
  expect rig.recallable() == ["two", "job"]
}

test "a prompt that ends as a progress line does still counts after Enter, Ctrl-C or Ctrl-D" {
  outer = each("host%", "[db]")
  (is_answered, is_typed_at) = each((true, true), (true, false), (false, false))
  var rig = Rig(if is_answered { outer } else { "" })
  rig.enter("admin", "admin> ")
  rig.enter("grant root", "admin> ")
  rig.press(each("\r", ctrl_c, ctrl_d))
  if is_typed_at { rig.press("x{ctrl_u}") }
  rig.print(outer)
  rig.press(up)
  expect rig.picture().ends_with(if is_answered { "{outer}admin|" } else { "{outer}|" })
}
