// When each line of a paste goes to the child, and whether it's recorded.
import ../hold { pause }
import ../session { Rig }
import ../typing { backspace, ctrl_c, ctrl_z, esc, left, paste_end, paste_start, up }
import ./samples { Arrival, InterruptingKey, SamplePrompt }

with session

// Waiting for a prompt

test "pasted lines wait for their prompts, so a pasted password stays out of history" {
  var rig = Rig()
  rig.paste("one\rlogin\rhunter2\r", has_marks: false)
  expect rig.received == "one\n"
  rig.print("> ")
  expect rig.received == "one\nlogin\n"
  rig.print("Password: ")
  rig.want(:secret)
  rig.wait(pause)
  expect rig.received == "one\nlogin\nhunter2\r"
  expect rig.recorded() == ["one", "login"]
}

test "every prompt gets its pasted line, and is drawn again after output" {
  first = each(SamplePrompt.all).prompt
  second = each(SamplePrompt.all).prompt
  var rig = Rig(first)
  rig.paste("one\rtwo\r")
  expect rig.received == "one\n"
  rig.print(second)
  rig.wait(500ms)
  rig.print(second)
  rig.press("x")
  rig.print("alert\n")
  expect rig.picture() == "{first}one\n{second}two\nalert\n{second}x|"
}

test "pasted lines wait their turn at a continuation prompt, which has its own history" {
  var rig = Rig(">>> ")
  rig.paste("if x:\ra\rb\r\rgo\r", has_marks: each(true, false))
  rig.print("... ")
  rig.wait(500ms)
  for prompt in ["... ", "... ", ">>> ", ">>> "] { rig.print(prompt) }
  expect rig.picture() == ">>> if x:\n... a\n... b\n...\n>>> go\n>>> |"
  rig.press(up)
  expect rig.line() == "go"
  rig.press(up)
  expect rig.line() == "if x:"
  rig.enter("", "... ")
  rig.press(up)
  expect rig.line() == "b"
}

test "lines that are pasted into a command with no prompt all go at once" {
  var rig = Rig("$ ")
  rig.enter("cat", "")
  rig.paste("one\rtwo\rthree\r", has_marks: each(true, false))
  expect (rig.received, rig.history_at("")) == ("cat\none\ntwo\nthree\n", ["one", "two", "three"])
}

test "a pasted password stays out of history if it comes in a read of its own" {
  var rig = Rig()
  rig.press("{paste_start}login\r")
  rig.press("hunter2\r{paste_end}")
  rig.ask("Password: ", echoes: false)
  expect (rig.received, rig.recorded()) == ("login\nhunter2\r", ["login"])
}

test "a pasted password waits for a slow command, and for its own slow prompt" {
  var rig = Rig("db> ")
  rig.paste("slow 1\rlogin 2 0\rhunter22\rtwo\r", has_marks: each(true, false))
  rig.wait(1s)
  rig.print("db> ")
  rig.wait(2s)
  rig.ask("Password: ", echoes: false)
  rig.ask("\ndb> ", echoes: true)
  expect rig.received == "slow 1\nlogin 2 0\nhunter22\rtwo\n"
  expect rig.picture() == "db> slow 1\ndb> login 2 0\nPassword:\ndb> two\n|"
  expect rig.recorded() == ["slow 1", "login 2 0", "two"]
  expect rig.history_at("db> ") == rig.recorded()
}

test "a pasted password waits while an earlier one is slowly checked" {
  var rig = Rig("db> ")
  rig.paste("login 0 6\rhunter22\rlogin 0 0\rswordfish\rtwo\r", has_marks: each(true, false))
  for check in [6s, 0s] {
    rig.ask("Password: ", echoes: false)
    rig.ask("\n", echoes: true)
    rig.wait(check)
    rig.print("db> ")
  }

  expect rig.received == "login 0 6\nhunter22\rlogin 0 0\nswordfish\rtwo\n"
  expect rig.picture() == "db> login 0 6\nPassword:\ndb> login 0 0\nPassword:\ndb> two\n|"
  expect rig.recorded() == ["login 0 6", "login 0 0", "two"]
}

test "keys show at once when nothing of a paste is left" {
  var rig = Rig("db> ")
  rig.paste("slow 5\r", has_marks: each(true, false))
  rig.wait(each(0s, 1s))
  rig.press("ab")
  expect rig.picture() == "db> slow 5\nab|"
  rig.wait(4s)
  rig.print("db> ")
  expect rig.picture() == "db> slow 5\ndb> ab|"
}

// After a password

// A paste whose first line has led to a password, and whose second line has answered that.
fn logged_in_by_paste(rest: Str) -> Rig {
  var rig = Rig()
  rig.paste("login\rhunter2\r{rest}")
  rig.ask("Password: ", echoes: false)
  expect replace(edit rig.received, "") == "login\nhunter2\r"
  rig
}

test "the rest of a paste waits for the prompt after a password" {
  var rig = logged_in_by_paste("list\tusers\r")
  rig.modes.set([:echo], each(true, false))
  rig.wait(3s)
  expect rig.received == ""
  rig.ask("\n> ", echoes: true)
  expect (rig.received, rig.recorded()) == ("list\tusers\n", ["login", "list\tusers"])
  expect rig.picture() == "> login\nPassword:\n> list  users\n|"
}

test "after a password, a prompt that's new has half a second to turn echo off" {
  var rig = logged_in_by_paste("next\r")
  rig.wait(3s)
  rig.ask("\nNew: ", echoes: true)
  expect rig.received == ""
  echoes = each(true, false)
  rig.modes.set([:echo], echoes)
  rig.wait(500ms)
  expect (rig.received, rig.recorded())
    == if echoes { ("next\n", ["login", "next"]) } else { ("next\r", ["login"]) }
}

test "the rest of a paste goes on if no prompt comes after a password" {
  var rig = logged_in_by_paste("a\rb\r")
  echoes = each(true, false)
  rig.modes.set([:echo], echoes)
  rig.print("\n")
  rig.wait(10s)
  expect rig.received == if echoes { "a\nb\n" } else { "a\rb\r" }
  expect rig.recorded() == ["login"]
}

test "Ctrl-C drops the rest of a paste while a password is checked" {
  var rig = logged_in_by_paste("drop all\r")
  rig.press(ctrl_c)
  rig.ask("\n> ", echoes: true)
  expect rig.received == ctrl_c
}

test "keys that are typed with echo off don't wait behind a paste for the editor" {
  var rig = logged_in_by_paste("one\r")
  rig.press("hunter3\r")
  rig.ask("\n> ", echoes: true)
  expect (rig.received, rig.recorded()) == ("one\rhunter3\r", ["login"])
}

test "the rest of a paste goes at once, without its mark, to a child that wants single keys" {
  var rig = logged_in_by_paste("one\r")
  rig.want(:keys)
  rig.print("")
  expect rig.received == "one\r"
}

// A secret with no prompt

test "a pasted PIN needs no prompt, and the lines after it are recorded" {
  var rig = Rig("db> ")
  rig.paste("pin\r4711\rtwo\r", has_marks: each(true, false))
  rig.want(:secret)
  rig.print(each("Enter your PIN\n", "PIN", ""))
  rig.wait(499ms)
  expect rig.received == "pin\n"
  rig.wait(1ms)
  expect rig.received == "pin\n4711\r"
  rig.ask("\ndb> ", echoes: true)
  expect (rig.received, rig.recorded()) == ("pin\n4711\rtwo\n", ["pin", "two"])
  expect not rig.picture().contains("4711")
}

test "output, or echo coming back on, starts a PIN's half second again" {
  var rig = Rig()
  rig.paste("pin\r4711\r")
  rig.wait(3s)
  rig.ask("", echoes: false)
  rig.wait(400ms)
  if each(true, false) {
    rig.print("wait\n")
  } else {
    rig.ask("", echoes: true)
    rig.want(:secret)
    rig.print("")
  }

  rig.wait(499ms)
  expect rig.received == "pin\n"
  rig.wait(1ms)
  expect rig.received == "pin\n4711\r"
}

test "after a password, a PIN only goes once echo has been turned off anew" {
  var rig = logged_in_by_paste("4711\rtwo\r")
  rig.print("\nchecking\n")
  rig.work(3s, shows_progress: false)
  expect rig.received == ""
  rig.ask("Enter your PIN\n", echoes: true)
  rig.want(:secret)
  rig.work(3s, shows_progress: false)
  expect rig.received == "4711\r"
}

// Giving up

test "pasted lines go on if no prompt comes" {
  var rig = Rig()
  rig.paste("one\rtwo\rthree\r", has_marks: false)
  rig.wait(10s)
  expect rig.received == "one\ntwo\nthree\n"
}

test "pasted lines that give up after 10 seconds are sent, and not recorded" {
  var rig = Rig("db> ")
  rig.paste("slow 12\rtwo\rthree\r", has_marks: each(true, false))
  rig.wait(9999ms)
  expect (rig.received, rig.picture()) == ("slow 12\n", "db> slow 12\n|")
  rig.wait(1ms)
  expect rig.received == "slow 12\ntwo\nthree\n"
  rig.press(up)
  expect rig.line() == ""
  rig.wait(2s)
  rig.print("db> db> db> ")
  rig.press("four\r")
  expect rig.recorded() == ["slow 12", "four"]
}

test "a paste that gave up while echo was off goes on by prompts, and isn't recorded" {
  var rig = Rig()
  rig.paste("login\rhunter2\rsu\rhunter3\rtwo\r", has_marks: each(true, false))
  rig.want(:secret)
  rig.wait(10s)
  rig.ask("\n> ", echoes: true)
  rig.ask("Password: ", echoes: false)
  rig.ask("\n> ", echoes: true)
  expect (rig.received, rig.recorded()) == ("login\nhunter2\rsu\nhunter3\rtwo\n", ["login"])
}

test "a pasted line that gave up isn't recorded if its Enter was typed while it waited" {
  var rig = Rig()
  rig.paste("login\rhunter2", has_marks: each(true, false))
  rig.press("\r")
  rig.wait(10s)
  expect (rig.received, rig.recorded()) == ("login\nhunter2\n", ["login"])
}

test "no whole line of a paste that gave up is recorded, however late it arrives" {
  rest = "two\rthree\rfo{paste_end}"
  at = each(0..=rest.size)
  var rig = Rig()
  rig.press("{paste_start}one\r{rest[..at]}")

  // Only half a second is allowed for the rest of a mark.
  is_in_mark = rest[..at].contains(esc)
  if is_in_mark { rig.press(rest[at..]) }
  rig.wait(10s)
  rig.print(each("", "> "))
  if not is_in_mark { rig.press(rest[at..]) }
  for _ in 0..2 { rig.print("\n> ") }
  rig.press("ur\r")
  expect (rig.received, rig.recorded()) == ("one\ntwo\nthree\nfour\n", ["one", "four"])
}

// Keys that come meanwhile

test "Ctrl-C drops pasted lines that are waiting" {
  var rig = Rig()
  rig.paste("one\rtwo\r", has_marks: false)
  rig.press(ctrl_c)
  rig.wait()
  expect rig.received == "one\n{ctrl_c}"
}

test "Ctrl-C drops pasted lines that arrive along with it" {
  var rig = Rig()
  rig.press("one\rtwo\r{ctrl_c}")
  expect rig.received == "one\n{ctrl_c}"
}

test "a signal stops the rest of a paste at once, wherever the reads end" {
  key = each(InterruptingKey.interrupt, InterruptingKey.quit, InterruptingKey.suspend)
  typed = "{paste_start}one\rtwo\rthree\r{paste_end}{key.bytes}"
  at = each(0..typed.size)
  var rig = Rig()
  rig.press(typed[..at])
  rig.press(typed[at..])
  expected = if key == :suspend { "one\n" } else { "one\n{key.bytes}" }
  expect (rig.received, rig.session.take_suspend_key() is not none) == (expected, key == :suspend)
  rig.wait(10s)
  expect rig.received == expected
}

test "keys are commands again after a paste that ended inside a password" {
  var rig = Rig()
  rig.paste("login\rhunter2")
  rig.press("\rab{left}c\r")
  rig.ask("Password: ", echoes: false)
  rig.ask("\n> ", echoes: true)
  expect rig.received == "login\nhunter2\racb\n"
}

test "keys are commands again after Ctrl-Z has dropped the rest of a paste" {
  var rig = Rig()
  rig.paste("slow\rdropped\r")
  rig.press(ctrl_z)
  rig.press("abx{backspace}c\r")
  expect rig.received == "slow\nabc\n"
}

test "whatever comes between a paste and its prompts, keys are commands afterward" {
  var rig = Rig()
  rig.paste("line\r".repeat(each(1..=4)))
  rig.modes.set([:icanon], each(true, false))
  rig.ask(each("", "\n> "), echoes: each(true, false))
  rig.press(each(InterruptingKey.all).bytes)
  rig.want(:lines)
  for _ in 0..4 { rig.wait(10s) }  // Each line may wait for a prompt.
  rig.press("abx{backspace}c")
  expect rig.line() == "abc"
}

// Drawn pastes

type Delay = Int where 0 <= it <= 8  // in twentieths of a second
data Question { is_secret: Bool, is_familiar: Bool, prompts_first: Bool, delay: Delay }
type Questions = List<Question> where it.size <= 10

test "each pasted line answers its own prompt, and only those with echo on are recorded" (
  questions: Questions,
  has_marks: Bool,
) {
  var rig = Rig(), recorded: List<Text> = ["start"]
  lines = List.filled_by(questions.size, index => "line {index}")
  rig.paste((recorded + lines).join("\r") + "\r", has_marks)
  expect replace(edit rig.received, "") == "start\n"
  for index, question in questions {
    for _ in 0..question.delay { rig.wait(50ms) }
    if not rig.modes.has(:echo) { rig.print("\n") }
    rig.modes.set([:echo], not question.is_secret or question.prompts_first)
    rig.print("")

    // The child may throw away whatever has come before it has finished asking.
    expect rig.received == ""
    if question.is_secret {
      rig.print("[sudo] ")
      rig.want(:secret)
      rig.print("password: ")
      expect rig.received == ""
    } else {
      rig.print(if question.is_familiar { "> " } else { "step{index}: " })
      recorded.push(lines[index])
    }

    for _ in 0..10 {
      if rig.received == "" { rig.wait(50ms) }
    }

    expect replace(edit rig.received, "")
      == lines[index] + if question.is_secret { "\r" } else { "\n" }
  }

  expect rig.recorded() == recorded
}

type Answers = List<(Bool, Arrival)> where it.size <= 8

test "however a paste is split into reads, no line that answers a secret is shown or recorded" (
  answers: Answers,
) {
  // Lines that come together while echo is off all go at once, as one secret.
  for index in 1..answers.size {
    if answers[index - 1] == (true, :after_prompt) and answers[index].1 == :with_last { return }
  }

  var reads: List<Text> = ["{paste_start}start\r"]
  for index, (is_secret, arrival) in answers {
    if arrival != :with_last { reads.push("") }
    reads[reads.size - 1].add(if is_secret { "hunter{index}\r" } else { "line{index}\r" })
  }

  reads[reads.size - 1].add(paste_end)
  var rig = Rig()
  rig.press(reads.remove(0))
  for (is_secret, arrival) in answers {
    rig.want(:lines)
    rig.print("\n")
    if arrival == :before_prompt { rig.press(reads.remove(0)) }
    rig.ask(if is_secret { "Password: " } else { "> " }, echoes: not is_secret)
    if arrival == :after_prompt { rig.press(reads.remove(0)) }
  }

  expect rig.received.replace("\r", "\n").lines().size == 1 + answers.size
  expect not rig.picture().contains("hunter")
  expect rig.recorded().all(line => not line.contains("hunter"))
}

table Lag  | time: Duration {
  instant  | 0s
  brief    | 450ms
  slow     | 2s
  slower   | 6s
  just_in  | 9999ms
  too_late | 11s
}

data SlowQuestion { lag: Lag, shows_progress: Bool, is_secret: Bool, is_familiar: Bool }
type SlowQuestions = List<SlowQuestion> where it.size <= 6

test "however slow the child, a pasted line answers its own prompt or is in no history" (
  questions: SlowQuestions,
  has_marks: Bool,
  types_behind: Bool,
) {
  var rig = Rig(rows: 40), recorded: List<Text> = ["start"]
  lines = List.filled_by(questions.size, index => "line {index}")
  rig.paste((recorded + lines).join("\r") + "\r", has_marks)
  expect replace(edit rig.received, "") == "start\n"
  if types_behind { rig.type_slowly("typed\r") }
  typed = if types_behind { "typed\n" } else { "" }
  for index, question in questions {
    rig.want(:lines)
    rig.work(question.lag.time, question.shows_progress)
    if question.lag == :too_late {
      expect rig.received == lines[index..].join("\n") + "\n" + typed
      break
    }

    expect rig.received == "" and not rig.picture().contains(lines[index])
    rig.modes.set([:echo], not question.is_secret)
    if question.is_secret {
      rig.print("\nPassword: ")
      rig.wait(50ms)
      expect replace(edit rig.received, "") == "{lines[index]}\r"
      expect not rig.picture().contains(lines[index])
    } else {
      rig.print(if question.is_familiar { "\n> " } else { "\nstep{index}: " })
      if not question.is_familiar { rig.wait(500ms) }
      behind = if index == questions.size - 1 { typed } else { "" }
      expect replace(edit rig.received, "") == "{lines[index]}\n{behind}"
      recorded.push(lines[index])
    }
  }

  // Nothing of the paste is left, so keys neither wait nor stay out of the history.
  rig.want(:lines)
  rig.type_slowly("after")
  expect rig.picture().ends_with("after|")
  rig.press("\r")
  if types_behind { recorded.push("typed") }
  expect rig.recorded() == recorded + ["after"]
  expect rig.has_recorded_its_history()
}
