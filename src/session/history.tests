// Which lines are recorded, and under which prompt.
import ../history { Entry }
import ../prompts
import ../session { Rig }
import ../typing { ctrl_u, up }
import ./samples { SamplePrompt }

with session

test "each prompt has its own history" {
  var rig = Rig("db[1]> ")
  rig.enter("add user", "Name: ")
  rig.press(up)
  expect rig.line() == ""
  rig.enter("ann", "db[2]> ")
  rig.press("{up}{up}")
  expect rig.line() == "add user"
  rig.enter("", "Name: ")
  rig.press(up)
  expect rig.line() == "ann"
}

type PromptVisits = List<(SamplePrompt, Bool, Bool)> where it.size <= 16

test "each prompt recalls just its own lines, in this run and the next" (visits: PromptVisits) {
  var rig = Rig(""), saved = List<Entry>()
  for index, (sample, is_interrupted, restarts) in visits {
    if restarts {
      saved.append(rig.session.take_for_history_file())
      rig = Rig("", saved: saved)
    }

    rig.print(sample.prompt)
    rig.wait()
    if is_interrupted { rig.print("alert\n") }
    var recalled = ""
    for earlier in reverse 0..index {
      if visits[earlier].0 != sample { continue }
      rig.press(up)
      recalled = "line {earlier}"
      expect rig.line() == recalled
    }

    rig.press(up)
    expect rig.line() == recalled
    rig.press("{ctrl_u}line {index}\r")
  }
}

test "a prompt keeps its history when output comes after it" {
  var rig = Rig("db> ")
  rig.enter("one", "db> ")
  rig.wait()
  rig.print("alert\n")
  rig.enter("two", "db> ")
  expect rig.picture() == "db> one\ndb> alert\ndb> two\ndb> |"
  expect rig.history_at("db> ") == ["one", "two"]
}

test "a child with no prompt has a history too, without blank lines or repeats" {
  var rig = Rig("")
  rig.press("one\rtwo\r \rtwo\r{up}{up}")
  expect rig.line() == "one"
}

test "lines that are kept out are sent, and not recorded" {
  var rig = Rig("db> ", kept_out: ["password", "token "])
  rig.open_file()
  rig.paste("one\rSET PASSWORD x\rtokens\rtoken abc\r", has_marks: each(true, false))
  for _ in 0..4 { rig.print("db> ") }
  expect rig.received == "one\nSET PASSWORD x\ntokens\ntoken abc\n"
  expect rig.forget() == "nothing to forget"
  expect rig.recallable() == ["tokens", "one"]
  expect rig.saved() == ["one", "tokens"]
}

test "only the case of ASCII letters is ignored in keeping lines out" {
  var rig = Rig(kept_out: ["CLé"])
  for line in ["la clé", "LA CLÉ"] { rig.enter(line, "> ") }
  expect rig.recorded() == ["LA CLÉ"]
}

test "a line that was saved before it was kept out stays" {
  var rig = Rig(saved: [Entry { prompt: prompts.id("> "), line: "token a" }], kept_out: ["token"])
  rig.enter("token b", "> ")
  expect rig.recallable() == ["token a"]
}
