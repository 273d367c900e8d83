// Ctrl-X.
import io
import ../history { Entry }
import ../history_file
import ../prompts
import ../session { Rig, history_path, set_file_broken }
import ../typing { ctrl_g, ctrl_q, ctrl_r, ctrl_u, ctrl_underscore, ctrl_x, down, left, up }
import ../wrapper
import ./samples { RunModel, Word }

with session

test "Ctrl-X forgets the line that's shown, under every prompt" {
  var rig = Rig("db> ")
  rig.open_file()
  for line in ["token abc", "one", "token abc"] { rig.enter(line, "db> ") }
  for line in ["use cfg", "token abc", "token abcd"] { rig.enter(line, "cfg> ") }
  rig.received = ""
  rig.press(each("{up}{up}", "{ctrl_r}abc{ctrl_r}", "token abc{left}"))
  rig.press(ctrl_x)
  expect rig.picture().ends_with("abcd\ncfg> |\nforgotten") and rig.received == ""
  expect rig.saved() == ["one", "use cfg", "token abcd"]
  rig.press(each(ctrl_underscore, ctrl_g, down))
  expect rig.picture().ends_with("abcd\ncfg> |")
  expect rig.recallable() == ["token abcd"]
  rig.enter("", "db> ")
  expect rig.recallable() == ["use cfg", "one"]
}

test "on an empty line, Ctrl-X forgets the last one that was entered, and no other" {
  var rig = Rig("db> ")
  rig.open_file()
  expect rig.forget() == "nothing to forget"
  rig.enter("one", "db> ")
  rig.enter("slow 2", "")
  rig.enter("hunter22", "db> ")
  if each(true, false) { rig.enter(" ", "db> ") }
  shown = rig.picture()
  rig.press(ctrl_x)
  expect rig.picture() == "{shown}\nforgotten"
  expect rig.forget() == "nothing to forget"
  rig.press(left)
  expect rig.forget() == "nothing to forget"
  rig.press("on")
  expect (rig.forget(), rig.line()) == ("nothing to forget", "on")
  expect rig.saved() == ["one", "slow 2"]
}

test "Ctrl-X finds a copy that only another run has, but not straight after Ctrl-X" {
  var rig = Rig(), other = Rig()
  rig.open_file()
  other.open_file()
  rig.enter("oops", "> ")
  expect rig.forget() == "forgotten"
  other.enter("oops", "> ")
  expect other.saved() == ["oops"]
  expect rig.forget() == "nothing to forget"
  rig.press(each("oops", ctrl_q))
  expect (rig.forget(), rig.saved()) == ("forgotten", [])
}

test "with no file, Ctrl-X says whether there might be one" {
  var rig = Rig()
  is_wanted = each(true, false)
  if is_wanted { rig.store = :unusable("console") }
  rig.enter("oops", "> ")
  expect rig.forget() == if is_wanted { "forgotten for this run only" } else { "forgotten" }
  expect rig.recallable() == [] and Fs.files.is_empty()
}

test "what Ctrl-X said stays beneath the line when output arrives" {
  var rig = Rig()
  rig.enter("oops", "> ")
  rig.press(ctrl_x)
  rig.print("alert\n")
  expect rig.picture() == "> oops\nalert\n> |\nforgotten"
}

test "keys that come along with Ctrl-X act on the line that it leaves" {
  var rig = Rig()
  rig.enter("oops", "> ")
  rig.press("{up}{ctrl_x}a{ctrl_x}b")
  expect rig.picture() == "> oops\n> ab|"
}

test "Ctrl-X is ignored in a paste, and waits behind one" {
  var rig = Rig()
  rig.paste("one\r{ctrl_x}one{ctrl_x}s\roops\r", has_marks: each(true, false))
  rig.press(ctrl_x)
  for _ in 0..3 { rig.print("> ") }
  expect (rig.recallable(), rig.received) == (["ones", "one"], "one\nones\noops\n")
}

test "Ctrl-X goes to a child that wants single keys or a secret" {
  var rig = Rig()
  rig.enter("one", "> ")
  rig.want(each(:keys, :secret))
  rig.type_slowly("{ctrl_x}\r")
  expect (rig.received, rig.recorded()) == ("one\n{ctrl_x}\r", ["one"])
}

test "Ctrl-X forgets nothing while the line isn't back on the screen" {
  var rig = Rig()
  rig.enter("one", "> ")
  rig.press(up)
  rig.ask("", echoes: false)
  rig.want(:lines)
  rig.press(ctrl_x)
  expect (rig.picture(), rig.recorded()) == ("> one\n> one|", ["one"])
}

type HistoryStep = enter(Word) | forget(Word) | forget_last | switch_prompt
type HistorySteps = List<(Bool, HistoryStep)> where it.size <= 24

test "two runs that enter, keep out and forget lines match a plain model" (steps: HistorySteps) {
  var rigs = List.filled_by(2, _ => Rig("db> ", kept_out: ["OKE"]))
  var models = List.filled(2, RunModel {}), file = List<Entry>()
  for edit rig in rigs { rig.open_file() }
  for (is_first, step) in steps {
    run = if is_first { 0 } else { 1 }
    edit rig = rigs[run]
    edit model = models[run]
    match step {
      :enter(word) => {
        rig.enter(word.name, model.prompt)
        model.last = "{word.name}"
        if word != :token and model.lines().last() != model.last {
          entry = Entry { prompt: prompts.id(model.prompt), line: model.last }
          model.entries.push(entry)
          file.push(entry)
        }
      }
      :forget(_) | :forget_last => {
        line = if step is :forget(word) { "{word.name}" } else { model.last }
        if step is :forget(_) { rig.press(line) }
        has_copy = (model.entries + file).any(entry => entry.line == line)
        expect rig.forget() == if has_copy { "forgotten" } else { "nothing to forget" }
        rig.press(ctrl_u)
        model.entries.retain(entry => entry.line != line)
        file.retain(entry => entry.line != line)
      }
      :switch_prompt => {
        model.prompt = if model.prompt == "db> " { "cfg> " } else { "db> " }
        rig.enter("", model.prompt)
      }
    }

    wrapper.update_history(edit rig.session, edit rig.store)
    expect history_file.open("console").1 == file
    expect rig.history_at(model.prompt) == model.lines()

    // Each line is one word, and the child prints only its prompts.
    expect Set.of(rig.complete("x ").filter(word => word is not "db" | "cfg"))
      == Set.of(model.lines())
    rig.press(ctrl_u)
  }
}

// Trying again

test "Ctrl-X says when it can't read the file, and the line stays" {
  var rig = Rig.after_entering(["one", "token abc"])
  set_file_broken(true)
  expect rig.forget() == "forgotten for this run only"
  rig.press("token abc")
  expect (rig.forget(), rig.line()) == ("can't read the history file", "token abc")
  io.remove(history_path)
  rig.press(left)
  expect (rig.forget(), rig.line()) == ("nothing to forget", "token abc")
  set_file_broken(false)
  rig.press(left)
  expect (rig.forget(), rig.line(), rig.saved()) == ("forgotten", "", ["one"])
}

test "Ctrl-X straight after one that failed tries the same line again" {
  var rig = Rig.after_entering(["one", "token abc"])
  set_file_broken(true)
  expect rig.forget() == "forgotten for this run only"
  if each(true, false) {
    expect rig.forget() == "forgotten for this run only"
  } else {
    rig.press("token abc")
    for _ in 0..2 { expect rig.forget() == "can't read the history file" }
  }

  set_file_broken(false)
  expect (rig.forget(), rig.line(), rig.saved()) == ("forgotten", "", ["one"])
  expect (rig.forget(), rig.saved()) == ("nothing to forget", ["one"])
}

type ForgettingStep = forget | type_line(Word) | break_or_mend_file
type ForgettingSteps = List<ForgettingStep> where it.size <= 16

test "Ctrl-X says what became of the line, however often it's tried and the file comes and goes" (
  steps: ForgettingSteps,
  began_without_file: Bool,
) {
  var file: List<Text> = ["one", "two", "token"]
  var rig = Rig.after_entering(file), remembered = copy file
  if began_without_file { rig.store = :unusable("console") }
  var is_broken = false, meant = "token", said = ""
  for step in steps {
    match step {
      :type_line(word) => {
        rig.press("{ctrl_u}{word.name}")
        (meant, said) = ("{word.name}", "")
      }
      :break_or_mend_file => {
        is_broken = not is_broken
        set_file_broken(is_broken)
      }
      :forget => {
        said = if said is "forgotten" | "nothing to forget" {
          "nothing to forget"
        } else if remembered.has(meant) and began_without_file {
          "forgotten for this run only"
        } else if remembered.has(meant) or said == "forgotten for this run only" {
          if is_broken { "forgotten for this run only" } else { "forgotten" }
        } else if is_broken {
          "can't read the history file"
        } else {
          if file.has(meant) { "forgotten" } else { "nothing to forget" }
        }

        expect rig.forget() == said
        if said.starts_with("forgotten") { remembered.retain(line => line != meant) }
        if said == "forgotten" { file.retain(line => line != meant) }
        if said == "nothing to forget" { expect not file.has(meant) }
      }
    }

    expect rig.history_at("db> ") == remembered
    if not is_broken { expect rig.saved() == file }
  }
}
