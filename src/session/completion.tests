// Which words Tab offers, and in what order.
import exec { TerminalModes }
import ../history { Entry }
import ../history_file
import ../prompts
import ../session { Rig, SmallSize }
import ../typing { ctrl_c, ctrl_u, ctrl_underscore, ctrl_x, shift_tab, up }
import ./samples { InterruptingKey, RunModel, Word }

with session

test "Tab offers the child's words and mine, with the most used first" {
  var rig = Rig("commands: start status stop\n> ")
  rig.enter("stop stpo", "> ")
  rig.press("st\t")
  expect rig.picture().ends_with("> stop|\nstop  stpo  start  status")
  rig.type_slowly("\t\t\r")
  expect rig.picture().ends_with("> start\n|")
  expect rig.received == "stop stpo\nstart\n"
}

test "the chosen offer is always in view" {
  var rig = Rig("word_number_one word_number_three word_number_two\n> ")
  rig.press("w\t\t")
  expect rig.picture().ends_with("three|\nword_number_one  word_number_three")
  rig.press("\t")
  expect rig.picture().ends_with("two|\nword_number_two")
}

test "Tab offers a word that I've entered, in this run or an earlier one" {
  var rig = Rig.after_entering(["select customer_id from t"])
  expect rig.tab_through("cu", 1) == ["customer_id"]

  rig = Rig("db> ", saved: history_file.open("console").1)
  rig.type_slowly("select cu\t\r")
  expect rig.received == "select customer_id\n"

  rig = Rig("db> ")
  expect rig.complete("cu") == ["no completions"]
  rig.enter("{ctrl_u}cursor", "db> ")
  expect rig.tab_through("cu", 1) == ["cursor"]
}

test "my words and the printed ones are ranked together" {
  var rig = Rig("db> ")
  rig.enter("tables", "orders order_items users\ndb> ")
  for line in ["show orbit", "count orbit", "show oracle", "show orders"] {
    rig.enter(line, "db> ")
  }

  expect rig.tab_through("or", 5) == ["orbit", "orders", "oracle", "order_items", "or"]
}

test "my words are split and matched as printed ones are" {
  var rig = Rig.after_entering(["load /var/log/app.log, café."])
  expect rig.tab_through("/v", 1) == ["/var/log/app.log"]
  expect rig.tab_through("ca", 1) == ["café"]
  rig.press(ctrl_underscore)
  expect rig.line() == "ca"
  expect rig.complete("CA") == ["no completions"]
}

test "my words are offered up to 256 bytes" {
  var rig = Rig.after_entering(["{"x".repeat(256)} {"y".repeat(257)}", "é".repeat(129)])
  expect rig.tab_through("x", 1) == ["x".repeat(256)]
  expect rig.complete(each("y", "é")) == ["no completions"]
}

test "the words of another prompt's history are used, but not offered" {
  var rig = Rig("start stop\ndb> ")
  rig.enter("stop stuff", "cfg> ")
  expect rig.complete("st") == ["stop", "start"]
  rig.enter(ctrl_u, "db> ")
  expect rig.complete("st") == ["stop", "stuff", "start"]
}

test "a completion that's open as the prompt changes offers the new prompt's words" {
  var rig = Rig("start\ncfg> ")
  rig.enter("style", "db> ")
  rig.enter("stop stuff", "db> ")
  expect rig.complete("st") == ["stop", "stuff", "start"]
  rig.print("\ncfg> ")
  expect rig.picture().ends_with("cfg> stop|\nstyle  start")
  rig.press("\t")
  expect rig.line() == "style"
  rig.press("\t")
  rig.round("\r\ndb> ", shift_tab)
  expect rig.picture().ends_with("db> stuff|\nstop  stuff  start")
}

test "output leaves an open completion as it is, if the prompt is the same" {
  var rig = Rig.after_entering(["stop stuff"])
  rig.press("st\t")
  rig.print("stalled\n{each("", "db> ")}")
  rig.press("\t")
  expect rig.picture().ends_with("db> stuff|\nstop  stuff")
}

// Lines that are in no history

test "the words of a line that's kept out are neither used nor printed" {
  var rig = Rig("start stop\n> ", kept_out: ["token"])
  rig.enter("stop token stuff", "> ")
  rig.press("st\t")
  expect rig.picture().ends_with("> start|\nstart  stop")
}

test "a forgotten line's words are no longer used, however often it was repeated" {
  saved = List.filled(each(0..3), Entry { prompt: prompts.id("> "), line: "stop stop stay" })
  var rig = Rig("start stay stop\n> ", saved: saved)
  for _ in 0..each(1..=3) { rig.enter("stop stop stay", "> ") }
  rig.enter("stay", "> ")
  rig.press("{up}{up}{ctrl_x}st\t")
  expect rig.picture().ends_with("> stay|\nstay  start  stop")
}

test "a forgotten line's typo is no longer offered" {
  var rig = Rig.after_entering(["show custmer_id", "show customer_id"])
  rig.press("{up}{up}{ctrl_x}")
  expect rig.tab_through("cu", 2) == ["customer_id", "cu"]
  expect rig.tab_through("sh", 1) == ["show"]
}

test "a forgotten line's typo is still offered if the child has printed it" {
  var rig = Rig("db> ")
  rig.enter("show custmer_id", "no custmer_id\ndb> ")
  expect rig.forget() == "forgotten"
  expect rig.complete("cu") == ["custmer_id"]
}

test "a trimmed line's words aren't offered" {
  _ = Rig.after_entering(["alpha", "alps", "albedo"])
  var rig = Rig("db> ", saved: history_file.open("console").0.trim(2))
  expect rig.tab_through("al", 3) == ["albedo", "alps", "al"]
}

test "the words of a pasted line that gave up are used, but not offered" {
  var rig = Rig("hum hut\n> ")
  rig.paste("login\rhunter2 hut\r", has_marks: each(true, false))
  rig.wait(10s)
  rig.print(each("> ", ""))
  expect rig.complete("hu") == ["hut", "hum"]
}

type Phrase = List<Word> where 1 <= it.size <= 3

type WordStep =
  | enter(Phrase)
  | give_up(Phrase)
  | print(Phrase)
  | forget(SmallSize)
  | switch_prompt
  | restart

type WordSteps = List<WordStep> where it.size <= 20

fn line_of(phrase: Phrase) -> Text { phrase.map(word => word.name).join(" ") }

fn count_in(lines: [Text], word: Str) -> Int {
  lines.sum(line => line.split(' ').list().count(other => other == word))
}

test "Tab's offers match a plain model" (steps: WordSteps) {
  var rig = Rig("> ", kept_out: ["token"]), model = RunModel { prompt: "> " }
  var printed = List<Text>(), repeated = List<Text>(), given_up = List<Text>()
  for step in steps {
    match step {
      :enter(phrase) => {
        line = line_of(phrase)
        rig.enter(line, model.prompt)
        if model.lines().last() == line {
          repeated.push(line)
        } else if not phrase.has(:token) {
          model.entries.push(Entry { prompt: prompts.id(model.prompt), line })
        }
      }
      :give_up(phrase) => {
        rig.paste("\r{line_of(phrase)}\r")
        rig.wait(10s)
        rig.print(model.prompt)
        if not phrase.has(:token) { given_up.push(line_of(phrase)) }
      }
      :print(phrase) => {
        rig.enter("", "{line_of(phrase)}\n{model.prompt}")
        printed.push(line_of(phrase))
      }
      :forget(number) => if not model.entries.is_empty() {
        line = model.entries[number % model.entries.size].line
        rig.press("{line}{ctrl_x}")
        model.entries.retain(entry => entry.line != line)
        repeated.retain(other => other != line)
      }
      :switch_prompt => {
        model.prompt = if model.prompt == "> " { "$ " } else { "> " }
        rig.enter("", model.prompt)
      }
      :restart => {
        rig = Rig(model.prompt, saved: model.entries, kept_out: ["token"])
        (printed, repeated, given_up) = ([], [], [])
      }
    }

    used = model.entries.map(entry => entry.line) + repeated + given_up
    expected = Word.all
      .map(word => "{word.name}")
      .filter(word => count_in(printed + model.lines(), word) > 0)
      .sorted_by(word => (-count_in(used, word), -count_in(printed, word), word[..]))
    expect rig.complete("x ") == if expected.is_empty() { ["no completions"] } else { expected }
    rig.press(ctrl_u)
  }
}

// The echo of a key

test "the echo of Ctrl-C isn't part of a word, but a ^C that the child prints is" {
  var rig = Rig("db> ")
  rig.press(ctrl_c)
  rig.print("Interrupted\ndb> ")
  expect rig.tab_through("In", 1) == ["Interrupted"]
  expect rig.complete("C") == ["no completions"]
  rig.enter("{ctrl_u}go", "^Cat\ndb> ")
  expect rig.tab_through("Ca", 1) == ["Cat"]
}

table TextAfterEcho | text: Str     | word: Str? {
  nothing           | ""            | none
  plain             | "Interrupted" | "Interrupted"
  capital           | "Closed"      | "Closed"
  like_echo         | "^Cat"        | "Cat"
  like_stop         | "^Zoo"        | "Zoo"
}

data EchoedKey {
  key: InterruptingKey,
  is_repeated: Bool,  // at once, so that the terminal drops the first echo
  wants_keys: Bool,
  shows_controls: Bool,
  is_busy: Bool,  // a word is on its way as the key is pressed
  text_after: TextAfterEcho,
  read_size: SmallSize,
}

type EchoedKeys = List<EchoedKey> where it.size <= 4

test "whatever keys the terminal echoes, Tab offers just the printed words" (
  echoed_keys: EchoedKeys,
) {
  var rig = Rig("ready\n> "), printed = Set<Text>()
  printed.add("ready")
  rig.is_echo_by_hand = true
  for echoed in echoed_keys {
    rig.modes.set([:icanon], not echoed.wants_keys)
    rig.modes.set([:echoctl], echoed.shows_controls)
    rig.press(echoed.key.bytes.repeat(if echoed.is_repeated { 2 } else { 1 }))
    if echoed.is_busy and echoed.key != :nothing {
      rig.print("busy")
      printed.add("busy")
    }

    // Until a line is entered, nothing says that a second echo won't come.
    text_after = echoed.text_after.text
    (at_once, later) = if echoed.is_repeated { ("", text_after) } else { (text_after, "") }
    rig.print_in_pieces("{rig.echo_of(echoed.key.bytes)}{at_once}\n> ", echoed.read_size)
    rig.modes = TerminalModes {}
    rig.enter("", "\n{later}\n> ")
    if echoed.text_after.word is some(word) { printed.add(word) }
  }

  expect Set.of(rig.complete("x ")) == printed
}
