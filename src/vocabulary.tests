import exec

fn Vocabulary.all(self, stem: Str = "") -> List<Text> { @offers(stem, Secrets.new()) }

test "words are ranked by use, then by how often they were printed, then by name" {
  var vocabulary = Vocabulary.new()
  vocabulary.read("stop start status status sync s other\r\n")
  expect vocabulary.all("s") == ["status", "start", "stop", "sync"]
  vocabulary.note_use("sync stop sync secret")
  expect vocabulary.all("s") == ["sync", "stop", "status", "start"]
}

test "words are found however the output is split" {
  printed = "\u{1b}]0;title\u{7}\u{1b}[1mna\u{1b}[0mïve,語\r\n".bytes
  at = each(0..printed.size)
  var vocabulary = Vocabulary.new()
  vocabulary.read(printed[..at])
  vocabulary.read(printed[at..])
  expect vocabulary.all() == ["naïve", "語"]
}

test "the echo of a line isn't the child's word" {
  var vocabulary = Vocabulary.new()
  vocabulary.read("READY")
  vocabulary.expect_echo("lisst users")
  vocabulary.read("lisst users\r\nno users\r\n")
  expect vocabulary.all() == ["READY", "no", "users"]
}

test "no part of an overlong or a skipped word is kept" {
  var vocabulary = Vocabulary.new()
  vocabulary.read("x".repeat(300))
  vocabulary.read("yz one ab")
  vocabulary.skip("x")
  vocabulary.read("cd two ")
  expect vocabulary.all() == ["one", "two"]
}

test "endless output pushes out only words that were never used" {
  var vocabulary = Vocabulary { capacity: 10 }
  vocabulary.read("kept lost ")
  vocabulary.note_use("kept")
  for number in 0..100 { vocabulary.read("n{number} ") }
  expect vocabulary.printed.size <= 11
  expect vocabulary.all().has("kept")
    and vocabulary.all().has("n99")
    and not vocabulary.all().has("lost")
}

type Word = aa | ab | abc | b
type Step = print(Word) | use(Word) | hide(Word)

test "offers match a plain model" (steps: List<Step>) {
  var vocabulary = Vocabulary.new(), secrets = Secrets.new()
  for step in steps {
    match step {
      :print(word) => vocabulary.read("{word.name} ")
      :use(word) => vocabulary.note_use(word.name)
      :hide(word) => {
        secrets.add("{word.name}\r", exec.TerminalModes {})
        secrets.finish()
      }
    }
  }

  is_hidden: [Bool; 4] = [
    steps.has(:hide(:aa)),
    steps.has(:hide(:ab)) or steps.has(:hide(:abc)),
    steps.has(:hide(:abc)),
    true,
  ]
  expected = Word.all
    .filter(word => steps.has(:print(word)) and not is_hidden[Int(word)])
    .sorted_by(
      word => (-steps.count(step => step == :use(word)), -steps.count(step => step == :print(word)))
    )
  expect vocabulary.offers("a", secrets) == expected.map(word => "{word.name}")
}
