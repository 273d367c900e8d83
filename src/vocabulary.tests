import exec
import random

fn Vocabulary.all(self, stem: Str = "") -> List<Text> { @offers(stem, Tally.new(), Secrets.new()) }

test "words are ranked by use, then by how often they were printed, then by name" {
  var vocabulary = Vocabulary.new()
  vocabulary.read("stop start status status sync s other\r\n")
  expect vocabulary.all("s") == ["status", "start", "stop", "sync"]
  vocabulary.note_use("sync stop sync secret")
  expect vocabulary.all("s") == ["sync", "stop", "status", "start"]
}

test "words are found however the output is split" {
  printed = "\u{1b}]0;title\u{7}\u{1b}[1mna\u{1b}[0mïve,語\r\n".bytes
  at = each(0..printed.size)
  var vocabulary = Vocabulary.new()
  vocabulary.read(printed[..at])
  vocabulary.read(printed[at..])
  expect vocabulary.all() == ["naïve", "語"]
}

test "the echo of a line isn't the child's word" {
  var vocabulary = Vocabulary.new()
  vocabulary.read("READY")
  vocabulary.expect_echo("lisst users")
  vocabulary.read("lisst users\r\nno users\r\n")
  expect vocabulary.all() == ["READY", "no", "users"]
}

test "no part of an overlong or a skipped word is kept" {
  var vocabulary = Vocabulary.new()
  vocabulary.read("x".repeat(300))
  vocabulary.read("yz one ab")
  vocabulary.skip("x")
  vocabulary.read("cd two ")
  expect vocabulary.all() == ["one", "two"]
}

test "endless output pushes out only words that were never used" {
  var vocabulary = Vocabulary { capacity: 10 }
  vocabulary.read("kept lost ")
  vocabulary.note_use("kept")
  for number in 0..100 { vocabulary.read("n{number} ") }
  expect vocabulary.printed.size <= 11
  expect vocabulary.all().has("kept")
    and vocabulary.all().has("n99")
    and not vocabulary.all().has("lost")
}

test "printed and recorded words make one list of the best 100, which withheld ones don't shorten" {
  var vocabulary = Vocabulary.new(), recorded = Tally.new(), secrets = Secrets.new()
  names = List.filled_by(150, number => "w{number.zero_pad(3)}")
  vocabulary.read("{names[..100].join(" ")} ")
  vocabulary.note_use(names[80..].join(" "))
  recorded.add(names[80..].join(" "))
  secrets.add("w149\r", exec.TerminalModes {})
  secrets.finish()
  expect vocabulary.offers("w", recorded, secrets) == names[80..149] + names[..31]
}

type Word = aa | ab | abc | b
type Step = print(Word) | use(Word) | record(Word) | hide(Word)

test "offers match a plain model" (steps: List<Step>) {
  var vocabulary = Vocabulary.new(), recorded = Tally.new(), secrets = Secrets.new()
  for step in steps {
    match step {
      :print(word) => vocabulary.read("{word.name} ")
      :use(word) => vocabulary.note_use(word.name)
      :record(word) => {
        vocabulary.note_use(word.name)
        recorded.add(word.name)
      }
      :hide(word) => {
        secrets.add("{word.name}\r", exec.TerminalModes {})
        secrets.finish()
      }
    }
  }

  is_hidden: [Bool; 4] = [
    steps.has(:hide(:aa)),
    steps.has(:hide(:ab)) or steps.has(:hide(:abc)),
    steps.has(:hide(:abc)),
    true,
  ]
  expected = Word.all
    .filter(
      word => (steps.has(:print(word)) or steps.has(:record(word))) and not is_hidden[Int(word)]
    )
    .sorted_by(
      word => (
        -steps.count(step => step == :use(word) or step == :record(word)),
        -steps.count(step => step == :print(word)),
      )
    )
  expect vocabulary.offers("a", recorded, secrets) == expected.map(word => "{word.name}")
}

test "a word is only left out for 100 better ones, in whatever order they came" (seed: u8) {
  var rng = random.new(seed), vocabulary = Vocabulary.new(), recorded = Tally.new()
  [printed, entered_here, entered_elsewhere] = List.filled_by(
    3,
    _ => List.filled_by(rng.below(150), _ => "w{rng.below(200)}"),
  ) else panic("three were made")
  entered = entered_elsewhere + entered_here
  vocabulary.read("{printed.join(" ")} ")
  vocabulary.note_use(entered.join(" "))
  recorded.add(entered_here.join(" "))
  ranked = Set.of(printed + entered_here)
    .map(
      word => (
        -entered.count(other => other == word),
        -printed.count(other => other == word),
        "{word}",
      )
    )
    .sorted()
  expect vocabulary.offers("w", recorded, Secrets.new())
    == ranked.first_items(100).map(((_, _, word)) => word)
}
