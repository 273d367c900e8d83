import system { FakeDisk, FakeEnv }

with Fs, Disk, FileInfo, FileControl = FakeDisk.new(),
  Env = FakeEnv { vars: Map.of_pairs([("XDG_STATE_HOME", "/state")]) }

fn entry(line: Str) -> Entry { Entry { prompt: prompts.id("> "), line } }

test "lines are read back as they were entered" {
  entries = [entry(" a  b "), entry("\té語")]
  var file = HistoryFile { path: "history" }
  file.save(entries)
  expect io.read("history").split('\n').filter_map(parse) == entries
}

test "lines that couldn't be saved go with the next" {
  var file = HistoryFile { path: "history" }
  Fs.denied = ["history"]
  file.save([entry("one")])
  expect file.failure is not none
  Fs.denied = []
  file.save([entry("two")])
  expect file.failure is none
  expect io.read("history").split('\n').filter_map(parse) == [entry("one"), entry("two")]
}

const saved_path: Path = "/state/bareline/console.history"

// Returns what this run was offered as it began.
fn run_entering(entries: [Entry]) -> List<Entry> {
  (opened, offered) = open("console")
  var file = opened
  file.save(entries)
  expect file.failure is none
  offered
}

test "a line that was cut short isn't offered, even after more have been added" {
  _ = run_entering([entry("one"), entry("delete from t where id = 17")])
  io.save(saved_path, io.read(saved_path).cut_bytes(" where").0)
  expect run_entering([entry("two")]) == [entry("one")]
  expect run_entering([]) == [entry("one"), entry("two")]
}

expect parse("nospace") is none
expect parse("id \u{1b}[2J") is none
expect parse(['i', ' ', 0xff]) is none
