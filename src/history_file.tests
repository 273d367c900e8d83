import system { FakeDisk }

with Fs, Disk, FileInfo, FileControl = FakeDisk.new()

fn entry(line: Str) -> Entry { Entry { prompt: prompts.id("> "), line } }

test "lines are read back as they were entered" {
  entries = [entry(" a  b "), entry("\té語")]
  var file = HistoryFile { path: "history" }
  file.save(entries)
  expect io.read("history").split('\n').filter_map(parse) == entries
}

test "lines that couldn't be saved go with the next" {
  var file = HistoryFile { path: "history" }
  Fs.denied = ["history"]
  file.save([entry("one")])
  expect file.failure is not none
  Fs.denied = []
  file.save([entry("two")])
  expect file.failure is none
  expect io.read("history").split('\n').filter_map(parse) == [entry("one"), entry("two")]
}

expect parse("nospace") is none
expect parse("id \u{1b}[2J") is none
expect parse(['i', ' ', 0xff]) is none
