import sim
import system { FakeDisk, FakeEnv }
import tasks

with Fs, Disk, FileInfo, FileControl = FakeDisk.new(),
  Env = FakeEnv { vars: Map.of_pairs([("XDG_STATE_HOME", "/state")]) }

fn entry(line: Str) -> Entry { Entry { prompt: prompts.id("> "), line } }

test "lines are read back as they were entered" {
  entries = [entry(" a  b "), entry("\té語")]
  var file = HistoryFile { folder: ".", path: "history" }
  file.save(entries)
  expect io.read("history").split('\n').filter_map(parse) == entries
}

test "lines that couldn't be saved go with the next" {
  var file = HistoryFile { folder: ".", path: "history" }
  Fs.denied = ["history"]
  file.save([entry("one")])
  expect file.failure is not none
  Fs.denied = []
  file.save([entry("two")])
  expect file.failure is none
  expect io.read("history").split('\n').filter_map(parse) == [entry("one"), entry("two")]
}

const saved_path: Path = "/state/bareline/console.history"

// Returns what this run was offered as it began.
fn run_entering(entries: [Entry]) -> List<Entry> {
  (opened, offered) = open("console")
  var file = opened
  file.save(entries)
  expect file.failure is none
  offered
}

test "a line that was cut short isn't offered, even after more have been added" {
  _ = run_entering([entry("one"), entry("delete from t where id = 17")])
  io.save(saved_path, io.read(saved_path).cut_bytes(" where").0)
  expect run_entering([entry("two")]) == [entry("one")]
  expect run_entering([]) == [entry("one"), entry("two")]
}

type Loss = Int where 1 <= it <= 40  // in bytes
type Event = enter(is_first_run: Bool) | cut(Loss)
type Events = List<Event> where it.size <= 12

test "wherever the file is cut, just the whole lines that are left are offered" (events: Events) {
  var runs: List<HistoryFile> = [open("console").0, open("console").0]
  var whole = List<(Entry, Size)>()  // each with where it ends
  for index, event in [Event.enter(true)] + events {
    match event {
      :enter(is_first_run) => {
        entered = entry("drop 語 {index}00")
        runs[if is_first_run { 0 } else { 1 }].save([entered])
        whole.push((entered, io.read(saved_path).size))
      }
      :cut(loss) => {
        contents = io.read(saved_path)
        size = max(contents.size - loss, 0)
        io.save(saved_path, contents[..size])
        whole.retain(((_, end)) => end <= size)
      }
    }

    expect open("console").1 == whole.map(((entered, _)) => entered)
  }
}

test "a file from an earlier release is still read" {
  io.make_folders("/state/bareline")
  io.save(saved_path, "62b67e1f685b7fef one\n62b67e1f685b7fef two\n")
  expect run_entering([]) == [entry("one"), entry("two")]
}

expect parse("nospace") is none
expect parse("id \u{1b}[2J") is none
expect parse(['i', ' ', 0xff]) is none

expect ["a", "7", "db-1_live.EU", "a".repeat(64)].all(name => is_name(name))

expect not ["", "../x", ".x", "-x", "_x", "a/b", "a b", "é", "a".repeat(65)].any(
  name => is_name(name)
)

fn at_cfg(line: Str) -> Entry { Entry { prompt: prompts.id("cfg> "), line } }

type Few = Int where 1 <= it <= 3

test "trimming keeps a line unless its prompt has enough newer ones" (
  drawn: List<(Few, Few)>,
  limit: Few,
) {
  entries =
    drawn.map(((node, line)) => Entry { prompt: prompts.id("node{node}> "), line: "{line}" })
  var expected = List<Entry>()
  for index, entered in entries {
    newer = entries[index + 1..].count(other => other.prompt == entered.prompt)
    if newer < limit { expected.push(entered) }
  }

  _ = run_entering(entries)
  expect open("console").0.trim(limit) == expected
  expect run_entering([]) == expected
}

test "damaged lines go with trimmed ones, and don't count as kept" {
  io.make_folders("/state/bareline")
  id = Text(prompts.id("> "))
  io.save(saved_path, "{id} a\n{id} b\n{id} c{cut_mark}nospace\n\u{0}\u{0}{id} d\n{id} e")
  _ = open("console").0.trim(1)
  expect io.read_text(saved_path) == "{id} b\n"
}

test "a power cut in the middle of trimming leaves the old lines or the new" {
  entries: List<Entry> = [entry("a"), at_cfg("x"), entry("b")]
  _ = run_entering(entries)
  (file, _) = open("console")
  Disk.power_loss_after = each(0..12)
  kept = file.trim(1) catch _ { [] }
  Disk.restart(each(0..5))
  offered = run_entering([])
  expect offered == entries[1..] or kept.is_empty() and offered == entries
}

fn is_on_disk(text: Str) -> Bool {
  io.list_names("/state/bareline").any(name => io.read("/state/bareline/{name}").contains(text))
}

fn run_forgetting(line: Str, copies: Copies = :in_memory) -> Outcome {
  var file = open("console").0
  file.forget(line, copies)
}

test "every exact copy is forgotten, whichever run saved it and under whichever prompt" {
  var first = open("console").0, second = open("console").0
  second.save([entry("oops"), entry("oops "), at_cfg("oops"), at_cfg("Oops")])
  expect first.forget("oops", each(:in_memory, :unknown)) == :everywhere
  second.save([entry("three")])
  expect run_entering([]) == [entry("oops "), at_cfg("Oops"), entry("three")]
}

test "with no copy to forget, no file is made or changed" {
  expect run_forgetting("on", :unknown) == :no_copy and Fs.files.is_empty()
  io.save(saved_path, "id one\ndamaged\n")
  expect run_forgetting("on", :unknown) == :no_copy
  expect io.read_text(saved_path) == "id one\ndamaged\n"
}

test "a run that began without its file still looks there for a line to forget" {
  var store = Store.unusable("console")
  expect store.forget("oops", :unknown) == :no_copy and not io.exists("/state")
  _ = run_entering([entry("one"), entry("oops")])
  Fs.denied = ["/state/bareline/console.history"]
  expect store.forget("oops", :unknown) == :unreadable
  Fs.denied = []
  expect store.forget("other", :unknown) == :no_copy
  expect store.forget("oops", :unknown) == :everywhere
  expect run_entering([]) == [entry("one")]
}

test "a file that there's no HOME to find can't be read" {
  Env.vars.clear()
  var store = Store.unusable("console")
  expect store.forget("oops", :unknown) == :unreadable
  expect store.forget("oops", each(:in_memory, :left_behind)) == :this_run_only
}

test "a copy that was cut short is forgotten too" {
  _ = run_entering([entry("one"), entry("oops")])
  io.save(saved_path, io.read(saved_path).trim_end())
  if each(true, false) { _ = run_entering([entry("two")]) }
  expect run_forgetting("oops") == :everywhere and not is_on_disk("oops")
}

test "a line that's forgotten before it could be saved is never saved" {
  var file = open("console").0
  file.save([entry("one")])
  Fs.free_bytes = 0
  file.save([entry("oops"), entry("two")])
  expect file.forget("oops", :in_memory) == :this_run_only
  Fs.free_bytes = 1 << 20
  file.close()
  expect run_entering([]) == [entry("one"), entry("two")]
}

test "whatever fails in forgetting, other lines stay, and a line that's said to be gone is gone" {
  entries: List<Entry> = [entry("oops"), at_cfg("token"), entry("two")]
  _ = run_entering(entries)
  var file = open("console").0
  loses_power = each(true, false)
  if loses_power { Disk.power_loss_after = each(0..12) } else { Fs.failing_changes = [each(0..12)] }
  outcome = file.forget("oops", :in_memory)
  Disk.restart(each(0..5))
  (Disk.power_loss_after, Fs.failing_changes) = (-1, [])
  offered = run_entering([])
  expect offered == entries[1..] or outcome == :this_run_only and offered == entries
  expect outcome == :this_run_only or not is_on_disk("oops")

  // What was left halfway has this line too.
  expect run_forgetting("token") == :everywhere and not is_on_disk("token")
}

test "runs that forget and trim, and may be killed, lose nothing that another is saving" {
  entered = List.filled_by(4, index => entry("line {index}"))
  _ = run_entering([entry("oops")] + List.filled(5, at_cfg("x")))
  simulate(only: [:crash], () => {
    _ = tasks.all(
      () => {
        var file = open("console").0
        for line in entered { file.save([line]) }
        file.close()
      },
      () => sim.with_crashes(() => run_forgetting("oops") catch e { panic("{e}") }),
      () => sim.with_crashes(() => open("console").0.trim(4) catch e { panic("{e}") }),
    )
  })

  expect run_entering([]) == List.filled(4, at_cfg("x")) + entered
  expect not is_on_disk("oops")
}

test "a line isn't said to be gone while another run has yet to save it" {
  _ = run_entering([entry("oops")])
  var other = open("console").0
  Fs.free_bytes = 0
  other.save([entry("oops"), entry("two")])
  Fs.free_bytes = 1 << 20
  expect run_forgetting("oops") == :this_run_only and not is_on_disk("oops")
  other.save([])
  expect run_forgetting("oops", :unknown) == :everywhere
  other.close()
  expect run_entering([]) == [entry("two")]
}

test "a run that forgets its only unsaved line has nothing left to save" {
  var file = open("console").0
  Fs.free_bytes = 0
  file.save([entry("oops")])
  Fs.free_bytes = 1 << 20
  expect file.forget("oops", :in_memory) == :everywhere
  expect run_forgetting("other") == :everywhere and file.failure is none
}
