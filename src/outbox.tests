fn waiting_for_echo() -> Outbox {
  var outbox = Outbox.new()
  outbox.add("x".repeat(10_000))
  outbox.note_sent(outbox.ready().size, now: 1s)
  outbox
}

test "input is written as fast as it's echoed" {
  var outbox = waiting_for_echo()
  expect (outbox.ready().size, outbox.patience()) == (0, echo_wait)
  outbox.note_printed(100, expects_echo: true, now: 1s)
  expect outbox.ready().size == 100
}

test "input doesn't wait for an echo that isn't coming" {
  var outbox = waiting_for_echo()
  (expects_echo, now) = each((false, 1s), (true, 2s))
  outbox.note_printed(0, expects_echo, now)
  expect outbox.ready().size == 4096
}

test "input that isn't echoed goes as fast as the terminal takes it" {
  var outbox = waiting_for_echo()
  outbox.note_printed(0, expects_echo: false, now: 1s)
  outbox.note_sent(outbox.ready().size, now: 1s)
  expect outbox.ready().size == 10_000 - 2 * 4096
}

type Amount = Int where 0 <= it <= 6000
type Step = add(Amount) | write(Amount) | echo(Amount) | wait

test "each byte is written once and in order, however little the terminal takes" (
  steps: List<Step>,
) {
  var outbox = Outbox.new(), added = "", written = List<u8>(), now = 0s
  for step in steps {
    match step {
      :add(size) => {
        // No two parts of this are alike, so a byte that's out of place shows.
        var more = ""
        while more.size < size { more.add("{added.size + more.size} ") }
        added.add(more)
        outbox.add(more)
      }
      :write(room) => {
        taken = copy outbox.ready().first_items(room)
        written.extend(taken)
        outbox.note_sent(taken.size, now)
      }
      :echo(size) => outbox.note_printed(size, expects_echo: true, now)
      :wait => now += 100ms
    }
  }

  // The rest goes even if nothing more is echoed.
  while not outbox.ready().is_empty() or outbox.patience() != forever {
    written.extend(outbox.ready())
    outbox.note_sent(outbox.ready().size, now)
    now += min(outbox.patience(), 1s)
    outbox.note_printed(0, expects_echo: true, now)
  }

  expect written == added.bytes
}
