fn waiting_for_echo() -> Outbox {
  var outbox = Outbox.new()
  outbox.add("x".repeat(10_000))
  outbox.note_sent(outbox.ready().size, now: 1s)
  outbox
}

test "input is written as fast as it's echoed" {
  var outbox = waiting_for_echo()
  expect (outbox.ready().size, outbox.patience()) == (0, echo_wait)
  outbox.note_printed(100, expects_echo: true, now: 1s)
  expect outbox.ready().size == 100
}

test "input doesn't wait for an echo that isn't coming" {
  var outbox = waiting_for_echo()
  (expects_echo, now) = each((false, 1s), (true, 2s))
  outbox.note_printed(0, expects_echo, now)
  expect outbox.ready().size == 4096
}
