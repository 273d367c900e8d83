// Runs the child on a pseudo-terminal, and carries bytes and signals between it and the user.
import exec
import io
import net
import sockets
import system
import tasks
import unix
import ./handover
import ./history { Entry, Filter }
import ./history_file { Store }
import ./keyboard { Keyboard }
import ./layout { Window }
import ./outbox { Outbox }
import ./rounds { Round }
import ./session { Session }

const chunk_bytes = 64 << 10

// Far more than a pseudo-terminal holds. It only stops a process that the child left behind, and
// that prints without end, from keeping the wrapper alive.
const max_last_output_bytes = 1 << 20

// A child that has closed its terminal may open /dev/tty again, and nothing announces that.
const reopen_interval = 100ms

// How long the child has to clean up once the wrapper can no longer use the user's terminal.
const stop_grace = 5s

const forwarded_signals: List<unix.SignalKind> = [:hup, :int, :quit, :term, :usr1, :usr2]

pub type Exit = exited(Int) | killed(Int)
pub data NotStarted { reason: system.FsError }
pub data TerminalError { reason: system.FsError }

pub TerminalError is Shown {
  fn text(self) -> LogLine { "a terminal can't be used: {@reason}" }
}

type Wrapper {
  child: exec.Child,
  pty: net.ConnId,
  session: Session,
  is_pty_closed: Bool = false,  // nobody had its other side open at the last read
  keyboard: Keyboard = Keyboard.new(),
  outbox: Outbox = Outbox.new(),
}

pub fn run(command: exec.Command, saved: [Entry], filter: Filter, edit store: Store) -> Exit {
  // Nothing else writes to the child, and only Ctrl-Z joins what the session has queued for it.
  claim never uses Net.write except [Wrapper.send]
  claim never uses Outbox.add except [Wrapper.send, Wrapper.stop_foreground_job]

  // Nor does anything else take bytes out of either queue.
  claim never uses Session.take_for_child except [Wrapper.send]
  claim never uses Outbox.note_sent except [Wrapper.send]
  claim never uses Outbox.clear except [Wrapper.send]

  sockets.receive_signals(forwarded_signals + [:winch, :cont], signals => {
    var wrapper = Wrapper.start(command, saved, filter)
    if Terminal.set_input_mode(:raw) is :failed(reason) { fail TerminalError { reason } }
    exit = wrapper.relay(signals, edit store)

    // This fails if the terminal has gone, and then there's nothing to restore.
    _ = Terminal.set_input_mode(:normal)
    exit
  })
}

fn modes_of(terminal: net.Conn) -> exec.TerminalModes {
  match Exec.modes(terminal) {
    :ok(modes) => modes
    :failed(reason) => fail TerminalError { reason }
  }
}

// A serial line may report no size.
fn window_size() -> Window {
  if Terminal.size(:output) is :ok(columns, rows) and columns > 0 and rows > 0 {
    Window { columns, rows }
  } else {
    Window { columns: 80, rows: 24 }
  }
}

fn Wrapper.start(command: exec.Command, saved: [Entry], filter: Filter) -> Wrapper {
  own_terminal = match Exec.standard_stream(:input) {
    :ok(stream) => stream
    :failed(reason) => fail TerminalError { reason }
  }

  window = window_size()
  options = exec.Start {
    input: :terminal,
    output: :terminal,
    error: if Terminal.is_terminal(:error) { :terminal } else { :inherit },
    passes_inherited_fds: true,
    parent_death_signal: :hup,
    rows: window.rows,
    columns: window.columns,
    terminal_modes: modes_of(own_terminal),
  }

  child = match exec.start(command, options) {
    :started(started) => started
    :not_runnable => fail NotStarted { reason: :invalid }
    :failed(reason) => fail NotStarted { reason }
  }

  pty = Exec.stream(child, :input) else panic("the child's input is a terminal")
  Wrapper { child, pty, session: Session.new(window, saved, filter) }
}

fn Wrapper.relay(edit self, signals: sockets.SignalQueue, edit store: Store) -> Exit {
  start = Clock.monotonic()
  loop {
    patience = min(@patience(), store.patience())
    (_, input, signal, status) = tasks.race(
      () => tasks.limit_waits(patience, () => @wait_for_pty()),
      () => Stdin.read(chunk_bytes),
      () => signals.next(),
      () => Exec.wait(@child),
    )

    match status {
      :exited(code) => return @finish(:exited(code))
      :killed(number) => return @finish(:killed(number))
      :stopped(_) => if @suspend(signals) is some(exit) { return exit }
      :timed_out | :canceled => {}
      :closed | :malformed => panic("the child is only waited for here")
    }

    if signal is some(kind) { @handle_signal(kind) }
    read: List<u8> = match input {
      :ok(bytes) => bytes
      :timed_out | :canceled => []
      :closed | :failed(_) | :malformed => return @hang_up()
    }

    now = Clock.monotonic() - start
    typed = @keyboard.push(read, now)
    printed = @read_output()
    round = Round { now, printed, typed, modes: modes_of(@pty) }
    @session.advance(round)

    // The child's input goes first, while the modes that it was encoded for are fresh.
    @send(round)
    if @session.take_suspend_key() is some(key) { @stop_foreground_job(key) }
    update_history(edit @session, edit store)
    io.write_stdout(@session.take_for_screen()) catch _ { return @hang_up() }
  }
}

// Saves first, so that no copy of a line is still on its way to the file once that's forgotten.
pub fn update_history(edit session: Session, edit store: Store) {
  entries = session.take_for_history_file()
  if edit store is :open(file) { file.save(entries) }
  request = session.line_to_forget() else return
  session.finish_forgetting(request.line, store.forget(request.line, request.copies))
}

// How long to wait for something to happen before starting a round anyway.
fn Wrapper.patience(self) -> Duration {
  claim if @is_pty_closed { result <= 100ms }

  patience = min(@session.patience(), min(@keyboard.patience(), @outbox.patience()))
  if @is_pty_closed { min(patience, reopen_interval) } else { patience }
}

fn Wrapper.wait_for_pty(self) {
  // Output never goes unnoticed. It's either watched for here, or `patience` is short.
  claim before Net.wait_for_any(watched, _) { watched == [@pty] }
  claim Net.wait_for_any called or @is_pty_closed

  if @is_pty_closed {
    _ = tasks.sleep(forever)
  } else {
    to_write: List<net.ConnId> = if @outbox.ready().is_empty() { [] } else { [@pty] }
    _ = Net.wait_for_any([@pty], to_write)
  }
}

fn Wrapper.read_output(edit self) -> List<u8> {
  var output = List<u8>()
  @is_pty_closed = Net.read_some(@pty, edit output, chunk_bytes) is not :ok(_)
  output
}

fn Wrapper.send(edit self, round: Round) {
  // What the session has queued is written once and in order. Whatever the terminal doesn't take
  // stays in the outbox, unless the terminal has closed.
  spec owed = old @outbox.unsent + old @session.for_child
  claim @session.for_child.is_empty()
  claim Net.write_some.calls.size <= 1
  claim before Net.write_some(to, bytes) { to == old @pty and bytes.is_prefix_of(owed) }
  claim every Net.write_some(_, _) returned answer {
    if answer is :sent(count) { @outbox.unsent == owed[count..] }
  }

  claim if Net.write_some never called { @outbox.unsent == owed and @outbox.ready().is_empty() }

  // Single keys and secrets only ever wait for room in the terminal.
  claim if handover.demand(round.modes) != :lines {
    @outbox.unsent.is_empty() or not @outbox.ready().is_empty()
  }

  @outbox.note_printed(round.printed.size, handover.demand(round.modes) == :lines, round.now)
  @outbox.add(@session.take_for_child())
  if @outbox.ready().is_empty() { return }
  match Net.write_some(@pty, @outbox.ready()) {
    :sent(count) => @outbox.note_sent(count, round.now)
    :closed => @outbox.clear()  // Nobody is left to read it.
    :secured => panic("a terminal has no TLS")
  }
}

// A signal or a new size can only fail to reach a child that has ended, which the next round sees.
fn Wrapper.handle_signal(edit self, kind: unix.SignalKind) {
  if forwarded_signals.has(kind) {
    _ = Exec.signal(@child, kind, false)
    return
  }

  // While the wrapper was stopped, the shell had the terminal, and its size may have changed.
  if kind == :cont { @resume() }
  window = window_size()
  _ = Exec.resize(@pty, window.rows, window.columns)
  @session.resize(window)
}

// The child leads a session of its own, so no shell is there to continue it, and the kernel ignores
// Ctrl-Z for it. A job that the child has put in the foreground gets the key as usual.
fn Wrapper.stop_foreground_job(edit self, key: u8) {
  if Exec.foreground(@pty) == :ok(Exec.pid(@child)) {
    _ = Exec.signal(@child, :stop, true)
  } else {
    @outbox.add([key])
  }
}

// The child has stopped, so the wrapper stops too, which gives the user their shell back. Returns
// how the child ended, if the job was killed meanwhile.
fn Wrapper.suspend(edit self, signals: sockets.SignalQueue) -> Exit? {
  @session.suspend()
  io.write_stdout(@session.take_for_screen()) catch _ { return @hang_up() }

  // This returns once the wrapper is continued, or at once if there's no shell to do that.
  _ = Terminal.set_input_mode(:stopped)
  _ = Exec.signal(@child, :cont, true)
  while signals.next(wait: 0s) is some(kind) {
    // `kill %1` continues the job in the background, where using the terminal would stop it again.
    if kind is :term | :hup { return @stop_child(kind) }
    if forwarded_signals.has(kind) { @handle_signal(kind) }
  }

  @handle_signal(:cont)
  none
}

fn Wrapper.resume(edit self) {
  // A hang-up sends :cont too. Setting the mode then fails, and so does the next read of a key.
  _ = Terminal.set_input_mode(:raw)
  @session.resume()
}

// Shows what the child printed just before it ended.
fn Wrapper.finish(edit self, exit: Exit) -> Exit {
  var printed = List<u8>()
  while printed.size < max_last_output_bytes {
    more = @read_output()
    if more.is_empty() { break }
    printed.append(more)
  }

  @session.finish(printed)
  io.write_stdout(@session.take_for_screen()) catch _ {}  // The terminal has gone.
  exit
}

// The user's terminal has gone, so the child's goes too.
fn Wrapper.hang_up(edit self) -> Exit {
  Net.close(@pty)
  @stop_child(:hup)
}

fn Wrapper.stop_child(self, signal: unix.SignalKind) -> Exit {
  match exec.stop(@child, signal, stop_grace) {
    :exited(code) => :exited(code)
    :killed(number) => :killed(number)
    :gone | :timed_out => :killed(unix.SignalKind.kill.number)
  }
}
