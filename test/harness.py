"""Runs the built program on a real pseudo-terminal, as a user's terminal would."""
import fcntl, os, re, select, struct, subprocess, sys, tempfile, termios, time

PROGRAM = os.environ["PROGRAM"]
PATIENCE = 30  # seconds

# The program switches this when the child's modes change, which may be between any two of the
# child's writes. A terminal shows nothing for it.
PASTE_MODE = re.compile(rb"\x1b\[\?2004([hl])")


def python(source):
    return [sys.executable, "-u", "-c", source]


class Terminal:
    def __init__(self, *arguments, state=None, program=PROGRAM, variables={}, **options):
        """`variables` changes the environment, and one that's None is taken out of it."""
        self.master, self.slave = os.openpty()
        os.set_blocking(self.master, False)
        self.resize(24, 80)
        self.first_modes = termios.tcgetattr(self.slave)
        self.state = state or tempfile.mkdtemp(dir=os.getcwd())
        self.output = bytearray()
        self.matched = 0
        self.marks_pastes = False
        self.has_marked_pastes = False
        env = {**os.environ, "TERM": "xterm", "XDG_STATE_HOME": self.state, **variables}
        streams = {"stdin": self.slave, "stdout": self.slave, "stderr": self.slave}
        self.process = subprocess.Popen(
            [program, *arguments],
            env={name: value for name, value in env.items() if value is not None},
            start_new_session=True,
            preexec_fn=lambda: fcntl.ioctl(0, termios.TIOCSCTTY, 0),
            **{**streams, **options},
        )

    def resize(self, rows, columns):
        fcntl.ioctl(self.master, termios.TIOCSWINSZ, struct.pack("HHHH", rows, columns, 0, 0))

    def read(self, seconds):
        if not select.select([self.master], [], [], seconds)[0]:
            return False
        start = max(len(self.output) - 7, 0)
        self.output += os.read(self.master, 1 << 16)
        for switch in PASTE_MODE.findall(self.output[start:]):
            self.marks_pastes = switch == b"h"
            self.has_marked_pastes |= self.marks_pastes
        self.output[start:] = PASTE_MODE.sub(b"", self.output[start:])
        return True

    def until(self, condition, what):
        deadline = time.monotonic() + PATIENCE
        while not condition():
            assert time.monotonic() < deadline, f"no {what} in {bytes(self.output[-600:])}"
            self.read(0.01)

    def type(self, keys):
        keys = memoryview(keys.encode() if isinstance(keys, str) else keys)
        while keys:
            readable, writable, _ = select.select([self.master], [self.master], [], PATIENCE)
            assert readable or writable, "the program has stopped reading"
            if readable:
                self.read(0)
            if writable:
                keys = keys[os.write(self.master, keys[:4096]):]

    def expect(self, text):
        """Waits for the text to be printed, after what the last call matched."""
        text = text.encode() if isinstance(text, str) else text
        self.until(lambda: self.output.find(text, self.matched) >= 0, text)
        self.matched = self.output.find(text, self.matched) + len(text)

    def finish(self, code=0):
        """Waits for the program to exit with this code, and to leave the terminal as it was."""
        self.until(lambda: self.process.poll() is not None, "exit")
        while self.read(0):
            pass
        assert self.process.returncode == code, (self.process.returncode, self.output[-600:])
        assert termios.tcgetattr(self.slave) == self.first_modes
        assert not self.marks_pastes


def run_tests(names):
    for name, test in list(names.items()):
        if name.startswith("test_"):
            start = time.monotonic()
            test()
            print(f"ok {name} ({time.monotonic() - start:.1f}s)", flush=True)
