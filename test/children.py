"""Programs to run bareline around, and what a user does at them."""
import glob, hashlib
from harness import Terminal, python

UP, CLEAR, CTRL_C, CTRL_D = "\x1b[A", "\x15", "\x03", "\x04"

ASK = "bash -c 'read -rsp Password: p; echo; echo got ${#p}'"

# Python can miss a signal that comes just before it blocks, so this never does for long.
READ_LINE = """
import select
def read_line():
    while not select.select([0], [], [], 0.05)[0]:
        pass
    return input()
"""

CONSOLE = READ_LINE + """
import getpass
while True:
    try:
        print("db> ", end="")
        line = read_line()
        print("read", repr(line))
        if line == "login":
            print("password is right:", getpass.getpass() == "hunter2")
    except KeyboardInterrupt:
        print("Interrupted")
    except EOFError:
        break
"""


def start(prompt, *command):
    terminal = Terminal(*command)
    terminal.expect(prompt)
    return terminal


def console():
    return start("db> ", *python(CONSOLE))


def dash():
    terminal = start("$ ", "env", "PS1=$ ", "dash")
    enter(terminal, "echo one", "one\r\n$ ")
    return terminal


def enter(terminal, line, answer=""):
    terminal.type(line + "\r")
    terminal.expect(line + "\r\n" + answer)


def press(terminal, keys, shown):
    terminal.type(keys)
    terminal.expect(shown)


def paste(terminal, text, has_marks=True):
    terminal.type(f"\x1b[200~{text}\x1b[201~" if has_marks else text)


def leave(terminal):
    terminal.type(CLEAR + CTRL_D)
    terminal.until(lambda: terminal.process.poll() is not None, "exit")


def saved(terminal, prompt):
    """The lines that were saved under a prompt that has no digits."""
    [path] = glob.glob(terminal.state + "/bareline/*")
    wanted = hashlib.sha256(prompt.strip().encode()).hexdigest()[:16]
    entries = [entry.split(" ", 1) for entry in open(path).read().splitlines()]
    return [line for key, line in entries if key == wanted]
