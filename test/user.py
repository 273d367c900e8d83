"""What a user does at a terminal, and what they find in the history file afterward."""
import contextlib, fcntl, hashlib, os
from children import CONSOLE_EXIT_CODE, got

UP, DOWN, LEFT, HOME = "\x1b[A", "\x1b[B", "\x1b[D", "\x1b[H"
CTRL_LEFT, ESC, BACKSPACE = "\x1b[1;5D", "\x1b", "\x7f"


def ctrl(letter):
    return chr(ord(letter) & 0x1F)


def press(terminal, keys, shown):
    terminal.type(keys)
    terminal.expect(shown)


def marked(text):
    return f"\x1b[200~{text}\x1b[201~"


def paste(terminal, text, has_marks=True):
    terminal.type(marked(text) if has_marks else text)


def run(terminal, command, printed=""):
    """Enters a command at any program, and waits for its echo and then for this."""
    press(terminal, command + "\r", command + "\r\n" + printed)


def expect_read(terminal, *lines):
    """Waits for the console to read each line, and to prompt again."""
    for line in lines:
        terminal.expect(got(line))
        terminal.expect("> ")


def press_enter(terminal, line, after=""):
    """Presses the keys in `after` and then Enter, which has to give the console this line."""
    press(terminal, after + "\r", line + "\r\n")
    expect_read(terminal, line)


def enter(terminal, *lines):
    for line in lines:
        press_enter(terminal, line, after=line)


def forget(terminal, keys="", answer="forgotten"):
    """Presses the keys and then Ctrl-X, which has to give just this answer."""
    press(terminal, keys + ctrl("X"), answer + ESC)


def leave(terminal, code=CONSOLE_EXIT_CODE):
    """Ends the input, and checks the exit code and that the terminal is as it was."""
    terminal.type(ctrl("D"))
    terminal.finish(code)


def history_files(terminal):
    """Every file in the histories' folder, hidden or not."""
    return [entry.path for entry in os.scandir(terminal.state + "/bareline")]


def history_file(terminal):
    [path] = history_files(terminal)
    return path


def prompt_id(prompt):
    """This only suits a prompt that has no digits."""
    return hashlib.sha256(prompt.strip().encode()).hexdigest()[:16]


def lines_in(path, prompt=None):
    """The lines in a history file, or just one prompt's. Only its owner may be able to read it."""
    assert os.stat(path).st_mode & 0o777 == 0o600
    entries = [entry.split(" ", 1) for entry in open(path).read().splitlines()]
    return [line for key, line in entries if prompt is None or key == prompt_id(prompt)]


def saved(terminal, prompt=None):
    return lines_in(history_file(terminal), prompt)


def add_saved(terminal, lines):
    """Adds lines to the history file, under the console's prompt."""
    key = prompt_id("db> ")
    with open(history_file(terminal), "a") as file:
        file.writelines(f"{key} {line}\n" for line in lines)


def has_leaked(terminal, secret):
    """Whether this has been on the screen, or is in the history file."""
    return secret.encode() in terminal.output + open(history_file(terminal), "rb").read()


@contextlib.contextmanager
def unreadable_history(terminal):
    """Has a folder stand in the history file's place."""
    path, moved = history_file(terminal), terminal.state + "/moved"
    os.rename(path, moved)
    os.mkdir(path)
    yield
    os.rmdir(path)
    os.rename(moved, path)


@contextlib.contextmanager
def locked_history(terminal):
    """Keeps every run waiting for its turn at the history file."""
    with open(history_file(terminal)) as file:
        fcntl.flock(file, fcntl.LOCK_EX)
        yield
