#!/usr/bin/env python3
"""The user is in charge of what a history holds, with real runs and real files."""
import os, time
from harness import Terminal, python, run_tests

UP = "\x1b[A"

CONSOLE = """
import sys, termios, time
prompt = "db> "
while print(prompt, end="") or (line := sys.stdin.readline()):
    line = line[:-1]
    if line == "use cfg":
        prompt = "cfg> "
    if line.startswith("slow "):
        time.sleep(int(line[5:]))
    if line == "pin":
        print("Enter your PIN")
        modes = termios.tcgetattr(0)
        termios.tcsetattr(0, termios.TCSAFLUSH, [*modes[:3], modes[3] & ~termios.ECHO, *modes[4:]])
        print("right" if input() == "4711" else "wrong")
        termios.tcsetattr(0, termios.TCSAFLUSH, modes)
    print(f"read [{line}]")
"""


def console(*options, state=None):
    terminal = Terminal(*options, *python(CONSOLE), state=state)
    terminal.expect("db> ")
    return terminal


def expect_read(terminal, *lines):
    for line in lines:
        terminal.expect(f"read [{line}]")
        terminal.expect("> ")


def enter(terminal, *lines):
    for line in lines:
        terminal.type(line + "\r")
        expect_read(terminal, line)


def recall(terminal, depth, line):
    terminal.type(UP * depth + "\r")
    expect_read(terminal, line)


def paste(terminal, *lines):
    terminal.type("\x1b[200~" + "".join(line + "\r" for line in lines) + "\x1b[201~")


def leave(terminal):
    terminal.type("\x04")
    terminal.finish()


def files(terminal):
    """Every file in the histories' folder, hidden or not."""
    return [entry.path for entry in os.scandir(terminal.state + "/bareline")]


def saved(terminal):
    [path] = files(terminal)
    assert os.stat(path).st_mode & 0o777 == 0o600
    return [entry.split(" ", 1)[1] for entry in open(path).read().splitlines()]


def test_a_named_history():
    staging = console("--name", "staging")
    enter(staging, "drop table x")
    leave(staging)
    for options in [["--name", "live"], []]:
        other = console(*options, state=staging.state)
        recall(other, 1, "")
        leave(other)

    script = 'while printf "db> "; read -r line; do echo "read [$line]"; done'
    shell = Terminal("--name", "staging", "sh", "-c", script, state=staging.state)
    shell.expect("db> ")
    recall(shell, 1, "drop table x")
    leave(shell)
    assert files(shell) == [shell.state + "/bareline/staging.history"]
    assert saved(shell) == ["drop table x"]


def test_bad_values():
    for option, value in [
        ("--name", "../x"), ("--name", ".x"), ("--name", "x" * 65), ("--name", ""), ("--name", "-x"),
        ("--never", ""),
    ]:
        terminal = Terminal(option, value, "touch", "started")
        terminal.finish(2)
        assert option.encode() in terminal.output.splitlines()[0]
        assert not os.path.exists("started") and not os.listdir(terminal.state)


def test_options_after_the_program_are_its_own():
    terminal = Terminal("echo", "--name", "../x")
    terminal.expect("--name ../x")
    terminal.finish()


def test_lines_that_are_kept_out():
    terminal = console("--never", "password", "--never", "token ", "--never", "--key")
    lines = ["one", "SET PASSWORD x", "tokens", "get --key=1", "token abc"]
    paste(terminal, *lines)
    expect_read(terminal, *lines)
    leave(terminal)
    assert saved(terminal) == ["one", "tokens"]


def test_a_pasted_pin_with_no_prompt():
    terminal = console()
    start = time.monotonic()
    paste(terminal, "pin", "4711", "two")
    terminal.expect("right")
    expect_read(terminal, "pin", "two")
    assert time.monotonic() - start < 3
    leave(terminal)
    assert b"4711" not in terminal.output
    assert saved(terminal) == ["pin", "two"]


run_tests(globals())
