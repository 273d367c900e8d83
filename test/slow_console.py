#!/usr/bin/env python3
"""Pastes wait for a slow child in real time. The exact limits are tested in src/session.tests."""
import glob, time
from harness import Terminal, python, run_tests

CONSOLE = """
import getpass, time
read = []
while True:
    print("db> ", end="")
    read.append(input())
    command, *seconds = read[-1].split()
    if command in ("slow", "login"):
        time.sleep(int(seconds[0]))
    if command == "login":
        read.append("secret " + getpass.getpass())
        time.sleep(int(seconds[1]))
    if command == "quit":
        break
print(read)
"""

MARKS = [("", ""), ("\x1b[200~", "\x1b[201~")]


def console(keys):
    terminal = Terminal(*python(CONSOLE))
    terminal.expect("db> ")
    terminal.type(keys)
    return terminal


def paste(*lines):
    """Pastes into two consoles at once, with marks and without."""
    return [console(start + "".join(line + "\r" for line in lines) + end) for start, end in MARKS]


def finish(terminal, read, history):
    terminal.expect(repr(read))
    terminal.finish()
    [path] = glob.glob(terminal.state + "/bareline/*")
    assert [saved.split(" ", 1)[1] for saved in open(path).read().splitlines()] == history


def test_passwords_wait_for_slow_prompts():
    for terminal in paste("slow 1", "login 2 6", "hunter22", "login 0 0", "swordfish", "quit"):
        finish(
            terminal,
            read=["slow 1", "login 2 6", "secret hunter22", "login 0 0", "secret swordfish", "quit"],
            history=["slow 1", "login 2 6", "login 0 0", "quit"],
        )
        echoed = terminal.output[:terminal.output.find(b"['slow")]
        assert b"hunter" not in echoed and b"swordfish" not in echoed


def test_a_large_paste_that_gives_up_is_sent_and_not_saved():
    lines = ["slow 12"] + [f"line {number}" for number in range(5000)]
    start = time.monotonic()
    terminals = paste(*lines)
    for terminal in terminals:
        terminal.expect("line 0")
        assert time.monotonic() - start >= 10
    for terminal in terminals:
        terminal.until(lambda: terminal.output.count(b"db> ") > len(lines), "last prompt")
        terminal.type("quit\r")
        finish(terminal, read=lines + ["quit"], history=["slow 12", "quit"])


def test_an_esc_before_the_prompt_is_not_in_the_password():
    terminal = console("login 2 0\r")
    terminal.expect("login 2 0\r\n")
    terminal.type("\x1b")
    terminal.expect("Password: ")
    terminal.type("hunter22\r")
    terminal.expect("db> ")
    terminal.type("quit\r")
    finish(terminal, read=["login 2 0", "secret hunter22", "quit"], history=["login 2 0", "quit"])


run_tests(globals())
