#!/usr/bin/env python3
"""Prompts are followed through Ctrl-C, Ctrl-D and background output, around real programs."""
from children import ASK, CLEAR, CTRL_C, CTRL_D, READ_LINE, UP
from children import console, dash, enter, leave, paste, press, saved, start
from harness import python, run_tests


def test_the_echo_of_ctrl_c_is_no_word():
    terminal = console()
    press(terminal, CTRL_C, "Interrupted\r\ndb> ")
    press(terminal, "In\t", "Interrupted")
    press(terminal, CLEAR + "C\t", "no completions")
    leave(terminal)

    terminal = dash()
    press(terminal, CTRL_C, "$ ")
    enter(terminal, r"printf '^%sat\n' C", "^Cat\r\n$ ")
    press(terminal, "Ca\t", "Cat")
    leave(terminal)


def paste_login(terminal, command=ASK):
    terminal.type(CLEAR)
    paste(terminal, command + "\rhunter2\r")
    terminal.expect("got 7\r\n")
    terminal.expect("$ ")
    leave(terminal)
    assert b"hunter2" not in terminal.output
    assert saved(terminal, "$ ")[-1] == command
    assert "hunter2" not in saved(terminal, "$ ") + saved(terminal, "")


def test_a_pasted_password_after_ctrl_d():
    terminal = dash()
    enter(terminal, "cat >/dev/null")
    enter(terminal, "note")
    press(terminal, CTRL_D, "$ ")
    press(terminal, UP, "cat >/dev/null")
    paste_login(terminal)


NESTED = """while printf "db> "; read -r l; do
  [ "$l" = admin ] && while printf "admin> "; read -r l; do :; done; done"""

INTERRUPTIBLE = READ_LINE + """
import signal
signal.signal(signal.SIGINT, signal.%s)
prompt = "db> "
while True:
    try:
        print(prompt, end="")
        if read_line() == "admin":
            prompt = "admin> "
    except KeyboardInterrupt:
        prompt = "db> "
"""


def at_inner_prompt(*command):
    terminal = start("db> ", *command)
    enter(terminal, "select one", "db> ")
    enter(terminal, "admin", "admin> ")
    enter(terminal, "grant root", "admin> ")
    return terminal


def test_leaving_an_inner_prompt():
    for key, command in [
        (CTRL_D, ["sh", "-c", NESTED]), (CTRL_C, python(INTERRUPTIBLE % "default_int_handler")),
    ]:
        terminal = at_inner_prompt(*command)
        press(terminal, key, "db> ")
        press(terminal, UP, "admin")
        press(terminal, CLEAR + "se\t", "select")
        terminal.type(CLEAR)
        enter(terminal, "select two", "db> ")
        enter(terminal, "admin", "admin> ")
        press(terminal, UP, "grant root")
        press(terminal, CLEAR + key, "db> ")
        leave(terminal)
        assert saved(terminal, "db> ") == ["select one", "admin", "select two", "admin"]
        assert saved(terminal, "admin> ") == ["grant root"]


def test_a_prompt_that_ignores_ctrl_c():
    terminal = at_inner_prompt(*python(INTERRUPTIBLE % "SIG_IGN"))
    press(terminal, CTRL_C, "^C")
    press(terminal, UP, "admin> grant root")
    leave(terminal)


def test_output_straight_after_the_prompt():
    for job, command in [
        ("(sleep 0.02; echo done) &", ASK),
        ("/bin/echo done &", ASK),
        ("/bin/echo done &", "echo '$ make'; sleep 2; " + ASK),
    ]:
        terminal = dash()
        enter(terminal, job)
        terminal.expect("done\r\n")
        terminal.until(lambda: terminal.output.count(b"$ ") >= 3, "prompt")
        press(terminal, UP, job)
        drawn = terminal.output[:terminal.matched].replace(b"\x1b[0m", b"")
        assert drawn.endswith(f"$ {job}".encode())
        paste_login(terminal, command)


def test_a_progress_line():
    for printed, shown in [
        (r"\rbackup: 45%%", "backup: 45%"), ("backup: 45%%", "backup: 45%"), ("[####   ]", "[####   ]"),
    ]:
        terminal = dash()
        job = f"(until [ -e go ]; do sleep 0.05; done; rm go; printf '{printed}') &"
        enter(terminal, job, "$ ")
        press(terminal, "echo two", "echo two")
        open("go", "w").close()
        terminal.expect(shown + "\r\n")
        terminal.expect("$ ")
        terminal.expect("echo two")
        press(terminal, "\r", "echo two\r\ntwo\r\n")
        terminal.expect("$ ")
        press(terminal, UP, "echo two")
        leave(terminal)
        assert saved(terminal, "$ ") == ["echo one", job, "echo two"]


run_tests(globals())
