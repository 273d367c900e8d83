#!/usr/bin/env python3
"""Prompts are followed through Ctrl-C, Ctrl-D and background output, around real programs."""
from children import READ_LINE, dash, start
from harness import python, run_tests
from user import UP, ctrl, has_leaked, leave, paste, press, run, saved

ASK = "bash -c 'read -rsp Password: p; echo; echo got ${#p}'"


def paste_login(terminal, command=ASK):
    terminal.type(ctrl("U"))
    paste(terminal, command + "\rhunter2\r")
    terminal.expect("got 7\r\n")
    terminal.expect("$ ")
    leave(terminal, code=0)
    assert not has_leaked(terminal, "hunter2")
    assert saved(terminal, "$ ")[-1] == command


def test_a_pasted_password_after_ctrl_d():
    terminal = dash()
    run(terminal, "cat >/dev/null")
    run(terminal, "note")
    press(terminal, ctrl("D"), "$ ")
    press(terminal, UP, "cat >/dev/null")
    paste_login(terminal)


NESTED = """while printf "db> "; read -r l; do
  [ "$l" = admin ] && while printf "admin> "; read -r l; do :; done; done"""

INTERRUPTIBLE = READ_LINE + """
import signal
signal.signal(signal.SIGINT, signal.%s)
prompt = "db> "
while True:
    try:
        print(prompt, end="")
        if (read_line() or sys.exit()) == "admin\\n":
            prompt = "admin> "
    except KeyboardInterrupt:
        prompt = "db> "
"""


def at_inner_prompt(*command):
    terminal = start("db> ", *command)
    run(terminal, "select one", "db> ")
    run(terminal, "admin", "admin> ")
    run(terminal, "grant root", "admin> ")
    return terminal


def test_leaving_an_inner_prompt():
    for key, command in [
        (ctrl("D"), ["sh", "-c", NESTED]), (ctrl("C"), python(INTERRUPTIBLE % "default_int_handler")),
    ]:
        terminal = at_inner_prompt(*command)
        press(terminal, key, "db> ")
        press(terminal, UP, "admin")
        press(terminal, ctrl("U") + "se\t", "select")
        terminal.type(ctrl("U"))
        run(terminal, "select two", "db> ")
        run(terminal, "admin", "admin> ")
        press(terminal, UP, "grant root")
        press(terminal, ctrl("U") + key, "db> ")
        leave(terminal, code=0)
        assert saved(terminal, "db> ") == ["select one", "admin", "select two", "admin"]
        assert saved(terminal, "admin> ") == ["grant root"]


def test_a_prompt_that_ignores_ctrl_c():
    terminal = at_inner_prompt(*python(INTERRUPTIBLE % "SIG_IGN"))
    press(terminal, ctrl("C"), "^C")
    press(terminal, UP, "admin> grant root")
    terminal.type(ctrl("U"))
    leave(terminal, code=0)


def test_output_straight_after_the_prompt():
    for job, command in [
        ("(sleep 0.02; echo done) &", ASK),
        ("/bin/echo done &", ASK),
        ("/bin/echo done &", "echo '$ make'; sleep 2; " + ASK),
    ]:
        terminal = dash()
        run(terminal, job)
        terminal.expect("done\r\n")
        terminal.until(lambda: terminal.output.count(b"$ ") >= 3, "prompt")
        press(terminal, UP, job)
        drawn = terminal.output[:terminal.matched].replace(b"\x1b[0m", b"")
        assert drawn.endswith(f"$ {job}".encode())
        paste_login(terminal, command)


def test_a_progress_line():
    for printed, shown in [
        (r"\rbackup: 45%%", "backup: 45%"), ("backup: 45%%", "backup: 45%"), ("[####   ]", "[####   ]"),
    ]:
        terminal = dash()
        job = f"(until [ -e go ]; do sleep 0.05; done; rm go; printf '{printed}') &"
        run(terminal, job, "$ ")
        press(terminal, "echo two", "echo two")
        open("go", "w").close()
        terminal.expect(shown + "\r\n")
        terminal.expect("$ ")
        terminal.expect("echo two")
        press(terminal, "\r", "echo two\r\ntwo\r\n")
        terminal.expect("$ ")
        press(terminal, UP, "echo two")
        terminal.type(ctrl("U"))
        leave(terminal, code=0)
        assert saved(terminal, "$ ") == ["echo one", job, "echo two"]


run_tests(globals())
