#!/usr/bin/env python3
"""What a history holds and how the options change that, with real runs and real files."""
import os, tempfile, time
from children import CONSOLE_EXIT_CODE, LOOP, console, shell_loop, start
from harness import Terminal, run_tests
from user import BACKSPACE, UP, ctrl, enter, expect_read, has_leaked, history_file, history_files
from user import leave, locked_history, paste, press, press_enter, run, saved


def test_history_outlives_a_run_and_is_private():
    first = console()
    enter(first, "one")
    leave(first)
    assert os.stat(history_file(first)).st_mode & 0o777 == 0o600

    unsaved = console("--no-save", state=first.state)
    press_enter(unsaved, "two", after=UP + "two")
    leave(unsaved)

    last = console(state=first.state)
    press_enter(last, "one", after=UP)
    leave(last)


def test_history_is_under_home_and_named_after_the_program():
    home = tempfile.mkdtemp(dir=os.getcwd())
    options = {"state": home + "/.local/state", "variables": {"HOME": home, "XDG_STATE_HOME": None}}
    first = start("db> ", "/bin/sh", "-c", LOOP, **options)
    run(first, "one", "got one\r\ndb> ")
    leave(first, code=0)
    assert history_file(first) == home + "/.local/state/bareline/sh.history"
    assert saved(first) == ["one"]

    second = shell_loop(**options)
    press(second, UP + "\r", "got one\r\ndb> ")
    leave(second, code=0)


def test_runs_at_the_same_time_share_a_history_file():
    first = console()
    terminals = [first] + [console(state=first.state) for _ in range(3)]
    lines = [f"run {run} line {number}" for number in range(20) for run in range(4)]
    for index, line in enumerate(lines):
        terminals[index % 4].type(line + "\r")
    for terminal, line in zip(terminals, lines[-4:]):
        expect_read(terminal, line)
        leave(terminal)
    assert sorted(saved(first)) == sorted(lines)


def test_a_history_line_that_was_cut_short():
    first = console()
    enter(first, "one")
    enter(first, "delete from t where id = 17")
    leave(first)
    path = history_file(first)
    os.truncate(path, open(path, "rb").read().index(b" where"))

    second = console(state=first.state)
    press_enter(second, "one", after=UP)
    enter(second, "two")
    leave(second)

    third = console(state=first.state)
    press(third, ctrl("R") + "delete", "no match: delete")
    press_enter(third, "one", after=ctrl("G") + UP + UP)
    leave(third)


def test_a_history_file_that_cannot_be_used():
    terminal = console(state="/dev/null")
    assert b"history won't be saved" in terminal.output
    enter(terminal, "one")
    press_enter(terminal, "one", after=UP)
    leave(terminal)


def test_a_password():
    ask = "import getpass; print(len(getpass.getpass()), 'letters')"
    terminal = console(setup=ask, prompt="Password: ")
    press(terminal, f"hunx{BACKSPACE}ter2\r", "7 letters")
    terminal.expect("db> ")
    press_enter(terminal, "one", after=UP + "one")
    leave(terminal)
    assert not has_leaked(terminal, "hun")


def test_a_named_history():
    staging = console("--name", "staging")
    enter(staging, "drop table x")
    leave(staging)
    for options in [["--name", "live"], []]:
        other = console(*options, state=staging.state)
        press_enter(other, "", after=UP)
        leave(other)

    shell = shell_loop("--name", "staging", state=staging.state)
    press(shell, UP + "\r", "got drop table x\r\ndb> ")
    leave(shell, code=0)
    assert history_files(shell) == [shell.state + "/bareline/staging.history"]
    assert saved(shell) == ["drop table x"]


def test_bad_values():
    for option, value in [
        ("--name", "../x"), ("--name", ".x"), ("--name", "x" * 65), ("--name", ""), ("--name", "-x"),
        ("--never", ""), ("--keep", "0"), ("--keep", "1000001"), ("--keep", "ten"),
    ]:
        terminal = Terminal(option, value, "touch", "started")
        terminal.finish(2)
        assert option.encode() in terminal.output.splitlines()[0]
        assert not os.path.exists("started") and not os.listdir(terminal.state)


def test_options_after_the_program_are_its_own():
    terminal = Terminal("echo", "--name", "../x")
    terminal.expect("--name ../x")
    terminal.finish()


def test_lines_that_are_kept_out():
    terminal = console("--never", "password", "--never", "token ", "--never", "--key")
    lines = ["one", "SET PASSWORD x", "tokens", "get --key=1", "token abc"]
    paste(terminal, "\r".join(lines) + "\r")
    expect_read(terminal, *lines)
    leave(terminal)
    assert saved(terminal) == ["one", "tokens"]


def test_trimming():
    first = console("--keep", "1")
    assert history_files(first) == []
    enter(first, "a", "b", "c", "use cfg", "x")
    leave(first)
    leave(console("--no-save", "--keep", "1", state=first.state))
    assert saved(first) == ["a", "b", "c", "use cfg", "x"]

    os.chmod(history_file(first), 0o644)
    second = console("--keep", "2", state=first.state)
    assert saved(second) == ["c", "use cfg", "x"]
    enter(second, "d")
    for line in ["d", "use cfg"]:
        press(second, UP, line)
    press_enter(second, "c", after=UP * 2)
    leave(second)


def test_a_dumb_terminal_has_no_editing_and_no_trimming():
    first = shell_loop()
    for line in ["a", "b", "c"]:
        run(first, line, f"got {line}\r\ndb> ")
    leave(first, code=0)

    dumb = shell_loop("--keep", "1", state=first.state, variables={"TERM": "dumb"})
    press(dumb, UP + "\r", f"got {UP}\r\ndb> ")
    leave(dumb, code=0)
    assert first.has_marked_pastes and not dumb.has_marked_pastes
    assert saved(first) == ["a", "b", "c"]


def test_trimming_that_fails():
    first = console()
    enter(first, "a", "b")
    leave(first)
    with locked_history(first):
        second = console("--keep", "1", state=first.state)
    assert b"history wasn't trimmed" in second.output
    press_enter(second, "a", after=UP * 2)
    leave(second)
    assert saved(second) == ["a", "b", "a"]


def test_a_run_that_ends_during_a_slow_rewrite_loses_nothing():
    terminal = console()
    enter(terminal, "a")
    with locked_history(terminal):
        enter(terminal, "b")
        terminal.type(ctrl("D"))
        time.sleep(1)
    terminal.finish(CONSOLE_EXIT_CODE)
    assert saved(terminal) == ["a", "b"]


run_tests(globals())
