#!/usr/bin/env python3
"""The user is in charge of what a history holds, with real runs and real files."""
import contextlib, fcntl, os, time
from children import CONSOLE_EXIT_CODE, console, lines_read, start
from harness import Terminal, run_tests
from user import ESC, LEFT, UP, add_saved, ctrl, enter, expect_read, forget, has_leaked
from user import history_file, history_files, leave, paste, press, press_enter, saved


@contextlib.contextmanager
def unreadable_history(terminal):
    """Has a folder stand in the history file's place."""
    path, moved = history_file(terminal), terminal.state + "/moved"
    os.rename(path, moved)
    os.mkdir(path)
    yield
    os.rmdir(path)
    os.rename(moved, path)


@contextlib.contextmanager
def locked_history(terminal):
    """Keeps every run waiting for its turn at the history file."""
    with open(history_file(terminal)) as file:
        fcntl.flock(file, fcntl.LOCK_EX)
        yield


def test_a_named_history():
    staging = console("--name", "staging")
    enter(staging, "drop table x")
    leave(staging)
    for options in [["--name", "live"], []]:
        other = console(*options, state=staging.state)
        press_enter(other, "", after=UP)
        leave(other)

    script = 'while printf "db> "; read -r line; do echo "read [$line]"; done'
    shell = start("db> ", "--name", "staging", "sh", "-c", script, state=staging.state)
    press(shell, UP + "\r", "read [drop table x]\r\ndb> ")
    leave(shell, code=0)
    assert history_files(shell) == [shell.state + "/bareline/staging.history"]
    assert saved(shell) == ["drop table x"]


def test_bad_values():
    for option, value in [
        ("--name", "../x"), ("--name", ".x"), ("--name", "x" * 65), ("--name", ""), ("--name", "-x"),
        ("--never", ""), ("--keep", "0"), ("--keep", "1000001"), ("--keep", "ten"),
    ]:
        terminal = Terminal(option, value, "touch", "started")
        terminal.finish(2)
        assert option.encode() in terminal.output.splitlines()[0]
        assert not os.path.exists("started") and not os.listdir(terminal.state)


def test_options_after_the_program_are_its_own():
    terminal = Terminal("echo", "--name", "../x")
    terminal.expect("--name ../x")
    terminal.finish()


def test_lines_that_are_kept_out():
    terminal = console("--never", "password", "--never", "token ", "--never", "--key")
    lines = ["one", "SET PASSWORD x", "tokens", "get --key=1", "token abc"]
    paste(terminal, "\r".join(lines) + "\r")
    expect_read(terminal, *lines)
    leave(terminal)
    assert saved(terminal) == ["one", "tokens"]


def test_trimming():
    first = console("--keep", "1")
    assert history_files(first) == []
    enter(first, "a", "b", "c", "use cfg", "x")
    leave(first)
    leave(console("--no-save", "--keep", "1", state=first.state))
    assert saved(first) == ["a", "b", "c", "use cfg", "x"]

    os.chmod(history_file(first), 0o644)
    second = console("--keep", "2", state=first.state)
    assert saved(second) == ["c", "use cfg", "x"]
    enter(second, "d")
    for line in ["d", "use cfg"]:
        press(second, UP, line)
    press_enter(second, "c", after=UP * 2)
    leave(second)


def test_trimming_that_fails():
    first = console()
    enter(first, "a", "b")
    leave(first)
    with locked_history(first):
        second = console("--keep", "1", state=first.state)
    assert b"history wasn't trimmed" in second.output
    press_enter(second, "a", after=UP * 2)
    leave(second)
    assert saved(second) == ["a", "b", "a"]


def test_a_run_that_ends_during_a_slow_rewrite_loses_nothing():
    terminal = console()
    enter(terminal, "a")
    with locked_history(terminal):
        enter(terminal, "b")
        terminal.type(ctrl("D"))
        time.sleep(1)
    terminal.finish(CONSOLE_EXIT_CODE)
    assert saved(terminal) == ["a", "b"]


def test_forgetting_while_another_run_is_open():
    first = console()
    enter(first, "one", "oops")
    second = console(state=first.state)
    enter(second, "two", "oops")
    forget(first)
    enter(second, "three")
    enter(first, "four")
    leave(first)
    leave(second)
    assert saved(first) == ["one", "two", "three", "four"]


def test_a_run_that_was_kept_from_saving_a_line_does_not_bring_it_back():
    first = console()
    enter(first, "oops")
    second = console(state=first.state)
    with locked_history(first):
        enter(second, "oops", "two")
        forget(first, answer="forgotten for this run only")
    forget(first, "oops")
    enter(second, "three")
    leave(first)
    leave(second)
    assert saved(first) == ["two", "three"]


def test_a_run_that_is_killed_as_it_rewrites_the_largest_history():
    first = console()
    enter(first, "one", "oops", "token")
    lines = [f"line {number}" for number in range(999_998)]
    add_saved(first, lines)

    killed = console("--keep", "1000000", state=first.state)
    killed.type("oops" + ctrl("X"))
    while len(history_files(first)) == 1 and b"forg" not in killed.output and killed.process.poll() is None:
        killed.read(0)
    killed.process.kill()
    killed.process.wait()

    second = console(state=first.state)
    first.type(ctrl("X"))
    enter(second, "two", "three")
    leave(second)
    first.expect("forgotten" + ESC)
    leave(first)
    assert [line for line in saved(first) if line != "oops"] == lines + ["two", "three"]


def test_forgetting_while_the_file_cannot_be_read():
    first = console()
    enter(first, "one", "token abc")
    with unreadable_history(first):
        forget(first, answer="forgotten for this run only")
        forget(first, "token abc", "can't read the history file")

        second = console(state=first.state)
        forget(second, "token abc", "can't read the history file")
        press_enter(second, "token abc")
        leave(second)

    forget(first, LEFT)
    leave(first)
    assert saved(first) == ["one"]


def test_forgetting_with_no_save():
    first = console()
    enter(first, "oops")
    leave(first)
    second = console("--no-save", state=first.state)
    forget(second, "oops", "nothing to forget")
    press_enter(second, "oops")
    forget(second)
    forget(second, "a" + ctrl("X") + "b", "nothing to forget")
    second.expect("ab")
    press_enter(second, "ab", after=UP)
    leave(second)
    assert saved(first) == ["oops"]


def test_a_pasted_pin_with_no_prompt():
    terminal = console()
    began = time.monotonic()
    paste(terminal, "pin\r4711\rtwo\r")
    expect_read(terminal, "pin", "two")
    assert time.monotonic() - began < 3
    leave(terminal)
    assert lines_read(terminal) == ["pin", "secret 4711", "two"]
    assert not has_leaked(terminal, "4711")
    assert saved(terminal) == ["pin", "two"]


def test_trying_to_forget_again():
    for keys, answer in [("", "forgotten for this run only"), ("token abc", "can't read the history file")]:
        terminal = console()
        enter(terminal, "one", "token abc")
        with unreadable_history(terminal):
            forget(terminal, answer="forgotten for this run only")
            forget(terminal, keys, answer)
            forget(terminal, answer=answer)

        forget(terminal)
        forget(terminal, answer="nothing to forget")
        leave(terminal)
        assert saved(terminal) == ["one"]


run_tests(globals())
