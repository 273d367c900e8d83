#!/usr/bin/env python3
"""Ctrl-X takes a line out of real history files, while other runs use them."""
import os
from children import LOOP, console, shell_loop, start
from harness import run_tests
from user import ESC, LEFT, UP, add_saved, ctrl, enter, forget, history_files, leave, lines_in
from user import locked_history, press, press_enter, run, saved, unreadable_history


def test_forgetting_while_another_run_is_open():
    first = console()
    enter(first, "one", "oops")
    second = console(state=first.state)
    enter(second, "two", "oops")
    forget(first)
    enter(second, "three")
    enter(first, "four")
    leave(first)
    leave(second)
    assert saved(first) == ["one", "two", "three", "four"]


def test_a_run_that_was_kept_from_saving_a_line_does_not_bring_it_back():
    first = console()
    enter(first, "oops")
    second = console(state=first.state)
    with locked_history(first):
        enter(second, "oops", "two")
        forget(first, answer="forgotten for this run only")
    forget(first, "oops")
    enter(second, "three")
    leave(first)
    leave(second)
    assert saved(first) == ["two", "three"]


def test_a_run_that_is_killed_as_it_rewrites_the_largest_history():
    first = console()
    enter(first, "one", "oops", "token")
    lines = [f"line {number}" for number in range(999_998)]
    add_saved(first, lines)

    killed = console("--keep", "1000000", state=first.state)
    killed.type("oops" + ctrl("X"))
    while len(history_files(first)) == 1 and b"forg" not in killed.output and killed.process.poll() is None:
        killed.read(0)
    killed.process.kill()
    killed.process.wait()

    second = console(state=first.state)
    first.type(ctrl("X"))
    enter(second, "two", "three")
    leave(second)
    first.expect("forgotten" + ESC)
    leave(first)
    assert [line for line in saved(first) if line != "oops"] == lines + ["two", "three"]


def test_forgetting_while_the_file_cannot_be_read():
    first = console()
    enter(first, "one", "token abc")
    with unreadable_history(first):
        forget(first, answer="forgotten for this run only")
        forget(first, "token abc", "can't read the history file")

        second = console(state=first.state)
        forget(second, "token abc", "can't read the history file")
        press_enter(second, "token abc")
        leave(second)

    forget(first, LEFT)
    leave(first)
    assert saved(first) == ["one"]


def test_trying_to_forget_again():
    for keys, answer in [("", "forgotten for this run only"), ("token abc", "can't read the history file")]:
        terminal = console()
        enter(terminal, "one", "token abc")
        with unreadable_history(terminal):
            forget(terminal, answer="forgotten for this run only")
            forget(terminal, keys, answer)
            forget(terminal, answer=answer)

        forget(terminal)
        forget(terminal, answer="nothing to forget")
        leave(terminal)
        assert saved(terminal) == ["one"]


def test_forgetting_with_no_save():
    first = console()
    enter(first, "oops")
    leave(first)
    second = console("--no-save", state=first.state)
    forget(second, "oops", "nothing to forget")
    press_enter(second, "oops")
    forget(second)
    forget(second, "a" + ctrl("X") + "b", "nothing to forget")
    second.expect("ab")
    press_enter(second, "ab", after=UP)
    leave(second)
    assert saved(first) == ["oops"]


def test_ctrl_x_stays_a_signal_key():
    terminal = start("db> ", "sh", "-c", "stty intr ^X; " + LOOP)
    run(terminal, "one", "got one\r\ndb> ")
    terminal.type(ctrl("X"))
    terminal.finish(130)
    assert b"forg" not in terminal.output
    assert saved(terminal) == ["one"]


def test_a_history_file_that_is_a_link_is_not_changed():
    first = shell_loop()
    run(first, "one", "got one\r\ndb> ")
    leave(first, code=0)
    link, real = first.state + "/bareline/sh.history", first.state + "/bareline/real"
    os.rename(link, real)
    os.symlink("real", link)

    second = shell_loop(state=first.state)
    press(second, UP, "one")
    forget(second, answer="forgotten for this run only")
    leave(second, code=0)
    assert os.path.islink(link)
    assert lines_in(real) == ["one"]


run_tests(globals())
