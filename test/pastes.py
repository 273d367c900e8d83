#!/usr/bin/env python3
"""A pasted line reaches a real program once, and as it was."""
from children import CTRL_D, console, dash, enter, leave, paste, press, saved
from harness import run_tests


def lines_read(terminal):
    rows = terminal.output.decode().splitlines()
    return [row.split("read ")[1] for row in rows if "read " in row]


def test_windows_line_ends():
    for has_marks in [True, False]:
        terminal = console()
        enter(terminal, "one", "read 'one'\r\ndb> ")
        paste(terminal, "login\r\nhunter2\r\ntwo\r\n", has_marks)
        terminal.expect("password is right: True")
        terminal.expect("read 'two'\r\ndb> ")
        leave(terminal)
        assert lines_read(terminal) == ["'one'", "'login'", "'two'"]
        assert saved(terminal, "db> ") == ["one", "login", "two"]
        assert b"hunter2" not in terminal.output


def test_an_empty_line_in_a_paste():
    for text in ["a\r\n\r\nb\r\n", "a\r\rb\r"]:
        terminal = console()
        paste(terminal, text)
        terminal.expect("read 'b'\r\ndb> ")
        leave(terminal)
        assert lines_read(terminal) == ["'a'", "''", "'b'"]


def test_tabs_in_a_paste_without_marks():
    terminal = dash()
    enter(terminal, "cat >f")
    paste(terminal, "1\tAnn\t30\r2\tBob\t41\r", has_marks=False)
    terminal.expect("41\r\n")
    press(terminal, CTRL_D, "$ ")
    assert open("f").read() == "1\tAnn\t30\n2\tBob\t41\n"

    enter(terminal, "echo order1", "order1\r\n$ ")
    enter(terminal, 'echo "a\tb or\tc"', "a\tb or\tc\r\n$ ")
    press(terminal, "or\t", "order1")
    leave(terminal)


run_tests(globals())
