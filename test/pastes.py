#!/usr/bin/env python3
"""A pasted line reaches a real program once and as it was, and a pasted password stays secret."""
import time
from children import console, dash, lines_read, start
from harness import python, run_tests
from user import ctrl, enter, expect_read, has_leaked, leave, paste, press, run, saved


def test_windows_line_ends():
    for has_marks in [True, False]:
        terminal = console()
        enter(terminal, "one")
        paste(terminal, "login\r\nhunter2\r\ntwo\r\n", has_marks)
        expect_read(terminal, "login", "two")
        leave(terminal)
        assert lines_read(terminal) == ["one", "login", "secret hunter2", "two"]
        assert saved(terminal, "db> ") == ["one", "login", "two"]
        assert not has_leaked(terminal, "hunter2")


def test_an_empty_line_in_a_paste():
    for text in ["a\r\n\r\nb\r\n", "a\r\rb\r"]:
        terminal = console()
        paste(terminal, text)
        expect_read(terminal, "b")
        leave(terminal)
        assert lines_read(terminal) == ["a", "", "b"]


def test_tabs_in_a_paste_without_marks():
    terminal = dash()
    run(terminal, "cat >f")
    paste(terminal, "1\tAnn\t30\r2\tBob\t41\r", has_marks=False)
    terminal.expect("41\r\n")
    press(terminal, ctrl("D"), "$ ")
    assert open("f").read() == "1\tAnn\t30\n2\tBob\t41\n"

    run(terminal, "echo order1", "order1\r\n$ ")
    run(terminal, 'echo "a\tb or\tc"', "a\tb or\tc\r\n$ ")
    press(terminal, "or\t", "order1")
    terminal.type(ctrl("U"))
    leave(terminal, code=0)


def test_a_pasted_password():
    terminal = start("user: ", *python(
        "import getpass; input('user: '); print(len(getpass.getpass()), 'letters')"))
    paste(terminal, "ann\rhunter2\r")
    terminal.expect("7 letters")
    terminal.finish()
    assert not has_leaked(terminal, "hun")


def test_a_paste_goes_on_after_a_password():
    """getpass throws away unread input, both as it turns echo off and as it turns it on again."""
    for has_marks in [False, True]:
        terminal = console(setup="""
import getpass, time
input("db> ")
old = getpass.getpass()
time.sleep(0.7)
print(len(old), "and", len(getpass.getpass("New: ")), "letters")
""")
        paste(terminal, "login\rhunter2\rhunter33\rlist users\r", has_marks)
        terminal.expect("7 and 8 letters")
        terminal.expect("list users")
        expect_read(terminal, "list users")
        leave(terminal)
        assert saved(terminal) == ["login", "list users"]
        assert not has_leaked(terminal, "hun")


def test_a_pasted_pin_with_no_prompt():
    terminal = console()
    began = time.monotonic()
    paste(terminal, "pin\r4711\rtwo\r")
    expect_read(terminal, "pin", "two")
    assert time.monotonic() - began < 3
    leave(terminal)
    assert lines_read(terminal) == ["pin", "secret 4711", "two"]
    assert not has_leaked(terminal, "4711")
    assert saved(terminal) == ["pin", "two"]


run_tests(globals())
