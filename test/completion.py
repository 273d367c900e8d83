#!/usr/bin/env python3
"""Tab offers the right words, around real programs and with real history files."""
import time
from children import console, dash
from harness import run_tests
from user import BACKSPACE, add_saved, ctrl, enter, forget, leave, press, press_enter, run


def complete(terminal, keys, line):
    """Enter has a read of its own, since a tab in the same one would be pasted."""
    press(terminal, keys, line)
    press_enter(terminal, line)


def test_completion():
    terminal = console(setup="print('commands: restart resume')")
    enter(terminal, "resume resumr")
    complete(terminal, "re\t re\t\t re\t\t\t re\t\t\t\t", "resume resumr restart re")
    leave(terminal)


def test_completion_from_history():
    first = console()
    enter(first, "trimmed", "select customer_id from t", "show custmer_id")
    forget(first)
    complete(first, "cu\t cu\t\t", "customer_id cu")
    leave(first)

    second = console("--keep", "2", state=first.state)
    complete(second, "select cu\t", "select customer_id")
    complete(second, "tr\t", "tr")
    leave(second)

    third = console("--no-save", state=first.state)
    press(third, "cu\t", "no completions")
    press_enter(third, "cursor", after="rsor")
    complete(third, "cu\t", "cursor")
    leave(third)


def test_completion_is_quick_with_a_long_history():
    first = console()
    enter(first, "select column_77777")
    leave(first)
    add_saved(first, [
        f"select column_{row} from city_{100_000 - row} where id = {row}" for row in range(100_000)
    ])

    second = console(state=first.state)
    for typed, line in [("x ", "x select"), ("c", "column_77777"), ("ci", "city_1")]:
        began = time.monotonic()
        press(second, typed + "\t", line)
        assert time.monotonic() - began < 0.25
        press_enter(second, line)
    leave(second)


def test_a_corrected_password_that_is_printed_back():
    ask = "import getpass; print('hungry', getpass.getpass())"
    terminal = console(setup=ask, prompt="Password: ")
    press(terminal, "hunter3 x" + ctrl("W") + BACKSPACE * 2 + "2\r", "hungry hunter2")
    terminal.expect("db> ")
    complete(terminal, "hu\t\t", "hu")
    leave(terminal)


def test_the_echo_of_ctrl_c_is_no_word():
    terminal = console()
    press(terminal, ctrl("C"), "Interrupted\r\ndb> ")
    press(terminal, "In\t", "Interrupted")
    press(terminal, ctrl("U") + "C\t", "no completions")
    terminal.type(ctrl("U"))
    leave(terminal)

    terminal = dash()
    press(terminal, ctrl("C"), "$ ")
    run(terminal, r"printf '^%sat\n' C", "^Cat\r\n$ ")
    press(terminal, "Ca\t", "Cat")
    terminal.type(ctrl("U"))
    leave(terminal, code=0)


run_tests(globals())
