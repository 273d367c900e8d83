#!/usr/bin/env python3
"""Edited lines get through a real kernel's terminal exactly."""
import hashlib, os, signal, time
from children import console, got, start
from harness import Terminal, python, run_tests
from user import BACKSPACE, DOWN, HOME, LEFT, UP, add_saved, ctrl, enter, expect_read, forget
from user import has_leaked, history_file, leave, paste, press, press_enter, saved


def test_editing():
    terminal = console()
    press_enter(terminal, "select é", after=f"elect 語é{LEFT}{BACKSPACE}{HOME}s")
    leave(terminal)


def test_interrupt():
    terminal = Terminal("sh", "-c", "printf 'db> '; exec cat")
    terminal.expect("db> ")
    terminal.type("half a line" + ctrl("C"))
    terminal.finish(130)


def test_lines_longer_than_the_kernel_holds():
    terminal = console()
    for line in ["x" * size for size in (4094, 4095, 4096, 8190, 8191)] + ["語é" * 40_000]:
        press(terminal, line + "\r", got(line))
    leave(terminal)


def test_single_keys_that_were_not_read_stay_ahead_of_the_next_line():
    """This is the limit on the exact line that README.md gives. A bare terminal does the same."""
    terminal = Terminal("bash", "-c", 'read -rsn1 -p "key: "; read -rp "db> " line; echo "got $line."')
    terminal.expect("key: ")
    terminal.type(DOWN)
    terminal.expect("db> ")
    terminal.type("abc\r")
    terminal.expect("got [Babc.")
    terminal.finish()


def test_a_long_line_that_is_read_a_byte_at_a_time():
    terminal = Terminal("sh", "-c", 'printf "> "; read -r line; echo "size ${#line}."')
    terminal.expect("> ")
    terminal.type("x" * 10_000 + "\r")
    terminal.expect("size 10000.")
    terminal.finish()


def test_printable_control_characters():
    terminal = console(setup="import os; os.system('stty erase \\\\# kill @ eol ?')")
    terminal.type("a#b@c?d\r")
    terminal.expect(got("a#b@c?d"))
    leave(terminal)


def test_many_lines_for_a_child_that_is_slow_to_read():
    lines = "".join(f"line {number}\n" for number in range(20_000))
    terminal = Terminal("sh", "-c", "echo ready; sleep 0.5; md5sum")
    terminal.expect("ready")
    terminal.type(lines.replace("\n", "\r") + ctrl("D"))
    terminal.expect(hashlib.md5(lines.encode()).hexdigest())
    terminal.finish()


def complete(terminal, keys, line):
    """Enter has a read of its own, since a tab in the same one would be pasted."""
    press(terminal, keys, line)
    press_enter(terminal, line)


def test_history_outlives_a_run_and_is_private():
    first = console()
    enter(first, "one")
    leave(first)
    assert os.stat(history_file(first)).st_mode & 0o777 == 0o600

    unsaved = console("--no-save", state=first.state)
    press_enter(unsaved, "two", after=UP + "two")
    leave(unsaved)

    last = console(state=first.state)
    press_enter(last, "one", after=UP)
    leave(last)


def test_runs_at_the_same_time_share_a_history_file():
    first = console()
    terminals = [first] + [console(state=first.state) for _ in range(3)]
    lines = [f"run {run} line {number}" for number in range(20) for run in range(4)]
    for index, line in enumerate(lines):
        terminals[index % 4].type(line + "\r")
    for terminal, line in zip(terminals, lines[-4:]):
        expect_read(terminal, line)
        leave(terminal)
    assert sorted(saved(first)) == sorted(lines)


def test_a_history_line_that_was_cut_short():
    first = console()
    enter(first, "one")
    enter(first, "delete from t where id = 17")
    leave(first)
    path = history_file(first)
    os.truncate(path, open(path, "rb").read().index(b" where"))

    second = console(state=first.state)
    press_enter(second, "one", after=UP)
    enter(second, "two")
    leave(second)

    third = console(state=first.state)
    press(third, ctrl("R") + "delete", "no match: delete")
    press_enter(third, "one", after=ctrl("G") + UP + UP)
    leave(third)


def test_a_history_file_that_cannot_be_used():
    terminal = console(state="/dev/null")
    assert b"history won't be saved" in terminal.output
    enter(terminal, "one")
    press_enter(terminal, "one", after=UP)
    leave(terminal)


def test_a_password():
    terminal = console(setup="import getpass; print(len(getpass.getpass()), 'letters')", prompt="Password: ")
    press(terminal, f"hunx{BACKSPACE}ter2\r", "7 letters")
    terminal.expect("db> ")
    press_enter(terminal, "one", after=UP + "one")
    leave(terminal)
    assert not has_leaked(terminal, "hun")


def test_a_corrected_password_that_is_printed_back():
    terminal = console(setup="import getpass; print('hungry', getpass.getpass())", prompt="Password: ")
    press(terminal, "hunter3 x" + ctrl("W") + BACKSPACE * 2 + "2\r", "hungry hunter2")
    terminal.expect("db> ")
    complete(terminal, "hu\t\t", "hu")
    leave(terminal)


def test_completion():
    terminal = console(setup="print('commands: restart resume')")
    enter(terminal, "resume resumr")
    complete(terminal, "re\t re\t\t re\t\t\t re\t\t\t\t", "resume resumr restart re")
    leave(terminal)


def test_completion_from_history():
    first = console()
    enter(first, "trimmed", "select customer_id from t", "show custmer_id")
    forget(first)
    complete(first, "cu\t cu\t\t", "customer_id cu")
    leave(first)

    second = console("--keep", "2", state=first.state)
    complete(second, "select cu\t", "select customer_id")
    complete(second, "tr\t", "tr")
    leave(second)

    third = console("--no-save", state=first.state)
    press(third, "cu\t", "no completions")
    press_enter(third, "cursor", after="rsor")
    complete(third, "cu\t", "cursor")
    leave(third)


def test_completion_is_quick_with_a_long_history():
    first = console()
    enter(first, "select column_77777")
    leave(first)
    add_saved(first, [f"select column_{row} from city_{100_000 - row} where id = {row}" for row in range(100_000)])

    second = console(state=first.state)
    for typed, line in [("x ", "x select"), ("c", "column_77777"), ("ci", "city_1")]:
        began = time.monotonic()
        press(second, typed + "\t", line)
        assert time.monotonic() - began < 0.25
        press_enter(second, line)
    leave(second)


def test_output_in_the_middle_of_editing():
    terminal = console(setup="""
import signal, threading
signal.pthread_sigmask(signal.SIG_BLOCK, [signal.SIGUSR1])
threading.Thread(target=lambda: signal.sigwait([signal.SIGUSR1]) and print("alert")).start()
""")
    terminal.type("sel")
    terminal.expect("sel")
    terminal.process.send_signal(signal.SIGUSR1)
    terminal.expect("alert")
    terminal.expect("\r\n")
    terminal.expect("db> sel")
    press_enter(terminal, "select", after="ect")
    leave(terminal)


def test_editing_during_a_flood_of_output():
    terminal = Terminal("sh", "-c", 'seq 300000 & read -r line; wait; echo "got $line."')
    terminal.expect("1\r\n")
    for key in ["b", "é", LEFT, "c", HOME, "a"] * 20:
        terminal.type(key)
        terminal.read(0.002)
    terminal.type("\r")
    terminal.expect("got a" + "abcé" * 19 + "bcé.")
    terminal.finish()


def test_a_pasted_password():
    terminal = start("user: ", *python(
        "import getpass; input('user: '); print(len(getpass.getpass()), 'letters')"))
    paste(terminal, "ann\rhunter2\r")
    terminal.expect("7 letters")
    terminal.finish()
    assert not has_leaked(terminal, "hun")


def test_a_paste_goes_on_after_a_password():
    """getpass throws away unread input, both as it turns echo off and as it turns it on again."""
    for has_marks in [False, True]:
        terminal = console(setup="""
import getpass, time
input("db> ")
old = getpass.getpass()
time.sleep(0.7)
print(len(old), "and", len(getpass.getpass("New: ")), "letters")
""")
        paste(terminal, "login\rhunter2\rhunter33\rlist users\r", has_marks)
        terminal.expect("7 and 8 letters")
        terminal.expect("list users")
        expect_read(terminal, "list users")
        leave(terminal)
        assert saved(terminal) == ["login", "list users"]
        assert not has_leaked(terminal, "hun")


run_tests(globals())
