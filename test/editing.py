#!/usr/bin/env python3
"""Edited lines get through a real kernel's terminal exactly."""
import hashlib, signal
from children import console, got, shell_loop
from harness import Terminal, run_tests
from user import BACKSPACE, CTRL_LEFT, DOWN, ESC, HOME, LEFT, ctrl, leave, press, press_enter, run


def test_editing():
    terminal = console()
    press_enter(terminal, "select é", after=f"elect 語é{LEFT}{BACKSPACE}{HOME}s")
    leave(terminal)


def test_keys_for_words_and_history():
    terminal = shell_loop()
    press(terminal, "one two three", "one two three")
    terminal.type(ctrl("A") + ESC + "f" + ESC + "d" + ctrl("E") + CTRL_LEFT + ctrl("K"))
    press(terminal, "four\r", "got one four\r\ndb> ")
    run(terminal, "five", "got five\r\ndb> ")
    press(terminal, ctrl("P") * 2, "one four")
    press(terminal, ctrl("N"), "five")
    press(terminal, "\r", "got five\r\ndb> ")
    leave(terminal, code=0)


def test_search_is_case_sensitive():
    terminal = shell_loop()
    for line in ["Show x", "show y"]:
        run(terminal, line, f"got {line}\r\ndb> ")
    for keys, hint in [(ctrl("R") + "S", "search: S"), ("H", "no match: SH")]:
        press(terminal, keys, "Show x\r\n")
        terminal.expect(hint + ESC)
    press(terminal, "\r", "got Show x\r\ndb> ")
    leave(terminal, code=0)


def test_interrupt():
    terminal = Terminal("sh", "-c", "printf 'db> '; exec cat")
    terminal.expect("db> ")
    terminal.type("half a line" + ctrl("C"))
    terminal.finish(130)


def test_lines_longer_than_the_kernel_holds():
    terminal = console()
    for line in ["x" * size for size in (4094, 4095, 4096, 8190, 8191)] + ["語é" * 40_000]:
        press(terminal, line + "\r", got(line))
    leave(terminal)


def test_single_keys_that_were_not_read_stay_ahead_of_the_next_line():
    """This is the limit on the exact line that README.md gives. A bare terminal does the same."""
    terminal = Terminal("bash", "-c", 'read -rsn1 -p "key: "; read -rp "db> " line; echo "got $line."')
    terminal.expect("key: ")
    terminal.type(DOWN)
    terminal.expect("db> ")
    terminal.type("abc\r")
    terminal.expect("got [Babc.")
    terminal.finish()


def test_a_long_line_that_is_read_a_byte_at_a_time():
    terminal = Terminal("sh", "-c", 'printf "> "; read -r line; echo "size ${#line}."')
    terminal.expect("> ")
    terminal.type("x" * 10_000 + "\r")
    terminal.expect("size 10000.")
    terminal.finish()


def test_printable_control_characters():
    terminal = console(setup="import os; os.system('stty erase \\\\# kill @ eol ?')")
    terminal.type("a#b@c?d\r")
    terminal.expect(got("a#b@c?d"))
    leave(terminal)


def test_many_lines_for_a_child_that_is_slow_to_read():
    lines = "".join(f"line {number}\n" for number in range(20_000))
    terminal = Terminal("sh", "-c", "echo ready; sleep 0.5; md5sum")
    terminal.expect("ready")
    terminal.type(lines.replace("\n", "\r") + ctrl("D"))
    terminal.expect(hashlib.md5(lines.encode()).hexdigest())
    terminal.finish()


def test_output_in_the_middle_of_editing():
    terminal = console(setup="""
import signal, threading
signal.pthread_sigmask(signal.SIG_BLOCK, [signal.SIGUSR1])
threading.Thread(target=lambda: signal.sigwait([signal.SIGUSR1]) and print("alert")).start()
""")
    terminal.type("sel")
    terminal.expect("sel")
    terminal.process.send_signal(signal.SIGUSR1)
    terminal.expect("alert")
    terminal.expect("\r\n")
    terminal.expect("db> sel")
    press_enter(terminal, "select", after="ect")
    leave(terminal)


def test_editing_during_a_flood_of_output():
    terminal = Terminal("sh", "-c", 'seq 300000 & read -r line; wait; echo "got $line."')
    terminal.expect("1\r\n")
    for key in ["b", "é", LEFT, "c", HOME, "a"] * 20:
        terminal.type(key)
        terminal.read(0.002)
    terminal.type("\r")
    terminal.expect("got a" + "abcé" * 19 + "bcé.")
    terminal.finish()


run_tests(globals())
