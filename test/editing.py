#!/usr/bin/env python3
"""Edited lines get through a real kernel's terminal exactly."""
import hashlib
from harness import Terminal, python, run_tests

LEFT, HOME = "\x1b[D", "\x1b[H"

CONSOLE = """
import hashlib, sys
while True:
    print("db> ", end="")
    line = sys.stdin.buffer.readline()
    if not line:
        sys.exit(5)
    print("got", hashlib.md5(line).hexdigest())
"""


def got(line):
    return "got " + hashlib.md5(line.encode() + b"\n").hexdigest()


def console(setup="", *options, **more):
    terminal = Terminal(*options, *python(setup + CONSOLE), **more)
    terminal.expect("db> ")
    return terminal


def test_editing():
    terminal = console()
    terminal.type(f"elect 語é{LEFT}\x7f{HOME}s\r")
    terminal.expect(got("select é"))
    terminal.type("\x04")
    terminal.finish(5)


def test_interrupt():
    terminal = Terminal("sh", "-c", "printf 'db> '; exec cat")
    terminal.expect("db> ")
    terminal.type("half a line\x03")
    terminal.finish(130)


def test_lines_longer_than_the_kernel_holds():
    terminal = console()
    for line in ["x" * size for size in (4094, 4095, 4096, 8190, 8191)] + ["語é" * 40_000]:
        terminal.type(line + "\r")
        terminal.expect(got(line))
    terminal.type("\x04")
    terminal.finish(5)


def test_a_long_line_that_is_read_a_byte_at_a_time():
    terminal = Terminal("sh", "-c", 'printf "> "; read -r line; echo "size ${#line}."')
    terminal.expect("> ")
    terminal.type("x" * 10_000 + "\r")
    terminal.expect("size 10000.")
    terminal.finish()


def test_printable_control_characters():
    terminal = console("import os; os.system('stty erase \\\\# kill @ eol ?')")
    terminal.type("a#b@c?d\r")
    terminal.expect(got("a#b@c?d"))
    terminal.type("\x04")
    terminal.finish(5)


def test_many_lines_for_a_child_that_is_slow_to_read():
    lines = "".join(f"line {number}\n" for number in range(20_000))
    terminal = Terminal("sh", "-c", "echo ready; sleep 0.5; md5sum")
    terminal.expect("ready")
    terminal.type(lines.replace("\n", "\r") + "\x04")
    terminal.expect(hashlib.md5(lines.encode()).hexdigest())
    terminal.finish()


run_tests(globals())
