#!/usr/bin/env python3
"""Prompts are followed through Ctrl-C, Ctrl-D and background output, around real programs."""
from children import CLEAR, CTRL_C, console, dash, enter, leave, press
from harness import run_tests


def test_the_echo_of_ctrl_c_is_no_word():
    terminal = console()
    press(terminal, CTRL_C, "Interrupted\r\ndb> ")
    press(terminal, "In\t", "Interrupted")
    press(terminal, CLEAR + "C\t", "no completions")
    leave(terminal)

    terminal = dash()
    press(terminal, CTRL_C, "$ ")
    enter(terminal, r"printf '^%sat\n' C", "^Cat\r\n$ ")
    press(terminal, "Ca\t", "Cat")
    leave(terminal)


run_tests(globals())
