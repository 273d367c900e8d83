#!/usr/bin/env python3
"""Pastes wait for a slow child in real time. src/session/paste_waits.tests has the exact limits."""
import time
from children import console, lines_read
from harness import run_tests
from user import ESC, enter, expect_read, has_leaked, leave, paste, press, run, saved


def consoles_given(lines):
    """Returns two consoles that have had the lines pasted, without marks and with them."""
    terminals = [console(), console()]
    for terminal, has_marks in zip(terminals, [False, True]):
        paste(terminal, "\r".join(lines) + "\r", has_marks)
    return terminals


def test_passwords_wait_for_slow_prompts():
    for terminal in consoles_given(["slow 1", "login 2 6", "hunter22", "login 0 0", "swordfish", "two"]):
        expect_read(terminal, "two")
        leave(terminal)
        assert lines_read(terminal) == [
            "slow 1", "login 2 6", "secret hunter22", "login 0 0", "secret swordfish", "two",
        ]
        assert saved(terminal) == ["slow 1", "login 2 6", "login 0 0", "two"]
        assert not has_leaked(terminal, "hunter") and not has_leaked(terminal, "swordfish")


def test_a_large_paste_that_gives_up_is_sent_and_not_saved():
    lines = ["slow 12"] + [f"line {number}" for number in range(5000)]
    began = time.monotonic()
    terminals = consoles_given(lines)
    for terminal in terminals:
        terminal.expect("line 0")
        assert time.monotonic() - began >= 10
    for terminal in terminals:
        terminal.until(lambda: terminal.output.count(b"db> ") > len(lines), "last prompt")
        enter(terminal, "two")
        leave(terminal)
        assert lines_read(terminal) == lines + ["two"]
        assert saved(terminal) == ["slow 12", "two"]


def test_an_esc_before_the_prompt_is_not_in_the_password():
    terminal = console()
    run(terminal, "login 2 0")
    press(terminal, ESC, "Password: ")
    press(terminal, "hunter22\r", "db> ")
    enter(terminal, "two")
    leave(terminal)
    assert lines_read(terminal) == ["login 2 0", "secret hunter22", "two"]
    assert saved(terminal) == ["login 2 0", "two"]


run_tests(globals())
