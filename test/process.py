#!/usr/bin/env python3
"""Wrapping a program doesn't change how it starts, runs or ends."""
import hashlib, os, signal, subprocess, termios, time
from children import start
from harness import PROGRAM, Terminal, python, run_tests
from user import ctrl, marked


def test_exit_code():
    Terminal("sh", "-c", "exit 7").finish(7)
    Terminal("sh", "-c", "kill -KILL $$").finish(137)


def test_programs_that_cannot_start():
    open("plain", "w").close()
    for program, code in [("no-such-program", 127), ("./plain", 126)]:
        terminal = Terminal(program)
        terminal.expect(program)
        terminal.finish(code)
        assert subprocess.run([PROGRAM, program], capture_output=True).returncode == code


def test_arguments_are_unchanged():
    terminal = Terminal("printf", "[%s]", "--help", "", "a b", b"\xff")
    terminal.expect(b"[--help][][a b][\xff]")
    terminal.finish()


def test_output_is_unchanged_to_its_last_byte():
    terminal = Terminal(*python(
        "import sys; sys.stdout.buffer.write(bytes(range(256)) * 999 + b'\\xe2\\x82')"))
    terminal.finish()
    assert bytes(range(256)).replace(b"\n", b"\r\n") * 999 + b"\xe2\x82" in terminal.output


def test_single_keys_are_unchanged():
    terminal = Terminal(*python("""
import os, tty
tty.setraw(0)
print("ready")
for _ in range(256): print(f"<{os.read(0, 1)[0]}>")
"""))
    terminal.expect("ready")
    for byte in range(256):
        terminal.type(bytes([byte]))
        terminal.expect(f"<{byte}>")
    terminal.finish()


def test_a_large_paste_reaches_a_quiet_child_in_order():
    pasted = b"".join(b"%d " % number for number in range(300_000))
    terminal = Terminal("sh", "-c", f"stty raw -echo; echo ready; head -c {len(pasted)} | md5sum")
    terminal.expect("ready")
    terminal.type(pasted)
    terminal.expect(hashlib.md5(pasted).hexdigest())
    terminal.finish()


def test_a_large_paste_has_no_marks_for_a_child_that_went_raw_quietly():
    for size in [9000, *range(4083, 4090)]:  # The end mark is past the first read, or across its end.
        script = f"echo ready; until [ -e go ]; do sleep 0.01; done; stty raw -echo; rm go; head -c {size + 1} | md5sum"
        terminal = Terminal("sh", "-c", script)
        terminal.expect("ready\r\n")
        terminal.until(lambda: terminal.marks_pastes, "request for marks")
        open("go", "w").close()
        terminal.until(lambda: not os.path.exists("go"), "raw mode")
        terminal.type(marked("x" * size) + "!")
        terminal.expect(hashlib.md5(b"x" * size + b"!").hexdigest())
        terminal.finish()


def test_the_umask_is_unchanged():
    terminal = Terminal("sh", "-c", "umask", umask=0o027)
    terminal.expect("0027")
    terminal.finish()


def test_window_size():
    terminal = Terminal("sh", "-c", "trap 'stty size; exit' WINCH; stty size; while :; do sleep 0.05; done")
    terminal.expect("24 80")
    terminal.resize(30, 100)
    terminal.expect("30 100")
    terminal.finish()


def idler(trap):
    return start("ready", "sh", "-c", f"trap {trap}; echo ready; while :; do sleep 0.05; done")


def test_signals_reach_the_child():
    for name in ["TERM", "USR1", "USR2", "HUP", "INT", "QUIT"]:
        terminal = idler(f"'exit 9' {name}")
        terminal.process.send_signal(signal.Signals["SIG" + name])
        terminal.finish(9)


def test_closing_the_terminal_hangs_up_the_child():
    terminal = idler("'exit 9' HUP")
    os.close(terminal.master)
    assert terminal.process.wait(30) == 9


def test_a_child_that_ignores_the_hang_up_is_killed_after_5_seconds():
    terminal = idler("'' HUP")
    began = time.monotonic()
    os.close(terminal.master)
    assert terminal.process.wait(30) == 137
    assert time.monotonic() - began >= 5


def test_a_child_that_closes_its_terminal():
    terminal = Terminal("sh", "-c", "echo bye; exec <&- >&- 2>&-; sleep 0.5; exit 3")
    terminal.expect("bye")
    terminal.type("unread\r")
    terminal.finish(3)


def test_a_child_that_opens_its_terminal_again():
    """ssh and sudo ask on /dev/tty when all of their streams are redirected."""
    terminal = Terminal("sh", "-c", """
exec </dev/null >/dev/null 2>&1
for question in first second; do
  sleep 0.3; printf "$question: " >/dev/tty; read -r line </dev/tty
  sleep 0.3; echo "got $line" >/dev/tty
done""")
    for question in ["first", "second"]:
        terminal.expect(question + ": ")
        terminal.type(question + " answer\r")
        terminal.expect(f"got {question} answer")
    terminal.finish()


def test_a_process_left_behind_does_not_delay_the_exit():
    terminal = Terminal("sh", "-c", "trap '' HUP; (sleep 2; touch survived) & exit 4")
    terminal.finish(4)
    assert not os.path.exists("survived")
    terminal.until(lambda: os.path.exists("survived"), "survivor")


def test_redirected_streams():
    result = subprocess.run([PROGRAM, "cat"], input=b"a\x7f\x1b[D\n", capture_output=True)
    assert (result.returncode, result.stdout) == (0, b"a\x7f\x1b[D\n")
    terminal = Terminal("sh", "-c", "echo oops >&2", stderr=subprocess.PIPE)
    terminal.finish()
    assert terminal.process.stderr.read() == b"oops\n"


def suspended_job():
    """Returns a shell in which a wrapped console has been suspended in the middle of a line."""
    with open("console", "w") as script:
        script.write('printf "db> "; read -r line; echo "got $line"')
    shell = Terminal("--norc", "--noediting", "-b", "+o", "history", program="bash")
    shell.type('PS1="shell$((6*7)) "; "$PROGRAM" sh console\n')
    shell.expect("db> ")
    shell.type("hal" + ctrl("Z"))
    shell.expect("Stopped")
    shell.expect("shell42 ")
    assert termios.tcgetattr(shell.slave) == shell.first_modes
    return shell


def test_suspend_and_resume():
    shell = suspended_job()
    shell.type("fg\n")
    shell.expect("db> hal")
    shell.type("f\r")
    shell.expect("got half")
    shell.expect("shell42 ")
    shell.type("exit\n")
    shell.finish()


def test_killing_a_suspended_job():
    shell = suspended_job()
    shell.type("kill %1\n")
    shell.expect("Exit 143")
    shell.type("exit 0\n")
    shell.finish()


def test_suspending_with_no_shell_to_return_to():
    terminal = Terminal("sh", "-c", 'printf "db> "; read -r line; echo "got $line"')
    terminal.expect("db> ")
    terminal.type("hal" + ctrl("Z"))
    terminal.expect("db> hal")
    terminal.type("f\r")
    terminal.expect("got half")
    terminal.finish()


run_tests(globals())
