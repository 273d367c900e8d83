#!/usr/bin/env python3
"""Edited lines get through a real kernel's terminal exactly."""
import glob, hashlib, os, signal, time
from harness import Terminal, python, run_tests

LEFT, HOME, UP = "\x1b[D", "\x1b[H", "\x1b[A"

CONSOLE = """
import hashlib, sys
while True:
    print("db> ", end="")
    line = sys.stdin.buffer.readline()
    if not line:
        sys.exit(5)
    print("got", hashlib.md5(line).hexdigest())
"""


def got(line):
    return "got " + hashlib.md5(line.encode() + b"\n").hexdigest()


def console(setup="", *options, prompt="db> ", **more):
    terminal = Terminal(*options, *python(setup + CONSOLE), **more)
    terminal.expect(prompt)
    return terminal


def test_editing():
    terminal = console()
    terminal.type(f"elect 語é{LEFT}\x7f{HOME}s\r")
    terminal.expect(got("select é"))
    terminal.type("\x04")
    terminal.finish(5)


def test_interrupt():
    terminal = Terminal("sh", "-c", "printf 'db> '; exec cat")
    terminal.expect("db> ")
    terminal.type("half a line\x03")
    terminal.finish(130)


def test_lines_longer_than_the_kernel_holds():
    terminal = console()
    for line in ["x" * size for size in (4094, 4095, 4096, 8190, 8191)] + ["語é" * 40_000]:
        terminal.type(line + "\r")
        terminal.expect(got(line))
    terminal.type("\x04")
    terminal.finish(5)


def test_single_keys_that_were_not_read_stay_ahead_of_the_next_line():
    """This is the limit on the exact line that README.md gives. A bare terminal does the same."""
    terminal = Terminal("bash", "-c", 'read -rsn1 -p "key: "; read -rp "db> " line; echo "got $line."')
    terminal.expect("key: ")
    terminal.type("\x1b[B")
    terminal.expect("db> ")
    terminal.type("abc\r")
    terminal.expect("got [Babc.")
    terminal.finish()


def test_a_long_line_that_is_read_a_byte_at_a_time():
    terminal = Terminal("sh", "-c", 'printf "> "; read -r line; echo "size ${#line}."')
    terminal.expect("> ")
    terminal.type("x" * 10_000 + "\r")
    terminal.expect("size 10000.")
    terminal.finish()


def test_printable_control_characters():
    terminal = console("import os; os.system('stty erase \\\\# kill @ eol ?')")
    terminal.type("a#b@c?d\r")
    terminal.expect(got("a#b@c?d"))
    terminal.type("\x04")
    terminal.finish(5)


def test_many_lines_for_a_child_that_is_slow_to_read():
    lines = "".join(f"line {number}\n" for number in range(20_000))
    terminal = Terminal("sh", "-c", "echo ready; sleep 0.5; md5sum")
    terminal.expect("ready")
    terminal.type(lines.replace("\n", "\r") + "\x04")
    terminal.expect(hashlib.md5(lines.encode()).hexdigest())
    terminal.finish()


def enter(terminal, keys, line):
    terminal.type(keys + "\r")
    terminal.expect(got(line))
    terminal.expect("db> ")


def complete(terminal, keys, line):
    """Enter has a read of its own, since a tab in the same one would be pasted."""
    terminal.type(keys)
    terminal.expect(line)
    enter(terminal, "", line)


def leave(terminal):
    terminal.type("\x04")
    terminal.finish(5)


def test_history_outlives_a_run_and_is_private():
    first = console()
    enter(first, "one", "one")
    leave(first)
    [path] = glob.glob(first.state + "/bareline/*")
    assert os.stat(path).st_mode & 0o777 == 0o600

    unsaved = console("", "--no-save", state=first.state)
    enter(unsaved, UP + "two", "two")
    leave(unsaved)

    last = console(state=first.state)
    enter(last, UP, "one")
    leave(last)


def test_runs_at_the_same_time_share_a_history_file():
    first = console()
    terminals = [first] + [console(state=first.state) for _ in range(3)]
    lines = [f"run {run} line {number}" for number in range(20) for run in range(4)]
    for index, line in enumerate(lines):
        terminals[index % 4].type(line + "\r")
    for terminal, line in zip(terminals, lines[-4:]):
        terminal.expect(got(line))
        leave(terminal)
    [path] = glob.glob(first.state + "/bareline/*")
    assert sorted(saved.split(" ", 1)[1] for saved in open(path).read().splitlines()) == sorted(lines)


def test_a_history_line_that_was_cut_short():
    first = console()
    enter(first, "one", "one")
    enter(first, "delete from t where id = 17", "delete from t where id = 17")
    leave(first)
    [path] = glob.glob(first.state + "/bareline/*")
    os.truncate(path, open(path, "rb").read().index(b" where"))

    second = console(state=first.state)
    enter(second, UP, "one")
    enter(second, "two", "two")
    leave(second)

    third = console(state=first.state)
    third.type("\x12delete")
    third.expect("no match: delete")
    enter(third, "\x07" + UP + UP, "one")
    leave(third)


def test_a_history_file_that_cannot_be_used():
    terminal = console(state="/dev/null")
    assert b"history won't be saved" in terminal.output
    enter(terminal, "one", "one")
    enter(terminal, UP, "one")
    leave(terminal)


def test_a_password():
    terminal = Terminal(*python("import getpass; print(len(getpass.getpass()), 'letters')" + CONSOLE))
    terminal.expect("Password: ")
    terminal.type("hunx\x7fter2\r")
    terminal.expect("7 letters")
    terminal.expect("db> ")
    enter(terminal, UP + "one", "one")
    leave(terminal)
    [path] = glob.glob(terminal.state + "/bareline/*")
    assert b"hun" not in terminal.output + open(path, "rb").read()


def test_a_corrected_password_that_is_printed_back():
    terminal = console("import getpass; print('hungry', getpass.getpass())", prompt="Password: ")
    terminal.type("hunter3 x\x17\x7f\x7f2\r")
    terminal.expect("hungry hunter2")
    terminal.expect("db> ")
    complete(terminal, "hu\t\t", "hu")
    leave(terminal)


def test_completion():
    terminal = console("print('commands: restart resume')")
    enter(terminal, "resume resumr", "resume resumr")
    complete(terminal, "re\t re\t\t re\t\t\t re\t\t\t\t", "resume resumr restart re")
    leave(terminal)


def test_completion_from_history():
    first = console()
    for line in ["trimmed", "select customer_id from t", "show custmer_id"]:
        enter(first, line, line)
    first.type("\x18")
    first.expect("forgotten")
    complete(first, "cu\t cu\t\t", "customer_id cu")
    leave(first)

    second = console("", "--keep", "2", state=first.state)
    complete(second, "select cu\t", "select customer_id")
    complete(second, "tr\t", "tr")
    leave(second)

    third = console("", "--no-save", state=first.state)
    third.type("cu\t")
    third.expect("no completions")
    enter(third, "rsor", "cursor")
    complete(third, "cu\t", "cursor")
    leave(third)


def test_completion_is_quick_with_a_long_history():
    first = console()
    enter(first, "select column_77777", "select column_77777")
    leave(first)
    [path] = glob.glob(first.state + "/bareline/*")
    prompt = open(path).read().split()[0]
    with open(path, "a") as file:
        for row in range(100_000):
            file.write(f"{prompt} select column_{row} from city_{100_000 - row} where id = {row}\n")

    second = console(state=first.state)
    for typed, line in [("x ", "x select"), ("c", "column_77777"), ("ci", "city_1")]:
        start = time.monotonic()
        second.type(typed + "\t")
        second.expect(line)
        assert time.monotonic() - start < 0.25
        enter(second, "", line)
    leave(second)


def test_output_in_the_middle_of_editing():
    terminal = console("""
import signal, threading
signal.pthread_sigmask(signal.SIG_BLOCK, [signal.SIGUSR1])
threading.Thread(target=lambda: signal.sigwait([signal.SIGUSR1]) and print("alert")).start()
""")
    terminal.type("sel")
    terminal.expect("sel")
    terminal.process.send_signal(signal.SIGUSR1)
    terminal.expect("alert")
    terminal.expect("\r\n")
    terminal.expect("db> sel")
    enter(terminal, "ect", "select")
    leave(terminal)


def test_editing_during_a_flood_of_output():
    terminal = Terminal("sh", "-c", 'seq 300000 & read -r line; wait; echo "got $line."')
    terminal.expect("1\r\n")
    for key in ["b", "é", LEFT, "c", HOME, "a"] * 20:
        terminal.type(key)
        terminal.read(0.002)
    terminal.type("\r")
    terminal.expect("got a" + "abcé" * 19 + "bcé.")
    terminal.finish()


def test_a_pasted_password():
    terminal = Terminal(*python(
        "import getpass; input('user: '); print(len(getpass.getpass()), 'letters')"))
    terminal.expect("user: ")
    terminal.type("\x1b[200~ann\rhunter2\r\x1b[201~")
    terminal.expect("7 letters")
    terminal.finish()
    [path] = glob.glob(terminal.state + "/bareline/*")
    assert b"hun" not in terminal.output + open(path, "rb").read()


def test_a_paste_goes_on_after_a_password():
    """getpass throws away unread input, both as it turns echo off and as it turns it on again."""
    for start, end in [("", ""), ("\x1b[200~", "\x1b[201~")]:
        terminal = Terminal(*python("""
import getpass, time
input("db> ")
old = getpass.getpass()
time.sleep(0.7)
print(len(old), "and", len(getpass.getpass("New: ")), "letters")
""" + CONSOLE))
        terminal.expect("db> ")
        terminal.type(f"{start}login\rhunter2\rhunter33\rlist users\r{end}")
        terminal.expect("7 and 8 letters")
        terminal.expect("list users")
        terminal.expect(got("list users"))
        leave(terminal)
        [path] = glob.glob(terminal.state + "/bareline/*")
        saved = open(path).read().splitlines()
        assert [entry.split(" ", 1)[1] for entry in saved] == ["login", "list users"]
        assert b"hun" not in terminal.output


run_tests(globals())
