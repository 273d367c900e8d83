#!/usr/bin/env python3
"""The user is in charge of what a history holds, with real runs and real files."""
import fcntl, os, time
from harness import Terminal, python, run_tests

UP, LEFT, FORGET = "\x1b[A", "\x1b[D", "\x18"

CONSOLE = """
import sys, termios, time
prompt = "db> "
while print(prompt, end="") or (line := sys.stdin.readline()):
    line = line[:-1]
    if line == "use cfg":
        prompt = "cfg> "
    if line.startswith("slow "):
        time.sleep(int(line[5:]))
    if line == "pin":
        print("Enter your PIN")
        modes = termios.tcgetattr(0)
        termios.tcsetattr(0, termios.TCSAFLUSH, [*modes[:3], modes[3] & ~termios.ECHO, *modes[4:]])
        print("right" if input() == "4711" else "wrong")
        termios.tcsetattr(0, termios.TCSAFLUSH, modes)
    print(f"read [{line}]")
"""


def console(*options, state=None):
    terminal = Terminal(*options, *python(CONSOLE), state=state)
    terminal.expect("db> ")
    return terminal


def expect_read(terminal, *lines):
    for line in lines:
        terminal.expect(f"read [{line}]")
        terminal.expect("> ")


def enter(terminal, *lines):
    for line in lines:
        terminal.type(line + "\r")
        expect_read(terminal, line)


def recall(terminal, depth, line):
    terminal.type(UP * depth + "\r")
    expect_read(terminal, line)


def paste(terminal, *lines):
    terminal.type("\x1b[200~" + "".join(line + "\r" for line in lines) + "\x1b[201~")


def forget(terminal, keys="", answer="forgotten"):
    terminal.type(keys + FORGET)
    terminal.expect(answer + "\x1b")


def leave(terminal):
    terminal.type("\x04")
    terminal.finish()


def files(terminal):
    """Every file in the histories' folder, hidden or not."""
    return [entry.path for entry in os.scandir(terminal.state + "/bareline")]


def saved(terminal):
    [path] = files(terminal)
    assert os.stat(path).st_mode & 0o777 == 0o600
    return [entry.split(" ", 1)[1] for entry in open(path).read().splitlines()]


def test_a_named_history():
    staging = console("--name", "staging")
    enter(staging, "drop table x")
    leave(staging)
    for options in [["--name", "live"], []]:
        other = console(*options, state=staging.state)
        recall(other, 1, "")
        leave(other)

    script = 'while printf "db> "; read -r line; do echo "read [$line]"; done'
    shell = Terminal("--name", "staging", "sh", "-c", script, state=staging.state)
    shell.expect("db> ")
    recall(shell, 1, "drop table x")
    leave(shell)
    assert files(shell) == [shell.state + "/bareline/staging.history"]
    assert saved(shell) == ["drop table x"]


def test_bad_values():
    for option, value in [
        ("--name", "../x"), ("--name", ".x"), ("--name", "x" * 65), ("--name", ""), ("--name", "-x"),
        ("--never", ""), ("--keep", "0"), ("--keep", "1000001"), ("--keep", "ten"),
    ]:
        terminal = Terminal(option, value, "touch", "started")
        terminal.finish(2)
        assert option.encode() in terminal.output.splitlines()[0]
        assert not os.path.exists("started") and not os.listdir(terminal.state)


def test_options_after_the_program_are_its_own():
    terminal = Terminal("echo", "--name", "../x")
    terminal.expect("--name ../x")
    terminal.finish()


def test_lines_that_are_kept_out():
    terminal = console("--never", "password", "--never", "token ", "--never", "--key")
    lines = ["one", "SET PASSWORD x", "tokens", "get --key=1", "token abc"]
    paste(terminal, *lines)
    expect_read(terminal, *lines)
    leave(terminal)
    assert saved(terminal) == ["one", "tokens"]


def test_trimming():
    first = console("--keep", "1")
    assert files(first) == []
    enter(first, "a", "b", "c", "use cfg", "x")
    leave(first)
    leave(console("--no-save", "--keep", "1", state=first.state))
    assert saved(first) == ["a", "b", "c", "use cfg", "x"]

    os.chmod(files(first)[0], 0o644)
    second = console("--keep", "2", state=first.state)
    assert saved(second) == ["c", "use cfg", "x"]
    enter(second, "d")
    for line in ["d", "use cfg"]:
        second.type(UP)
        second.expect(line)
    recall(second, 2, "c")
    leave(second)


def test_trimming_that_fails():
    first = console()
    enter(first, "a", "b")
    leave(first)
    with open(files(first)[0]) as file:
        fcntl.flock(file, fcntl.LOCK_EX)
        second = console("--keep", "1", state=first.state)
    assert b"history wasn't trimmed" in second.output
    recall(second, 2, "a")
    leave(second)
    assert saved(second) == ["a", "b", "a"]


def test_a_run_that_ends_during_a_slow_rewrite_loses_nothing():
    terminal = console()
    enter(terminal, "a")
    with open(files(terminal)[0]) as file:
        fcntl.flock(file, fcntl.LOCK_EX)
        enter(terminal, "b")
        terminal.type("\x04")
        time.sleep(1)
    terminal.finish()
    assert saved(terminal) == ["a", "b"]


def test_forgetting_while_another_run_is_open():
    first = console()
    enter(first, "one", "oops")
    second = console(state=first.state)
    enter(second, "two", "oops")
    forget(first)
    enter(second, "three")
    enter(first, "four")
    leave(first)
    leave(second)
    assert saved(first) == ["one", "two", "three", "four"]


def test_a_run_that_was_kept_from_saving_a_line_does_not_bring_it_back():
    first = console()
    enter(first, "oops")
    second = console(state=first.state)
    with open(files(first)[0]) as file:
        fcntl.flock(file, fcntl.LOCK_EX)
        enter(second, "oops", "two")
        forget(first, answer="forgotten for this run only")
    forget(first, "oops")
    enter(second, "three")
    leave(first)
    leave(second)
    assert saved(first) == ["two", "three"]


def test_a_run_that_is_killed_as_it_rewrites_the_largest_history():
    first = console()
    enter(first, "one", "oops", "token")
    [path] = files(first)
    lines = [f"line {number}" for number in range(999_998)]
    prompt = open(path).read().split()[0]
    with open(path, "a") as file:
        file.writelines(f"{prompt} {line}\n" for line in lines)

    killed = console("--keep", "1000000", state=first.state)
    killed.type("oops" + FORGET)
    while len(files(first)) == 1 and b"forg" not in killed.output and killed.process.poll() is None:
        killed.read(0)
    killed.process.kill()
    killed.process.wait()

    second = console(state=first.state)
    first.type(FORGET)
    enter(second, "two", "three")
    leave(second)
    first.expect("forgotten\x1b")
    leave(first)
    assert [line for line in saved(first) if line != "oops"] == lines + ["two", "three"]


def test_forgetting_while_the_file_cannot_be_read():
    first = console()
    enter(first, "one", "token abc")
    [path] = files(first)
    os.rename(path, first.state + "/moved")
    os.mkdir(path)
    forget(first, answer="forgotten for this run only")
    forget(first, "token abc", "can't read the history file")

    second = console(state=first.state)
    forget(second, "token abc", "can't read the history file")
    recall(second, 0, "token abc")
    leave(second)

    os.rmdir(path)
    os.rename(first.state + "/moved", path)
    forget(first, LEFT)
    leave(first)
    assert saved(first) == ["one"]


def test_forgetting_with_no_save():
    first = console()
    enter(first, "oops")
    leave(first)
    second = console("--no-save", state=first.state)
    forget(second, "oops", "nothing to forget")
    recall(second, 0, "oops")
    forget(second)
    forget(second, "a" + FORGET + "b", "nothing to forget")
    second.expect("ab")
    recall(second, 1, "ab")
    leave(second)
    assert saved(first) == ["oops"]


def test_a_pasted_pin_with_no_prompt():
    terminal = console()
    start = time.monotonic()
    paste(terminal, "pin", "4711", "two")
    terminal.expect("right")
    expect_read(terminal, "pin", "two")
    assert time.monotonic() - start < 3
    leave(terminal)
    assert b"4711" not in terminal.output
    assert saved(terminal) == ["pin", "two"]


def test_trying_to_forget_again():
    for keys, answer in [("", "forgotten for this run only"), ("token abc", "can't read the history file")]:
        terminal = console()
        enter(terminal, "one", "token abc")
        [path] = files(terminal)
        os.rename(path, terminal.state + "/moved")
        os.mkdir(path)
        forget(terminal, answer="forgotten for this run only")
        forget(terminal, keys, answer)
        forget(terminal, answer=answer)

        os.rmdir(path)
        os.rename(terminal.state + "/moved", path)
        forget(terminal)
        forget(terminal, answer="nothing to forget")
        leave(terminal)
        assert saved(terminal) == ["one"]


run_tests(globals())
