"""Programs to run bareline around."""
import hashlib, json, os, tempfile
from harness import Terminal, python

# Python can miss a signal that comes just before it blocks, so this never does for long.
READ_LINE = """
import select, sys
def read_line():
    while not select.select([0], [], [], 0.05)[0]:
        pass
    return sys.stdin.buffer.readline().decode()
"""

# The least that a console can be, for sh.
LOOP = 'while printf "db> "; read -r l; do echo "got $l"; done'

CONSOLE_EXIT_CODE = 5

# It answers a line with a hash, so that none of the line's words counts as printed. Its commands:
#   use cfg               changes the prompt
#   slow SECONDS          sleeps
#   login [BEFORE AFTER]  asks for a password, and sleeps for so many seconds on each side
#   pin                   reads a secret with no prompt
CONSOLE = READ_LINE + f"""
import getpass, hashlib, json, termios, time

def log(text):
    with open(sys.argv[1], "a") as file:
        print(json.dumps(text), file=file)

def login(before=0, after=0):
    time.sleep(int(before))
    log("secret " + getpass.getpass())
    time.sleep(int(after))

def pin():
    print("Enter your PIN")
    modes = termios.tcgetattr(0)
    termios.tcsetattr(0, termios.TCSAFLUSH, [*modes[:3], modes[3] & ~termios.ECHO, *modes[4:]])
    log("secret " + input())
    termios.tcsetattr(0, termios.TCSAFLUSH, modes)

prompt = "db> "
while True:
    try:
        print(prompt, end="")
        line = read_line() or sys.exit({CONSOLE_EXIT_CODE})
        log(line.removesuffix("\\n"))
        match line.split():
            case ["use", "cfg"]: prompt = "cfg> "
            case ["slow", seconds]: time.sleep(int(seconds))
            case ["login", *seconds]: login(*seconds)
            case ["pin"]: pin()
        print("got", hashlib.md5(line.encode()).hexdigest())
    except KeyboardInterrupt:
        print("Interrupted")
"""


def got(line):
    """What the console prints once it has read exactly this line."""
    return "got " + hashlib.md5(line.encode() + b"\n").hexdigest()


def lines_read(terminal):
    """All that the console has read, with "secret " in front of each secret."""
    return [json.loads(row) for row in open(terminal.log)]


def start(prompt, *arguments, **options):
    terminal = Terminal(*arguments, **options)
    terminal.expect(prompt)
    return terminal


def console(*options, setup="", prompt="db> ", state=None):
    """Starts the console, which first runs the Python in `setup`. The options are bareline's."""
    log = tempfile.mkdtemp(dir=os.getcwd()) + "/read"
    terminal = start(prompt, *options, *python(setup + CONSOLE), log, state=state)
    terminal.log = log
    return terminal


def shell_loop(*options, **more):
    return start("db> ", *options, "sh", "-c", LOOP, **more)


def dash():
    """Starts dash, at a prompt that has been answered."""
    terminal = start("$ ", "env", "PS1=$ ", "dash")
    terminal.type("echo one\r")
    terminal.expect("echo one\r\none\r\n$ ")
    return terminal
