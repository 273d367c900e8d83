# Reviews

## 2027-01-06, at bee4027
I ran the built program in tmux and on plain pseudo-terminals, around dash, less, vi, a small console
and itself. I tried nested prompts, Ctrl-C and Ctrl-D, typing ahead, pasted passwords, colored output,
and output arriving over a wrapped line of wide characters.

These were all right, and each took under 2 seconds: a 1 MB line, a paste of 5,000 lines, and
trimming, searching, completing and forgetting in a million lines of history. Nothing was lost from a
history file that was cut short, moved away or reached by a link, or when one run forgot 100 lines
while another saved 100.

### Bugs, worst first
Each starts with no history.

**1. After Ctrl-D ends a command's input, a pasted password is shown and saved.** In `bareline dash`,
enter `echo one`, `cat >/dev/null` and `note`, and press Ctrl-D. At the `$ ` that comes back, paste
these two lines, each with its line break:

    bash -c 'read -rsp Password: p; echo; echo got ${#p}'
    hunter2

- Right: `hunter2` waits for `Password:`, and is neither shown nor saved. README.md says so under
  "Pasting several lines", and NOTES.md says that a pasted password is safe if the line before it was
  entered at a prompt. That's what happens without the `cat`.
- Seen: `hunter2` is on the screen at once, and is a line of `dash.history`. In the next run, at
  `cat`, `hu` and Tab gives `hunter2`.

**2. After Ctrl-D or Ctrl-C leaves an inner prompt, the outer one gets the inner one's history.** Run
this, enter `select one`, `admin` and `grant root`, and press Ctrl-D. The program is now at `db> `.

    bareline sh -c 'while printf "db> "; read -r l; do
      [ "$l" = admin ] && while printf "admin> "; read -r l; do :; done; done'

- Right: Up gives `admin`, `se` and Tab gives `select`, and the next line is saved under `db> `.
  SPEC.md gives each prompt its own history, and rule 6 says that one never shows another's.
- Seen: Up draws `admin> grant root` beneath `db> `. So the user is shown the wrong prompt too, and
  what they enter there goes to `db> `. `se` and Tab says `no completions`. `select two`, entered
  there, is saved under `admin> `, and Up at `db> ` doesn't find it.
- Ctrl-C does the same, if the program prints no line break before its prompt.
- It also happens to a prompt on a row of its own. After the Ctrl-D of bug 1, Up at `$ ` gives the
  text that was typed into `cat`, and a command entered there is missing from `$ `'s history.

**3. Tab can freeze the session for many seconds.** In `bareline dash`, start `vi`, paste the 10,000
lines `user1@example.com` to `user10000@example.com`, and quit. Enter
`seq -f order_%06g 100000 -1 1`, which is like a query that lists the newest first. Type `or` and Tab.
- Right: an answer at once. It takes 0.01 s without the paste, or 0.02 s with the rows in rising
  order, and the ticket allows a quarter of a second for as many lines of history.
- Seen: 12.6 s, or 1.3 s after a paste of 1,000 lines. With 20,000 random words given to a program
  that wants single keys, and then 150,000 such rows, it took 44 s.

**4. Tab offers words that the program never printed and that are in no history.** Rule 15, which is
the ticket's first "must hold", rules out each of these.
- In `bareline dash`, press Ctrl-C and then Shift-Tab. Right: `no completions`. Seen: `C`.
- At a console that answers Ctrl-C by printing `Interrupted`, press Ctrl-C. Right: `In` and Tab gives
  `Interrupted`. Seen: `no completions`, while `C` and Tab gives `CInterrupted`.
- In `bareline --never tok dash`, enter `bash -c "read -n 20 -p code: x"` and answer `token77`, which
  only the terminal echoes. Then type `to` and Tab. Right: `no completions`. Seen: `token77`.

**5. A word that grep has colored in part isn't offered.** In `bareline dash`, run
`grep --color=always der_it FILE` on a file that has `order_items`. Type `order_` and Tab.
- Right: `order_items`, which the program printed and the screen shows. It's offered without `--color`.
- Seen: `no completions`. `der` and Tab gives the scrap `der_it`.

### For the owner to decide
I saw each of these. All but the first follow from README.md or NOTES.md, but could hurt a user.
- **A paste with Windows line ends saves its password.** CR LF counts as two Enters. With `login` and
  `hunter2` pasted at `db> `, the password's prompt gets an empty line, and `hunter2` is then shown,
  run as a command and saved. Should CR LF in a paste be one line break?
- **A password that comes early is saved.** `login` and `hunter2`, typed or pasted while a slow command
  runs, both go in the history file. So does a pasted password if `Connecting: ` stands for a second
  before its prompt. A bare terminal would show it, but wouldn't keep it.
- **`nothing to forget` can be said of a line that's in the file.** In the ticket's case 7, put the
  file back and press Ctrl-X without pressing Left first. It says `nothing to forget`, and `token abc`
  is still saved. That's the rule for two in a row, but it's the obvious way to try again, and the
  ticket objects to just this false comfort.
- **Two hosts share a history.** Up at `10.0.0.2> ` recalls what was entered at `10.0.0.1> `.
- **Typing ahead hides lines from Up.** A line that's entered during a slow command goes in the history
  for no prompt. If it prints nothing, the screen has `db> db> `, which counts as a new prompt with no
  history. Neither that line nor the next can be recalled at `db> `.
- **Typing in an editor switches words off for the run.** After `an order for a customer` is typed in
  vi, Tab no longer offers `orders`, `order_items` or the history's `customer_id`.
- **The program can read more than the line that's shown.** After Down at `read -rsn1`, entering `abc`
  runs `[Babc`. SPEC.md's "exactly the line shown" has no such exception.
- **A line can't be forgotten from a history file that is a symbolic link,** though lines are saved
  through it. Ctrl-X does say `forgotten for this run only`.
