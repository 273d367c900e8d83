# Reviews

What has been fixed is taken out, and the other bugs keep their numbers.

## 2027-01-06, at bee4027
I ran the built program in tmux and on plain pseudo-terminals, around dash, less, vi, a small console
and itself. I tried nested prompts, Ctrl-C and Ctrl-D, typing ahead, pasted passwords, colored output,
and output arriving over a wrapped line of wide characters.

These were all right, and each took under 2 seconds: a 1 MB line, a paste of 5,000 lines, and
trimming, searching, completing and forgetting in a million lines of history. Nothing was lost from a
history file that was cut short, moved away or reached by a link, or when one run forgot 100 lines
while another saved 100.

### Bugs, worst first
Each starts with no history.

**3. Tab can freeze the session for many seconds.** In `bareline dash`, start `vi`, paste the 10,000
lines `user1@example.com` to `user10000@example.com`, and quit. Enter
`seq -f order_%06g 100000 -1 1`, which is like a query that lists the newest first. Type `or` and Tab.
- Right: an answer at once. It takes 0.01 s without the paste, or 0.02 s with the rows in rising
  order, and the ticket allows a quarter of a second for as many lines of history.
- Seen: 12.6 s, or 1.3 s after a paste of 1,000 lines. With 20,000 random words given to a program
  that wants single keys, and then 150,000 such rows, it took 44 s.

**4. Tab offers words that the program never printed and that are in no history.** Rule 15, which is
the ticket's first "must hold", rules this out.
- In `bareline --never tok dash`, enter `bash -c "read -n 20 -p code: x"` and answer `token77`, which
  only the terminal echoes. Then type `to` and Tab. Right: `no completions`. Seen: `token77`.

**5. A word that grep has colored in part isn't offered.** In `bareline dash`, run
`grep --color=always der_it FILE` on a file that has `order_items`. Type `order_` and Tab.
- Right: `order_items`, which the program printed and the screen shows. It's offered without `--color`.
- Seen: `no completions`. `der` and Tab gives the scrap `der_it`.

### For the owner to decide
I saw each of these. They follow from README.md or NOTES.md, but could hurt a user.
- **A password that comes early is saved.** `login` and `hunter2`, typed or pasted while a slow command
  runs, both go in the history file. So does a pasted password if `Connecting: ` stands for a second
  before its prompt. A bare terminal would show it, but wouldn't keep it.
- **Two hosts share a history.** Up at `10.0.0.2> ` recalls what was entered at `10.0.0.1> `.
- **Typing ahead hides lines from Up.** A line that's entered during a slow command goes in the history
  for no prompt. If it prints nothing, the screen has `db> db> `, which counts as a new prompt with no
  history. Neither that line nor the next can be recalled at `db> `.
- **Typing in an editor switches words off for the run.** After `an order for a customer` is typed in
  vi, Tab no longer offers `orders`, `order_items` or the history's `customer_id`.
- **The program can read more than the line that's shown.** After Down at `read -rsn1`, entering `abc`
  runs `[Babc`. SPEC.md's "exactly the line shown" has no such exception.
- **A line can't be forgotten from a history file that is a symbolic link,** though lines are saved
  through it. Ctrl-X does say `forgotten for this run only`.

## 2027-01-07, at 5b2c81b
I looked where the review above didn't: output from background jobs, pastes without marks, resizing,
job control, what the child inherits, options, and text that isn't Latin. I ran the built program
in tmux 3.3a and on plain pseudo-terminals, around dash, bash, ed, cat and a small console.

These were right: Ctrl-Z, `bg` and `fg` with a line half typed, also from a launcher script; the
child's limits, signals, descriptors and environment; odd options and arguments; a state folder that's
a link; search with undo; and wrapped lines of Hindi, Thai and flags. 50 MB of text, 20 MB of random
bytes and a 30 MB line were each printed in under 3 seconds. A paste of 80,000 lines, each at its own
prompt, took 30 seconds. The time for one pasted line grows faster than its size, to 27 seconds at
4 MB, which I don't count as a line that anyone would enter.

### Bugs, worst first
Each starts with no history, in an 80 by 24 tmux window. "In dash" is `PS1='$ ' bareline dash`.

**4. A long paste into a program with no prompt stalls for 10 seconds, and most of it isn't
recorded.** In `bareline sh -c 'cat >out'`, paste with marks the 3,000 lines of
`seq -f 'row %g of the pasted text, with a few words' 0 2999`.
- Right: it all goes at once and is recorded, as 300 such lines are in 0.1 s. NOTES.md has a paste wait
  only after a line that answers a prompt, and `cat` prints nothing here.
- Seen: 10.1 s in eight runs of eight, and in one of two with 1,000 lines. `out` was right, but only 94
  to 640 of the lines were in the history. In the three runs where I looked, one of those was under a
  prompt of its own.

**5. Resizing the window erases the prompt and output.** In dash, enter `seq 30`, and type `echo ` and
33 `x`s, which ends at column 40. Make the window 40 columns wide.
- Right: `30`, and beneath it `$ echo xxx…`, as at 39 or 41 columns.
- Seen: the one row `30echo xxx…`. The prompt is gone, and the line is drawn on the output's row.
  Narrowing the window a column at a time, as dragging its edge does, hits this as it passes the cursor.
- With 10 rows, type `abcdefghi ` 100 times after `seq 30`, and widen the window to 120. The prompt and
  the row `30` are erased, and aren't in the scrollback.

**6. Typing after an emoji erases rows of output.** In dash, enter `seq 30`. Type `echo ⚠️ ⚠️ ⚠️ `,
where each sign is U+26A0 U+FE0F, and then 80 `x`s one at a time.
- Right: the output stays. Rule 9 says that typing never erases it, and makes no exception for this.
- Seen: the prompt and the rows `28`, `29` and `30` are gone, and the line starts at `27echo`. One sign
  costs one row. In a window of 40 columns, a line with 14 `❤️`s erased all the output on the screen.
- It depends on the terminal: this tmux gives each of those emoji one column.

**7. Started in the background, the session is unusable after `fg`.** At an interactive bash, enter
`bareline dash &` and then `fg`. Enter `echo hi`, and press Ctrl-D.
- Right: `hi`, and dash ends, as after `dash &` and `fg`.
- Seen: `$ ` and nothing more. No key is shown, and neither Enter nor Ctrl-D does anything. In a small
  console, Ctrl-J then gave the program `abc` and a carriage return for the line `abc`. Ctrl-C ended it.

### For the owner to decide
I saw each of these. All but the last follow from README.md or NOTES.md, but could hurt a user.
- **Typing ahead can cut the front off a command.** In `bareline bash`, type `echo ` during `sleep 1`,
  and enter `touch made` once the prompt is back. bash runs `touch made`, where on a bare terminal it
  would only echo it. The `echo ` turns up later, in front of the next line that's typed into `cat`.
- **Ctrl-X on a recalled line loses the one that you were typing.** Type a line, and press Up and
  Ctrl-X. Neither Down nor Ctrl-_ brings it back, though it isn't the line that was forgotten.
- **Output with no last line break makes a new prompt.** After `printf 42` in dash, Up at `42$ ` gives
  nothing, and the line that's entered there can't be recalled at `$ `.
- **A script with no `#!` line can't be run,** though a shell runs it. The exit code is 126, and the
  message only says `the path or the operation is invalid`.
