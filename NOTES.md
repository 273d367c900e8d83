# Notes

## Rules that must always hold
1. The child gets exactly the line that I saw when I pressed Enter, and nothing of it before then.
2. What I type while the child has echo off never turns up in history or in a completion.
3. No edit ever leaves half of a character.
4. When the child wants single keys, it gets each one at once and unchanged.
5. Output that arrives while I type is shown, and my prompt and line are still there beneath it.
6. One prompt never shows me another prompt's history.
7. However the child ends, I get its exit code, and my terminal back as it was.
8. A pasted line that gave up waiting for its prompt is never in my history.
9. Typing never erases what the child printed, except a prompt that I've answered in this run, which
   is drawn again.
10. Wherever the history file is cut, I'm only offered whole lines that I entered.
11. Once I'm told just `forgotten`, no file kept for this history has that line, and no later run
    offers it unless I enter it again. With `--no-save`, that covers this run alone.
12. Forgetting and trimming never lose or reorder any other whole line, or move it to another prompt,
    even if several runs share the history or one is killed halfway.
13. A line that `--never` keeps out is never written to disk.
14. With `--no-save`, no history file is read or changed.
15. Every word that Tab offers was printed by the program in this run, or is in a line that's still in
    my history.
16. Words from my history never keep Tab from offering a printed one, unless 100 better ones come
    first.
17. If I paste a command and its password at a prompt that I've answered, and the password is asked
    for next and in time, it's neither shown nor saved, whatever ended the command before.
18. A pasted line reaches the child once, with its tabs, and with no line added.

These groups under "Limits" in README.md have the exceptions:

| Rule | Group | Exceptions |
|-|-|-|
| 1, 18 | A command can be changed | Unread keys, typing ahead, and tabs in a paste with no marks |
| 2, 17 | A password can be saved or shown | A password that's printed in another form, and a prompt that's missed or mistaken |
| 5, 9 | Output can be erased | Resizing, narrow emoji, and a cursor that's left on an earlier row or jumps |
| 6 | A line can go in the wrong history | Prompts that are confused, missed or mistaken |
| 15 | Tab can offer the wrong words | The terminal's echo of single keys, and scraps of a colored word |

## Other rules
Stepping aside
- If input or output isn't a terminal, or TERM is `dumb`, the program runs with no wrapper.
- There's no editing on a terminal that rewrites its input (istrip, inlcr, parmrk or iuclc), or
  that leaves it all to another program (extproc).
- Whether echo is off is judged just after a key or output is read, since the kernel doesn't announce
  changes.
- An unfinished line is put away while the child wants keys or a secret, and comes back afterward.
  An Enter or a Ctrl-X that comes before it's back only rings the bell. Keys that are typed ahead are
  such a line, so an early `y` doesn't answer a question that takes a single key.
- An Esc, or another half of a key, from before echo went off is no part of a secret that's read as a
  line. A child that wants single keys still gets it.
- A secret that has no Enter yet is dropped if the child turns echo back on.

Editing
- A line that can't get through exactly, because the child has turned off Ctrl-V, Ctrl-D or Ctrl-Q,
  rings the bell and stays. One of over 4,095 bytes takes the child several reads.
- Unbound keys, other control characters and bytes that aren't UTF-8 are ignored. Esc is only a
  prefix, so Esc and then b is Alt-B.
- A run of typing, of Backspace and Delete, of recalls or of completions is undone as one.
- Tab inserts a tab if only blanks are before the cursor.
- An accent with no letter, or another character with no width, is shown on a blank of its own.
- A line that's taller than the screen is shown around its cursor.

Pastes
- The rest of a paste only waits after a line that answers a prompt or is a password. Once any prompt
  has been answered, a row on which a prompt can't be made out counts as one.
- A prompt that has been answered in this run gets the next line at once. Any other first has half a
  second to turn echo off.
- A child that reads lines, has turned echo off since the last pasted line went, and is then quiet for
  half a second with it off, gets the next line as a secret, prompt or no prompt. That isn't giving
  up. After a password, echo has to be seen on first, and it's looked at every 50 ms.
- If echo is off when a wait runs out, one line goes as a secret and the rest waits again, but after
  a password it all goes.
- Keys that are typed meanwhile wait behind the paste. A second paste joins it, and a Tab or a Ctrl-X
  between the two counts as pasted. When nothing of the paste is left, nothing waits, and typed lines
  are recorded as usual.
- Nothing waits once a key comes while echo is off. So the lines that are pasted at a password's own
  prompt all go at once, unseen and unrecorded.
- In a paste with no marks, keys other than Tab and Ctrl-X, such as arrows, still edit.
- The halves of a CR LF may arrive apart, and only one need be in a read that counts as a paste. So a
  Ctrl-J straight after a paste with no marks that ends in CR is ignored. What follows a late LF waits
  as the rest of the paste. A secret keeps both bytes if CR alone wouldn't end it (igncr, -icrnl).
- What may be half of a paste's end mark waits up to half a second for the rest.

Prompts
- A row that ends in a full stop, such as `Loading... `, isn't a prompt, though exactly `... ` is.
- Prompts that differ only in color are one prompt.
- After Ctrl-D or a signal key, a prompt may also begin where the cursor is, after the key's echo. If
  none is printed, the old one stays.
- Until a key is pressed, output is left as the child wrote it. It then takes a prompt's place only if
  that begins its row and has been answered in this run. Any other stays, and is copied beneath.
- If the child has left text to the right of its cursor, the prompt and the line go on the next row.
- If output after a prompt pauses on what looks like another, that becomes the one to draw again. But
  a prompt that has been answered, or is short and ends in `>`, `$`, `#`, `❯` or `»`, only gives way
  to another such, and not to a progress bar. It gives way to any after Ctrl-D or a signal key, or if
  it's only known from a row of output.
- A row of output that begins with the prompt that was last answered means that it's waiting, until
  another comes or a line is entered. The row stays, and doesn't let a paste go on. The echo of a line
  isn't such a row. One that goes on to look like a prompt, as `$ Sure? ` does, is a prompt of its own
  while it's the last output. It lets a paste go on if it has been answered, or is short and ends as
  above.
- While an answered prompt is waiting, output that ends in `%` or `]` is a progress line, unless it's
  that same prompt. After Ctrl-D or a signal key it's a prompt, until the next key. Where the waiting
  prompt is only known from a row of output, or has been typed at since such a key, one that has been
  answered is a prompt too.

The history file
- Programs with the same file name share a history file, as does a `--name` that's the same. Its lines
  are loaded once, at the start. If it can't be used, the session runs with a warning.
- Lines that couldn't be saved are tried again four times a second. At its end, a run waits up to 10
  seconds for its turn to save them.
- Damaged lines are ignored, and go whenever a line is forgotten or trimmed. A last line with no line
  break was cut short, and the next save marks it as damaged. One that an earlier release has already
  ended with a line break can't be told from a whole one.

Forgetting and trimming
- Ctrl-X on an empty line means the last line entered even if that wasn't recorded, or is already
  forgotten. It never goes on to the line before.
- A Ctrl-X that tries again after `forgotten for this run only` says that or `forgotten`, even if the
  file can't be read or has no copy. Any other key in between makes it a new Ctrl-X.
- With no copy in memory, Ctrl-X goes by the file, even if the run began without it. A file that
  doesn't exist has no copy, and one that there's no HOME to find can't be read.
- Ctrl-X ends a search or a completion. It goes to a child that wants a secret, or has made it a
  signal, flow control or end-of-input key.
- Forgetting and trimming wait up to 2 seconds for their turn at the file, and Ctrl-X as long for a
  run of any history in the folder to save its lines. It changes the file even if they aren't saved.
  Neither is tried again by itself, and a run whose trimming failed offers the whole history.
- `--keep` trims nothing when the program runs with no wrapper.

Completion
- A word is letters, digits and `_-./@`, up to 256 bytes. The echo of an entered line doesn't count as
  printed, and nor does a signal key's, such as `^C`.
- A word's use is how often it has been entered at any prompt, saved history and immediate repeats
  included. A pasted line that gave up waiting counts, though it doesn't put its words on offer, and a
  forgotten line stops counting.
- A run offers a line's words for as long as it can recall the line, even if another run has
  forgotten or trimmed it.
- Typing with echo off closes a completion that was open. If the prompt changes under one, its
  words are looked up again for the new prompt, and the line stays.
- Beyond 200,000 printed words, those from longest ago are forgotten, unless they've been used.
- A word is also withheld if it's part of one typed with echo off, or contains such a word of 3 bytes
  or more, in either case. That word counts before and after each correction, as the terminal or a
  child that edits as bareline does would make it.
- No output is learned from the first key that's typed with echo off until echo is back on. Output
  from just before then may be read after it, and is learned.

The process
- HUP, INT, QUIT, TERM, USR1 and USR2 are passed to the child. If the user's terminal goes, or a
  suspended job is killed, the child has 5 seconds to end.
- At a line prompt, Ctrl-Z suspends even a child that ignores or catches it. At other times it's
  passed on, and doesn't stop the child unless that catches it or runs jobs of its own. It drops half
  of a secret.
- A wrapped child doesn't inherit ignored signals, and no child gets variables that begin with STET_.
