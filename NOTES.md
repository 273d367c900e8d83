# Notes

## Rules that must always hold
1. The child gets exactly the line that I saw when I pressed Enter, and nothing of it before then.
2. What I type while the child has echo off never turns up in history or in a completion.
3. No edit ever leaves half of a character.
4. When the child wants single keys, it gets each one at once and unchanged.
5. Output that arrives while I type is shown, and my prompt and line are still there beneath it.
6. One prompt never shows me another prompt's history.
7. However the child ends, I get its exit code, and my terminal back as it was.
8. A pasted line that gave up waiting for its prompt is never in my history.
9. Typing never erases what the child printed, except a prompt that I've answered in this run, which
   is drawn again. This doesn't cover a child that leaves its cursor on an earlier row, or jumps to
   a saved or numbered place. The line is drawn at the cursor, and erases what's there.
10. Wherever the history file is cut, I'm only offered whole lines that I entered.
11. Once I'm told just `forgotten`, no file kept for this history has that line, and no later run
    offers it unless I enter it again. With `--no-save`, that covers this run alone.
12. Forgetting and trimming never lose or reorder any other whole line, or move it to another prompt,
    even if several runs share the history or one is killed halfway.
13. A line that `--never` keeps out is never written to disk.
14. With `--no-save`, no history file is read or changed.
15. Every word that Tab offers was printed by the program in this run, or is in a line that's still in
    my history.
16. Words from my history never keep Tab from offering a printed one, unless 100 better ones come
    first.
17. If I paste a command and its password at a prompt that I've answered, and the password is asked
    for next and in time, it's neither shown nor saved, whatever ended the command before.
18. A pasted line reaches the child once, with its tabs, and with no line added.

README.md has the limits on telling which prompt is waiting and what's a paste, which 6, 17 and 18
rest on.

## Other rules
Stepping aside
- If input or output isn't a terminal, or TERM is `dumb`, the program runs with no wrapper.
- There's no editing on a terminal that rewrites its input (istrip, inlcr, parmrk or iuclc), or
  that leaves it all to another program (extproc).
- Whether echo is off is judged just after a key or output is read, since the kernel doesn't announce
  changes.
- A password that's typed before the child turns echo off isn't a secret. It's shown, as on a bare
  terminal, and Enter records it. A pasted one is safe if the line before it was entered at a prompt,
  and the password's prompt isn't one that has been answered with echo on.
- What may be half of a paste's end mark waits up to half a second for the rest.
- An unfinished line is put away while the child wants keys or a secret, and comes back afterward.
  An Enter or a Ctrl-X that comes before it's back only rings the bell. Keys that are typed ahead are
  such a line, so an early `y` doesn't answer a question that takes a single key.
- An Esc, or another half of a key, from before echo went off is no part of a secret that's read as a
  line. A child that wants single keys still gets it.
- A secret that has no Enter yet is dropped if the child turns echo back on.
- Single keys that the child was given and hasn't read stay in its terminal, ahead of the next line.

Editing
- A line that can't get through exactly, because the child has turned off Ctrl-V, Ctrl-D or Ctrl-Q,
  rings the bell and stays. One of over 4,095 bytes takes the child several reads.
- Unbound keys, other control characters and bytes that aren't UTF-8 are ignored. Esc is only a
  prefix, so Esc and then b is Alt-B.
- A run of typing, of Backspace and Delete, of recalls or of completions is undone as one.
- Tab inserts a tab in a paste with or without marks, between two pastes that have joined, or if only
  blanks are before the cursor. Other keys, such as arrows, still edit in a paste with no marks.
- An accent with no letter, or another character with no width, is shown on a blank of its own.
- A line that's taller than the screen is shown around its cursor.

Pastes
- A paste is what the terminal marks as one, or a read that has an Enter among other keys.
- A line break in a paste is Enter. If that answers a prompt, the rest waits up to 10 seconds for the
  next one, after a password too, and Ctrl-C drops it. A prompt that hasn't been answered in this run
  then has half a second to turn echo off.
- CR LF in a paste is one line break, even if only one half is in a read that counts as a paste. So a
  Ctrl-J straight after a paste with no marks that ends in CR is ignored. What follows a late LF waits
  as the rest of the paste. A secret keeps both bytes if CR alone wouldn't end it (igncr, -icrnl).
- Once any prompt has been answered, a paste also waits after a line that's entered on a row where a
  prompt can't be made out: one of over 4,096 bytes, or along which the child has moved its cursor.
- Slow output that looks like a prompt for half a second, such as `Connecting: `, is one for a paste.
  So a password that's next in the paste is shown and saved.
- A child that reads lines, has turned echo off since the last pasted line went, and is then quiet for
  half a second with it off, gets the next line as a secret, prompt or no prompt. That isn't giving
  up. After a password, echo has to be seen on first, and it's looked at every 50 ms.
- If the wait runs out, the rest goes, and none of its whole lines is recorded. If echo is off by
  then, one line goes as a secret and the rest waits again, but after a password it all goes.
- Keys that are typed meanwhile wait behind the paste, and a second paste joins it. When nothing of
  the paste is left, nothing waits, and typed lines are recorded as usual.
- Nothing waits while the child wants single keys, or once a key comes while echo is off. So the
  lines that are pasted at a password's own prompt all go at once, unseen and unrecorded.

Prompts and history
- A prompt is the unfinished last line of the child's output, if it ends in a space or a symbol, and
  not in a full stop. Exactly `... ` is one too, but `Loading... ` isn't.
- After Ctrl-D or a signal key, a prompt may also begin where the cursor is, after the key's echo. If
  none is printed, the old one stays.
- Output takes a prompt's place only if it begins its row, and a line has been entered at it in this
  run. Any other stays, and is copied beneath the output with the line.
- If output after a prompt pauses on what looks like another, that becomes the one to draw again. But
  a prompt that has been answered, or is short and ends in `>`, `$`, `#`, `❯` or `»`, only gives way
  to another such, and not to a progress bar. It gives way to any after Ctrl-D or a signal key, or if
  it's only known from a row of output.
- A row of output that begins with the prompt that was last answered means that it's waiting, until
  another comes or a line is entered. The row stays, and the echo of a line doesn't count as one.
- If such a row goes on to look like a prompt, as `$ Sure? ` does, it is one while it's the last output.
  It only lets a waiting paste go if it has been answered, or is short and ends as above.
- While an answered prompt is waiting, output that ends in `%` or `]` isn't a prompt, unless it's the
  same one. After Ctrl-D or a signal key it is, until the next key. Where the waiting prompt is only
  known from a row of output, or has been typed at since such a key, one that has been answered is too.
- If the child has left text to the right of its cursor, the prompt and the line go on the next row.
- Until a key is pressed, output is left as the child wrote it.
- Prompts that differ only in color, or in numbers that don't follow a letter, are one prompt. So
  `db-1> ` and `db-2> ` share a history, and so do two IP addresses.
- Lines that are entered where there's no prompt share a history of their own.
- Blank lines and immediate repeats aren't recorded. Search is case-sensitive.
- History outlives a run, unless `--no-save` is given.
- Programs with the same file name share a history file, as does a `--name` that's the same. Its lines
  are loaded once, at the start. Damaged ones are ignored, and go whenever a line is forgotten or
  trimmed. If it can't be used, the session runs with a warning.
- Lines that couldn't be saved are tried again four times a second. At its end, a run waits up to 10
  seconds for its turn to save them.
- A last line with no line break was cut short. It's ignored, and the next save marks it as damaged.
  One that an earlier release has already ended with a line break can't be told from a whole one.

Forgetting and trimming
- Ctrl-X on an empty line means the last line entered even if that wasn't recorded, or is already
  forgotten. It never goes on to the line before.
- A Ctrl-X that tries again after `forgotten for this run only` says that or `forgotten`, even if the
  file can't be read or has no copy. Any other key in between makes it a new Ctrl-X.
- A forgotten line's immediate repeats stop counting as uses too.
- If a run of any history in the folder has lines that it couldn't save, Ctrl-X waits 2 seconds for it
  to save them. Otherwise it changes the file, but says `forgotten for this run only`.
- With no copy in memory, Ctrl-X goes by the file, even if the run began without it. If that can't be
  read, or there's no HOME to find it by, it says `can't read the history file`, and the line stays.
  A file that doesn't exist has no copy.
- Ctrl-X ends a search or a completion. It's ignored in a paste with or without marks, and between two
  pastes that have joined. If the child has made it a signal, flow control or end-of-input key, it
  stays that.
- Forgetting and trimming wait up to 2 seconds for their turn at the file. Neither is tried again
  by itself, and a run whose trimming failed offers the whole history.
- `--keep` trims nothing when the program runs with no wrapper.
- A history file that is a symbolic link counts as one that can't be changed.

Completion
- A word is letters, digits and `_-./@`, up to 256 bytes. The echo of what the user entered doesn't
  count as printed, and nor does a signal key's, such as `^C`. Tab offers the best 100 of the printed
  words and the history's, each once.
- Tab offers no words from another prompt's history.
- A word's use is how often the user has entered it at any prompt, saved history included. Ties go to
  the word that the child has printed more often, and then by bytes.
- A pasted line that gave up waiting counts as a use of its words, but doesn't put them on offer.
- A run offers a line's words for as long as it can recall the line, even if another run has
  forgotten or trimmed it.
- Typing with echo off closes a completion that was open. If the prompt changes under one, its
  words are looked up again for the new prompt, and the line stays.
- Beyond 200,000 printed words, those from longest ago are forgotten, unless they've been used.
- A word is withheld for the rest of the run if it's part of one typed with echo off, or contains
  such a word of 3 bytes or more, in either case. That word counts before and after each correction,
  as the terminal or a child that edits as bareline does would make it. Words from the history are
  withheld too.
- No output is learned from the first key that's typed with echo off until echo is back on. Output
  from just before then may be read after it, and is learned.

The process
- HUP, INT, QUIT, TERM, USR1 and USR2 are passed to the child. If the user's terminal goes, or a
  suspended job is killed, the child has 5 seconds to end.
- Ctrl-Z suspends only while the child reads lines with echo on, and then even if the child ignores
  or catches it. At other times it's passed on, and doesn't stop the child unless that catches it or
  runs jobs of its own. It drops half of a secret.
- A wrapped child doesn't inherit ignored signals, and no child gets variables that begin with STET_.
