# Notes

## Open questions about the spec
- **What is "use", when completions are ranked?** Taken as how often the user has entered the word.
  Ties go to the word that the child has printed more often.
- **What is a prompt that the wrapper "recognizes"?** Taken as the unfinished last line of the
  child's output, if it ends in a space or a symbol, and not in a full stop.
- **Does history outlive a run?** Taken as yes, with a switch to turn that off.

## Rules that must always hold
1. The child gets exactly the line that I saw when I pressed Enter, and nothing of it before then.
2. What I type while the child has echo off never turns up in history or in a completion.
3. No edit ever leaves half of a character.
4. When the child wants single keys, it gets each one at once and unchanged.
5. Output that arrives while I type is shown, and my prompt and line are still there beneath it.
6. One prompt never shows me another prompt's history.
7. However the child ends, I get its exit code, and my terminal back as it was.
