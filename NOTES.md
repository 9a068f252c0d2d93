# Notes

## Open questions
- **Is a save lost if it comes in a gesture that has no commands yet?** The ticket says that a save is unreachable when "the finished step runs on past the save". This save is at the step's very start, which undo does reach, so it's kept: begin, save, write, commit and undo is clean.

## Rules that must always hold
1. Undo takes me back to just what I had, and redo brings back just what I undid, as long as the program's reversals and merges are faithful.
2. A group that fails leaves no trace. My document, my undo and redo steps and the saved marker are as they were before it began.
3. Once I make a new change, nothing that I undid earlier can be redone on top of it. While a gesture is open, nothing can be undone or redone.
4. I'm never told that my work is saved when it isn't, during a gesture or after it. If I can't get back to what I saved, it's unsaved until I save again.
5. Typing after a save never joins the typing before it, so undo stops at what I saved.
6. The history stays within its size limit, unless it holds a single step. It forgets the oldest steps first, and no more than it has to. A step holds no memory for commands that it didn't keep. A gesture doesn't count until it's committed.
7. Nothing changes my document behind undo's back, not even a group's body.
8. A gesture that I cancel costs me nothing. My document and my undo and redo steps are as they were when it began, and so is the saved marker, unless a save was made or forgotten meanwhile.
9. One undo takes back a whole committed gesture, and nothing else.

## Other rules
- Beginning a gesture ends the run even if the gesture is then cancelled, or has no commands. So the typing on either side of it makes two steps.
- A gesture whose commands cancel each other out, such as a drag back to where it began, still makes a step when it's committed, and is unsaved. One whose commands were all in cancelled inner gestures has no commands.
