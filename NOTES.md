# Notes

## Rules that must always hold
1. Undo takes me back to just what I had, and redo brings back just what I undid, as long as the program's reversals and merges are faithful.
2. Nothing changes my document behind undo's back, not even a group's body.
3. Once I make a new step, nothing that I undid earlier can be redone on top of it.
4. A group that fails leaves no trace. My document, my undo and redo steps and the saved marker are as they were before it began.
5. An open gesture holds my steps still. Nothing can be undone or redone, the limit can't be changed, and the gesture doesn't count against the limit until it's committed.
6. One undo takes back a whole committed gesture, and nothing else.
7. A gesture that I cancel costs me nothing. My document and my undo and redo steps are as they were when it began, and so is the saved marker, unless a save was made or forgotten meanwhile.
8. I'm never told that my work is saved when it isn't, during a gesture or after it. If I can't get back to what I saved, it's unsaved until I save again.
9. Typing after a save never merges with the typing before it. So undo stops at what I saved, unless I saved in the middle of a gesture, which is still one step.
10. The history stays within its size limit, unless it holds a single step. That holds as soon as I've lowered the limit.
11. Changing the limit never changes my document or whether it's saved, and never forgets an undo or redo step that there's still room for, next to those that it keeps.
12. However steps go, their memory comes back with no further call, and a step holds no memory for commands that it didn't keep.
13. Once I have a history, no call takes more time or stack because my document is large, apart from my own functions.
14. A program that uses the package as README.md says can be released, whichever calls it makes, and even if it allows only explicit panics.

## Other rules
- Beginning a gesture ends the run even if the gesture is then cancelled, or has no commands. So the typing on either side of it makes two steps.
- A gesture whose commands cancel each other out, such as a drag back to where it began, still makes a step when it's committed, and is unsaved. One whose commands were all in cancelled inner gestures has no commands.
- A save that comes before a gesture's first command stays reachable: begin, save, write, commit and undo is clean.
