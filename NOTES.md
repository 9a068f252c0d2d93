# Notes

## Open questions
- **How does a command fail?** SPEC.md names functions to apply, reverse and merge. An `apply` that failed halfway would leave a trace that no history could remove without copying the state. So `apply` can't fail, and a command fails when an optional `check`, which can only read the state, refuses it.
- **Must a failed group restore the state even if a reversal is unfaithful?** That would take a copy of the state for every group. It's restored by reversing the group's commands, so it relies on `reverse` as undo does. With a wrong `reverse`, a failed group leaves a changed state that's still reported as clean.
- **What if one step is larger than the size limit?** SPEC.md doesn't say. It's kept, alone, since a huge change is the one that a user most wants to undo. That drops every older step, and the next step drops the huge one, so one more keystroke leaves it beyond undo. Keeping it for longer would mean staying over the limit.
- **Can a save finish after the user has made more changes?** SPEC.md doesn't say. `mark_saved` marks the position at the time of the call, so calling it when a background write ends would report the later changes as saved. README.md says how to avoid that. The alternative is a call that returns a token for the position, to mark once the write has ended.

## Rules that must always hold
1. Undo takes me back to just what I had, and redo brings back just what I undid, as long as the program's reversals and merges are faithful.
2. A group that fails leaves no trace. My document, my undo and redo steps and the saved marker are as they were before it began.
3. Once I make a new change, nothing that I undid earlier can be redone on top of it.
4. I'm never told that my work is saved when it isn't. If I can't get back to what I saved, it's unsaved until I save again.
5. Typing after a save never joins the typing before it, so undo stops at what I saved.
6. The history stays within its size limit, unless it holds a single step. It forgets the oldest steps first, and no more than it has to. A step holds no memory for commands that it didn't keep.
7. Nothing changes my document behind undo's back, not even a group's body.
