# Reviews

## 2027-01-06, at b091313

### Bug: `group` crashes, or takes minutes, when the state is a large fixed-size array
A drawing program, which SPEC.md names as a user, keeps a 4K canvas in an array. Built with `stet build`, which gives no warning:

```stet
import local/undo_history { History, Rules }

data Canvas { pixels: [u8; 3840 * 2160 * 4] = [0; 3840 * 2160 * 4] }

fn ink(edit canvas: Canvas, at: Int) { canvas.pixels[at] +%= 1 }
fn lift(edit canvas: Canvas, at: Int) { canvas.pixels[at] -%= 1 }

fn main() {
  var history = History<Canvas, Int>.new(Canvas {}, Rules { apply: ink, reverse: lift })
  history.perform(0)
  Console.print("{history.state().pixels[0]}")
  history.group((edit group) => group.perform(0))
  Console.print("{history.state().pixels[0]}")
}
```

- **The right answer** is 1 and then 2, as it is with a gesture in place of the group. SPEC.md allows any state type. README.md says that a call "never copies the state", and takes time in proportion to its commands.
- **What it did:** it printed 1, and stopped in `History.group` with exit code 101: "The recursion is too deep, or a memory limit left too little stack." A user's first group would cost them their unsaved work.
- **A smaller canvas doesn't crash, but each group is slow.** At 1920 × 1080 × 4 bytes, 50,000 groups of one command each took 110 s. The same commands took 4 ms by `perform`, and 6 ms as gestures. One group took about 0.02 ms at 256 KB, 0.2 ms at 1 MB and 2 ms at 8 MB.
- With the pixels in a `List<u8>`, 50,000 groups took 5 ms or less at either canvas size.

### For the owner to decide
Each of these keeps to the rules in README.md, but could hurt a user.
1. **Lowering the limit can forget every undo step, and keep the one step that's too large.** With sizes in letters, write "a", "b", "c" and "0123456789" as four steps, undo, and set the limit to 5. There's nothing to undo, and the size is 10. Forgetting just the redo step would have kept three undos at size 3, and given back more memory. This is the worst case of NOTES.md's second question, and it's hard to square with the ticket's "forgets no more than it has to".
2. **"Undo levels: 2" can leave no undo.** Make five steps, undo twice, and set the limit to 2. There are two redos and no undo. This is NOTES.md's first question.
3. **A limit of 0 ends the program.** `set_limit(n)` compiles for any Int, and panics in the caller if n is 0. The ticket rules 0 out, but it's a likely thing to type into an "undo levels" preference.
4. **Steps of size 0 never fill the limit.** With sizes in letters and a limit of 1, a million empty writes were all kept, in about 65 MB. An editor that measures only text, and also has commands that move or restyle it, would meet this.
5. **Memory can't be asked for during a gesture.** With a limit of 5, a gesture grew to 1,000 letters. `set_limit(1)` returned false, and after the commit the limit was still 5.
6. **Only `set_limit` frees the room in the list of steps.** Make a million steps, lower the limit to 600,000, undo all that are left, and make one edit. With one step held, about 34 MB stayed until the next `set_limit`.
7. **A wrong `reverse` goes unnoticed.** With one that takes off a single letter, writing "ab" and undoing left "a", which was reported as clean.

### What else was tried, with nothing found
All of it was from a separate program that added the package with `stet add`.
- 1.2 million random calls in 4,000 sessions, against a new model written in Python. They mixed merges, nested groups with caught and uncaught failures, nested gestures, saves, steps of size 0 and over the limit, and changes of the limit. The state, every getter and every reported failure agreed.
- Times at 500,000 and 2 million rounds, for deeply nested gestures, cancels and groups inside a long gesture, failed inner groups, a save after each step, and a limit that's lowered and raised in turn. None took over 0.5 s.
- Nine ways for a body to swap, move or edit its `Group`, including generic and `from constants` helpers. The compiler refused each one.
- README.md's first example, and a caller that says `must only panic explicitly`.

## 2027-01-06, a second review, at acafaad

### Bug: a program that adds the package and calls `perform` or `group` can't be released
From a folder beside this one, which is called `undo_history` here:

```sh
stet new app tool empty
cd app
stet add ../undo_history local/undo_history
# Put README.md's first example in src/main.stet, unchanged.
stet release
```

- **The right answer** is a released program. SPEC.md asks for "a package that other programs import", and these are README.md's own instructions and example. `stet release` is how a Stet program ships.
- **What it did:** it exited with 1 and built nothing. All five errors are in the package, and each says "Its author needs to fix it". Shortened, they are:

  ```
  timeline.stet:56:3: error: unproved: This arithmetic may overflow, and `must only panic explicitly` covers it. Also at 104:71, 115:3.
  timeline.stet:73:3: error: unproved: This call may not satisfy a `require` clause, …
  undo_history.stet:156:24: error: unproved: This index may be out of range, …
  FAILED: 5 errors. Nothing was built.
  ```

- **One call of `perform` or `group` is enough.** The caller needs no `must` line of its own. One that says `must only panic explicitly` fails in the same way, though README.md says that it can use the package.
- **More calls bring more errors.** A web page that also used gestures, `set_limit` and `limit` had nine. The other four were at timeline.stet:124, undo_history.stet:330, and gestures.stet:48 and 79.
- **Nothing warns of it sooner.** In the caller, `stet check`, `stet build` and `stet prove --thorough` all pass, and the built program prints the right answers. `stet prove deps` passes too, and the release still fails after it, as it does with `--thorough --fresh`. In this repository, `stet release` and `stet release demo/main.stet` both pass, so it only shows from a separate project.
- It's older than the last two tickets. The same steps fail at 9092932 and at ccb8107.

### For the owner to decide
These keep to README.md, which warns of each. The first review's list still stands.
1. **A gesture that's never ended takes in all later work.** Begin one and lose the mouse's release, and then make 1,000 more drags, each begun and committed. Undo does nothing, and the limit of 10 isn't applied. One `cancel_gesture`, as README.md's event loop calls on Escape, then erased all 1,000 drags, with nothing to redo.
2. **One large paste forgets every earlier step.** With sizes in letters and a limit of 10, write "a", "b", "c" and then 12 letters. Undoing the paste leaves nothing to undo.
3. **Marking a save when its write ends can report unsaved work as clean.** Write "a", take the state to save, write "b", and call `mark_saved`. The file has "a", and "ab" is clean. It's the natural place to put the call, and the package can't tell.

### What else was tried, with nothing found
All of it was from separate projects that added the package with `stet add`.
- **Odd types:** commands and reasons that are themselves optional, a merge that gives `some(none)`, commands with no fields, and states and commands that can't be copied, in gestures and under a new limit. Also rules with bound arguments, a copied history, and a command that's taken from `state()` or `next_undo()`.
- **Hidden copies:** 100,000 rounds each of commands, refusals, failed groups, undos and menu labels took about as long with a 20 MB state or command as with a tiny one. Groups nested 10,000 deep rolled back in under 1 ms each. Commands that are fixed-size arrays of up to 33 MB worked, in groups too.
- **Memory as the system sees it:** with 400 MB of commands, each of 100 bytes to 8 MB, lowering the limit to 1 MB left the process at under 10 MB.
- **A web page,** with the history in a var: a session of 19 clicks on groups, nested gestures, saves and limits showed the right state and counts after each. After a panic in a group's body, the state was as before the group, and the history still worked.
