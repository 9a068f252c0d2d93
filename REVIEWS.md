# Reviews

## 2027-01-06, at b091313

### Bug: `group` crashes, or takes minutes, when the state is a large fixed-size array
A drawing program, which SPEC.md names as a user, keeps a 4K canvas in an array. Built with `stet build`, which gives no warning:

```stet
import local/undo_history { History, Rules }

data Canvas { pixels: [u8; 3840 * 2160 * 4] = [0; 3840 * 2160 * 4] }

fn ink(edit canvas: Canvas, at: Int) { canvas.pixels[at] +%= 1 }
fn lift(edit canvas: Canvas, at: Int) { canvas.pixels[at] -%= 1 }

fn main() {
  var history = History<Canvas, Int>.new(Canvas {}, Rules { apply: ink, reverse: lift })
  history.perform(0)
  Console.print("{history.state().pixels[0]}")
  history.group((edit group) => group.perform(0))
  Console.print("{history.state().pixels[0]}")
}
```

- **The right answer** is 1 and then 2, as it is with a gesture in place of the group. SPEC.md allows any state type. README.md says that a call "never copies the state", and takes time in proportion to its commands.
- **What it did:** it printed 1, and stopped in `History.group` with exit code 101: "The recursion is too deep, or a memory limit left too little stack." A user's first group would cost them their unsaved work.
- **A smaller canvas doesn't crash, but each group is slow.** At 1920 × 1080 × 4 bytes, 50,000 groups of one command each took 110 s. The same commands took 4 ms by `perform`, and 6 ms as gestures. One group took about 0.02 ms at 256 KB, 0.2 ms at 1 MB and 2 ms at 8 MB.
- With the pixels in a `List<u8>`, 50,000 groups took 5 ms or less at either canvas size.

### For the owner to decide
Each of these keeps to the rules in README.md, but could hurt a user.
1. **Lowering the limit can forget every undo step, and keep the one step that's too large.** With sizes in letters, write "a", "b", "c" and "0123456789" as four steps, undo, and set the limit to 5. There's nothing to undo, and the size is 10. Forgetting just the redo step would have kept three undos at size 3, and given back more memory. This is the worst case of NOTES.md's second question, and it's hard to square with the ticket's "forgets no more than it has to".
2. **"Undo levels: 2" can leave no undo.** Make five steps, undo twice, and set the limit to 2. There are two redos and no undo. This is NOTES.md's first question.
3. **A limit of 0 ends the program.** `set_limit(n)` compiles for any Int, and panics in the caller if n is 0. The ticket rules 0 out, but it's a likely thing to type into an "undo levels" preference.
4. **Steps of size 0 never fill the limit.** With sizes in letters and a limit of 1, a million empty writes were all kept, in about 65 MB. An editor that measures only text, and also has commands that move or restyle it, would meet this.
5. **Memory can't be asked for during a gesture.** With a limit of 5, a gesture grew to 1,000 letters. `set_limit(1)` returned false, and after the commit the limit was still 5.
6. **Only `set_limit` frees the room in the list of steps.** Make a million steps, lower the limit to 600,000, undo all that are left, and make one edit. With one step held, about 34 MB stayed until the next `set_limit`.
7. **A wrong `reverse` goes unnoticed.** With one that takes off a single letter, writing "ab" and undoing left "a", which was reported as clean.

### What else was tried, with nothing found
All of it was from a separate program that added the package with `stet add`.
- 1.2 million random calls in 4,000 sessions, against a new model written in Python. They mixed merges, nested groups with caught and uncaught failures, nested gestures, saves, steps of size 0 and over the limit, and changes of the limit. The state, every getter and every reported failure agreed.
- Times at 500,000 and 2 million rounds, for deeply nested gestures, cancels and groups inside a long gesture, failed inner groups, a save after each step, and a limit that's lowered and raised in turn. None took over 0.5 s.
- Nine ways for a body to swap, move or edit its `Group`, including generic and `from constants` helpers. The compiler refused each one.
- README.md's first example, and a caller that says `must only panic explicitly`.
