// A program that makes every call, and gives all five of its own functions. test/release.sh
// releases it from a project of its own.
must only panic explicitly

import undo_history { History, Limit, Refused, Rules, no_limit }

// A stack of blocks, which can't be copied.
unique type Tower { blocks: List<Int> = [] }

type Move = stack(List<Int>) | topple(List<Int>)
type Problem = not_on_top
type Game = History<Tower, Move, Problem>

fn lift(edit tower: Tower, blocks: [Int]) {
  for _ in blocks { tower.blocks.pop() }
}

fn apply(edit tower: Tower, move: Move) {
  match move {
    :stack(blocks) => tower.blocks.extend(blocks)
    :topple(blocks) => lift(edit tower, blocks)
  }
}

fn take_back(edit tower: Tower, move: Move) {
  match move {
    :stack(blocks) => lift(edit tower, blocks)
    :topple(blocks) => tower.blocks.extend(blocks)
  }
}

fn check(tower: Tower, move: Move) -> Problem? {
  :topple(blocks) = move else return none
  if tower.blocks.last_items(blocks.size) == blocks { none } else { :not_on_top }
}

fn merge(earlier: Move, later: Move) -> Move? {
  if earlier is :stack(below) and later is :stack(above) { :stack(below + above) } else { none }
}

fn size_of(moves: [Move]) -> Size { moves.size }

fn show(game: Game) {
  Console.print("{game.state().blocks} clean {game.is_clean()} depth {game.gesture_depth()}")
  Console.print("  size {game.size()} of {game.limit()}")
  Console.print("  undo {game.can_undo()} {game.undo_count()} {game.next_undo() else []}")
  Console.print("  redo {game.can_redo()} {game.redo_count()} {game.next_redo() else []}")
}

fn play_groups(edit game: Game) {
  game.group((edit outer) => {
    outer.perform(:stack([4]))
    outer.group((edit inner) => inner.perform(:topple([9]))) catch Refused(refused) {
      Console.print("{refused} {outer.state().blocks}")
    }

    outer.group((edit inner) => inner.perform(:stack([5])))
  })
}

fn play_gestures(edit game: Game) {
  game.begin_gesture()
  game.perform(:stack([6]))
  game.perform(:stack([7]))
  game.begin_gesture()
  game.group((edit group) => group.perform(:topple([6, 7])))
  show(game)
  game.cancel_gesture()
  game.commit_gesture()
}

fn main() {
  var game = Game.new(Tower {}, Rules { apply, reverse: take_back, check, merge, size_of }, 100)
  game.perform(:stack([1]))
  game.perform(:stack([2]))
  game.end_run()
  game.perform(:stack([3]))
  game.mark_saved()
  show(game)
  play_groups(edit game)
  play_gestures(edit game)
  game.undo()
  game.undo()
  game.redo()
  show(game)
  if Limit.of(game.undo_count()) is some(limit) { game.set_limit(limit) }
  show(game)
  game.set_limit(no_limit)
  game.undo()
  game.forget_saved()
  show(game)
}
