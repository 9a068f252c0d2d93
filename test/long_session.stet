// A million steps on a large state. Any call that copied the state, or that walked the steps, would
// keep this from finishing.
import undo_history { History, Rules }
import /fixtures/ensure { ensure }

const cell_count = 1_000_000
const step_count = 1_000_000

data Paint { cell: Size, from: Int, to: Int }
type Picture = History<List<Int>, Paint>

fn paint(edit cells: List<Int>, command: Paint) { cells[command.cell] = command.to }
fn unpaint(edit cells: List<Int>, command: Paint) { cells[command.cell] = command.from }

fn check(cells: List<Int>, command: Paint) -> Text? {
  if cells.get(command.cell) == command.from { none } else { "that cell has changed" }
}

fn main() {
  rules = Rules { apply: paint, reverse: unpaint, check }
  var picture = Picture.new(List.filled(cell_count, 0), rules, limit: step_count)

  // The second coat's steps push out all of the first's.
  for coat in 1..=2 {
    for cell in 0..step_count {
      picture.perform(Paint { cell, from: picture.state()[cell], to: coat })
    }
  }

  picture.mark_saved()
  while picture.undo() {}
  ensure(picture.state().all(color => color == 1), "undo to stop at the first coat")

  // A huge group, whose last command is refused.
  picture.group((edit group) => {
    for cell in 0..=cell_count { group.perform(Paint { cell, from: 1, to: 3 }) }
  }) catch _ {}

  ensure(picture.state().all(color => color == 1), "the failed group to be reversed")
  ensure(picture.redo_count() == step_count, "the failed group to keep the redo steps")

  while picture.redo() {}
  ensure(picture.is_clean() and picture.state().all(color => color == 2), "the saved picture")

  // Each edit now leaves one step fewer, which mustn't move all the rest to give back its room.
  while picture.undo_count() > 1 {
    for _ in 0..2 { picture.undo() }
    picture.perform(Paint { cell: 0, from: picture.state()[0], to: 4 })
  }

  ensure(picture.undo() and picture.state().all(color => color == 1), "one step to be left")
}
