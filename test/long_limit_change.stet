// Changes the limit of histories of a million steps. Any call that copied the state, or that walked
// or moved all the steps each time, would keep this from finishing.
import undo_history { no_limit }
import /fixtures/editor { Notepad, plain }
import /fixtures/ensure { ensure }

const step_count = 1_000_000

fn long_history() -> Notepad {
  var pad = Notepad.new("", plain())
  for _ in 0..step_count { pad.perform(:write("x")) }
  pad
}

fn lower_at_once() {
  var pad = long_history()
  ensure(pad.set_limit(10) and pad.undo_count() == 10, "ten steps to be left")
  for _ in 0..10 { pad.undo() }
  ensure(pad.state().size == 999_990, "ten undos to take back ten letters")
}

fn lower_a_step_at_a_time() {
  var pad = long_history()
  for _ in 0..step_count / 2 { pad.undo() }
  for limit in reverse 1..step_count {
    pad.set_limit(limit)
    ensure(pad.size() == limit, "one step to be forgotten")
  }

  ensure(pad.redo() and pad.state().size == step_count / 2 + 1, "the next redo to be left")
}

fn change_between_edits() {
  var pad = long_history()
  for _ in 0..step_count {
    pad.set_limit(no_limit)
    pad.perform(:write("y"))
    pad.set_limit(step_count)
  }

  while pad.undo() {}
  ensure(pad.state() == "x".repeat(step_count), "the newest million steps to be left")
}

fn main() {
  lower_at_once()
  lower_a_step_at_a_time()
  change_between_edits()
}
