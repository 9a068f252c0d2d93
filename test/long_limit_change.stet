// Changes the limit of histories of a million steps. Any call that copied the state, or that walked
// or moved all the steps each time, would keep this from finishing.
import undo_history { History, Rules, no_limit }

const step_count = 1_000_000

// A command is the text that it adds to the end.
type Notepad = History<Text, Text>

fn write(edit text: Text, added: Text) { text.add(added) }
fn erase(edit text: Text, added: Text) { text.truncate(text.size - added.size) }

fn long_history() -> Notepad {
  var pad = Notepad.new("", Rules { apply: write, reverse: erase })
  for _ in 0..step_count { pad.perform("x") }
  pad
}

fn ensure(holds: Bool, what: Str) {
  if not holds { panic("expected {what}") }
}

fn lower_at_once() {
  var pad = long_history()
  ensure(pad.set_limit(10) and pad.undo_count() == 10, "ten steps to be left")
  for _ in 0..10 { pad.undo() }
  ensure(pad.state().size == 999_990, "ten undos to take back ten letters")
}

fn lower_a_step_at_a_time() {
  var pad = long_history()
  for _ in 0..step_count / 2 { pad.undo() }
  for limit in reverse 1..step_count {
    pad.set_limit(limit)
    ensure(pad.size() == limit, "one step to be forgotten")
  }

  ensure(pad.redo() and pad.state().size == step_count / 2 + 1, "the next redo to be left")
}

fn change_between_edits() {
  var pad = long_history()
  for _ in 0..step_count {
    pad.set_limit(no_limit)
    pad.perform("y")
    pad.set_limit(step_count)
  }

  while pad.undo() {}
  ensure(pad.state() == "x".repeat(step_count), "the newest million steps to be left")
}

fn main() {
  lower_at_once()
  lower_a_step_at_a_time()
  change_between_edits()
}
