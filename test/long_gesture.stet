// Gestures of a million commands. Any call that copied the state, or that walked or measured the
// gesture's commands, would keep this from finishing.
import /fixtures/editor { Notepad, in_bytes, merging }
import /fixtures/ensure { ensure }

const command_count = 1_000_000

fn new_pad(text: Str) -> Notepad { Notepad.new(text, in_bytes(merging())) }

fn write_and_erase_in_turn() {
  var pad = new_pad("")
  pad.perform(:write("a"))
  pad.begin_gesture()
  for _ in 0..command_count / 2 {
    pad.perform(:write("x"))
    pad.perform(:erase("x"))
  }

  pad.commit_gesture()
  ensure(pad.undo_count() == 2 and pad.size() == 1_000_001, "one step with every command")
  ensure(pad.undo() and pad.state() == "a", "one undo to take it back")
}

fn make_every_call_on_a_large_text() {
  original = "a".repeat(10_000_000)
  var pad = new_pad(original)
  pad.begin_gesture()
  for _ in 0..command_count {
    pad.group((edit group) => group.perform(:write("x")))
    pad.group((edit group) => group.perform(:erase("z"))) catch _ {}
    pad.begin_gesture()
    pad.perform(:write("y"))
    pad.commit_gesture()
    pad.mark_saved()
    pad.begin_gesture()
    pad.perform(:erase("xy"))
    pad.cancel_gesture()
    ensure(pad.is_clean(), "cancel to come back to the save")
  }

  ensure(pad.state().size == original.size + 2 * command_count, "the commands that were kept")
  ensure(pad.cancel_gesture() and pad.state() == original, "cancel to take it all back")
}

fn nest_a_gesture_for_each_command() {
  var pad = new_pad("")
  for _ in 0..command_count {
    pad.begin_gesture()
    pad.perform(:write("x"))
  }

  while pad.commit_gesture() {}
  ensure(pad.undo_count() == 1 and pad.size() == command_count, "one step from the outermost")
}

fn main() {
  write_and_erase_in_turn()
  make_every_call_on_a_large_text()
  nest_a_gesture_for_each_command()
}
