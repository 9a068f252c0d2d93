// Gestures of a million commands. Any call that copied the state, or that walked or measured the
// gesture's commands, would keep this from finishing.
import undo_history { History, Rules }

const command_count = 1_000_000

type Edit = write(Text) | erase(Text)
type Notepad = History<Text, Edit>

fn apply(edit text: Text, command: Edit) {
  match command {
    :write(added) => text.add(added)
    :erase(removed) => text.truncate(text.size - removed.size)
  }
}

fn take_back(edit text: Text, command: Edit) {
  match command {
    :write(added) => text.truncate(text.size - added.size)
    :erase(removed) => text.add(removed)
  }
}

fn check(text: Text, command: Edit) -> Text? {
  if command is :erase(end) and not text.ends_with(end) { "no {end} to erase" } else { none }
}

fn merge(earlier: Edit, later: Edit) -> Edit? {
  if earlier is :write(start) and later is :write(rest) { :write(start + rest) } else { none }
}

fn letters_in(commands: [Edit]) -> Size {
  commands.sum(command => match command {
    :write(text) | :erase(text) => text.size
  })
}

fn new_pad(text: Str) -> Notepad {
  Notepad.new(text, Rules { apply, reverse: take_back, check, merge, size_of: letters_in })
}

fn ensure(holds: Bool, what: Str) {
  if not holds { panic("expected {what}") }
}

fn write_and_erase_in_turn() {
  var pad = new_pad("")
  pad.perform(:write("a"))
  pad.begin_gesture()
  for _ in 0..command_count / 2 {
    pad.perform(:write("x"))
    pad.perform(:erase("x"))
  }

  pad.commit_gesture()
  ensure(pad.undo_count() == 2 and pad.size() == 1_000_001, "one step with every command")
  ensure(pad.undo() and pad.state() == "a", "one undo to take it back")
}

fn make_every_call_on_a_large_text() {
  original = "a".repeat(10_000_000)
  var pad = new_pad(original)
  pad.begin_gesture()
  for _ in 0..command_count {
    pad.group((edit group) => group.perform(:write("x")))
    pad.group((edit group) => group.perform(:erase("z"))) catch _ {}
    pad.begin_gesture()
    pad.perform(:write("y"))
    pad.commit_gesture()
    pad.mark_saved()
    pad.begin_gesture()
    pad.perform(:erase("xy"))
    pad.cancel_gesture()
    ensure(pad.is_clean(), "cancel to come back to the save")
  }

  ensure(pad.state().size == original.size + 2 * command_count, "the commands that were kept")
  ensure(pad.cancel_gesture() and pad.state() == original, "cancel to take it all back")
}

fn nest_a_gesture_for_each_command() {
  var pad = new_pad("")
  for _ in 0..command_count {
    pad.begin_gesture()
    pad.perform(:write("x"))
  }

  while pad.commit_gesture() {}
  ensure(pad.undo_count() == 1 and pad.size() == command_count, "one step from the outermost")
}

fn main() {
  write_and_erase_in_turn()
  make_every_call_on_a_large_text()
  nest_a_gesture_for_each_command()
}
