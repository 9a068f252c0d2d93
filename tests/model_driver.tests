// Takes each action on both a real History and the model, and compares all that they report.
import undo_history { Group }
import /fixtures/editor { Edit, Notepad, Problem, backspacing, in_bytes, merging }
import ./helpers { clean_versions, versions }
import ./model { Action, Line, Model, Setup, command_for }

type GaveUp {}

fn run_lines(edit group: Group<Text, Edit, Problem>, lines: [Line]) {
  for line in lines {
    match line.work {
      :change(change) => group.perform(command_for(change)) catch problem {
        if not line.is_caught { fail problem }
      }
      :inner(inner) => group.group((edit nested) => run_lines(edit nested, inner)) catch problem {
        if not line.is_caught { fail problem }
      }
      :give_up => if not line.is_caught { fail GaveUp {} }
    }
  }
}

fn act(edit pad: Notepad, action: Action) -> Bool {
  match action {
    :change(change) => pad.perform(command_for(change)) catch _ { return false }
    :group(lines) => pad.group((edit group) => run_lines(edit group, lines)) catch _ {
      return false
    }
    :undo => return pad.undo()
    :redo => return pad.redo()
    :save => pad.mark_saved()
    :forget_save => pad.forget_saved()
    :end_run => pad.end_run()
    :begin => pad.begin_gesture()
    :commit => return pad.commit_gesture()
    :cancel => return pad.cancel_gesture()
    :set_limit(limit) => return pad.set_limit(limit)
  }

  true
}

pub fn expect_agreement(actions: [Action], setup: Setup) {
  var rules = if setup.merges_backspace { backspacing() } else { merging() }
  if setup.counts_bytes { rules = in_bytes(rules) }
  var pad = Notepad.new("", rules, setup.limit), model = Model { setup }
  for action in actions {
    expect act(edit pad, action) == model.act(action)
    expect pad.state() == model.shown().text and pad.gesture_depth() == model.drafts.size
    expect pad.undo_count() == model.past.size and pad.redo_count() == model.future.size
    expect pad.can_undo() == (model.drafts.is_empty() and not model.past.is_empty())
    expect pad.can_redo() == (model.drafts.is_empty() and not model.future.is_empty())
    expect pad.next_undo()
      == if model.past.is_empty() { none } else { some(model.now.commands[..]) }
    expect pad.next_redo() == model.future.first()?.commands
    expect pad.size() == model.size() and pad.limit() == model.setup.limit
    expect pad.is_clean() == (model.saved_serial == model.shown().serial)

    // Undo can't walk the steps during a gesture, so this looks at what cancelling would leave.
    var settled = copy pad
    while settled.cancel_gesture() {}
    expect versions(settled) == model.all().map(version => version.text)
    saved = model.all().filter(version => model.saved_serial == version.serial)
    expect clean_versions(settled) == saved.map(version => version.text)
  }
}
