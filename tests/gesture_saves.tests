import /fixtures/editor { Notepad, merging }
import ./helpers { after_steps, clean_versions, versions }

// An open gesture that has written "a", and is back at the save that followed.
fn saved_midway() -> Notepad {
  var pad = after_steps([], merging())
  pad.begin_gesture()
  pad.perform(:write("a"))
  pad.mark_saved()
  expect pad.is_clean()
  pad.begin_gesture()
  pad.perform(:write("b"))
  expect not pad.is_clean()
  pad.cancel_gesture()
  expect pad.state() == "a" and pad.is_clean()
  pad
}

test "a gesture that's committed at its save stays clean" {
  var pad = saved_midway()
  expect pad.commit_gesture() and pad.is_clean()
  expect pad.undo() and pad.state() == "" and not pad.is_clean()
  expect pad.redo() and pad.state() == "a" and pad.is_clean()
}

test "cancelling a saved command doesn't bring back the save before" {
  var pad = saved_midway()
  pad.cancel_gesture()
  expect pad.state() == "" and not pad.is_clean() and versions(pad) == [""]
}

test "a step that runs on past its save is dirty at both ends" {
  var pad = saved_midway()
  pad.perform(:write("c"))
  pad.commit_gesture()
  expect pad.undo_count() == 1 and pad.next_undo() is some([:write("a"), :write("c")])
  expect not pad.is_clean()
  expect pad.undo() and not pad.is_clean()
}

test "other commands in the place of a cancelled save aren't clean" {
  var pad = after_steps([], merging())
  pad.begin_gesture()
  pad.begin_gesture()
  pad.perform(:write("a"))
  pad.mark_saved()
  pad.cancel_gesture()
  expect not pad.is_clean()
  pad.perform(:write("x"))
  expect not pad.is_clean()
  pad.commit_gesture()
  expect clean_versions(pad).is_empty()
}

test "a save outlasts the inner gesture that it was made in" {
  var pad = after_steps([], merging())
  pad.begin_gesture()
  pad.perform(:write("a"))
  pad.begin_gesture()
  pad.mark_saved()
  if each(false, true) { pad.commit_gesture() } else { pad.cancel_gesture() }
  expect pad.is_clean()
  pad.commit_gesture()
  expect clean_versions(pad) == ["a"]
}

test "a save before a gesture's first command is reached by undo" {
  var pad = after_steps(["a"], merging())
  pad.begin_gesture()
  pad.mark_saved()
  pad.perform(:write("b"))
  pad.commit_gesture()
  expect clean_versions(pad) == ["a"]
}

test "a save at a gesture's end outlasts the steps that its commit drops" {
  var pad = after_steps(["a", "b"], merging(), limit: 1)
  pad.begin_gesture()
  pad.perform(:write("c"))
  pad.mark_saved()
  pad.commit_gesture()
  expect versions(pad) == ["ab", "abc"] and clean_versions(pad) == ["abc"]
}

test "neither commit nor cancel brings back a save that was forgotten" {
  var pad = if each(false, true) { saved_midway() } else { after_steps([], merging()) }
  pad.begin_gesture()
  pad.forget_saved()
  while pad.gesture_depth() > 0 {
    if each(false, true) { pad.commit_gesture() } else { pad.cancel_gesture() }
    expect not pad.is_clean()
  }

  expect clean_versions(pad).is_empty()
}

test "a second save in a gesture replaces the first" {
  var pad = after_steps([], merging())
  pad.begin_gesture()
  pad.perform(:write("a"))
  pad.mark_saved()
  pad.begin_gesture()
  pad.perform(:write("b"))
  pad.mark_saved()
  pad.cancel_gesture()
  expect pad.state() == "a" and not pad.is_clean()
  pad.mark_saved()
  pad.commit_gesture()
  expect pad.undo_count() == 1 and pad.is_clean()
  expect pad.undo() and pad.state() == "" and not pad.is_clean()
}
