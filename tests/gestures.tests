import undo_history { Refused }
import /fixtures/editor { Notepad, in_bytes, merging }
import ./helpers { after_steps, after_writing, clean_versions, versions }

// A full history with a saved redo step, and an open gesture that has changed "ab" to "a".
fn midway_after_an_undo() -> Notepad {
  var pad = after_steps(["a", "b", "c"], merging(), limit: 3)
  pad.mark_saved()
  pad.undo()
  pad.begin_gesture()
  pad.perform(:write("x"))
  pad.perform(:erase("bx"))
  pad
}

test "an open gesture changes the state, and holds the steps still" {
  var pad = midway_after_an_undo()
  expect not pad.can_undo() and not pad.can_redo()
  expect not pad.redo() and not pad.undo()
  expect pad.state() == "a" and pad.gesture_depth() == 1
  expect pad.undo_count() == 2 and pad.redo_count() == 1 and pad.size() == 3
  expect pad.next_undo() is some([:write("b")]) and pad.next_redo() is some([:write("c")])
}

test "a cancelled gesture keeps the redo steps and the save" {
  var pad = midway_after_an_undo()
  expect pad.cancel_gesture()
  expect pad.state() == "ab" and not pad.is_clean() and pad.gesture_depth() == 0
  expect pad.undo_count() == 2 and pad.redo_count() == 1
  expect pad.redo() and pad.state() == "abc" and pad.is_clean()
}

test "a committed gesture is one step, in place of the redo steps" {
  var pad = midway_after_an_undo()
  expect pad.commit_gesture()
  expect pad.state() == "a" and pad.undo_count() == 3 and pad.redo_count() == 0
  expect versions(pad) == ["", "a", "ab", "a"] and clean_versions(pad).is_empty()
}

// A gesture that has written "a", "c" and "d", with one inner gesture cancelled and one committed.
fn after_inner_gestures() -> Notepad {
  var pad = after_steps([], merging())
  pad.begin_gesture()
  pad.perform(:write("a"))
  pad.begin_gesture()
  pad.perform(:write("b"))
  expect pad.gesture_depth() == 2
  expect pad.cancel_gesture() and pad.state() == "a"
  pad.begin_gesture()
  pad.perform(:write("c"))
  expect pad.commit_gesture()
  pad.perform(:write("d"))
  pad
}

test "only the outermost gesture makes a step" {
  var pad = after_inner_gestures()
  expect pad.state() == "acd" and pad.gesture_depth() == 1
  expect pad.undo_count() == 0 and not pad.is_clean()
  pad.commit_gesture()
  expect pad.undo_count() == 1 and pad.next_undo() is some([:write("a"), :write("c"), :write("d")])
}

test "cancelling a gesture also reverses the inner ones that were committed" {
  var pad = after_inner_gestures()
  pad.cancel_gesture()
  expect pad.state() == "" and versions(pad) == [""] and pad.is_clean()
}

test "a group joins the gesture, and one that fails leaves it open" {
  var pad = after_steps(["a"], merging())
  pad.begin_gesture()
  pad.group((edit group) => for word in ["b", "c"] { group.perform(:write(word)) })
  expect pad.group((edit group) => {
    group.perform(:erase("bc"))
    group.perform(:erase("z"))
  }) fails Refused { reason: :not_at_end("z") }

  expect pad.state() == "abc" and pad.undo_count() == 1 and pad.gesture_depth() == 1
  pad.commit_gesture()
  expect versions(pad) == ["", "a", "abc"]
}

test "a gesture with no commands adds no step and discards nothing" {
  var pad = after_steps(["a"], merging())
  pad.undo()
  pad.begin_gesture()
  expect pad.is_clean()
  expect pad.commit_gesture() and pad.redo_count() == 1 and pad.is_clean()
  expect not pad.commit_gesture() and not pad.cancel_gesture()
  pad.redo()
  pad.begin_gesture()
  pad.mark_saved()
  expect pad.cancel_gesture() and pad.state() == "a" and pad.is_clean()
}

test "a gesture whose only commands were cancelled adds no step" {
  var pad = after_steps(["a"], merging())
  pad.undo()
  pad.begin_gesture()
  pad.begin_gesture()
  pad.perform(:write("x"))
  pad.cancel_gesture()
  pad.commit_gesture()
  expect versions(pad) == ["", "a"] and pad.is_clean()
}

test "a gesture whose commands cancel each other out is still a step" {
  var pad = after_steps([], merging())
  pad.begin_gesture()
  pad.perform(:write("x"))
  pad.perform(:erase("x"))
  pad.commit_gesture()
  expect versions(pad) == ["", ""] and not pad.is_clean()
}

test "even an empty gesture ends the run" {
  var pad = after_writing(["a"], merging())
  pad.begin_gesture()
  if each(false, true) { pad.commit_gesture() } else { pad.cancel_gesture() }
  pad.perform(:write("b"))
  expect versions(pad) == ["", "a", "ab"]
}

test "with no gesture open, commit and cancel leave the run open" {
  var pad = after_writing(["a"], merging())
  expect not pad.commit_gesture() and not pad.cancel_gesture()
  pad.perform(:write("b"))
  expect versions(pad) == ["", "ab"]
}

test "commands merge inside a gesture, but not into or out of it" {
  var pad = after_writing(["a"], merging())
  pad.begin_gesture()
  pad.perform(:write("b"))
  pad.perform(:write("c"))
  pad.perform(:erase("c"))
  pad.perform(:write("d"))
  expect pad.state() == "abd" and pad.gesture_depth() == 1 and pad.undo_count() == 1
  expect not pad.can_undo() and not pad.undo() and pad.state() == "abd"
  pad.commit_gesture()
  expect pad.undo_count() == 2 and pad.next_undo() is some([:write("bc"), :erase("c"), :write("d")])
  pad.perform(:write("e"))
  expect pad.undo_count() == 3
  expect pad.undo() and pad.undo() and pad.state() == "a"
  expect pad.redo() and pad.state() == "abd"
}

test "a call that changes nothing leaves a gesture's run open" {
  var pad = after_steps([], merging())
  pad.begin_gesture()
  pad.perform(:write("a"))
  expect pad.perform(:erase("z")) fails Refused { reason: :not_at_end("z") }
  expect pad.group((edit group) => {
    group.perform(:write("b"))
    group.perform(:erase("z"))
  }) fails Refused { .. }

  pad.group((edit _group) => {})
  expect not pad.undo() and not pad.redo()
  expect pad.state() == "a" and pad.gesture_depth() == 1
  pad.perform(:write("c"))
  pad.commit_gesture()
  expect pad.undo_count() == 1 and pad.next_undo() is some([:write("ac")])
}

test "a group and end_run each end a gesture's run" {
  var pad = after_steps([], merging())
  pad.begin_gesture()
  pad.perform(:write("a"))
  pad.group((edit group) => group.perform(:write("b")))
  pad.perform(:write("c"))
  pad.end_run()
  pad.perform(:write("d"))
  pad.commit_gesture()
  expect pad.next_undo() is some([:write("a"), :write("b"), :write("c"), :write("d")])
}

test "the limit waits for the commit, and keeps no commands apart" {
  var pad = after_steps(["ab", "cd"], in_bytes(merging()), 5)
  pad.begin_gesture()
  pad.perform(:write("efg"))
  pad.perform(:write("hij"))
  expect pad.undo_count() == 2 and pad.size() == 4

  var cancelled = copy pad
  cancelled.cancel_gesture()
  expect versions(cancelled) == ["", "ab", "abcd"] and cancelled.size() == 4

  pad.commit_gesture()
  expect pad.undo_count() == 1 and pad.size() == 6 and pad.next_undo() is some([:write("efghij")])
  expect pad.undo() and pad.state() == "abcd"
}
