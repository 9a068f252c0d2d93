import undo_history { no_limit }
import /fixtures/editor { Notepad, in_bytes, merging }
import ./helpers { after_steps, after_writing, clean_versions, versions }

fn undo_times(edit pad: Notepad, count: Int) {
  for _ in 0..count { expect pad.undo() }
}

test "lowering the limit forgets the oldest steps at once" {
  var pad = after_steps(["a", "b", "c", "d", "e"], merging())
  expect pad.limit() == no_limit
  expect pad.set_limit(2)
  expect pad.limit() == 2 and pad.state() == "abcde" and pad.undo_count() == 2 and pad.size() == 2
  undo_times(edit pad, 2)
  expect not pad.undo() and pad.state() == "abc"
  expect pad.redo() and pad.redo() and pad.state() == "abcde"
}

test "raising the limit makes room, and brings nothing back" {
  (limit, count, oldest) = each((4, 4, "ab"), (no_limit, 5, "a"))
  var pad = after_steps(["a", "b", "c"], merging(), limit: 2)
  expect pad.set_limit(limit) and pad.limit() == limit and pad.undo_count() == 2
  for word in ["d", "e", "f"] {
    pad.perform(:write(word))
    pad.end_run()
  }

  expect pad.undo_count() == count
  undo_times(edit pad, count)
  expect pad.state() == oldest
}

test "a lower limit forgets no more than it has to, and keeps one step" {
  var pad = after_steps(["abcd", "ef", "g", "hij"], in_bytes(merging()), 20)
  expect pad.set_limit(10) and pad.undo_count() == 4
  expect pad.set_limit(5) and pad.undo_count() == 2 and pad.size() == 4
  expect pad.set_limit(2) and pad.undo_count() == 1 and pad.size() == 3
  expect pad.undo() and pad.state() == "abcdefg"
}

test "typing goes on merging, within the new limit" {
  var pad = after_writing(["a", "b"], in_bytes(merging()), 10)
  pad.set_limit(3)
  pad.perform(:write("c"))
  expect pad.undo_count() == 1 and pad.next_undo() is some([:write("abc")])
  pad.perform(:write("d"))
  expect pad.undo_count() == 1 and pad.next_undo() is some([:write("d")])
  expect pad.undo() and pad.state() == "abc"
}

test "a run outlasts the steps before it" {
  var pad = after_steps(["a", "b"], merging())
  pad.perform(:write("c"))
  pad.set_limit(1)
  pad.perform(:write("d"))
  expect versions(pad) == ["ab", "abcd"]
}

test "a saved history stays clean under a lower limit" {
  var pad = after_steps(["a", "b", "c"], merging())
  pad.mark_saved()
  expect pad.set_limit(1) and pad.is_clean()
  expect pad.undo() and pad.state() == "ab" and not pad.is_clean()
  expect pad.redo() and pad.state() == "abc" and pad.is_clean()
}

test "the limit can't be changed while a gesture is open" {
  var pad = after_steps(["a", "b", "c"], merging(), limit: 5)
  pad.begin_gesture()
  pad.perform(:write("d"))
  expect not pad.set_limit(1) and pad.limit() == 5 and pad.undo_count() == 3
  expect pad.commit_gesture() and pad.undo_count() == 4
  expect pad.set_limit(1) and pad.undo_count() == 1
  expect pad.undo() and pad.state() == "abc"
}

test "an empty history takes a new limit" {
  var pad = after_steps([], merging())
  expect pad.set_limit(1) and pad.limit() == 1 and pad.is_clean() and versions(pad) == [""]
}

test "a paste that was undone goes alone, if it can't fit" {
  var pad = after_steps([], in_bytes(merging()), 1000)
  for count in 1..=50 {
    pad.perform(:write("x"))
    if count == 10 { pad.mark_saved() } else { pad.end_run() }
  }

  pad.perform(:write("p".repeat(900)))
  expect pad.undo() and pad.set_limit(500)
  expect pad.undo_count() == 50 and pad.redo_count() == 0 and pad.size() == 50
  undo_times(edit pad, 40)
  expect pad.state() == "x".repeat(10) and pad.is_clean()
}

test "redo steps that can't fit go first, and then the oldest undo steps" {
  (limit, undo_count, oldest) = each((6, 3, ""), (4, 2, "ab"))
  var pad = after_steps(["ab", "c", "d", "ef", "0123456789", "g"], in_bytes(merging()))
  undo_times(edit pad, 3)
  expect pad.set_limit(limit) and pad.state() == "abcd"
  expect pad.undo_count() == undo_count and pad.redo_count() == 1 and pad.size() == limit
  expect pad.redo() and pad.state() == "abcdef"
  undo_times(edit pad, undo_count + 1)
  expect pad.state() == oldest
}

test "if nothing fits, the newest undo step is kept" {
  var pad = after_steps(["abc", "defg", "hijkl"], in_bytes(merging()))
  expect pad.undo() and pad.set_limit(2)
  expect pad.undo_count() == 1 and pad.redo_count() == 0 and pad.size() == 4
  expect pad.undo() and pad.state() == "abc"
}

test "if nothing fits and there's nothing to undo, the next redo step is kept" {
  var pad = after_steps(["abc", "defg", "hijkl"], in_bytes(merging()))
  undo_times(edit pad, 3)
  pad.set_limit(2)
  expect pad.undo_count() == 0 and pad.redo_count() == 1 and pad.size() == 3
  expect pad.redo() and pad.state() == "abc"
}

test "a low limit can leave only redo steps" {
  var pad = after_steps(["a", "b", "c", "d", "e"], merging())
  undo_times(edit pad, 2)
  expect pad.set_limit(3) and pad.undo_count() == 1 and pad.redo_count() == 2
  expect pad.set_limit(2) and pad.undo_count() == 0 and pad.redo_count() == 2
  expect pad.state() == "abc"
}

test "where each step counts as 1, all the undo steps go before any redo step" {
  var pad = after_steps(["a", "b", "c", "d", "e"], merging())
  undo_times(edit pad, 3)
  pad.set_limit(4)
  expect versions(pad) == ["a", "ab", "abc", "abcd", "abcde"]
  pad.set_limit(2)
  expect versions(pad) == ["ab", "abc", "abcd"]
  pad.set_limit(1)
  expect versions(pad) == ["ab", "abc"] and pad.state() == "ab" and pad.size() == 1
}

test "the next redo step goes if it's too large by itself, and the undo step stays" {
  var pad = after_steps(["a", "wxyz", "b"], in_bytes(merging()))
  undo_times(edit pad, 2)
  pad.set_limit(2)
  expect versions(pad) == ["", "a"] and pad.state() == "a" and pad.size() == 1
}

test "an undo step is spared if a large redo step has to go anyway" {
  var pad = after_steps(["a", "b", "0123456789"], in_bytes(merging()))
  undo_times(edit pad, 2)
  pad.set_limit(5)
  expect versions(pad) == ["", "a", "ab"]
}

test "a save lasts for just as long as its position is left" {
  saved_at = each(0..=5)
  var pad = after_steps(["a", "b", "c", "d", "e"], merging())
  undo_times(edit pad, 5 - saved_at)
  pad.mark_saved()
  while pad.redo() {}
  undo_times(edit pad, 3)
  pad.set_limit(2)
  expect pad.is_clean() == (saved_at == 2)
  expect versions(pad) == ["ab", "abc", "abcd"]
  expect clean_versions(pad) == versions(pad).filter(text => text.size == saved_at)

  // New steps in the places of the forgotten ones aren't taken for the save.
  pad.set_limit(no_limit)
  while pad.redo() {}
  pad.perform(:write("x"))
  expect not pad.is_clean()
}

test "a higher limit lets a run go on" {
  var pad = after_writing(["wxyz"], in_bytes(merging()), 3)
  pad.set_limit(10)
  pad.perform(:write("a"))
  expect pad.undo_count() == 1 and pad.size() == 5 and pad.next_undo() is some([:write("wxyza")])
  expect pad.undo() and pad.state() == "" and pad.is_clean()
}

test "if only the redo step fits, it's kept with its save" {
  var pad = after_steps(["abcde", "f"], in_bytes(merging()))
  pad.mark_saved()
  pad.undo()
  pad.set_limit(2)
  expect pad.state() == "abcde" and not pad.is_clean()
  expect pad.undo_count() == 0 and pad.redo_count() == 1 and pad.size() == 1
  expect pad.redo() and pad.state() == "abcdef" and pad.is_clean()
}

test "a discarded redo step no longer counts against a new limit" {
  var pad = after_steps(["ab", "cd", "efgh"], in_bytes(merging()))
  undo_times(edit pad, 2)
  pad.redo()
  pad.perform(:write("i"))
  pad.undo()
  pad.set_limit(3)
  expect pad.state() == "abcd" and pad.undo_count() == 1 and pad.redo_count() == 1
  expect pad.size() == 3
  expect pad.undo() and pad.state() == "ab" and not pad.is_clean()
  expect pad.redo() and pad.redo() and pad.state() == "abcdi"
}

test "a refused change of limit leaves a gesture's run open" {
  var pad = after_steps([], in_bytes(merging()), 10)
  pad.begin_gesture()
  pad.perform(:write("ab"))
  expect not pad.set_limit(1)
  pad.perform(:write("c"))
  pad.commit_gesture()
  expect pad.limit() == 10 and pad.size() == 3 and pad.next_undo() is some([:write("abc")])
}
