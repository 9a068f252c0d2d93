import undo_history { Refused, Rules, no_limit }
import /fixtures/editor { Edit, backspacing, in_bytes, merging, plain }
import ./helpers { after_writing, clean_versions, versions }

test "the limit counts steps unless there's another measure" {
  var pad = after_writing(["a", "bb", "ccc"], limit: 2)
  expect versions(pad) == ["a", "abb", "abbccc"] and pad.size() == 2
  pad.group((edit group) => for word in ["x", "y", "z"] { group.perform(:write(word)) })
  expect versions(pad) == ["abb", "abbccc", "abbcccxyz"]
}

test "a large step drops as many old ones as it has to, and no more" {
  pad = after_writing(["a", "b", "c", "d", "xyz"], in_bytes(plain()), 5)
  expect versions(pad) == ["ab", "abc", "abcd", "abcdxyz"] and pad.size() == 5
}

test "a step that's over the limit by itself is kept until the next" {
  var pad = after_writing(["a", "wxyz"], in_bytes(plain()), 3)
  expect versions(pad) == ["a", "awxyz"] and pad.size() == 4
  pad.perform(:write("b"))
  expect versions(pad) == ["awxyz", "awxyzb"] and pad.size() == 1
}

test "discarded redo steps make room before old steps do" {
  var pad = after_writing(["a", "b"], limit: 2)
  pad.undo()
  pad.perform(:write("x"))
  expect versions(pad) == ["", "a", "ax"]
}

test "a run drops old steps as it grows, and starts again when it fills the limit" {
  var pad = after_writing(["a"], in_bytes(merging()), 3)
  pad.end_run()
  for word in ["x", "y"] { pad.perform(:write(word)) }
  expect versions(pad) == ["", "a", "axy"]
  pad.perform(:write("z"))
  expect versions(pad) == ["a", "axyz"]
  pad.perform(:write("!"))
  expect versions(pad) == ["axyz", "axyz!"]
}

test "a run that shrinks gives its room back" {
  var pad = after_writing(["a"], in_bytes(backspacing()), 4)
  pad.end_run()
  pad.perform(:write("xyz"))
  pad.perform(:erase("yz"))
  expect pad.size() == 2 and pad.next_undo() is some([:write("x")])
  pad.end_run()
  pad.perform(:write("!!"))
  expect versions(pad) == ["", "a", "ax", "ax!!"]
}

test "a run that shrinks to nothing is still a step, and isn't clean" {
  var pad = after_writing(["a"], in_bytes(backspacing()))
  pad.perform(:erase("a"))
  expect pad.size() == 0 and versions(pad) == ["", ""] and not pad.is_clean()
}

test "a step of size 0 takes no room, and is dropped in its turn" {
  var pad = after_writing(["", "a", "", "b", ""], in_bytes(plain()), 2)
  expect pad.undo_count() == 5
  pad.perform(:write("c"))
  expect versions(pad) == ["a", "a", "ab", "ab", "abc"] and pad.size() == 2
}

test "a save lasts until the step after it is dropped" {
  var pad = after_writing(["a"], limit: 2)
  pad.mark_saved()
  for word in ["b", "c"] { pad.perform(:write(word)) }
  expect clean_versions(pad) == ["a"]
  pad.perform(:write("d"))
  expect clean_versions(pad).is_empty()
}

test "a failed group drops nothing, however large it had grown" {
  var pad = after_writing(["a", "b"], in_bytes(plain()), 2)
  expect pad.group((edit group) => {
    group.perform(:write("far too long"))
    group.perform(:erase("q"))
  }) fails Refused { .. }

  expect versions(pad) == ["", "a", "ab"] and clean_versions(pad) == [""]
}

fn largest_size(_commands: [Edit]) -> Size { no_limit }

test "the largest sizes don't overflow the total" {
  var pad = after_writing([], Rules { ..plain(), size_of: largest_size })
  for _ in 0..200 { pad.perform(:write("a")) }
  expect pad.undo_count() == 1
}

test "a step that's too large can still be redone, until it's replaced" {
  var pad = after_writing(["wxyz"], in_bytes(merging()), 3)
  pad.undo()
  expect pad.redo_count() == 1 and pad.size() == 4 and pad.is_clean()
  pad.perform(:write("a"))
  expect pad.undo_count() == 1 and pad.redo_count() == 0 and pad.size() == 1
  expect pad.undo() and pad.state() == "" and pad.is_clean()
}
