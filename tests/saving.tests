import undo_history { Refused }
import ./helpers { after_writing, clean_versions }

test "a history starts at its saved position" {
  expect after_writing([]).is_clean()
  expect clean_versions(after_writing(["a", "b"])) == [""]
}

test "only the position of the last save is clean" {
  var pad = after_writing(["a"])
  pad.mark_saved()
  expect pad.is_clean()
  pad.perform(:write("b"))
  expect not pad.is_clean() and clean_versions(pad) == ["a"]
}

test "getting the same text by other steps isn't clean" {
  var pad = after_writing(["a"])
  pad.perform(:erase("a"))
  expect pad.state() == "" and not pad.is_clean()
}

test "a save among the discarded redo steps is gone until the next save" {
  var pad = after_writing(["a", "b"])
  pad.mark_saved()
  pad.undo()
  pad.perform(:write("x"))  // This takes the saved step's place.
  expect clean_versions(pad).is_empty()
  pad.mark_saved()
  expect clean_versions(pad) == ["ax"]
}

test "a save just before the discarded redo steps is kept" {
  var pad = after_writing(["a", "b"])
  pad.undo()
  pad.mark_saved()
  pad.perform(:write("x"))
  expect clean_versions(pad) == ["a"]
}

test "a failed group keeps a save that's among the redo steps" {
  var pad = after_writing(["a", "b"])
  pad.mark_saved()
  pad.undo()
  expect pad.group((edit group) => {
    group.perform(:write("x"))
    group.perform(:erase("q"))
  }) fails Refused { .. }

  expect clean_versions(pad) == ["ab"]
}

test "no position is clean once the save is forgotten" {
  var pad = after_writing(["a"])
  pad.forget_saved()
  expect clean_versions(pad).is_empty()
}
