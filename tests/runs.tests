import undo_history { Refused }
import /fixtures/editor { merging }
import ./helpers { after_writing, clean_versions, versions }

test "a run of typing is one step" {
  expect versions(after_writing(["a", "b", "c"], merging())) == ["", "abc"]
}

test "a command that doesn't merge starts a new step" {
  var pad = after_writing(["a", "b"], merging())
  pad.perform(:erase("b"))
  pad.perform(:write("c"))
  pad.perform(:write("d"))
  expect versions(pad) == ["", "ab", "a", "acd"]
}

test "the program can end a run" {
  var pad = after_writing(["a", "b"], merging())
  pad.end_run()
  pad.perform(:write("c"))
  expect versions(pad) == ["", "ab", "abc"]
}

test "a run never crosses a save" {
  var pad = after_writing(["a"], merging())
  pad.mark_saved()
  pad.perform(:write("b"))
  pad.perform(:write("c"))
  expect versions(pad) == ["", "a", "abc"] and clean_versions(pad) == ["a"]
}

test "a step that's reached by undo or redo isn't extended" {
  var pad = after_writing(["a"], merging())
  pad.end_run()
  pad.perform(:write("b"))
  pad.undo()
  pad.perform(:write("c"))
  pad.undo()
  pad.redo()
  pad.perform(:write("d"))
  expect versions(pad) == ["", "a", "ac", "acd"]
}

test "a group merges with neither of its neighbors" {
  var pad = after_writing(["a"], merging())
  pad.group((edit group) => group.perform(:write("b")))
  pad.perform(:write("c"))
  expect versions(pad) == ["", "a", "ab", "abc"]
}

test "a call that changes nothing leaves the run open" {
  var pad = after_writing(["a"], merging())
  expect pad.perform(:erase("q")) fails Refused { .. }
  expect pad.group((edit group) => {
    group.perform(:write("x"))
    group.perform(:erase("q"))
  }) fails Refused { .. }

  pad.group((edit _group) => {})
  expect not pad.redo()
  pad.perform(:write("b"))
  expect versions(pad) == ["", "ab"]
}

test "forgetting a save doesn't end a run" {
  var pad = after_writing(["a"], merging())
  pad.forget_saved()
  pad.perform(:write("b"))
  expect pad.undo_count() == 1
  expect pad.undo() and pad.state() == "" and not pad.is_clean()
}

test "a group that keeps nothing leaves the run open, and a group's own commands never merge" {
  var pad = after_writing(["a"], merging())
  pad.group((edit outer) => {
    outer.group((edit inner) => {
      inner.perform(:write("x"))
      inner.perform(:erase("q"))
    }) catch _ {}
  })

  pad.perform(:write("b"))
  expect pad.undo_count() == 1 and pad.next_undo() is some([:write("ab")])
  pad.group((edit group) => for word in ["c", "d"] { group.perform(:write(word)) })
  expect pad.undo_count() == 2 and pad.next_undo() is some([:write("c"), :write("d")])
}
