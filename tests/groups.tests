import undo_history { Group, Refused }
import /fixtures/editor { Edit, Problem }
import ./helpers { after_writing, versions }

type Canceled {}

test "a group is one step, and is undone from its last command to its first" {
  var pad = after_writing(["cat"])
  pad.group((edit group) => {
    group.perform(:erase("at"))
    expect group.state() == "c"
    group.perform(:write("ow"))
  })

  expect pad.state() == "cow"
  expect versions(pad) == ["", "cat", "cow"]
}

test "a group that succeeds discards the redo steps" {
  var pad = after_writing(["a", "b"])
  pad.undo()
  pad.group((edit group) => group.perform(:write("x")))
  expect versions(pad) == ["", "a", "ax"]
}

test "a refused command undoes its group, and keeps the redo steps" {
  var pad = after_writing(["a", "b"])
  pad.undo()
  expect pad.group((edit group) => {
    group.perform(:erase("a"))
    group.perform(:write("xyz"))
    group.perform(:erase("q"))
  }) fails Refused { reason: :not_at_end("q") }

  expect pad.state() == "a"
  expect versions(pad) == ["", "a", "ab"]
}

test "a body's own failure undoes its group, and reaches the caller" {
  var pad = after_writing(["a"])
  expect pad.group((edit group) => {
    group.perform(:write("x"))
    fail Canceled {}
  }) fails Canceled {}

  expect pad.state() == "a" and versions(pad) == ["", "a"]
}

test "a body can't save its group by catching a refusal" {
  var pad = after_writing(["a"])
  expect pad.group((edit group) => {
    group.perform(:write("x"))
    group.perform(:erase("q")) catch _ {}
    expect group.perform(:write("y")) fails Refused { reason: :not_at_end("q") }
    expect group.group((edit inner) => inner.perform(:write("z"))) fails Refused { .. }
  }) fails Refused { reason: :not_at_end("q") }

  expect pad.state() == "a" and versions(pad) == ["", "a"]

  // The next group starts afresh.
  pad.group((edit group) => group.perform(:write("b")))
  expect versions(pad) == ["", "a", "ab"]
}

test "a group reports its first refusal, and not a later one" {
  var pad = after_writing(["a"])
  expect pad.group((edit group) => {
    group.perform(:erase("q")) catch _ {}
    group.perform(:erase("r"))
  }) fails Refused { reason: :not_at_end("q") }
}

test "a body can report a refusal as a failure of its own" {
  var pad = after_writing(["a"])
  expect pad.group((edit group) => {
    group.perform(:write("x"))
    group.perform(:erase("q")) catch _ { fail Canceled {} }
  }) fails Canceled {}

  expect pad.state() == "a" and versions(pad) == ["", "a"]
}

test "an empty group adds no step, and keeps the redo steps" {
  var pad = after_writing(["a"])
  pad.undo()
  pad.group((edit group) => group.group((edit _inner) => {}))
  expect pad.undo_count() == 0 and pad.redo_count() == 1
}

test "an inner group that fails is undone alone, if the outer one carries on" {
  var pad = after_writing([])
  pad.group((edit outer) => {
    outer.perform(:write("a"))
    outer.group((edit inner) => {
      inner.perform(:write("x"))
      inner.perform(:erase("q"))
    }) catch _ {
      outer.group((edit inner) => inner.perform(:write("b")))
    }
  })

  expect versions(pad) == ["", "ab"]
}

test "an outer group that fails also undoes the inner ones that succeeded" {
  var pad = after_writing(["a"])
  expect pad.group((edit outer) => {
    outer.group((edit inner) => inner.perform(:write("x")))
    outer.group((edit inner) => inner.perform(:erase("q")))
  }) fails Refused { .. }

  expect pad.state() == "a" and versions(pad) == ["", "a"]
}

test "two histories' groups can be open at once, and a refusal in one undoes both" {
  var mine = after_writing(["a"]), other = after_writing(["x"])
  mine.group((edit ours) => other.group((edit theirs) => {
    ours.perform(:write("b"))
    theirs.perform(:write("y"))
  }))

  expect mine.group((edit ours) => other.group((edit theirs) => {
    ours.perform(:write("c"))
    theirs.perform(:write("z"))
    ours.perform(:erase("q"))
  })) fails Refused { reason: :not_at_end("q") }

  expect mine.state() == "ab" and versions(mine) == ["", "a", "ab"]
  expect other.state() == "xy" and versions(other) == ["", "x", "xy"]
}

fn write_next(edit group: Group<Text, Edit, Problem>, edit words: List<Str>) {
  from constants

  if words.pop() is some(word) { group.perform(:write(word)) }
}

test "a helper can edit both a group and a value that borrows" {
  var pad = after_writing([]), words = "a b".words().list()
  pad.group((edit group) => while not words.is_empty() { write_next(edit group, edit words) })
  expect versions(pad) == ["", "ba"]
}
