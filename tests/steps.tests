import undo_history { History, Refused, Rules }
import ./helpers { after_writing, versions }

test "undo and redo move one step at a time" {
  var pad = after_writing(["a", "b"])
  expect pad.undo() and pad.state() == "a"
  expect pad.undo_count() == 1 and pad.redo_count() == 1
  expect pad.undo() and pad.state() == ""
  expect pad.redo() and pad.state() == "a"
  expect pad.redo() and pad.state() == "ab"
}

test "undo and redo stop at the ends" {
  var pad = after_writing(["a"])
  expect not pad.can_redo() and not pad.redo() and pad.state() == "a"
  pad.undo()
  expect not pad.can_undo() and not pad.undo() and pad.state() == ""
}

test "a new step discards the redo steps" {
  var pad = after_writing(["a", "b", "c"])
  pad.undo()
  pad.undo()
  pad.perform(:write("x"))
  expect not pad.can_redo()
  expect versions(pad) == ["", "a", "ax"]
}

test "a refused command gives its reason, and keeps the redo steps" {
  var pad = after_writing(["a", "b"])
  pad.undo()
  expect pad.perform(:erase("b")) fails Refused { reason: :not_at_end("b") }
  expect pad.state() == "a"
  expect versions(pad) == ["", "a", "ab"]
}

test "a refusal can be shown" {
  refused = Refused<Text> { reason: "the room is taken" }
  expect "{refused}" == "the command was refused: the room is taken"
}

test "a menu can see what would be undone and redone" {
  var pad = after_writing(["a", "b"])
  expect pad.next_undo() is some([:write("b")]) and pad.next_redo() is none
  pad.undo()
  expect pad.next_undo() is some([:write("a")]) and pad.next_redo() is some([:write("b")])
  pad.undo()
  expect pad.next_undo() is none
}

unique type Canvas { strokes: Int }
unique type Stroke {}

fn draw(edit canvas: Canvas, _stroke: Stroke) { canvas.strokes += 1 }
fn rub_out(edit canvas: Canvas, _stroke: Stroke) { canvas.strokes -= 1 }

test "two functions are enough, and neither states nor commands have to be copyable" {
  var drawing = History.new(Canvas { strokes: 0 }, Rules { apply: draw, reverse: rub_out })
  drawing.perform(Stroke {})
  expect drawing.state().strokes == 1
  expect drawing.undo() and drawing.state().strokes == 0
}

data Select { from: Int?, to: Int? }

fn select(edit selected: Int?, command: Select) { selected = command.to }
fn unselect(edit selected: Int?, command: Select) { selected = command.from }

test "the state may itself be none" {
  var selection = History<Int?, Select>.new(none, Rules { apply: select, reverse: unselect })
  selection.group((edit group) => group.perform(Select { from: none, to: 7 }))
  expect selection.state() == 7
  selection.group((edit group) => group.perform(Select { from: 7, to: none }))
  expect selection.state() is none and selection.undo_count() == 2
}

test "a group doesn't need a copyable state either" {
  var drawing = History.new(Canvas { strokes: 0 }, Rules { apply: draw, reverse: rub_out })
  drawing.group((edit group) => for _ in 0..3 { group.perform(Stroke {}) })
  expect drawing.state().strokes == 3
  expect drawing.undo() and drawing.state().strokes == 0
}
