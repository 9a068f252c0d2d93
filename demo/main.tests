import system { FakeLog, FakeStdout }

test "the planner keeps its redo step through a clash and a cancelled drag" {
  var stdout = FakeStdout.new()
  code = with Console = edit stdout, Log = FakeLog.new() { main() }
  expect code == 0
  expect stdout.out.utf8_lossy().lines() == [
    "open              Art    Music  -      -      saved",
    "drag Music        Art    -      -      Music  unsaved",
    "save              Art    -      -      Music  saved",
    "undo the drag     Art    Music  -      -      unsaved",
    "can't move both: taken(wednesday)",
    "redo the drag     Art    -      -      Music  saved",
    "swap the lessons  Music  -      -      Art    unsaved",
    "undo the swap     Art    -      -      Music  saved",
    "drag both         -      Art    Music  -      unsaved",
    "cancel the drag   Art    -      -      Music  saved",
    "redo the swap     Music  -      -      Art    unsaved",
  ]
}
