// The terms that History's claims are written in. None of this is ever run.

part of undo_history

spec fn History.is_at_new_step(self) -> Bool {
  0 < @timeline.position == @timeline.steps.size and not @is_clean()
}

// Those of the open gestures' commands that the last save included.
internal spec fn History.saved_gesture_commands(self) -> [Command] {
  @gestures.commands[..if @timeline.saved is :in_gesture(count) { count } else { 0 }]
}

// The rest compare a History with how it was before.

// Whether it has the same undo steps and the same redo steps.
internal spec fn History.has_same_steps(self, was: History<State, Command, Reason>) -> Bool {
  identical(@timeline.steps, was.timeline.steps) and @timeline.position == was.timeline.position
}

// Whether any run has ended, while the steps, the marker and the gestures' commands are the same.
spec fn History.has_only_ended_run(self, was: History<State, Command, Reason>) -> Bool {
  identical(@timeline, was.timeline)
    and identical(@gestures.commands, was.gestures.commands)
    and not @is_run_open
}

// Whether it has gone this far along the same steps, with the same marker, and any run has ended.
spec fn History.has_stepped(self, was: History<State, Command, Reason>, distance: Int) -> Bool {
  @timeline.position == was.timeline.position + distance
    and identical(@timeline.steps, was.timeline.steps)
    and @timeline.saved == was.timeline.saved
    and not @is_run_open
}

// Whether the marker, unless it's lost, stands for the same steps and the same commands after them.
// Its position may differ, since dropping the oldest step moves it.
spec fn History.marks_same_work(self, was: History<State, Command, Reason>) -> Bool {
  identical(@timeline.saved_path, was.timeline.saved_path)
    and (@timeline.saved is :lost
      or identical(@saved_gesture_commands(), was.saved_gesture_commands()))
}

// Whether the innermost gesture has unsaved commands, and all that came before it is as it was.
spec fn History.has_added_to_gesture(self, was: History<State, Command, Reason>) -> Bool {
  start = was.gestures.innermost_start()
  identical(@timeline, was.timeline)
    and max(start, @saved_gesture_commands().size) < @gestures.commands.size
    and identical(@gestures.commands[..start], was.gestures.commands[..start])
}

// Whether just the innermost gesture has been closed, and any run has ended.
spec fn History.has_closed_gesture(self, was: History<State, Command, Reason>) -> Bool {
  was.gestures.is_open()
    and @gestures.starts == was.gestures.starts[..was.gestures.starts.size - 1]
    and not @is_run_open
}
