// The point in a history that was last saved, and every rule for when it's kept, moved or lost.

pub type Marker =
  // After this many of the timeline's steps.
  | at_position(Size)
  // After this many of the open gestures' commands, which is at least 1. Those follow the
  // timeline's position, which can't change until they're committed or cancelled.
  | in_gesture(Size)
  // Nowhere that can be reached, so the history is dirty until the next save.
  | lost

// The point that a history is at, when its open gestures hold this many commands. A save before a
// gesture's first command is at a position like any other, so it can outlast the gesture.
pub fn Marker.at(position: Size, gesture_count: Size) -> Marker {
  if gesture_count == 0 { :at_position(position) } else { :in_gesture(gesture_count) }
}

// The outermost gesture's commands have become the step that ends at this position. A save after
// the last of them moves there. Undo and redo only stop at a step's ends, so one among them is
// lost. Committing an inner gesture moves no commands, and so has no rule.
pub fn Marker.after_commit(self, gesture_count: Size, step_end: Size) -> Marker {
  :in_gesture(saved_count) = self else return self
  if saved_count == gesture_count { :at_position(step_end) } else { :lost }
}

// A gesture has been cancelled. The save is lost if it included a command that's gone.
pub fn Marker.after_cancel(self, commands_left: Size) -> Marker {
  if self is :in_gesture(saved_count) and saved_count > commands_left { :lost } else { self }
}

// Positions count from the oldest step, so they all move down by one when it's dropped.
pub fn Marker.after_dropping_oldest(self) -> Marker {
  :at_position(at) = self else return self
  if at > 0 { :at_position(at - 1) } else { :lost }
}

// Redo steps have been dropped. The save is lost if it came after one of them.
pub fn Marker.after_dropping_redo(self, steps_left: Size) -> Marker {
  if self is :at_position(at) and at > steps_left { :lost } else { self }
}
