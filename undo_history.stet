// An undo and redo history for any state and command types.
//
// A History owns the state, and only changes it by commands, so the two can't get out of step.
// Commands are plain data, and a Rules holds the functions that say what they do.

pub module

import ./timeline { Step, Timeline }

// What a program's commands do. A Reason says why a command was refused.
pub data Rules<State: Owned, Command: Owned, Reason: Owned + Copy = Text> {
  // Carries out a command that `check` has accepted. Redo calls it again, so it has to give the
  // same result each time.
  apply: fn(edit State, Command),
  // Puts back just what `apply` changed.
  reverse: fn(edit State, Command),
  // Returns why a new command can't be applied to this state, or none if it can. It's separate
  // from `apply` so that a command can't fail with half of its work done.
  check: fn(State, Command) -> Reason? = accept_all,
}

fn accept_all<State: Owned, Command: Owned, Reason: Owned + Copy>(
  _state: State,
  _command: Command,
) -> Reason? {
  none
}

// The failure of a command that `check` refused.
pub data Refused<Reason: Owned + Copy = Text> { reason: Reason }

pub type History<State: Owned, Command: Owned, Reason: Owned + Copy = Text> {
  rules: Rules<State, Command, Reason>,
  current: State,
  timeline: Timeline<Command>,
}

// Starts a history that has nothing to undo.
pub fn History.new(
  take state: State,
  take rules: Rules<State, Command, Reason>,
) -> History<State, Command, Reason> {
  History { rules, current: state, timeline: Timeline.new() }
}

// Lends the current state, without copying it.
pub fn History.state(self) -> read State { @current }

// Applies a command as a new step, and discards the redo steps. If it's refused, nothing changes.
pub fn History.perform(edit self, take command: Command) fails Refused<Reason> {
  if @rules.check(@current, command) is some(reason) { fail Refused { reason } }
  @rules.apply(edit @current, command)
  @timeline.add(Step { commands: [command] })
}

// Takes back the latest step. Returns false, and changes nothing, if there's none.
pub fn History.undo(edit self) -> ignorable Bool {
  if not @can_undo() { return false }
  for command in reverse @timeline.steps[@timeline.position - 1].commands {
    @rules.reverse(edit @current, command)
  }

  @timeline.go_back()
  true
}

// Applies the step that was last undone. Returns false, and changes nothing, if there's none.
pub fn History.redo(edit self) -> ignorable Bool {
  if not @can_redo() { return false }
  for command in @timeline.steps[@timeline.position].commands {
    @rules.apply(edit @current, command)
  }

  @timeline.go_forward()
  true
}

pub fn History.undo_count(self) -> Size { @timeline.position }
pub fn History.redo_count(self) -> Size { @timeline.steps.size - @timeline.position }
pub fn History.can_undo(self) -> Bool { @undo_count() > 0 }
pub fn History.can_redo(self) -> Bool { @redo_count() > 0 }

// The commands that `undo` would take back, oldest first, as for a menu's "Undo Typing".
pub fn History.next_undo(self) -> [Command]? {
  (try @timeline.steps.get(@timeline.position - 1)).commands
}

// The commands that `redo` would apply, oldest first.
pub fn History.next_redo(self) -> [Command]? {
  (try @timeline.steps.get(@timeline.position)).commands
}
