// The functions that a program gives its History, and the failure of a command that they refuse.

part of undo_history

// What a program's commands do. A Reason says why a command was refused.
pub data Rules<State: Owned, Command: Owned, Reason: Owned + Copy = Text> {
  // Carries out a command that `check` has accepted. Redo calls it again, so it has to give the
  // same result each time.
  apply: fn(edit State, Command),
  // Puts back just what `apply` changed.
  reverse: fn(edit State, Command),
  // Returns why a new command can't be applied to this state, or none if it can. It's separate
  // from `apply` so that a command can't fail with half of its work done.
  check: fn(State, Command) -> Reason? = accept_all,
  // Returns one command that does what these two do in turn, or none to keep them as two steps.
  // The earlier one comes first.
  merge: fn(Command, Command) -> Command? = merge_none,
  // Measures one step's commands, in the same unit as the history's limit. By default every step
  // counts as 1, so the limit is a number of steps.
  size_of: fn([Command]) -> Size = count_as_one,
}

fn accept_all<State: Owned, Command: Owned, Reason: Owned + Copy>(
  _state: State,
  _command: Command,
) -> Reason? {
  none
}

fn merge_none<Command: Owned>(_earlier: Command, _later: Command) -> Command? { none }

fn count_as_one<Command: Owned>(_commands: [Command]) -> Size { 1 }

internal fn Rules.apply_all(self, edit state: State, commands: [Command]) {
  for command in commands { @apply(edit state, command) }
}

internal fn Rules.reverse_all(self, edit state: State, commands: [Command]) {
  for command in reverse commands { @reverse(edit state, command) }
}

fn Rules.step_of(self, take commands: List<Command>) -> Step<Command> {
  // The limit can't see spare room, such as what a failed inner group's commands took up.
  commands.shrink_to_fit()
  size = @size_of(commands)
  Step { commands, size }
}

// The failure of a command that `check` refused.
pub data Refused<Reason: Owned + Copy = Text> { reason: Reason }

Refused<Reason: Owned + Copy + Shown> is Shown {
  fn text(self) -> Text { "the command was refused: {@reason}" }
}
