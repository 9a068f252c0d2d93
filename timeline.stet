// The steps of a history, and its place among them. This module only keeps the books, and never
// sees the state that the commands change.

// What one undo takes back. Its commands are in the order that they were applied.
pub data Step<Command: Owned> { commands: List<Command> }

pub type Timeline<Command: Owned> {
  // Oldest first.
  pub readonly steps: Deque<Step<Command>> = Deque(),
  // The steps before this position can be undone, and the rest can be redone.
  pub readonly position: Size = 0,
} where position <= steps.size

pub fn Timeline.new() -> Timeline<Command> { Timeline {} }

// Adds a step at the current position, in place of any that could have been redone.
pub fn Timeline.add(edit self, take step: Step<Command>) {
  while @steps.size > @position { _ = @steps.pop_back() }
  @steps.push_back(step)
  @position += 1
}

pub fn Timeline.go_back(edit self) {
  require @position > 0

  @position -= 1
}

pub fn Timeline.go_forward(edit self) {
  require @position < @steps.size

  @position += 1
}
