// The steps of a history, and its place among them. This module only keeps the books, and never
// sees the state that the commands change.

// What one undo takes back. Its commands are in the order that they were applied.
pub data Step<Command: Owned> { commands: List<Command> }

pub type Timeline<Command: Owned> {
  // Oldest first.
  pub readonly steps: Deque<Step<Command>> = Deque(),
  // The steps before this position can be undone, and the rest can be redone.
  pub readonly position: Size = 0,
  // The position that was last saved, or none if it can't be reached any more.
  saved: Size? = 0,
  // Whether the next command may be merged into the newest step.
  pub readonly is_run_open: Bool = false,
} where position <= steps.size

pub fn Timeline.new() -> Timeline<Command> { Timeline {} }

// Adds a step at the current position, in place of any that could have been redone.
pub fn Timeline.add(edit self, take step: Step<Command>, opens_run: Bool) {
  @discard_redo_steps()
  @steps.push_back(step)
  @position += 1
  @is_run_open = opens_run
}

// Replaces the newest step with one that also does the run's next command.
pub fn Timeline.extend_run(edit self, take step: Step<Command>) {
  require @is_run_open

  @go_back()
  @add(step, opens_run: true)
}

pub fn Timeline.end_run(edit self) { @is_run_open = false }

fn Timeline.discard_redo_steps(edit self) {
  while @steps.size > @position { _ = @steps.pop_back() }
  if @saved is some(at) and at > @position { @saved = none }
}

pub fn Timeline.go_back(edit self) {
  require @position > 0

  @end_run()
  @position -= 1
}

pub fn Timeline.go_forward(edit self) {
  require @position < @steps.size

  @position += 1
}

pub fn Timeline.is_clean(self) -> Bool { @saved == @position }

pub fn Timeline.mark_saved(edit self) {
  @end_run()
  @saved = @position
}

pub fn Timeline.forget_saved(edit self) { @saved = none }
