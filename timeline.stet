// The steps of a history, and its place among them. This module only keeps the books, and never
// sees the state that the commands change.

// What one undo takes back. Its commands are in the order that they were applied.
pub data Step<Command: Owned> { commands: List<Command>, size: Size }

pub type Timeline<Command: Owned> {
  pub readonly limit: Size,
  // Oldest first.
  pub readonly steps: Deque<Step<Command>> = Deque(),
  // The sum of the steps' sizes.
  pub readonly size: Int = 0,
  // The steps before this position can be undone, and the rest can be redone.
  pub readonly position: Size = 0,
  // The position that was last saved, or none if it can't be reached any more.
  saved: Size? = 0,
  // Whether the next command may be merged into the newest step.
  pub readonly is_run_open: Bool = false,
} where position <= steps.size

pub fn Timeline.new(limit: Size) -> Timeline<Command> { Timeline { limit } }

// Adds a step at the current position, in place of any that could have been redone. Then drops
// the oldest steps until the rest fit, though never the new one.
pub fn Timeline.add(edit self, take step: Step<Command>, opens_run: Bool) {
  @discard_redo_steps()
  @size += step.size
  @steps.push_back(step)
  @position += 1
  @is_run_open = opens_run
  while @size > @limit and @position > 1 { @drop_oldest() }
}

// Replaces the newest step with one that also does the run's next command.
pub fn Timeline.extend_run(edit self, take step: Step<Command>) {
  require @is_run_open

  @go_back()
  @add(step, opens_run: true)
}

pub fn Timeline.end_run(edit self) { @is_run_open = false }

fn Timeline.discard_redo_steps(edit self) {
  while @steps.size > @position and @steps.pop_back() is some(step) { @size -= step.size }
  if @saved is some(at) and at > @position { @saved = none }
}

// Positions count from the oldest step, so they all move down by one.
fn Timeline.drop_oldest(edit self) {
  require @position > 0

  @position -= 1
  oldest = @steps.pop_front() else panic("there's a step before the position")
  @size -= oldest.size
  @saved = if @saved is some(at) and at > 0 { at - 1 } else { none }
}

pub fn Timeline.go_back(edit self) {
  require @position > 0

  @end_run()
  @position -= 1
}

pub fn Timeline.go_forward(edit self) {
  require @position < @steps.size

  @position += 1
}

pub fn Timeline.is_clean(self) -> Bool { @saved == @position }

pub fn Timeline.mark_saved(edit self) {
  @end_run()
  @saved = @position
}

pub fn Timeline.forget_saved(edit self) { @saved = none }
