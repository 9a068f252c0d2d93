// The steps of a history, and its place among them. This module only keeps the books, and never
// sees the state that the commands change.

import ./marker { Marker }

// What one undo takes back. Its commands are in the order that they were applied.
pub data Step<Command: Owned> { commands: List<Command>, size: Size }

pub type Limit = Size where it >= 1

pub type Timeline<Command: Owned> {
  pub readonly limit: Limit,
  // Oldest first.
  pub readonly steps: Deque<Step<Command>> = Deque(),
  // The most that `steps` has held since it last gave back its spare room.
  peak_count: Size = 0,
  // The sum of the steps' sizes.
  pub readonly size: Int = 0,
  // The redo steps' share of that, so that a new limit doesn't have to walk them.
  redo_size: Int = 0,
  // The steps before this position can be undone, and the rest can be redone.
  pub readonly position: Size = 0,
  // The point that was last saved, which may be in a gesture that's still open.
  pub readonly saved: Marker = :at_position(0),
  // For proofs: the steps that the limit has dropped, and the path as it was at the last save.
  dropped: ProofOnly<List<Step<Command>>> = proof_only([]),
  pub readonly saved_path: ProofOnly<List<Step<Command>>> = proof_only([]),
} where position <= steps.size
  claim @size == @steps.items().sum(step => step.size)
  claim @redo_size == @steps.items()[@position..].sum(step => step.size)
  // The marker is only ever on the very steps that were saved.
  claim if @saved is :at_position(at) { at <= @steps.size and identical(@path_to(at), @saved_path) }

pub fn Timeline.new(limit: Limit) -> Timeline<Command> { Timeline { limit } }

// Adds a step at the current position, in place of any that could have been redone. Then drops
// the oldest steps until the rest fit, or just the new one is left.
//
// If this were `pub`, each caller's release would have to prove its `proved require` again, and
// most of the claims with it. The same goes for the next two.
internal fn Timeline.add(edit self, take step: Step<Command>) {
  proved require @fits()

  spec wanted = (old @steps).items()[..old @position] + [old step]

  claim never panics
  claim @ends_as(wanted, old @saved) and @limit == old @limit and @fits()
  claim identical(@path_to(@position), (old self).path_to(old @position) + [old step])

  if @position < @steps.size { @drop_steps_after(@position) }
  @size = plus(@size, step.size)
  @steps.push_back(step)
  @peak_count = max(@peak_count, @steps.size)
  @position += 1
  @drop_oldest_to_fit()
}

// Adds the step that the outermost gesture has made.
internal fn Timeline.add_gesture(edit self, take step: Step<Command>) {
  proved require @fits()

  gesture_count = step.commands.size
  @add(step)
  @saved = @saved.after_commit(gesture_count, step_end: @position)

  // A save that has moved to the new step's end now includes that step.
  @saved_path = proof_only(
    if @saved == :at_position(@position) { @dropped + @steps.items() } else { @saved_path }
  )
}

// Puts this step in the newest one's place, as when a run goes on. It's added like any other, since
// the oldest steps may have to go if it's larger.
internal fn Timeline.replace_newest(edit self, take step: Step<Command>) {
  proved require @fits() and @position == @steps.size > 0 and @saved != :at_position(@position)

  spec wanted = (old @steps).items()[..old @position - 1] + [old step]

  claim never panics
  claim @ends_as(wanted, old @saved) and @limit == old @limit and @fits()

  newest = @steps.pop_back() else panic("a run has a step")
  @position = @steps.size
  @size = plus(@size, -newest.size)
  @add(step)
}

// Changes the limit, and drops steps until the rest fit or just one is left. First go the redo
// steps that couldn't fit even with no undo steps, from the farthest, and then the oldest undo
// steps.
pub fn Timeline.set_limit(edit self, limit: Limit) {
  spec was = old self

  claim never panics
  claim @limit == limit and @fits() and @is_cut_from(was)

  // A step that's kept though it doesn't fit is the newest undo step, if there was one.
  claim if @size > limit { @position == min(was.position, 1) }

  @limit = limit
  while @redo_size > @limit and @position < @steps.size and @steps.size > 1 {
    decreases @steps.size
    invariant @position == was.position and @is_cut_from(was)

    @drop_steps_after(@steps.size - 1)
  }

  @drop_oldest_to_fit()

  // With no undo steps left, the redo steps are all that has to fit.
  prove if @position == 0 { @size == @redo_size }
}

// Drops the oldest undo steps until the rest fit, but always keeps one step. So a new step is never
// dropped, while a lower limit may leave only redo steps. Each call that can lose steps ends here.
inline fn Timeline.drop_oldest_to_fit(edit self) {
  spec was = old self

  claim @is_cut_from(was) and @redo_count() == was.redo_count() and @redo_size == was.redo_size
  claim @fits() or @position == 0
  claim identical(@path_to(@position), was.path_to(was.position))

  while @size > @limit and @position > 0 and @steps.size > 1 {
    decreases @position
    invariant @is_cut_from(was)
      and @redo_count() == was.redo_count()
      and @redo_size == was.redo_size
    invariant identical(@path_to(@position), was.path_to(was.position))

    @drop_oldest()
  }

  @free_spare_room()
}

// This and `drop_steps_after` are the only ways to lose steps, one for each end.
fn Timeline.drop_oldest(edit self) {
  require @position > 0, @steps.size > 1
  claim @position == old @position - 1
  claim identical(@steps.items(), (old @steps).items()[1..])

  @position -= 1
  oldest = @steps.pop_front() else panic("there's a step before the position")
  @size = plus(@size, -oldest.size)
  @saved = @saved.after_dropping_oldest()
  @dropped = proof_only(@dropped + [oldest])
}

// Drops redo steps, so that the last step ends at this position.
fn Timeline.drop_steps_after(edit self, end: Size) {
  require @position <= end <= @steps.size
  claim @size <= old @size
  claim identical(@steps.items(), (old @steps).items()[..end])
  claim @saved == if old @saved is :at_position(at) and at > end { :lost } else { old @saved }

  while @steps.size > end and @steps.pop_back() is some(step) {
    @size = plus(@size, -step.size)
    @redo_size = plus(@redo_size, -step.size)
  }

  @saved = @saved.after_dropping_redo(end)
}

// Room for this many steps isn't worth freeing. A short history would allocate it again at each
// edit.
const few_steps = 32

// Shrinking moves every step that's left, so it waits until as many have gone. Otherwise losing
// steps a few at a time would take quadratic time.
fn Timeline.free_spare_room(edit self) {
  if @peak_count > few_steps and @steps.size <= @peak_count / 2 {
    @steps.shrink_to_fit()
    @peak_count = @steps.size
  }
}

// Only the claims show that a total of sizes can't overflow, so a plain `+` won't do for one.
fn plus(total: Int, change: Int) -> Int {
  total.checked_add(change) else panic("the steps' sizes add up to an Int")
}

pub fn Timeline.redo_count(self) -> Size { @steps.size - @position }

pub fn Timeline.go_back(edit self) {
  require @position > 0
  claim never panics

  @position -= 1
  @redo_size = plus(@redo_size, @steps[@position].size)
}

pub fn Timeline.go_forward(edit self) {
  require @position < @steps.size
  claim never panics

  @redo_size = plus(@redo_size, -@steps[@position].size)
  @position += 1
}

// Whether the save is just here, when the open gestures hold this many commands.
pub fn Timeline.is_clean(self, gesture_count: Size) -> Bool {
  @saved == Marker.at(@position, gesture_count)
}

pub fn Timeline.mark_saved(edit self, gesture_count: Size) {
  claim @is_clean(gesture_count) and identical(@saved_path, (old self).path_to(old @position))

  @saved_path = proof_only(@dropped + @steps.items()[..@position])
  @saved = Marker.at(@position, gesture_count)
}

pub fn Timeline.forget_saved(edit self) { @saved = :lost }

// Tells the marker that a gesture has been cancelled. Most have no save, and skip the write.
pub fn Timeline.follow_cancel(edit self, commands_left: Size) {
  if @saved is :in_gesture(_) { @saved = @saved.after_cancel(commands_left) }
}

// Whether the steps are within the limit, or else are a single step.
pub spec fn Timeline.fits(self) -> Bool { @size <= @limit or @steps.size == 1 }

// Whether the steps are the last one or more of these, of which just the very last is new. There's
// nothing to redo, and no step has been dropped that there was room for.
spec fn Timeline.ends_as(self, wanted: [Step<Command>], marker: Marker) -> Bool {
  start = wanted.size - @steps.size
  0 <= start
    and 1 <= @position == @steps.size
    and identical(@steps.items(), wanted[start..])
    and (start == 0 or @size + wanted[start - 1].size > @limit)
    and @carries_marker(marker, start, wanted.size - 1)
}

// Whether steps have only been dropped from the ends, in the order that a lower limit drops them.
pub spec fn Timeline.is_cut_from(self, was: Timeline<Command>) -> Bool {
  start = was.position - @position
  end = start + @steps.size
  0 <= start
    and end <= was.steps.size
    and identical(@steps.items(), was.steps.items()[start..end])
    and @steps.size >= min(was.steps.size, 1)
    // A redo step only goes if it couldn't fit even with no undo steps, and an undo step if it
    // doesn't fit with the rest.
    and (end == was.steps.size or @redo_size + was.steps[end].size > @limit)
    and (start == 0 or @size + was.steps[start - 1].size > @limit)
    and @carries_marker(was.saved, start, end)
}

// Whether the marker is still on the point where it was, if that's in a gesture or among the old
// positions from `start` to `end`, which are the ones that are left. Otherwise it has to be lost.
spec fn Timeline.carries_marker(self, was: Marker, start: Int, end: Int) -> Bool {
  :at_position(at) = was else return @saved == was
  if start <= at <= end {
    @saved is :at_position(now) and now == at - start
  } else {
    @saved is :lost
  }
}

// Every step from the very first state to a position, including those that have been dropped.
pub spec fn Timeline.path_to(self, position: Int) -> [Step<Command>] {
  require 0 <= position <= @steps.size

  @dropped + @steps.items()[..position]
}
