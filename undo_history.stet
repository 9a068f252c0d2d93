// An undo and redo history for any state and command types.
//
// A History owns the state, and only changes it by commands, so the two can't get out of step.
// Commands are plain data, and a Rules holds the functions that say what they do.
//
// This file has History's calls. Rules and Refused are in rules.stet, and Group is in group.stet.

pub module

// A panic here would cost a user their unsaved work. Each caller's release proves the guards again,
// and may not manage the claims. So a guard has to follow from a type, a `where` or a `require`. If
// it takes a claim, write a `panic`, and claim that it's never reached.
must only panic explicitly

import ./gestures { Gestures }
import ./timeline { Step, Timeline }

part rules, group, proofs/history_terms

// How large a history's steps may be in all. It can't be 0, since one step is always kept.
pub type Limit = timeline.Limit

// The largest Size, which is more than any memory holds.
pub const no_limit: Limit = 1 << 56

pub type History<State: Owned, Command: Owned, Reason: Owned + Copy = Text> {
  internal readonly rules: Rules<State, Command, Reason>,
  // This is only none during a call of `group`, whose Group has the state. It's in a Box so that
  // handing it over moves a pointer, even if the state is a large array.
  current: Box<State>?,
  internal readonly timeline: Timeline<Command>,
  // Their commands come after the timeline's position, and only join it when they're committed.
  internal readonly gestures: Gestures<Command>,
  // Whether the next command may be merged into the last one, in a gesture or out of one.
  internal readonly is_run_open: Bool,
}
  claim @current is not none
  claim @timeline.fits()
  // In a gesture, a run is only open on an unsaved command of the innermost gesture's own.
  claim if @is_run_open and @gestures.is_open() {
    @gestures.innermost_start() < @gestures.commands.size
      and @timeline.saved != :in_gesture(@gestures.commands.size)
  }
  // Outside one, it's only open on the newest step, which is one command and hasn't been saved.
  claim if @is_run_open and not @gestures.is_open() {
    0 < @timeline.position == @timeline.steps.size
      and @timeline.steps[@timeline.position - 1].commands.size == 1
      and @timeline.saved != :at_position(@timeline.position)
  }
  // A save in a gesture is among its commands, and the steps before those are the ones it included.
  claim if @timeline.saved is :in_gesture(count) {
    0 < count <= @gestures.commands.size
      and identical(@timeline.path_to(@timeline.position), @timeline.saved_path)
  }
  // No step is added, discarded or dropped for as long as a gesture is open.
  claim every pub method {
    if @gestures.is_open() { @has_same_steps(old self) }
  }
  claim every pub method except [begin_gesture, commit_gesture, cancel_gesture] {
    @gestures.starts == (old @gestures).starts
  }
  claim every pub method { identical(@rules, old @rules) }
  claim every pub method except [set_limit] { @timeline.limit == (old @timeline).limit }
  // Once the saved position can't be reached, only a save makes the history clean again.
  claim every pub method except [mark_saved] {
    if (old @timeline).saved is :lost { @timeline.saved is :lost }
  }
  // The timeline is only clean on its saved path, and nothing but a save changes that path, or
  // the gesture's commands that follow it. A commit may turn those into a step, as it claims.
  claim every pub method except [mark_saved, commit_gesture] { @marks_same_work(old self) }

// Starts a history that has nothing to undo, and is clean. Whenever its steps' sizes add up to more
// than the limit, it drops the oldest. A step that's over the limit by itself is kept, alone.
pub fn History.new(
  take state: State,
  take rules: Rules<State, Command, Reason>,
  limit: Limit = no_limit,
) -> History<State, Command, Reason> {
  claim result.is_clean() and not result.can_undo() and not result.can_redo()
  claim not result.gestures.is_open()
  claim result.timeline.limit == limit and identical(result.rules, old rules)

  History {
    rules,
    current: some(Box.of(state)),
    timeline: Timeline.new(limit),
    gestures: Gestures.new(),
    is_run_open: false,
  }
}

// Lends the current state, without copying it.
pub fn History.state(self) -> read State {
  claim never panics

  state_in(@current)
}

// Applies a command, and discards the redo steps. If it's refused, nothing changes. It becomes a
// new step, unless it continues a run and `merge` joins it to the step before. While a gesture is
// open, it becomes part of that instead, and the steps are left alone.
pub fn History.perform(edit self, take command: Command) fails Refused<Reason> {
  claim fails == ((old @rules).check((old self).state(), old command) is not none)
  claim if fails {
    identical(self, old self)
  } else if @gestures.is_open() {
    @has_added_to_gesture(old self) and @is_run_open
  } else {
    @is_at_new_step() and @is_run_open
  }

  // The first command after a save is never merged into what was saved.
  claim if succeeds and (old self).is_clean() {
    if @gestures.is_open() {
      identical(@gestures.commands, (old @gestures).commands + [old command])
    } else {
      @next_undo() is some([only]) and identical(only, old command)
    }
  }

  if @rules.check(@state(), command) is some(reason) { fail Refused { reason } }
  @rules.apply(edit state_in(edit @current), command)
  if @gestures.is_open() {
    @add_to_gesture(command)
  } else if @is_run_open and @merged_step(command) is some(step) {
    @timeline.replace_newest(step)
  } else {
    @is_run_open = true
    @timeline.add(@rules.step_of([command]))
  }
}

// Takes back the latest step. Returns false, and changes nothing, if there's none or a gesture is
// open.
pub fn History.undo(edit self) -> ignorable Bool {
  claim result == ((old @timeline).position > 0 and not (old @gestures).is_open())
  claim if result { @has_stepped(old self, -1) } else { identical(self, old self) }

  if not @can_undo() { return false }
  @rules.reverse_all(edit state_in(edit @current), @timeline.steps[@timeline.position - 1].commands)
  @timeline.go_back()
  @is_run_open = false
  true
}

// Applies the step that was last undone. Returns false, and changes nothing, if there's none or a
// gesture is open.
pub fn History.redo(edit self) -> ignorable Bool {
  claim result
    == ((old @timeline).position < (old @timeline).steps.size and not (old @gestures).is_open())
  claim if result { @has_stepped(old self, 1) } else { identical(self, old self) }

  if not @can_redo() { return false }
  @rules.apply_all(edit state_in(edit @current), @timeline.steps[@timeline.position].commands)
  @timeline.go_forward()
  @is_run_open = false
  true
}

// Keeps the next command from being merged with the last, as after a pause in typing or at the end
// of a stroke. An undo, a redo, a save, a group's step and each end of a gesture all end a run too.
pub fn History.end_run(edit self) {
  claim @has_only_ended_run(old self)

  @is_run_open = false
}

// Makes one step of the commands that `body` performs. If one is refused, or `body` fails, they're
// all reversed and the history is as it was. A group with no commands adds no step. While a gesture
// is open, the commands become part of that instead.
pub fn History.group<State: Owned, Command: Owned, Reason: Owned + Copy, E>(
  edit self,
  body: fn(edit Group<State, Command, Reason>) fails Refused<Reason> | E,
) fails Refused<Reason> | E {
  // Which of these it is, and what happens to the state, is claimed in proved.stet.
  claim (identical(@timeline, old @timeline)
      and identical(@gestures, old @gestures)
      and @is_run_open == old @is_run_open)
    or (succeeds
      and not @is_run_open
      and if @gestures.is_open() { @has_added_to_gesture(old self) } else { @is_at_new_step() })

  // The timeline isn't touched until the group has succeeded, so only the state needs restoring.
  // `Group.group` already does that for a body that fails or has caught a refusal. So the body runs
  // as an inner group of an empty draft, and groups fail in the same way at every depth.
  var draft = Group { rules: @rules, current: @current.take() else state_is_away() }
  draft.group(body) catch problem {
    @current = some(take draft.current)
    fail problem
  }

  Group { current, commands, .. } = take draft
  @current = some(current)
  if commands.is_empty() { return }
  @is_run_open = false
  if @gestures.is_open() {
    @gestures.add_group(commands)
  } else {
    @timeline.add(@rules.step_of(commands))
  }
}

// Opens a gesture, such as a drag, inside any that are open already. Commands and groups change the
// state as ever, but the steps are left alone until the outermost gesture is committed.
pub fn History.begin_gesture(edit self) {
  claim @gestures.starts == (old @gestures).starts + [(old @gestures).commands.size]
  claim @has_only_ended_run(old self)

  @is_run_open = false
  @gestures.begin()
}

// Closes the innermost gesture, and keeps its commands. They join the gesture around it, or else
// make one step, as a group's do. Returns false, and changes nothing, if no gesture is open.
pub fn History.commit_gesture(edit self) -> ignorable Bool {
  spec was = old self
  spec makes_step = was.gesture_depth() == 1 and not was.gestures.commands.is_empty()

  claim result == was.gestures.is_open() and @is_clean() == was.is_clean()
  claim if result { @has_closed_gesture(was) } else { identical(self, was) }
  claim if makes_step {
    0 < @timeline.position == @timeline.steps.size
      and identical(@timeline.steps[@timeline.position - 1].commands, was.gestures.commands)
  } else {
    @has_same_steps(was)
      and @timeline.saved == was.timeline.saved
      and identical(@gestures.commands, was.gestures.commands)
  }

  // A save at the new step's end now includes that step, and one in its middle is lost.
  claim if makes_step and was.is_clean() {
    identical(
      @timeline.saved_path,
      was.timeline.saved_path + [@timeline.steps[@timeline.position - 1]],
    )
  } else {
    @marks_same_work(was)
  }

  if not @gestures.is_open() { return false }
  @is_run_open = false
  commands = @gestures.commit()
  if not commands.is_empty() { @timeline.add_gesture(@rules.step_of(commands)) }
  true
}

// Closes the innermost gesture, and reverses its commands. Returns false, and changes nothing, if
// no gesture is open.
pub fn History.cancel_gesture(edit self) -> ignorable Bool {
  spec was = old self
  spec start = was.gestures.innermost_start()

  claim result == was.gestures.is_open() and @has_same_steps(was)
  claim if result { @has_closed_gesture(was) } else { identical(self, was) }
  claim identical(@gestures.commands, was.gestures.commands[..start])

  // The save is lost exactly when a command from before it is cancelled.
  claim if was.timeline.saved is :in_gesture(count) and start < count {
    @timeline.saved is :lost
  } else {
    @timeline.saved == was.timeline.saved
  }

  if not @gestures.is_open() { return false }
  @is_run_open = false
  @rules.reverse_all(edit state_in(edit @current), @gestures.cancel())
  @timeline.follow_cancel(commands_left: @gestures.commands.size)
  true
}

// How many gestures are open.
pub fn History.gesture_depth(self) -> Size { @gestures.starts.size }

// Whether the history is at the position that was last saved. If that position's steps have been
// discarded or dropped, or a gesture has made it unreachable, this is false until the next save.
pub fn History.is_clean(self) -> Bool {
  claim result == match @timeline.saved {
    :at_position(at) => at == @timeline.position and @gestures.commands.is_empty()
    :in_gesture(count) => count == @gestures.commands.size
    :lost => false
  }

  // A clean history has had just the steps that it had when it was saved.
  claim if result {
    identical(@timeline.path_to(@timeline.position), @timeline.saved_path)
  }

  @timeline.is_clean(@gestures.commands.size)
}

// Records that the current state has been saved, even in the middle of a gesture.
pub fn History.mark_saved(edit self) {
  claim @is_clean() and @has_same_steps(old self) and not @is_run_open
  claim identical(@gestures.commands, (old @gestures).commands)

  @is_run_open = false
  @timeline.mark_saved(@gestures.commands.size)
}

// Records that no position matches what's saved, as when a document was recovered after a crash, or
// its file has been deleted. The history is dirty until the next save.
pub fn History.forget_saved(edit self) {
  claim @timeline.saved is :lost and @has_same_steps(old self)
  claim @is_run_open == old @is_run_open and identical(@gestures, old @gestures)

  @timeline.forget_saved()
}

pub fn History.undo_count(self) -> Size { @timeline.position }
pub fn History.redo_count(self) -> Size { @timeline.redo_count() }
pub fn History.can_undo(self) -> Bool { @undo_count() > 0 and not @gestures.is_open() }
pub fn History.can_redo(self) -> Bool { @redo_count() > 0 and not @gestures.is_open() }

// The commands that `undo` would take back, oldest first, as for a menu's "Undo Typing".
pub fn History.next_undo(self) -> [Command]? {
  (try @timeline.steps.get(@timeline.position - 1)).commands
}

// The commands that `redo` would apply, oldest first.
pub fn History.next_redo(self) -> [Command]? {
  (try @timeline.steps.get(@timeline.position)).commands
}

// The sum of the sizes of all the undo and redo steps.
pub fn History.size(self) -> Int { @timeline.size }

// The limit that the history was made with or last given, which may be `no_limit`.
pub fn History.limit(self) -> Limit { @timeline.limit }

// Changes the limit. If the steps no longer fit, it drops the redo steps that couldn't fit even
// with no undo steps, and then the oldest undo steps, until the rest do or just one is left. It
// doesn't end a run. Returns false, and changes nothing, if a gesture is open.
pub fn History.set_limit(edit self, limit: Limit) -> ignorable Bool {
  spec was = old self

  claim result == not was.gestures.is_open()
  claim if result {
    @limit() == limit and @timeline.is_cut_from(was.timeline)
  } else {
    identical(self, was)
  }

  // It never costs the user their document, their save or their run, or a step while all still fit.
  claim identical(@state(), was.state()) and @is_clean() == was.is_clean()
  claim @is_run_open == was.is_run_open
  claim if was.size() <= limit {
    identical(@timeline.steps.items(), was.timeline.steps.items())
  }

  claim if result { @size() <= limit or @undo_count() + @redo_count() == 1 }
  claim if result and @size() > limit { @undo_count() == min(was.undo_count(), 1) }

  // Next to the steps that it keeps, there's no room for another on either side.
  claim if was.timeline.steps.get(was.undo_count() - @undo_count() - 1) is some(lost) {
    @size() + lost.size > limit
  }

  claim if was.timeline.steps.get(was.undo_count() + @redo_count()) is some(lost) {
    @size() + lost.size > limit
  }

  if @gestures.is_open() { return false }
  @timeline.set_limit(limit)
  true
}

// The rest is private.

// This takes the field, and not the History, so that the rules can be read while it's edited.
fn state_in<State: Owned>(current: Box<State>?) -> edit State {
  (current else state_is_away()).value
}

fn state_is_away() -> never { panic("a History has its state between calls") }

// A gesture isn't measured until it's committed, so the limit never keeps its commands apart.
fn History.add_to_gesture(edit self, take command: Command) {
  require @gestures.is_open()

  if @is_run_open
      and @gestures.commands.last() is some(earlier)
      and @rules.merge(earlier, command) is some(both) {
    @gestures.replace_newest(both)
  } else {
    @is_run_open = true
    @gestures.add(command)
  }
}

// The open run's step with this command merged into it, if they may be merged.
fn History.merged_step(self, command: Command) -> Step<Command>? {
  require @is_run_open

  some([earlier]) = @next_undo() else panic("a run's step has just one command")
  step = @rules.step_of([try @rules.merge(earlier, command)])

  // The newest step is never dropped, so a run that could outgrow the limit would have no bound.
  if step.size <= @timeline.limit { step } else { none }
}
