// What a History does to its state. This file is only here for the proofs, and the package's users
// can't import it.
//
// These claims can't be on History itself. They say what `apply` and `reverse` would give, which
// takes a copy of the state, and a History's state needn't be copyable. So each method of Session
// makes one call of the real History, with numbers for the state and the commands.
import ./proofs/any_body { Body, GaveUp, kept_by, kept_retraces, run }
import ./proofs/any_rules {
  AnyRules, Command, Reason, Sizes, State, Table, accepts, after, any_rules, applied, is_faithful,
  leads, links, retraces, retraces_on, retraces_to,
}
import ./undo_history { History, Limit, Refused }

pub type AnyHistory = History<State, Command, Reason>

// Nothing calls this. Being public, it has the claims proved for all the rules that it could make.
pub fn any_history(state: State, limit: Limit, tables: [Table; 4], sizes: Sizes) -> AnyHistory {
  AnyHistory.new(state, any_rules(tables, sizes), limit)
}

// A program that uses a History with faithful rules, and makes any calls in any order.
pub type Session {
  history: AnyHistory,
  // What the user had at each position that undo and redo can reach, oldest first.
  versions: ProofOnly<List<State>>,
  // The state as it was at the last save.
  on_disk: State,
}
  claim is_faithful(@history.rules)
  // The state is always just what the user had at this position, and then the open gestures'
  // commands, each of which can be reversed.
  claim @versions.size == @history.timeline.steps.size + 1
  claim @history.state()
    == after(@history.rules, @versions[@history.timeline.position], @history.gestures.commands)
  claim retraces(@history.rules, @versions[@history.timeline.position], @history.gestures.commands)
  // Each step goes from one version to the next, and back.
  claim every at, step in @history.timeline.steps.items() {
    leads(@history.rules, @versions[at], step.commands, @versions[at + 1])
  }
  // The marker is only ever on the version that was saved.
  claim if @history.timeline.saved is :at_position(at) { @versions[at] == @on_disk }
  claim if @history.timeline.saved is :in_gesture(_) {
    after(@history.rules, @versions[@history.timeline.position], @history.saved_gesture_commands())
      == @on_disk
  }
  // The limit is on the sizes that `size_of` gives.
  claim every step in @history.timeline.steps.items() {
    step.size == @history.rules.size_of(step.commands)
  }

pub fn Session.new(state: State, rules: AnyRules, limit: Limit) -> Session {
  proved require is_faithful(rules)
  claim result.versions == [state]

  Session {
    history: AnyHistory.new(state, rules, limit),
    versions: proof_only([state]),
    on_disk: state,
  }
}

// This and `group` are for when no gesture is open. `perform_in_gesture` and `group_in_gesture`
// make the same calls when one is.
pub fn Session.perform(edit self, command: Command) fails Refused<Reason> {
  proved require not @history.gestures.is_open()

  spec rules = (old @history).rules
  spec next = applied(rules, (old @history).state(), command)

  // A command that joins a run replaces the newest version, and any other comes after it.
  spec kept = (old @history).timeline.position + if (old self).joins_run(command) { 0 } else { 1 }

  claim never panics
  claim succeeds == accepts(rules, (old @history).state(), command)
  claim if fails {
    identical(self, old self)
  } else {
    @is_at_end_of((old @versions)[..kept] + [next]) and @keeps_all_it_can(old @history, kept)
  }

  spec wanted = @versions[..kept] + [next]
  @history.perform(command)

  // Merged or not, the newest step is one command, which links the version before it to the new
  // one.
  spec steps = @history.timeline.steps.items()
  prove if (old self).joins_run(command) {
    (old @history).next_undo() is some([earlier])
      and links(rules, wanted[kept - 1], earlier, (old @history).state())
  }

  prove steps[steps.size - 1].commands is [only] and links(rules, wanted[kept - 1], only, next)

  // So it leads to the new state.
  prove leads(rules, wanted[kept - 1], steps[steps.size - 1].commands, next)

  // The other steps have only moved down, past those that were dropped.
  spec dropped = kept - steps.size
  prove dropped >= 0
    and every at in 0..steps.size - 1 { steps[at] == (old @history).timeline.steps[at + dropped] }

  @versions = proof_only(newest(wanted, @history.timeline.steps.size + 1))
}

pub fn Session.group(edit self, body: Body) fails Refused<Reason> | GaveUp {
  proved require not @history.gestures.is_open()

  spec was = old @history
  spec kept = kept_by(body, was.rules, was.state())

  claim never panics except ["deep recursion"]
  claim succeeds == (kept is not none)

  // A group either adds one step, which has all that it did, or else leaves no trace.
  claim if kept is some(commands) and commands.size > 0 {
    @history.next_undo() == some(commands)
      and not @history.is_clean()
      and @is_at_end_of(
        (old @versions)[..=was.undo_count()] + [after(was.rules, was.state(), commands)]
      )
      and @keeps_all_it_can(was, was.undo_count() + 1)
  } else {
    identical(self, old self)
  }

  spec earlier = @versions[..=was.undo_count()]
  @history.group((edit group) => run(edit group, body))
  @versions = proof_only(
    if kept is some([_, ..]) {
      newest(earlier + [@history.state()], @history.timeline.steps.size + 1)
    } else {
      @versions
    }
  )
}

// A run goes on if `merge` gives a command that's within the limit.
spec fn Session.joins_run(self, command: Command) -> Bool {
  @history.is_run_open
    and @history.next_undo() is some([earlier])
    and @history.rules.merge(earlier, command) is some(both)
    and @history.rules.size_of([both]) <= @history.timeline.limit
}

// Whether the user is at the last of these versions, and can undo to one or more of those before
// it.
spec fn Session.is_at_end_of(self, wanted: [State]) -> Bool {
  2 <= @versions.size <= wanted.size
    and @versions == newest(wanted, @versions.size)
    and @history.timeline.position == @versions.size - 1
}

// After a new step that follows the first `count` of the old versions, whether the limit dropped
// none of those that there was room for, and the saved one is still marked if it's left.
spec fn Session.keeps_all_it_can(self, was: AnyHistory, count: Int) -> Bool {
  @drops_no_more_than_needed(was, count) and @keeps_marker(was, count)
}

spec fn Session.drops_no_more_than_needed(self, was: AnyHistory, count: Int) -> Bool {
  now = @history.timeline
  lost = was.timeline.steps.get(count - now.steps.size - 1) else return true
  now.size + lost.size > now.limit
}

spec fn Session.keeps_marker(self, was: AnyHistory, count: Int) -> Bool {
  now = @history.timeline
  dropped = count - now.steps.size
  if was.timeline.saved is :at_position(at) and dropped <= at < count {
    now.saved is :at_position(moved) and moved == at - dropped
  } else {
    now.saved is :lost
  }
}

spec fn newest(versions: [State], count: Int) -> [State] {
  require 0 <= count <= versions.size

  versions[versions.size - count..]
}

pub fn Session.perform_in_gesture(edit self, command: Command) fails Refused<Reason> {
  proved require @history.gestures.is_open()

  spec was = old @history
  spec had = was.gestures.commands

  claim never panics
  claim succeeds == accepts(was.rules, was.state(), command)
  claim if fails {
    identical(self, old self)
  } else {
    @history.state() == applied(was.rules, was.state(), command) and @is_at_same_version(old self)
  }

  // A run goes on if `merge` gives a command, whatever its size.
  claim if succeeds {
    if was.is_run_open and was.rules.merge(had[had.size - 1], command) is some(both) {
      @history.gestures.commands == had[..had.size - 1] + [both]
    } else {
      @history.gestures.commands == had + [command]
    }
  }

  @history.perform(command)

  // Merged or not, the newest command links what the earlier ones made to the new state.
  spec base = @versions[was.timeline.position]
  spec now = @history.gestures.commands
  spec earlier = now[..now.size - 1]
  prove earlier == had or (had.size > 0 and earlier == had[..had.size - 1])
  prove links(was.rules, after(was.rules, base, earlier), now[now.size - 1], @history.state())

  // The earlier ones can still be reversed, and a save among them stands for the same commands.
  prove retraces(was.rules, base, earlier)
  prove @history.saved_gesture_commands() == was.saved_gesture_commands()
}

pub fn Session.group_in_gesture(edit self, body: Body) fails Refused<Reason> | GaveUp {
  proved require @history.gestures.is_open()

  spec was = old @history
  spec kept = kept_by(body, was.rules, was.state())

  claim never panics except ["deep recursion"]
  claim succeeds == (kept is not none)

  // A group either adds all that it did to the gesture, or else leaves no trace.
  claim if kept is some(commands) and commands.size > 0 {
    @history.gestures.commands == was.gestures.commands + commands
      and @history.state() == after(was.rules, was.state(), commands)
      and not @history.is_clean()
      and @is_at_same_version(old self)
  } else {
    identical(self, old self)
  }

  proof kept_retraces(body, was.rules, was.state())
  proof retraces_on(was.rules, @versions[was.undo_count()], was.gestures.commands, kept else [])
  @history.group((edit group) => run(edit group, body))
}

pub fn Session.begin_gesture(edit self) {
  claim never panics
  claim @history.state() == (old @history).state() and @is_at_same_version(old self)

  @history.begin_gesture()
}

pub fn Session.commit_gesture(edit self) -> ignorable Bool {
  spec was = old @history
  spec makes_step = was.gesture_depth() == 1 and not was.gestures.commands.is_empty()

  claim never panics
  claim @history.state() == was.state() and @history.is_clean() == was.is_clean()
  claim makes_step or @history.timeline.saved == was.timeline.saved
  claim if makes_step {
    @is_at_end_of((old @versions)[..=was.undo_count()] + [was.state()])
      and @drops_no_more_than_needed(was, was.undo_count() + 1)
  } else {
    @is_at_same_version(old self)
  }

  // A save from before the gesture's first command fares as it would after a group.
  claim if makes_step and was.timeline.saved is not :in_gesture(_) {
    @keeps_marker(was, was.undo_count() + 1)
  }

  // One that the step has run on past is lost.
  claim if makes_step and was.timeline.saved is :in_gesture(_) and not was.is_clean() {
    @history.timeline.saved is :lost
  }

  spec wanted = @versions[..=was.undo_count()] + [was.state()]
  proof retraces_to(was.rules, @versions[was.undo_count()], was.gestures.commands, 0)
  was_open = @history.commit_gesture()
  @versions = proof_only(
    if makes_step { newest(wanted, @history.timeline.steps.size + 1) } else { @versions }
  )

  was_open
}

pub fn Session.cancel_gesture(edit self) -> ignorable Bool {
  spec was = old @history
  spec start = was.gestures.innermost_start()

  claim never panics
  claim @is_at_same_version(old self)
  claim @history.timeline.saved == was.timeline.saved
    or (was.timeline.saved is :in_gesture(count) and start < count)

  proof retraces_to(was.rules, @versions[was.undo_count()], was.gestures.commands, start)
  @history.cancel_gesture()
}

pub fn Session.undo(edit self) -> ignorable Bool {
  claim never panics
  claim result == (old @history).can_undo() and @versions == old @versions
  claim @history.undo_count() == (old @history).undo_count() - if result { 1 } else { 0 }
  claim @history.timeline.saved == (old @history).timeline.saved

  @history.undo()
}

pub fn Session.redo(edit self) -> ignorable Bool {
  claim never panics
  claim result == (old @history).can_redo() and @versions == old @versions
  claim @history.undo_count() == (old @history).undo_count() + if result { 1 } else { 0 }
  claim @history.timeline.saved == (old @history).timeline.saved

  @history.redo()
}

pub fn Session.is_clean(self) -> Bool {
  // The user is never told that their work is saved when it isn't.
  claim if result { @history.state() == @on_disk }

  @history.is_clean()
}

pub fn Session.save(edit self) {
  claim never panics
  claim @history.is_clean() and @on_disk == (old @history).state() and @is_at_same_version(old self)

  @on_disk = @history.state()
  @history.mark_saved()
}

pub fn Session.forget_saved(edit self) {
  claim never panics
  claim not @history.is_clean() and @is_at_same_version(old self)

  @history.forget_saved()
}

pub fn Session.end_run(edit self) {
  claim never panics
  claim not @history.is_run_open and @is_at_same_version(old self)

  @history.end_run()
}

pub fn Session.set_limit(edit self, limit: Limit) -> ignorable Bool {
  spec was = old @history

  claim never panics
  claim result == not was.gestures.is_open() and @history.state() == was.state()
  claim if result { @history.limit() == limit } else { identical(self, old self) }

  // Each undo and redo that's left leads to the version that it did before.
  claim @versions == around(old @versions, was.undo_count(), @history)

  has_changed = @history.set_limit(limit)
  @versions = proof_only(around(@versions, was.undo_count(), @history))
  has_changed
}

// The version at this position, and as many on each side of it as the history can undo and redo.
spec fn around(versions: [State], position: Int, history: AnyHistory) -> [State] {
  require history.undo_count() <= position, position + history.redo_count() < versions.size

  versions[position - history.undo_count()..=position + history.redo_count()]
}

// Whether the user has the same versions, and is at the same one of them.
spec fn Session.is_at_same_version(self, was: Session) -> Bool {
  @versions == was.versions and @history.undo_count() == was.history.undo_count()
}

// The rest are a user's promises, in terms of the state alone. Each holds at any point in a
// session, though those that undo a new step need no gesture to be open.

// Redo brings back just what was undone.
pub fn undo_then_redo(edit session: Session) -> Bool {
  claim result

  had = session.history.state()
  not session.undo() or (session.redo() and session.history.state() == had)
}

pub fn redo_then_undo(edit session: Session) -> Bool {
  claim result

  had = session.history.state()
  not session.redo() or (session.undo() and session.history.state() == had)
}

// One undo takes back a whole group, however small the limit is.
pub fn group_then_undo(edit session: Session, body: Body) -> Bool {
  proved require session.history.gesture_depth() == 0
  claim result

  had = session.history.state()
  session.group(body) catch _ { return session.history.state() == had }
  session.history.state() == had
    or (not session.is_clean() and session.undo() and session.history.state() == had)
}

// Typing after a save never joins the typing before it, so undo stops at what was saved.
pub fn save_perform_then_undo(edit session: Session, command: Command) -> Bool {
  proved require session.history.gesture_depth() == 0
  claim result

  saved = session.history.state()
  session.save()
  session.perform(command) catch _ { return session.is_clean() }
  not session.is_clean()
    and session.undo()
    and session.is_clean()
    and session.history.state() == saved
}

// Anything that a program can do while a gesture is open.
pub type Call =
  | perform(Command)
  | group(Body)
  | undo
  | redo
  | end_run
  | save
  | forget_saved
  | set_limit(Limit)
  | begin
  | commit
  | cancel

// Begins a gesture and makes these calls, apart from any that would end it. Returns whether a save
// was made or forgotten.
fn Session.work_in_gesture(edit self, calls: [Call]) -> Bool {
  spec was = old self

  claim @is_in_gesture_from(was)
    and (result or @history.timeline.saved == was.history.timeline.saved)

  depth = @history.gesture_depth()
  var has_touched_save = false
  @begin_gesture()
  for call in calls {
    invariant @is_in_gesture_from(was)
      and (has_touched_save or @history.timeline.saved == was.history.timeline.saved)

    // A save from before this gesture is older than any command that a cancel could now reverse.
    prove if was.history.timeline.saved is :in_gesture(count) {
      count <= @history.gestures.innermost_start()
    }

    is_in_inner = @history.gesture_depth() - 1 > depth
    match call {
      :perform(command) => @perform_in_gesture(command) catch _ {}
      :group(body) => @group_in_gesture(body) catch _ {}
      :undo => @undo()
      :redo => @redo()
      :end_run => @end_run()
      :save => @save()
      :forget_saved => @forget_saved()
      :set_limit(limit) => @set_limit(limit)
      :begin => @begin_gesture()
      :commit => if is_in_inner { @commit_gesture() }
      :cancel => if is_in_inner { @cancel_gesture() }
    }

    // Taking each kind of call by itself keeps the search short.
    prove @is_in_gesture_from(was) by { cases call }
    if call is :save | :forget_saved { has_touched_save = true }
  }

  has_touched_save
}

// Whether a gesture that began at that point is still open, and all from before it is as it was.
spec fn Session.is_in_gesture_from(self, was: Session) -> Bool {
  now = @history.gestures
  then = was.history.gestures
  then.starts.size < now.starts.size
    and then.starts.is_prefix_of(now.starts)
    and now.starts[then.starts.size] == then.commands.size
    and then.commands.is_prefix_of(now.commands)
    and identical(@history.rules, was.history.rules)
    and @history.has_same_steps(was.history)
    and @is_at_same_version(was)
}

// A gesture that's cancelled costs nothing, whatever was done in it and however deep it is.
pub fn gesture_then_cancel(edit session: Session, calls: [Call]) -> ProofOnly<Bool> {
  claim result

  spec was = old session
  depth = session.history.gesture_depth()
  has_touched_save = session.work_in_gesture(calls)

  // Calls that leave an inner gesture open haven't come to this one's end yet.
  if session.history.gesture_depth() - 1 > depth { return proof_only(true) }
  session.cancel_gesture()
  proof_only(
    session.history.state() == was.history.state()
      and session.history.gestures.starts == was.history.gestures.starts
      and session.history.gestures.commands == was.history.gestures.commands
      and session.history.has_same_steps(was.history)
      and session.is_at_same_version(was)
      and (has_touched_save or session.history.timeline.saved == was.history.timeline.saved)
  )
}

// One undo takes back a whole gesture and nothing else, however small the limit is, and one redo
// brings it back. If it was committed at a save, that's clean again.
pub fn gesture_then_undo(edit session: Session, calls: [Call]) -> Bool {
  proved require session.history.gesture_depth() == 0
  claim result

  had = session.history.state()
  prove session.versions[session.history.undo_count()] == had
  _ = session.work_in_gesture(calls)
  if session.history.gesture_depth() > 1 { return true }
  made = session.history.state()
  was_clean = session.is_clean()
  is_empty = session.history.gestures.commands.is_empty()
  session.commit_gesture()
  if is_empty { return session.history.state() == had }

  // The step goes from the version that the gesture began at to the one that it made.
  prove session.history.gesture_depth() == 0 and session.history.gestures.commands.is_empty()
  prove session.history.undo_count() > 0 and session.history.is_clean() == was_clean
  prove session.versions[session.history.undo_count() - 1] == had
    and session.versions[session.history.undo_count()] == made

  session.undo()
    and session.history.state() == had
    and session.redo()
    and session.history.state() == made
    and session.is_clean() == was_clean
}
