// Compares a History with a model that keeps a whole copy of each version of the text. The model
// never reverses or merges a command, and knows its saved version by a serial number.
import random
import undo_history { Group, Limit, Rules, no_limit }
import /fixtures/editor { Edit, Notepad, Problem, backspacing, bytes_in, in_bytes, merging }
import ./helpers { clean_versions, versions }

// With so few words, an erase is often accepted and often refused. The empty one makes steps
// that have no bytes.
table Word | text: Str {
  empty    | ""
  a        | "a"
  b        | "b"
  ab       | "ab"
}

type Change = write(Word) | erase(Word)

// One line of a group's body, which may catch that line's failure and carry on.
data Line { work: Work, is_caught: Bool }
type Work = change(Change) | inner(List<Line>) | give_up

type Action =
  | change(Change)
  | group(List<Line>)
  | undo
  | redo
  | save
  | forget_save
  | end_run
  | begin
  | commit
  | cancel
  | set_limit(Limit)

type GaveUp {}

data Setup { limit: Limit, counts_bytes: Bool, merges_backspace: Bool }

// The commands are those of the step that led to this version.
data Version { serial: Int, text: Text, commands: List<Edit> }

type Model {
  setup: Setup,
  past: List<Version> = [],
  now: Version = Version { serial: 0, text: "", commands: [] },
  future: List<Version> = [],
  // Where each open gesture has got to, and by which commands of its own. The innermost is last.
  drafts: List<Version> = [],
  last_serial: Int = 0,
  saved_serial: Int? = 0,
  is_typing: Bool = false,
  // In a gesture, the text from before the latest run.
  run_start: Text = "",
}

// A text, and the commands that made it.
data Outcome { text: Text, commands: List<Edit> }

fn after_change(from: Outcome, change: Change) -> Outcome? {
  text = match change {
    :write(word) => from.text + word.text
    :erase(word) => copy try from.text.strip_suffix(word.text)
  }

  Outcome { text, commands: from.commands + [command_for(change)] }
}

fn after_group(from: Outcome, lines: [Line]) -> Outcome? {
  var outcome = from
  for line in lines {
    match line.work {
      :change(change) => outcome = try after_change(outcome, change)
      :inner(inner) => match after_group(outcome, inner) {
        some(next) => outcome = next
        none => if not line.is_caught { return none }
      }
      :give_up => if not line.is_caught { return none }
    }
  }

  outcome
}

fn Model.shown(self) -> Version { @drafts.last() else @now }
fn Model.all(self) -> List<Version> { @past + [@now] + @future }
fn Model.size(self) -> Int { @all()[1..].sum(version => @size_of(version.commands)) }

fn Model.size_of(self, step: [Edit]) -> Int {
  if @setup.counts_bytes { bytes_in(step) } else { 1 }
}

fn Model.add(edit self, outcome: Outcome, is_typing: Bool) {
  @last_serial += 1
  @keep(Version { serial: @last_serial, text: outcome.text, commands: outcome.commands })
  @is_typing = is_typing
}

// Makes this version part of the innermost gesture, or else a step.
fn Model.keep(edit self, version: Version) {
  if @drafts.pop() is some(draft) {
    @drafts.push(Version { ..version, commands: draft.commands + version.commands })
    return
  }

  @past.push(@now)
  @now = version
  @future.clear()
  while @size() > @setup.limit and @past.size > 1 { _ = @past.remove(0) }
}

// Whether the steps that led to these versions are within the limit.
fn Model.has_room_for(self, ends: [Version]) -> Bool {
  ends.sum(version => @size_of(version.commands)) <= @setup.limit
}

fn Model.cut_to_fit(edit self) {
  does_undo_fit = not @past.is_empty() and @has_room_for([@now])
  does_redo_fit = not @future.is_empty() and @has_room_for(@future[..1])
  if does_undo_fit or does_redo_fit {
    while not @has_room_for(@future) { @future.pop() }
    while @size() > @setup.limit { _ = @past.remove(0) }
  } else if @past.is_empty() {
    @future.truncate(1)
  } else {
    @future.clear()
    @past.remove_range(0, @past.size - 1)
  }
}

// If this change joins a run of typing, returns the one command that writes all that the run added.
fn Model.whole_run(self, change: Change, text: Str) -> Edit? {
  if not @is_typing or (change is :erase(_) and not @setup.merges_backspace) { return none }
  if not @drafts.is_empty() { return :write(try text.strip_prefix(@run_start)) }
  run: Edit = :write(try text.strip_prefix(@past[@past.size - 1].text))
  if @size_of([run]) <= @setup.limit { run } else { none }
}

// Returns false if the action failed, or there was nothing for it to do.
fn Model.act(edit self, action: Action) -> Bool {
  if action is :undo | :redo | :set_limit(_) and not @drafts.is_empty() { return false }
  start = Outcome { text: @shown().text, commands: [] }
  match action {
    :change(change) => {
      outcome = after_change(start, change) else return false
      if @whole_run(change, outcome.text) is some(run) {
        if edit @drafts.last() is some(draft) {
          draft.commands.pop()
        } else {
          @now = @past.remove(@past.size - 1)
        }

        @add(Outcome { text: outcome.text, commands: [run] }, true)
      } else {
        @run_start = start.text
        @add(outcome, change is :write(_))
      }
    }
    :group(lines) => {
      outcome = after_group(start, lines) else return false
      if not outcome.commands.is_empty() { @add(outcome, false) }
    }
    :undo => {
      earlier = @past.pop() else return false
      @future.insert(0, replace(edit @now, earlier))
    }
    :redo => {
      if @future.is_empty() { return false }
      later = @future.remove(0)
      @past.push(replace(edit @now, later))
    }
    :save => @saved_serial = @shown().serial
    :forget_save => @saved_serial = none
    :end_run => {}
    :begin => @drafts.push(Version { ..@shown(), commands: [] })
    :commit => {
      draft = @drafts.pop() else return false
      if not draft.commands.is_empty() { @keep(draft) }
    }
    :cancel => if @drafts.pop() is none { return false }
    :set_limit(limit) => {
      @setup.limit = limit
      @cut_to_fit()
    }
  }

  if action is :undo | :redo | :save | :end_run | :begin | :commit | :cancel { @is_typing = false }
  true
}

fn command_for(change: Change) -> Edit {
  match change {
    :write(word) => :write(word.text)
    :erase(word) => :erase(word.text)
  }
}

fn run_lines(edit group: Group<Text, Edit, Problem>, lines: [Line]) {
  for line in lines {
    match line.work {
      :change(change) => group.perform(command_for(change)) catch problem {
        if not line.is_caught { fail problem }
      }
      :inner(inner) => group.group((edit nested) => run_lines(edit nested, inner)) catch problem {
        if not line.is_caught { fail problem }
      }
      :give_up => if not line.is_caught { fail GaveUp {} }
    }
  }
}

fn act(edit pad: Notepad, action: Action) -> Bool {
  match action {
    :change(change) => pad.perform(command_for(change)) catch _ { return false }
    :group(lines) => pad.group((edit group) => run_lines(edit group, lines)) catch _ {
      return false
    }
    :undo => return pad.undo()
    :redo => return pad.redo()
    :save => pad.mark_saved()
    :forget_save => pad.forget_saved()
    :end_run => pad.end_run()
    :begin => pad.begin_gesture()
    :commit => return pad.commit_gesture()
    :cancel => return pad.cancel_gesture()
    :set_limit(limit) => return pad.set_limit(limit)
  }

  true
}

fn expect_agreement(actions: [Action], setup: Setup) {
  var rules = if setup.merges_backspace { backspacing() } else { merging() }
  if setup.counts_bytes { rules = in_bytes(rules) }
  var pad = Notepad.new("", rules, setup.limit), model = Model { setup }
  for action in actions {
    expect act(edit pad, action) == model.act(action)
    expect pad.state() == model.shown().text and pad.gesture_depth() == model.drafts.size
    expect pad.undo_count() == model.past.size and pad.redo_count() == model.future.size
    expect pad.can_undo() == (model.drafts.is_empty() and not model.past.is_empty())
    expect pad.can_redo() == (model.drafts.is_empty() and not model.future.is_empty())
    expect pad.next_undo()
      == if model.past.is_empty() { none } else { some(model.now.commands[..]) }
    expect pad.next_redo() == model.future.first()?.commands
    expect pad.size() == model.size() and pad.limit() == model.setup.limit
    expect pad.is_clean() == (model.saved_serial == model.shown().serial)

    // Undo can't walk the steps during a gesture, so this looks at what cancelling would leave.
    var settled = copy pad
    while settled.cancel_gesture() {}
    expect versions(settled) == model.all().map(version => version.text)
    saved = model.all().filter(version => model.saved_serial == version.serial)
    expect clean_versions(settled) == saved.map(version => version.text)
  }
}

test "it agrees with the model" (actions: List<Action>, setup: Setup) {
  expect_agreement(actions, setup)
}

const write_a = Line { work: :change(:write(:a)), is_caught: false }
const erase_b = Line { work: :change(:erase(:b)), is_caught: false }

const common_actions: List<Action> = [
  :change(:write(:b)),
  :change(:erase(:b)),
  :group([erase_b, write_a]),
  :group([write_a, erase_b]),  // This always fails, after a change.
  :undo,
  :redo,
  :save,
  :end_run,
]

// These make steps that have no bytes, and runs that shrink, even to nothing.
const shrinking_actions: List<Action> = [
  :change(:write(:ab)),
  :change(:write(:empty)),
  :change(:erase(:b)),
  :change(:erase(:ab)),
  :group([Line { work: :change(:write(:empty)), is_caught: false }]),
  :undo,
  :redo,
  :save,
]

const gesture_actions: List<Action> = [
  :change(:write(:b)),
  :group([erase_b, write_a]),
  :begin,
  :commit,
  :cancel,
  :save,
  :forget_save,
]

const limit_actions: List<Action> = [:set_limit(1), :set_limit(3), :set_limit(no_limit)]

fn expect_agreement_in_short_sessions(
  choices: [Action],
  setup: Setup,
  opening: [Action] = [],
  ending: [Action] = [],
) {
  for session in 0..choices.size.pow(4) {
    actions = List.filled_by(4, turn => choices[session / choices.size.pow(turn) % choices.size])
    expect_agreement(opening + actions + ending, setup)
  }
}

test "it agrees with the model in every short session" {
  setup = Setup { limit: each(1, 2, 3), counts_bytes: each(false, true), merges_backspace: false }
  expect_agreement_in_short_sessions(common_actions, setup)
}

test "it agrees with the model in every short session whose steps shrink or have no size" {
  setup = Setup { limit: each(1, 2, 3), counts_bytes: true, merges_backspace: true }
  expect_agreement_in_short_sessions(shrinking_actions, setup)
}

test "it agrees with the model in a long session" {
  merges_backspace = each(false, true)
  choices = if merges_backspace { common_actions + shrinking_actions } else { common_actions }
  var rng = random.new(1), actions = List<Action>()
  for _ in 0..3000 { actions.push(choices[rng.below(choices.size)]) }
  expect_agreement(actions, Setup {
    limit: each(4, 20),
    counts_bytes: each(false, true),
    merges_backspace,
  })
}

test "it agrees with the model in every short stretch of a gesture" {
  setup = Setup { limit: 2, counts_bytes: true, merges_backspace: false }
  write: Action = :change(:write(:b))

  // The save is either where the gesture begins, or among the redo steps.
  before = each<List<Action>>([write, :save], [write, :end_run, write, :save, :undo])
  so_far = each<List<Action>>([:begin], [:begin, write, :begin, write])
  expect_agreement_in_short_sessions(gesture_actions, setup, before + so_far, [:commit, :commit])
}

test "it agrees with the model in a long session with gestures" {
  // Gestures end more often than they begin, so that the session keeps coming back to its steps.
  choices = common_actions + shrinking_actions + gesture_actions + [:begin, :commit, :commit]
  var rng = random.new(1), actions = List<Action>()
  for _ in 0..3000 { actions.push(choices[rng.below(choices.size)]) }
  expect_agreement(actions, Setup {
    limit: each(1, 4, 20),
    counts_bytes: each(false, true),
    merges_backspace: each(false, true),
  })
}

test "it agrees with the model in every short session that changes the limit" {
  setup = Setup { limit: 5, counts_bytes: each(false, true), merges_backspace: true }
  choices = limit_actions + [:change(:write(:b)), :change(:erase(:b)), :undo, :redo]

  // Steps of 1, 0, 2 and 2 bytes, with a save in their middle and a run open on the last.
  steps: List<Action> = [
    :change(:write(:a)),
    :end_run,
    :change(:write(:empty)),
    :save,
    :change(:write(:ab)),
    :end_run,
    :change(:write(:ab)),
  ]

  undos = List<Action>.filled(each(0, 3), :undo)
  expect_agreement_in_short_sessions(choices, setup, steps + undos)
}

test "it agrees with the model on every lower limit, from every position among four steps" {
  setup = Setup { limit: no_limit, counts_bytes: true, merges_backspace: false }
  undos = List<Action>.filled(each(0..=4), :undo)
  limit: Limit = each(1, 2, 3, 4, 5)

  // Steps of 0, 1, 2 and 4 bytes.
  write_ab = Line { work: :change(:write(:ab)), is_caught: false }
  steps: List<Action> = [
    :group([Line { work: :change(:write(:empty)), is_caught: false }]),
    :group([write_a]),
    :group([write_ab]),
    :group([write_ab, write_ab]),
  ]

  expect_agreement_in_short_sessions(steps, setup, ending: undos + [:set_limit(limit)])
}

test "it agrees with the model in a long session that changes the limit" {
  // Undo is common, so that the limit often changes with steps on both sides of the position.
  choices = common_actions
    + shrinking_actions
    + gesture_actions
    + limit_actions
    + [:commit, :commit, :undo, :undo, :set_limit(20)]
  var rng = random.new(1), actions = List<Action>()
  for _ in 0..3000 { actions.push(choices[rng.below(choices.size)]) }
  expect_agreement(actions, Setup {
    limit: no_limit,
    counts_bytes: each(false, true),
    merges_backspace: each(false, true),
  })
}
