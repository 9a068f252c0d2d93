// Compares a History with a model that keeps a whole copy of each version of the text. The model
// never reverses or merges a command, and knows its saved version by a serial number.
import random
import undo_history { Group, Limit, Rules }
import ./notepad { Edit, Notepad, Problem, bytes_in, clean_versions, merging, versions }

// With so few words, an erase is often accepted and often refused.
type Word = a | b | ab
type Change = write(Word) | erase(Word)

// One line of a group's body, which may catch that line's failure and carry on.
data Line { work: Work, is_caught: Bool }
type Work = change(Change) | inner(List<Line>) | give_up

type Action = change(Change) | group(List<Line>) | undo | redo | save | forget_save | end_run
type GaveUp {}

// The size is that of the step that led to this version.
data Version { serial: Int, text: Text, size: Int }

type Model {
  limit: Int,
  counts_bytes: Bool,
  past: List<Version> = [],
  now: Version = Version { serial: 0, text: "", size: 0 },
  future: List<Version> = [],
  last_serial: Int = 0,
  saved_serial: Int? = 0,
  is_typing: Bool = false,
}

// A text, and the bytes in the commands that made it.
data Outcome { text: Text, bytes: Int }

fn after_change(from: Outcome, change: Change) -> Outcome? {
  match change {
    :write(word) => Outcome { text: from.text + word.name, bytes: from.bytes + word.name.size }
    :erase(word) => Outcome {
      text: try from.text.strip_suffix(word.name),
      bytes: from.bytes + word.name.size,
    }
  }
}

fn after_group(from: Outcome, lines: [Line]) -> Outcome? {
  var outcome = from
  for line in lines {
    match line.work {
      :change(change) => outcome = try after_change(outcome, change)
      :inner(inner) => match after_group(outcome, inner) {
        some(next) => outcome = next
        none => if not line.is_caught { return none }
      }
      :give_up => if not line.is_caught { return none }
    }
  }

  outcome
}

fn Model.all(self) -> List<Version> { @past + [@now] + @future }
fn Model.size(self) -> Int { @all()[1..].sum(version => version.size) }

fn Model.add(edit self, outcome: Outcome, is_typing: Bool) {
  size = if @counts_bytes { outcome.bytes } else { 1 }
  joined_size = if @counts_bytes { @now.size + size } else { 1 }
  joins = @is_typing and is_typing and joined_size <= @limit
  if not joins { @past.push(@now) }
  @last_serial += 1
  @now = Version {
    serial: @last_serial,
    text: outcome.text,
    size: if joins { joined_size } else { size },
  }

  @future.clear()
  @is_typing = is_typing
  while @size() > @limit and @past.size > 1 { _ = @past.remove(0) }
}

// Returns false if the action failed, or there was nothing to undo or redo.
fn Model.act(edit self, action: Action) -> Bool {
  start = Outcome { text: @now.text, bytes: 0 }
  match action {
    :change(change) => {
      outcome = after_change(start, change) else return false
      @add(outcome, change is :write(_))
    }
    :group(lines) => {
      outcome = after_group(start, lines) else return false
      if outcome.bytes > 0 { @add(outcome, false) }
    }
    :undo => {
      earlier = @past.pop() else return false
      @future.insert(0, replace(edit @now, earlier))
    }
    :redo => {
      if @future.is_empty() { return false }
      later = @future.remove(0)
      @past.push(replace(edit @now, later))
    }
    :save => @saved_serial = @now.serial
    :forget_save => @saved_serial = none
    :end_run => {}
  }

  if action is :undo | :redo | :save | :end_run { @is_typing = false }
  true
}

fn command_for(change: Change) -> Edit {
  match change {
    :write(word) => :write(word.name)
    :erase(word) => :erase(word.name)
  }
}

fn run_lines(edit group: Group<Text, Edit, Problem>, lines: [Line]) {
  for line in lines {
    match line.work {
      :change(change) => group.perform(command_for(change)) catch problem {
        if not line.is_caught { fail problem }
      }
      :inner(inner) => group.group((edit nested) => run_lines(edit nested, inner)) catch problem {
        if not line.is_caught { fail problem }
      }
      :give_up => if not line.is_caught { fail GaveUp {} }
    }
  }
}

fn act(edit pad: Notepad, action: Action) -> Bool {
  match action {
    :change(change) => pad.perform(command_for(change)) catch _ { return false }
    :group(lines) => pad.group((edit group) => run_lines(edit group, lines)) catch _ {
      return false
    }
    :undo => return pad.undo()
    :redo => return pad.redo()
    :save => pad.mark_saved()
    :forget_save => pad.forget_saved()
    :end_run => pad.end_run()
  }

  true
}

fn expect_agreement(actions: [Action], limit: Limit, counts_bytes: Bool) {
  rules = if counts_bytes { Rules { ..merging(), size_of: bytes_in } } else { merging() }
  var pad = Notepad.new("", rules, limit), model = Model { limit, counts_bytes }
  for action in actions {
    expect act(edit pad, action) == model.act(action)
    expect pad.state() == model.now.text
    expect pad.undo_count() == model.past.size and pad.redo_count() == model.future.size
    expect pad.size() == model.size()
    expect pad.is_clean() == (model.saved_serial == model.now.serial)
    expect versions(pad) == model.all().map(version => version.text)
    saved = model.all().filter(version => model.saved_serial == version.serial)
    expect clean_versions(pad) == saved.map(version => version.text)
  }
}

test "it agrees with the model" (actions: List<Action>, limit: Limit, counts_bytes: Bool) {
  expect_agreement(actions, limit, counts_bytes)
}

const write_a = Line { work: :change(:write(:a)), is_caught: false }
const erase_b = Line { work: :change(:erase(:b)), is_caught: false }

const common_actions: List<Action> = [
  :change(:write(:b)),
  :change(:erase(:b)),
  :group([erase_b, write_a]),
  :group([write_a, erase_b]),  // This always fails, after a change.
  :undo,
  :redo,
  :save,
  :end_run,
]

test "it agrees with the model in every short session" {
  limit = each(1, 2, 3)
  counts_bytes = each(false, true)
  choices = common_actions.size
  for session in 0..choices.pow(4) {
    actions = List.filled_by(4, turn => common_actions[session / choices.pow(turn) % choices])
    expect_agreement(actions, limit, counts_bytes)
  }
}

test "it agrees with the model in a long session" {
  var rng = random.new(1), actions = List<Action>()
  for _ in 0..3000 { actions.push(common_actions[rng.below(common_actions.size)]) }
  expect_agreement(actions, each(4, 20), each(false, true))
}
