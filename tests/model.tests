// A model of a History, which keeps a whole copy of each version of the text. It never reverses or
// merges a command, and knows its saved version by a serial number.
import undo_history { Limit }
import /fixtures/editor { Edit, bytes_in }

// With so few words, an erase is often accepted and often refused. The empty one makes steps
// that have no bytes.
pub table Word | text: Str {
  empty        | ""
  a            | "a"
  b            | "b"
  ab           | "ab"
}

pub type Change = write(Word) | erase(Word)

// One line of a group's body, which may catch that line's failure and carry on.
pub data Line { work: Work, is_caught: Bool }
pub type Work = change(Change) | inner(List<Line>) | give_up

pub type Action =
  | change(Change)
  | group(List<Line>)
  | undo
  | redo
  | save
  | forget_save
  | end_run
  | begin
  | commit
  | cancel
  | set_limit(Limit)

pub data Setup { limit: Limit, counts_bytes: Bool, merges_backspace: Bool }

// The commands are those of the step that led to this version.
pub data Version { serial: Int, text: Text, commands: List<Edit> }

pub data Model {
  setup: Setup,
  past: List<Version> = [],
  now: Version = Version { serial: 0, text: "", commands: [] },
  future: List<Version> = [],
  // Where each open gesture has got to, and by which commands of its own. The innermost is last.
  drafts: List<Version> = [],
  last_serial: Int = 0,
  saved_serial: Int? = 0,
  is_typing: Bool = false,
  // In a gesture, the text from before the latest run.
  run_start: Text = "",
}

// A text, and the commands that made it.
data Outcome { text: Text, commands: List<Edit> }

fn after_change(from: Outcome, change: Change) -> Outcome? {
  text = match change {
    :write(word) => from.text + word.text
    :erase(word) => copy try from.text.strip_suffix(word.text)
  }

  Outcome { text, commands: from.commands + [command_for(change)] }
}

fn after_group(from: Outcome, lines: [Line]) -> Outcome? {
  var outcome = from
  for line in lines {
    match line.work {
      :change(change) => outcome = try after_change(outcome, change)
      :inner(inner) => match after_group(outcome, inner) {
        some(next) => outcome = next
        none => if not line.is_caught { return none }
      }
      :give_up => if not line.is_caught { return none }
    }
  }

  outcome
}

pub fn Model.shown(self) -> Version { @drafts.last() else @now }
pub fn Model.all(self) -> List<Version> { @past + [@now] + @future }
pub fn Model.size(self) -> Int { @all()[1..].sum(version => @size_of(version.commands)) }

fn Model.size_of(self, step: [Edit]) -> Int {
  if @setup.counts_bytes { bytes_in(step) } else { 1 }
}

fn Model.add(edit self, outcome: Outcome, is_typing: Bool) {
  @last_serial += 1
  @keep(Version { serial: @last_serial, text: outcome.text, commands: outcome.commands })
  @is_typing = is_typing
}

// Makes this version part of the innermost gesture, or else a step.
fn Model.keep(edit self, version: Version) {
  if @drafts.pop() is some(draft) {
    @drafts.push(Version { ..version, commands: draft.commands + version.commands })
    return
  }

  @past.push(@now)
  @now = version
  @future.clear()
  while @size() > @setup.limit and @past.size > 1 { _ = @past.remove(0) }
}

// Whether the steps that led to these versions are within the limit.
fn Model.has_room_for(self, ends: [Version]) -> Bool {
  ends.sum(version => @size_of(version.commands)) <= @setup.limit
}

fn Model.cut_to_fit(edit self) {
  does_undo_fit = not @past.is_empty() and @has_room_for([@now])
  does_redo_fit = not @future.is_empty() and @has_room_for(@future[..1])
  if does_undo_fit or does_redo_fit {
    while not @has_room_for(@future) { @future.pop() }
    while @size() > @setup.limit { _ = @past.remove(0) }
  } else if @past.is_empty() {
    @future.truncate(1)
  } else {
    @future.clear()
    @past.remove_range(0, @past.size - 1)
  }
}

// If this change joins a run of typing, returns the one command that writes all that the run added.
fn Model.whole_run(self, change: Change, text: Str) -> Edit? {
  if not @is_typing or (change is :erase(_) and not @setup.merges_backspace) { return none }
  if not @drafts.is_empty() { return :write(try text.strip_prefix(@run_start)) }
  run: Edit = :write(try text.strip_prefix(@past[@past.size - 1].text))
  if @size_of([run]) <= @setup.limit { run } else { none }
}

// Returns false if the action failed, or there was nothing for it to do.
pub fn Model.act(edit self, action: Action) -> Bool {
  if action is :undo | :redo | :set_limit(_) and not @drafts.is_empty() { return false }
  start = Outcome { text: @shown().text, commands: [] }
  match action {
    :change(change) => {
      outcome = after_change(start, change) else return false
      if @whole_run(change, outcome.text) is some(run) {
        if edit @drafts.last() is some(draft) {
          draft.commands.pop()
        } else {
          @now = @past.remove(@past.size - 1)
        }

        @add(Outcome { text: outcome.text, commands: [run] }, true)
      } else {
        @run_start = start.text
        @add(outcome, change is :write(_))
      }
    }
    :group(lines) => {
      outcome = after_group(start, lines) else return false
      if not outcome.commands.is_empty() { @add(outcome, false) }
    }
    :undo => {
      earlier = @past.pop() else return false
      @future.insert(0, replace(edit @now, earlier))
    }
    :redo => {
      if @future.is_empty() { return false }
      later = @future.remove(0)
      @past.push(replace(edit @now, later))
    }
    :save => @saved_serial = @shown().serial
    :forget_save => @saved_serial = none
    :end_run => {}
    :begin => @drafts.push(Version { ..@shown(), commands: [] })
    :commit => {
      draft = @drafts.pop() else return false
      if not draft.commands.is_empty() { @keep(draft) }
    }
    :cancel => if @drafts.pop() is none { return false }
    :set_limit(limit) => {
      @setup.limit = limit
      @cut_to_fit()
    }
  }

  if action is :undo | :redo | :save | :end_run | :begin | :commit | :cancel { @is_typing = false }
  true
}

pub fn command_for(change: Change) -> Edit {
  match change {
    :write(word) => :write(word.text)
    :erase(word) => :erase(word.text)
  }
}
