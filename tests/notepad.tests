// A small text editor for the other tests to use. It only changes the end of its text.
import undo_history { History, Limit, Rules, no_limit }

pub type Edit = write(Text) | erase(Text)
pub type Problem = not_at_end(Text)
pub type Notepad = History<Text, Edit, Problem>

fn apply(edit text: Text, command: Edit) {
  match command {
    :write(added) => text.add(added)
    :erase(removed) => text.truncate(text.size - removed.size)
  }
}

fn take_back(edit text: Text, command: Edit) {
  match command {
    :write(added) => text.truncate(text.size - added.size)
    :erase(removed) => text.add(removed)
  }
}

fn check(text: Text, command: Edit) -> Problem? {
  if command is :erase(removed) and not text.ends_with(removed) { return :not_at_end(removed) }
  none
}

pub fn rules() -> Rules<Text, Edit, Problem> { Rules { apply, reverse: take_back, check } }

fn merge(earlier: Edit, later: Edit) -> Edit? {
  if earlier is :write(start) and later is :write(rest) { :write(start + rest) } else { none }
}

// With these rules, a run of writing is one step.
pub fn merging() -> Rules<Text, Edit, Problem> { Rules { ..rules(), merge } }

fn merge_with_backspace(earlier: Edit, later: Edit) -> Edit? {
  if earlier is :write(typed) and later is :erase(end) {
    return :write(try typed.strip_suffix(end))
  }

  merge(earlier, later)
}

// With these, erasing what a run wrote joins it too, and so makes its step smaller.
pub fn backspacing() -> Rules<Text, Edit, Problem> {
  Rules { ..rules(), merge: merge_with_backspace }
}

// Measures a step by how much text it holds.
pub fn bytes_in(commands: [Edit]) -> Size {
  commands.sum(command => match command {
    :write(text) | :erase(text) => text.size
  })
}

// Returns a history in which each of these has been written.
pub fn after_writing(
  words: [Str],
  with_rules: Rules<Text, Edit, Problem> = rules(),
  limit: Limit = no_limit,
) -> Notepad {
  var pad = Notepad.new("", with_rules, limit)
  for word in words { pad.perform(:write(word)) }
  pad
}

// Returns a history in which each of these has been written as a step of its own.
pub fn after_steps(
  words: [Str],
  with_rules: Rules<Text, Edit, Problem> = merging(),
  limit: Limit = no_limit,
) -> Notepad {
  var pad = Notepad.new("", with_rules, limit)
  for word in words {
    pad.perform(:write(word))
    pad.end_run()
  }

  pad
}

// The text at each position that undo and redo can reach, oldest first.
pub fn versions(pad: Notepad) -> List<Text> {
  var walker = copy pad
  while walker.undo() {}
  var texts: List<Text> = [walker.state()]
  while walker.redo() { texts.push(walker.state()) }
  texts
}

// The text at each reachable position that's reported as clean.
pub fn clean_versions(pad: Notepad) -> List<Text> {
  var walker = copy pad, texts = List<Text>()
  while walker.undo() {}
  loop {
    if walker.is_clean() { texts.push(walker.state()) }
    if not walker.redo() { return texts }
  }
}
