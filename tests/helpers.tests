// Sets up and inspects the editor's histories, for the other tests. Unless a test names other
// rules, it gets the plain ones.
import undo_history { Limit, no_limit }
import /fixtures/editor { EditRules, Notepad, plain }

// Returns a history in which each of these has been written, with the run left open.
pub fn after_writing(words: [Str], rules: EditRules = plain(), limit: Limit = no_limit) -> Notepad {
  var pad = Notepad.new("", rules, limit)
  for word in words { pad.perform(:write(word)) }
  pad
}

// Returns a history in which each of these has been written as a step of its own.
pub fn after_steps(words: [Str], rules: EditRules = plain(), limit: Limit = no_limit) -> Notepad {
  var pad = Notepad.new("", rules, limit)
  for word in words {
    pad.perform(:write(word))
    pad.end_run()
  }

  pad
}

// The text at each position that undo and redo can reach, oldest first.
pub fn versions(pad: Notepad) -> List<Text> {
  var walker = copy pad
  while walker.undo() {}
  var texts: List<Text> = [walker.state()]
  while walker.redo() { texts.push(walker.state()) }
  texts
}

// The text at each reachable position that's reported as clean.
pub fn clean_versions(pad: Notepad) -> List<Text> {
  var walker = copy pad, texts = List<Text>()
  while walker.undo() {}
  loop {
    if walker.is_clean() { texts.push(walker.state()) }
    if not walker.redo() { return texts }
  }
}
