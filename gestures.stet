// The gestures that are open, and the commands that they hold. Like a Timeline, this only keeps the
// books, and never sees the state.

pub type Gestures<Command: Owned> {
  // What the open gestures have applied so far, oldest first. They share one list, so committing an
  // inner one moves nothing.
  pub readonly commands: List<Command> = [],
  // How many of the commands came before each open gesture, from the outermost to the innermost.
  pub readonly starts: List<Size> = [],
  // Whether the next command may be merged into the newest one.
  pub readonly is_run_open: Bool = false,
  // How many of the commands came before the last save. The saved point is this far past the
  // timeline's marker.
  pub readonly saved_count: Size = 0,
}

pub fn Gestures.new() -> Gestures<Command> { Gestures {} }

pub fn Gestures.is_open(self) -> Bool { not @starts.is_empty() }

pub fn Gestures.begin(edit self) {
  @end_run()
  @starts.push(@commands.size)
}

pub fn Gestures.add(edit self, take command: Command) {
  require @is_open()

  @commands.push(command)
  @is_run_open = true
}

// Replaces the newest command with one that also does the run's next.
pub fn Gestures.extend_run(edit self, take command: Command) {
  require @is_run_open

  @commands[@commands.size - 1] = command
}

pub fn Gestures.end_run(edit self) { @is_run_open = false }

pub fn Gestures.add_group(edit self, take commands: List<Command>) {
  require @is_open()

  @end_run()
  @commands.append(commands)
}

// Closes the innermost gesture. Returns the commands that now make a step, which is none of them
// unless it was the outermost.
pub fn Gestures.commit(edit self) -> List<Command> {
  require @is_open()

  @end_run()
  @starts.pop()
  if @is_open() { return [] }
  replace(edit self, Gestures.new()).commands
}

// Closes the innermost gesture. Returns its commands, for the caller to reverse.
pub fn Gestures.cancel(edit self) -> List<Command> {
  require @is_open()

  @end_run()
  start = @starts.remove(@starts.size - 1)
  if @saved_count > start { @saved_count = 0 }
  if @is_open() { return @commands.split_off(start) }
  replace(edit self, Gestures.new()).commands
}

pub fn Gestures.mark_saved(edit self) {
  @end_run()
  @saved_count = @commands.size
}
