// The gestures that are open, and the commands that they hold. Like a Timeline, this only keeps the
// books, and never sees the state.

pub type Gestures<Command: Owned> {
  // What the open gestures have applied so far, oldest first. They share one list, so committing an
  // inner one moves nothing.
  pub readonly commands: List<Command> = [],
  // How many of the commands came before each open gesture, from the outermost to the innermost.
  pub readonly starts: List<Size> = [],
}

pub fn Gestures.new() -> Gestures<Command> { Gestures {} }

pub fn Gestures.is_open(self) -> Bool { not @starts.is_empty() }

pub fn Gestures.begin(edit self) { @starts.push(@commands.size) }

pub fn Gestures.add(edit self, take command: Command) {
  require @is_open()

  @commands.push(command)
}

pub fn Gestures.add_group(edit self, take commands: List<Command>) {
  require @is_open()

  @commands.append(commands)
}

// Closes the innermost gesture. Returns the commands that now make a step, which is none of them
// unless it was the outermost.
pub fn Gestures.commit(edit self) -> List<Command> {
  require @is_open()

  @starts.pop()
  if @is_open() { return [] }
  replace(edit self, Gestures.new()).commands
}

// Closes the innermost gesture. Returns its commands, for the caller to reverse.
pub fn Gestures.cancel(edit self) -> List<Command> {
  require @is_open()

  start = @starts.remove(@starts.size - 1)
  if @is_open() { return @commands.split_off(start) }
  replace(edit self, Gestures.new()).commands
}
