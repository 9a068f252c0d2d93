// The gestures that are open, and the commands that they hold. Like a Timeline, this only keeps the
// books, and never sees the state.

pub type Gestures<Command: Owned> {
  // What the open gestures have applied so far, oldest first. They share one list, so committing an
  // inner one moves nothing.
  pub readonly commands: List<Command> = [],
  // How many of the commands came before each open gesture, from the outermost to the innermost.
  pub readonly starts: List<Size> = [],
}
  // Every command is in the outermost gesture, and each gesture is inside those before it.
  claim if @starts.is_empty() { @commands.is_empty() } else { @starts[0] == 0 }
  claim every inner in 0..@starts.size {
    @starts[inner] <= @commands.size
      and every outer in 0..inner { @starts[outer] <= @starts[inner] }
  }

pub fn Gestures.new() -> Gestures<Command> { Gestures {} }

pub fn Gestures.is_open(self) -> Bool { not @starts.is_empty() }

pub fn Gestures.begin(edit self) { @starts.push(@commands.size) }

pub fn Gestures.add(edit self, take command: Command) {
  require @is_open()

  @commands.push(command)
}

pub fn Gestures.replace_newest(edit self, take command: Command) {
  require @commands.size > 0

  @commands[@commands.size - 1] = command
}

pub fn Gestures.add_group(edit self, take commands: List<Command>) {
  require @is_open()

  @commands.append(commands)
}

// Closes the innermost gesture. Returns the commands that now make a step, which is none of them
// unless it was the outermost.
pub fn Gestures.commit(edit self) -> List<Command> {
  require @is_open()

  if @starts.size == 1 { return @close_outermost() }
  @starts.pop()
  []
}

// Closes the innermost gesture. Returns its commands, for the caller to reverse.
pub fn Gestures.cancel(edit self) -> List<Command> {
  require @is_open()
  claim never panics

  if @starts.size == 1 { return @close_outermost() }
  start = @starts.remove(@starts.size - 1)
  if start > @commands.size { panic("a gesture still has the commands from before it") }
  @commands.split_off(start)
}

// This starts afresh, so that no room is held for a long gesture once it's over.
fn Gestures.close_outermost(edit self) -> List<Command> {
  replace(edit self, Gestures.new()).commands
}

// How many of the commands are from before the innermost gesture.
pub spec fn Gestures.innermost_start(self) -> Int { @starts.last() else 0 }
