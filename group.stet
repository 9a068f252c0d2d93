// What a group's body works on. `History.group` makes one, and turns its commands into a step.

part of undo_history

// A step that's still being made. A group's body gets this in place of the History, so it has no
// way to undo, redo or save in the middle of a step.
//
// A body that overwrote its Group would change the state behind undo's back. So a Group is unique,
// which rules out a copy, and it borrows from its History, which rules out a swap with another's.
pub unique type Group<State: Owned, Command: Owned, Reason: Owned + Copy = Text> {
  internal readonly rules: read Rules<State, Command, Reason>,
  current: Box<State>,
  // What the open groups have applied so far, oldest first.
  internal readonly commands: List<Command> = [],
  // Why the innermost open group is bound to fail, even if its body catches the failure.
  internal readonly refusal: Reason? = none,
}

// Lends the state, with the group's commands so far applied to it.
pub fn Group.state(self) -> read State { @current.value }

// Applies a command as part of this group. Once one has been refused, so is every later one, for
// the same reason.
pub fn Group.perform(edit self, take command: Command) fails Refused<Reason> {
  if @refusal is none { @refusal = @rules.check(@current.value, command) }
  @fail_if_refused()
  @rules.apply(edit @current.value, command)
  @commands.push(command)
}

// Runs an inner group, whose commands become part of this one. If it fails, only its own commands
// are reversed, so this group may catch the failure and try something else.
pub fn Group.group<State: Owned, Command: Owned, Reason: Owned + Copy, E>(
  edit self,
  body: fn(edit Group<State, Command, Reason>) fails Refused<Reason> | E,
) fails Refused<Reason> | E {
  @fail_if_refused()
  start = @commands.size
  {
    body(edit self)
    @fail_if_refused()
  } catch problem {
    @roll_back_to(start)
    fail problem
  }
}

fn Group.fail_if_refused(self) fails Refused<Reason> {
  if @refusal is some(reason) { fail Refused { reason } }
}

fn Group.roll_back_to(edit self, start: Size) {
  if start > @commands.size {
    panic("a group's body can't remove the commands before its own")
  }

  @rules.reverse_all(edit @current.value, @commands[start..])
  @commands.truncate(start)
  @refusal = none
}
