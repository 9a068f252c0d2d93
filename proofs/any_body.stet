// A group's body that stands for any program's.
//
// A claim is only proved for the closures that the package itself passes. But all that a body can
// do to its Group is call `perform` and `group`, so each run of one is some Body.
import ../undo_history { Group, Refused }
import ./any_rules {
  AnyRules, Command, Reason, State, accepts, after, applied, is_faithful, leads, leads_on, retraces,
  retraces_on,
}

pub type AnyGroup = Group<State, Command, Reason>

// What a body does from here on. If a call fails, the body either catches that and goes on with the
// rest, or fails too.
pub type Body = finish | give_up | perform(Command, OnFailure, Body) | inner(Body, OnFailure, Body)

pub type OnFailure = carry_on | stop

// A failure of the body's own.
pub type GaveUp {}

// The commands that a group with this body should keep, or none if it should fail.
pub spec fn kept_by(body: Body, rules: AnyRules, state: State) -> List<Command>? {
  match body {
    :finish => []
    :give_up => none
    // A refusal fails the group, whether or not it's caught.
    :perform(command, _, rest) => if accepts(rules, state, command) {
      [command] + try kept_by(rest, rules, applied(rules, state, command))
    } else {
      none
    }
    :inner(inner, on_failure, rest) => match kept_by(inner, rules, state) {
      some(commands) => commands + try kept_by(rest, rules, after(rules, state, commands))
      none => if on_failure is :carry_on { kept_by(rest, rules, state) } else { none }
    }
  }
}

// Each command that a group keeps was accepted, so it can be reversed.
pub proof fn kept_retraces(body: Body, rules: AnyRules, state: State) {
  require is_faithful(rules)

  claim if kept_by(body, rules, state) is some(commands) { retraces(rules, state, commands) }

  match body {
    :finish | :give_up => {}
    :perform(command, _, rest) => {
      next = applied(rules, state, command)
      kept_retraces(rest, rules, next)
      if accepts(rules, state, command) and kept_by(rest, rules, next) is some(later) {
        retraces_on(rules, state, [command], later)
      }
    }
    :inner(inner, _, rest) => {
      kept_retraces(inner, rules, state)
      kept_retraces(rest, rules, state)
      if kept_by(inner, rules, state) is some(commands) {
        next = after(rules, state, commands)
        kept_retraces(rest, rules, next)
        if kept_by(rest, rules, next) is some(later) { retraces_on(rules, state, commands, later) }
      }
    }
  }
}

// Whether a group has only gained commands, and those are all that has changed its state.
spec fn follows(now: AnyGroup, was: AnyGroup) -> Bool {
  opaque

  identical(now.rules, was.rules)
    and was.commands.is_prefix_of(now.commands)
    and leads(was.rules, was.state(), now.commands[was.commands.size..], now.state())
}

proof fn follows_through(now: AnyGroup, middle: AnyGroup, was: AnyGroup) {
  about follows(now, middle), follows(middle, was)

  require follows(now, middle), follows(middle, was)

  claim follows(now, was)

  first = middle.commands[was.commands.size..]
  second = now.commands[middle.commands.size..]
  leads_on(was.rules, was.state(), first, middle.state(), second, now.state())
}

// Makes the body's calls on a real Group.
pub fn run(edit group: AnyGroup, body: Body) fails Refused<Reason> | GaveUp {
  spec was = old group
  spec start = was.commands.size

  claim identical(group.rules, was.rules) and was.commands.is_prefix_of(group.commands)
  claim if was.refusal is not none { group.refusal is not none }
  claim if is_faithful(was.rules) { follows(group, was) }
  claim if is_faithful(was.rules) and was.refusal is none {
    if succeeds and group.refusal is none {
      kept_by(body, was.rules, was.state()) == some(group.commands[start..])
    } else {
      kept_by(body, was.rules, was.state()) is none
    }
  }

  match body {
    :finish => {}
    :give_up => fail GaveUp {}
    :perform(command, on_failure, rest) => {
      group.perform(command) catch problem {
        if on_failure is :stop { fail problem }
      }

      prove if is_faithful(was.rules) { follows(group, was) }
      run(edit group, rest)
    }
    :inner(inner, on_failure, rest) => {
      group.group((edit nested) => run(edit nested, inner)) catch problem {
        if on_failure is :stop { fail problem }
      }

      prove if is_faithful(was.rules) { follows(group, was) }
      run(edit group, rest)
    }
  }
}
