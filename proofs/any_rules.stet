// Rules that stand for any program's, and what it means for them to be faithful.
//
// A claim is only proved for the functions that the package itself gives a History. With just the
// defaults, nothing would be refused or merged. These rules look their answers up in tables that
// may hold anything, so the proofs cover every way of applying, reversing, refusing, merging and
// measuring. A History never looks inside a state or a command, so a number can stand for each.
import ../undo_history { Rules }

pub type State = u64
pub type Command = u64
pub type Reason = u64
pub type AnyRules = Rules<State, Command, Reason>

pub type Table = Map<(u64, u64), u64>
pub type Sizes = Map<List<Command>, Size>

fn look_up(first: u64, second: u64, answers: Table) -> u64? { answers.get((first, second)) }

fn change(edit state: State, command: Command, answers: Table) {
  state = look_up(state, command, answers) else state
}

fn measure(commands: [Command], sizes: Sizes) -> Size { sizes.get(commands) else 1 }

pub fn any_rules(tables: [Table; 4], sizes: Sizes) -> AnyRules {
  Rules {
    apply: change(_, _, tables[0]),
    reverse: change(_, _, tables[1]),
    check: look_up(_, _, tables[2]),
    merge: look_up(_, _, tables[3]),
    size_of: measure(_, sizes),
  }
}

// A claim can't edit anything, so it calls `apply` and `reverse` on a copy.
pub fn applied(rules: AnyRules, state: State, command: Command) -> State {
  var next = state
  rules.apply(edit next, command)
  next
}

pub fn reversed(rules: AnyRules, state: State, command: Command) -> State {
  var next = state
  rules.reverse(edit next, command)
  next
}

pub spec fn accepts(rules: AnyRules, state: State, command: Command) -> Bool {
  rules.check(state, command) is none
}

// Whether this command takes one state to the other, and reversing it comes back.
pub spec fn links(rules: AnyRules, from: State, command: Command, to: State) -> Bool {
  applied(rules, from, command) == to and reversed(rules, to, command) == from
}

// What SPEC.md asks of a program: its reversals and merges are faithful.
pub spec fn is_faithful(rules: AnyRules) -> Bool {
  reverses_faithfully(rules) and merges_faithfully(rules)
}

// Reversing a command that `check` accepted puts back what was there.
spec fn reverses_faithfully(rules: AnyRules) -> Bool {
  every state: State {
    every command: Command {
      if accepts(rules, state, command) {
        reversed(rules, applied(rules, state, command), command) == state
      }
    }
  }
}

// A merged command does what its two parts do, and can be reversed as they could.
spec fn merges_faithfully(rules: AnyRules) -> Bool {
  every start: State {
    every earlier: Command {
      every later: Command {
        if rules.merge(earlier, later) is some(both)
            and links(rules, start, earlier, applied(rules, start, earlier))
            and accepts(rules, applied(rules, start, earlier), later) {
          links(rules, start, both, applied(rules, applied(rules, start, earlier), later))
        }
      }
    }
  }
}

// Rules that change the state, refuse and merge can be faithful, so the claims that suppose it
// aren't empty. These are a counter's.
pub proof fn counting_is_faithful() { claim is_faithful(counting()) }

pub fn counting() -> AnyRules {
  Rules { apply: add, reverse: subtract, check: refuse_overflow, merge: add_up }
}

fn add(edit total: State, amount: Command) { total +%= amount }
fn subtract(edit total: State, amount: Command) { total -%= amount }
fn add_up(earlier: Command, later: Command) -> Command? { earlier +% later }

fn refuse_overflow(total: State, amount: Command) -> Reason? {
  if total.checked_add(amount) is none { amount } else { none }
}

// The state after applying these commands, from the first to the last.
pub spec fn after(rules: AnyRules, state: State, commands: [Command]) -> State {
  last = commands.last() else return state
  applied(rules, after(rules, state, commands[..commands.size - 1]), last)
}

// The state after reversing these commands, from the last to the first.
pub spec fn before(rules: AnyRules, state: State, commands: [Command]) -> State {
  first = commands.first() else return state
  reversed(rules, before(rules, state, commands[1..]), first)
}

// Whether these commands take one state to the other, and reversing them comes back.
pub spec fn leads(rules: AnyRules, from: State, commands: [Command], to: State) -> Bool {
  after(rules, from, commands) == to and before(rules, to, commands) == from
}

pub proof fn leads_on(
  rules: AnyRules,
  from: State,
  first: [Command],
  middle: State,
  second: [Command],
  to: State,
) {
  require leads(rules, from, first, middle), leads(rules, middle, second, to)

  claim leads(rules, from, first + second, to)

  before_both(rules, to, first, second)
}

proof fn before_both(rules: AnyRules, state: State, first: [Command], second: [Command]) {
  claim before(rules, state, first + second) == before(rules, before(rules, state, second), first)
}

// Whether each of these commands, applied in turn, can be reversed. That says more than `leads`,
// which only covers reversing them all.
pub spec fn retraces(rules: AnyRules, from: State, commands: [Command]) -> Bool {
  last = commands.last() else return true
  earlier = commands[..commands.size - 1]
  retraces(rules, from, earlier)
    and links(rules, after(rules, from, earlier), last, after(rules, from, commands))
}

pub proof fn retraces_on(rules: AnyRules, from: State, first: [Command], second: [Command]) {
  require retraces(rules, from, first), retraces(rules, after(rules, from, first), second)

  claim retraces(rules, from, first + second)
  claim after(rules, from, first + second) == after(rules, after(rules, from, first), second)

  if second.size > 0 { retraces_on(rules, from, first, second[..second.size - 1]) }
}

// Reversing all but the first few comes back to where those had led.
pub proof fn retraces_to(rules: AnyRules, from: State, commands: [Command], count: Int) {
  require retraces(rules, from, commands), 0 <= count <= commands.size

  claim retraces(rules, from, commands[..count])
  claim before(rules, after(rules, from, commands), commands[count..])
    == after(rules, from, commands[..count])

  if count < commands.size {
    last = commands.size - 1
    retraces_to(rules, from, commands[..last], count)
    before_both(rules, after(rules, from, commands), commands[count..last], commands[last..])
  }
}

// The package's two loops over commands work out `after` and `before`. That can't be claimed where
// they're written, since a claim there couldn't copy the state.
pub proof fn apply_all_gives_after(rules: AnyRules, state: State, commands: [Command]) {
  about after(rules, state, commands)
  claim all_applied(rules, state, commands) == after(rules, state, commands)
}

pub proof fn reverse_all_gives_before(rules: AnyRules, state: State, commands: [Command]) {
  about before(rules, state, commands)
  claim all_reversed(rules, state, commands) == before(rules, state, commands)
}

fn all_applied(rules: AnyRules, state: State, commands: [Command]) -> State {
  var next = state
  rules.apply_all(edit next, commands)
  next
}

fn all_reversed(rules: AnyRules, state: State, commands: [Command]) -> State {
  var next = state
  rules.reverse_all(edit next, commands)
  next
}
