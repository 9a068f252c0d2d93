// This file is only here for the proofs, and the package's users can't import it.
//
// A claim is only proved for the functions that the package itself gives a History. With just the
// defaults, nothing would be refused or merged. These rules look their answers up in tables that
// may hold anything, so the proofs cover every way of refusing, merging and measuring.
import ./undo_history { History, Limit, Rules }

pub type Table = Map<(Int, Int), Int>
pub type AnyHistory = History<Int, Int, Int>

fn look_up(first: Int, second: Int, answers: Table) -> Int? { answers.get((first, second)) }

fn change(edit state: Int, command: Int, answers: Table) {
  state = look_up(state, command, answers) else state
}

fn measure(commands: [Int], sizes: Map<List<Int>, Size>) -> Size { sizes.get(commands) else 1 }

pub fn any_history(
  state: Int,
  limit: Limit,
  tables: [Table; 4],
  sizes: Map<List<Int>, Size>,
) -> AnyHistory {
  rules = Rules {
    apply: change(_, _, tables[0]),
    reverse: change(_, _, tables[1]),
    check: look_up(_, _, tables[2]),
    merge: look_up(_, _, tables[3]),
    size_of: measure(_, sizes),
  }

  AnyHistory.new(state, rules, limit)
}

// Runs a group that has an inner group, and may catch failures and carry on.
pub fn any_group(edit history: AnyHistory, outer: [Int], inner: [Int], catches: Bool) {
  history.group((edit group) => {
    for command in outer {
      group.perform(command) catch problem {
        if not catches { fail problem }
      }
    }

    group.group((edit nested) => for command in inner { nested.perform(command) }) catch problem {
      if not catches { fail problem }
    }
  })
}
