// The limit has to bound the memory that a history really holds, and not just its `size()`.
import tasks
import undo_history { Group, History, Limit, Rules }

// The state is a number, and a command adds an amount to it, which is also its size. Commands have
// nothing on the heap, so all the memory that's held is the history's own.
type Tally = History<Int, Size>
type GaveUp {}

const command_bytes = 8
const usual_limit = 4096

// A test fails if it holds this much, which leaves room for a group that's still being made.
const memory_cap = tasks.Limits { memory: 16 * usual_limit * command_bytes }

fn add_on(edit total: Int, amount: Size) { total += amount }
fn take_off(edit total: Int, amount: Size) { total -= amount }
fn add_up(earlier: Size, later: Size) -> Size? { earlier + later }
fn amount_in(amounts: [Size]) -> Size { amounts.sum() }

fn new_tally(limit: Limit = usual_limit) -> Tally {
  Tally.new(0, Rules { apply: add_on, reverse: take_off, merge: add_up, size_of: amount_in }, limit)
}

fn full_tally(limit: Limit) -> Tally {
  var tally = new_tally(limit)
  for _ in 0..limit { add_step(edit tally, :command, 1) }
  tally
}

// The ways to make a step.
type Maker = command | run | group | gesture

fn add_step(edit tally: Tally, maker: Maker, amount: Size) {
  match maker {
    :command => tally.perform(amount)
    :run => for _ in 0..amount { tally.perform(1) }
    :group => tally.group((edit group) => group.perform(amount))
    :gesture => {
      tally.begin_gesture()
      tally.perform(amount)
      tally.commit_gesture()
    }
  }

  tally.end_run()
}

fn add_many(edit group: Group<Int, Size>) {
  for _ in 0..1000 { group.perform(1) }
}

test "a step holds no memory for an inner group that failed" {
  size = tasks.isolated(limits: memory_cap, () => {
    var tally = new_tally()
    for _ in 0..500 {
      tally.group((edit outer) => {
        outer.group((edit inner) => {
          add_many(edit inner)
          fail GaveUp {}
        }) catch _ {
          outer.perform(1)
        }
      })
    }

    tally.size()
  })

  expect size == 500
}

fn add_and_cancel(edit tally: Tally) {
  tally.begin_gesture()
  tally.group((edit group) => add_many(edit group))
  tally.cancel_gesture()
}

test "a step holds no memory for an inner gesture that was cancelled" {
  size = tasks.isolated(limits: memory_cap, () => {
    var tally = new_tally()
    for _ in 0..500 {
      tally.begin_gesture()
      add_and_cancel(edit tally)
      tally.perform(1)
      tally.commit_gesture()
    }

    tally.size()
  })

  expect size == 500
}

test "a history holds no memory for a gesture that has ended with no step" {
  is_nested = each(false, true)
  count = tasks.isolated(limits: memory_cap, () => {
    var tallies = List.filled_by(500, _ => new_tally())
    for edit tally in tallies {
      if is_nested { tally.begin_gesture() }
      add_and_cancel(edit tally)
      tally.commit_gesture()
    }

    tallies.sum(tally => tally.state())
  })

  expect count == 0
}

// One line of a group's body. An inner group's failure is always caught.
type Line = one | many | give_up | inner(List<Line>)

// Small and large work, which is kept or given up at each depth.
const sample_lines: List<Line> = [
  :one,
  :many,
  :give_up,
  :inner([:many]),
  :inner([:many, :give_up]),
  :inner([:inner([:many]), :give_up]),
  :inner([:inner([:many, :give_up]), :one]),
]

type NextCall = perform | undo | undo_and_redo | save

fn run_lines(edit group: Group<Int, Size>, lines: [Line]) {
  for line in lines {
    match line {
      :one => group.perform(1)
      :many => add_many(edit group)
      :give_up => fail GaveUp {}
      :inner(inner) => group.group((edit nested) => run_lines(edit nested, inner)) catch _ {}
    }
  }
}

test "memory stays in proportion to the limit, whatever is done over and over" {
  body = [each(sample_lines), each(sample_lines)]
  next_call = each(NextCall.all)
  size = tasks.isolated(limits: memory_cap, () => {
    var tally = new_tally()

    // If each round held on to one large group, they'd be well over the cap.
    for _ in 0..100 {
      tally.group((edit group) => run_lines(edit group, body)) catch _ {}
      match next_call {
        :perform => add_step(edit tally, :command, 1)
        :undo => tally.undo()
        :undo_and_redo => if tally.undo() { tally.redo() }
        :save => tally.mark_saved()
      }
    }

    tally.size()
  })

  expect size <= usual_limit
}

test "a million steps leave no memory behind when a new step replaces them" {
  is_undone = each(true, false)
  counts = tasks.isolated(limits: tasks.Limits { memory: 100 << 20 }, () => {
    var tally = full_tally(1_000_000)
    if is_undone {
      while tally.undo() {}
    }

    tally.perform(if is_undone { 1 } else { 1_000_000 })

    // This only fits if the history holds under 10 MB.
    ballast = List.filled(90 << 20, u8(1))
    (tally.undo_count(), tally.redo_count(), ballast.last())
  })

  expect counts == (1, 0, 1)
}

// The ways in which steps can go. A new step discards them or pushes them out, and a lower limit
// cuts them off.
type Loss =
  | discarded_at_once
  | discarded_slowly
  | pushed_out_at_once
  | pushed_out_slowly
  | cut_at_once
  | cut_slowly
  | cut_from_redo_steps

// Brings a full tally down to this many steps. Any new ones are made by the maker.
fn lose_steps(edit tally: Tally, loss: Loss, maker: Maker, left: Limit) {
  limit = tally.limit()
  match loss {
    :discarded_at_once => {
      while tally.undo_count() >= left { tally.undo() }
      add_step(edit tally, maker, 1)
    }
    :discarded_slowly => while tally.undo_count() > left {
      for _ in 0..2 { tally.undo() }
      add_step(edit tally, maker, 1)
    }
    :pushed_out_at_once => add_step(edit tally, maker, limit - left + 1)
    :pushed_out_slowly => for _ in 0..left { add_step(edit tally, maker, limit / left) }
    :cut_at_once => tally.set_limit(left)
    :cut_slowly => while tally.undo_count() > left { tally.set_limit(tally.size() - 1) }
    :cut_from_redo_steps => {
      while tally.undo() {}
      tally.set_limit(left)
    }
  }
}

test "however steps go, the memory that's held is in proportion to those that are left" {
  (loss, maker, left) = (each(Loss.all), each(Maker.all), each(1, 100))
  limit = 2000

  // There's room for one full history, and for twice what each step that's left needs. If each
  // history held on to 8 bytes for a step that's gone, they'd be over the cap.
  history_count = 100
  cap = 600_000 + history_count * left * 150
  totals = tasks.isolated(limits: tasks.Limits { memory: cap }, () => {
    tallies = List.filled_by(history_count, _ => {
      var tally = full_tally(limit)
      lose_steps(edit tally, loss, maker, left)
      tally
    })

    tallies.map(tally => (tally.undo_count() + tally.redo_count(), tally.size()))
  })

  size = if loss is :pushed_out_at_once | :pushed_out_slowly { limit } else { left }
  expect totals.all(total => total == (left, size))
}
