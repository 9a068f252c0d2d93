// A limit in bytes has to bound the memory that a history really holds, and not just its `size()`.
import tasks
import undo_history { Group, History, Limit, Rules }

const tile_bytes = 256
const limit_bytes = 1 << 20

// A test fails if it holds this much, which leaves room for a group that's still being made.
const memory_cap = tasks.Limits { memory: 16 * limit_bytes }

// A command with nothing on the heap, so that its step's size is easy to give.
data Tile { pixels: [u8; tile_bytes] = [0; tile_bytes] }

// The state is the number of tiles that have been laid.
type Mosaic = History<Int, Tile>
type GaveUp {}

fn lay(edit count: Int, _tile: Tile) { count += 1 }
fn lift(edit count: Int, _tile: Tile) { count -= 1 }
fn bytes_in(tiles: [Tile]) -> Size { tiles.size * tile_bytes }

fn new_mosaic() -> Mosaic {
  Mosaic.new(0, Rules { apply: lay, reverse: lift, size_of: bytes_in }, limit_bytes)
}

fn lay_many(edit group: Group<Int, Tile>) {
  for _ in 0..1000 { group.perform(Tile {}) }
}

test "a step holds no memory for an inner group that failed" {
  size = tasks.isolated(limits: memory_cap, () => {
    var mosaic = new_mosaic()
    for _ in 0..500 {
      mosaic.group((edit outer) => {
        outer.group((edit inner) => {
          lay_many(edit inner)
          fail GaveUp {}
        }) catch _ {
          outer.perform(Tile {})
        }
      })
    }

    mosaic.size()
  })

  expect size == 500 * tile_bytes
}

fn lay_and_cancel(edit mosaic: Mosaic) {
  mosaic.begin_gesture()
  mosaic.group((edit group) => lay_many(edit group))
  mosaic.cancel_gesture()
}

test "a step holds no memory for an inner gesture that was cancelled" {
  size = tasks.isolated(limits: memory_cap, () => {
    var mosaic = new_mosaic()
    for _ in 0..500 {
      mosaic.begin_gesture()
      lay_and_cancel(edit mosaic)
      mosaic.perform(Tile {})
      mosaic.commit_gesture()
    }

    mosaic.size()
  })

  expect size == 500 * tile_bytes
}

test "a history holds no memory for a gesture that has ended with no step" {
  is_nested = each(false, true)
  count = tasks.isolated(limits: memory_cap, () => {
    var mosaics = List.filled_by(500, _ => new_mosaic())
    for edit mosaic in mosaics {
      if is_nested { mosaic.begin_gesture() }
      lay_and_cancel(edit mosaic)
      mosaic.commit_gesture()
    }

    mosaics.sum(mosaic => mosaic.state())
  })

  expect count == 0
}

// One line of a group's body. An inner group's failure is always caught.
type Line = one | many | give_up | inner(List<Line>)

// Small and large work, which is kept or given up at each depth.
const sample_lines: List<Line> = [
  :one,
  :many,
  :give_up,
  :inner([:many]),
  :inner([:many, :give_up]),
  :inner([:inner([:many]), :give_up]),
  :inner([:inner([:many, :give_up]), :one]),
]

type NextCall = perform | undo | undo_and_redo | save

fn run_lines(edit group: Group<Int, Tile>, lines: [Line]) {
  for line in lines {
    match line {
      :one => group.perform(Tile {})
      :many => lay_many(edit group)
      :give_up => fail GaveUp {}
      :inner(inner) => group.group((edit nested) => run_lines(edit nested, inner)) catch _ {}
    }
  }
}

test "memory stays in proportion to the limit, whatever is done over and over" {
  body = [each(sample_lines), each(sample_lines)]
  next_call = each(NextCall.all)
  size = tasks.isolated(limits: memory_cap, () => {
    var mosaic = new_mosaic()

    // If each round held on to one large group, they'd be well over the cap.
    for _ in 0..100 {
      mosaic.group((edit group) => run_lines(edit group, body)) catch _ {}
      match next_call {
        :perform => mosaic.perform(Tile {})
        :undo => mosaic.undo()
        :undo_and_redo => if mosaic.undo() { mosaic.redo() }
        :save => mosaic.mark_saved()
      }
    }

    mosaic.size()
  })

  expect size <= limit_bytes
}

// The ways in which a long history can come down to a single step.
type Descent = at_once | a_step_at_a_time | from_redo_steps | after_a_new_step

test "lowering the limit gives back the memory of the steps, and the room that they took up" {
  descent = each(Descent.all)
  size = tasks.isolated(limits: memory_cap, () => {
    // If each held on to as little as 16 bytes for a step that's gone, they'd be over the cap.
    var mosaics = List.filled_by(300, _ => new_mosaic())
    for edit mosaic in mosaics {
      for _ in 0..limit_bytes / tile_bytes { mosaic.perform(Tile {}) }
      match descent {
        :at_once => {}
        :a_step_at_a_time => while mosaic.undo_count() > 1 { mosaic.set_limit(mosaic.size() - 1) }
        :from_redo_steps => while mosaic.undo() {}
        :after_a_new_step => {
          while mosaic.undo() {}
          mosaic.perform(Tile {})
        }
      }

      mosaic.set_limit(tile_bytes)
    }

    mosaics.sum(mosaic => mosaic.size())
  })

  expect size == 300 * tile_bytes
}

// The state is a number, and a command adds an amount to it, which is also its size.
type Tally = History<Int, Size>

fn add_on(edit total: Int, amount: Size) { total += amount }
fn take_off(edit total: Int, amount: Size) { total -= amount }
fn add_up(earlier: Size, later: Size) -> Size? { earlier + later }
fn amount_in(amounts: [Size]) -> Size { amounts.sum() }

fn full_tally(limit: Limit) -> Tally {
  rules = Rules { apply: add_on, reverse: take_off, merge: add_up, size_of: amount_in }
  var tally = Tally.new(0, rules, limit)
  for _ in 0..limit { add_step(edit tally, :command, 1) }
  tally
}

// The ways to make a step.
type Maker = command | run | group | gesture

fn add_step(edit tally: Tally, maker: Maker, amount: Size) {
  match maker {
    :command => tally.perform(amount)
    :run => for _ in 0..amount { tally.perform(1) }
    :group => tally.group((edit group) => group.perform(amount))
    :gesture => {
      tally.begin_gesture()
      tally.perform(amount)
      tally.commit_gesture()
    }
  }

  tally.end_run()
}

test "a million steps leave no memory behind when a new step replaces them" {
  is_undone = each(true, false)
  counts = tasks.isolated(limits: tasks.Limits { memory: 100 << 20 }, () => {
    var tally = full_tally(1_000_000)
    if is_undone {
      while tally.undo() {}
    }

    tally.perform(if is_undone { 1 } else { 1_000_000 })

    // This only fits if the history holds under 10 MB.
    ballast = List.filled(90 << 20, u8(1))
    (tally.undo_count(), tally.redo_count(), ballast.last())
  })

  expect counts == (1, 0, 1)
}

// The ways in which new steps can take the place of old ones.
type Loss = discarded_at_once | discarded_slowly | pushed_out_at_once | pushed_out_slowly

test "however steps go, the memory that's held is in proportion to those that are left" {
  (loss, maker, left) = (each(Loss.all), each(Maker.all), each(1, 100))
  limit = 2000

  // There's room for one full history, and for twice what each step that's left needs. If each
  // history held on to 8 bytes for a step that's gone, they'd be over the cap.
  history_count = 100
  cap = 600_000 + history_count * left * 150
  counts = tasks.isolated(limits: tasks.Limits { memory: cap }, () => {
    tallies = List.filled_by(history_count, _ => {
      var tally = full_tally(limit)
      match loss {
        :discarded_at_once => {
          while tally.undo_count() >= left { tally.undo() }
          add_step(edit tally, maker, 1)
        }
        :discarded_slowly => while tally.undo_count() > left {
          for _ in 0..2 { tally.undo() }
          add_step(edit tally, maker, 1)
        }
        :pushed_out_at_once => add_step(edit tally, maker, limit - left + 1)
        :pushed_out_slowly => for _ in 0..left { add_step(edit tally, maker, limit / left) }
      }

      tally
    })

    tallies.map(tally => tally.undo_count() + tally.redo_count())
  })

  expect counts.all(count => count == left)
}
