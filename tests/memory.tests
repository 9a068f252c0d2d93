// A limit in bytes has to bound the memory that a history really holds, and not just its `size()`.
import tasks
import undo_history { Group, History, Rules }

const tile_bytes = 256
const limit_bytes = 1 << 20

// A test fails if it holds this much, which leaves room for a group that's still being made.
const memory_cap = tasks.Limits { memory: 16 * limit_bytes }

// A command with nothing on the heap, so that its step's size is easy to give.
data Tile { pixels: [u8; tile_bytes] = [0; tile_bytes] }

// The state is the number of tiles that have been laid.
type Mosaic = History<Int, Tile>
type GaveUp {}

fn lay(edit count: Int, _tile: Tile) { count += 1 }
fn lift(edit count: Int, _tile: Tile) { count -= 1 }
fn bytes_in(tiles: [Tile]) -> Size { tiles.size * tile_bytes }

fn new_mosaic() -> Mosaic {
  Mosaic.new(0, Rules { apply: lay, reverse: lift, size_of: bytes_in }, limit_bytes)
}

fn lay_many(edit group: Group<Int, Tile>) {
  for _ in 0..1000 { group.perform(Tile {}) }
}

test "a step holds no memory for an inner group that failed" {
  size = tasks.isolated(limits: memory_cap, () => {
    var mosaic = new_mosaic()
    for _ in 0..500 {
      mosaic.group((edit outer) => {
        outer.group((edit inner) => {
          lay_many(edit inner)
          fail GaveUp {}
        }) catch _ {
          outer.perform(Tile {})
        }
      })
    }

    mosaic.size()
  })

  expect size == 500 * tile_bytes
}
