// A state that's a fixed-size array, so that moving it is as slow as copying it, and takes more
// stack than there is.
import undo_history { History, Rules }
import /fixtures/ensure { ensure }

const pixel_bytes = 3840 * 2160 * 4

data Canvas { pixels: [u8; pixel_bytes] = [0; pixel_bytes] }

// A command is the place of the byte that it adds 1 to.
type Drawing = History<Canvas, Int>
type GaveUp {}

fn ink(edit canvas: Canvas, at: Int) { canvas.pixels[at] +%= 1 }
fn lift(edit canvas: Canvas, at: Int) { canvas.pixels[at] -%= 1 }

fn draw_in_groups(edit drawing: Drawing) {
  drawing.perform(0)
  ensure(drawing.state().pixels[0] == 1, "a command to work")
  drawing.group((edit group) => group.perform(0))
  ensure(drawing.state().pixels[0] == 2, "a group to work")
  drawing.group((edit outer) => {
    outer.perform(0)
    outer.group((edit inner) => inner.perform(0))
    fail GaveUp {}
  }) catch _ {}

  ensure(drawing.state().pixels[0] == 2 and drawing.undo_count() == 2, "no trace of a failure")
  drawing.begin_gesture()
  drawing.group((edit group) => group.perform(0))
  drawing.commit_gesture()
  ensure(drawing.state().pixels[0] == 3, "a group to work in a gesture")
  for _ in 0..3 { drawing.undo() }
  ensure(drawing.state().pixels[0] == 0, "three undos to take it all back")

  start = Clock.monotonic()
  for at in 0..50_000 { drawing.group((edit group) => group.perform(at)) }
  ensure(Clock.monotonic() - start < 1s, "50,000 groups to take under a second")
  ensure(drawing.state().pixels[..50_000].all(byte => byte == 1), "each group to be kept")
}

fn main() {
  var drawing = Drawing.new(Canvas {}, Rules { apply: ink, reverse: lift })
  draw_in_groups(edit drawing)
}
