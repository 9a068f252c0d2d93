// No call takes more time or stack because the state is large. This one is a 4K canvas in a
// fixed-size array, so moving it is as slow as copying it, and takes more stack than there is.
import undo_history { Group, History, Rules }
import /fixtures/ensure { ensure }

const pixel_bytes = 3840 * 2160 * 4
const rounds = 20_000

data Canvas { pixels: [u8; pixel_bytes] = [0; pixel_bytes] }

// Adds an amount to one byte.
data Dab { at: Int, amount: u8 = 1 }
type Drawing = History<Canvas, Dab>
type GaveUp {}

const dab = Dab { at: 0 }
const off_the_edge = Dab { at: pixel_bytes }

fn apply(edit canvas: Canvas, command: Dab) { canvas.pixels[command.at] +%= command.amount }
fn take_back(edit canvas: Canvas, command: Dab) { canvas.pixels[command.at] -%= command.amount }

fn check(canvas: Canvas, command: Dab) -> Text? {
  if command.at < canvas.pixels.size { none } else { "that's off the edge" }
}

fn merge(earlier: Dab, later: Dab) -> Dab? {
  if earlier.at == later.at {
    Dab { ..later, amount: earlier.amount +% later.amount }
  } else {
    none
  }
}

fn new_drawing() -> Drawing {
  Drawing.new(Canvas {}, Rules { apply, reverse: take_back, check, merge })
}

fn draw_in_groups() {
  var drawing = new_drawing()
  drawing.perform(dab)
  ensure(drawing.state().pixels[0] == 1, "a command to work")
  drawing.group((edit group) => group.perform(dab))
  ensure(drawing.state().pixels[0] == 2, "a group to work")
  drawing.group((edit outer) => {
    outer.perform(dab)
    outer.group((edit inner) => inner.perform(dab))
    fail GaveUp {}
  }) catch _ {}

  ensure(drawing.state().pixels[0] == 2 and drawing.undo_count() == 2, "no trace of a failure")
  drawing.begin_gesture()
  drawing.group((edit group) => group.perform(dab))
  drawing.commit_gesture()
  ensure(drawing.state().pixels[0] == 3, "a group to work in a gesture")
  for _ in 0..3 { drawing.undo() }
  ensure(drawing.state().pixels[0] == 0, "three undos to take it all back")

  start = Clock.monotonic()
  for at in 0..50_000 { drawing.group((edit group) => group.perform(Dab { at })) }
  ensure(Clock.monotonic() - start < 1s, "50,000 groups to take under a second")
  ensure(drawing.state().pixels[..50_000].all(byte => byte == 1), "each group to be kept")
}

type Work =
  | command
  | refused_command
  | run
  | group
  | empty_group
  | refused_group
  | inner_groups
  | committed_gesture
  | cancelled_gesture
  | undo_and_redo
  | saves
  | limit_changes
  | questions

fn try_inner_groups(edit outer: Group<Canvas, Dab>) {
  outer.group((edit inner) => inner.perform(Dab { at: 1, amount: inner.state().pixels[0] }))
  outer.group((edit inner) => {
    inner.perform(dab)
    inner.perform(off_the_edge)
  }) catch _ {}
}

fn work_on(edit drawing: Drawing, work: Work) {
  match work {
    :command => {
      drawing.perform(dab)
      drawing.end_run()
    }
    :refused_command => drawing.perform(off_the_edge) catch _ {}
    :run => drawing.perform(dab)
    :group => drawing.group((edit group) => group.perform(dab))
    :empty_group => drawing.group((edit _group) => {})
    :refused_group => drawing.group((edit group) => group.perform(off_the_edge)) catch _ {}
    :inner_groups => drawing.group((edit outer) => try_inner_groups(edit outer))
    :committed_gesture | :cancelled_gesture => {
      drawing.begin_gesture()
      drawing.perform(dab)
      if work is :committed_gesture { drawing.commit_gesture() } else { drawing.cancel_gesture() }
    }
    :undo_and_redo => if drawing.undo() { drawing.redo() }
    :saves => {
      drawing.mark_saved()
      drawing.forget_saved()
    }
    :limit_changes => {
      drawing.perform(dab)
      drawing.set_limit(1)
      drawing.set_limit(100)
    }
    :questions => _ = (
      (drawing.state().pixels[0], drawing.is_clean(), drawing.gesture_depth()),
      (drawing.size(), drawing.limit()),
      (drawing.can_undo(), drawing.undo_count(), drawing.next_undo()),
      (drawing.can_redo(), drawing.redo_count(), drawing.next_redo()),
    )
  }
}

fn time_all_work(is_in_gesture: Bool) {
  var drawing = new_drawing()
  if is_in_gesture { drawing.begin_gesture() }
  for work in Work.all {
    start = Clock.monotonic()
    for _ in 0..rounds {
      work_on(edit drawing, work)
      if Clock.monotonic() - start > 1s { panic("{work.name} is slow on a large state") }
    }
  }
}

fn main() {
  draw_in_groups()
  time_all_work(is_in_gesture: false)
  time_all_work(is_in_gesture: true)
}
