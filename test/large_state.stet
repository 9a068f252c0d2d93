// No call takes longer because the state is large. This state is 8 MB with nothing on the heap, so
// a call that moved it, copied it or put it on the stack would take many seconds over its rounds.
import undo_history { Group, History, Rules }

const pixel_bytes = 1920 * 1080 * 4
const rounds = 20_000

type Pixels = [u8; pixel_bytes]

// Adds an amount to one byte.
data Dab { at: Int, amount: u8 = 1 }
type Drawing = History<Pixels, Dab>

const dab = Dab { at: 0 }
const off_the_edge = Dab { at: pixel_bytes }

fn apply(edit pixels: Pixels, command: Dab) { pixels[command.at] +%= command.amount }
fn take_back(edit pixels: Pixels, command: Dab) { pixels[command.at] -%= command.amount }

fn check(pixels: Pixels, command: Dab) -> Text? {
  if command.at < pixels.size { none } else { "that's off the edge" }
}

fn merge(earlier: Dab, later: Dab) -> Dab? {
  if earlier.at == later.at {
    Dab { ..later, amount: earlier.amount +% later.amount }
  } else {
    none
  }
}

type Work =
  | command
  | refused_command
  | run
  | group
  | empty_group
  | refused_group
  | inner_groups
  | committed_gesture
  | cancelled_gesture
  | undo_and_redo
  | saves
  | limit_changes
  | questions

fn try_inner_groups(edit outer: Group<Pixels, Dab>) {
  outer.group((edit inner) => inner.perform(Dab { at: 1, amount: inner.state()[0] }))
  outer.group((edit inner) => {
    inner.perform(dab)
    inner.perform(off_the_edge)
  }) catch _ {}
}

fn work_on(edit drawing: Drawing, work: Work) {
  match work {
    :command => {
      drawing.perform(dab)
      drawing.end_run()
    }
    :refused_command => drawing.perform(off_the_edge) catch _ {}
    :run => drawing.perform(dab)
    :group => drawing.group((edit group) => group.perform(dab))
    :empty_group => drawing.group((edit _group) => {})
    :refused_group => drawing.group((edit group) => group.perform(off_the_edge)) catch _ {}
    :inner_groups => drawing.group((edit outer) => try_inner_groups(edit outer))
    :committed_gesture | :cancelled_gesture => {
      drawing.begin_gesture()
      drawing.perform(dab)
      if work is :committed_gesture { drawing.commit_gesture() } else { drawing.cancel_gesture() }
    }
    :undo_and_redo => if drawing.undo() { drawing.redo() }
    :saves => {
      drawing.mark_saved()
      drawing.forget_saved()
    }
    :limit_changes => {
      drawing.perform(dab)
      drawing.set_limit(1)
      drawing.set_limit(100)
    }
    :questions => _ = (
      (drawing.state()[0], drawing.is_clean(), drawing.gesture_depth()),
      (drawing.size(), drawing.limit()),
      (drawing.can_undo(), drawing.undo_count(), drawing.next_undo()),
      (drawing.can_redo(), drawing.redo_count(), drawing.next_redo()),
    )
  }
}

fn time_all_work(is_in_gesture: Bool) {
  var drawing = Drawing.new([0; pixel_bytes], Rules { apply, reverse: take_back, check, merge })
  if is_in_gesture { drawing.begin_gesture() }
  for work in Work.all {
    start = Clock.monotonic()
    for _ in 0..rounds {
      work_on(edit drawing, work)
      if Clock.monotonic() - start > 1s { panic("{work.name} is slow on a large state") }
    }
  }
}

fn main() {
  time_all_work(is_in_gesture: false)
  time_all_work(is_in_gesture: true)
}
