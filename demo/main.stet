// A timetable planner. Moving a lesson is a command, making room for one is a group, and a drag is
// a gesture.
import undo_history { History, Refused, Rules }

type Slot = monday | tuesday | wednesday | thursday
type Timetable = Map<Slot, Text>

// A command holds all that's needed to reverse it.
data Move { from: Slot, to: Slot }

type Clash = no_lesson(Slot) | taken(Slot)
type Planner = History<Timetable, Move, Clash>

fn check(timetable: Timetable, move: Move) -> Clash? {
  if not timetable.has(move.from) { return :no_lesson(move.from) }
  if timetable.has(move.to) { return :taken(move.to) }
  none
}

fn apply(edit timetable: Timetable, move: Move) {
  lesson = timetable.swap_remove(move.from) else panic("check found a lesson there")
  timetable[move.to] = lesson
}

fn move_back(edit timetable: Timetable, move: Move) {
  apply(edit timetable, Move { from: move.to, to: move.from })
}

// Dragging one lesson across several slots is a single move.
fn merge(earlier: Move, later: Move) -> Move? {
  if earlier.to != later.from or earlier.from == later.to { return none }
  Move { from: earlier.from, to: later.to }
}

fn show(event: Str, planner: Planner) {
  lessons = Slot.all.map(slot => (planner.state().get(slot) else "-").pad_end(7)).join("")
  Console.print(
    "{event.pad_end(18)}{lessons}{if planner.is_clean() { "saved" } else { "unsaved" }}"
  )
}

fn main() {
  timetable = Timetable.of_pairs([(:monday, "Art"), (:tuesday, "Music")])
  var planner = Planner.new(timetable, Rules { apply, reverse: move_back, check, merge }, limit: 50)
  show("open", planner)

  // In a real program, each of these calls comes from an event of its own.
  planner.begin_gesture()
  planner.perform(Move { from: :tuesday, to: :wednesday })
  planner.perform(Move { from: :wednesday, to: :thursday })
  planner.commit_gesture()
  show("drag Music", planner)

  planner.mark_saved()
  show("save", planner)

  planner.undo()
  show("undo the drag", planner)

  // The second move clashes with the first, so neither is kept, and the drag can still be redone.
  planner.group((edit group) => {
    group.perform(Move { from: :monday, to: :wednesday })
    group.perform(Move { from: :tuesday, to: :wednesday })
  }) catch Refused(refused) {
    Console.print("can't move both: {refused.reason}")
  }

  planner.redo()
  show("redo the drag", planner)

  planner.group((edit group) => {
    group.perform(Move { from: :monday, to: :tuesday })
    group.perform(Move { from: :thursday, to: :monday })
    group.perform(Move { from: :tuesday, to: :thursday })
  })

  show("swap the lessons", planner)

  planner.undo()
  show("undo the swap", planner)

  // This drag moves both lessons, and then the user presses Escape. The swap can still be redone.
  planner.begin_gesture()
  planner.perform(Move { from: :monday, to: :tuesday })
  planner.perform(Move { from: :thursday, to: :wednesday })
  show("drag both", planner)

  planner.cancel_gesture()
  show("cancel the drag", planner)

  planner.redo()
  show("redo the swap", planner)
}
