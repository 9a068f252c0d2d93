// The sessions in which a History is compared with the model.
import random
import undo_history { Limit, no_limit }
import ./model { Action, Line, Setup }
import ./model_driver { expect_agreement }

test "it agrees with the model" (actions: List<Action>, setup: Setup) {
  expect_agreement(actions, setup)
}

const write_a = Line { work: :change(:write(:a)), is_caught: false }
const erase_b = Line { work: :change(:erase(:b)), is_caught: false }

const common_actions: List<Action> = [
  :change(:write(:b)),
  :change(:erase(:b)),
  :group([erase_b, write_a]),
  :group([write_a, erase_b]),  // This always fails, after a change.
  :undo,
  :redo,
  :save,
  :end_run,
]

// These make steps that have no bytes, and runs that shrink, even to nothing.
const shrinking_actions: List<Action> = [
  :change(:write(:ab)),
  :change(:write(:empty)),
  :change(:erase(:b)),
  :change(:erase(:ab)),
  :group([Line { work: :change(:write(:empty)), is_caught: false }]),
  :undo,
  :redo,
  :save,
]

const gesture_actions: List<Action> = [
  :change(:write(:b)),
  :group([erase_b, write_a]),
  :begin,
  :commit,
  :cancel,
  :save,
  :forget_save,
]

const limit_actions: List<Action> = [:set_limit(1), :set_limit(3), :set_limit(no_limit)]

fn expect_agreement_in_short_sessions(
  choices: [Action],
  setup: Setup,
  opening: [Action] = [],
  ending: [Action] = [],
) {
  for session in 0..choices.size.pow(4) {
    actions = List.filled_by(4, turn => choices[session / choices.size.pow(turn) % choices.size])
    expect_agreement(opening + actions + ending, setup)
  }
}

fn expect_agreement_in_long_session(choices: [Action], setup: Setup) {
  var rng = random.new(1), actions = List<Action>()
  for _ in 0..3000 { actions.push(choices[rng.below(choices.size)]) }
  expect_agreement(actions, setup)
}

test "it agrees with the model in every short session" {
  setup = Setup { limit: each(1, 2, 3), counts_bytes: each(false, true), merges_backspace: false }
  expect_agreement_in_short_sessions(common_actions, setup)
}

test "it agrees with the model in every short session whose steps shrink or have no size" {
  setup = Setup { limit: each(1, 2, 3), counts_bytes: true, merges_backspace: true }
  expect_agreement_in_short_sessions(shrinking_actions, setup)
}

test "it agrees with the model in a long session" {
  merges_backspace = each(false, true)
  choices = if merges_backspace { common_actions + shrinking_actions } else { common_actions }
  expect_agreement_in_long_session(choices, Setup {
    limit: each(4, 20),
    counts_bytes: each(false, true),
    merges_backspace,
  })
}

test "it agrees with the model in every short stretch of a gesture" {
  setup = Setup { limit: 2, counts_bytes: true, merges_backspace: false }
  write: Action = :change(:write(:b))

  // The save is either where the gesture begins, or among the redo steps.
  before = each<List<Action>>([write, :save], [write, :end_run, write, :save, :undo])
  so_far = each<List<Action>>([:begin], [:begin, write, :begin, write])
  expect_agreement_in_short_sessions(gesture_actions, setup, before + so_far, [:commit, :commit])
}

test "it agrees with the model in a long session with gestures" {
  // Gestures end more often than they begin, so that the session keeps coming back to its steps.
  choices = common_actions + shrinking_actions + gesture_actions + [:begin, :commit, :commit]
  expect_agreement_in_long_session(choices, Setup {
    limit: each(1, 4, 20),
    counts_bytes: each(false, true),
    merges_backspace: each(false, true),
  })
}

test "it agrees with the model in every short session that changes the limit" {
  setup = Setup { limit: 5, counts_bytes: each(false, true), merges_backspace: true }
  choices = limit_actions + [:change(:write(:b)), :change(:erase(:b)), :undo, :redo]

  // Steps of 1, 0, 2 and 2 bytes, with a save in their middle and a run open on the last.
  steps: List<Action> = [
    :change(:write(:a)),
    :end_run,
    :change(:write(:empty)),
    :save,
    :change(:write(:ab)),
    :end_run,
    :change(:write(:ab)),
  ]

  undos = List<Action>.filled(each(0, 3), :undo)
  expect_agreement_in_short_sessions(choices, setup, steps + undos)
}

test "it agrees with the model on every lower limit, from every position among four steps" {
  setup = Setup { limit: no_limit, counts_bytes: true, merges_backspace: false }
  undos = List<Action>.filled(each(0..=4), :undo)
  limit: Limit = each(1, 2, 3, 4, 5)

  // Steps of 0, 1, 2 and 4 bytes.
  write_ab = Line { work: :change(:write(:ab)), is_caught: false }
  steps: List<Action> = [
    :group([Line { work: :change(:write(:empty)), is_caught: false }]),
    :group([write_a]),
    :group([write_ab]),
    :group([write_ab, write_ab]),
  ]

  expect_agreement_in_short_sessions(steps, setup, ending: undos + [:set_limit(limit)])
}

test "it agrees with the model in a long session that changes the limit" {
  // Undo is common, so that the limit often changes with steps on both sides of the position.
  choices = common_actions
    + shrinking_actions
    + gesture_actions
    + limit_actions
    + [:commit, :commit, :undo, :undo, :set_limit(20)]
  expect_agreement_in_long_session(choices, Setup {
    limit: no_limit,
    counts_bytes: each(false, true),
    merges_backspace: each(false, true),
  })
}
