// Lemmas about positions in a cycle.

part of evenbeats

// Adding whole cycles to a step doesn't change its position.
proof fn position_is(step: Int, steps: Int, cycles: Int, position: Int) {
  require 0 <= position < steps, step == cycles * steps + position
  claim step.floor_mod(steps) == position
}

proof fn step_splits(step: Int, steps: Int) {
  require steps > 0
  claim step == step.floor_div(steps) * steps + step.floor_mod(steps)
  claim 0 <= step.floor_mod(steps) < steps
}

proof fn position_repeats(step: Int, cycles: Int, steps: Int) {
  require steps > 0
  claim (step + cycles * steps).floor_mod(steps) == step.floor_mod(steps)

  step_splits(step, steps)
  position_is(step + cycles * steps, steps, step.floor_div(steps) + cycles, step.floor_mod(steps))
}

// Moving on from a step ends at the same position as moving on from its position.
proof fn position_moves(step: Int, distance: Int, steps: Int) {
  require steps > 0
  claim (step.floor_mod(steps) + distance).floor_mod(steps) == (step + distance).floor_mod(steps)

  step_splits(step, steps)
  position_repeats(step.floor_mod(steps) + distance, step.floor_div(steps), steps)
}

proof fn rotated_position(at: Int, rotation: Int, steps: Int) {
  require 0 <= at < steps
  claim (at - rotation).floor_mod(steps)
    == at - rotation.floor_mod(steps) + if at < rotation.floor_mod(steps) { steps } else { 0 }

  step_splits(rotation, steps)
  shift = rotation.floor_mod(steps)
  if at < shift {
    position_is(at - rotation, steps, -rotation.floor_div(steps) - 1, at - shift + steps)
  } else {
    position_is(at - rotation, steps, -rotation.floor_div(steps), at - shift)
  }
}
