// Lemmas about positions in a cycle.

part of evenbeats

// Adding whole cycles to a step doesn't change its position.
proof fn position_is(step: Int, steps: Int, cycles: Int, position: Int) {
  require 0 <= position < steps, step == cycles * steps + position
  claim step.floor_mod(steps) == position
}

proof fn position_repeats(step: Int, cycles: Int, steps: Int) {
  require steps > 0
  claim (step + cycles * steps).floor_mod(steps) == step.floor_mod(steps)
}

// Moving on from a step ends at the same position as moving on from its position.
proof fn position_moves(step: Int, distance: Int, steps: Int) {
  require steps > 0
  claim (step.floor_mod(steps) + distance).floor_mod(steps) == (step + distance).floor_mod(steps)
}
