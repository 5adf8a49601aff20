// Lemmas about positions in a cycle.

part of evenbeats

// Adding whole cycles to a step doesn't change its position.
proof fn position_is(step: Int, steps: Int, cycles: Int, position: Int) {
  require 0 <= position < steps, step == cycles * steps + position
  claim step.floor_mod(steps) == position
}

proof fn step_splits(step: Int, steps: Int) {
  require steps > 0
  claim step == step.floor_div(steps) * steps + step.floor_mod(steps)
  claim 0 <= step.floor_mod(steps) < steps
}
