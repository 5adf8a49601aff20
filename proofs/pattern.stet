// Lemmas about patterns.

part of evenbeats

proof fn first_cycle_is_the_cells(pattern: Pattern, length: Int) {
  require 0 <= length <= pattern.cells.size
  decreases length
  claim pattern.hits_in(0, length) == pattern.cells[..length].count(cell => cell)

  if length > 0 {
    first_cycle_is_the_cells(pattern, length - 1)
    position_is(length - 1, pattern.cells.size, 0, length - 1)
  }
}

// A pattern that agrees with a rhythm for one cycle agrees with it forever.
proof fn agrees_forever(rhythm: Rhythm, pattern: Pattern, step: Int) {
  require pattern.cells.size == rhythm.steps
  require every at in 0..rhythm.steps { pattern.cells[at] == rhythm.sounds(at) }
  claim pattern.sounds(step) == rhythm.sounds(step)

  step_splits(step, rhythm.steps)
  rhythm_repeats(rhythm, step.floor_mod(rhythm.steps), step.floor_div(rhythm.steps))
}

proof fn written_out(rhythm: Rhythm, pattern: Pattern) {
  require pattern.cells.size == rhythm.steps
  require every at in 0..rhythm.steps { pattern.cells[at] == rhythm.sounds(at) }
  claim pattern.hits() == rhythm.hits
  claim every step: Int { pattern.sounds(step) == rhythm.sounds(step) } by {
    agrees_forever(rhythm, pattern, step)
  }

  prove every step in 0..rhythm.steps { pattern.sounds(step) == rhythm.sounds(step) } by {
    agrees_forever(rhythm, pattern, step)
  }

  first_cycle_is_the_cells(pattern, rhythm.steps)
  cycle_has_its_hits(rhythm, 0)
  count_same(range_list(0, rhythm.steps), step => pattern.sounds(step), step => rhythm.sounds(step))
}
