// Lemmas about patterns.

part of evenbeats

proof fn first_cycle_is_the_cells(pattern: Pattern, length: Int) {
  require 0 <= length <= pattern.cells.size
  decreases length
  claim pattern.hits_in(0, length) == pattern.cells[..length].count(cell => cell)

  if length > 0 { first_cycle_is_the_cells(pattern, length - 1) }
}

// A pattern that agrees with a rhythm for one cycle agrees with it forever.
proof fn agrees_forever(rhythm: Rhythm, pattern: Pattern, step: Int) {
  require pattern.cells.size == rhythm.steps
  require every at in 0..rhythm.steps { pattern.cells[at] == rhythm.sounds(at) }
  claim pattern.sounds(step) == rhythm.sounds(step)

  rhythm_repeats(rhythm, step.floor_mod(rhythm.steps), step.floor_div(rhythm.steps))
}

proof fn written_out(rhythm: Rhythm, pattern: Pattern) {
  require pattern.cells.size == rhythm.steps
  require every at in 0..rhythm.steps { pattern.cells[at] == rhythm.sounds(at) }
  claim pattern.hits() == rhythm.hits
  claim every step: Int { pattern.sounds(step) == rhythm.sounds(step) } by {
    agrees_forever(rhythm, pattern, step)
  }

  cycle_has_its_hits(rhythm, 0)
}

proof fn stretches_join(pattern: Pattern, start: Int, first: Int, second: Int) {
  require first >= 0, second >= 0
  claim pattern.hits_in(start, first + second)
    == pattern.hits_in(start, first) + pattern.hits_in(start + first, second)
}

proof fn stretch_slides(pattern: Pattern, start: Int, length: Int) {
  require length >= 0
  claim pattern.hits_in(start + 1, length)
    == pattern.hits_in(start, length)
      + Int(pattern.sounds(start + length))
      - Int(pattern.sounds(start))
}

// Sliding a whole cycle along by one step drops a cell and picks the same one up again.
proof fn cycle_slides(pattern: Pattern, start: Int) {
  claim pattern.hits_in(start + 1, pattern.cells.size) == pattern.hits_in(start, pattern.cells.size)

  position_repeats(start, 1, pattern.cells.size)
}

proof fn any_cycle_has_the_hits(pattern: Pattern, start: Int) {
  decreases max(start, -start)
  claim pattern.hits_in(start, pattern.cells.size) == pattern.hits()

  if start > 0 {
    any_cycle_has_the_hits(pattern, start - 1)
    cycle_slides(pattern, start - 1)
  } else if start < 0 {
    any_cycle_has_the_hits(pattern, start + 1)
  }
}

proof fn separate_hits_add(a: [Bool], b: [Bool], either: [Bool]) {
  require a.size == b.size == either.size, every at in 0..a.size { either[at] == (a[at] or b[at]) }
  decreases a.size
  claim if every at in 0..a.size { not (a[at] and b[at]) } {
    either.count(cell => cell) == a.count(cell => cell) + b.count(cell => cell)
  }

  if a.size > 0 {
    separate_hits_add(a[..a.size - 1], b[..a.size - 1], either[..a.size - 1])
  }
}

proof fn rotation_wraps(pattern: Pattern, rotation: Int, rotated: Pattern) {
  claim if rotated.is_rotation_of(pattern, rotation) {
    rotated.is_rotation_of(pattern, rotation.floor_mod(pattern.cells.size))
  }
}

// Rotating by `first` and then by `second` is the same as rotating by their total.
proof fn rotations_add(
  pattern: Pattern,
  first: Int,
  once: Pattern,
  second: Int,
  total: Int,
  twice: Pattern,
) {
  require once.is_rotation_of(pattern, first), twice.is_rotation_of(pattern, total)
  require total.floor_mod(pattern.cells.size) == (first + second).floor_mod(pattern.cells.size)
  claim twice.is_rotation_of(once, second)

  steps = pattern.cells.size
  prove every at in 0..steps { twice.cells[at] == once.sounds(at - second) } by {
    position_repeats(at - total, total.floor_div(steps) - (first + second).floor_div(steps), steps)
  }
}
