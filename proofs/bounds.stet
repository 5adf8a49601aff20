// Shows that counts of clashes fit in the numbers that hold them.

part of evenbeats

// A list's size is at most 1 << 56, and an Int is less than 1 << 63.
proof fn step_cost_is_bounded(others: [Pattern], step: Int, stride: Int, rounds: Int) {
  require others.size <= 1 << 56, 0 <= rounds < 1 << 63
  claim 0 <= cost_of_step(others, step, stride, rounds) <= 1 << 119

  prove cost_of_step(others, step, stride, rounds) <= others.size * rounds
}

proof fn cost_is_bounded(
  voice: Pattern,
  length: Int,
  rotation: Int,
  others: [Pattern],
  rounds: Int,
) {
  require 0 <= length <= voice.cells.size, rounds >= 0
  decreases length
  claim 0
    <= cost_of_hits(voice, length, rotation, others, rounds)
    <= length * (others.size * rounds)

  if length > 0 { cost_is_bounded(voice, length - 1, rotation, others, rounds) }
}

// Even the most voices that a list can hold, clashing on every step, fit in an i128.
proof fn cost_fits(voice: Pattern, length: Int, rotation: Int, others: [Pattern], span: Int) {
  require 0 <= length <= voice.cells.size, others.size <= 1 << 56, 0 <= span <= Int.max_value()
  claim 0
    <= cost_of_hits(voice, length, rotation, others, span / voice.cells.size)
    <= i128.max_value()

  rounds = span / voice.cells.size
  cost_is_bounded(voice, length, rotation, others, rounds)
}

proof fn clashes_only_grow(voices: [Pattern], count: Int, span: Int) {
  require 0 <= count <= voices.size
  decreases voices.size
  claim clashes_among(voices[..count], span) <= clashes_among(voices, span)

  if count < voices.size { clashes_only_grow(voices[..voices.size - 1], count, span) }
}
