// Shows that rotations which are a period apart clash alike, that a voice's best move is the best
// that it can make for its group, and that moving all the voices together changes nothing.

part of evenbeats

proof fn cost_repeats(others: [Pattern], step: Int, stride: Int, span: Int) {
  require stride > 0, line_up_after(others, span), span % stride == 0
  claim cost_of_step(others, step + stride, stride, span / stride)
    == cost_of_step(others, step, stride, span / stride)

  rounds = span / stride
  prove every other in others {
    meetings(other, step + stride, stride, rounds) == meetings(other, step, stride, rounds)
  } by {
    meetings_slide(other, step, stride, rounds, 1)
  }
}

spec fn repeats_every(costs: [i128], period: Int) -> Bool {
  0 < period <= costs.size
    and every step in period..costs.size { costs[step] == costs[step - period] }
}

proof fn cost_skips_periods(costs: [i128], period: Int, step: Int, rotation: Int) {
  require repeats_every(costs, period), step >= 0, rotation >= 0, step + rotation < costs.size
  decreases rotation
  claim costs[step + rotation] == costs[step + rotation % period]

  if rotation >= period { cost_skips_periods(costs, period, step, rotation - period) }
}

// If the steps' costs repeat, so does the total for each rotation.
proof fn total_repeats(
  voice: Pattern,
  length: Int,
  rotation: Int,
  others: [Pattern],
  rounds: Int,
  costs: [i128],
  period: Int,
) {
  require repeats_every(costs, period), rotation >= 0, length + rotation <= costs.size
  require every step, cost in costs { cost == cost_of_step(others, step, voice.cells.size, rounds) }
  decreases max(length, 0)
  claim cost_of_hits(voice, length, rotation, others, rounds)
    == cost_of_hits(voice, length, rotation % period, others, rounds)

  if length > 0 {
    total_repeats(voice, length - 1, rotation, others, rounds, costs, period)
    cost_skips_periods(costs, period, length - 1, rotation)
  }
}

// Replacing one voice changes only that voice's clashes.
proof fn one_voice_replaced(voices: [Pattern], index: Int, moved: Pattern, span: Int) {
  require 0 <= index < voices.size

  spec rest = voices[..index] + voices[index + 1..]
  spec replaced = voices[..index] + [moved] + voices[index + 1..]
  claim clashes_among(replaced, span) - clashes_among(voices, span)
    == clashes_with(moved, rest, span) - clashes_with(voices[index], rest, span)

  one_voice_and_the_rest(voices, index, span)
  one_voice_and_the_rest(replaced, index, span)
}

// The rotation that's best for one voice is also the best that it can do for the group.
proof fn quietest_is_settled(voices: [Pattern], index: Int, original: Pattern, span: Int) {
  require 0 <= index < voices.size

  spec rest = voices[..index] + voices[index + 1..]

  require every rotation: Int {
    every moved: Pattern {
      if moved.is_rotation_of(original, rotation) {
        clashes_with(voices[index], rest, span) <= clashes_with(moved, rest, span)
      }
    }
  }

  claim is_settled(voices, index, original, span)

  prove every rotation: Int {
    every moved: Pattern {
      if moved.is_rotation_of(original, rotation) {
        clashes_among(voices, span)
          <= clashes_among(voices[..index] + [moved] + voices[index + 1..], span)
      }
    }
  } by {
    one_voice_replaced(voices, index, moved, span)
  }
}

spec fn are_rotated_together(moved: [Pattern], voices: [Pattern], rotation: Int) -> Bool {
  moved.size == voices.size
    and every index in 0..voices.size { moved[index].is_rotation_of(voices[index], rotation) }
}

// Rotating both voices only changes where their clashes fall.
proof fn pair_moves_together(
  voice: Pattern,
  other: Pattern,
  rotation: Int,
  moved_voice: Pattern,
  moved_other: Pattern,
  start: Int,
  length: Int,
) {
  require moved_voice.is_rotation_of(voice, rotation), moved_other.is_rotation_of(other, rotation)
  decreases max(length, 0)
  claim overlap(moved_voice, 0, moved_other, start + rotation, length)
    == overlap(voice, 0, other, start, length)

  if length > 0 {
    pair_moves_together(voice, other, rotation, moved_voice, moved_other, start, length - 1)
    position_moves(start + rotation + length - 1, -rotation, voice.cells.size)
    position_moves(start + rotation + length - 1, -rotation, other.cells.size)
  }
}

proof fn pair_keeps_clashes(
  voice: Pattern,
  other: Pattern,
  rotation: Int,
  moved_voice: Pattern,
  moved_other: Pattern,
  span: Int,
) {
  require moved_voice.is_rotation_of(voice, rotation), moved_other.is_rotation_of(other, rotation)
  require span > 0, span % voice.cells.size == 0, span % other.cells.size == 0
  claim clashes_between(moved_voice, moved_other, span) == clashes_between(voice, other, span)

  start = max(0, -rotation)
  pair_moves_together(voice, other, rotation, moved_voice, moved_other, start, span)
  overlap_slides(voice, 0, other, start, span)
  overlap_slides(moved_voice, 0, moved_other, start + rotation, span)
  clashes_are_overlap(voice, 0, voice, other, span)
  clashes_are_overlap(moved_voice, 0, moved_voice, moved_other, span)
}

proof fn moving_together_keeps_clashes(
  voices: [Pattern],
  rotation: Int,
  moved: [Pattern],
  span: Int,
) {
  require are_rotated_together(moved, voices, rotation), line_up_after(voices, span)
  decreases voices.size
  claim clashes_among(moved, span) == clashes_among(voices, span)

  last = voices.size - 1
  if last >= 0 {
    moving_together_keeps_clashes(voices[..last], rotation, moved[..last], span)
    prove every index in 0..last {
      clashes_between(moved[last], moved[index], span)
        == clashes_between(voices[last], voices[index], span)
    } by {
      pair_keeps_clashes(voices[last], voices[index], rotation, moved[last], moved[index], span)
    }
  }
}
