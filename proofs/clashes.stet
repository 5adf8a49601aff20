// Shows that counting clashes by the cost of each step gives what a walk through the whole shared
// cycle would.

part of evenbeats

// How often a hit on `step` meets the other voice, if it comes round every `stride` steps.
spec fn meetings(other: Pattern, step: Int, stride: Int, laps: Int) -> Int {
  decreases max(laps, 0)
  claim 0 <= result <= max(laps, 0)

  if laps <= 0 { return 0 }
  meetings(other, step, stride, laps - 1) + Int(other.sounds(step + (laps - 1) * stride))
}

spec fn cost_of_step(others: [Pattern], step: Int, stride: Int, laps: Int) -> Int {
  others.sum(other => meetings(other, step, stride, laps))
}

// These are the costs of each step, for a voice that has so many.
spec fn are_costs(costs: [i128], others: [Pattern], span: Int) -> Bool {
  every step, cost in costs {
    cost == cost_of_step(others, step, costs.size, span / costs.size)
  }
}

// The cost of the hits among the voice's first `length` cells, once they're rotated.
spec fn cost_of_hits(
  voice: Pattern,
  length: Int,
  rotation: Int,
  others: [Pattern],
  laps: Int,
) -> Int {
  decreases max(length, 0)

  if length <= 0 or length > voice.cells.size { return 0 }
  cost = cost_of_step(others, length - 1 + rotation, voice.cells.size, laps)
  cost_of_hits(voice, length - 1, rotation, others, laps)
    + if voice.cells[length - 1] { cost } else { 0 }
}

// The clashes of a rotated voice with another, in the `length` steps from `start`.
spec fn overlap(voice: Pattern, rotation: Int, other: Pattern, start: Int, length: Int) -> Int {
  decreases max(length, 0)

  if length <= 0 { return 0 }
  step = start + length - 1
  overlap(voice, rotation, other, start, length - 1)
    + Int(voice.sounds(step - rotation) and other.sounds(step))
}

proof fn repeats_after(pattern: Pattern, step: Int, span: Int) {
  require span >= 0, span % pattern.cells.size == 0
  claim pattern.sounds(step + span) == pattern.sounds(step)
}

proof fn meetings_join(other: Pattern, step: Int, stride: Int, first: Int, second: Int) {
  require first >= 0, second >= 0
  decreases second
  claim meetings(other, step, stride, first + second)
    == meetings(other, step, stride, first) + meetings(other, step + first * stride, stride, second)

  if second > 0 { meetings_join(other, step, stride, first, second - 1) }
}

proof fn meetings_repeat(other: Pattern, step: Int, stride: Int, laps: Int, cycles: Int) {
  decreases max(laps, 0)
  claim meetings(other, step + cycles * other.cells.size, stride, laps)
    == meetings(other, step, stride, laps)

  if laps > 0 { meetings_repeat(other, step, stride, laps - 1, cycles) }
}

proof fn meets_itself_each_lap(voice: Pattern, step: Int, laps: Int) {
  require 0 <= step < voice.cells.size, laps >= 0
  decreases laps
  claim meetings(voice, step, voice.cells.size, laps) == if voice.cells[step] { laps } else { 0 }

  if laps > 0 { meets_itself_each_lap(voice, step, laps - 1) }
}

// If the laps end with the two voices lined up, it doesn't matter which lap comes first.
proof fn meetings_slide(other: Pattern, step: Int, stride: Int, laps: Int, skipped: Int) {
  require stride > 0, laps > 0, stride * laps % other.cells.size == 0
  decreases max(skipped, -skipped)
  claim meetings(other, step + skipped * stride, stride, laps)
    == meetings(other, step, stride, laps)

  if skipped != 0 {
    meetings_slide(other, step, stride, laps, if skipped > 0 { skipped - 1 } else { skipped + 1 })
    from = step + (if skipped > 0 { skipped - 1 } else { skipped }) * stride
    meetings_join(other, from, stride, 1, laps)
    repeats_after(other, from, stride * laps)
  }
}

proof fn meetings_scale(other: Pattern, step: Int, stride: Int, laps: Int, repeats: Int) {
  require stride > 0, laps > 0, stride * laps % other.cells.size == 0, repeats >= 0
  decreases repeats
  claim meetings(other, step, stride, repeats * laps)
    == repeats * meetings(other, step, stride, laps)

  if repeats > 0 {
    meetings_scale(other, step, stride, laps, repeats - 1)
    meetings_join(other, step, stride, (repeats - 1) * laps, laps)
    meetings_slide(other, step, stride, laps, (repeats - 1) * laps)
  }
}

// Steps that are a multiple of `common` apart meet the other voice equally often.
proof fn meetings_shift(other: Pattern, step: Int, stride: Int, common: Int, shifts: Int) {
  require is_gcd(stride, other.cells.size, common)

  spec laps = other.cells.size / common
  claim meetings(other, step + shifts * common, stride, laps) == meetings(other, step, stride, laps)

  gcd_is_a_mix(stride, other.cells.size, common)
  mix = gcd_mix(stride, other.cells.size, common)
  skipped = shifts * mix.first
  cycles = shifts * mix.second
  prove shifts * common == skipped * stride + cycles * other.cells.size
  meetings_slide(other, step, stride, laps, skipped)
  meetings_repeat(other, step + skipped * stride, stride, laps, cycles)
}

// The meetings of `rows` steps that are `apart` from each other.
spec fn grid(other: Pattern, step: Int, apart: Int, rows: Int, stride: Int, laps: Int) -> Int {
  decreases max(rows, 0)

  if rows <= 0 { return 0 }
  grid(other, step, apart, rows - 1, stride, laps)
    + meetings(other, step + (rows - 1) * apart, stride, laps)
}

proof fn grid_gains_a_lap(
  other: Pattern,
  step: Int,
  apart: Int,
  rows: Int,
  stride: Int,
  laps: Int,
) {
  require rows >= 0, laps >= 0
  decreases rows
  claim grid(other, step, apart, rows, stride, 0) == 0
  claim grid(other, step, apart, rows, stride, laps + 1)
    == grid(other, step, apart, rows, stride, laps)
      + meetings(other, step + laps * stride, apart, rows)

  if rows > 0 { grid_gains_a_lap(other, step, apart, rows - 1, stride, laps) }
}

proof fn grid_turns(other: Pattern, step: Int, apart: Int, rows: Int, stride: Int, laps: Int) {
  require rows >= 0, laps >= 0
  decreases laps
  claim grid(other, step, apart, rows, stride, laps) == grid(other, step, stride, laps, apart, rows)

  grid_gains_a_lap(other, step, apart, rows, stride, max(laps - 1, 0))
  if laps > 0 { grid_turns(other, step, apart, rows, stride, laps - 1) }
}

proof fn rows_are_alike(
  other: Pattern,
  step: Int,
  apart: Int,
  rows: Int,
  stride: Int,
  common: Int,
) {
  require is_gcd(stride, other.cells.size, common), apart > 0, apart % common == 0, rows >= 0
  decreases rows

  spec laps = other.cells.size / common
  claim grid(other, step, apart, rows, stride, laps) == rows * meetings(other, step, stride, laps)

  if rows > 0 {
    rows_are_alike(other, step, apart, rows - 1, stride, common)
    meetings_shift(other, step, stride, common, (rows - 1) * (apart / common))
  }
}

// The cells that a step meets can be counted in their own order. A grid whose rows are `common`
// apart has that many meetings in each row, and the cells in order in each column.
proof fn meetings_go_in_order(other: Pattern, step: Int, stride: Int, common: Int) {
  require is_gcd(stride, other.cells.size, common)

  spec laps = other.cells.size / common
  claim meetings(other, step, stride, laps) == meetings(other, step, common, laps)

  rows_are_alike(other, step, common, laps, stride, common)
  rows_are_alike(other, step, stride, laps, common, common)
  grid_turns(other, step, common, laps, stride, laps)
}

// This is the shortcut that `step_costs` takes.
proof fn meetings_fold(other: Pattern, step: Int, stride: Int, span: Int, common: Int) {
  require is_gcd(stride, other.cells.size, common), step >= 0
  require span > 0, span % stride == 0, span % other.cells.size == 0
  claim other.cells.size / common > 0
  claim meetings(other, step, stride, span / stride)
    == meetings(other, step % common, common, other.cells.size / common)
      * (span / stride / (other.cells.size / common))

  laps = other.cells.size / common
  common_multiple_is_multiple(span, stride, other.cells.size, common)
  meetings_scale(other, step, stride, laps, span / stride / laps)
  meetings_shift(other, step % common, stride, common, step / common)
  meetings_go_in_order(other, step % common, stride, common)
}

proof fn overlaps_join(
  voice: Pattern,
  rotation: Int,
  other: Pattern,
  start: Int,
  first: Int,
  second: Int,
) {
  require first >= 0, second >= 0
  decreases second
  claim overlap(voice, rotation, other, start, first + second)
    == overlap(voice, rotation, other, start, first)
      + overlap(voice, rotation, other, start + first, second)

  if second > 0 {
    overlaps_join(voice, rotation, other, start, first, second - 1)
  }
}

// A shared cycle has the same clashes wherever it's taken to start.
proof fn overlap_slides(voice: Pattern, rotation: Int, other: Pattern, start: Int, span: Int) {
  require start >= 0, span > 0, span % voice.cells.size == 0, span % other.cells.size == 0
  decreases start
  claim overlap(voice, rotation, other, start, span) == overlap(voice, rotation, other, 0, span)

  if start > 0 {
    overlap_slides(voice, rotation, other, start - 1, span)
    overlaps_join(voice, rotation, other, start - 1, 1, span)
    repeats_after(voice, start - 1 - rotation, span)
    repeats_after(other, start - 1, span)
  }
}

proof fn clashes_are_overlap(
  voice: Pattern,
  rotation: Int,
  rotated: Pattern,
  other: Pattern,
  span: Int,
) {
  require rotated.is_rotation_of(voice, rotation), span >= 0
  decreases span
  claim clashes_between(rotated, other, span) == overlap(voice, rotation, other, 0, span)

  if span > 0 {
    clashes_are_overlap(voice, rotation, rotated, other, span - 1)
    position_moves(span - 1, -rotation, voice.cells.size)
  }
}

// Going through the steps in order is the same as going through each cell's laps in turn.
proof fn overlap_is_cost(voice: Pattern, rotation: Int, other: Pattern, laps: Int) {
  require laps >= 0
  decreases laps
  claim overlap(voice, rotation, other, rotation, laps * voice.cells.size)
    == cost_of_hits(voice, voice.cells.size, rotation, [other], laps)

  steps = voice.cells.size
  if laps > 0 {
    overlap_is_cost(voice, rotation, other, laps - 1)
    overlaps_join(voice, rotation, other, rotation, (laps - 1) * steps, steps)
    lap_adds_cost(voice, steps, rotation, other, laps - 1)
  }
}

proof fn lap_adds_cost(voice: Pattern, length: Int, rotation: Int, other: Pattern, laps: Int) {
  require 0 <= length <= voice.cells.size, laps >= 0
  decreases length
  claim cost_of_hits(voice, length, rotation, [other], laps + 1)
    == cost_of_hits(voice, length, rotation, [other], laps)
      + overlap(voice, rotation, other, rotation + laps * voice.cells.size, length)

  if length > 0 { lap_adds_cost(voice, length - 1, rotation, other, laps) }
}

proof fn costs_join(voice: Pattern, length: Int, rotation: Int, others: [Pattern], laps: Int) {
  require others.size > 0
  decreases max(length, 0)
  claim cost_of_hits(voice, length, rotation, others, laps)
    == cost_of_hits(voice, length, rotation, others[..others.size - 1], laps)
      + cost_of_hits(voice, length, rotation, [others[others.size - 1]], laps)

  if length > 0 { costs_join(voice, length - 1, rotation, others, laps) }
}

proof fn costs_add_up(
  voice: Pattern,
  rotation: Int,
  rotated: Pattern,
  others: [Pattern],
  span: Int,
) {
  require rotation >= 0, rotated.is_rotation_of(voice, rotation)
  require line_up_after(others, span), span % voice.cells.size == 0
  decreases others.size
  claim clashes_with(rotated, others, span)
    == cost_of_hits(voice, voice.cells.size, rotation, others, span / voice.cells.size)

  laps = span / voice.cells.size
  if others.last() is some(last) {
    costs_add_up(voice, rotation, rotated, others[..others.size - 1], span)
    costs_join(voice, voice.cells.size, rotation, others, laps)
    clashes_are_overlap(voice, rotation, rotated, last, span)
    overlap_slides(voice, rotation, last, rotation, span)
    overlap_is_cost(voice, rotation, last, laps)
  }
}

proof fn cost_repeats(others: [Pattern], step: Int, stride: Int, span: Int) {
  require stride > 0, line_up_after(others, span), span % stride == 0
  claim cost_of_step(others, step + stride, stride, span / stride)
    == cost_of_step(others, step, stride, span / stride)

  laps = span / stride
  prove every other in others {
    meetings(other, step + stride, stride, laps) == meetings(other, step, stride, laps)
  } by {
    meetings_slide(other, step, stride, laps, 1)
  }
}

spec fn repeats_every(costs: [i128], period: Int) -> Bool {
  0 < period <= costs.size
    and every step in period..costs.size { costs[step] == costs[step - period] }
}

proof fn cost_skips_periods(costs: [i128], period: Int, step: Int, rotation: Int) {
  require repeats_every(costs, period), step >= 0, rotation >= 0, step + rotation < costs.size
  decreases rotation
  claim costs[step + rotation] == costs[step + rotation % period]

  if rotation >= period { cost_skips_periods(costs, period, step, rotation - period) }
}

// If the steps' costs repeat, so does the total for each rotation.
proof fn total_repeats(
  voice: Pattern,
  length: Int,
  rotation: Int,
  others: [Pattern],
  laps: Int,
  costs: [i128],
  period: Int,
) {
  require repeats_every(costs, period), rotation >= 0, length + rotation <= costs.size
  require every step, cost in costs { cost == cost_of_step(others, step, voice.cells.size, laps) }
  decreases max(length, 0)
  claim cost_of_hits(voice, length, rotation, others, laps)
    == cost_of_hits(voice, length, rotation % period, others, laps)

  if length > 0 {
    total_repeats(voice, length - 1, rotation, others, laps, costs, period)
    cost_skips_periods(costs, period, length - 1, rotation)
  }
}

// The clashes among some voices are those of any one of them, plus those among the rest.
proof fn one_voice_and_the_rest(voices: [Pattern], index: Int, span: Int) {
  require 0 <= index < voices.size
  decreases voices.size
  claim clashes_among(voices, span)
    == clashes_with(voices[index], voices[..index] + voices[index + 1..], span)
      + clashes_among(voices[..index] + voices[index + 1..], span)

  rest = voices[..index] + voices[index + 1..]
  earlier = voices[..voices.size - 1]
  last = voices[voices.size - 1]
  if index < voices.size - 1 {
    one_voice_and_the_rest(earlier, index, span)
    middle = earlier[..index] + earlier[index + 1..]
    prove rest == middle + [last] and rest[..rest.size - 1] == middle
    prove clashes_between(last, voices[index], span) == clashes_between(voices[index], last, span)
    prove earlier == earlier[..index] + [voices[index]] + earlier[index + 1..]
    prove clashes_with(last, earlier, span)
      == clashes_with(last, middle, span) + clashes_between(last, voices[index], span)
  }
}

proof fn order_keeps_clashes(ordered: [Pattern], voices: [Pattern], span: Int) {
  require is_permutation(ordered, voices)
  decreases ordered.size
  claim clashes_among(ordered, span) == clashes_among(voices, span)

  if ordered.last() is some(last) {
    index = voices.find_where(voice => identical(voice, last)) else 0
    earlier = ordered[..ordered.size - 1]
    rest = voices[..index] + voices[index + 1..]
    order_keeps_clashes(earlier, rest, span)
    one_voice_and_the_rest(voices, index, span)
  }
}

// Replacing one voice changes only that voice's clashes.
proof fn one_voice_replaced(voices: [Pattern], index: Int, moved: Pattern, span: Int) {
  require 0 <= index < voices.size

  spec rest = voices[..index] + voices[index + 1..]
  spec replaced = voices[..index] + [moved] + voices[index + 1..]
  claim clashes_among(replaced, span) - clashes_among(voices, span)
    == clashes_with(moved, rest, span) - clashes_with(voices[index], rest, span)

  one_voice_and_the_rest(voices, index, span)
  one_voice_and_the_rest(replaced, index, span)
}

// The rotation that's best for one voice is also the best that it can do for the group.
proof fn quietest_is_settled(voices: [Pattern], index: Int, original: Pattern, span: Int) {
  require 0 <= index < voices.size

  spec rest = voices[..index] + voices[index + 1..]

  require every rotation: Int {
    every moved: Pattern {
      if moved.is_rotation_of(original, rotation) {
        clashes_with(voices[index], rest, span) <= clashes_with(moved, rest, span)
      }
    }
  }

  claim is_settled(voices, index, original, span)

  prove every rotation: Int {
    every moved: Pattern {
      if moved.is_rotation_of(original, rotation) {
        clashes_among(voices, span)
          <= clashes_among(voices[..index] + [moved] + voices[index + 1..], span)
      }
    }
  } by {
    one_voice_replaced(voices, index, moved, span)
  }
}

spec fn are_rotated_together(moved: [Pattern], voices: [Pattern], rotation: Int) -> Bool {
  moved.size == voices.size
    and every index in 0..voices.size { moved[index].is_rotation_of(voices[index], rotation) }
}

// Rotating both voices only changes where their clashes fall.
proof fn pair_moves_together(
  voice: Pattern,
  other: Pattern,
  rotation: Int,
  moved_voice: Pattern,
  moved_other: Pattern,
  start: Int,
  length: Int,
) {
  require moved_voice.is_rotation_of(voice, rotation), moved_other.is_rotation_of(other, rotation)
  decreases max(length, 0)
  claim overlap(moved_voice, 0, moved_other, start + rotation, length)
    == overlap(voice, 0, other, start, length)

  if length > 0 {
    pair_moves_together(voice, other, rotation, moved_voice, moved_other, start, length - 1)
    position_moves(start + rotation + length - 1, -rotation, voice.cells.size)
    position_moves(start + rotation + length - 1, -rotation, other.cells.size)
  }
}

proof fn pair_keeps_clashes(
  voice: Pattern,
  other: Pattern,
  rotation: Int,
  moved_voice: Pattern,
  moved_other: Pattern,
  span: Int,
) {
  require moved_voice.is_rotation_of(voice, rotation), moved_other.is_rotation_of(other, rotation)
  require span > 0, span % voice.cells.size == 0, span % other.cells.size == 0
  claim clashes_between(moved_voice, moved_other, span) == clashes_between(voice, other, span)

  start = max(0, -rotation)
  pair_moves_together(voice, other, rotation, moved_voice, moved_other, start, span)
  overlap_slides(voice, 0, other, start, span)
  overlap_slides(moved_voice, 0, moved_other, start + rotation, span)
  clashes_are_overlap(voice, 0, voice, other, span)
  clashes_are_overlap(moved_voice, 0, moved_voice, moved_other, span)
}

proof fn moving_together_keeps_clashes(
  voices: [Pattern],
  rotation: Int,
  moved: [Pattern],
  span: Int,
) {
  require are_rotated_together(moved, voices, rotation), line_up_after(voices, span)
  decreases voices.size
  claim clashes_among(moved, span) == clashes_among(voices, span)

  last = voices.size - 1
  if last >= 0 {
    moving_together_keeps_clashes(voices[..last], rotation, moved[..last], span)
    prove every index in 0..last {
      clashes_between(moved[last], moved[index], span)
        == clashes_between(voices[last], voices[index], span)
    } by {
      pair_keeps_clashes(voices[last], voices[index], rotation, moved[last], moved[index], span)
    }
  }
}
